// What a member may add to a plot, and what they're told of each stay before they choose it.
import server/backend { Now, User }
import ../share/families { Family }
import ../share/status { Status }
import ../share/stays { Stay, one_year }
import ../share/years { Slot, years_ahead }
import ./corrections
import ./crops
import ./records { Planting }
import ./state { Member, State }
import ./wording

// `statuses` has those that the crop may be added with, so it's empty if it can't be added.
pub data Choice { crop: Text, family: Family, statuses: List<Status>, stays: List<StayChoice> }

// `handovers` says who else has the bed in the years that the stay would add.
pub data StayChoice { stay: Stay, warnings: List<Text>, handovers: List<Text> }

// `crop` has the stay that's on offer, and `kept` is the part of it that's in the ground or
// planned. `id` is none for a crop that's still to be added.
pub fn StayChoice.new(
  db: State,
  member: Member,
  id: Text?,
  crop: Planting,
  kept: Stay,
) -> StayChoice {
  claim result.stay == crop.stay

  // The warnings that are shown are the very ones that the server asks for.
  claim every accepted: List<Text> {
    db.is_warned(member, crop.slot(), id, crop.family, crop.stay, accepted)
      == result.warnings.all(warning => accepted.has(warning))
  }

  plans = db.plans_in_reach(member, crop.slot(), id)
  StayChoice {
    stay: crop.stay,
    warnings: wording.warnings(db, member, plans, crop.slot(), crop.family, crop.stay),
    handovers: wording.handovers(db, member, crop, kept),
  }
}

pub data StayChange { choice: StayChoice, is_listed: Bool }

const usual_stays: List<Stay> = [one_year, :more_years(1), :until_cleared]

export query for_plot(user: User, now: Now, db: State, slot: Slot) -> List<Choice> {
  member = db.viewer(user, now)
  Family.all.flat_map(family => {
    trial = Planting {
      bed_id: slot.bed_id,
      year: slot.year,
      crop: "Any crop",
      family,
      status: :planned,
      grower_id: none,
      recorder_id: member.id,
    }

    statuses = Status.all.filter(
      status => status != :skipped
        and db.addition_refusal(member, Planting { ..copy trial, status }) is none
    )
    fitting = usual_stays.filter(stay => db.retirement_in(slot.bed_id, slot.year, stay) is none)
    offered =
      fitting.map(stay => StayChoice(db, member, none, Planting { ..copy trial, stay }, one_year))
    crops.in_family(db, family).map(crop => {
      kind = db.kind_of(crop, family)
      Choice { crop, family, statuses, stays: offered.filter(it => stays.suits(it.stay, kind)) }
    })
  })
}

// The other stays that the member may give a saved crop, from the shortest.
export query for_crop(user: User, now: Now, db: State, id: Text) -> List<StayChange> {
  member = db.viewer(user, now)
  crop = db.planting(member, id)
  ends = max(2, member.this_year + years_ahead + 2 - crop.year)
  tried = List.filled_by(ends, more => Stay.more_years(more)) + [Stay.until_cleared]
  tried.filter(stay => may_change_to(db, member, crop, stay)).map(stay => StayChange {
    choice: StayChoice(db, member, id, Planting { ..copy crop, stay }, crop.stay),
    is_listed: corrections.year_to_list_stay(db, member, crop, stay) is not none,
  })
}

// Whether for_crop would offer anything. If any stay is allowed, then one of these is.
pub fn may_change_stay(db: State, member: Member, crop: Planting) -> Bool {
  ending_now = Stay.more_years(max(0, member.this_year - crop.year))
  may_change_to(db, member, crop, ending_now)
    or usual_stays.any(stay => may_change_to(db, member, crop, stay))
}

fn may_change_to(db: State, member: Member, crop: Planting, stay: Stay) -> Bool {
  stay != crop.stay
    and db.stay_refusal(member, crop, stay) is none
    and db.retirement_in(crop.bed_id, crop.year, stay) is none
}
