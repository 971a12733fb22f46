// Puts the soil's history and the refusals into sentences, for the member who'll read them.
import ../share/families { Family }
import ../share/kinds { Kind }
import ../share/stays { Stay, one_year }
import ../share/years { Slot, Year }
import ./account
import ./records { Planting }
import ./rest/rotation
import ./state { Member, Refusal, State, is_in_rest }

pub fn refusal(db: State, reader: Member, reason: Refusal) -> Text {
  match reason {
    :not_your_bed(year) => "This bed isn't assigned to you for {year}."
    :finished(year) => "{year} is finished, so only the coordinator can correct it."
    :too_late_to_plan(year) => "{year} is finished, so record what really grew."
    :not_begun(year) => "{year} hasn't begun, so nothing can have grown yet."
    :recorded_by_another =>
      "Someone else recorded that this was planted, so only the coordinator can undo that."
    :resting(crop) => resting(db, reader, crop)
    :outlives(crop, kind) => "{crop} can't stay that long. {lifespan(kind)}"
    :takes_no_report(year) =>
      "This isn't a grown crop that has stayed into {year}, so it takes no report."
    :not_a_result => "This crop is in the ground, so say how it did."
    :never_planted => "This was never planted, so it can't stay any longer."
  }
}

table lifespan(kind: Kind) -> Str {
  :annual        => "An annual ends with its first year."
  :overwintering => "An overwintering crop may stay one more year."
  :perennial     => "A perennial may stay one more year, or until cleared."
}

// Explains the rest that follows a crop.
pub fn resting(db: State, reader: Member, crop: Planting) -> Text {
  rest = db.rest_for(crop.family)
  end: Text = match crop.last_year() {
    some(last) => "through {last + rest}"
    none => "until then, and for {rest.with_noun("year", "years")} after"
  }

  "{story(db, reader, crop)}, so this bed rests from {crop.family.noun()} {end}."
}

// Names each of the plans that a crop of the family would spoil from `slot`. A plan whose own year
// is finished is past spoiling.
pub fn warnings(
  db: State,
  reader: Member,
  plans: [Planting],
  slot: Slot,
  family: Family,
  stay: Stay,
) -> List<Text> {
  claim every plan in plans {
    if is_at_risk(db, reader, family, slot.year, stay, plan) {
      result.has(warning_of(db, reader, slot.bed_id, plan))
    }
  }

  claim every warning in result {
    any plan in plans {
      is_at_risk(db, reader, family, slot.year, stay, plan)
        and warning == warning_of(db, reader, slot.bed_id, plan)
    }
  }

  spoiled = rotation.spoiled_plans(plans, family, slot.year, stay, db.rest_for(family))
  spoiled
    .filter(plan => plan.year >= reader.this_year)
    .map(plan => "{beginning(db, reader, plan, place_of(db, plan, slot.bed_id))}.")
}

pub spec fn is_at_risk(
  db: State,
  reader: Member,
  family: Family,
  year: Year,
  stay: Stay,
  plan: Planting,
) -> Bool {
  plan.status == :planned
    and plan.year >= reader.this_year
    and plan.family == family
    and is_in_rest(year, stay, db.rest_for(family), plan.year)
}

// A warning is of one plan, so it has to name its gardener, its crop and its year. It names the
// plan's bed too, unless that's the one that it's read in.
pub spec fn warning_of(db: State, reader: Member, bed_id: Str, plan: Planting) -> Text {
  place: Text = if plan.bed_id == bed_id { "here" } else { "in {bed_name(db, plan)}" }
  "{grower_name(db, reader, plan)} planned {plan.crop} {place} for {plan.year}."
}

fn place_of(db: State, plan: Planting, bed_id: Str) -> Text {
  if plan.bed_id == bed_id { "here" } else { "in {bed_name(db, plan)}" }
}

fn bed_name(db: State, crop: Planting) -> Text {
  db.beds.get(crop.bed_id)?.name else panic("a crop's bed exists")
}

// Names each other gardener who has the bed in a year that the crop's stay adds to `kept`.
pub fn handovers(db: State, reader: Member, crop: Planting, kept: Stay) -> List<Text> {
  var years_by_holder = Map<Text, List<Text>>()
  for row in db.assignments.all().under(crop.bed_id) {
    year = row.key().1
    is_added = crop.stay.lasts_into(crop.year, year) and not kept.lasts_into(crop.year, year)
    if is_added and row.value() != reader.id {
      years_by_holder.get_or_insert(row.value(), []).push("{year}")
    }
  }

  years_by_holder.map(
    (id, years) => "This bed is assigned to {account.name_of(db, id)} for {years.join(", ")}."
  )
}

// Gives a clause such as "Ann grew Garlic here in 2026, to stay through 2027".
pub fn story(db: State, reader: Member, crop: Planting) -> Text {
  began = beginning(db, reader, crop, "here")
  if crop.stay == one_year { return began }
  "{began}, to stay {crop.stay.label(crop.year).lower_ascii()}"
}

fn beginning(db: State, reader: Member, crop: Planting, place: Str) -> Text {
  who = grower_name(db, reader, crop)
  if crop.status.was_planted {
    "{who} grew {crop.crop} {place} in {crop.year}"
  } else {
    "{who} planned {crop.crop} {place} for {crop.year}"
  }
}

fn grower_name(db: State, reader: Member, crop: Planting) -> Text {
  match crop.grower_id {
    some(id) if id == reader.id => "You"
    some(id) => account.name_of(db, id)
    none => "Someone"
  }
}
