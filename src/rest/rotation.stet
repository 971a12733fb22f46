// Works out the rule in specification.stet, from plain values.
import ../../share/families { Family, Rest }
import ../../share/stays { Stay }
import ../../share/years { Year }
import ../records { Planting }
import ../state { is_in_rest }

// All that one bed rests after, in any order. `State.soil` gives this. It has a type of its own so
// that a bed's own crops, which leave out what it inherited, can't be passed in its place.
pub data Soil { crops: List<Planting> }

// Whether a crop that goes in in `first` keeps its family out in `year`. It does from its second
// year until the rest after its last is over, unless the family has no rest.
pub fn keeps_out(first: Year, stay: Stay, rest: Rest, year: Year) -> Bool {
  // The rules and the refusals both ask this.
  claim result == is_in_rest(first, stay, rest, year)

  rest > 0 and first < year and stay.lasts_into(first, year - rest)
}

// Whether the bed rests after a crop. A plan may yet grow, or may have grown, unless it's blocked
// by a grown crop whose recorder was warned of it.
pub fn counts(soil: Soil, crop: Planting, rest: Rest) -> Bool {
  if crop.status != :planned { return crop.status.was_planted }
  not soil.crops.any(
    grown => grown.status.was_planted
      and grown.family == crop.family
      and keeps_out(grown.year, grown.stay, rest, crop.year)
      and grown.warned_of.has(crop.plan_key())
  )
}

// Returns the crop that keeps a family out of the bed in `year`, or none if the bed is open to it.
pub fn blocker(soil: Soil, family: Family, year: Year, rest: Rest) -> Planting? {
  // The bed is closed just when the family was there too recently, whoever grew it.
  claim (result is not none) == is_closed(soil, family, year, rest)

  // The rest counts from the crop of the family that stands last.
  claim if result is some(last) {
    soil.crops.has(last)
      and last.family == family
      and counts(soil, last, rest)
      and last.year < year
      and every crop in soil.crops {
        if crop.family == family and counts(soil, crop, rest) and crop.year < year {
          ending(crop) <= ending(last)
        }
      }
  }

  recent = soil.crops.filter(
    crop => crop.family == family
      and keeps_out(crop.year, crop.stay, rest, year)
      and counts(soil, crop, rest)
  )
  copy recent.max_by(ending)
}

// A crop that stays until cleared ends after any other.
fn ending(crop: Planting) -> Int { crop.last_year() else Int.max_value() }

// Returns the first year, from `year` on, in which the bed is open to a family. A crop that's
// planted or planned during a rest starts it again. It's none if a crop has to be cleared first.
pub fn next_open_year(soil: Soil, family: Family, year: Year, rest: Rest) -> Int? {
  claim if result is some(open) {
    open >= year
      and every earlier in Int(year)..open { is_closed(soil, family, earlier, rest) }
      and (Year.of(open) is none or not is_closed(soil, family, open, rest))
  }

  claim if result is none {
    every later: Int { later < year or is_closed(soil, family, later, rest) }
  }

  var next: Int = year
  while Year.of(next) is some(tried) and blocker(soil, family, tried, rest) is some(crop) {
    next = (try crop.last_year()) + rest + 1
  }

  next
}

pub spec fn is_closed(soil: Soil, family: Family, year: Int, rest: Rest) -> Bool {
  any crop in soil.crops {
    crop.family == family
      and counts(soil, crop, rest)
      and is_in_rest(crop.year, crop.stay, rest, year)
  }
}

// Returns the later plans that couldn't be planted if the bed had this family from `year`.
pub fn spoiled_plans(
  plans_in_reach: [Planting],
  family: Family,
  year: Year,
  stay: Stay,
  rest: Rest,
) -> List<Planting> {
  plans_in_reach.filter(
    plan => plan.family == family
      and plan.status == :planned
      and keeps_out(year, stay, rest, plan.year)
  )
}

// Each plan in the warning really can't be planted once the crop is there.
pub proof fn no_warning_is_false(
  plans_in_reach: [Planting],
  after: Soil,
  added: Planting,
  plan: Planting,
  rest: Rest,
) {
  require after.crops.has(added) and counts(after, added, rest)
  require spoiled_plans(plans_in_reach, added.family, added.year, added.stay, rest).has(plan)
  claim blocker(after, plan.family, plan.year, rest) is not none
}
