// The set-up for the scenes about stays.
import ./small_garden { SmallGarden }

// Ann has Oak in 2027, and Bo has it in every later year.
pub fn long_garden() -> SmallGarden {
  small = SmallGarden()
  for year in 2029..=2031 { small.assign(small.oak(year), small.bo_id) }
  small
}
