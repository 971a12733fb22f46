// The plant families that the soil rests from.
import ./years { longest_rest }

// How many whole years a bed goes without a family before it may have it again.
pub type Rest = Int where 0 <= it <= longest_rest, "Enter a rest of 0 to 10 years."

// Perennials stay where they are from year to year, so their families begin with no rest.
pub table Family | label: Str     | usual_rest: Rest | color: Literal {
  nightshades    | "Nightshades"  | 3                | "#e5533d"
  brassicas      | "Brassicas"    | 3                | "#2fa394"
  legumes        | "Legumes"      | 2                | "#4f9d3a"
  alliums        | "Alliums"      | 3                | "#a77bd8"
  cucurbits      | "Cucurbits"    | 2                | "#eec12f"
  umbellifers    | "Umbellifers"  | 2                | "#f08a2c"
  beets          | "Beet family"  | 2                | "#c93d7c"
  daisies        | "Daisy family" | 1                | "#a9cf4e"
  grasses        | "Grasses"      | 1                | "#cdb27a"
  mints          | "Mint family"  | 0                | "#5f9fe0"
  roses          | "Rose family"  | 0                | "#f59ab0"
  others         | "Other plants" | 0                | "#9b9b93"
}

// The family's name for the middle of a sentence.
pub fn Family.noun(self) -> Text {
  lower = @label.lower_ascii()
  if lower.ends_with("family") { "the {lower}" } else { lower }
}
