// Puts the soil's history and the refusals into sentences, for the member who'll read them.
import ../share/families { Family }
import ../share/years { Year }
import ./account
import ./records { Planting }
import ./rotation
import ./state { Member, Refusal, State }

pub fn refusal(db: State, reader: Member, reason: Refusal) -> Text {
  match reason {
    :not_your_bed(year) => "This bed isn't assigned to you for {year}."
    :finished(year) => "{year} is finished, so only the coordinator can correct it."
    :too_late_to_plan(year) => "{year} is finished, so record what really grew."
    :not_begun(year) => "{year} hasn't begun, so nothing can have grown yet."
    :recorded_by_another =>
      "Someone else recorded that this was planted, so only the coordinator can undo that."
    :resting(crop) => resting(db, reader, crop)
  }
}

// Explains the rest that follows a crop.
pub fn resting(db: State, reader: Member, crop: Planting) -> Text {
  last_year = crop.year + db.rest_for(crop.family)
  "{story(db, reader, crop)}, so this bed rests from {crop.family.noun()} through {last_year}."
}

// Names each plan that the family would spoil if the bed had it in `year`. A plan whose own year is
// finished is past spoiling.
pub fn warnings(
  db: State,
  reader: Member,
  history: [Planting],
  family: Family,
  year: Year,
) -> List<Text> {
  spoiled = rotation.spoiled_plans(history, family, year, db.rest_for(family))
  spoiled.filter(plan => plan.year >= reader.this_year).map(plan => "{story(db, reader, plan)}.")
}

// Gives a clause such as "Ann grew Tomatoes here in 2026".
pub fn story(db: State, reader: Member, crop: Planting) -> Text {
  who = match crop.grower_id {
    some(id) if id == reader.id => "You"
    some(id) => account.name_of(db, id)
    none => "Someone"
  }

  if crop.status.was_planted {
    "{who} grew {crop.crop} here in {crop.year}"
  } else {
    "{who} planned {crop.crop} here for {crop.year}"
  }
}
