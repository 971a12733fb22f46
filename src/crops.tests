import server/saved_state
import ./roles { Role }
import ./state { empty_state }

test "each common crop is found under its own family, however it's typed" {
  for family in Family.all {
    for crop in common_crops(family) {
      expect find(empty_state(), " {crop.upper_ascii()} ") is some((listed, its_family))
        and listed == crop
        and its_family == family
    }
  }
}

test "crops that are easily misplaced are in their botanical families" {
  (crop, family) = each(
    ("Potatoes", Family.nightshades),
    ("Sweet potatoes", Family.others),
    ("Radishes", Family.brassicas),
    ("Radicchio", Family.daisies),
    ("Clover", Family.legumes),
    ("Leeks", Family.alliums),
    ("Melons", Family.cucurbits),
    ("Parsley", Family.umbellifers),
    ("Quinoa", Family.beets),
    ("Sweet corn", Family.grasses),
    ("Buckwheat", Family.others),
    ("Rosemary", Family.mints),
    ("Strawberries", Family.roses),
  )
  expect find(empty_state(), crop).map(found => found.1) == family
}

test "an added crop is found under the family that it was given, and only by its whole name" {
  var db = empty_state()
  db.added_crops.put("Barley", :grasses)
  db.added_crops.put("Lentils", :legumes)
  expect find(db, "barley").map(found => found.1) == Family.grasses
  expect find(db, each("Bar", "Barleycorn", "")) is none
}

test "only the families of perennials begin with no rest" {
  expect Family.all.filter(family => empty_state().rest_for(family) == 0)
    == [:mints, :roses, :others]
}

fn first_of_kind(db: State, kind: Kind) -> Text {
  Family.all
    .flat_map(family => in_family(db, family).filter(crop => db.kind_of(crop, family) == kind))
    .sorted()
    .join(", ")
}

test "each crop begins with the kind that the owner gave, and an added one follows its family" {
  var db = empty_state()
  db.added_crops.put("Quince", :roses)
  db.added_crops.put("Ramps", :alliums)
  expect first_of_kind(db, :overwintering)
    == "Broccoli, Brussels sprouts, Cabbage, Chard, Clover, Fava beans, Garlic, Kale, Leeks, Onions, Parsnips, Rye, Shallots, Spinach"
  expect first_of_kind(db, :perennial)
    == "Asparagus, Blackberries, Lavender, Mint, Oregano, Quince, Raspberries, Rhubarb, Rosemary, Sage, Strawberries, Thyme"
}

// The rule that the list has each crop once is only guarded, so a miss here would be a server
// error.
test "a crop of any name is found once it's listed, as it was typed and as it's listed" (
  crop: Name,
) {
  var db = empty_state(), tx = saved_state.fake_tx("cora", Clock.now(), Role.coordinator.rank())
  if find(db, crop) is none { db.list_crop(edit tx, unicode.trim(crop), :others, none) }
  expect find(db, crop) is some((listed, _)) and find(db, listed) == find(db, crop)
}
