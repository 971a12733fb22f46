// The crops of each family, their kinds, and how long the soil rests from it.
import calls
import unicode
import server/backend { Now, Staff, Tx, User }
import ../share/families { Family, Rest }
import ../share/kinds { Kind }
import ./common_crops { common_crops }
import ./records { Name }
import ./state { Refiling, State }

pub data FamilyGuide { key family: Family, rest: Rest, crops: List<ListedCrop> }
pub data ListedCrop { key name: Text, kind: Kind, is_added: Bool }

export query guide(user: User, now: Now, db: State) -> List<FamilyGuide> {
  _ = db.viewer(user, now)
  Family.all.map(family => FamilyGuide {
    family,
    rest: db.rest_for(family),
    crops: in_family(db, family).map(name => ListedCrop {
      name,
      kind: db.kind_of(name, family),
      is_added: db.added_crops.has(name),
    }),
  })
}

// This applies at once, to the plans that have been made too.
export mutation set_rest(_: Staff, edit db: State, family: Family, rest: Rest) {
  claim db.rest_for(family) == rest
  claim every other: Family {
    other == family or db.rest_for(other) == (old db).rest_for(other)
  }

  db.rests.put(family.name, rest)
}

// The stays that have been saved are left alone.
export mutation set_kind(_: Staff, edit db: State, crop: Name, kind: Kind) {
  claim if succeeds {
    every family: Family { db.kind_of(crop, family) == kind }
  }

  if find(db, crop) is none { fail calls.not_found("That crop isn't listed any more.") }
  db.kinds.put(unicode.name_key(crop), kind)
}

// What adding the crop would refile. One that's listed already can't be added, so that's nothing.
export query refiling(_: Staff, db: State, crop: Name, family: Family) -> Refiling? {
  if find(db, crop) is none { db.refiling(unicode.trim(crop), family) } else { none }
}

// `accepted` is the refiling that the coordinator has been asked about, and has agreed to.
export mutation add(
  _: Staff,
  edit db: State,
  edit tx: Tx,
  crop: Name,
  family: Family,
  accepted: Refiling? = none,
) {
  if find(db, crop) is some((listed, its_family)) {
    fail calls.invalid("{listed} is already listed under {its_family.noun()}.", field: "crop")
  }

  db.list_crop(edit tx, unicode.trim(crop), family, accepted)
}

// Beds that have had the crop keep it, with its family.
export mutation remove(_: Staff, edit db: State, crop: Name) { db.added_crops.remove(crop) }

// Returns a crop's name as it's listed, and its family. A gardener never says which family a crop
// is in, so they can't get round a rest by naming the wrong one.
pub fn find(db: State, crop: Str) -> (Name, Family)? {
  claim if result is some((name, its_family)) {
    db.is_listed(name, its_family) and unicode.name_key(name) == unicode.name_key(crop)
  }

  wanted = unicode.name_key(crop)
  for family in Family.all {
    for listed in in_family(db, family) {
      if unicode.name_key(listed) == wanted { return (try Name.of(listed), family) }
    }
  }

  none
}

pub fn in_family(db: State, family: Family) -> List<Text> {
  common_crops(family) + added_crops(db, family)
}

fn added_crops(db: State, family: Family) -> List<Text> {
  db.added_crops.all().keys().filter(crop => db.added_crops.get(crop) == family)
}
