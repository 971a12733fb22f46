// The set-up for the scenes about splitting a bed.
import calls { ExportCall, Seen }
import ../../share/cuts { Cut }
import ../../share/ground { Area }
import ../beds { Details, SavedArea }
import ../records { Name }
import ./helpers/readings { drawn_beds }
import ./small_garden { SmallGarden, only_oak }

pub const whole_oak = Area { left: 2, top: 1, width: 5, depth: 3 }

// Ann has Oak in 2027 and 2028. There's no Elm until Oak is split.
pub fn wide_garden() -> SmallGarden {
  garden = only_oak(Details { name: "Oak", note: "Heavy clay", area: whole_oak })
  for year in [2027, 2028] { garden.assign(garden.oak(year), garden.ann_id) }
  garden
}

// The call that splits a bed as it now is.
pub fn splitting(
  garden: SmallGarden,
  id: Str,
  cut: Cut,
  kept: Int,
  name: Name,
) -> ExportCall<Text> {
  bed = drawn_beds(garden.admin).first_where(drawn => drawn.id == id) else panic("it's drawn")
  Server.beds.split(Seen.of(SavedArea { id, area: bed.details.area }), cut, kept, name)
}

// Splits Elm off the right of Oak, and gives it to Bo for 2027.
pub fn with_elm(garden: SmallGarden) -> SmallGarden {
  elm_id = garden.admin.send(splitting(garden, garden.oak_id, :left_right, 3, "Elm"))
  halved = SmallGarden { ..garden, elm_id_if_any: elm_id }
  halved.assign(halved.elm(2027), garden.bo_id)
  halved
}
