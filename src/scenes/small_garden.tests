// The garden that most scenes start from. A scene begins on 1 March 2027.
import server/scenarios { TestClient, day, wait }
import ../../share/families { Family }
import ../../share/years { Slot, Year }
import ../assignments
import ../beds { Details }
import ../crops
import ../records { Name }
import ./helpers/accounts { invited, signed_in }
import ./helpers/requests { bed_at }

pub data SmallGarden {
  admin: TestClient,
  ann: TestClient,
  bo: TestClient,
  ann_id: Text,
  bo_id: Text,
  oak_id: Text,
  elm_id_if_any: Text? = none,
}

// A garden of one bed, which nobody has been given.
pub fn only_oak(oak: Details) -> SmallGarden {
  (admin, (ann, ann_id), (bo, bo_id)) = (signed_in("admin"), invited("Ann"), invited("Bo"))
  SmallGarden { admin, ann, bo, ann_id, bo_id, oak_id: admin.send(Server.beds.draw(oak)) }
}

// Ann has Oak in 2027, and Bo has it in 2028. Bo has Elm in 2027.
pub fn SmallGarden.new() -> SmallGarden {
  var garden = only_oak(bed_at("Oak", 0))
  garden.elm_id_if_any = garden.admin.send(Server.beds.draw(bed_at("Elm", 5)))
  garden.assign(garden.oak(2027), garden.ann_id)
  garden.assign(garden.oak(2028), garden.bo_id)
  garden.assign(garden.elm(2027), garden.bo_id)
  garden
}

pub fn SmallGarden.elm_id(self) -> Text { copy @elm_id_if_any else panic("there's no Elm yet") }

pub fn SmallGarden.oak(self, year: Year) -> Slot { Slot { bed_id: @oak_id, year } }
pub fn SmallGarden.elm(self, year: Year) -> Slot { Slot { bed_id: @elm_id(), year } }

pub fn SmallGarden.assign(self, slot: Slot, gardener_id: Text?) {
  @admin.send(Server.assignments.assign(slot, gardener_id))
}

// Lists a crop that beds may have had, and agrees to refile it in those.
pub fn SmallGarden.refile(self, crop: Name, family: Family) {
  accepted = @admin.send(Server.crops.refiling(crop, family))
  @admin.send(Server.crops.add(crop, family, accepted: accepted))
}

pub fn wait_years(years: Int) { wait(day * 365 * years) }

// Waits, and then signs everyone in again.
pub fn years_later(small: SmallGarden, years: Int) -> SmallGarden {
  wait_years(years)
  SmallGarden { ..small, admin: signed_in("admin"), ann: signed_in("ann"), bo: signed_in("bo") }
}
