// The garden that most scenes start from. A scene begins on 1 March 2027.
import server/scenarios { TestClient }
import ../../share/families { Family }
import ../../share/years { Slot, Year }
import ../assignments
import ../beds
import ../crops
import ../records { Name }
import ./helpers/accounts { invited, signed_in }
import ./helpers/requests { bed_at }

// Ann has Oak in 2027, and Bo has it in 2028. Bo has Elm in 2027.
pub data SmallGarden {
  admin: TestClient,
  ann: TestClient,
  bo: TestClient,
  ann_id: Text,
  bo_id: Text,
  oak_id: Text,
  elm_id: Text,
}

pub fn SmallGarden.new() -> SmallGarden {
  (admin, (ann, ann_id), (bo, bo_id)) = (signed_in("admin"), invited("Ann"), invited("Bo"))
  oak_id = admin.send(Server.beds.draw(bed_at("Oak", 0)))
  elm_id = admin.send(Server.beds.draw(bed_at("Elm", 5)))
  garden = SmallGarden { admin, ann, bo, ann_id, bo_id, oak_id, elm_id }
  garden.assign(garden.oak(2027), garden.ann_id)
  garden.assign(garden.oak(2028), garden.bo_id)
  garden.assign(garden.elm(2027), garden.bo_id)
  garden
}

pub fn SmallGarden.oak(self, year: Year) -> Slot { Slot { bed_id: @oak_id, year } }
pub fn SmallGarden.elm(self, year: Year) -> Slot { Slot { bed_id: @elm_id, year } }

pub fn SmallGarden.assign(self, slot: Slot, gardener_id: Text?) {
  @admin.send(Server.assignments.assign(slot, gardener_id))
}

// Lists a crop that beds may have had, and agrees to move it in those.
pub fn SmallGarden.relist(self, crop: Name, family: Family) {
  accepted = @admin.send(Server.crops.refiling(crop, family))
  @admin.send(Server.crops.add(crop, family, accepted: accepted))
}
