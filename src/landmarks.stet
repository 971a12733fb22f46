// Landmarks help people to find their way round the map. They have no history, and no rule but that
// they're in the garden, so a tree may overhang a bed.
import calls
import server/backend { Staff, Tx }
import ../share/ground { Area }
import ../share/sights { Sight }
import ./beds { check_in_garden }
import ./records { Landmark }
import ./state { State }

pub data DrawnLandmark { key id: Text, sight: Sight, area: Area }

pub fn drawn(db: State) -> List<DrawnLandmark> {
  db.landmarks.all()
    .map(row => DrawnLandmark { id: row.key(), sight: row.value().sight, area: row.value().area })
}

export mutation add(_: Staff, edit db: State, edit tx: Tx, sight: Sight, area: Area) -> Text {
  check_in_garden(db, area)
  id = tx.new_id()
  db.landmarks.insert(id, Landmark { sight, area })
  id
}

export mutation place(_: Staff, edit db: State, id: Text, area: Area) {
  landmark = db.landmarks.get(id) else fail calls.not_found("That landmark has been removed.")
  check_in_garden(db, area)
  db.landmarks.put(id, Landmark { ..landmark, area })
}

export mutation remove(_: Staff, edit db: State, id: Text) { db.landmarks.remove(id) }
