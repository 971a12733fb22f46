// The garden's beds.
import server/backend { User }
import ./state { State }

export query names(user: User, db: State) -> List<Text> {
  db.all_beds(db.viewer(user)).map(bed => Text(bed.name))
}
