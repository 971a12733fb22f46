// The garden's beds.
import server/backend { Now, User }
import ./state { State }

export query names(user: User, now: Now, db: State) -> List<Text> {
  db.all_beds(db.viewer(user, now)).map(bed => Text(bed.name))
}
