// The garden's beds.
import server/backend { User }
import ./access
import ./state { State }

export query names(user: User, db: State) -> List<Text> {
  access.beds(db, user).map(bed => Text(bed.name))
}
