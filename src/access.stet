// Who may see and do what. Queries and mutations get their rows from these functions, and don't
// test the user themselves.
import server/backend { User }
import ./state { Bed, State }

pub fn beds(db: State, _user: User) -> List<Bed> { db.beds.all().values() }
