// Who may see and do what. Queries and mutations get their rows from these functions, and don't
// test the user themselves.
part of state

// A caller who has been let in. Only this module can make one, so a query can't skip the test.
pub check Member { pub readonly id: Text, pub readonly is_coordinator: Bool }

pub fn State.viewer(self, user: User) -> Member {
  claim succeeds == (user.role >= Role.gardener.rank())

  if user.role < Role.gardener.rank() {
    fail calls.forbidden("You've joined. The garden opens once the coordinator lets you in.")
  }

  Member { id: user.id, is_coordinator: user.role >= Role.coordinator.rank() }
}

pub fn State.all_beds(self, _member: Member) -> List<Bed> { @beds.all().values() }
