import server/access_test { Customer }
import server/scenarios { TestClient, anonymous }
import server/two_worlds
import ../share/years { Slot }
import ./assignments
import ./beds
import ./crops
import ./landmarks
import ./main { play }
import ./people
import ./scenes/helpers/accounts { invited, joined, signed_in }
import ./scenes/helpers/requests { adding, bed_at }
import ./scenes/small_garden { SmallGarden }

// The gardeners share one garden, so what's tested here is each role. The test finds each export by
// itself, so one that's added later is tried too.
test "each route refuses those whose role is too low" with scenarios {
  set_time_limit(5m)
  access_test.run(play, set_up_users, [:shared("/*")])
}

// The test above lets a `:shared` route send anything. This one plays a scene twice, changing only
// a secret, and fails if any route then sends an outsider something different.
test "only a coordinator can tell what a member's email address is" with scenarios {
  set_time_limit(5m)
  two_worlds.run(play, worlds => {
    (admin, (bo, _)) = (signed_in("admin"), invited("bo"))
    _ = worlds.secretly_either(
      owner: admin,
      outsiders: [bo, anonymous()],
      () => admin.post_call(Server.people.invite("Ann", "ann@example.com", :gardener)),
      () => admin.post_call(Server.people.invite("Ann", "amy@example.com", :gardener)),
    )

    try_other_calls(bo, Slot { bed_id: "oak", year: 2027 })
  })
}

test "nobody can tell what's in a bed until they've been let in" with scenarios {
  set_time_limit(5m)
  two_worlds.run(play, worlds => {
    (garden, newcomer) = (SmallGarden(), joined("mal"))
    _ = worlds.secretly(
      owner: garden.ann,
      outsiders: [newcomer, anonymous()],
      () => garden.ann.post_call(adding(garden.oak(2027), "Peas", status: :planted)),
    )
    try_other_calls(newcomer, garden.oak(2027))
  })
}

// two_worlds can't make up arguments for these by itself.
fn try_other_calls(outsider: TestClient, slot: Slot) {
  _ = outsider.post_call(Server.assignments.carry_over(2028))
  _ = outsider.post_call(Server.beds.draw(bed_at("Oak", 0)))
  _ = outsider.post_call(Server.crops.refiling("Peas", :nightshades))
  _ = outsider.post_call(Server.landmarks.add(:shed, bed_at("Oak", 0).area))
  _ = outsider.post_call(adding(slot, "Peas"))
}

const closed_to_newcomers = """
  /_calls/* except /_calls/account/* /_calls/reset/* /_calls/session /_calls/sign_out
  """

// This is called for each of two gardeners, on one server.
fn set_up_users(name: Str) -> Customer {
  (newcomer, signed_out, admin) = (joined("new-{name}"), joined("old-{name}"), signed_in("admin"))
  expect signed_out.post("/_calls/sign_out", "").status() == 204
  ((gardener, _), (leaver, leaver_id)) = (invited(name), invited("left-{name}", :coordinator))
  admin.send(Server.people.set_disabled(leaver_id, true))
  Customer {
    people: [gardener],
    staff: [copy admin],
    staff_only: [
      "/_calls/people/*",
      "/_calls/assignments/*",
      "/_calls/beds/*",
      "/_calls/landmarks/*",
      "/_calls/crops/* except /_calls/crops/guide",
      "/_calls/garden_settings/*",
    ],
    refused: [
      (signed_out, "/_calls/account/me"),
      (newcomer, closed_to_newcomers),
      (leaver, closed_to_newcomers),
    ],
  }
}
