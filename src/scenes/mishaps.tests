// People act at once, screens go out of date, and the network and the server fail.
import tasks
import test_tabs { css }
import server/scenarios { anonymous, becomes_true, kill, start, wait }
import ../../share/stays { one_year }
import ../beds
import ../crop_log
import ../entries { Entry }
import ../history
import ../main { play }
import ../people
import ../roles { Role }
import ./helpers/accounts { invited, joined }
import ./helpers/pages { listed_crops, open_plot, pick }
import ./helpers/readings { drawn_beds, listed, logged }
import ./helpers/requests { adding, bed_at, keeping, marking, reporting, restaying, two_years }
import ./long_garden { long_garden }
import ./small_garden { SmallGarden }
import ./wide_garden { wide_garden, with_elm }

with scenarios

test "of two clashing plans that are sent at once, just one is saved" {
  set_time_limit(3m)
  play(() => {
    garden = SmallGarden()
    simulate(only: [], () => {
      plans = [
        (garden.ann, adding(garden.oak(2027), "Tomatoes")),
        (garden.bo, adding(garden.oak(2028), "Potatoes")),
      ]
      replies = tasks.map_index(2, i => plans[i].0.post_call(plans[i].1))
      expect replies.count(reply => reply.status() == 200) == 1
    })

    expect garden.ann.send(Server.crop_log.list()).size == 1
  })
}

test "of a late record and a plan in the other part that are sent at once, just one is saved" {
  set_time_limit(3m)
  play(() => {
    small = with_elm(wide_garden())
    simulate(only: [], () => {
      calls = [
        (small.admin, adding(small.oak(2026), "Potatoes", status: :thrived)),
        (small.bo, adding(small.elm(2027), "Peppers")),
      ]
      replies = tasks.map_index(2, i => calls[i].0.post_call(calls[i].1))
      expect replies.count(reply => reply.status() == 200) == 1
    })

    expect logged(small).size == 1
  })
}

test "of a longer stay and a plan in its way that are sent at once, just one is saved" {
  set_time_limit(3m)
  play(() => {
    small = long_garden()
    id = small.ann.send(adding(small.oak(2027), "Garlic", status: :planted))
    simulate(only: [], () => {
      replies = tasks.map_index(2, i => if i == 0 {
        small.ann.post_call(restaying(id, one_year, two_years))
      } else {
        small.bo.post_call(adding(small.oak(2031), "Onions"))
      })

      expect replies.count(reply => reply.status() == 200) == 1
    })
  })
}

test "a report that races the end of its year's stay is either refused or listed" {
  set_time_limit(3m)
  play(() => {
    small = long_garden()
    id = small.admin.send(keeping(small.oak(2026), "Garlic", two_years))
    simulate(only: [], () => {
      replies = tasks.map_index(2, i => if i == 0 {
        small.ann.post_call(reporting(id, 2027, Entry { status: :thrived, note: "40 heads" }))
      } else {
        small.admin.post_call(restaying(id, two_years, one_year))
      })

      expect listed(small)[0].contains("40 heads") == (replies[0].status() == 200)
    })

    expect logged(small) == ["2026 Garlic, : Planted"]
  })
}

test "of two coordinators who draw on the same ground at once, just one gets it" {
  set_time_limit(3m)
  play(() => {
    coordinators = ["Cora", "Dev"].map(name => invited(name, :coordinator).0)
    _ = simulate(
      only: [],
      () => tasks.map_index(
        2,
        i => coordinators[i].post_call(Server.beds.draw(bed_at("Bed {i}", i))),
      ),
    )
    expect drawn_beds(coordinators[0]).size == 1
  })
}

test "a slow request can't spoil a plan that overtook it without a warning" with test_tabs {
  play(() => {
    garden = SmallGarden()
    tab = open_plot(garden.ann, garden.oak(2027))
    pick(tab, "Tomatoes")
    tab.set_network(:late_request(2s))
    tab.click("Add Tomatoes")
    _ = garden.bo.send(adding(garden.oak(2028), "Potatoes"))
    expect becomes_true(10s, () => tab.has_text(css("dialog"), "confirm that you want to go ahead"))
    expect garden.bo.send(Server.crop_log.list()).map(row => row.crop) == ["Potatoes"]
  })
}

test "a gardener whose bed is reassigned while they're choosing is told so" with test_tabs {
  play(() => {
    garden = SmallGarden()
    tab = open_plot(garden.ann, garden.oak(2027))
    pick(tab, "Peas")
    tab.set_network(:late_request(2s))
    tab.click("Add Peas")
    garden.assign(garden.oak(2027), garden.bo_id)
    wait(10s)
    expect tab.has_text(css("dialog"), "This bed isn't assigned to you for 2027.")
    expect garden.bo.send(Server.crop_log.list()).is_empty()
  })
}

test "a gardener's note doesn't undo what the coordinator recorded meanwhile" with test_tabs {
  play(() => {
    garden = SmallGarden()
    peas = garden.ann.send(adding(garden.oak(2027), "Peas"))
    tab = open_plot(garden.ann, garden.oak(2027))
    tab.click("Update Peas in Oak, 2027")
    tab.type("Note", "Sugar snaps.")
    _ = garden.admin.send(marking(peas, :planned, :planted))
    expect becomes_true(15s, () => tab.value("Status") == "planted")
    expect not tab.is_visible("Remove")

    // The first press only points out what has changed.
    for _ in 0..2 { tab.click("Save") }
    expect listed_crops(tab) == ["Peas Planted Sugar snaps."]
  })
}

test "a crop is added once whatever the network does, and outlasts a restart" with test_tabs {
  play(() => {
    garden = SmallGarden()
    tab = open_plot(garden.ann, garden.oak(2027))
    pick(tab, "Peas")
    tab.set_network(each(:lost_request(1), :lost_reply(1)))
    tab.click("Add Peas")
    wait(45s)
    expect tab.count(css("dialog")) == 0
    kill()
    start([])
    tab.reload()
    expect listed_crops(tab) == ["Peas Planned"]
    expect garden.bo.send(adding(garden.oak(2028), "Clover")) fails e
      and e.message.contains("rests from legumes")
  })
}

test "a correction is saved and listed once, even if the server crashes or its disk fails" {
  set_time_limit(5m)
  play(() => {
    garden = SmallGarden()
    same_call = garden.admin.with_header("idempotency-key", "first-correction")
    correction = adding(garden.oak(2026), "Kale", status: :thrived)
    _ = simulate(() => same_call.post_call(correction))
    _ = same_call.send(correction)
    expect garden.ann.send(Server.crop_log.list()).size == 1
    expect garden.ann.send(Server.history.of_bed(garden.oak_id)).corrections.size == 1
  })
}

test "a stranger who knows a bed's id can't read it or plant in it, even if it was theirs" {
  play(() => {
    garden = SmallGarden()
    garden.admin.send(Server.people.set_role(garden.ann_id, :waiting))
    for (stranger, status) in [(anonymous(), 401), (joined("mal"), 403), (copy garden.ann, 403)] {
      expect stranger.post_call(Server.history.of_bed(garden.oak_id)).status() == status
      expect stranger.post_call(adding(garden.oak(2027), "Peas")).status() == status
    }
  })
}

test "a coordinator's plan isn't saved as planted because they've lost the bed" with test_tabs {
  play(() => {
    garden = SmallGarden()
    garden.assign(garden.oak(2027), garden.admin.send(Server.people.list())[0].id)
    tab = open_plot(garden.admin, garden.oak(2027))
    pick(tab, "Peas")
    garden.assign(garden.oak(2027), garden.ann_id)
    expect becomes_true(15s, () => tab.has_text(css("dialog"), "a correction of yours"))
    tab.click("Add Peas")
    expect garden.ann.send(Server.crop_log.list()).map(row => row.status) == []
    expect tab.has_text(css("dialog"), "This bed isn't assigned to you for 2027.")
  })
}

test "a status that's been chosen stays chosen, whatever then rules it out" with test_tabs {
  set_time_limit(2m)
  (role, is_new) = (each(Role.gardener, Role.coordinator), each(true, false))
  is_reassigned = each(true, false)
  play(() => {
    garden = SmallGarden()
    garden.admin.send(Server.people.set_role(garden.ann_id, role))
    if not is_new {
      _ = garden.ann.send(adding(garden.oak(2027), "Peas", status: :skipped))
    }

    tab = open_plot(garden.ann, garden.oak(2027))
    if is_new { pick(tab, "Peas") } else { tab.click("Update Peas in Oak, 2027") }
    tab.type("Status", "Planned")
    if is_reassigned {
      garden.assign(garden.oak(2027), garden.bo_id)
    } else {
      _ = garden.admin.send(adding(garden.oak(2026), "Clover", status: :thrived))
    }

    wait(15s)
    expect tab.value("Status") == "planned"
  })
}
