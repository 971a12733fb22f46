import calls { Edit }
import test_tabs { css }
import server/scenarios { wait }
import ../../share/years { Slot, Year }
import ../account { UserName }
import ../assignments
import ../beds
import ../crop_log
import ../history
import ../main { play }
import ../people
import ./helpers/accounts { invisible_characters, invited }
import ./helpers/readings { logged, plot_on_map }
import ./helpers/requests { adding, bed_at, refusal, removing }
import ./small_garden { SmallGarden, years_later }

with scenarios

test "the coordinator reassigns a bed, and carries only free beds over" with test_tabs {
  play(() => {
    garden = SmallGarden()
    tab = garden.admin.open_tab("/manage/assignments")
    tab.click("Fill free beds")
    tab.click("2028, with the gardeners of 2027")
    expect tab.is_visible("1 bed carried over to 2028.")
    tab.type("Elm in 2027", "Ann")
    tab.type("Oak in 2027", "Nobody")
    tab.reload()
    holders =
      ["Oak in 2027", "Oak in 2028", "Elm in 2027", "Elm in 2028"].map(cell => tab.value(cell))
    expect holders == ["", garden.bo_id, garden.ann_id, garden.bo_id]
    tab.click("Later")
    expect tab.texts(css("thead th")) == ["Bed", "2028", "2029", "2030", "2031"]
  })
}

test "a bed isn't given to someone who has left or is waiting, or too far ahead" {
  play(() => {
    (garden, (_, waiting_id)) = (SmallGarden(), invited("Cy", :waiting))
    garden.admin.send(Server.people.set_disabled(garden.bo_id, true))
    for id in [copy garden.bo_id, waiting_id, "nobody"] {
      expect garden.assign(garden.elm(2028), id) fails e
        and e.message == "That person isn't one of the gardeners."
    }

    expect garden.admin.send(Server.assignments.carry_over(2028)) == 0
    garden.assign(garden.elm(2031), garden.ann_id)
    expect garden.assign(garden.elm(2032), garden.ann_id) fails e
      and e.message == "Beds can only be assigned as far as 2031."
  })
}

test "correcting a finished year's gardener credits them with its crops, and a handover doesn't" {
  play(() => {
    garden = SmallGarden()
    _ = garden.admin.send(adding(garden.oak(2025), "Leeks", status: :thrived))
    _ = garden.admin.send(adding(garden.oak(2026), "Kale", status: :thrived))
    _ = garden.ann.send(adding(garden.oak(2027), "Peas", status: :planted))
    for year in [2026, 2027] { garden.assign(garden.oak(year), garden.bo_id) }
    expect garden.ann.send(Server.crop_log.list()).map(row => row.gardener) == ["", "Bo", "Ann"]
  })
}

test "a finished year can be given back to someone who has since left" with test_tabs {
  play(() => {
    garden = SmallGarden()
    garden.assign(garden.oak(2026), garden.bo_id)
    garden.admin.send(Server.people.set_disabled(garden.bo_id, true))
    tab = garden.admin.open_tab("/manage/assignments")
    for name in ["Ann", "Bo (has left)"] {
      tab.type("Oak in 2026", name)
      tab.click("Correct it")
    }

    tab.reload()
    expect tab.value("Oak in 2026") == garden.bo_id
  })
}

test "a slip in a finished year's list doesn't lose who grew what" with test_tabs {
  play(() => {
    garden = SmallGarden()
    _ = garden.ann.send(adding(garden.oak(2027), "Peas", status: :thrived))
    garden.assign(garden.oak(2027), garden.bo_id)
    _ = garden.bo.send(adding(garden.oak(2027), "Kale", status: :thrived))

    admin = years_later(garden, 1).admin
    tab = admin.open_tab("/manage/assignments")
    tab.type("Oak in 2027", "Ann")
    tab.press("escape")
    expect admin.send(Server.crop_log.list()).map(row => row.gardener) == ["Ann", "Bo"]
    expect tab.value("Oak in 2027") == garden.bo_id
  })
}

test "a pick saves at once in an open year, and in a finished one only if it's confirmed"
    with test_tabs {
  set_time_limit(2m)
  (year, (from, to)) = (each(2026, 2027, 2028), each((0, 1), (1, 2), (1, 0)))
  play(() => {
    garden = SmallGarden()
    people: List<(Text, Text?)> = [("Nobody", none), ("Ann", garden.ann_id), ("Bo", garden.bo_id)]
    garden.assign(garden.elm(year), people[from].1)
    tab = garden.admin.open_tab("/manage/assignments")
    tab.type("Elm in {year}", people[to].0)
    if year < 2027 {
      expect elms_gardener(garden, year) == people[from].0
      tab.click("Correct it")
    }

    expect elms_gardener(garden, year) == people[to].0
    expect tab.value("Elm in {year}") == (people[to].1 else "")
  })
}

fn elms_gardener(small: SmallGarden, year: Year) -> Text {
  plot_on_map(small, small.elm(year)).gardener else "Nobody"
}

test "gardeners who share a name are shown with their addresses" with test_tabs {
  play(() => {
    (garden, (amy, amy_id)) = (SmallGarden(), invited("Amy"))
    _ = amy.send(Server.account.rename(Edit.of("Amy", "ann")))
    tab = garden.admin.open_tab("/manage/assignments")
    expect tab.texts(css(`[aria-label="Oak in 2026"] option`)).sorted()
      == ["Ann (ann@example.com)", "Bo", "Coordinator", "Nobody", "ann (amy@example.com)"]
    tab.type("Oak in 2026", "ann (amy@example.com)")
    expect tab.is_visible("Record that ann (amy@example.com) had Oak in 2026?")
    tab.click("Correct it")
    expect tab.value("Oak in 2026") == amy_id

    // Gardeners read this, so it has no address.
    expect garden.bo.send(Server.history.of_bed(garden.oak_id)).corrections[0].summary
      == "Changed the gardener from nobody to ann."
  })
}

test "a name with a zero-width space in it is still a namesake" {
  play(() => {
    garden = SmallGarden()
    _ = garden.bo.send(Server.account.rename(Edit.of("Bo", "A\u{200b}nn")))
    oak = copy garden.admin.send(Server.assignments.roster(none)).rows[0]
    expect oak.holders.filter_map(holder => holder?.name)
      == ["Ann (ann@example.com)", "A\u{200b}nn (bo@example.com)"]
  })
}

test "an invisible character doesn't hide someone from a search, or move them down a list"
    with test_tabs {
  play(() => {
    garden = SmallGarden()
    _ = garden.ann.send(adding(garden.oak(2027), "Peas"))
    _ = garden.ann.send(Server.account.rename(Edit.of("Ann", "\u{200b}A\u{200b}nne")))
    expect garden.admin.send(Server.assignments.roster(none)).gardeners[0].id == garden.ann_id
    for address in ["/manage/people", "/history"] {
      tab = garden.admin.open_tab(address)
      tab.type(css("input[type=search]"), "anne")
      wait(1s)
      rows = tab.texts(css("tbody tr"))
      expect rows.size == 1 and rows[0].contains("Anne")
    }
  })
}

test "two people whose names look the same have their addresses shown" (pick: u16, gap: u8) {
  hidden = invisible_characters()
  (c, at) = (hidden[pick % hidden.size], gap % 8)
  play(() => {
    (garden, name) = (SmallGarden(), "Ann Lee")
    _ = garden.ann.send(Server.account.rename(Edit.of("Ann", name)))
    var was: UserName = "Bo"
    for look_alike in [
      "{name[..at]}{c}{name[at..]}",
      "Ann {c} Lee",
      "Ann\u{a0}Lee",
      "Ann Lee\u{2800}",
    ] {
      was = garden.bo.send(Server.account.rename(Edit.of(was, look_alike)))
      oak = copy garden.admin.send(Server.assignments.roster(none)).rows[0]
      expect oak.holders.filter_map(holder => holder?.name)
        == ["Ann Lee (ann@example.com)", "{look_alike} (bo@example.com)"]
    }
  })
}

// Each of these has had Oak for 2029, apart from a newcomer, who was never let in.
type Standing = active | disabled | demoted | newcomer

test "an address is shown just where two of the roster's names match" {
  set_time_limit(2m)
  (name, standing) = (each("Ann", " aNN ", "Anna"), each(Standing.all))
  play(() => {
    (garden, (cy, cy_id)) =
      (SmallGarden(), invited("Cy", if standing == :newcomer { :waiting } else { :gardener }))
    _ = cy.send(Server.account.rename(Edit.of("Cy", name)))
    if standing != :newcomer { garden.assign(garden.oak(2029), cy_id) }
    if standing == :disabled { garden.admin.send(Server.people.set_disabled(cy_id, true)) }
    if standing == :demoted { garden.admin.send(Server.people.set_role(cy_id, :waiting)) }

    roster = garden.admin.send(Server.assignments.roster(none))
    holders = roster.rows.flat_map(row => row.holders.filter_map(holder => holder))
    is_shared = name != "Anna" and standing != :newcomer
    for person in roster.gardeners + roster.leavers + holders {
      expect person.name.ends_with("(ann@example.com)")
        == (is_shared and person.id == garden.ann_id)
      expect person.name.ends_with("(cy@example.com)") == (is_shared and person.id == cy_id)
      if person.id == garden.bo_id { expect person.name == "Bo" }
    }
  })
}

test "a withdrawn invitee who has a bed has no address, but their namesake's is shown" {
  play(() => {
    garden = SmallGarden()
    garden.admin.send(Server.people.invite("Ann", "cy@example.com", :gardener))
    invitee_id = copy garden.admin.send(Server.people.list())[3].id
    garden.assign(garden.oak(2029), invitee_id)
    garden.admin.send(Server.people.withdraw(invitee_id))
    oak = copy garden.admin.send(Server.assignments.roster(none)).rows[0]
    expect oak.holders.filter_map(holder => holder?.name) == ["Ann (ann@example.com)", "Bo", "Ann"]
  })
}

test "a leaver's plan rests the bed until the coordinator removes it" {
  play(() => {
    small = SmallGarden()
    tomatoes = small.bo.send(adding(small.oak(2028), "Tomatoes"))
    small.admin.send(Server.people.set_disabled(small.bo_id, true))
    small.assign(small.oak(2028), none)
    small.assign(small.oak(2030), small.ann_id)
    expect refusal(small.ann, adding(small.oak(2030), "Potatoes"))
      == "Bo planned Tomatoes here for 2028, so this bed rests from nightshades through 2031."

    small.admin.send(removing(tomatoes, :planned))
    oak = small.ann.send(Server.history.of_bed(small.oak_id))
    expect oak.corrections.map(it => "{it.year}: {it.summary}") == ["2028: Removed Tomatoes."]
    expect refusal(small.ann, adding(small.oak(2030), "Potatoes")) == ""
  })
}

test "a crop that's recorded this year before its bed is assigned has no grower" {
  play(() => {
    small = SmallGarden()
    ash = Slot { bed_id: small.admin.send(Server.beds.draw(bed_at("Ash", 10))), year: 2027 }
    _ = small.admin.send(adding(ash, "Peas", status: :planted))
    small.assign(ash, small.ann_id)
    expect logged(small) == ["2027 Peas, : Planted"]
    expect plot_on_map(small, Slot { ..ash, year: 2028 }).outlooks
        .filter_map(it => it.resting?.cause)
      == ["Someone grew Peas here in 2027."]
  })
}

test "a finished year's free beds aren't filled all at once" {
  play(() => {
    expect refusal(SmallGarden().admin, Server.assignments.carry_over(2026))
      == "2026 is finished, so correct it one bed at a time."
  })
}
