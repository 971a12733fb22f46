import calls { Edit, Seen }
import test_tabs { css }
import server/scenarios
import ../share/status { Status }
import ./account { UserName }
import ./crop_log
import ./entries { Entry }
import ./history
import ./main { play }
import ./people
import ./plantings { SavedEntry }
import ./roles { Role }
import ./scenes/helpers/pages { listing_notice, open_plot }
import ./scenes/helpers/readings { listed }
import ./scenes/helpers/requests { adding, marking, removing }
import ./scenes/small_garden { SmallGarden }

with scenarios

const blighted = Entry { status: :failed, note: "Blight!" }

fn record_blight(garden: SmallGarden) -> Text {
  garden.ann.send(Server.plantings.add(garden.oak(2027), "Tomatoes", [], blighted))
}

test "removing a grown crop lifts its rest, and is listed with its result and its note" {
  play(() => {
    garden = SmallGarden()
    id = record_blight(garden)
    garden.ann.send(Server.plantings.remove(Seen.of(SavedEntry { id, entry: blighted })))
    expect listed(garden)
      == ["2027, Ann, gardener: Removed Tomatoes, recorded as “Failed”. The note was “Blight!”."]
    expect garden.bo.post_call(adding(garden.oak(2028), "Potatoes")).status() == 200
  })
}

test "turning a grown crop to never planted lists its note, whether or not that's kept" {
  (note, of_note) = each(
    ("", "Changed the note on Tomatoes from “Blight!” to nothing."),
    ("Blight!", "The note was “Blight!”."),
  )
  play(() => {
    garden = SmallGarden()
    undone = Edit.of(blighted, Entry { status: :skipped, note })
    _ = garden.ann.send(Server.plantings.change(record_blight(garden), [], undone))
    expect listed(garden)
      == ["2027, Ann, gardener: Changed Tomatoes from “Failed” to “Never planted”. {of_note}"]
  })
}

test "a gardener's own reports, and their changes to plans, aren't listed" {
  play(() => {
    garden = SmallGarden()
    peas = garden.ann.send(adding(garden.oak(2027), "Peas"))
    _ = garden.ann.send(marking(peas, :planned, :planted))
    grown = garden.ann.send(marking(peas, :planted, :thrived))
    noted = Edit.of(grown, Entry { ..grown, note: "Sugar snaps." })
    _ = garden.ann.send(Server.plantings.change(peas, [], noted))
    garden.ann.send(removing(garden.ann.send(adding(garden.oak(2027), "Kale")), :planned))
    expect listed(garden).is_empty()
  })
}

test "a report on an inherited crop is listed once, with both results and both notes" {
  play(() => {
    garden = SmallGarden()
    (id, recovered) = (record_blight(garden), Entry { status: :thrived, note: "Recovered" })
    garden.assign(garden.oak(2027), garden.bo_id)
    _ = garden.bo.send(Server.plantings.change(id, [], Edit.of(blighted, recovered)))
    expect listed(garden) == [
      "2027, Bo, gardener: Changed Tomatoes from “Failed” to “Grew well”. Changed the note on Tomatoes from “Blight!” to “Recovered”.",
    ]
    expect garden.bo.send(Server.crop_log.list()).map(row => row.gardener) == ["Ann"]
    removal = Server.plantings.remove(Seen.of(SavedEntry { id, entry: recovered }))
    expect garden.bo.send(removal) fails e and e.message.starts_with("Someone else recorded")
  })
}

fn authors(garden: SmallGarden) -> List<Text> {
  garden.bo.send(Server.history.of_bed(garden.oak_id)).corrections.map(it => it.author)
}

test "a correction gives its author's name and role as they were, and any new name" {
  play(() => {
    garden = SmallGarden()
    garden.ann.send(
      removing(garden.ann.send(adding(garden.oak(2027), "Tomatoes", status: :failed)), :failed)
    )
    _ = garden.ann.send(Server.account.rename(Edit.of("Ann", "Coordinator")))
    expect authors(garden) == ["Ann, gardener (now called Coordinator)"]
    _ = garden.ann.send(Server.account.rename(Edit.of("Coordinator", "Ann")))
    expect authors(garden) == ["Ann, gardener"]
    _ = garden.ann.send(Server.account.rename(Edit.of("Ann", "Ann\u{200b}")))
    expect authors(garden) == ["Ann, gardener"]
    _ = garden.ann.send(Server.account.rename(Edit.of("Ann\u{200b}", "Ann")))
    garden.admin.send(Server.people.set_role(garden.ann_id, :coordinator))
    _ = garden.ann.send(adding(garden.oak(2026), "Peas", status: :thrived))
    expect authors(garden) == ["Ann, coordinator", "Ann, gardener"]
  })
}

type Event = corrects | renames(Alias) | changes_role

table Alias | text: Str {
  own       | "Ann"
  neighbor  | "Bo"
  office    | "Coordinator"
  signed    | "Coordinator, coordinator"
}

test "whatever its author is later called or made, a correction says who they were" (
  events: [Event; 8],
) {
  set_time_limit(3m)
  play(() => {
    garden = SmallGarden()
    var name: UserName = "Ann", role = Role.gardener, signed = List<(Text, Role)>()
    for event in [Event.corrects] + events[..] {
      match event {
        :corrects => {
          peas = garden.ann.send(adding(garden.oak(2027), "Peas", status: :failed))
          garden.ann.send(removing(peas, :failed))
          signed.insert(0, (name, role))
        }
        :renames(alias) => name = garden.ann.send(Server.account.rename(Edit.of(name, alias.text)))
        :changes_role => {
          role = if role == :gardener { :coordinator } else { :gardener }
          garden.admin.send(Server.people.set_role(garden.ann_id, role))
        }
      }

      expect authors(garden) == signed.map(((was, held)) => {
        if was == name { "{was}, {held.name}" } else { "{was}, {held.name} (now called {name})" }
      })
    }
  })
}

test "the page says beforehand that erasing a grown crop is listed, even in a coordinator's own bed"
    with test_tabs {
  role = each(Role.gardener, Role.coordinator)
  play(() => {
    garden = SmallGarden()
    garden.admin.send(Server.people.set_role(garden.ann_id, role))
    _ = record_blight(garden)
    tab = open_plot(garden.ann, garden.oak(2027))
    tab.click("Update Tomatoes in Oak, 2027")
    for (status, is_listed) in [("Planned", true), ("Never planted", true), ("Grew well", false)] {
      tab.type("Status", status)
      expect tab.screen().contains(listing_notice) == is_listed
    }

    tab.click("Remove")
    expect tab.screen().contains(listing_notice)
    tab.click("Remove it")

    bo = garden.bo.open_tab("/beds/{garden.oak_id}")
    bo.click("1 correction")
    expect bo.texts(css(".corrections li"))[0].starts_with(
      "2027: Removed Tomatoes, recorded as “Failed”. The note was “Blight!”. Ann, {role.name}, Mar 1, 2027"
    )
  })
}

test "the page says beforehand that changing an inherited record is listed, but not an inherited plan"
    with test_tabs {
  (status, corrections) = each((Status.planted, 1), (Status.planned, 0))
  play(() => {
    garden = SmallGarden()
    _ = garden.ann.send(adding(garden.oak(2027), "Peas", status))
    garden.assign(garden.oak(2027), garden.bo_id)
    tab = open_plot(garden.bo, garden.oak(2027))
    tab.click("Update Peas in Oak, 2027")
    tab.type("Note", "Sugar snaps.")
    expect tab.screen().contains(listing_notice) == (corrections == 1)
    tab.click("Save")
    expect listed(garden).size == corrections
  })
}
