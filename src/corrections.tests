import calls { Edit, Seen }
import test_tabs { css }
import server/scenarios
import ./history
import ./main { play }
import ./plantings { Entry, SavedEntry }
import ./scenes/small_garden { SmallGarden, adding, marking, removing }

with scenarios

const blighted = Entry { status: :failed, note: "Blight!" }

fn record_blight(garden: SmallGarden) -> Text {
  garden.ann.send(Server.plantings.add(garden.oak(2027), "Tomatoes", [], blighted))
}

// Oak's corrections, as Bo reads them.
fn listed(garden: SmallGarden) -> List<Text> {
  oak = garden.bo.send(Server.history.of_bed(garden.oak_id))
  oak.corrections.map(it => "{it.year}, {it.author}: {it.summary}")
}

test "removing a grown crop lifts its rest, and is listed with its result and its note" {
  play(() => {
    garden = SmallGarden()
    id = record_blight(garden)
    garden.ann.send(Server.plantings.remove(Seen.of(SavedEntry { id, entry: blighted })))
    expect listed(garden)
      == ["2027, Ann: Removed Tomatoes, recorded as “Failed”. The note was “Blight!”."]
    expect garden.bo.post_call(adding(garden.oak(2028), "Potatoes")).status() == 200
  })
}

test "turning a grown crop to never planted lists its note, whether or not that's kept" {
  (note, of_note) = each(
    ("", "Changed the note on Tomatoes from “Blight!” to nothing."),
    ("Blight!", "The note was “Blight!”."),
  )
  play(() => {
    garden = SmallGarden()
    undone = Edit.of(blighted, Entry { status: :skipped, note })
    _ = garden.ann.send(Server.plantings.change(record_blight(garden), [], undone))
    expect listed(garden)
      == ["2027, Ann: Changed Tomatoes from “Failed” to “Never planted”. {of_note}"]
  })
}

test "a gardener's own reports, and their changes to plans, aren't listed" {
  play(() => {
    garden = SmallGarden()
    peas = garden.ann.send(adding(garden.oak(2027), "Peas"))
    _ = garden.ann.send(marking(peas, :planned, :planted))
    grown = garden.ann.send(marking(peas, :planted, :thrived))
    noted = Edit.of(grown, Entry { ..grown, note: "Sugar snaps." })
    _ = garden.ann.send(Server.plantings.change(peas, [], noted))
    garden.ann.send(removing(garden.ann.send(adding(garden.oak(2027), "Kale")), :planned))
    expect listed(garden).is_empty()
  })
}
