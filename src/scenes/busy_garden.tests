// A garden of a realistic size, for screenshots and for tests of how the screens fit.
import calls { Edit }
import server/scenarios { TestClient }
import ../../share/ground { Area }
import ../../share/sights { Sight }
import ../../share/status { Status }
import ../../share/years { Slot }
import ../assignments
import ../beds { Details }
import ../entries { Entry }
import ../garden_settings { Settings }
import ../landmarks
import ../plantings
import ./helpers/accounts { invited, signed_in }
import ./helpers/requests { adding, keeping, two_years }

pub data BusyGarden { admin: TestClient, marisol: TestClient, first_bed_id: Text }

const layout: [(Str, Int, Int, Int, Int)] = [
  ("Sunny Corner", 1, 1, 5, 3), ("Long Row", 7, 1, 8, 3), ("Old Pear", 16, 1, 5, 3),
  ("Robin", 1, 5, 5, 3), ("Wren", 7, 5, 3, 7), ("Finch", 11, 5, 4, 3), ("Thrush", 16, 5, 5, 3),
  ("Linnet", 1, 9, 5, 3), ("Swift", 16, 9, 5, 3), ("East Wall", 23, 6, 4, 6),
  ("School Bed", 1, 13, 7, 4), ("By the Gate", 9, 13, 6, 3),
]

const scenery: [(Sight, Int, Int, Int, Int)] = [
  (:tree, 23, 1, 4, 4), (:water, 11, 9, 4, 3), (:shed, 23, 13, 4, 4), (:compost, 19, 14, 3, 3),
  (:gate, 16, 16, 2, 2),
]

const rotation: [List<Text>] = [
  ["Tomatoes", "Basil"],
  ["Peas", "Green beans"],
  ["Kale", "Cabbage", "Radishes"],
  ["Garlic", "Leeks"],
  ["Zucchini", "Sweet corn"],
  ["Carrots", "Dill"],
  ["Chard", "Lettuce"],
]

pub fn BusyGarden.new() -> BusyGarden {
  admin = signed_in("admin")
  saved = admin.send(Server.garden_settings.current())
  _ = admin.send(Server.garden_settings.change(Edit.of(saved, Settings {
    ..saved,
    name: "Alder Lane Garden",
  })))

  for (sight, left, top, width, depth) in scenery {
    _ = admin.send(Server.landmarks.add(sight, Area { left, top, width, depth }))
  }

  gardeners = ["Marisol", "Kwame", "Priya", "Tom"].map(name => invited(name))
  var bed_ids = List<Text>()
  for i, (name, left, top, width, depth) in layout {
    bed_id = admin.send(Server.beds.draw(Details {
      name,
      note: "Heavy clay, and shaded after four.",
      area: Area { left, top, width, depth },
    }))

    for year in 2024..=2028 {
      (gardener, id) = gardeners[(i + year / 2 + 3) % gardeners.size]
      admin.send(Server.assignments.assign(Slot { bed_id, year }, id))
      status: Status = if year < 2027 {
        :thrived
      } else if year == 2027 and i % 3 != 1 {
        :planted
      } else {
        :planned
      }

      author = if year < 2027 { admin } else { gardener }
      for crop in rotation[(i + year) % rotation.size] {
        _ = author.send(adding(Slot { bed_id, year }, crop, status))
      }
    }

    bed_ids.push(bed_id)
  }

  _ = admin.send(keeping(Slot { bed_id: bed_ids[0], year: 2024 }, "Rhubarb", :until_cleared))
  _ = admin.send(keeping(Slot { bed_id: bed_ids[9], year: 2026 }, "Sage", two_years))

  // Tom spoils one of Marisol's plans.
  _ = gardeners[3].0.send(
    Server.plantings.add(
      Slot { bed_id: bed_ids[3], year: 2027 },
      "Fava beans",
      ["Marisol planned Peas here for 2028.", "Marisol planned Green beans here for 2028."],
      Entry { status: :planted, note: "Aquadulce, along the north edge." },
    )
  )
  BusyGarden { admin, marisol: gardeners[0].0, first_bed_id: bed_ids[0] }
}
