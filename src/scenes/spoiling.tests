// Which plans rest their bed. Nightshades rest for three years.
import calls { Edit }
import test_tabs { css }
import server/scenarios
import ../../share/status { Status }
import ../crops
import ../entries { Entry }
import ../main { play }
import ../plantings
import ./helpers/readings { logged, opening }
import ./helpers/requests { adding, marking, removing }
import ./small_garden { SmallGarden, years_later }

with scenarios

const of_tomatoes: List<Text> = ["Bo planned Tomatoes here for 2030."]
const planting = Edit.of(Entry { status: :planned }, Entry { status: :planted })

// Bo plans Tomatoes in Oak for 2030. Ann is warned, and adds Potatoes for 2027. She has 2031 too.
data Clash { small: SmallGarden, tomatoes: Text, potatoes: Text }

fn Clash.new(status: Status) -> Clash {
  small = SmallGarden()
  small.assign(small.oak(2030), small.bo_id)
  small.assign(small.oak(2031), small.ann_id)
  tomatoes = small.bo.send(adding(small.oak(2030), "Tomatoes"))
  potatoes =
    small.ann.send(Server.plantings.add(small.oak(2027), "Potatoes", of_tomatoes, Entry { status }))
  Clash { small, tomatoes, potatoes }
}

test "a plan rests nothing once the crop that spoils it is planted, even after its own year"
    with test_tabs {
  play(() => {
    Clash { small, potatoes, .. } = Clash(:planned)
    tab = small.ann.open_tab("/?year=2028&family=nightshades")
    expect tab.texts(css(".bed.shade-resting")) == ["Oak Bo Opens in 2034"]
    _ = small.ann.send(Server.plantings.change(potatoes, of_tomatoes, planting))
    tab.reload()
    expect tab.texts(css(".bed.shade-resting")) == ["Oak Bo Opens in 2031"]
    tab.click("2031")
    expect tab.count(css(".bed.shade-open")) == 2
    tab.visit("/beds/{small.oak_id}")
    expect tab.texts(css("tbody tr")) == ["Nightshades Potatoes rest rest Tomatoes"]
    tab.close()

    peppers = small.ann.send(adding(small.oak(2031), "Peppers"))
    expect logged(small)
      == ["2030 Tomatoes, Bo: Blocked", "2027 Potatoes, Ann: Planted", "2031 Peppers, Ann: Planned"]
    later = years_later(small, 4)
    _ = later.ann.send(marking(peppers, :planned, :planted))
    expect logged(later) == [
      "2030 Tomatoes, Bo: Not recorded",
      "2027 Potatoes, Ann: Planted",
      "2031 Peppers, Ann: Planted",
    ]
  })
}

test "a spoiled plan counts again once it's freed, and blocks a later one with no warning" {
  freeing = each("removed", "never planted", "shorter rest")
  play(() => {
    Clash { small, potatoes, .. } = Clash(:planted)
    _ = small.ann.send(adding(small.oak(2031), "Peppers"))
    match freeing {
      "removed" => small.ann.send(removing(potatoes, :planted))
      "never planted" => _ = small.ann.send(marking(potatoes, :planted, :skipped))
      else => small.admin.send(Server.crops.set_rest(:nightshades, 2))
    }

    expect logged(small).filter(row => not row.starts_with("2027 Potatoes"))
      == ["2030 Tomatoes, Bo: Planned", "2031 Peppers, Ann: Blocked"]
  })
}

test "a spoiled plan counts again if the crop goes back to being a plan, but not if it fails" {
  (status, year) = each((Status.planned, 2034), (Status.failed, 2031))
  play(() => {
    Clash { small, potatoes, .. } = Clash(:planted)
    _ = small.ann.send(marking(potatoes, :planted, status))
    expect opening(small, small.oak(2028), :nightshades) == "Opens in {year}"
  })
}

test "a spoiled plan that's grown anyway rests the bed in full" {
  play(() => {
    Clash { small, tomatoes, .. } = Clash(:planted)
    _ = small.ann.send(adding(small.oak(2031), "Peppers"))
    (later, warning) = (years_later(small, 3), "Ann planned Peppers here for 2031.")
    expect later.admin.send(marking(tomatoes, :planned, :thrived)) fails e
      and e.message.starts_with(warning)
    grown = Edit.of(Entry { status: :planned }, Entry { status: :thrived })
    _ = later.admin.send(Server.plantings.change(tomatoes, [warning], grown))
    expect opening(later, later.oak(2031), :nightshades) == "Opens in 2034"
  })
}

test "an overdue plan still counts when a longer rest blocks it" {
  play(() => {
    var small = SmallGarden()
    _ = small.admin.send(adding(small.oak(2023), "Tomatoes", status: :thrived))
    _ = small.ann.send(adding(small.oak(2027), "Potatoes"))
    small = years_later(small, 1)
    small.admin.send(Server.crops.set_rest(:nightshades, 4))
    expect opening(small, small.oak(2028), :nightshades) == "Opens in 2032"
  })
}

test "a plan still counts if its year had finished before the crop was recorded" {
  play(() => {
    var small = SmallGarden()
    _ = small.ann.send(adding(small.oak(2027), "Potatoes"))
    small = years_later(small, 1)
    needless = "Ann planned Potatoes here for 2027."
    _ = small.admin.send(Server.plantings.add(small.oak(2026), "Tomatoes", [needless], Entry {
      status: :thrived,
    }))

    expect opening(small, small.oak(2028), :nightshades) == "Opens in 2031"
  })
}

test "a plan still counts when a refiling blocks it, even after a report on the crop" {
  play(() => {
    small = SmallGarden()
    small.admin.send(Server.crops.add("Goji", :others))
    _ = small.bo.send(adding(small.oak(2028), "Tomatoes"))
    goji = small.ann.send(adding(small.oak(2027), "Goji", status: :planted))
    small.admin.send(Server.crops.remove("Goji"))
    small.refile("Goji", :nightshades)
    _ = small.ann.send(marking(goji, :planted, :thrived))
    expect opening(small, small.oak(2028), :nightshades) == "Opens in 2032"
  })
}

test "a plan that's dropped and made again isn't the one that was spoiled" {
  is_removed = each(true, false)
  play(() => {
    Clash { small, tomatoes, .. } = Clash(:planted)
    for rest in [2, 3] { small.admin.send(Server.crops.set_rest(:nightshades, rest)) }
    expect opening(small, small.oak(2028), :nightshades) == "Opens in 2031"

    small.admin.send(Server.crops.set_rest(:nightshades, 2))
    if is_removed {
      small.bo.send(removing(tomatoes, :planned))
      _ = small.bo.send(adding(small.oak(2030), "Tomatoes"))
    } else {
      _ = small.bo.send(marking(tomatoes, :planned, :skipped))
      _ = small.bo.send(marking(tomatoes, :skipped, :planned))
    }

    small.admin.send(Server.crops.set_rest(:nightshades, 3))
    expect opening(small, small.oak(2028), :nightshades) == "Opens in 2034"
  })
}
