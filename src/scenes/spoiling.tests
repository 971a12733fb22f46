// Which plans rest their bed. Nightshades rest for three years.
import calls { Edit }
import test_tabs { css }
import server/scenarios { TestClient, day, wait }
import ../../share/status { Status }
import ../../share/years { Year }
import ../crop_log
import ../crops
import ../garden
import ../main { play }
import ../plantings { Entry }
import ./helpers/accounts { signed_in }
import ./helpers/requests { adding, marking, removing }
import ./small_garden { SmallGarden }

with scenarios

const of_tomatoes: List<Text> = ["Bo planned Tomatoes here for 2030."]
const planting = Edit.of(Entry { status: :planned }, Entry { status: :planted })

// Bo plans Tomatoes in Oak for 2030. Ann is warned, and adds Potatoes for 2027. She has 2031 too.
data Clash { small: SmallGarden, tomatoes: Text, potatoes: Text }

fn Clash.new(status: Status) -> Clash {
  small = SmallGarden()
  small.assign(small.oak(2030), small.bo_id)
  small.assign(small.oak(2031), small.ann_id)
  tomatoes = small.bo.send(adding(small.oak(2030), "Tomatoes"))
  potatoes =
    small.ann.send(Server.plantings.add(small.oak(2027), "Potatoes", of_tomatoes, Entry { status }))
  Clash { small, tomatoes, potatoes }
}

// The year that Oak opens to nightshades, on the map for `year`.
fn opens_in(reader: TestClient, year: Year) -> Int? {
  oak = copy reader.send(Server.garden.map(year)).plots[1]
  oak.outlooks.first_where(outlook => outlook.family == :nightshades)?.resting?.open_from
}

fn logged(reader: TestClient) -> List<Text> {
  reader.send(Server.crop_log.list()).map(row => "{row.crop} {row.status}")
}

test "a plan rests nothing once the crop that spoils it is planted, even after its own year"
    with test_tabs {
  play(() => {
    Clash { small, potatoes, .. } = Clash(:planned)
    tab = small.ann.open_tab("/?year=2028&family=nightshades")
    expect tab.texts(css(".bed.shade-resting")) == ["Oak Bo Opens in 2034"]
    _ = small.ann.send(Server.plantings.change(potatoes, of_tomatoes, planting))
    tab.reload()
    expect tab.texts(css(".bed.shade-resting")) == ["Oak Bo Opens in 2031"]
    tab.click("2031")
    expect tab.count(css(".bed.shade-open")) == 2
    tab.visit("/beds/{small.oak_id}")
    expect tab.texts(css("tbody tr")) == ["Nightshades Potatoes rest rest Tomatoes"]
    tab.close()

    peppers = small.ann.send(adding(small.oak(2031), "Peppers"))
    expect logged(small.bo) == ["Tomatoes Blocked", "Potatoes Planted", "Peppers Planned"]
    wait(day * 365 * 4)
    ann = signed_in("ann")
    _ = ann.send(marking(peppers, :planned, :planted))
    expect logged(ann) == ["Tomatoes Not recorded", "Potatoes Planted", "Peppers Planted"]
  })
}

test "a spoiled plan counts again once it's freed, and blocks a later one with no warning" {
  freeing = each("removed", "never planted", "shorter rest")
  play(() => {
    Clash { small, potatoes, .. } = Clash(:planted)
    _ = small.ann.send(adding(small.oak(2031), "Peppers"))
    match freeing {
      "removed" => small.ann.send(removing(potatoes, :planted))
      "never planted" => _ = small.ann.send(marking(potatoes, :planted, :skipped))
      else => small.admin.send(Server.crops.set_rest(:nightshades, 2))
    }

    expect logged(small.bo).filter(row => not row.starts_with("Potatoes"))
      == ["Tomatoes Planned", "Peppers Blocked"]
  })
}

test "a spoiled plan counts again if the crop goes back to being a plan, but not if it fails" {
  (status, year) = each((Status.planned, 2034), (Status.failed, 2031))
  play(() => {
    Clash { small, potatoes, .. } = Clash(:planted)
    _ = small.ann.send(marking(potatoes, :planted, status))
    expect opens_in(small.bo, 2028) == year
  })
}

test "a spoiled plan that's grown anyway rests the bed in full" {
  play(() => {
    Clash { small, tomatoes, .. } = Clash(:planted)
    _ = small.ann.send(adding(small.oak(2031), "Peppers"))
    wait(day * 365 * 3)
    (admin, warning) = (signed_in("admin"), "Ann planned Peppers here for 2031.")
    expect admin.send(marking(tomatoes, :planned, :thrived)) fails e
      and e.message.starts_with(warning)
    grown = Edit.of(Entry { status: :planned }, Entry { status: :thrived })
    _ = admin.send(Server.plantings.change(tomatoes, [warning], grown))
    expect opens_in(admin, 2031) == 2034
  })
}

test "an unrecorded plan still counts when a longer rest blocks it" {
  play(() => {
    small = SmallGarden()
    _ = small.admin.send(adding(small.oak(2023), "Tomatoes", status: :thrived))
    _ = small.ann.send(adding(small.oak(2027), "Potatoes"))
    wait(day * 365)
    admin = signed_in("admin")
    admin.send(Server.crops.set_rest(:nightshades, 4))
    expect opens_in(admin, 2028) == 2032
  })
}

test "a plan still counts if its year had finished before the crop was recorded" {
  play(() => {
    small = SmallGarden()
    _ = small.ann.send(adding(small.oak(2027), "Potatoes"))
    wait(day * 365)
    (admin, needless) = (signed_in("admin"), "Ann planned Potatoes here for 2027.")
    _ = admin.send(Server.plantings.add(small.oak(2026), "Tomatoes", [needless], Entry {
      status: :thrived,
    }))

    expect opens_in(admin, 2028) == 2031
  })
}

test "a plan still counts when a relisting blocks it, even after a report on the crop" {
  play(() => {
    small = SmallGarden()
    small.admin.send(Server.crops.add("Goji", :others))
    _ = small.bo.send(adding(small.oak(2028), "Tomatoes"))
    goji = small.ann.send(adding(small.oak(2027), "Goji", status: :planted))
    small.admin.send(Server.crops.remove("Goji"))
    small.relist("Goji", :nightshades)
    _ = small.ann.send(marking(goji, :planted, :thrived))
    expect opens_in(small.bo, 2028) == 2032
  })
}

test "a plan that's dropped and made again isn't the one that was spoiled" {
  is_removed = each(true, false)
  play(() => {
    Clash { small, tomatoes, .. } = Clash(:planted)
    for rest in [2, 3] { small.admin.send(Server.crops.set_rest(:nightshades, rest)) }
    expect opens_in(small.bo, 2028) == 2031

    small.admin.send(Server.crops.set_rest(:nightshades, 2))
    if is_removed {
      small.bo.send(removing(tomatoes, :planned))
      _ = small.bo.send(adding(small.oak(2030), "Tomatoes"))
    } else {
      _ = small.bo.send(marking(tomatoes, :planned, :skipped))
      _ = small.bo.send(marking(tomatoes, :skipped, :planned))
    }

    small.admin.send(Server.crops.set_rest(:nightshades, 3))
    expect opens_in(small.bo, 2028) == 2034
  })
}
