import test_tabs { BrowserTab, css }
import server/scenarios
import ../../share/ground { Area }
import ../assignments
import ../beds { Details }
import ../garden_settings
import ../main { play }
import ./helpers/accounts { signed_in }
import ./helpers/readings { drawn_beds }
import ./small_garden { SmallGarden }

with scenarios, test_tabs

// Drags between two points, which are given in squares of a garden that's 28 across.
fn drag(tab: BrowserTab, from: (F64, F64), to: (F64, F64)) {
  square = tab.bounding_box(css(".board")).width / 28.0
  tab.point_at(css(".board"), from.0 * square, from.1 * square)
  tab.pointer_down()
  tab.point_at(css(".board"), to.0 * square, to.1 * square)
  tab.pointer_up()
}

test "a bed is drawn, moved and resized by dragging, but not onto another" {
  play(() => {
    admin = signed_in("admin")
    tab = admin.open_tab("/manage/layout")
    drag(tab, (5.5, 3.5), (1.5, 1.5))
    expect drawn_beds(admin)[0].details.area == Area { left: 1, top: 1, width: 5, depth: 3 }
    drag(tab, (2.5, 2.5), (4.5, 3.5))
    drag(tab, (7.7, 4.7), (8.5, 6.5))
    expect drawn_beds(admin)[0].details.area == Area { left: 3, top: 2, width: 6, depth: 5 }

    drag(tab, (12.5, 2.5), (14.5, 4.5))
    drag(tab, (4.5, 3.5), (10.5, 3.5))
    expect tab.has_text(css("body"), "That would overlap Bed 2.")
    (board, bed) = (tab.bounding_box(css(".board")), tab.bounding_box("Bed 1"))
    in_squares = [bed.x - board.x, bed.y - board.y, bed.width, bed.height].map(
      pixels => (pixels * 28.0 / board.width).round()
    )
    expect in_squares == [3.0, 2.0, 6.0, 5.0]
  })
}

test "a bed is added, placed, renamed and deleted without dragging" {
  play(() => {
    admin = signed_in("admin")
    tab = admin.open_tab("/manage/layout")
    tab.click("Add a bed")
    for key in ["up", "up", "right", "shift+down"] { tab.press_in("Bed 1", key) }
    tab.type("Bed name", "Oak")
    tab.click("Save bed")
    expect drawn_beds(admin)[0].details
      == Details { name: "Oak", area: Area { left: 2, top: 0, width: 4, depth: 4 } }
    tab.click("Delete bed")
    tab.click("Delete")
    expect drawn_beds(admin).is_empty()
  })
}

test "the garden's time zone is picked by typing" {
  play(() => {
    admin = signed_in("admin")
    tab = admin.open_tab("/manage/layout")
    tab.type("Time zone", "new york")
    tab.click("America/New_York")
    tab.click("Save garden")
    expect admin.send(Server.garden_settings.current()).time_zone == "America/New_York"
  })
}

test "a landmark is placed, shown to gardeners, and removed" {
  play(() => {
    garden = SmallGarden()
    office = garden.admin.open_tab("/manage/layout")
    office.click("Add a landmark")
    office.click("Shed")
    office.press_in("Shed", "down")
    drawn = garden.admin.send(Server.beds.drawing()).landmarks
    expect drawn.map(landmark => landmark.area) == [Area { left: 9, top: 2, width: 4, depth: 3 }]

    tab = garden.ann.open_tab("/")
    expect tab.texts(css(".landmark")) == ["Shed"]
    office.click("Remove landmark")
    tab.reload()
    expect tab.count(css(".landmark")) == 0
  })
}

test "a retired bed leaves the map after its last gardener, and can be brought back" {
  play(() => {
    garden = SmallGarden()
    office = garden.admin.open_tab("/manage/layout")
    office.click("Elm")
    office.click("Retire bed")
    expect office.is_visible("This bed is retired from 2028 on.")
    expect garden.assign(garden.elm(2028), garden.bo_id) fails e
      and e.message == "Elm is retired in 2028."
    expect garden.admin.send(Server.assignments.carry_over(2028)) == 0

    tab = garden.bo.open_tab("/")
    expect tab.texts(css(".bed strong")) == ["Elm", "Oak"]
    tab.click("2028")
    expect tab.texts(css(".bed strong")) == ["Oak"]
    office.click("Bring bed back")
    tab.reload()
    expect tab.texts(css(".bed strong")) == ["Elm", "Oak"]
  })
}

test "what's typed beside the drawing board outlasts a look at another bed" {
  play(() => {
    garden = SmallGarden()
    tab = garden.admin.open_tab("/manage/layout")
    tab.type("Garden name", "Alder Lane")
    tab.click("Oak")
    tab.type("Note for its gardeners", "Heavy clay.")
    tab.click("Elm")
    expect tab.value("Note for its gardeners") == ""
    tab.click("Oak")
    expect tab.value("Note for its gardeners") == "Heavy clay."
    tab.click("Save bed")
    expect drawn_beds(garden.admin).map(bed => bed.details.note) == ["Heavy clay.", ""]

    drag(tab, (20.5, 2.5), (20.5, 2.5))
    expect tab.value("Garden name") == "Alder Lane"
  })
}
