import test_tabs { css }
import server/scenarios
import ../main { play }
import ./busy_garden { BusyGarden }

test "no screen of a busy garden spills off the side of a phone" with scenarios, test_tabs {
  set_time_limit(3m)
  play(() => {
    garden = BusyGarden()
    gardeners_screens: List<Text> = ["/", "/my-beds", "/beds/{garden.first_bed_id}", "/history"]
    coordinators_screens: List<Text> = [
      "/families", "/manage/layout", "/manage/assignments", "/manage/people",
    ]
    for (person, screens) in [
      (garden.marisol, gardeners_screens),
      (garden.admin, coordinators_screens),
    ] {
      tab = person.open_tab("/account")
      tab.resize(360, 740)
      for screen in screens {
        tab.visit(screen)
        expect not tab.overflows_horizontally(css("html"))
      }
    }
  })
}

test "on a phone, the map's labels are legible, and a swipe reaches its far side"
    with scenarios, test_tabs {
  set_time_limit(3m)
  play(() => {
    tab = BusyGarden().marisol.open_tab("/")
    tab.resize(360, 900)

    // A line of 12px type is at least 13px high.
    labels = tab.bounding_boxes(css(".bed strong, .bed .crops > span > span"))
    expect labels.size > 30 and labels.all(label => label.height >= 13.0)

    far_bed = css(".bed strong", text: "East Wall")
    expect tab.bounding_box(far_bed).x > 360.0
    for _ in 0..2 {
      tab.finger_down(css(".map"), 300.0, 10.0)
      for step in 1..=10 { tab.finger_move(css(".map"), 300.0 - F64(step * 28), 10.0) }
      tab.finger_up()
    }

    expect 0.0 < tab.bounding_box(far_bed).x < 300.0
  })
}
