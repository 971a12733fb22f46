import test_tabs { css }
import server/scenarios
import ../main { play }
import ./busy_garden { BusyGarden }

test "no screen of a busy garden spills off the side of a phone" with scenarios, test_tabs {
  set_time_limit(3m)
  play(() => {
    garden = BusyGarden()
    gardeners_screens: List<Text> = ["/", "/my-beds", "/beds/{garden.first_bed_id}", "/history"]
    coordinators_screens: List<Text> = [
      "/families", "/manage/layout", "/manage/assignments", "/manage/people",
    ]
    for (person, screens) in [
      (garden.marisol, gardeners_screens),
      (garden.admin, coordinators_screens),
    ] {
      tab = person.open_tab("/account")
      tab.resize(360, 740)
      for screen in screens {
        tab.visit(screen)
        expect not tab.overflows_horizontally(css("html"))
      }
    }
  })
}
