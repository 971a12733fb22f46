import test_tabs { css }
import server/scenarios { wait }
import ./crops
import ./main { play }
import ./people
import ./scenes/helpers/requests { adding }
import ./scenes/small_garden { SmallGarden, years_later }

test "the history keeps who grew each crop, and finds plans that are blocked or overdue"
    with scenarios, test_tabs {
  play(() => {
    garden = SmallGarden()
    _ = garden.ann.send(adding(garden.oak(2027), "Basil", status: :thrived))
    _ = garden.bo.send(adding(garden.oak(2028), "Sage"))
    _ = garden.bo.send(adding(garden.elm(2027), "Peas"))
    garden.admin.send(Server.crops.set_rest(:mints, 1))
    garden.assign(garden.oak(2027), garden.bo_id)
    later = years_later(garden, 1)
    later.admin.send(Server.people.set_disabled(garden.ann_id, true))

    tab = later.bo.open_tab("/history")
    expect tab.texts(css("tbody tr")) == [
      "Sage 2028 Oak Mint family Bo Blocked",
      "Peas 2027 Elm Legumes Bo Not recorded",
      "Basil 2027 Oak Mint family Ann Grew well",
    ]
    tab.type(css("input[type=search]"), "not recorded")
    wait(1s)
    expect tab.texts(css("tbody tr")) == ["Peas 2027 Elm Legumes Bo Not recorded"]
  })
}
