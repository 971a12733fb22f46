import test_tabs { BrowserTab, css }
import server/scenarios
import ../../share/families { Family }
import ../../share/status { Status }
import ../crop_log
import ../crops
import ../main { play }
import ./helpers/accounts { invited, signed_in }
import ./helpers/readings { resting_years }
import ./helpers/requests { adding, refusal }
import ./small_garden { SmallGarden }

with scenarios, test_tabs

test "gardeners see the rest that the coordinator sets, and the crops that they add" {
  play(() => {
    office = signed_in("admin").open_tab("/families")
    office.type("Rest for Grasses", "Rest 4 years")
    office.type("Its family", "Grasses")
    office.type("Crop", " TOMATOES")
    office.click("Add crop")
    expect office.is_visible("Tomatoes is already listed under nightshades.")
    office.type("Crop", "Barley")
    office.click("Add crop")

    (tab, grasses) = (invited("Ann").0.open_tab("/families"), css("article:nth-child(9)"))
    expect tab.texts(grasses)
      == ["Grasses Rest 4 years Annual Oats, Sweet corn Barley Overwintering Rye"]
    expect tab.count(css("main select, main button")) == 0
    office.click("Remove Barley")
    tab.reload()
    expect tab.texts(grasses) == ["Grasses Rest 4 years Annual Oats, Sweet corn Overwintering Rye"]
  })
}

test "only the coordinator sets a crop's kind, and gardeners see it" {
  play(() => {
    (office, (ann, _)) = (signed_in("admin").open_tab("/families"), invited("Ann"))
    expect ann.post_call(Server.crops.set_kind("Tomatoes", :perennial)).status() == 403
    office.type("Listed crop", "Chilies")
    expect office.value("Its kind") == "annual"
    office.type("Its kind", "Overwintering")
    expect ann.open_tab("/families").texts(css("article:first-child p"))
      == ["Annual Eggplant, Peppers, Potatoes, Tomatillos, Tomatoes", "Overwintering Chilies"]
  })
}

fn question(tab: BrowserTab) -> List<Text> { tab.texts(css("dialog h2")) }

test "a crop that's typed back needs a family, and a question if that's a new one" {
  play(() => {
    small = SmallGarden()
    small.admin.send(Server.crops.add("Cress", :brassicas))
    _ = small.admin.send(adding(small.oak(2026), "Cress", status: :thrived))
    tab = small.admin.open_tab("/families")
    tab.click("Remove Cress")
    tab.type("Crop", "Cress")
    tab.click("Add crop")
    expect not tab.is_visible("Remove Cress") and tab.value("Its family") == ""

    tab.type("Its family", "Nightshades")
    tab.click("Add crop")
    expect question(tab) == ["Move Cress from brassicas to nightshades in 1 bed?"]
    tab.click("Cancel")
    expect not tab.is_visible("Remove Cress")
    expect resting_years(small, small.oak_id, :brassicas) == [2027, 2028, 2029]

    tab.type("Its family", "Brassicas")
    tab.click("Add crop")
    expect question(tab).is_empty() and tab.is_visible("Remove Cress")
    expect tab.value("Crop") == "" and tab.value("Its family") == ""
  })
}

test "a refiling is refused unless it's the one that was agreed to" {
  play(() => {
    small = SmallGarden()
    small.admin.send(Server.crops.add("Cress", :brassicas))
    _ = small.ann.send(adding(small.oak(2027), "Cress"))
    small.admin.send(Server.crops.remove("Cress"))
    stale = small.admin.send(Server.crops.refiling("Cress", :nightshades))

    small.admin.send(Server.crops.add("Cress", :brassicas))
    _ = small.bo.send(adding(small.elm(2027), "Cress"))
    expect small.admin.send(Server.crops.refiling("Cress", :nightshades)) is none
    small.admin.send(Server.crops.remove("Cress"))
    for accepted in [none, stale] {
      expect refusal(small.admin, Server.crops.add("Cress", :nightshades, accepted: accepted))
        == "That would move Cress to nightshades in 2 beds. Add it again, and confirm that."
    }
  })
}

// One of a crop's plans or records, if there is one.
data Sown { is_in_elm: Bool, is_last_years: Bool, status: Status }

test "no plan or record changes family until the coordinator has agreed to just that" (
  was: Family,
  now: Family,
  sown: [Sown?; 3],
) {
  set_time_limit(3m)
  play(() => {
    small = SmallGarden()
    small.admin.send(Server.crops.add("Cress", was))
    for it in sown.filter_map(it => it) {
      (year, gardener) = (
        if it.is_last_years { 2026 } else { 2027 },
        if it.is_in_elm { small.bo } else { small.ann },
      )
      slot = if it.is_in_elm { small.elm(year) } else { small.oak(year) }
      _ = (if it.status == :planned { gardener } else { small.admin }).post_call(
        adding(slot, "Cress", it.status)
      )
    }

    small.admin.send(Server.crops.remove("Cress"))
    before = small.bo.send(Server.crop_log.list())
    beds = Set.of(before.map(row => row.bed)).size
    tab = small.admin.open_tab("/families")
    tab.type("Crop", " CRESS")
    tab.type("Its family", now.label)
    tab.click("Add crop")
    expect small.bo.send(Server.crop_log.list()) == before
    if was != now and beds > 0 {
      expect question(tab)
        == ["Move CRESS from {was.noun()} to {now.noun()} in {beds.with_noun("bed", "beds")}?"]
      tab.click("Move it")
    }

    expect tab.is_visible("Remove CRESS")
    expect small.bo.send(Server.crop_log.list()).map(row => row.family)
      == before.map(_ => Text(now.label))
  })
}
