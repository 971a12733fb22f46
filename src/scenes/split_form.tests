// The form that splits a bed.
import calls { Seen }
import test_tabs { BrowserTab, css }
import server/scenarios { becomes_true, kill, start, wait }
import ../../share/ground { Area }
import ../../share/status { Status }
import ../../share/years { Year }
import ../beds
import ../main { play }
import ./helpers/accounts { invited }
import ./helpers/readings { drawn_beds, ground_plan, resting_years }
import ./helpers/requests { adding, keeping, marking, two_years }
import ./small_garden { SmallGarden, years_later }
import ./wide_garden { whole_oak, wide_garden }

with scenarios, test_tabs

const kept_field = "Squares that the first part keeps"
const name_field = "Name of the second part"

fn open_form(small: SmallGarden) -> BrowserTab {
  tab = small.admin.open_tab("/manage/layout")
  tab.click("Oak")
  tab.click("Split bed")
  tab
}

fn parts(tab: BrowserTab) -> List<Text> { tab.texts(css(".parts li")) }

test "the form shows both parts' sizes, and then saves them" {
  play(() => {
    small = wide_garden()
    tab = open_form(small)
    expect tab.value("Split into") == "left_right" and tab.value(kept_field) == "3"
    expect parts(tab) == ["Oak Left 3 × 3", "The new bed Right 2 × 3"]
    tab.type(name_field, "Elm")
    expect parts(tab) == ["Oak Left 3 × 3", "Elm Right 2 × 3"]
    tab.click("Save")
    expect ground_plan(small) == ["Oak 3x3 at 2,1", "Elm 2x3 at 5,1"]
    expect tab.count(css("dialog")) == 0 and tab.value("Width") == "3"
    expect tab.texts(css(".bed")) == ["Oak 3 × 3", "Elm 2 × 3"]

    tab.click("Elm")
    tab.click("Split bed")
    expect parts(tab) == ["Elm Top 2 × 2", "The new bed Bottom 2 × 1"]
  })
}

test "the form begins by halving the longer side, or the width if they're equal" {
  (width, depth, first_part) =
    each((4, 4, "Oak Left 2 × 4"), (3, 7, "Oak Top 3 × 4"), (2, 1, "Oak Left 1 × 1"))
  play(() => {
    small = wide_garden()
    small.admin.send(Server.beds.place(small.oak_id, Area { ..whole_oak, width, depth }))
    expect parts(open_form(small))[0] == first_part
  })
}

test "choosing the other cut halves that side, and the sizes follow what's typed" {
  play(() => {
    small = wide_garden()
    tab = open_form(small)
    tab.type(name_field, "Elm")
    tab.type("Split into", "Top and bottom")
    expect parts(tab) == ["Oak Top 5 × 2", "Elm Bottom 5 × 1"]
    tab.type(kept_field, "1")
    expect parts(tab) == ["Oak Top 5 × 1", "Elm Bottom 5 × 2"]
    tab.click("Save")
    expect ground_plan(small) == ["Oak 5x1 at 2,1", "Elm 5x2 at 2,2"]

    tab.click("Split bed")
    tab.type(name_field, "Ash")
    tab.type("Split into", "Top and bottom")
    expect tab.is_visible("Oak is 5 × 1, and each part needs some of it.")
    tab.click("Save")
    expect tab.has_text(css("dialog"), "Each part needs at least one square.")
    tab.click("Cancel")
    expect ground_plan(small) == ["Oak 5x1 at 2,1", "Elm 5x2 at 2,2"]
  })
}

test "the form gives the reason for a refusal, and can then be put right" {
  play(() => {
    small = wide_garden()
    tab = open_form(small)
    for (kept, name, reason) in [
      ("0", "Elm", "Each part needs at least one square."),
      ("3", " ", "Enter a name of up to 40 characters."),
      ("5", "Elm", "Each part needs at least one square."),
      ("3", "oak", "Another bed is already called Oak."),
    ] {
      tab.type(kept_field, kept)
      tab.type(name_field, name)
      tab.click("Save")
      expect tab.texts(css(".field-error, .form-error")) == [reason]
      expect ground_plan(small) == ["Oak 5x3 at 2,1"]
    }

    tab.type(name_field, "Elm")
    tab.click("Save")
    expect ground_plan(small) == ["Oak 3x3 at 2,1", "Elm 2x3 at 5,1"]
  })
}

test "a form that was opened before the bed was widened is refused, until it's opened again" {
  play(() => {
    (small, (deputy, _)) = (wide_garden(), invited("Dev", :coordinator))
    tab = open_form(small)
    tab.type(name_field, "Elm")
    deputy.send(Server.beds.place(small.oak_id, Area { ..whole_oak, width: 6 }))
    expect becomes_true(15s, () => tab.texts(css(".bed")) == ["Oak 6 × 3"])
    for _ in 0..2 {
      tab.click("Save")
      expect tab.has_text(
        css("dialog"),
        "Oak has been moved or resized since you opened this form.",
      )
      expect ground_plan(small) == ["Oak 6x3 at 2,1"]
    }

    tab.click("Cancel")
    tab.click("Split bed")
    tab.type(name_field, "Elm")
    tab.click("Save")
    expect ground_plan(small) == ["Oak 3x3 at 2,1", "Elm 3x3 at 5,1"]
  })
}

test "the form stays to say that its bed has been deleted" {
  play(() => {
    small = wide_garden()
    tab = open_form(small)
    tab.type(name_field, "Elm")
    small.admin.send(Server.beds.delete(Seen.of(drawn_beds(small.admin)[0])))
    expect becomes_true(15s, () => tab.count(css(".bed")) == 0)
    tab.click("Save")
    expect tab.has_text(css("dialog"), "That bed isn't in the garden any more.")
    expect ground_plan(small).is_empty()
  })
}

test "a bed is split once whatever the network does, and stays split after a restart" {
  play(() => {
    small = wide_garden()
    tab = open_form(small)
    tab.type(name_field, "Elm")
    tab.set_network(each(:lost_request(1), :lost_reply(1)))
    tab.click("Save")
    wait(45s)
    expect tab.count(css("dialog")) == 0
    kill()
    start([])
    expect ground_plan(small) == ["Oak 3x3 at 2,1", "Elm 2x3 at 5,1"]
  })
}

fn notices(tab: BrowserTab) -> List<Text> { tab.texts(css("dialog .alert")) }

test "the form says that this year's plan will rest only the first part, and so it does" {
  play(() => {
    small = wide_garden()
    tomatoes = small.ann.send(adding(small.oak(2027), "Tomatoes"))
    tab = open_form(small)
    expect notices(tab) == [
      "Still planned for 2027: Tomatoes. They'll rest only Oak, unless they're recorded as grown before the split.",
    ]
    tab.type(name_field, "Elm")
    tab.click("Save")
    _ = small.ann.send(marking(tomatoes, :planned, :thrived))
    expect resting_years(small, small.oak_id, :nightshades) == [2028, 2029, 2030]
    expect resting_years(small, drawn_beds(small.admin)[1].id, :nightshades).is_empty()

    tab.click("Split bed")
    expect not tab.texts(css("dialog"))[0].lower_ascii().contains("plan")
  })
}

test "a crop that may be in the ground either rests both parts once it's recorded, or is named" {
  set_time_limit(3m)
  year: Year = each(2027, 2028)
  status = each(Status.planned, Status.failed)
  play(() => {
    first = wide_garden()
    kale = first.ann.send(keeping(first.oak(year), "Kale", two_years, status: :planned))
    small = years_later(first, 1)
    _ = small.admin.send(marking(kale, :planned, status))
    tab = open_form(small)
    is_named = tab.has_text(css("dialog"), "Kale")
    tab.type(name_field, "Elm")
    tab.click("Save")
    _ = small.admin.send(marking(kale, status, :thrived))
    expect is_named == resting_years(small, drawn_beds(small.admin)[1].id, :brassicas).is_empty()
  })
}

test "the form lists just this year's plans, and follows them while it's open" {
  play(() => {
    small = wide_garden()
    peas = small.ann.send(adding(small.oak(2027), "Peas"))
    _ = small.ann.send(adding(small.oak(2027), "Dill", status: :skipped))
    _ = small.ann.send(adding(small.oak(2028), "Leeks"))
    tab = open_form(small)
    _ = small.ann.send(adding(small.oak(2027), "Kale"))
    expect becomes_true(15s, () => tab.has_text(css("dialog"), "for 2027: Peas, Kale. They'll"))
    _ = small.ann.send(marking(peas, :planned, :planted))
    expect becomes_true(15s, () => tab.has_text(css("dialog"), "for 2027: Kale. They'll"))
  })
}
