// These call the server directly, as anyone could.
import calls { ExportCall }
import server/scenarios { TestClient, day, wait }
import ./garden_settings { Settings }
import ./crop_log
import ./history
import ./main { play }
import ./scenes/helpers/accounts { signed_in }
import ./scenes/helpers/readings { drawn_beds }
import ./scenes/helpers/requests { adding, marking, refusal, removing }
import ./scenes/small_garden { SmallGarden, years_later }

with scenarios

test "a gardener plants only in a bed that's theirs for that year" {
  play(() => {
    garden = SmallGarden()
    SmallGarden { admin, ann, bo, .. } = garden
    peas = ann.send(adding(garden.oak(2027), "Peas"))
    expect refusal(ann, adding(garden.oak(2028), "Kale"))
      == "This bed isn't assigned to you for 2028."
    not_theirs = "This bed isn't assigned to you for 2027."
    expect refusal(bo, adding(garden.oak(2027), "Kale", status: :planted)) == not_theirs
    expect refusal(bo, marking(peas, :planned, :skipped)) == not_theirs
    expect refusal(bo, removing(peas, :planned)) == not_theirs
    expect refusal(admin, adding(garden.oak(2027), "Kale")) == not_theirs
  })
}

test "the next gardener waits out the last one's crop, unless it was never planted" {
  play(() => {
    garden = SmallGarden()
    tomatoes = garden.ann.send(adding(garden.oak(2027), "Tomatoes", status: :failed))
    expect refusal(garden.bo, adding(garden.oak(2028), "Potatoes"))
      == "Ann grew Tomatoes here in 2027, so this bed rests from nightshades through 2030."
    expect refusal(garden.bo, adding(garden.elm(2027), "Potatoes")) == ""
    _ = garden.ann.send(marking(tomatoes, :failed, :skipped))
    expect refusal(garden.bo, adding(garden.oak(2028), "Potatoes")) == ""
  })
}

test "a new rest period applies at once" {
  play(() => {
    garden = SmallGarden()
    _ = garden.admin.send(adding(garden.oak(2024), "Kale", status: :thrived))
    expect refusal(garden.ann, adding(garden.oak(2027), "Cabbage"))
      == "Someone grew Kale here in 2024, so this bed rests from brassicas through 2027."
    garden.admin.send(Server.crops.set_rest(:brassicas, 2))
    cabbage = garden.ann.send(adding(garden.oak(2027), "Cabbage", status: :planted))

    // What's already in the ground can still be reported on.
    garden.admin.send(Server.crops.set_rest(:brassicas, 5))
    expect refusal(garden.ann, marking(cabbage, :planted, :thrived)) == ""
    bed = garden.ann.send(Server.history.of_bed(garden.oak_id))
    expect bed.corrections.map(listed => listed.year) == [2024]
  })
}

test "a crop that spoils plans needs a warning of each, and they can't then be planted" {
  play(() => {
    garden = SmallGarden()
    potatoes = garden.bo.send(adding(garden.oak(2028), "Potatoes"))
    peppers = garden.bo.send(adding(garden.oak(2028), "Peppers"))
    tomatoes = Server.plantings.add(
      garden.oak(2027),
      "Tomatoes",
      ["Bo planned Potatoes here for 2028."],
      Entry { status: :planted },
    )
    expect refusal(garden.ann, tomatoes)
      == "Bo planned Peppers here for 2028. This would spoil that plan, so confirm that you want to go ahead."
    garden.bo.send(removing(peppers, :planned))
    expect refusal(garden.ann, tomatoes) == ""

    expect refusal(years_later(garden, 1).bo, marking(potatoes, :planned, :planted))
      == "Ann grew Tomatoes here in 2027, so this bed rests from nightshades through 2030."
  })
}

test "bringing back a crop that was never planted needs the warning too" {
  play(() => {
    garden = SmallGarden()
    tomatoes = garden.ann.send(adding(garden.oak(2027), "Tomatoes", status: :skipped))
    _ = garden.bo.send(adding(garden.oak(2028), "Potatoes"))
    expect refusal(garden.ann, marking(tomatoes, :skipped, :planted)).contains("would spoil")
  })
}

test "a crop's warning is given when it's planned and planted, and not for news of how it did" {
  play(() => {
    garden = SmallGarden()
    _ = garden.bo.send(adding(garden.oak(2028), "Potatoes"))
    accepted: List<Text> = ["Bo planned Potatoes here for 2028."]
    planning =
      Server.plantings.add(garden.oak(2027), "Tomatoes", accepted, Entry { status: :planned })
    tomatoes = garden.ann.send(planning)
    expect refusal(garden.ann, marking(tomatoes, :planned, :planted)).contains("would spoil")
    planted = Edit.of(Entry { status: :planned }, Entry { status: :planted })
    expect refusal(garden.ann, Server.plantings.change(tomatoes, accepted, planted)) == ""
    expect refusal(garden.ann, marking(tomatoes, :planted, :thrived)) == ""
  })
}

test "a plan whose year is finished needs no warning" {
  play(() => {
    garden = SmallGarden()
    _ = garden.ann.send(adding(garden.oak(2027), "Peas"))
    admin = years_later(garden, 1).admin
    expect refusal(admin, adding(garden.oak(2026), "Clover", status: :thrived)) == ""
  })
}

test "someone who takes a bed over can't erase what's already in the ground" {
  play(() => {
    garden = SmallGarden()
    peas = garden.ann.send(adding(garden.oak(2027), "Peas", status: :planted))
    kale = garden.ann.send(adding(garden.oak(2027), "Kale"))
    garden.assign(garden.oak(2027), garden.bo_id)
    expect refusal(garden.bo, removing(kale, :planned)) == ""
    expect refusal(garden.bo, marking(peas, :planted, :thrived)) == ""
    expect refusal(garden.bo, marking(peas, :thrived, :skipped))
      .starts_with("Someone else recorded")
    expect refusal(garden.bo, removing(peas, :thrived)).starts_with("Someone else recorded")
    expect refusal(garden.ann, removing(peas, :thrived))
      == "This bed isn't assigned to you for 2027."
  })
}

test "each mistake is explained" {
  play(() => {
    garden = SmallGarden()
    peas = garden.ann.send(adding(garden.oak(2027), "Peas", status: :planted))
    expect refusal(garden.ann, adding(garden.oak(2027), "peas "))
      == "This bed already has Peas for 2027."
    expect refusal(garden.ann, adding(garden.oak(2027), "Triffids"))
      == "That crop isn't listed. Ask the coordinator to add it."
    expect refusal(garden.bo, adding(garden.oak(2028), "Kale", status: :thrived))
      == "2028 hasn't begun, so nothing can have grown yet."
    expect refusal(garden.admin, adding(garden.oak(2026), "Kale"))
      == "2026 is finished, so record what really grew."
    expect refusal(garden.ann, removing(peas, :planned)).contains("changed since you saw it")
    expect refusal(garden.admin, Server.beds.delete(Seen.of(drawn_beds(garden.admin)[0])))
      .starts_with("This bed has a history")
  })
}

test "no crop is added more than four years ahead, and one that was never planted doesn't put off retirement" {
  play(() => {
    garden = SmallGarden()
    too_far = "Crops can only be added as far as 2031."
    for (year, told) in [(9999, too_far), (2032, too_far), (2031, "")] {
      expect refusal(garden.admin, adding(garden.oak(year), "Kale", status: :skipped)) == told
    }

    garden.admin.send(Server.beds.retire(garden.oak_id))
    expect drawn_beds(garden.admin)[0].retired_from == 2029
  })
}

test "a bed has a crop once a year, even if it's been listed again with another spelling" {
  play(() => {
    garden = SmallGarden()
    garden.admin.send(Server.crops.add("barley", :grasses))
    _ = garden.ann.send(adding(garden.oak(2027), "barley"))
    garden.admin.send(Server.crops.remove("barley"))
    garden.admin.send(Server.crops.add("Barley", :grasses))
    expect refusal(garden.ann, adding(garden.oak(2027), "Barley"))
      == "This bed already has Barley for 2027."
  })
}

test "a crop that's refiled under its true family rests its beds from that one" {
  play(() => {
    garden = SmallGarden()
    garden.admin.send(Server.crops.add("goji", :others))
    _ = garden.ann.send(adding(garden.oak(2027), "goji", status: :thrived))
    _ = garden.admin.send(adding(garden.elm(2026), "Potatoes", status: :thrived))
    plan = garden.bo.send(adding(garden.elm(2027), "goji"))
    garden.admin.send(Server.crops.remove("goji"))
    garden.refile("Goji", :nightshades)
    expect refusal(garden.bo, adding(garden.oak(2028), "Goji"))
      == "Ann grew goji here in 2027, so this bed rests from nightshades through 2030."
    expect refusal(garden.bo, marking(plan, :planned, :planted))
      .starts_with("Someone grew Potatoes")
    oak = garden.ann.send(Server.history.of_bed(garden.oak_id))
    expect oak.corrections.map(listed => "{listed.year}: {listed.summary}")
      == ["2027: Moved goji from other plants to nightshades."]
  })
}

fn moving_to(admin: TestClient, time_zone: Str) -> ExportCall<Settings> {
  saved = admin.send(Server.garden_settings.current())
  Server.garden_settings.change(Edit.of(saved, Settings { ..saved, time_zone }))
}

test "a year finishes at midnight in the garden, and then only the coordinator can correct it" {
  (time_zone, until_late) = each(("America/New_York", 19h + 30m), ("Pacific/Auckland", 1h + 30m))
  play(() => {
    garden = SmallGarden()
    _ = garden.admin.send(moving_to(garden.admin, time_zone))
    peas = garden.ann.send(adding(garden.oak(2027), "Peas"))
    kale = garden.ann.send(adding(garden.oak(2027), "Kale"))

    // It's now 23:30 on 31 December in the garden. UTC's year has ended by New York's midnight,
    // and hasn't by Auckland's.
    wait(day * 305 + until_late)
    (admin, ann, bo) = (signed_in("admin"), signed_in("ann"), signed_in("bo"))
    expect refusal(ann, marking(peas, :planned, :thrived)) == ""

    wait(1h)
    finished = "2027 is finished, so only the coordinator can correct it."
    expect refusal(ann, marking(kale, :planned, :skipped)) == finished
    expect refusal(ann, marking(peas, :thrived, :failed)) == finished
    expect refusal(ann, removing(peas, :thrived)) == finished
    expect refusal(ann, adding(garden.oak(2027), "Leeks", status: :thrived)) == finished

    // The plan that nobody recorded rests the bed until it's corrected.
    expect refusal(bo, adding(garden.oak(2028), "Cabbage")).starts_with("Ann planned Kale")
    expect refusal(admin, marking(kale, :planned, :skipped)) == ""
    expect refusal(bo, adding(garden.oak(2028), "Cabbage")) == ""
  })
}

test "a new time zone can't reopen a finished year" {
  play(() => {
    garden = SmallGarden()
    tomatoes = garden.ann.send(adding(garden.oak(2027), "Tomatoes", status: :thrived))

    // It's now 01:00 on 1 January in the garden, and four hours before midnight in New York.
    wait(day * 305 + 16h)
    (admin, ann) = (signed_in("admin"), signed_in("ann"))
    told = refusal(admin, moving_to(admin, "America/New_York"))
    expect refusal(ann, removing(tomatoes, :thrived)).starts_with("2027 is finished")
    expect told == "That would reopen 2027. Change the time zone once 2028 has begun there."
    expect refusal(admin, moving_to(admin, "Asia/Tokyo")) == ""
    wait(4h)
    expect refusal(admin, moving_to(admin, "America/New_York")) == ""
  })
}

test "a new time zone can finish the year at once, and for good" {
  play(() => {
    garden = SmallGarden()
    peas = garden.ann.send(adding(garden.oak(2027), "Peas"))

    // It's now noon UTC on 31 December.
    wait(day * 305 + 3h)
    (admin, ann) = (signed_in("admin"), signed_in("ann"))
    expect ann.send(Server.crop_log.list()).map(row => row.status) == ["Planned"]
    _ = admin.send(moving_to(admin, "Pacific/Auckland"))
    expect ann.send(Server.crop_log.list()).map(row => row.status) == ["Not recorded"]
    expect refusal(ann, marking(peas, :planned, :planted))
      == "2027 is finished, so only the coordinator can correct it."
    expect refusal(admin, moving_to(admin, "UTC"))
      == "That would reopen 2027. Change the time zone once 2028 has begun there."
  })
}

test "the coordinator is warned when a correction would spoil one of this year's plans" {
  play(() => {
    garden = SmallGarden()
    _ = garden.ann.send(adding(garden.oak(2027), "Peas"))
    correction = adding(garden.oak(2026), "Clover", status: :thrived)
    expect refusal(garden.admin, correction).starts_with("Ann planned Peas here for 2027.")
  })
}

test "whoever plants an inherited plan is its grower" {
  play(() => {
    garden = SmallGarden()
    peas = garden.ann.send(adding(garden.oak(2027), "Peas"))
    garden.assign(garden.oak(2027), garden.bo_id)
    _ = garden.bo.send(marking(peas, :planned, :planted))
    expect refusal(garden.bo, adding(garden.oak(2028), "Clover")).starts_with("You grew Peas")
    expect refusal(garden.bo, removing(peas, :planted)) == ""
  })
}

test "a correction that changes a status and a note lists both" {
  play(() => {
    garden = SmallGarden()
    anns = Entry { status: :failed, note: "Clubroot." }
    kale = garden.ann.send(Server.plantings.add(garden.oak(2027), "Kale", [], anns))
    _ = garden.admin.send(Server.plantings.change(kale, [], Edit.of(anns, Entry {
      status: :thrived,
    })))

    expect garden.ann.send(Server.history.of_bed(garden.oak_id)).corrections[0].summary
      == "Changed Kale from “Failed” to “Grew well”. Changed the note on Kale from “Clubroot.” to nothing."
  })
}
