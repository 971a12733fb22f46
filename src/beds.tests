import server/scenarios
import ../share/status { Status }
import ../share/stays { one_year }
import ../share/years { Year }
import ./assignments
import ./choices
import ./crops
import ./garden
import ./garden_settings { Settings }
import ./history
import ./main { play }
import ./scenes/helpers/accounts { invited, signed_in }
import ./scenes/helpers/readings { drawn_beds }
import ./scenes/helpers/requests { adding, bed_at, keeping, marking, refusal, two_years }
import ./scenes/long_garden { long_garden }
import ./scenes/small_garden { SmallGarden }

with scenarios

test "beds may touch, but can't overlap, leave the garden or share a name" {
  play(() => {
    admin = signed_in("admin")
    oak = admin.send(Server.beds.draw(bed_at("Oak", 0)))
    _ = admin.send(Server.beds.draw(bed_at("Elm", 4)))
    expect admin.send(Server.beds.draw(bed_at("Ash", 7, top: 2))) fails e
      and e.message == "That would overlap Elm."
    expect admin.send(Server.beds.draw(bed_at("Ash", 25))) fails e
      and e.message == "That goes past the garden's edge."
    expect admin.send(Server.beds.draw(bed_at(" oak", 24))) fails e
      and e.message == "Another bed is already called Oak."
    expect admin.send(Server.beds.place(oak, bed_at("Oak", 1).area)) fails e
      and e.message == "That would overlap Elm."
    onto_elm = Edit.of(bed_at("Oak", 0), bed_at("Oak", 1))
    expect admin.send(Server.beds.change(oak, onto_elm)) fails e
      and e.message == "That would overlap Elm."

    admin.send(Server.beds.place(oak, bed_at("Oak", 0, top: 1).area))
    expect drawn_beds(admin).map(bed => bed.details) == [bed_at("Oak", 0, top: 1), bed_at("Elm", 4)]
  })
}

test "a bed isn't deleted or edited from a screen that's out of date" {
  play(() => {
    (admin, (deputy, _)) = (signed_in("admin"), invited("deputy", :coordinator))
    oak = admin.send(Server.beds.draw(bed_at("Oak", 0)))
    seen = copy drawn_beds(admin)[0]
    _ = deputy.send(Server.beds.change(oak, Edit.of(seen.details, bed_at("Herbs", 0))))
    expect admin.send(Server.beds.delete(Seen.of(seen))) fails e and e.code == "changed_elsewhere"
    expect admin.send(Server.beds.change(oak, Edit.of(seen.details, bed_at("Oak", 9)))) fails e
      and e.code == "changed_elsewhere"
    admin.send(Server.beds.delete(Seen.of(drawn_beds(admin)[0])))
    expect drawn_beds(admin).is_empty()
  })
}

test "the garden can't shrink past a bed, or take a time zone that doesn't exist" {
  play(() => {
    admin = signed_in("admin")
    _ = admin.send(Server.beds.draw(bed_at("Oak", 6)))
    saved = admin.send(Server.garden_settings.current())
    narrow = Edit.of(saved, Settings { ..saved, extent: Extent { width: 9, depth: 9 } })
    expect admin.send(Server.garden_settings.change(narrow)) fails e
      and e.message == "Oak would be outside the garden. Move it first."
    nowhere = Edit.of(saved, Settings { ..saved, time_zone: "Narnia" })
    expect admin.send(Server.garden_settings.change(nowhere)) fails e
      and e.message == "Choose a time zone from the list."
  })
}

test "a bed isn't retired until after its last crop, even if it has no gardener then" {
  play(() => {
    garden = SmallGarden()
    _ = garden.bo.send(adding(garden.oak(2028), "Peas"))
    garden.assign(garden.oak(2028), none)
    garden.admin.send(Server.beds.retire(garden.oak_id))
    expect drawn_beds(garden.admin)[0].retired_from == 2029
  })
}

test "a bed retires after its crops' last year, and no stay then runs into its retirement" {
  play(() => {
    garden = SmallGarden()
    _ = garden.bo.send(keeping(garden.elm(2027), "Garlic", two_years))
    mint = garden.bo.send(keeping(garden.elm(2027), "Mint", :until_cleared, status: :planned))
    expect refusal(garden.admin, Server.beds.retire(garden.elm_id()))
      == "This bed has Mint until cleared, so it can't be retired yet."
    _ = garden.bo.send(marking(mint, :planned, :skipped))
    garden.admin.send(Server.beds.retire(garden.elm_id()))
    expect drawn_beds(garden.admin)[1].retired_from == 2029

    expect refusal(garden.bo, marking(mint, :skipped, :planted))
      == "This bed is retired from 2029 on, so Mint can't stay that long."
    expect refusal(garden.bo, keeping(garden.elm(2027), "Sage", :until_cleared))
      .starts_with("This bed is retired")
    offered = garden.bo.send(Server.choices.for_plot(garden.elm(2027)))
    expect offered.first_where(choice => choice.crop == "Sage")?.stays.size == 2
    expect refusal(garden.bo, keeping(garden.elm(2027), "Sage", two_years)) == ""
  })
}

fn is_on_map(small: SmallGarden, year: Year) -> Bool {
  small.bo.send(Server.garden.map(year)).plots.any(plot => plot.slot.bed_id == small.oak_id)
}

test "a crop that was never planted doesn't put off a bed's retirement, and stays on record" {
  play(() => {
    small = long_garden()
    _ = small.bo.send(marking(small.bo.send(adding(small.oak(2031), "Peas")), :planned, :skipped))
    for year in 2028..=2031 { small.assign(small.oak(year), none) }
    small.admin.send(Server.beds.retire(small.oak_id))
    expect drawn_beds(small.admin)[0].retired_from == 2028
    expect not is_on_map(small, 2029)
    expect refusal(small.admin, Server.assignments.assign(small.oak(2029), small.bo_id))
      == "Oak is retired in 2029."
    plots = small.bo.send(Server.history.of_bed(small.oak_id)).plots
    expect plots.flat_map(plot => plot.crops.map(crop => "{plot.slot.year} {crop.name}"))
      == ["2031 Peas"]
  })
}

// What one of Oak's years has as the bed is retired.
data Season { has_gardener: Bool, status: Status?, overwinters: Bool }

test "a retired bed is on the map just through its last year with a gardener or a standing crop" (
  seasons: [Season; 5],
) {
  set_time_limit(3m)
  play(() => {
    small = SmallGarden()
    small.admin.send(Server.crops.set_rest(:brassicas, 0))
    var last_year = 2026
    for i, season in seasons {
      slot = small.oak(2027 + i)
      small.assign(slot, small.bo_id)
      if season.status is some(drawn) {
        status: Status = if drawn.was_planted and i > 0 { :skipped } else { drawn }
        stay = if season.overwinters { two_years } else { one_year }
        _ = small.bo.send(keeping(slot, "Kale", stay, status: status))
        if status != :skipped {
          last_year = max(last_year, slot.year + if season.overwinters { 1 } else { 0 })
        }
      }

      if season.has_gardener {
        last_year = max(last_year, slot.year)
      } else {
        small.assign(slot, none)
      }
    }

    small.admin.send(Server.beds.retire(small.oak_id))
    expect drawn_beds(small.admin)[0].retired_from == last_year + 1
    for year in 2027..=2033 { expect is_on_map(small, year) == (year <= last_year) }
  })
}

test "a retired bed keeps its year until it's brought back" {
  play(() => {
    small = SmallGarden()
    small.admin.send(Server.beds.retire(small.oak_id))
    expect drawn_beds(small.admin)[0].retired_from == 2029
    small.assign(small.oak(2028), none)
    small.admin.send(Server.beds.retire(small.oak_id))
    expect drawn_beds(small.admin)[0].retired_from == 2029
    small.admin.send(Server.beds.bring_back(small.oak_id))
    small.admin.send(Server.beds.retire(small.oak_id))
    expect drawn_beds(small.admin)[0].retired_from == 2028
  })
}
