// The coordinator splits a bed in two.
import calls { Edit }
import tasks
import server/scenarios
import ../../share/cuts { Cut }
import ../../share/ground { Area }
import ../beds { Details }
import ../garden
import ../history
import ../main { play }
import ./helpers/accounts { invited }
import ./helpers/readings { drawn_beds, ground_plan, listed, logged }
import ./helpers/requests { adding, marking, refusal }
import ./small_garden { SmallGarden }
import ./wide_garden { splitting, whole_oak, wide_garden, with_elm }

with scenarios

// Each bed on the year's map, with its gardener and its crops.
fn mapped(small: SmallGarden, year: Int) -> List<Text> {
  small.bo.send(Server.garden.map(year)).plots.map(plot => {
    words = [plot.name, plot.gardener else "Unassigned"] + plot.crops.map(crop => crop.name)
    words.join(", ")
  })
}

test "both parts have the note, and only the first has the gardeners" {
  play(() => {
    small = wide_garden()
    _ = small.admin.send(splitting(small, small.oak_id, :left_right, 3, "Elm"))
    expect ground_plan(small) == ["Oak 3x3 at 2,1", "Elm 2x3 at 5,1"]
    expect drawn_beds(small.admin).map(bed => bed.details.note) == ["Heavy clay", "Heavy clay"]
    for year in [2027, 2028] {
      expect mapped(small, year) == ["Elm, Unassigned", "Oak, Ann"]
    }
  })
}

test "a part can be split again, until it's one square deep" {
  play(() => {
    small = wide_garden()
    elm_id = small.admin.send(splitting(small, small.oak_id, :top_bottom, 1, "Elm"))
    expect ground_plan(small) == ["Oak 5x1 at 2,1", "Elm 5x2 at 2,2"]
    expect refusal(small.admin, splitting(small, small.oak_id, :top_bottom, 1, "Ash"))
      == "Each part needs at least one square."
    _ = small.admin.send(splitting(small, elm_id, :top_bottom, 1, "Ash"))
    expect ground_plan(small) == ["Oak 5x1 at 2,1", "Elm 5x1 at 2,2", "Ash 5x1 at 2,3"]
  })
}

test "the second part is assigned at once, and each gardener keeps to their own" {
  play(() => {
    small = with_elm(wide_garden())
    _ = small.bo.send(adding(small.elm(2027), "Peas", status: :planted))
    not_theirs = "This bed isn't assigned to you for 2027."
    expect refusal(small.ann, adding(small.elm(2027), "Kale")) == not_theirs
    expect refusal(small.bo, adding(small.oak(2027), "Kale")) == not_theirs
    expect mapped(small, 2027) == ["Elm, Bo, Peas", "Oak, Ann"]
  })
}

test "crops and corrections stay with the first part" {
  play(() => {
    whole = wide_garden()
    basil = whole.ann.send(adding(whole.oak(2027), "Basil", status: :planted))
    whole.assign(whole.oak(2026), whole.bo_id)
    small = with_elm(whole)
    expect mapped(small, 2027) == ["Elm, Bo", "Oak, Ann, Basil"]
    expect logged(small) == ["2027 Basil, Ann: Planted"]
    _ = small.ann.send(marking(basil, :planted, :thrived))
    expect logged(small) == ["2027 Basil, Ann: Grew well"]
    expect listed(small)
      == ["2026, Coordinator, coordinator: Changed the gardener from nobody to Bo."]
    expect small.bo.send(Server.history.of_bed(small.elm_id())).corrections.is_empty()
  })
}

test "either part can be moved, resized, renamed and retired" {
  play(() => {
    small = with_elm(wide_garden())
    for i, bed in drawn_beds(small.admin) {
      moved = Details { name: "Bed {i}", area: Area { left: 10 * i, top: 9, width: 4, depth: 2 } }
      _ = small.admin.send(Server.beds.change(bed.id, Edit.of(bed.details, moved)))
      small.admin.send(Server.beds.retire(bed.id))
    }

    expect ground_plan(small) == ["Bed 0 4x2 at 0,9", "Bed 1 4x2 at 10,9"]
    expect drawn_beds(small.admin).map(bed => bed.retired_from else 0) == [2029, 2028]
  })
}

test "an empty part, a taken name and a gardener's call are refused, and change nothing" {
  play(() => {
    small = wide_garden()
    for kept in [0, 5, -1, Int.max_value(), Int.min_value()] {
      expect refusal(small.admin, splitting(small, small.oak_id, :left_right, kept, "Elm"))
        == "Each part needs at least one square."
    }

    expect refusal(small.admin, splitting(small, small.oak_id, :left_right, 3, "oak"))
      == "Another bed is already called Oak."
    expect small.ann.post_call(splitting(small, small.oak_id, :left_right, 3, "Elm")).status()
      == 403
    expect ground_plan(small) == ["Oak 5x3 at 2,1"]
  })
}

test "a bed that's retired from a year to come can't be split until it's brought back" {
  play(() => {
    small = wide_garden()
    small.admin.send(Server.beds.retire(small.oak_id))
    expect refusal(small.admin, splitting(small, small.oak_id, :left_right, 3, "Elm"))
      == "Oak is retired from 2029 on, so it can't be split."
    expect ground_plan(small) == ["Oak 5x3 at 2,1"]
    small.admin.send(Server.beds.bring_back(small.oak_id))
    expect ground_plan(with_elm(small)) == ["Oak 3x3 at 2,1", "Elm 2x3 at 5,1"]
  })
}

test "a split is stopped by a move or a resize since it was begun, but not by a new name or note" {
  play(() => {
    small = wide_garden()
    call = splitting(small, small.oak_id, :left_right, 3, "Elm")
    for area in [Area { ..whole_oak, top: 2 }, Area { ..whole_oak, depth: 4 }] {
      small.admin.send(Server.beds.place(small.oak_id, area))
      expect refusal(small.admin, call).starts_with("Oak has been moved or resized")
    }

    renamed = Details { name: "Ash", note: "Sandy", area: whole_oak }
    typed = Edit.of(drawn_beds(small.admin)[0].details, renamed)
    _ = small.admin.send(Server.beds.change(small.oak_id, typed))
    _ = small.admin.send(call)
    expect ground_plan(small) == ["Ash 3x3 at 2,1", "Elm 2x3 at 5,1"]
    expect drawn_beds(small.admin).map(bed => bed.details.note) == ["Sandy", "Sandy"]
  })
}

test "of two coordinators who split a bed at once, just one does" {
  set_time_limit(3m)
  play(() => {
    small = wide_garden()
    coordinators = [copy small.admin, invited("Dev", :coordinator).0]
    splits = Cut.all.map(cut => splitting(small, small.oak_id, cut, 2, cut.name))
    simulate(only: [], () => {
      replies = tasks.map_index(2, i => coordinators[i].post_call(splits[i]))
      expect replies.count(reply => reply.status() == 200) == 1
      expect ground_plan(small)
        == if replies[0].status() == 200 {
          ["Oak 2x3 at 2,1", "left_right 3x3 at 4,1"]
        } else {
          ["Oak 5x2 at 2,1", "top_bottom 5x1 at 2,3"]
        }
    })
  })
}
