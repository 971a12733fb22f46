// The coordinator draws the garden.
import calls
import widgets/menus { Menu, MenuItem }
import ../../share/ground { Area }
import ../../share/sights { Sight }
import ../../src/beds { Details, DrawnBed }
import ../../src/garden_settings
import ../../src/landmarks
import ./dragging
import ./drawing_board { DrawingBoard, Piece }
import ./layout { Manage }
import ./layout_forms { BedForm, GardenForm, LandmarkPanel }
import ./sight_label { SightLabel }
import ./split_dialog { SplitDialog }

view LayoutScreen() at "/manage/layout" in Manage {
  live drawing = await Server.beds.drawing()
  live settings = await Server.garden_settings.current()
  live bed_pieces = @drawing.beds.map(bed => Piece {
    id: bed.id,
    name: bed.details.name,
    area: Server.beds.place.pending_for(bed.id)?.area else bed.details.area,
    is_retired: bed.retired_from is not none,
  })

  live landmark_pieces = @drawing.landmarks.map(landmark => Piece {
    id: landmark.id,
    name: landmark.sight.label,
    area: Server.landmarks.place.pending_for(landmark.id)?.area else landmark.area,
    sight: landmark.sight,
  })

  live pieces = @bed_pieces + @landmark_pieces
  var selected_id: Text? = none
  var bed_to_split: DrawnBed? = none

  action draw_bed(area: Area) {
    queue if running

    @selected_id = await Server.beds.draw(Details { name: unused_name(@drawing.beds), area })
  }

  action add_landmark(sight: Sight) {
    queue if running

    @selected_id = await Server.landmarks.add(sight, free_area())
  }

  fn place(piece: Piece) {
    if piece.sight is none {
      Server.beds.place(piece.id, piece.area)
    } else {
      Server.landmarks.place(piece.id, piece.area)
    }
  }

  fn free_area() -> Area {
    dragging.free_area(@pieces.map(piece => piece.area), @drawing.extent)
      else fail calls.invalid("There's no room left. Make the garden larger first.")
  }

  <title>"Layout"</title>
  <header>
    <hgroup>
      <h1>"Layout"</h1>
      <p>
        "Drag across the grass to draw a bed. Drag a bed to move it, or its corner to resize it."
      </p>
    </hgroup>
    <Menu>
      view label() { "Add a landmark" }
      for sight in Sight.all {
        <MenuItem on.click={add_landmark(sight)}><SightLabel sight={sight}/></MenuItem>
      }
    </Menu>
    <button class="primary" on.click={draw_bed(free_area())}>"Add a bed"</button>
  </header>
  <div class="with-panel">
    <div class="stack">
      <DrawingBoard
        extent={@drawing.extent}
        pieces={@pieces}
        selected_id={edit @selected_id}
        on.draw={draw_bed(value)}
        on.place={place(value)}
      />
      <p class="muted wide-only">
        "The arrow keys move a bed, and resize it while Shift is held. Its history goes with it."
      </p>
    </div>
    <aside class="card stack">
      if @drawing.beds.first_where(bed => bed.id == @selected_id) is some(selected) {
        <BedForm bed={selected} key={selected.id} on.split={@bed_to_split = selected}/>
      } else if @drawing.landmarks.first_where(it => it.id == @selected_id) is some(landmark) {
        <LandmarkPanel landmark={landmark}/>
      } else {
        <GardenForm settings={@settings}/>
      }
    </aside>
  </div>
  if @bed_to_split is some(bed) {
    <SplitDialog bed={bed} key={bed.id} on.close={@bed_to_split = none}/>
  }
}

fn unused_name(drawn: [DrawnBed]) -> Text {
  var number = drawn.size + 1
  while drawn.any(bed => bed.details.name.trim().lower_ascii() == "bed {number}") { number += 1 }
  "Bed {number}"
}
