// The grid on which the coordinator draws, moves and resizes things, by pointer or by keys.
import ../../share/ground { Area, Extent }
import ../../share/sights { Sight }
import ./dragging { Drag, Grip }
import ./ground_view { Ground, Patch }
import ./sight_label { SightLabel }

// A piece that has no `sight` is a bed.
pub data Piece {
  key id: Text,
  name: Text,
  area: Area,
  sight: Sight? = none,
  is_retired: Bool = false,
}

pub view DrawingBoard(
  extent: Extent,
  pieces: List<Piece>,
  edit selected_id: Text?,
  on.draw: Area,
  on.place: Piece,
) {
  // A press reaches a piece, which sets the grip, before it reaches the ground, which starts the
  // drag.
  var grip = Grip.draw
  var drag: Drag? = none

  fn start_drag(pointer: PointerEvent) {
    square = dragging.square_under(pointer, extent)
    if pointer.button == 0 { @drag = Drag { grip: @grip, start: square, end: square } }
    @selected_id = @drag?.held_id()
    @grip = :draw
  }

  fn finish_drag() {
    finished = @drag.take() else return
    if finished.start == finished.end { return }
    area = finished.area(extent)
    if finished.grip is :draw {
      on.draw(area)
    } else if pieces.first_where(piece => piece.id == finished.held_id()) is some(held) {
      on.place(Piece { ..held, area })
    }
  }

  fn nudge(piece: Piece, key: KeyEvent) {
    (across, down) = arrow_step(key.key) else return
    key.prevent_default()
    area = if key.shift {
      dragging.resized(piece.area, across, down, extent)
    } else {
      dragging.moved(piece.area, across, down, extent)
    }

    on.place(Piece { ..piece, area })
  }

  <Ground
    class="board"
    extent={extent}
    on.pointerdown={start_drag(event)}
    on.pointermove={if edit @drag is some(held) { held.end = dragging.square_under(event, extent) }}
    on.pointerup={finish_drag()}
    on.pointercancel={@drag = none}
  >
    for piece in pieces {
      area = if @drag is some(held) and held.held_id() == piece.id {
        held.area(extent)
      } else {
        piece.area
      }
      <Patch area={area}>
        <button
          class={
            if piece.sight is some(sight) {
              "plain landmark sight-{sight.name}"
            } else {
              "plain bed"
            }
          }
          class.retired={piece.is_retired}
          aria-label={piece.name}
          aria-pressed={@selected_id == piece.id}
          on.click={@selected_id = piece.id}
          on.keydown={nudge(piece, event)}
          on.pointerdown={if @grip is :draw { @grip = :move(piece.id, piece.area) }}
        >
          if piece.sight is some(sight) {
            <SightLabel sight={sight}/>
          } else {
            <strong>{piece.name}</strong>
            <span>"{area.width} × {area.depth}"</span>
          }
          <span class="corner" on.pointerdown={@grip = :resize(piece.id, piece.area)}></span>
        </button>
      </Patch>
    }
    if @drag is some(sketch) and sketch.grip is :draw and sketch.start != sketch.end {
      area = sketch.area(extent)
      <Patch area={area}><div class="sketch">"{area.width} × {area.depth}"</div></Patch>
    }
  </Ground>
}

table arrow_step(key: Str) -> (Int, Int)? {
  "ArrowLeft"  => (-1, 0)
  "ArrowRight" => (1, 0)
  "ArrowUp"    => (0, -1)
  "ArrowDown"  => (0, 1)
  else         => none
}
