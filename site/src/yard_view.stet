// The yard on the page, as a canvas each for the ground, for what moves on it, and for the hint.
import browser
import ./entries
import ./game
import ./hints
import ./paint/brush { fresh_pen }
import ./paint/ground { paint_ground }
import ./paint/hint { paint_hint }
import ./paint/scene { paint_scene }
import ./pieces
import ./sharpness
import ./vector { Vector }
import ./yard { Yard, yard_size }

fn place_of(event: PointerEvent) -> Vector { Vector(event.x, event.y) * (yard_size / event.width) }

fn percent(centimeters: F64) -> F64 { centimeters / yard_size * 100.0 }

pub view YardView() {
  live watcher = sharpness.width_watcher()

  // The ground doesn't depend on the pieces, so moving one doesn't paint it again.
  live bare_yard = Yard { ..game.level.yard, bowls: [], lumps: [] }

  task repaint_ground {
    restart on @bare_yard, @watcher.width, sharpness.pixel_ratio

    await next_draw()
    pen = fresh_pen(document.element("canvas#ground"), yard_size)
    paint_ground(pen, @bare_yard)
  }

  task repaint_scene {
    restart on game.ride, game.bars, game.line, @watcher.width, sharpness.pixel_ratio

    await next_draw()
    pen = fresh_pen(document.element("canvas#scene"), yard_size)
    paint_scene(pen, game.ride, game.bars, game.line?.ahead else [])
  }

  task repaint_hint {
    restart on game.level, hints.is_shown, @watcher.width, sharpness.pixel_ratio

    await next_draw()
    pen = fresh_pen(document.element("canvas#hint"), yard_size)
    if hints.is_shown { paint_hint(pen, game.level) }
  }

  <div class="yard" on.mount={@watcher.watch(element)}>
    <canvas id="ground" aria-hidden="true"></canvas>
    <canvas
      id="scene"
      role="img"
      aria-label="The potter’s yard"
      tabindex="-1"
      on.pointerenter={
        if event.touch and game.is_in_workshop {
          entries.end_by_finger(document.element("canvas#scene"))
        }
      }
      on.pointerdown={
        if event.button != 0 { return }
        if pieces.is_arranging {
          pieces.press(event.id, place_of(event))
        } else {
          game.press(event.id, place_of(event))
        }
      }
      on.pointermove={
        game.drag(event.id, place_of(event))
        pieces.drag(event.id, place_of(event))
      }
      on.pointerup={
        game.release(event.id)
        pieces.release(event.id)
      }
      on.pointercancel={
        game.release(event.id)
        pieces.cancel(event.id)
      }
      // A menu would swallow the pointer's release, and leave the wheel following it.
      on.contextmenu={if game.is_drawing or pieces.carried is not none { event.prevent_default() }}
    ></canvas>
    <canvas id="hint" aria-hidden="true"></canvas>
    if pieces.is_arranging {
      <ChosenPiece/>
    } else if not game.is_drawing and game.ride.status is not :finished {
      <Handle/>
    }
  </div>
}

// A ring that shows where to take hold of the front wheel.
view Handle() {
  front = game.ride.pose().front

  <div class="handle" style.left="{percent(front.x)}%" style.top="{percent(front.y)}%">
    if game.ride.steps() == 0 { <span>"Drag from here"</span> }
  </div>
}

// A ring around the piece that's being carried or was last chosen, which says where it is.
view ChosenPiece() {
  piece = (if pieces.carried is none { pieces.chosen } else { pieces.carried }) else return

  <div
    class="chosen"
    class.high={piece.y - piece.radius() < 110}
    style.left="{percent(F64(piece.x))}%"
    style.top="{percent(F64(piece.y))}%"
    style.width="{percent(2.0 * F64(piece.radius()))}%"
  >
    <span>"{piece.x}, {piece.y}"</span>
  </div>
}
