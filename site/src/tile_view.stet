// A tile on the page, and the dialog that shows one close up.
import browser
import icons { Icon }
import widgets/dialog
import ./game
import ./level { Level }
import ./levels
import ./paint/brush { fresh_pen, pen_at_size }
import ./paint/ceramic { paint_tile }
import ./saved_wall
import ./scorecard { Stars }
import ./sharpness
import ./tile { Tile }
import ./tiles
import ./wall { is_better }
import ./words { advice_for }
import ./yard { yard_size }
import ./yards

const picture_pixels = 1600.0

pub view TilePicture(tile: Tile, level: Level) {
  var canvas: HTMLCanvasElement? = none
  live watcher = sharpness.width_watcher()

  task repaint {
    restart on tile, level, @watcher.width, sharpness.pixel_ratio

    await next_draw()
    paint_tile(fresh_pen(@canvas else return, yard_size), tile, level)
  }

  <canvas
    class="tile"
    role="img"
    aria-label="{tile.finish().title} tile of {level.title}"
    on.mount={
      @canvas = element
      @watcher.watch(element)
    }
  ></canvas>
}

action save_picture(tile: Tile, level: Level) {
  skip if running

  canvas = document.create_element("canvas")
  paint_tile(pen_at_size(canvas, yard_size, picture_pixels), tile, level)
  encoder = OffscreenCanvas(picture_pixels, picture_pixels)
  (encoder.get_context("2d") else panic("a canvas has a 2D context")).draw_image(canvas, 0, 0)
  picture = await encoder.convert_to_blob()

  // A made yard's id is only a digest.
  name = if level.rack == :shelf { level.title } else { level.id }
  Files.download(File([picture], "{name}-tile.png", type: "image/png"))
}

pub view TileDialog(tile: Tile, level: Level) {
  // The browser scrolls to the focused button, which in a short window is below the tile.
  task show_top {
    await next_draw()
    Window.scroll("kiln", 0, 0)
  }

  <dialog.Dialog id="kiln" class="kiln" aria-label="Your tile" on.close={tiles.put_away()}>
    <TilePicture tile={tile} level={level}/>
    <div class="verdict">
      <h3>"{tile.finish().title} tile"</h3>
      if level.is_open_yard() and tiles.hung != tile {
        <HangOffer tile={tile}/>
      } else if level.is_open_yard() {
        <p>"There’s no other like it. It hangs on your wall until you choose to hang another."</p>
      } else {
        <p>{advice_for(tile.finish())}</p>
        <ul class="scorecard" aria-label="Stars">
          <Stars level={level} marks={tile.marks} centimeters={tile.centimeters}/>
        </ul>
        if level.rack is some(rack) and tiles.hung is some(hung) and is_better(hung, tile) {
          <p>"Your better tile stays on the {rack.name}."</p>
        }
      }
      if levels.after(level) is some(next) {
        <button class="primary" on.click={yards.open(next)}>
          "Next yard"<Icon name={icons.arrow_right}/>
        </button>
      }
      // The offer comes first, but a stray Enter mustn't take it.
      <button autofocus={level.is_open_yard()} on.click={game.start_over()}>
        <Icon name={icons.rotate_ccw}/>"Ride it again"
      </button>
      <button on.click={save_picture(tile, level)}>
        <Icon name={icons.download}/>"Save picture"
      </button>
      <button id="close-tile" class="ghost" on.click={tiles.put_away()}>"Close"</button>
    </div>
  </dialog.Dialog>
}

pub view HangOffer(tile: Tile) {
  <p>"This tile isn’t on your wall. Hanging it would replace the one that’s there."</p>
  <button
    on.click={
      saved_wall.hang_instead(game.level, tile)
      Window.focus("close-tile")
    }
  >
    <Icon name={icons.replace}/>"Hang this one instead"
  </button>
}
