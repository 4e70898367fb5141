// The yard on the page, as one canvas for the ground and another for what moves on it.
import browser
import ./paint/brush { fresh_pen }
import ./paint/ground { paint_ground }
import ./paint/scene { paint_scene }
import ./ride { Ride }
import ./yard { yard_size }

pub view YardView(ride: Ride) {
  var width = 0

  fn watch_width(element: HTMLElement) {
    ResizeObserver(_ => @width = element.client_width).observe(element)
  }

  task repaint_ground {
    restart on ride.yard, @width

    await next_draw()
    paint_ground(fresh_pen(document.element("canvas#ground"), yard_size), ride.yard)
  }

  task repaint_scene {
    restart on ride, @width

    await next_draw()
    paint_scene(fresh_pen(document.element("canvas#scene"), yard_size), ride)
  }

  <div class="yard" on.mount={watch_width(element)}>
    <canvas id="ground" aria-hidden="true"></canvas>
    <canvas id="scene" role="img" aria-label="The potter’s yard"></canvas>
  </div>
}
