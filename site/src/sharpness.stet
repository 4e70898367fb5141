// What decides how many pixels a canvas needs. Paint it again whenever either of these changes.
import browser

pub var pixel_ratio = 1.0

// That changes with the zoom, and when the window is moved to another screen.
task watch_pixel_ratio {
  loop {
    @pixel_ratio = window.device_pixel_ratio
    _ = await window.match_media("(resolution: {@pixel_ratio}dppx)").next_change()
  }
}

pub helper width_watcher() {
  pub var width = 0

  pub fn watch(element: HTMLElement) {
    @width = element.client_width
    ResizeObserver(_ => @width = element.client_width).observe(element)
  }
}
