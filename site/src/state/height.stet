// If the page shrank past the foot of the window, the browser would scroll it back, and move the
// plate. So a page that's scrolled keeps its height, until it's at the top again.
import browser

// In pixels.
pub var least = 0.0

pub fn hold(page: HTMLElement) {
  window.on_scroll(_ => measure(page))
  window.on_resize(_ => measure(page))

  // A scroll isn't reported until the next frame, and a press can come before that.
  window.on_pointerdown(_ => measure(page), capture: true)
  window.on_keydown(_ => measure(page), capture: true)
}

fn measure(page: HTMLElement) {
  @least = if window.scroll_y > 0.0 { page.get_bounding_client_rect().height } else { 0.0 }
}
