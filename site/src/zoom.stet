// Whether the player has zoomed the page in with two fingers.
import browser

pub var is_zoomed = false

task follow_zoom {
  viewport = window.visual_viewport else return
  loop {
    @is_zoomed = viewport.scale > 1.01
    _ = await viewport.next_resize()
  }
}
