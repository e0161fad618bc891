// The parts of the page's layout that CSS can't work out by itself.
import page
import ./game

// How much of the page is above the foot of the window. If the page got any shorter, as it would
// when the contacts are cleared, the browser would scroll it, and move the controls.
pub var least_height = 0.0

task follow_window {
  restart on game.round_name, game.is_making

  @least_height = 0.0
  loop {
    await next_draw()
    box = page.rect(".page") else panic("the page has been drawn")
    @least_height = min(box.height, F64(Window.size().1) - box.y)
    await Window.wait_for(["scroll", "resize"])
  }
}
