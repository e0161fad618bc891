// Keeps the page from getting shorter than the foot of the window. If it did, as it would when the
// contacts are cleared, the browser would scroll it, and move the controls. Its partners in
// style.css are under "Steadying".
import page
import ./game

// How much of the page is above the foot of the window.
pub var least_height = 0.0

task follow_window {
  restart on game.activity

  @least_height = 0.0
  loop {
    await next_draw()
    box = page.rect(".page") else panic("the page isn't drawn")
    @least_height = min(box.height, F64(Window.size().1) - box.y)
    await Window.wait_for(["scroll", "resize"])
  }
}
