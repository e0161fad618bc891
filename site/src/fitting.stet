// The parts of the page's layout that CSS can't work out by itself.
import page
import ./game

fn box_of(selector: Str) -> page.Rect { page.rect(selector) else panic("{selector} isn't drawn") }

// How much of the page is above the foot of the window. If the page got any shorter, as it would
// when the contacts are cleared, the browser would scroll it, and move the controls.
pub var least_height = 0.0

task follow_window {
  restart on game.activity

  @least_height = 0.0
  loop {
    await next_draw()
    box = box_of(".page")
    @least_height = min(box.height, F64(Window.size().1) - box.y)
    await Window.wait_for(["scroll", "resize"])
  }
}

// In a lower or a wider window, the inside view could get too small to aim in.
const tall_phone = "(max-width: 480px) and (min-height: 750px)"

// The height of everything else down to Throw. On a tall phone, the inside view gets what that
// leaves of the screen.
pub var height_taken = 0.0

task fit_inside_view {
  restart on game.activity

  await next_draw()
  if is_fitted() and box_of(".inside canvas").y < 0.0 { Window.scroll("html", 0, 0) }
  loop {
    @height_taken = if is_fitted() { measure_rest() } else { 0.0 }
    await Window.wait_for(["resize"])
  }
}

fn is_fitted() -> Bool {
  game.activity != :making and Window.matches_media(tall_phone)
}

fn measure_rest() -> F64 {
  launcher = box_of(".launcher")
  launcher.y + launcher.height - box_of(".page").y - box_of(".inside canvas").height
}
