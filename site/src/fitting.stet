// Measures what's around the inside view, so that on a tall phone it can shrink until Throw is on
// the screen. Its partners in style.css are under "Fitting".
import page
import ./game

// In a lower or a wider window, the inside view could get too small to aim in.
const tall_phone = "(max-width: 480px) and (min-height: 750px)"

// The height of everything else down to Throw. On a tall phone, the inside view gets what that
// leaves of the screen.
pub var height_taken = 0.0

task fit_inside_view {
  restart on game.activity

  await next_draw()
  if is_fitted() and box_of(".inside canvas").y < 0.0 { Window.scroll("html", 0, 0) }
  loop {
    @height_taken = if is_fitted() { measure_rest() } else { 0.0 }
    await Window.wait_for(["resize"])
  }
}

fn is_fitted() -> Bool {
  game.activity != :making and Window.matches_media(tall_phone)
}

fn measure_rest() -> F64 {
  launcher = box_of(".launcher")
  launcher.y + launcher.height - box_of(".page").y - box_of(".inside canvas").height
}

fn box_of(selector: Str) -> page.Rect { page.rect(selector) else panic("{selector} isn't drawn") }
