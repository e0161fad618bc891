// Works out the scene from the state of play, and paints it on a view's canvas at every frame.
import browser
import ./clock
import ./drawing/pen { Pen }
import ./drawing/scene { Scene, draw_scene }
import ./game
import ./rules/guide { Guide }
import ./rules/line { Viewpoint }
import ./rules/playback { Playback }
import ./workshop

pub fn paint(canvas: HTMLCanvasElement, viewpoint: Viewpoint) {
  context = canvas.get_context("2d") else return
  loop {
    width = F64(canvas.client_width)
    pixels = (width * window.device_pixel_ratio).to_int_clamped(1, 2048)
    if canvas.width != pixels or canvas.height != pixels {
      canvas.width = pixels
      canvas.height = pixels
    }

    draw_scene(Pen { context }, F64(pixels), width, @scene, viewpoint)
    _ = await Window.next_frame()
  }
}

live scene = if game.activity == :making {
  making_scene()
} else if clock.shown is some(shown) {
  flight_scene(shown)
} else {
  aiming_scene()
}

fn making_scene() -> Scene {
  Scene {
    round: workshop.round,
    phase: clock.phase,
    seconds: 0.0,
    lunch: 0,
    fed: [],
    picked: workshop.picked,
  }
}

// This is apart from the scene, which changes at every frame, since it takes a whole flight.
live guide = Guide(game.go, game.lunch, game.aim)

fn aiming_scene() -> Scene {
  Scene {
    round: game.go.round,
    phase: clock.phase,
    seconds: 0.0,
    lunch: game.lunch,
    fed: game.go.delivered(),
    guide: @guide,
  }
}

// A replay of a delivery shows her waiting for it again, though it stays delivered.
fn flight_scene(shown: Playback) -> Scene {
  thrown = shown.attempt.lunch
  Scene {
    round: game.go.round,
    phase: shown.phase,
    seconds: shown.seconds,
    lunch: thrown,
    fed: game.go.delivered().filter(each => each != thrown or shown.is_over()),
    flight: shown.attempt.flight,
    afterglow: clock.afterglow,
  }
}
