// Puts a picture together. Both views are drawn by this one function, from the same Scene.
import browser
import ../rules/line { Viewpoint }
import ../rules/round { Round }
import ../rules/vector { Vector }
import ./backdrop { draw_hull, draw_space, draw_village }
import ./camera { Camera, picture_size }
import ./obstacles { draw_obstacles }
import ./pen { Pen }

pub data Scene { round: Round, phase: F64, seconds: F64 }

// `pixels` is the width of the pen's canvas, which is square.
pub fn draw_scene(pen: Pen, pixels: F64, scene: Scene, viewpoint: Viewpoint) {
  scale = pixels / picture_size
  pen.context.set_transform(scale, 0, 0, scale, pixels / 2.0, pixels / 2.0)
  pen.context.line_cap = :round
  pen.context.line_join = :round

  camera = Camera { viewpoint, phase: scene.phase, seconds: scene.seconds }
  pen.placed(Vector {}, camera.sky_turn(), () => draw_space(pen))
  pen.placed(Vector {}, camera.station_turn(), () => {
    draw_village(pen)
    draw_obstacles(pen, scene.round.fixtures)
    draw_hull(pen)
  })
}
