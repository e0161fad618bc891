// Puts a picture together. Both views are drawn by this one function, from the same Scene.
import browser
import ../rules/draft { Piece }
import ../rules/flight { Flight }
import ../rules/guide { Guide }
import ../rules/line { Viewpoint }
import ../rules/round { Round, thrower }
import ../rules/vector { Vector }
import ./aiming { draw_guide, draw_held_parcel }
import ./backdrop { draw_hull, draw_space, draw_village }
import ./burst { draw_burst }
import ./camera { Camera, picture_size }
import ./handles { draw_picked }
import ./markers { draw_markers }
import ./obstacles { draw_obstacles }
import ./pen { Pen }
import ./people { Pose, draw_lamp, draw_name_tag, draw_reach, draw_resident }
import ./trail { draw_flying_parcel, draw_journey, draw_trail }

pub data Scene {
  round: Round,
  phase: F64,
  seconds: F64,

  // The lunch that's being aimed or thrown, and those that have arrived, as positions in the
  // orders.
  lunch: Int,
  fed: List<Int>,
  flight: Flight? = none,
  guide: Guide? = none,

  // While a round is being made, one piece is ringed, and every lunch's goal shows.
  picked: Piece? = none,

  // The time since the flight ended, for its burst of confetti or crumbs.
  afterglow: F64 = 0.0,
}

// `pixels` is the width of the pen's canvas, which is square, and `width` is the same in CSS
// pixels.
pub fn draw_scene(pen: Pen, pixels: F64, width: F64, scene: Scene, viewpoint: Viewpoint) {
  scale = pixels / picture_size
  pen.context.set_transform(scale, 0, 0, scale, pixels / 2.0, pixels / 2.0)
  pen.context.line_cap = :round
  pen.context.line_join = :round

  camera = Camera { viewpoint, phase: scene.phase, seconds: scene.seconds }
  draw_station(pen, camera, scene)
  draw_paths(pen, camera, scene)
  pen.placed(Vector {}, camera.station_turn(), () => draw_residents(pen, scene))
  draw_foreground(pen, camera, scene)
  if scene.flight is some(flight) { draw_markers(pen, camera, flight, width) }
}

fn draw_station(pen: Pen, camera: Camera, scene: Scene) {
  pen.placed(Vector {}, camera.sky_turn(), () => draw_space(pen))
  pen.placed(Vector {}, camera.station_turn(), () => {
    draw_village(pen)
    draw_goals(pen, scene)
    draw_obstacles(pen, scene.round.fixtures)
    draw_hull(pen)
    if scene.picked is some(piece) { draw_picked(pen, piece) }
  })
}

fn draw_paths(pen: Pen, camera: Camera, scene: Scene) {
  if scene.guide is some(guide) { draw_guide(pen, camera, guide) }
  if scene.flight is some(flight) {
    draw_journey(pen, camera, flight)
    draw_trail(pen, camera, flight)
  }
}

fn draw_foreground(pen: Pen, camera: Camera, scene: Scene) {
  for resident in scene.round.residents() { draw_name_tag(pen, camera, resident) }
  if scene.guide is some(guide) { draw_held_parcel(pen, camera, guide.flight) }
  if scene.flight is some(flight) {
    if not scene.fed.has(scene.lunch) { draw_flying_parcel(pen, camera, flight) }
    draw_burst(pen, camera, flight, scene.afterglow)
  }
}

fn Scene.shows_goal(self, lunch: Int) -> Bool { lunch == @lunch or @picked is not none }

fn draw_goals(pen: Pen, scene: Scene) {
  for lunch, order in scene.round.orders {
    if not scene.shows_goal(lunch) { continue }
    draw_reach(pen, order.recipient, scene.seconds)
    if order.lamp is some(lamp) { draw_lamp(pen, lamp) }
  }
}

fn draw_residents(pen: Pen, scene: Scene) {
  if scene.round.orders.all(order => order.recipient.person != :you) {
    draw_resident(pen, thrower, scene.seconds, :waiting)
  }

  for lunch, order in scene.round.orders {
    pose: Pose = if scene.fed.has(lunch) {
      :fed
    } else if scene.shows_goal(lunch) {
      :reaching
    } else {
      :waiting
    }

    draw_resident(pen, order.recipient, scene.seconds, pose)
  }
}
