fn clearance(fixture: Fixture, x: F64, y: F64) -> F64 {
  distances = fixture.solids().map(solid => solid.clearance(Vector { x, y }))
  (distances.min() else panic("a fixture has no solids")).round_to(3)
}

expect hub.clearance(Vector { x: 3.0, y: 4.0 }) == 3.2

test "a tree is a thin trunk under a round crown" {
  tree = Fixture.tree(90.0, 4.0, 1.5)
  expect clearance(tree, 10.0, 0.0) == -1.5
  expect clearance(tree, 8.0, 0.0) == 0.5
  expect clearance(tree, 13.0, 1.0) == 0.8
}

test "a spoke is solid above and below its gap" {
  spoke = Fixture.spoke(180.0, 3.0, 7.0)
  expect clearance(spoke, 0.0, -12.0) == -0.35
  expect clearance(spoke, 0.0, -9.0) == 1.65
  expect clearance(spoke, 1.0, -4.0) == 0.65
}

test "a tower's deck is level, with its top at the tower's height" {
  tower = Fixture.tower(-90.0, 5.0)
  expect clearance(tower, -8.0, 1.0) == 1.0
  expect clearance(tower, -9.15, 2.1) == 0.85
  expect clearance(tower, -12.0, 1.0) == 0.85
}
