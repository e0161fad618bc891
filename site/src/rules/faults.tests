import ./design { Lunch, Spoke, Thing, Tree }
import ./samples { own_pizza, picnic, queue, soup_for }

fn faults_with(lunches: List<Lunch>, things: List<Thing> = []) -> List<Fault> {
  faults_of(Design { title: "Sample", lunches, things })
}

expect faults_of(picnic).is_empty() and faults_of(queue).is_empty()

test "hands on the floor clash at 13 degrees apart, and not at 14, even across the top" {
  expect faults_with([soup_for(:mina, 13)]) == [:crowded(:mina, :you)]
  expect faults_with([soup_for(:mina, 14)]).is_empty()
  expect faults_with([soup_for(:wen, 174), soup_for(:mina, -173)]) == [:crowded(:wen, :mina)]
  expect faults_with([soup_for(:wen, 174), soup_for(:mina, -172)]).is_empty()
}

fn spoke(bearing: Int, bottom: Int, top: Int) -> Thing { :spoke(Spoke { bearing, bottom, top }) }

test "a spoke clashes with hands at 5 degrees, and not at 6" {
  mina = soup_for(:mina, 45)
  expect faults_with([mina], things: [spoke(50, 60, 110)])
    == [:blocked(:mina, :spoke(50.0, 6.0, 11.0))]
  expect faults_with([mina], things: [spoke(51, 60, 110)]).is_empty()
  expect faults_with([mina], things: [spoke(-5, 60, 110)])
    == [:blocked(:you, :spoke(-5.0, 6.0, 11.0))]
}

test "hands that are exactly 0.75 m from both ends of an opening are clear, all round the ring" {
  for bearing in -179..=180 {
    if bearing.abs() < 14 { continue }
    for (bottom, top, count) in [(4, 26, 0), (5, 26, 1), (4, 25, 1)] {
      faults = faults_with([soup_for(:mina, bearing)], things: [spoke(bearing, bottom, top)])
      expect faults.size == count
    }
  }
}

test "hands clash with a crown, and with someone else's tower" {
  // The crown's middle is 2.5 m above her hands.
  crown = Tree { bearing: 50, height: 40, radius: 20 }
  expect faults_with([soup_for(:mina, 45)], things: [:tree(crown)])
    == [:blocked(:mina, :tree(50.0, 4.0, 2.0))]
  expect faults_with([soup_for(:mina, 45)], things: [:tree(Tree { ..crown, radius: 19 })])
    .is_empty()
  expect faults_with([soup_for(:zora, 4, tower: 60)]) == [:blocked(:you, :tower(4.0, 6.0))]
  expect faults_with([soup_for(:zora, 5, tower: 60)]).is_empty()
}

test "a lamp overhead clashes at 7.5 m up, and not at 7.6 m" {
  expect faults_with([own_pizza(0, 75)]) == [:lamp_too_near]
  expect faults_with([own_pizza(0, 76)]).is_empty()
}

test "a title has 1 to 40 characters, however many bytes they take" {
  for letter in ["a", "ë", "🥧"] {
    expect [0, 1, 40, 41].map(
      count => faults_of(Design { ..picnic, title: letter.repeat(count) }).size
    ) == [1, 0, 0, 1]
  }
}
