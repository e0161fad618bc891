import ./draft { Draft, first_draft }
import ./samples { fumble, picnic, picnic_throws }

const lob = Aim { angle: 15, speed: 99 }
const soup = first_draft.design
const retitled = Design { ..soup, title: "Next door" }

fn challenge_of(design: Design, throws: List<Aim?>) -> Challenge {
  Challenge.of(Draft { design, throws }) else panic("these throws deliver")
}

fn three_rounds() -> Shelf {
  var shelf = Shelf {}
  shelf.add(challenge_of(soup, [lob]))
  shelf.add(challenge_of(picnic, picnic_throws))
  shelf.add(challenge_of(retitled, [lob]))
  shelf
}

fn Shelf.play(edit self, design: Design, aims: [Aim]) {
  var shift = @resume(design) else panic("the round is on the shelf")
  for aim in aims {
    shift.land()
    expect shift.throw(0, aim)
  }

  @keep(shift)
}

test "a round that's added again, even with other throws, keeps its go, stars and hints" {
  var shelf = three_rounds()
  shelf.play(soup, [lob])
  shelf.play(soup, [fumble])
  before = copy shelf
  shelf.add(challenge_of(soup, [lob.nudged(1, 0)]))
  expect shelf == before
  expect shelf.rounds.get(soup)
    == Kept { hints: [lob], stars: 3, go: [Throw { lunch: 0, aim: fumble }] }
}

test "a round keeps its best stars, and no other gets them" {
  var shelf = three_rounds()
  for (misses, best) in [(6, 1), (3, 2), (6, 2)] {
    shelf.play(soup, List.filled(misses, fumble) + [lob])
    expect shelf.rounds.values().map(kept => (Int(kept.stars), kept.go.size))
      == [(best, 0), (0, 0), (0, 0)]
  }
}

test "removing a round leaves the others in order, and a late throw doesn't bring it back" {
  var shelf = three_rounds(), shift = three_rounds().resume(soup) else panic("it was added")
  shelf.remove(soup)
  expect shift.throw(0, lob)
  shelf.keep(shift)
  expect shelf.rounds.keys() == [picnic, retitled] and shelf.resume(soup) is none
}

test "a damaged go costs no stars, and a damaged round costs no other" {
  var shelf = three_rounds()
  shelf.play(soup, [lob])
  shelf.play(soup, [fumble])
  text = json.encode(shelf)
  expect read_shelf(text) == shelf
  expect read_shelf(text.replace(`"angle":90`, `"angle":91`))?.rounds.get(soup)
    == Kept { hints: [lob], stars: 3 }
  shelf.remove(picnic)
  expect read_shelf(text.replace("zora", "nobody")) == shelf
  expect read_shelf("nonsense") is none
}
