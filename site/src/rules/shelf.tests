import ./draft { Draft, first_draft }
import ./samples { fumble, lob, picnic, picnic_throws, soup_for }

const soup = first_draft.design
const retitled = Design { ..soup, title: "Next door" }

fn challenge_of(design: Design, throws: List<Aim?>) -> Challenge {
  Challenge.of(Draft { design, throws }) else panic("these throws deliver")
}

fn three_rounds() -> Shelf {
  var shelf = Shelf {}
  shelf.add(challenge_of(soup, [lob]))
  shelf.add(challenge_of(picnic, picnic_throws))
  shelf.add(challenge_of(retitled, [lob]))
  shelf
}

fn Shelf.play(edit self, design: Design, aims: [Aim]) {
  var go = @resume(design) else panic("the round is on the shelf")
  for aim in aims {
    go.land()
    expect go.throw(0, aim)
  }

  @keep(go)
}

test "a round that's added again, even with other throws, keeps its go, stars and hints" {
  var shelf = three_rounds()
  shelf.play(soup, [lob])
  shelf.play(soup, [fumble])
  before = copy shelf
  shelf.add(challenge_of(soup, [lob.nudged(1, 0)]))
  expect shelf == before
  expect shelf.rounds.get(soup)
    == Kept { hints: [lob], stars: 3, throws: [Throw { lunch: 0, aim: fumble }] }
}

test "a round keeps its best stars, and no other gets them" {
  var shelf = three_rounds()
  for (misses, best) in [(6, 1), (3, 2), (6, 2)] {
    shelf.play(soup, List.filled(misses, fumble) + [lob])
    expect shelf.rounds.values().map(kept => (Int(kept.stars), kept.throws.size))
      == [(best, 0), (0, 0), (0, 0)]
  }
}

test "removing a round leaves the others in order, and a late throw doesn't bring it back" {
  var shelf = three_rounds(), go = three_rounds().resume(soup) else panic("it was added")
  shelf.remove(soup)
  expect go.throw(0, lob)
  shelf.keep(go)
  expect shelf.rounds.keys() == [picnic, retitled] and shelf.resume(soup) is none
}

test "a damaged go costs no stars, and a damaged round costs no other" {
  var shelf = three_rounds()
  shelf.play(soup, [lob])
  shelf.play(soup, [fumble])
  text = json.encode(shelf)
  expect read_shelf(text) == shelf
  expect read_shelf(text.replace(`"angle":90`, `"angle":91`))?.rounds.get(soup)
    == Kept { hints: [lob], stars: 3 }
  shelf.remove(picnic)
  expect read_shelf(text.replace("zora", "nobody")) == shelf
  expect read_shelf("nonsense") is none
}

// The lob delivers the soup at any of these limits.
fn version(limit: Int, title: Str = "My round") -> Design {
  Design { title, lunches: [soup_for(:mina, 45, limit: limit)] }
}

fn Shelf.share_soup(edit self, design: Design) -> Bool { @share(challenge_of(design, [lob])) }

test "a new version takes the earlier one's place, and not its hints" {
  var shelf = Shelf {}
  expect not shelf.share_soup(soup)
  shelf.add(challenge_of(picnic, picnic_throws))
  shelf.add(challenge_of(retitled, [lob]))
  expect shelf.share(challenge_of(version(110), [lob.nudged(1, 0)]))
  expect shelf.rounds.keys() == [version(110), picnic, retitled]
  expect shelf.rounds.get(version(110)) == Kept { hints: [lob.nudged(1, 0)] }
}

test "a version that's already there keeps its place and stars, and the earlier one just leaves" {
  var shelf = Shelf {}
  expect not shelf.share_soup(version(110))
  for design in [version(130), soup, retitled] { shelf.add(challenge_of(design, [lob])) }
  shelf.play(soup, [lob])
  expect shelf.share_soup(soup)
  expect shelf.rounds.keys() == [version(130), soup, retitled] and shelf.stars(soup) == 3
}

test "a version with stars or a throw stays as it is, and the new one goes last" {
  var shelf = three_rounds()
  expect not shelf.share_soup(soup)
  shelf.play(soup, [each(lob, fumble)])
  played = copy shelf.rounds.values()
  expect not shelf.share_soup(version(110)) and shelf.last_shared == version(110)
  expect shelf.rounds.keys() == [soup, picnic, retitled, version(110)]
  expect shelf.rounds.values() == played + [Kept { hints: [lob] }]
}

test "only the very same title replaces a version" {
  var shelf = Shelf {}
  other = version(110, title: each("my round", "My round ", "My  round", "My roun"))
  expect not shelf.share_soup(soup) and not shelf.share_soup(other)
  expect shelf.rounds.keys() == [soup, other]
}

test "a version that's removed, and then opened from its link, is still the one last shared" {
  var shelf = Shelf {}
  expect not shelf.share_soup(soup)
  shelf.remove(soup)
  shelf.add(challenge_of(soup, [lob]))
  expect shelf.share_soup(version(110)) and shelf.rounds.keys() == [version(110)]
}

test "the version last shared is read back, and if it's damaged that costs no round" {
  var shelf = three_rounds()
  expect not shelf.share_soup(soup)
  text = json.encode(shelf)
  expect read_shelf(text) == shelf and shelf.last_shared == soup
  expect read_shelf(text.replace(`"last_shared":{"title"`, `"last_shared":{"tilte"`))
    == three_rounds()
}

type Step = share | open | remove | win | miss | start_over
type Version = Int where 0 <= it < 6

// The account numbers the versions. The even ones have one title, and the odd ones another.
test "sharing, opening, playing and removing in any order agrees with a plain list" (
  steps: List<(Step, Version)>,
) {
  designs = List.filled_by(6, number => version(100 + number, title: "Title {number % 2}"))
  var shelf = Shelf {}, listed = List<Int>(), last: Int? = none
  var has_stars = [false; 6], throws = [0; 6]
  for (step, number) in steps {
    match step {
      :share => {
        var is_replaced = false
        if last is some(earlier) and earlier % 2 == number % 2 and earlier != number {
          if listed.find(earlier) is some(place)
              and not has_stars[earlier]
              and throws[earlier] == 0 {
            if listed.has(number) { _ = listed.remove(place) } else { listed[place] = number }
            is_replaced = true
          }
        }

        if not listed.has(number) { listed.push(number) }
        last = number
        expect shelf.share_soup(designs[number]) == is_replaced
      }
      :open => {
        if not listed.has(number) { listed.push(number) }
        shelf.add(challenge_of(designs[number], [lob]))
      }
      :remove => {
        listed.retain(other => other != number)
        has_stars[number] = false
        throws[number] = 0
        shelf.remove(designs[number])
      }
      _ if not listed.has(number) => continue
      :win => {
        has_stars[number] = true
        throws[number] = 0
        shelf.play(designs[number], [lob])
      }
      :miss => {
        throws[number] += 1
        shelf.play(designs[number], [fumble])
      }
      :start_over => {
        throws[number] = 0
        shelf.keep(Go(designs[number].shared_round([lob])))
      }
    }

    shelf = read_shelf(json.encode(shelf)) else panic("a saved shelf reads back")
    expect shelf.rounds.keys() == listed.map(at => designs[at])
    expect shelf.rounds.values().map(kept => (kept.stars > 0, kept.throws.size))
      == listed.map(at => (has_stars[at], throws[at]))
  }
}
