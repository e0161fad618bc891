import ./samples { fumble, lob, picnic, picnic_throws, soup_for }

test "a lunch is ticked exactly while its throw would still deliver it" {
  var draft = first_draft
  expect not draft.is_ticked(0) and not draft.is_ready()
  draft.note_throw(0, lob)
  draft.note_throw(0, fumble)
  expect draft.throws == [some(lob)] and draft.is_ready()

  draft.add_tree()
  for (bearing, is_ticked) in [(25, false), (-100, true)] {
    draft.put(:thing(0, :tree(Tree { bearing, height: 40, radius: 15 })))
    expect draft.is_ticked(0) == is_ticked and draft.is_ready() == is_ticked
  }

  for (limit, is_ticked) in [(93, false), (94, true)] {
    draft.put(:lunch(0, soup_for(:mina, 45, limit: limit)))
    expect draft.is_ticked(0) == is_ticked
  }
}

test "a later delivery takes the place of an earlier one" {
  var draft = first_draft
  for aim in [lob, lob.nudged(1, 0)] { draft.note_throw(0, aim) }
  expect draft.throws == [some(lob.nudged(1, 0))]
}

test "a draft with a clash keeps its ticks, but isn't ready" {
  var draft = Draft { ..first_draft, throws: [lob] }
  draft.add_spoke()
  draft.put(:thing(0, :spoke(Spoke { bearing: 50, bottom: 60, top: 110 })))
  expect draft.is_ticked(0) and not draft.is_ready()
}

test "removing a lunch takes its throw, and leaves the next one's" {
  var draft = Draft { design: picnic, throws: picnic_throws }
  expect draft.is_ready()
  draft.remove(draft.pieces()[0])
  expect draft.throws == picnic_throws[1..] and draft.is_ready()
  draft.add_lunch()
  expect draft.is_ticked(0) and not draft.is_ticked(1)
}

test "there's no fifth lunch, second one for Mina or seventh thing, and the only lunch stays" {
  var draft = first_draft
  draft.remove(draft.pieces()[0])
  expect draft == first_draft
  for _ in 0..4 {
    draft.add_lunch()
    draft.add_tree()
    draft.add_spoke()
  }

  draft.put(:lunch(1, soup_for(:mina, -90)))
  expect draft.design.lunches.map(lunch => lunch.person()) == [:mina, :odile, :priya, :wen]
  expect draft.design.things.size == 6
}

type Step = add_lunch | add_tree | add_spoke | remove(u8) | hand_over(u8, Person)

test "nothing clashes as it's added to a draft" (steps: List<Step>) {
  var draft = first_draft
  for step in steps {
    match step {
      :add_lunch => draft.add_lunch()
      :add_tree => draft.add_tree()
      :add_spoke => draft.add_spoke()
      :remove(at) => draft.remove(draft.pieces()[Int(at) % draft.pieces().size])
      :hand_over(at, person) => {
        lunch = Int(at) % draft.throws.size
        draft.put(:lunch(lunch, draft.handed_to(draft.design.lunches[lunch], person)))
      }
    }

    expect faults_of(draft.design).is_empty()
  }
}
