import ./aim { Aim }
import ./design { Design }
import ./draft { first_draft }
import ./flight { Flight }
import ./samples { lob, picnic, picnic_throws }

const picnic_draft = Draft { design: picnic, throws: picnic_throws }

fn picnic_challenge() -> Challenge { Challenge.of(picnic_draft) else panic("the picnic is ready") }

expect Challenge.of(first_draft) is none
expect picnic_challenge().follow_hints().stars() == 3

test "a link carries any title exactly, in characters that need no escape" (title: Text) {
  draft = Draft { ..picnic_draft, design: Design { ..picnic, title } }
  fragment = seal(json.encode(draft))
  is_allowed = 1 <= title.char_count() <= 40
  expect Challenge.from_fragment(fragment)?.draft == if is_allowed { some(draft) } else { none }
  expect fragment[6..].bytes.all(c => c is 'a'..='z' | 'A'..='Z' | '0'..='9' | '-' | '_')
}

test "a friend's throw has the contacts that it has for the maker" (aim: Aim) {
  opened = Challenge.from_fragment(picnic_challenge().fragment()) else panic("the link is sound")
  (tried, shared) = (picnic_draft.design.trial(), opened.round())
  for lunch in 0..2 {
    expect Flight(shared, shared.orders[lunch], aim).contacts
      == Flight(tried, tried.orders[lunch], aim).contacts
  }
}

test "a link that's cut short, or has any one letter changed or lost, is refused" {
  fragment = picnic_challenge().fragment()
  for at in 0..fragment.size {
    (before, after) = (fragment[..at], fragment[at + 1..])
    expect Challenge.from_fragment(before) is none
    expect Challenge.from_fragment(before + after) is none
    for letter in ["A", "b", "7", "-", "é"] {
      changed = "{before}{letter}{after}"
      expect (Challenge.from_fragment(changed) is none) == (changed != fragment)
    }
  }
}

// The picnic's text has Zora's lunch, the lamp, a spoke, a tree and the two throws.
test "a well formed link is refused if it breaks a rule, or if a throw doesn't deliver" {
  tree = `{"tree":{"bearing":40,"height":20,"radius":10}}`
  (sound, broken) = each(
    (`"limit":110`, `"limit":161`),
    (`"limit":110`, `"limit":100`),
    (`"limit":110`, `"limit":110.5`),
    (`"zora"`, `"you"`),
    (`"fish"`, `"stew"`),
    (`"tower":30`, `"tower":19`),
    (`{"you":{"bearing":-20,"height":80}}`, `{"you":{"bearing":-20,"height":101}}`),
    (`"bearing":-120`, `"bearing":-180`),
    (`"bearing":-120`, `"bearing":-4`),
    (`"bottom":20`, `"bottom":3`),
    (`"bottom":20`, `"bottom":51`),
    (`"top":70`, `"top":111`),
    (`"height":20`, `"height":9`),
    (`"radius":10`, `"radius":4`),
    (tree, List.filled(6, tree).join(",")),
    (`,{"angle":-44,"speed":75}`, ""),
    (`{"angle":-44,"speed":75}`, "null"),
    ("Zoë's picnic & pie #2", ""),
  )

  text = json.encode(picnic_draft)
  expect Challenge.from_fragment(seal(text)) == picnic_challenge()
  expect Challenge.from_fragment(seal(text.replace(sound, broken))) is none
}

const soup = `{"dish":"soup","owner":{"neighbor":{"person":"mina","bearing":45,"limit":120}}}`

test "a link with no lunches, or two for Mina, is refused" {
  for count in 0..=2 {
    lunches = List.filled(count, soup).join(",")
    throws = List.filled(count, json.encode(lob)).join(",")
    text = "\{\"design\":\{\"title\":\"a\",\"lunches\":[{lunches}]},\"throws\":[{throws}]}"
    expect (Challenge.from_fragment(seal(text)) is none) == (count != 1)
  }
}

// Links outlive the page that wrote them, so this one has to go on opening.
test "a link from the first release opens as the round that was shared" {
  fragment = "round=MgOx93siZGVzaWduIjp7InRpdGxlIjoiTXkgcm91bmQiLCJsdW5jaGVzIjpbeyJkaXNoIjoic291cCIsIm93bmVyIjp7Im5laWdoYm9yIjp7InBlcnNvbiI6Im1pbmEiLCJiZWFyaW5nIjo0NSwibGltaXQiOjEyMH19fV0sInRoaW5ncyI6W119LCJ0aHJvd3MiOlt7ImFuZ2xlIjoxNSwic3BlZWQiOjk5fV19"
  expect Challenge.from_fragment(fragment)?.draft == Draft { ..first_draft, throws: [lob] }
}
