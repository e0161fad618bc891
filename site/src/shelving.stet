// Keeps the shared rounds in the browser.
//
// A browser has no lock on its storage, so of two tabs that save one key at the same moment, only
// one wins. A person can't press in two tabs at once, but a link's tab saves whenever it happens
// to load. So each link is noted under a key of its own, and the next press moves it to the shelf.
import storage
import ./rules/challenge { Challenge }
import ./rules/shelf { Shelf, read_shelf }

live saved = storage.slot("shelf", Shelf(), from_text: read_shelf)

// A note is all in its key, which is "opened/TURN/FRAGMENT". The turn keeps them in order.
const prefix = "opened/"

var notes = read_notes(Map())
live other_tabs = storage.watch(prefix, on.outside_change: read_again())

pub live listed = with_notes(@saved.value, @notes)
pub live designs = @listed.rounds.keys()

fn with_notes(take list: Shelf, opened: Map<Text, Challenge>) -> Shelf {
  for _, challenge in opened { list.add(challenge) }
  list
}

fn parse_note(key: Str) -> (Int, Str)? {
  (turn, fragment) = (try key.strip_prefix(prefix)).cut('/')
  (try turn.to_int(), try fragment)
}

// Reading a link flies all of its throws, so those that are known aren't read again.
fn read_notes(known: Map<Text, Challenge>) -> Map<Text, Challenge> {
  var found = Map<Text, Challenge>()
  for key in Storage.keys(:local) {
    (_, fragment) = parse_note(key) else continue
    found[key] = known.get(key) else (Challenge.from_fragment(fragment) else continue)
  }

  found
}

// Both are read together, or a round that has just moved to the shelf could be in neither.
fn read_again() {
  @saved.read_again()
  @notes = read_notes(@notes)
}

pub fn add(challenge: Challenge) {
  read_again()
  if @listed.rounds.has(challenge.draft.design) { return }
  turn = (@notes.keys().filter_map(key => parse_note(key)?.0).max() else 0) + 1
  if Storage.set(:local, "{prefix}{turn.zero_pad(6)}/{challenge.fragment()}", "") {
    read_again()
  } else {
    // The slot keeps the round until a reload, and says that it can't save.
    change(it => it.add(challenge))
  }
}

pub fn change<R: Owned>(make_change: pure fn(edit Shelf) -> R) -> R {
  opened = read_notes(@notes)
  answer = @saved.change(it => {
    it = with_notes(it, opened)
    make_change(edit it)
  })

  // If the shelf couldn't be saved, a round that's still listed needs its note.
  for key, challenge in opened {
    if not @saved.has_failed or not @saved.value.rounds.has(challenge.draft.design) {
      _ = Storage.set(:local, key, none)
    }
  }

  @notes = read_notes(opened)
  answer
}
