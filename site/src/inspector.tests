// Figures that are typed without Enter, and count when their field is left.
import json
import test_tabs { BrowserTab, css }
import ./rules/design { Design }
import ./rules/draft { Draft }
import ./rules/samples { picnic, picnic_throws }
import ./rules/station { spot }
import ./rules/vector { Vector }
import ./testing/drafting { open_draft, set_place, store_draft }
import ./testing/gestures { drag, touch }
import ./testing/linking { link_to }
import ./testing/reading { order_notes }

with test_tabs

test "on a touch screen, a typed figure counts when something else is tapped in the picture" {
  set_time_limit(3m)
  tab = open_draft(has_touch: true)
  tab.resize(390, 800)
  tab.click("Add a tree")
  set_place(tab, -100)
  tab.tap(css(".ticket"))
  tab.type("Limit", "9.5")
  touch(tab, spot(-100.0, 2.8))
  expect tab.texts(css(".thing[aria-pressed=true]")) == ["Tree, 100° left"]
  expect order_notes(tab) == ["Catches up to 9.5 m/s"]

  tab.type("Crown radius", "1.5")
  touch(tab, spot(45.0, 1.5))
  expect tab.value("Limit") == "9.5"
  tab.reload()
  expect tab.value("Limit") == "9.5"
  tab.tap("Tree, 100° left")
  expect tab.value("Crown radius") == "1.5"
}

// The picnic, with a second tree that's never typed for.
const grove = Draft {
  design: Design {
    ..picnic,
    things: picnic.things + [:tree(Tree { bearing: 150, height: 30, radius: 12 })],
  },
  throws: picnic_throws,
}

const other_tree = spot(150.0, 3.0)

// A field of each kind of piece, with where that piece is and a new figure for it.
const fields = [
  (spot(80.0, 4.5), "Limit", "9.5"),
  (spot(-20.0, 8.0), "Lamp place", "23"),
  (spot(-120.0, 4.5), "Open to", "2.5"),
  (spot(40.0, 2.0), "Crown radius", "1.5"),
]

type Way =
  | tap_another
  | click_another
  | slide_another
  | slide_it
  | drag_it
  | tap_nothing
  | tap_in_list
  | tab_key
  | add_spoke
  | choose_round
  | open_link
  | reload
  | hide

fn leave(tab: BrowserTab, way: Way, piece: Vector) {
  match way {
    :tap_another => touch(tab, other_tree)
    :click_another => drag(tab, other_tree, other_tree)
    :slide_another => touch(tab, other_tree, to: other_tree.turned(0.3))
    :slide_it => touch(tab, piece, to: piece.turned(0.3))
    :drag_it => drag(tab, piece, piece.turned(0.3))
    :tap_nothing => touch(tab, Vector { x: 15.0, y: -15.0 })
    :tap_in_list => tab.tap("Tree, 150° right")
    :tab_key => tab.press("tab")
    :add_spoke => tab.tap("Add a spoke")
    :choose_round => tab.tap("Round 1: Next door")
    :open_link => tab.visit(link_to(picnic, picnic_throws))
    :reload => tab.reload()
    :hide => tab.hide()
  }
}

test "however a field is left, the draft is just as it would be after Enter" {
  set_time_limit(5m)
  way = Way.all[each(0..Way.all.size)]
  tab = open_draft(has_touch: true)
  for (piece, name, figure) in fields {
    var saved = List<Text?>()
    for has_enter in [true, false] {
      store_draft(tab, grove)
      drag(tab, piece, piece)
      tab.type(name, figure)
      if has_enter { tab.press("enter") }
      leave(tab, way, piece)
      saved.push(tab.stored(:local, "draft"))
      tab.show()
      tab.click("Make a round")
    }

    expect saved[0] != json.encode(grove) and saved[1] == saved[0]
  }
}
