// Where things are on the page, on screens of every shape.
import test_tabs { css, wait }
import ./helpers { open_round, readings, throw_at_once }

with test_tabs

test "on a tablet, a second tap on the speed's button doesn't throw" {
  set_time_limit(120s)
  tab = open_round(name: "Round 12: Rush hour")
  tab.resize(820, 1100)

  // This throw has four contacts, whose list goes at the first tap.
  throw_at_once(tab, -79, 91)
  button = tab.bounding_box("Throw harder")
  for _ in 0..2 {
    tab.point_at(css("html"), button.x + button.width / 2.0, button.y + button.height / 2.0)
    tab.pointer_down()
    tab.pointer_up()
    wait(1s)
  }

  expect readings(tab) == ["79° left", "9.3 m/s"]
  expect tab.texts(css(".verdict strong")) == ["Too fast!"]
}
