// Aims, throws and winds a flight back.
import test_tabs { BrowserTab, wait }

pub fn aim_at(tab: BrowserTab, angle: Int, speed: Int) {
  tab.type("Angle", "{angle}")
  tab.type("Speed", "{speed}")
}

pub fn throw_and_wait(tab: BrowserTab, angle: Int, speed: Int, time: Duration = 3s) {
  aim_at(tab, angle, speed)
  tab.click("Throw")
  wait(time)
}

pub fn throw_at_once(tab: BrowserTab, angle: Int, speed: Int) {
  aim_at(tab, angle, speed)
  tab.click("Throw")
  tab.click("Skip")
}

pub fn wind_to(tab: BrowserTab, instant: Int) {
  tab.type("Time since the throw", "{instant}")
  wait(400ms)
}
