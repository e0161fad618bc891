// Aims, throws and winds a flight back.
import test_tabs { BrowserTab, wait }
import ../rules/aim { Aim }

pub fn aim_at(tab: BrowserTab, aim: Aim) {
  tab.type("Angle", "{aim.angle}")
  tab.type("Speed", "{aim.speed}")
}

pub fn throw_and_wait(tab: BrowserTab, aim: Aim, time: Duration = 3s) {
  aim_at(tab, aim)
  tab.click("Throw")
  wait(time)
}

pub fn throw_at_once(tab: BrowserTab, aim: Aim) {
  aim_at(tab, aim)
  tab.click("Throw")
  tab.click("Skip")
}

pub fn wind_to(tab: BrowserTab, instant: Int) {
  tab.type("Time since the throw", "{instant}")
  wait(400ms)
}
