// Helpers for the page tests.
import json
import test_tabs { BrowserTab, css, open_tab }
import ./day { Call }
import ./fortune { Fortune }
import ./journal { Journal }
import ./proposal { Draft }
import ./script { Scene, Shot }

// Opens the page partway through the day that it first offers.
pub fn open_after(calls: [Call]) -> BrowserTab {
  var journal = Journal { fortune: Fortune { weather: :changeable, seed: 2 } }
  for call in calls { journal.record(call, Draft {}) }
  expect journal.entries.size == calls.size

  tab = open_tab("/")
  tab.store(:local, "journal", json.encode(journal))
  tab.reload()
  tab
}

// Leaves a day that's small enough to work out by hand.
pub fn keep_only(scenes: [Scene]) -> Call {
  :drop(Shot.all.filter(shot => not scenes.has(shot.scene)))
}

pub fn shown(tab: BrowserTab, selector: Str) -> List<Text> { tab.texts(css(selector)) }
