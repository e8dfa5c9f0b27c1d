// Helpers for the page tests.
import json
import test_tabs { BrowserTab, css, open_tab }
import ./day { Call }
import ./fortune { Fortune, Weather }
import ./hours { clock, crew_call }
import ./journal { Journal }
import ./proposal { Draft }
import ./script { Scene, Shot }

// Opens the page partway through day 2, on which there's cloud from 10:41 to 11:24, from 12:44 to
// 13:48 and from 15:03 to 16:12, and makeup keeps Nora until 10:15 and Voss until 13:15.
pub fn open_after(calls: [Call], has_lunch: Bool = false) -> BrowserTab {
  var journal = Journal { fortune: Fortune { weather: :changeable, seed: 2 }, has_lunch }
  for call in calls { journal.record(call, Draft {}) }
  expect journal.entries.size == calls.size
  open_saved(json.encode(journal))
}

// Opens the page as if it had saved this text.
pub fn open_saved(saved: Str) -> BrowserTab {
  tab = open_tab("/")
  tab.store(:local, "journal", saved)
  tab.reload()
  tab
}

// Leaves a day that's small enough to work out by hand.
pub fn keep_only(scenes: [Scene]) -> Call {
  :drop(Shot.all.filter(shot => not scenes.has(shot.scene)))
}

pub fn shown(tab: BrowserTab, selector: Str) -> List<Text> { tab.texts(css(selector)) }

pub fn start_day(weather: Weather, number: Int, has_lunch: Bool) -> BrowserTab {
  tab = open_tab("/")
  tab.click("New day")
  tab.type("Weather", weather.label)
  tab.type("Day number", "{number}")
  if tab.is_checked("Lunch break") != has_lunch { tab.click("Lunch break") }
  tab.click("Call the crew")
  tab
}

// Presses "Wait 5 min" until `time`.
pub fn wait_until(tab: BrowserTab, time: Int) {
  for _ in 0..(time - crew_call) / 5 {
    if shown(tab, ".clock") != [clock(time)] { tab.click("Wait 5 min") }
  }

  expect shown(tab, ".clock") == [clock(time)]
}

pub fn start_late(weather: Weather, number: Int, time: Int, has_lunch: Bool = false) -> BrowserTab {
  tab = start_day(weather, number, has_lunch)
  wait_until(tab, time)
  tab
}

// Makes the suggested call until the day is over.
pub fn follow_to_the_wrap(tab: BrowserTab) {
  while tab.count(css(".suggested")) == 1 { tab.click(css(".suggested")) }
}

pub fn open(tab: BrowserTab, slate: Str) { tab.click(css(".tile[aria-label^='{slate}']")) }

// Presses a button on a shot's card, which has to close it.
pub fn decide(tab: BrowserTab, slate: Str, button: Str) {
  open(tab, slate)
  tab.click(css("dialog [aria-label='{button}']"))
  expect tab.count(css("dialog")) == 0
}

// Sets a shot up from its card, waits until any time that's given, and rolls.
pub fn shoot(tab: BrowserTab, slate: Str, from: Int? = none, takes: Int = 1) {
  decide(tab, slate, "Shoot this next")
  if from is some(time) { wait_until(tab, time) }
  for _ in 0..takes { tab.click(css(".call[aria-label$=' take']")) }
}

// The numbers of the scenes that the edit shows as due.
pub fn due(tab: BrowserTab) -> List<Text> { shown(tab, ".on-course h3 span") }

pub fn at_risk(tab: BrowserTab) -> List<Text> { shown(tab, ".at-risk h3 span") }

// What a screen reader is told of a shot's tile.
pub fn tile_label(tab: BrowserTab, slate: Str) -> Text? {
  tab.attribute(css(".tile[aria-label^='{slate}']"), "aria-label")
}

// Scene 1's verdict, and the marks on those of its tiles that have a good take.
pub fn first_scene(tab: BrowserTab) -> List<Text> {
  shown(tab, ".scene:first-child .verdict, .scene:first-child .mark")
}

// The small print on one of the calls.
pub fn detail(tab: BrowserTab, title: Str) -> Text? { tab.attribute(title, "aria-description") }

// The small print on one of the buttons of a shot's card, which is then closed.
pub fn detail_on_card(tab: BrowserTab, slate: Str, button: Str) -> Text? {
  open(tab, slate)
  text = tab.attribute(css("dialog [aria-label='{button}']"), "aria-description")
  tab.click("Close")
  text
}
