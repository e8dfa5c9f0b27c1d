// Days with lunch, played on the page from the crew call.
import test_tabs { BrowserTab, css, open_tab, role }
import ./driver {
  at_risk, detail, due, follow_to_the_wrap, open_saved, shoot, shown, start_day, wait_until,
}
import ./hours { at, clock, crew_call }

with test_tabs

fn lunch_strips(tab: BrowserTab) -> List<Text> { shown(tab, ".strip.lunch .start") }

fn number(word: Str) -> Int { word.to_int() else panic("that isn't a number") }

// Reads a time such as "16:30", or a length such as "2 h 15 min".
fn minutes(text: Str) -> Int {
  if text.cut(':') is (hour, some(minute)) { return at(number(hour), number(minute)) }
  text.words()
    .list()
    .chunks(2)
    .list()
    .sum(pair => number(pair[0]) * if pair[1] == "h" { 60 } else { 1 })
}

test "a first visit's day has lunch" {
  tab = open_tab("/")
  expect lunch_strips(tab).size == 1 and tab.is_visible("Break for lunch")
}

test "lunch takes room from a day that starts late" {
  set_time_limit(10m)
  tab = start_day(:fair, 1, true)
  [start] = lunch_strips(tab) else panic("the order doesn't have one lunch")
  expect due(tab).size == 7 and at(13, 0) <= minutes(start) <= at(16, 0)
  wait_until(tab, at(12, 0))
  expect due(tab).size == 6 and at_risk(tab).size == 1
  wait_until(tab, at(12, 55))
  expect tab.is_disabled("Break for lunch") and detail(tab, "Break for lunch") == "Not before 13:00"
  tab.close()

  plain = start_day(:fair, 1, false)
  wait_until(plain, at(12, 0))
  expect due(plain).size == 7
}

test "lunch at the wrong moment costs a scene, and can be undone" {
  set_time_limit(10m)
  tab = start_day(:changeable, 2, true)
  wait_until(tab, at(12, 0))
  expect due(tab).size == 7
  wait_until(tab, at(13, 0))
  expect due(tab).size == 6 and detail(tab, "Break for lunch") == "Costs 1 scene"

  tab.click("Break for lunch")
  expect shown(tab, ".clock") == ["13:30"] and due(tab).size == 5 and lunch_strips(tab) == []
  expect tab.is_disabled("Break for lunch")
    and detail(tab, "Break for lunch") == "Lunch was at 13:00"
  before = tab.screen()
  tab.reload()
  expect tab.screen() == before
  tab.click("Undo")
  expect shown(tab, ".clock") == ["13:00"] and due(tab).size == 6 and lunch_strips(tab).size == 1
}

test "a lunch that costs nothing is taken with L, and the report adds up" {
  set_time_limit(10m)
  tab = start_day(:fair, 1, true)
  wait_until(tab, at(14, 30))
  expect due(tab).size == 4 and detail(tab, "Break for lunch") == "Until 15:00"
  tab.press("l")
  expect shown(tab, ".clock") == ["15:00"] and due(tab).size == 4

  follow_to_the_wrap(tab)
  spent = shown(tab, ".spent dd")
  expect spent.size == 5 and shown(tab, ".spent-on-lunch dd") == ["30 min"]
  expect shown(tab, ".clock") == [clock(crew_call + spent.sum(it => minutes(it)))]
  expect tab.count(role(:img, "Lunch, 14:30 to 15:00")) == 1
}

test "putting lunch off to the last minute loses a scene, and then stops the clock" {
  set_time_limit(10m)
  tab = start_day(:fair, 1, true)
  wait_until(tab, at(15, 45))
  expect shown(tab, ".verdict")[4].starts_with("At risk")
  wait_until(tab, at(15, 50))
  expect shown(tab, ".verdict")[4] == "Lost without 5A"
  wait_until(tab, at(16, 0))
  expect tab.is_disabled("Wait 5 min") and detail(tab, "Wait 5 min") == "Lunch is due by 16:00"
  expect shown(tab, ".suggested strong") == ["Call lunch"]
  tab.click(css(".suggested"))
  expect shown(tab, ".clock") == ["16:30"]
  expect shown(tab, ".on-course h3") == ["6 The key", "7 First watch"]
}

// A smooth take of 7A, on this fair day, would end at 16:00 exactly.
fn roll_at_the_last_minute(day: Int, has_lunch: Bool) -> BrowserTab {
  tab = start_day(:fair, day, has_lunch)
  shoot(tab, "7A", from: at(15, 53))
  tab
}

test "a take that runs long is cut short for lunch, and can go again straight after" {
  set_time_limit(10m)
  tab = roll_at_the_last_minute(3, true)
  expect shown(tab, ".clock, .headline")
    == ["16:00", "7A, take 1: no good, it was cut short for lunch."]
  tab.click("Break for lunch")
  expect shown(tab, ".clock") == ["16:30"] and not tab.is_disabled("Another take")
  tab.close()

  plain = roll_at_the_last_minute(3, false)
  expect shown(plain, ".clock, .headline")
    == ["16:01", "7A, take 1: ★★★ in lamplight. It ran 1 min over."]
}

test "a take may end at 16:00, but not begin if it would end later" {
  set_time_limit(10m)
  tab = roll_at_the_last_minute(1, true)
  expect shown(tab, ".clock, .headline") == ["16:00", "7A, take 1: ★☆☆ in lamplight."]
  tab.click("Undo")
  wait_until(tab, at(15, 58))
  expect tab.is_disabled("First take") and detail(tab, "First take") == "Lunch is due by 16:00"
}

// This is what the page saved before there was any lunch.
const old_journal = `{"fortune":{"weather":"fair","seed":3},"entries":[`
  + `{"call":{"set_up":"s7a"},"draft":{"order":["s7a"],"in_cloud":["kite"]}},`
  + `{"call":{"wait":953},"draft":{"order":["s7a"],"in_cloud":[]}},`
  + `{"call":"roll","draft":{"order":["s7a"],"in_cloud":[]}},`
  + `{"call":{"wait":990},"draft":{"order":["s7c"],"in_cloud":[]}}]}`

test "a day that was saved before there was lunch goes on without it" {
  set_time_limit(120s)
  tab = open_saved(old_journal)
  expect shown(tab, ".clock") == ["16:30"]
  expect tab.count(role(:img, "7A: ★★★ in lamplight, 15:53 to 16:01")) == 1
  expect not tab.screen().lower_ascii().contains("lunch") and not tab.is_disabled("Wait 5 min")
  tab.click("New day")
  expect not tab.is_checked("Lunch break")
}
