import test_tabs { css, open_tab, wait }
import ./day { Call }
import ./driver { keep_only, open_after, open_saved, shown }
import ./hours { at }

with test_tabs

test "the day begins at ten, with nothing to undo and no news" {
  tab = open_tab("/")
  expect shown(tab, ".time > *") == ["10:00", "8 h 30 min to sunset"]
  expect tab.is_disabled("Undo")
  expect shown(tab, ".bulletin, .gain") == []
}

test "the day survives a reload, and so does Undo" {
  set_time_limit(120s)
  tab = open_tab("/")
  tab.click("Wait 5 min")
  tab.click("Retreat indoors")
  before = tab.screen()
  tab.reload()
  expect tab.screen() == before and shown(tab, ".clock") == ["10:23"]
  tab.click("Undo")
  expect shown(tab, ".clock") == ["10:05"]
}

test "two tabs run the same day, and neither loses the other's call" {
  (first, second) = (open_tab("/"), open_tab("/"))
  first.click("Wait 5 min")
  second.click("Wait 5 min")
  expect shown(first, ".clock") == ["10:10"] and shown(second, ".clock") == ["10:10"]
}

test "a call in another tab stops the one that's running, and both get the new proposal" {
  first = open_after([keep_only([:watch]), :set_up(:s7a)])
  second = open_tab("/")
  first.click("Let it run")
  wait(1.5s)
  second.click("Wait 5 min")
  wait(5s)
  expect shown(first, ".clock") == ["10:42"] and shown(second, ".clock") == ["10:42"]
  expect shown(first, ".strip .start") == ["10:46", "11:08"]
  expect shown(second, ".strip .start") == ["10:46", "11:08"]
}

test "a saved day that can't be read gives a fresh one" {
  tab = open_saved("[1, 2")
  tab.click("Wait 5 min")
  expect shown(tab, ".clock") == ["10:05"]
}

test "the page fits a phone, a tablet and a laptop" {
  set_time_limit(120s)
  tab = open_tab("/")
  for width in [360, 800, 1280] {
    tab.resize(width, 800)
    expect not tab.overflows_horizontally(css("html"))
  }
}

test "every call is in view at 1280 by 720, even when their small print is long" {
  set_time_limit(120s)
  late: List<Call> = [:set_up(:s7a), :wait(at(15, 58))]
  (calls, has_lunch) = each(
    (List<Call>(), true),
    (late, true),
    (late + [:lunch, :wait(at(19, 28))], true),
    (late, false),
  )

  tab = open_after(calls, has_lunch: has_lunch)
  tab.resize(1280, 720)
  count = tab.count(css(".calls button"))
  expect count == if has_lunch { 8 } else { 7 }
  for place in 1..=count {
    box = tab.bounding_box(css(".calls button:nth-child({place})"))
    expect 0.0 <= box.y and box.y + box.height <= 720.0
  }
}

test "clicking about at random breaks nothing" {
  set_time_limit(120s)
  open_tab("/").run_random_steps(60)
}
