import test_tabs { css, open_tab }
import ./driver { shown }

with test_tabs

test "the day begins at ten, with nothing to undo" {
  tab = open_tab("/")
  expect shown(tab, ".time > *") == ["10:00", "8 h 30 min to sunset"]
  expect tab.is_disabled("Undo")
}

test "the day survives a reload, and so does Undo" {
  tab = open_tab("/")
  tab.click("Wait 5 min")
  tab.click("Retreat indoors")
  before = tab.screen()
  tab.reload()
  expect tab.screen() == before and shown(tab, ".clock") == ["10:23"]
  tab.click("Undo")
  expect shown(tab, ".clock") == ["10:05"]
}

test "two tabs run the same day, and neither loses the other's call" {
  (first, second) = (open_tab("/"), open_tab("/"))
  first.click("Wait 5 min")
  second.click("Wait 5 min")
  expect shown(first, ".clock") == ["10:10"] and shown(second, ".clock") == ["10:10"]
}

test "a saved day that can't be read gives a fresh one" {
  tab = open_tab("/")
  tab.store(:local, "journal", "[1, 2")
  tab.reload()
  tab.click("Wait 5 min")
  expect shown(tab, ".clock") == ["10:05"]
}

test "the page fits a phone, a tablet and a laptop" {
  tab = open_tab("/")
  for width in [360, 800, 1280] {
    tab.resize(width, 800)
    expect not tab.overflows_horizontally(css("html"))
  }
}

test "clicking about at random breaks nothing" {
  set_time_limit(120s)
  open_tab("/").run_random_steps(60)
}
