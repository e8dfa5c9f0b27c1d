import test_tabs
import ./driver { due, open_after, shown }

with test_tabs

test "a new day replaces the old one, in the weather that was chosen" {
  tab = open_after([:set_up(:s1a), :roll])
  tab.click("New day")
  tab.type("Weather", "Restless")
  tab.type("Day number", "77")
  tab.click("Call the crew")
  expect shown(tab, "hgroup p") == ["The Last Keeper · Day 77 · Restless"]
  expect shown(tab, ".clock") == ["10:00"] and tab.is_disabled("Undo")
}

test "a day needs a number, and canceling leaves the old day alone" {
  tab = open_after([:set_up(:s1a)])
  tab.click("New day")
  tab.type("Day number", "soon")
  expect tab.is_disabled("Call the crew")
  tab.click("Shuffle")
  expect not tab.is_disabled("Call the crew")
  tab.click("Cancel")
  expect shown(tab, ".clock") == ["10:04"]
}

test "any day number can be played, and survives a reload" {
  set_time_limit(120s)
  tab = open_after([])
  for number in ["0", "-1", "9007199254740993", "9223372036854775807", "-9223372036854775808"] {
    tab.click("New day")
    tab.type("Day number", number)
    tab.click("Call the crew")
    tab.reload()
    expect shown(tab, "hgroup p") == ["The Last Keeper · Day {number} · Changeable"]
    expect due(tab).size == 7
  }
}

test "the lunch break starts as the current day has it" {
  tab = open_after([])
  for has_lunch in [false, true, false] {
    expect tab.is_visible("Break for lunch") == has_lunch
    tab.click("New day")
    expect tab.is_checked("Lunch break") == has_lunch
    tab.click("Lunch break")
    tab.click("Call the crew")
  }
}
