import test_tabs { open_tab, wait }
import ./driver { keep_only, open_after, shown }
import ./hours { at }

with test_tabs

test "the day can be run from the keyboard" {
  tab = open_after([keep_only([:watch]), :set_up(:s7a)])
  for (key, headline) in [
    ("t", "7A, take 1: no good, a fluffed line. It ran 2 min over."),
    ("n", "7A, take 2: ★★★ in lamplight. It ran 3 min over."),
    ("m", "Lit and ready for 7B, after 4 min."),
    ("d", "Dropped 7B."),
    ("t", "Dropped 7B."),
    ("w", "The crew stood by for 5 min."),
    ("u", "Dropped 7B."),
  ] {
    tab.press(key)
    expect shown(tab, ".headline") == [headline]
  }
}

test "I goes indoors, and P lets the day run until it's pressed again" {
  set_time_limit(120s)
  tab = open_tab("/")
  tab.press("i")
  expect shown(tab, ".headline") == ["Lit and ready for 7A, after 18 min."]
  tab.press("p")
  expect shown(tab, ".clock, .headline, .run strong")
    == ["10:25", "7A, take 1: ★☆☆ in lamplight.", "Take over"]
  tab.press("p")
  wait(5s)
  expect shown(tab, ".clock, .run strong") == ["10:25", "Let it run"]
}

test "keys make no calls while the help is open" {
  tab = open_after([])
  tab.press("?")
  tab.press("w")
  tab.click("Back to the set")
  expect shown(tab, ".clock") == ["10:00"]
}

test "L breaks for lunch, and the help tells of that, only on a day that has it" {
  has_lunch = each(false, true)
  tab = open_after([keep_only([:watch]), :wait(at(14, 0))], has_lunch: has_lunch)
  tab.press("l")
  expect shown(tab, ".clock") == [if has_lunch { "14:30" } else { "14:00" }]
  tab.press("?")
  expect shown(tab, "dialog")[0].contains("begins from 13:00 to 16:00") == has_lunch
  expect shown(tab, "dialog .keys")[0].contains("Break for lunch") == has_lunch
}
