import test_tabs
import ./driver { keep_only, open_after, shown }

with test_tabs

test "the day can be run from the keyboard" {
  tab = open_after([keep_only([:watch]), :set_up(:s7a)])
  for (key, headline) in [
    ("t", "7A, take 1: no good, a fluffed line. It ran 2 min over."),
    ("n", "7A, take 2: ★★★ in lamplight. It ran 3 min over."),
    ("m", "Lit and ready for 7B, after 4 min."),
    ("d", "Dropped 7B."),
    ("t", "Dropped 7B."),
    ("w", "The crew stood by for 5 min."),
    ("u", "Dropped 7B."),
  ] {
    tab.press(key)
    expect shown(tab, ".headline") == [headline]
  }
}

test "keys make no calls while the help is open" {
  tab = open_after([])
  tab.press("?")
  tab.press("w")
  tab.click("Back to the set")
  expect shown(tab, ".clock") == ["10:00"]
}
