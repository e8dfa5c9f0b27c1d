import test_tabs { css, open_tab }
import ./day { Call }
import ./driver { keep_only, open_after, shown }
import ./hours { at }

with test_tabs

test "the strips give each shot's time, and the relight between them" {
  tab = open_after([keep_only([:watch]), :set_up(:s7a)])
  expect shown(tab, ".strip .slate") == ["7A", "7B", "7C"]
  expect shown(tab, ".strip .start") == ["10:18", "10:36", "10:58"]
  expect shown(tab, ".strip small")[..2]
    == ["Nora · lamplight · essential", "No cast · lamplight · optional"]
  expect shown(tab, ".gap span") == ["Turn round and relight, 14 min"]
  expect shown(tab, ".order-total") == ["3 shots, done by 11:10"]
  expect shown(tab, ".drops, .flag").is_empty()
}

test "a wait for the light is shown with its length" {
  tab = open_after([keep_only([:handover]), :drop([:s6e]), :set_up(:s6a), :wait(at(17, 12))])
  expect shown(tab, ".gap span")[0] == "Hold 8 min for golden light"
}

test "as the sun sinks, the optional shots go first, and only then an essential one" {
  // The three essential shots need 56 minutes, and the sun sets at 18:30. 7B can wait for dark.
  tab = open_after([
    keep_only([:handover, :watch]), :set_up(:s7a), :roll, :roll, :set_up(:s7c), :roll, :roll,
    :set_up(:s6a), :wait(at(17, 35)),
  ])
  expect shown(tab, ".drops .slate") == ["6C", "6E"] and shown(tab, ".flag") == ["tight"]

  for _ in 0..2 { tab.click("Wait 5 min") }
  expect shown(tab, ".drops .optional") == ["6C", "6E", "7B"]
  expect tab.count(css(".drops .essential")) == 1 and tab.count(css(".strip.optional")) == 0
  expect shown(tab, ".tone-bad") == ["Scene 6 is at risk"]

  tab.click("Give up scene 6")
  expect shown(tab, ".tone-bad") == ["Scene 6 is lost"]
  expect shown(tab, ".strip .slate") == ["7B"] and tab.count(css(".drops")) == 0
}

test "a shot that she calls out of turn is marked as having moved up" {
  tab = open_after([keep_only([:arrival, :watch]), :drop([:s7b]), :set_up(:s1a)])
  before = shown(tab, ".strip .slate")
  tab.click("Retreat indoors")
  place = before.find(shown(tab, ".strip .slate")[0]) else panic("the shot wasn't planned")
  expect shown(tab, ".strips li:first-child .gain") == ["↑{place}"]
}

test "a shot in the wrong light comes back as a reshoot" {
  // 1D is shot in sun, and then 1B and 1C in the cloud that comes at 10:41. That clears before
  // the camera could turn round for 1D, so the scene goes back to the sun.
  tab = open_after([
    keep_only([:arrival]), :set_up(:s1d), :wait(at(10, 15)), :roll,
    :set_up(:s1c), :wait(at(10, 41)), :roll, :set_up(:s1b), :roll, :roll,
  ])
  expect shown(tab, ".strip.essential .slate").sorted() == ["1B", "1C"]
  expect shown(tab, ".strip.essential .flag") == ["reshoot", "reshoot"]
}

test "an empty board says so" {
  tab = open_after([keep_only([])])
  expect tab.is_visible("There's nothing left to shoot.") and tab.is_visible("That's a wrap")
}

test "the morning's order doesn't call an actor whose makeup will still be going on" {
  // Voss is due at 13:00, but is really in the chair until 13:15.
  tab = open_after([keep_only([:logbook]), :drop([:s5b, :s5d]), :set_up(:s5a)])
  expect shown(tab, ".strip .start")[0] == "13:15"
}

test "a shot that wasn't on the board hasn't moved up it" {
  tab = open_tab("/")
  var arrivals = 0
  for _ in 0..6 {
    before = shown(tab, ".strip .slate")
    tab.press("n")
    for i, slate in shown(tab, ".strip .slate") {
      if before.has(slate) { continue }
      arrivals += 1
      expect shown(tab, ".strips li:nth-child({i + 1} of :has(.slate)) .gain") == []
    }
  }

  expect arrivals > 0
}

test "a scene that's forced into another light is announced" {
  // 1B and 1C are in the can in cloud, and are to be shot again in sun to match 1D.
  tab = open_after([
    keep_only([:arrival]), :set_up(:s1d), :wait(at(10, 15)), :roll,
    :set_up(:s1c), :wait(at(10, 41)), :roll, :set_up(:s1b), :roll, :roll,
  ])
  expect shown(tab, ".on-course .verdict")[0].ends_with("in sun")
  tab.click("Drop the shot")
  expect shown(tab, ".on-course .verdict")[0].ends_with("in cloud")
  expect shown(tab, ".bulletin").has("Scene 1 switches to cloud")
}

test "lunch has a strip, with the changeover and each hold on its own side" {
  // The camera has to come out of the kitchen for scene 6, which then waits for 17:20.
  calls: List<Call> = [:set_up(:s7a), keep_only([:handover]), :wait(at(12, 40))]
  tab = open_after(calls, has_lunch: true)
  expect shown(tab, ".gap span, .lunch .start, .lunch strong")[..5] == [
    "Move outside, 18 min",
    "Hold 2 min for lunch",
    "13:00",
    "Lunch",
    "Hold 3 h 50 min for golden light",
  ]

  for _ in 0..4 { tab.click("Wait 5 min") }
  expect shown(tab, ".gap span, .lunch .start, .lunch strong")[..4]
    == ["13:00", "Lunch", "Move outside, 18 min", "Hold 3 h 32 min for golden light"]
  tab.click("Break for lunch")
  expect tab.count(css(".strip.lunch")) == 0
}
