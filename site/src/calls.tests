import test_tabs { css, open_tab, wait }
import ./driver { detail, due, keep_only, open_after, shoot, shown, start_day, wait_until }
import ./hours { at }

with test_tabs

test "a spoiled take is followed by another" {
  tab = open_after([:set_up(:s4c)])
  expect shown(tab, ".suggested strong") == ["Roll 4C, take 1"]
  tab.click("First take")
  expect shown(tab, ".headline") == ["4C, take 1: no good, a gull stole the scene."]
  tab.click("Another take")
  expect shown(tab, ".headline") == ["4C, take 2: ★★★ in sun."]
  expect shown(tab, ".clock") == ["10:12"]
}

test "a cloud spoils a take, and the news follows the sky until the golden hour" {
  set_time_limit(10m)
  tab = start_day(:changeable, 2, false)
  shoot(tab, "1A", from: at(10, 39))
  expect shown(tab, ".clock, .headline")
    == ["10:47", "1A, take 1: no good, the light changed mid-take. It ran 4 min over."]
  expect shown(tab, ".bulletin").has("Cloud has come over")
  wait_until(tab, at(11, 27))
  expect shown(tab, ".bulletin").has("The sun is out")
  wait_until(tab, at(17, 22))
  expect shown(tab, ".bulletin").has("The golden hour has begun")
}

test "a take may run until its actor's finishing time, and is cut short if it needs longer" {
  set_time_limit(10m)
  (number, headline) = each(
    (1, "1C, take 1: no good, it was cut short at finishing time. It ran 1 min over."),
    (2, "1C, take 1: ★★☆ in sun. It ran 1 min over."),
  )

  tab = start_day(:changeable, number, false)
  shoot(tab, "1C", from: at(14, 24))
  expect shown(tab, ".clock, .headline") == ["14:30", headline]
  expect shown(tab, ".bulletin").has("Pip has left")
}

test "she can't roll on an actor who is in makeup, and is told to hold" {
  tab = open_after([keep_only([:kite]), :drop([:s2c, :s2e]), :set_up(:s2a), :wait(at(11, 35))])
  expect tab.is_disabled("First take") and tab.is_visible("Elias is in makeup")
  expect shown(tab, ".suggested strong") == ["Hold for Elias's makeup"]
  expect shown(tab, ".suggested small") == ["Expected at 11:40, in 5 min"]
  tab.click(css(".suggested"))
  expect shown(tab, ".bulletin").has("Elias is out of makeup") and not tab.is_disabled("First take")
}

test "retreating indoors costs a move, and the proposal goes along with it" {
  tab = open_tab("/")
  tab.click("Retreat indoors")
  expect shown(tab, ".clock") == ["10:18"]
  expect shown(tab, ".suggested small")[0].ends_with("in lamplight")
  tab.click("Go back outside")
  expect shown(tab, ".clock") == ["10:36"]
}

test "moving on turns the camera round for the next shot, until there's none" {
  tab = open_after([keep_only([:watch]), :drop([:s7b]), :set_up(:s7a)])
  expect tab.is_visible("7C, ready in 14 min") and tab.is_disabled("Go back outside")
  tab.click("Move on")
  expect shown(tab, ".headline") == ["Lit and ready for 7C, after 14 min."]
}

test "dropping an essential shot warns that its scene goes with it" {
  tab = open_after([:set_up(:s1d)])
  expect tab.is_visible("Loses scene 1")
  tab.click("Drop the shot")
  expect shown(tab, ".bulletin") == ["Scene 1 is lost", "There's a new order"]
  expect tab.is_disabled("Drop the shot")
}

test "the day runs by itself until she does anything at all" {
  set_time_limit(120s)
  for target in ["Take over", "Wait 5 min", "Undo", "New day", css(".tile[aria-label^='7C']")] {
    tab = open_after([keep_only([:watch]), :set_up(:s7a)])
    tab.click("Let it run")
    wait(1.5s)
    expect shown(tab, ".headline") == ["7A, take 2: ★★★ in lamplight. It ran 3 min over."]
    tab.click(target)
    stopped_at = shown(tab, ".clock")
    wait(5s)
    expect shown(tab, ".clock") == stopped_at and stopped_at.size == 1
    tab.close()
  }
}

test "a day that runs by itself wraps, and can be undone afterward" {
  set_time_limit(120s)
  tab = open_after([keep_only([:watch]), :set_up(:s7a)])
  tab.click("Let it run")
  wait(15s)
  expect shown(tab, ".scores dd") == ["1 of 7", "3 of 30", "8 of 90"]
  tab.click("Undo")
  wait(5s)
  expect tab.is_visible("Let it run")
}

test "the day isn't wrapped early for the sake of a scene that has no room" {
  // 1D has to match 1B and 1C in cloud, and the last of that cleared at 16:12. 7B is still to do.
  tab = open_after([
    keep_only([:arrival, :watch]), :set_up(:s1c), :wait(at(10, 41)), :roll, :set_up(:s1b), :roll,
    :roll, :set_up(:s7a), :roll, :roll, :set_up(:s7c), :roll, :roll, :wait(at(16, 15)),
  ])
  expect shown(tab, ".at-risk .verdict") == ["At risk: no room for 1D"]
  expect shown(tab, ".suggested strong") == ["Give up scene 1"]
  tab.click(css(".suggested"))
  expect shown(tab, ".suggested strong") == ["Set up 7B, A new page"]
}

test "lunch can't be called before 13:00, and says when it would end" {
  tab = open_after([keep_only([:watch]), :wait(at(12, 55))], has_lunch: true)
  expect tab.is_disabled("Break for lunch") and detail(tab, "Break for lunch") == "Not before 13:00"
  tab.press("l")
  tab.click("Wait 5 min")
  expect detail(tab, "Break for lunch") == "Until 13:30"
  tab.click("Break for lunch")
  expect shown(tab, ".headline") == ["The crew broke for lunch, and is back at 13:30."]
  expect tab.is_disabled("Break for lunch")
    and detail(tab, "Break for lunch") == "Lunch was at 13:00"
}

test "the button counts the scenes that lunch would cost" {
  // Pip leaves at 14:30. Before then there's time for scenes 1 and 3, but after lunch for only one.
  tab = open_after(
    [keep_only([:arrival, :soup]), :set_up(:s3a), :wait(at(13, 10))],
    has_lunch: true,
  )
  expect due(tab).size == 2 and detail(tab, "Break for lunch") == "Costs 1 scene"
}

test "a day that runs by itself holds for lunch, calls it, and goes on" {
  set_time_limit(120s)
  tab = open_after([keep_only([:handover]), :drop([:s6c, :s6e]), :set_up(:s6a)], has_lunch: true)
  expect shown(tab, ".suggested strong, .suggested small")
    == ["Hold for lunch", "Expected at 13:00, in 2 h 46 min"]
  tab.click("Let it run")
  expect shown(tab, ".suggested strong, .suggested small")
    == ["Call lunch", "30 min, back at 13:30"]
  wait(1.5s)
  expect detail(tab, "Break for lunch") == "Lunch was at 13:00"
  expect shown(tab, ".suggested strong") == ["Hold for golden light"]
}
