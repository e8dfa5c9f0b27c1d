import test_tabs { css, open_tab }
import ./driver { keep_only, open_after, shown }
import ./hours { at }

with test_tabs

test "the report adds up the day, and leaves a lost scene's shots out of the cut" {
  set_time_limit(120s)
  tab = open_after([
    :wait(at(10, 7)),
    :set_up(:s1a),
    :roll,
    :set_up(:s7a),
    :roll,
    :roll,
    :set_up(:s7c),
    :roll,
    :roll,
    keep_only([]),
  ])
  tab.click(css(".suggested"))
  expect shown(tab, ".outcome") == ["6 scenes will need another day."]
  expect shown(tab, ".scores dd") == ["1 of 7", "2 of 30", "6 of 90"]
  expect shown(tab, ".spent dd") == ["26 min", "15 min", "36 min", "7 min"]
  share = tab.bounding_box(css(".shares .spent-on-rigging")).width
    / tab.bounding_box(css(".shares")).width
  expect (share - 36.0 / 84.0).abs() < 0.01
  expect shown(tab, ".report-total") == ["5 takes, wrapped at 11:24"]
  expect shown(tab, "td").filter(text => not text.is_empty())[..6]
    == ["10:11", "1A", "★★★ in sun", "10:37", "7A", "no good, a fluffed line"]

  tab.click("Undo")
  expect tab.is_visible("That's a wrap") and tab.count(css(".outcome")) == 0
}

test "the report lists lunch apart from waiting" {
  set_time_limit(120s)
  tab = open_after(
    [:set_up(:s7a), :wait(at(13, 20)), :lunch, :wait(at(14, 0)), :wrap],
    has_lunch: true,
  )
  expect shown(tab, ".spent dt") == ["Good takes", "Bad takes", "Setting up", "Waiting", "Lunch"]
  expect shown(tab, ".spent dd") == ["0 min", "0 min", "18 min", "3 h 12 min", "30 min"]
}

test "a day with no takes has a report too" {
  tab = open_after([:wrap])
  expect shown(tab, ".scores dd") == ["0 of 7", "0 of 30", "0 of 90"]
  expect tab.is_visible("The camera never rolled.")
}

test "the first day can be made just by following the proposals" {
  set_time_limit(120s)
  tab = open_tab("/")
  while tab.count(css(".suggested")) == 1 { tab.click(css(".suggested")) }
  expect shown(tab, ".outcome") == ["You made the day. Every scene cuts together."]
  expect tab.count(css(".scene.complete")) == 7
}
