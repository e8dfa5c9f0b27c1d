import test_tabs { css, open_tab }
import ./driver {
  detail_on_card, follow_to_the_wrap, keep_only, open_after, shown, start_late, wait_until,
}
import ./hours { at }

with test_tabs

test "the report adds up the day, and leaves a lost scene's shots out of the cut" {
  set_time_limit(120s)
  tab = open_after([
    :wait(at(10, 7)),
    :set_up(:s1a),
    :roll,
    :set_up(:s7a),
    :roll,
    :roll,
    :set_up(:s7c),
    :roll,
    :roll,
    keep_only([]),
  ])
  tab.click(css(".suggested"))
  expect shown(tab, ".outcome") == ["6 scenes will need another day."]
  expect shown(tab, ".scores dd") == ["1 of 7", "2 of 30", "6 of 90"]
  expect shown(tab, ".spent dd") == ["26 min", "15 min", "36 min", "7 min"]
  share = tab.bounding_box(css(".shares .spent-on-rigging")).width
    / tab.bounding_box(css(".shares")).width
  expect (share - 36.0 / 84.0).abs() < 0.01
  expect shown(tab, ".report-total") == ["5 takes, wrapped at 11:24"]
  expect shown(tab, "td").filter(text => not text.is_empty())[..6]
    == ["10:11", "1A", "★★★ in sun", "10:37", "7A", "no good, a fluffed line"]

  tab.click("Undo")
  expect tab.is_visible("That's a wrap") and tab.count(css(".outcome")) == 0
}

test "the report lists lunch apart from waiting" {
  set_time_limit(120s)
  tab = open_after(
    [:set_up(:s7a), :wait(at(13, 20)), :lunch, :wait(at(14, 0)), :wrap],
    has_lunch: true,
  )
  expect shown(tab, ".spent dt") == ["Good takes", "Bad takes", "Setting up", "Waiting", "Lunch"]
  expect shown(tab, ".spent dd") == ["0 min", "0 min", "18 min", "3 h 12 min", "30 min"]
}

test "a day with no takes has a report too" {
  tab = open_after([:wrap])
  expect shown(tab, ".scores dd") == ["0 of 7", "0 of 30", "0 of 90"]
  expect tab.is_visible("The camera never rolled.")
}

// README.md gives this day as its example.
test "the first day can be made just by following the proposals" {
  set_time_limit(120s)
  tab = open_tab("/")
  expect shown(tab, ".suggested strong") == ["Set up 1D, Nora at the gate"]
  follow_to_the_wrap(tab)
  expect shown(tab, ".clock, .scores dd") == ["19:05", "7 of 7", "26 of 30", "52 of 90"]
  expect shown(tab, ".outcome") == ["You made the day. Every scene cuts together."]
  expect tab.count(css(".scene.complete")) == 7
}

test "a day that's waited away runs out of daylight and then of time, and has nothing to cut" {
  set_time_limit(10m)
  tab = start_late(:changeable, 2, at(18, 25))
  expect detail_on_card(tab, "1A", "Shoot this next") == "Not enough daylight"
  wait_until(tab, at(19, 10))
  expect detail_on_card(tab, "7B", "Shoot this next") == "Not enough of the day left"
  expect shown(tab, ".suggested strong") == ["That's a wrap"]
  tab.click(css(".suggested"))
  expect shown(tab, ".outcome") == ["The editor has nothing to cut. There's always tomorrow."]
  expect shown(tab, ".spent-on-waiting dd") == ["9 h 10 min"]
}
