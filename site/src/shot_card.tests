import test_tabs { BrowserTab, css, open_tab }
import ./driver {
  decide, detail, detail_on_card, due, keep_only, open, open_after, shown, start_day,
}
import ./hours { at }

with test_tabs

test "a card has the shot's status, its cast's hours and its takes" {
  tab = open_after([:set_up(:s7a), :roll, :roll])
  open(tab, "7A")
  expect shown(tab, "dialog dd") == [
    "In the can, ★★★ in lamplight",
    "First watch, where it's essential",
    "Turned to window, about 7 min a take",
    "10:15 to 19:30, as the keeper's daughter",
    "10:18, no good, a fluffed line",
    "10:27, ★★★ in lamplight",
  ]
  expect tab.is_disabled("Shoot this next")
  tab.press("escape")
  expect tab.count(css("dialog")) == 0 and shown(tab, ".clock") == ["10:37"]
}

test "she can call for any shot next" {
  tab = open_tab("/")
  tab.click(css(".strip .slate", text: "7A"))
  tab.click("Shoot this next")
  expect tab.count(css("dialog")) == 0 and shown(tab, ".suggested strong") == ["Roll 7A, take 1"]
}

test "the card says what a detour would cost, and it does cost that" {
  tab = open_after([keep_only([:handover, :watch]), :set_up(:s6a), :wait(at(17, 35))])
  open(tab, "7A")
  expect shown(tab, ".what-if")[0].contains("Scenes complete or due: 2 → 1.")
  tab.click("Shoot this next")
  expect due(tab).size == 1
}

test "the card says if a shot would be put off though it was set up, and then it is" {
  set_time_limit(120s)
  tab = open_tab("/")
  open(tab, "6A")
  expect shown(tab, ".what-if")[0]
    == "If you set it up now, the proposal would still put it off until 17:36."
      + " Scenes complete or due: 7 → 7. Shots planned: 25 → 23."
  tab.click("Shoot this next")
  slates = shown(tab, ".strip .slate")
  place = slates.find("6A") else panic("6A isn't in the order")
  expect slates.size == 23 and shown(tab, ".strip:has(.slate) .start")[place] == "17:36"
}

test "a dropped shot can be put back, and its scene comes back with it" {
  tab = open_tab("/")
  decide(tab, "2B", "Drop the shot")
  expect shown(tab, ".lost .verdict") == ["Lost without 2B"]
  open(tab, "2B")
  expect tab.is_disabled("Shoot this next")
  expect detail(tab, "Shoot this next") == "The shot was dropped"
  expect detail(tab, "Put it back") == "Stop leaving 2B out"
  tab.click("Put it back")
  expect shown(tab, ".headline") == ["Put 2B back."] and due(tab).size == 7
}

fn drop_warning(tab: BrowserTab, slate: Str) -> Text? {
  detail_on_card(tab, slate, "Drop the shot")
}

test "dropping a reshoot that its scene needs warns that it costs a scene" {
  set_time_limit(5m)
  tab = start_day(:fair, 32, true)
  while shown(tab, ".clock") != ["12:45"] { tab.click(css(".suggested")) }
  expect tab.count(css(".complete, .on-course")) == 7
  expect detail(tab, "Drop the shot") == "Costs 1 scene"
  expect drop_warning(tab, "2D") == "Costs 1 scene" and drop_warning(tab, "2B") == "Loses scene 2"
  expect drop_warning(tab, "2A") == "No more takes of 2A"
  expect drop_warning(tab, "2C") == "No more takes of 2C"
  tab.click("Drop the shot")
  expect shown(tab, ".headline") == ["Dropped 2D."] and tab.count(css(".complete, .on-course")) == 6
}

test "a shot can't be called after its actor has left" {
  tab = open_after([:wait(at(14, 30))])
  open(tab, "1C")
  expect tab.is_disabled("Shoot this next") and tab.is_visible("Pip finishes at 14:30")
}

test "the card gives a shot's planned time, and the time that it would roll if it were called now" {
  // Only by taking 7A and 7B first is there time to turn round for 7C.
  tab = open_after([keep_only([:watch]), :set_up(:s7a), :wait(at(18, 38))])
  open(tab, "7C")
  expect shown(tab, "dialog dd")[0] == "Planned for 19:18, in lamplight"
  expect shown(tab, ".what-if")[0]
    == "If you set it up now, it should roll at 18:52."
      + " Scenes complete or due: 1 → 1. Shots planned: 3 → 2."
}

test "an open card stops offering its shot once another tab leaves no time before lunch" {
  first = open_after([keep_only([:watch]), :wait(at(15, 40))], has_lunch: true)
  open(first, "7A")
  expect shown(first, ".what-if")[0].starts_with("If you set it up now, it should roll at 16:28.")
  open_tab("/").click("Wait 5 min")
  expect first.is_disabled("Shoot this next") and shown(first, ".what-if") == []
  expect shown(first, "dialog .call small")[0] == "Lunch is due by 16:00"
}
