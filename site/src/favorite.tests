// Days with a favorite, played on the page from the crew call.
import test_tabs { BrowserTab, css, open_tab }
import ./driver {
  at_risk, decide, detail, due, first_scene, follow_to_the_wrap, keep_only, open, open_after,
  open_saved, shoot, shown, start_day, tile_label, wait_until,
}
import ./fortune { Weather }
import ./hours { at }
import ./script { Shot }

with test_tabs

fn order(tab: BrowserTab) -> List<Text> { shown(tab, ".strip .slate") }

fn drops(tab: BrowserTab) -> List<Text> { shown(tab, ".drops .slate") }

// The strips that have a heart, and then the tiles, which a screen reader has to be told of too.
fn hearts(tab: BrowserTab) -> (List<Text>, List<Text>) {
  heart = "[role='img'][aria-label='favorite']"
  tiles = shown(tab, ".tile:has({heart}) .slate")
  expect shown(tab, ".tile[aria-label$=', favorite'] .slate") == tiles
  (shown(tab, ".strip:has({heart}) .slate"), tiles)
}

test "a shot that was to be dropped is planned once it's the favorite, until another is chosen" {
  set_time_limit(5m)
  tab = start_day(:changeable, 1, true)
  expect drops(tab).has("4A") and hearts(tab) == ([], [])
  decide(tab, "4A", "Make it the favorite")
  expect shown(tab, ".clock, .headline") == ["10:00", "4A is the director's favorite."]
  expect hearts(tab) == (["4A"], ["4A"]) and due(tab).size == 7

  decide(tab, "2E", "Make it the favorite")
  expect hearts(tab) == (["2E"], ["2E"])
  before = tab.screen()
  tab.reload()
  expect tab.screen() == before and hearts(tab) == (["2E"], ["2E"])
  tab.click("Undo")
  expect hearts(tab) == (["4A"], ["4A"])
  decide(tab, "4A", "Clear the favorite")
  expect shown(tab, ".clock, .headline") == ["10:00", "There's no favorite now."]
  expect hearts(tab) == ([], [])
}

fn favorite_buttons(tab: BrowserTab, slate: Str) -> List<Text> {
  open(tab, slate)
  titles = shown(tab, "dialog .call strong").filter(title => title.contains("favorite"))
  tab.click("Close")
  titles
}

test "only an optional shot's card offers the favorite, and only until the wrap" {
  set_time_limit(5m)
  tab = start_day(:fair, 1, true)
  decide(tab, "4A", "Make it the favorite")
  expect favorite_buttons(tab, "4B") == []
  expect favorite_buttons(tab, "4A") == ["Clear the favorite"]
  expect favorite_buttons(tab, "4C") == ["Make it the favorite"]
  follow_to_the_wrap(tab)
  for shot in Shot.all { expect favorite_buttons(tab, shot.slate()) == [] }
}

test "the favorite is planned even when hardly any order has room for it" {
  set_time_limit(10m)
  tab = start_day(:fair, 1, true)
  wait_until(tab, at(11, 50))
  decide(tab, "4A", "Make it the favorite")
  expect order(tab).has("4A") and due(tab).size == 7
}

test "a little later no order has room, so the favorite keeps its heart and gives way" {
  set_time_limit(10m)
  tab = start_day(:fair, 1, true)
  wait_until(tab, at(11, 55))
  decide(tab, "4A", "Make it the favorite")
  expect due(tab).size == 7 and drops(tab).has("4A") and hearts(tab) == ([], ["4A"])
}

// Each strip's time, shot and light, with lunch among them, and then the shots that would be
// dropped.
fn board(tab: BrowserTab) -> List<Text> {
  shown(tab, ".strip .start, .strip .slate, .strip small, .drops .slate")
}

test "choosing a favorite and clearing it straight away leaves the board as it was" {
  set_time_limit(5m)
  tab = start_day(:fair, 1, true)
  first = board(tab)
  decide(tab, "4A", "Make it the favorite")
  expect order(tab).has("4A") and board(tab) != first
  decide(tab, "4A", "Clear the favorite")
  expect board(tab) == first
}

test "the favorite leaves the order while it's dropped or its scene is lost, and keeps its heart" {
  set_time_limit(5m)
  tab = start_day(:fair, 1, true)
  decide(tab, "2E", "Make it the favorite")
  decide(tab, "2A", "Drop the shot")
  expect shown(tab, ".lost h3") == ["2 The kite"] and hearts(tab) == ([], ["2E"])
  expect not order(tab).has("2E") and not drops(tab).has("2E")
  decide(tab, "2A", "Put it back")
  expect order(tab).has("2E")
  decide(tab, "2E", "Drop the shot")
  expect not order(tab).has("2E") and hearts(tab) == ([], ["2E"])
  decide(tab, "2E", "Put it back")
  expect hearts(tab) == (["2E"], ["2E"])
}

fn due_and_at_risk(tab: BrowserTab) -> (List<Text>, List<Text>) { (due(tab), at_risk(tab)) }

test "choosing a favorite that's in the can doesn't give up its scene for another" {
  set_time_limit(5m)
  (weather, number, time) =
    each((Weather.changeable, 4, at(12, 14)), (Weather.restless, 1, at(12, 4)))
  tab = start_day(weather, number, true)
  shoot(tab, "2C")
  wait_until(tab, time)
  scenes = due_and_at_risk(tab)
  expect scenes == (["1", "2", "4", "5", "6", "7"], ["3"])
  decide(tab, "2C", "Make it the favorite")
  expect due_and_at_risk(tab) == scenes
  decide(tab, "2C", "Clear the favorite")
  expect due_and_at_risk(tab) == scenes
}

test "with two scenes at risk, choosing or replacing the favorite leaves the same two" {
  set_time_limit(5m)
  tab = open_tab("/")
  shoot(tab, "1A")
  wait_until(tab, at(13, 23))
  scenes = due_and_at_risk(tab)
  expect scenes == (["1", "4", "5", "6", "7"], ["2", "3"])
  for slate in ["1A", "2C", "1A"] {
    decide(tab, slate, "Make it the favorite")
    expect due_and_at_risk(tab) == scenes
  }

  tab.reload()
  expect due_and_at_risk(tab) == scenes
}

// Makes 7B the favorite on fair day 1, and gets it in the can.
fn start_with_7b() -> BrowserTab {
  tab = start_day(:fair, 1, true)
  decide(tab, "7B", "Make it the favorite")
  shoot(tab, "7B")
  tab
}

test "a favorite that's in the can isn't planned again, and the report says it's in the cut" {
  set_time_limit(5m)
  tab = start_with_7b()
  shoot(tab, "7A")
  shoot(tab, "7C", takes: 2)
  expect shown(tab, ".clock") == ["11:07"] and shown(tab, ".complete h3") == ["7 First watch"]
  expect not order(tab).has("7B") and hearts(tab) == ([], ["7B"])
  follow_to_the_wrap(tab)
  expect shown(tab, ".favorite") == ["The director's favorite, 7B, is in the cut."]
}

test "the favorite is planned in the light that its scene isn't cut in, if it's complete in both" {
  set_time_limit(5m)
  tab = start_day(:changeable, 1, false)
  shoot(tab, "1D", from: at(10, 14))
  shoot(tab, "1B", from: at(10, 49), takes: 2)
  shoot(tab, "1C")
  wait_until(tab, at(11, 21))
  for slate in ["1B", "1C", "1D"] { shoot(tab, slate) }
  in_sun = first_scene(tab)
  expect in_sun[0] == "✓ Cuts together in sun" and in_sun[1..].join("").char_count() == 7

  wait_until(tab, at(16, 46))
  decide(tab, "1A", "Make it the favorite")
  expect shown(tab, ".strip.light-cloud .slate") == ["1A"] and first_scene(tab) == in_sun
  tab.reload()
  expect shown(tab, ".strip.light-cloud .slate") == ["1A"] and first_scene(tab) == in_sun
  shoot(tab, "1A")
  expect first_scene(tab)[0] == "✓ Cuts together in cloud"
  follow_to_the_wrap(tab)
  expect shown(tab, ".favorite") == ["The director's favorite, 1A, is in the cut."]
}

test "another optional shot that's in the cut is a reshoot if the favorite needs the other light" {
  set_time_limit(120s)

  // Scene 4 is covered in sun, and then in cloud with 4C as well. The cloud clears at 16:12.
  tab = open_after([
    keep_only([:notice]),
    :set_up(:s4e),
    :wait(at(13, 48)),
    :roll,
    :roll,
    :set_up(:s4d),
    :roll,
    :roll,
    :set_up(:s4b),
    :roll,
    :wait(at(15, 3)),
    :roll,
    :set_up(:s4c),
    :roll,
    :roll,
    :set_up(:s4d),
    :roll,
    :set_up(:s4e),
    :roll,
    :wait(at(16, 12)),
  ])
  expect order(tab) == [] and drops(tab) == ["4A"]
  decide(tab, "4A", "Make it the favorite")
  expect shown(tab, ".strip.light-sun .slate") == ["4A", "4C"]
  expect shown(tab, ".strip .flag") == ["reshoot"]
  expect shown(tab, ".complete .verdict") == ["✓ Cuts together in cloud"]
  expect tile_label(tab, "4C") == "4C: In the can, ★★★ in cloud"
}

test "a favorite whose scene is lost isn't in the cut, and a new day has no favorite" {
  set_time_limit(5m)
  tab = start_with_7b()
  decide(tab, "7A", "Drop the shot")
  follow_to_the_wrap(tab)
  expect shown(tab, ".favorite") == ["The director's favorite, 7B, isn't in the cut."]
  tab.click("New day")
  tab.click("Call the crew")
  expect shown(tab, ".clock") == ["10:00"] and hearts(tab) == ([], [])
}

test "the report says nothing of a favorite that was cleared" {
  set_time_limit(120s)
  tab = open_after([:make_favorite(:s4a), :clear_favorite, :wrap])
  expect tab.count(css(".outcome")) == 1 and shown(tab, ".favorite") == []
}

test "Help mentions the favorite" {
  tab = open_tab("/")
  tab.click("Help")
  expect tab.is_visible("Fight for the director's favorite.")
}

test "the card and Help say that a favorite is a gamble" {
  set_time_limit(120s)
  tab = start_day(:changeable, 2, true)
  open(tab, "4A")
  expect detail(tab, "Make it the favorite") == "Optional shots and spare time give way to it"
  tab.click("Close")
  tab.click("Help")
  expect tab.has_text(css("dialog"), "A favorite leaves less time to spare, which can cost a scene")
  expect tab.has_text(css("dialog"), "a scene is more easily lost when takes go wrong")
}

test "a day without lunch can have a favorite too" {
  set_time_limit(5m)
  tab = start_day(:fair, 1, false)
  expect drops(tab).has("4A")
  decide(tab, "4A", "Make it the favorite")
  expect order(tab).has("4A") and due(tab).size == 7
}

// This is what the page saved after two suggested calls, before there were favorites.
const old_journal = `{"fortune":{"weather":"fair","seed":1},"has_lunch":true,"entries":[`
  + `{"call":{"set_up":"s4c"},"draft":{"order":["s4c","s1a","s1d","s2d","s1c","s1b","s2a","s4d",`
  + `"s2b","s3b","s3a","s5c","s4b","s4e","s5a","s3d","s4a","s7c","s7a","s6b","s2e","s2c","s6a",`
  + `"s6c","s6d","s6e","s5d","s5b","s3c","s7b"],"in_cloud":[],"lunch_before":"s7a"}},`
  + `{"call":"roll","draft":{"order":["s4c","s1a","s1d","s2d","s1c","s1b","s2a","s4d",`
  + `"s2b","s3b","s3a","s5c","s4b","s4e","s5a","s3d","s7c","s7a","s6b","s6a","s2c","s2e","s6d",`
  + `"s6e","s5d","s4a","s6c","s5b","s3c","s7b"],"in_cloud":[],"lunch_before":"s7a"}}]}`

test "a day that was saved before there were favorites opens as it was" {
  set_time_limit(120s)
  tab = open_saved(old_journal)
  expect shown(tab, ".clock, .headline")
    == ["10:08", "4C, take 1: no good, a gull stole the scene."]
  expect hearts(tab) == ([], [])
  expect order(tab).join(" ")
    == "4C 1D 1B 1C 2D 2A 2B 4D 3B 3A 5C 4E 4B 2E 5A 3D 7C 5D 6B 6A 6D 7A 7B 3C 5B"
}
