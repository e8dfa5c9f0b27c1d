import test_tabs { BrowserTab, css, open_tab }
import ./driver {
  at_risk, decide, due, first_scene, keep_only, open_after, shoot, shown, start_day, start_late,
  tile_label, wait_until,
}
import ./fortune { Weather }
import ./hours { at }

with test_tabs

fn verdict(tab: BrowserTab, scene: Scene) -> Text { shown(tab, ".verdict")[scene.number - 1] }

test "in the morning nothing is complete, and every scene is due" {
  tab = open_tab("/")
  expect shown(tab, ".edit-total") == ["0 of 7 scenes complete"]
  expect due(tab).size == 7 and tab.count(css(".tile")) == 30
}

test "a scene becomes complete with the good take of its last essential shot" {
  tab = open_after([keep_only([:watch]), :set_up(:s7a), :roll, :roll, :set_up(:s7c), :roll])
  expect verdict(tab, :watch) == "Due by 11:09, in lamplight"
  tab.click("Another take")
  expect verdict(tab, :watch) == "✓ Cuts together in lamplight"
  expect shown(tab, ".edit-total") == ["1 of 7 scenes complete"]
  expect shown(tab, ".bulletin") == ["Scene 7 cuts together"]
  expect shown(tab, ".mark") == ["★★★", "★★★"]
}

test "every essential shot isn't enough until their light matches" {
  // 1B and 1C are shot in cloud, which clears at 11:24.
  tab = open_after([
    keep_only([:arrival]), :set_up(:s1c), :wait(at(10, 41)), :roll, :set_up(:s1b), :roll, :roll,
    :set_up(:s1d), :wait(at(11, 24)), :roll, :wait(at(15, 5)),
  ])
  expect shown(tab, ".edit-total") == ["0 of 7 scenes complete"]
  expect verdict(tab, :arrival) == "Due by 15:17, in cloud"
  expect shown(tab, ".mark") == ["★", "★★", "sun"]
  expect tab.attribute(css(".mismatched"), "aria-label")
    == "1D: Shot in sun, but the scene is in cloud"
  expect tab.count(css(".tile .lit-by-cloud")) == 2
    and tab.count(css(".mismatched .lit-by-sun")) == 1
}

// Covers scene 1 with 8 stars in cloud, and then with 5 in sun.
fn cover_twice() -> BrowserTab {
  tab = start_day(:changeable, 20, false)
  shoot(tab, "1D", from: at(11, 24))
  shoot(tab, "1B", takes: 2)
  shoot(tab, "1C")
  expect first_scene(tab) == ["✓ Cuts together in cloud", "★★★", "★★", "★★★"]
  wait_until(tab, at(12, 25))
  tab.click("Another take")
  expect shown(tab, ".headline")[0].starts_with("1C, take 2: ★☆☆ in sun.")
  for slate in ["1B", "1D"] {
    shoot(tab, slate)
    expect shown(tab, ".headline")[0].contains(": ★★☆ in sun.")
  }

  expect shown(tab, ".clock") == ["13:02"]
  tab
}

test "worse takes don't replace a better cut, but as many stars with more shots do" {
  set_time_limit(5m)
  tab = cover_twice()
  expect first_scene(tab) == ["✓ Cuts together in cloud", "★★★", "★★", "★★★"]
  expect tab.count(css(".scene:first-child .tile .lit-by-cloud")) == 3
  shoot(tab, "1A", from: at(14, 31))
  expect first_scene(tab) == ["✓ Cuts together in sun", "★★★", "★★", "★", "★★"]
}

test "more shots don't replace a cut that has more stars, unless one is the favorite" {
  set_time_limit(5m)
  tab = cover_twice()
  shoot(tab, "1C", takes: 2)
  shoot(tab, "1A", from: at(14, 32))
  in_cloud = first_scene(tab)
  expect in_cloud == ["✓ Cuts together in cloud", "sun", "★★★", "★★★", "★★★"]
  decide(tab, "1A", "Make it the favorite")
  expect first_scene(tab) == ["✓ Cuts together in sun", "★★★", "★★", "★", "★★"]
  decide(tab, "1A", "Clear the favorite")
  expect first_scene(tab) == in_cloud
}

test "the sunset scene goes from at risk to lost" {
  tab = open_after([keep_only([:handover]), :set_up(:s6d), :wait(at(18, 0)), :roll])
  expect verdict(tab, :handover).starts_with("At risk: no room for 6")
  expect verdict(tab, :handover)
    == "At risk: no room for {shown(tab, ".drops .essential").join(" and ")}"
  tab.click("Wait 5 min")
  expect verdict(tab, :handover) == "Lost without 6A and 6B"
}

test "no scene is at risk while some order has room for them all" {
  tab = open_after([:wait(at(11, 30))])
  expect shown(tab, ".at-risk .verdict") == []
  expect due(tab).size == 7
}

test "after a late start, no more scenes are at risk than the day demands" {
  set_time_limit(300s)
  (weather, number, time, due_count) = each(
    (Weather.restless, 32, at(13, 45), 5),
    (Weather.changeable, 4, at(12, 45), 6),
    (Weather.fair, 1, at(12, 45), 6),
    (Weather.changeable, 2, at(11, 30), 7),
  )

  tab = start_late(weather, number, time)
  expect due(tab).size == due_count and at_risk(tab).size == 7 - due_count
}

test "if one scene has to give way, she's offered just that one, even after Undo or a reload" {
  set_time_limit(300s)
  tab = start_late(:fair, 24, at(12, 45))
  expect due(tab).size == 6 and at_risk(tab).size == 1
  expect shown(tab, ".drops .optional")
    == ["1A", "2C", "2E", "3C", "4A", "4C", "5B", "5D", "6C", "6E", "7B"]
  expect shown(tab, "button").count(label => label.starts_with("Give up scene")) == 1

  decide(tab, "2A", "Drop the shot")
  expect verdict(tab, :kite) == "Lost without 2A"
  expect due(tab).size == 6 and at_risk(tab).size == 0
  tab.click("Undo")
  expect due(tab).size == 6 and at_risk(tab).size == 1
  tab.reload()
  expect due(tab).size == 6 and at_risk(tab).size == 1
}

test "a good take in a light that the script doesn't allow is shown as one that doesn't match" {
  early = open_after([keep_only([:handover]), :set_up(:s6a), :wait(at(12, 0)), :roll])
  expect shown(early, ".headline")[0].starts_with("6A, take 1: ★☆☆ in sun.")
  expect tile_label(early, "6A") == "6A: Shot in sun, but the scene is in golden light"
  expect shown(early, ".strip .flag").has("reshoot")
  early.close()

  late = open_after([:set_up(:s1a), :wait(at(17, 25)), :roll])
  expect tile_label(late, "1A") == "1A: Shot in golden light, but its scene is lost"
}
