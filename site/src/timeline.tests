import test_tabs { BrowserTab, becomes_true, css, role, wait }
import ./day { Call }
import ./driver { keep_only, open_after }
import ./hours { at }
import ./script { Scene }

with test_tabs

fn has_bar(tab: BrowserTab, label: Str) -> Bool { tab.count(role(:img, label)) == 1 }

test "the sky shows the forecast, which homes in on the real cloud" {
  set_time_limit(120s)
  expect has_bar(open_after([]), "Outside: cloud, 10:44 to 11:31")
  expect has_bar(open_after([:wait(at(11, 30))]), "Outside: cloud, 10:41 to 11:24")
}

test "an actor's lane has their real makeup time from the crew call" {
  tab = open_after([])
  expect has_bar(tab, "Voss is in makeup, 10:00 to 13:15")
  expect has_bar(tab, "Voss can work, 13:15 to 16:45")
}

test "the camera's lane has what was done and what's proposed" {
  tab = open_after([keep_only([:watch]), :set_up(:s7a), :roll, :roll])
  expect has_bar(tab, "Move indoors, 10:00 to 10:18")
  expect has_bar(tab, "7A: no good, a fluffed line, 10:18 to 10:27")
  expect has_bar(tab, "7A: ★★★ in lamplight, 10:27 to 10:37")
  expect has_bar(tab, "Nora in 7A, 10:27 to 10:37") and tab.count(css(".worked")) == 2
  expect tab.count(css(".shot.light-lamp")) == 3 and tab.count(css(".shot.optional")) == 1
  expect has_bar(tab, "7B: A new page, 10:41 to 10:49")
  expect has_bar(tab, "Nora in 7C, 11:03 to 11:15") and tab.count(css(".called")) == 1
}

test "bars and the present moment are drawn to scale" {
  set_time_limit(120s)
  tab = open_after([:wait(at(17, 20))])
  (lane, golden) = (tab.bounding_box(css(".lane.sky")), tab.bounding_box(css(".sky-golden")))
  minute = lane.width / 570.0
  expect (golden.x - lane.x - 440.0 * minute).abs() < 1.0
  expect (golden.width - 70.0 * minute).abs() < 1.0
  past = tab.bounding_box(css(".past div"))
  expect (past.x + past.width - golden.x).abs() < 1.0
}

test "the forecast's times can be read with the keyboard alone" {
  tab = open_after([])
  tab.focus("Help")
  for key in ["tab", "right", "right"] { tab.press(key) }
  wait(1s)
  expect tab.texts(role(:tooltip)) == ["Outside: cloud, 10:44 to 11:31"]
}

test "the keyboard reaches every bar of the sky and the camera, in order of time" {
  set_time_limit(120s)
  (last_scene, has_lunch) = each((Scene.watch, false), (Scene.handover, true))
  calls: List<Call> = [:set_up(:s7a), :roll, :roll, keep_only([:kite, last_scene])]
  tab = open_after(calls, has_lunch: has_lunch)
  expect tab.count(css(".bar.lunch")) == if has_lunch { 1 } else { 0 }
  tab.focus("Help")
  for lane in [".lane.sky", ".lane.camera"] {
    tab.press("tab")
    var tips = List<Text>()
    for _ in 0..tab.count(css("{lane} [data-tip]")) {
      tab.press("right")
      tips.push(tab.attribute(css("{lane} :focus"), "data-tip") else "")
      expect becomes_true(1s, () => tab.texts(role(:tooltip)) == tips[tips.size - 1..])
    }

    // Each tip ends with its times, as in "10:44 to 11:31".
    expect tips.size > 5 and Set.of(tips).size == tips.size
    expect tips == tips.sorted_by(tip => tip[tip.size - 14..])
    tab.press("right")
    tab.press("left")
    expect tab.attribute(css("{lane} :focus"), "data-tip") == tips[tips.size - 2]
  }
}

test "lunch is on the camera's lane when it's proposed, and stays once it's taken" {
  tab = open_after([keep_only([:handover]), :wait(at(14, 0))], has_lunch: true)
  expect has_bar(tab, "Lunch, 14:00 to 14:30")
  tab.click("Wait 5 min")
  tab.click("Break for lunch")
  tab.click("Wait 5 min")
  expect has_bar(tab, "Lunch, 14:05 to 14:35") and tab.count(css(".bar.lunch")) == 1
}
