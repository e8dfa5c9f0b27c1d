import random
import ./fortune { Fortune }
import ./helpers { before_lunch, favoring, fortune_for, good, only, outlook_at }
import ./hours { at }
import ./plain_search { has_room_for }
import ./script { Scene }
import ./standing { standing }

test "lunch can cost several scenes" {
  // 1C and 2D are left, and both need Pip, who leaves at 14:30.
  var day = Day(Fortune { weather: :fair, seed: 1 }, has_lunch: true)
  expect day.make(:wait(at(14, 0)))
  takes = [Shot.s1b, :s1d, :s2a, :s2b].map(shot => good(shot, :sun))
  outlook = before_lunch(only([:arrival, :kite], outlook_at(day.now, takes: takes)))
  expect choice(:lunch, day, propose(outlook, Draft {})).detail == "Costs 2 scenes"
}

test "what any drop is said to cost is what a plain search finds" {
  set_time_limit(300s)
  outdoors = [Scene.arrival, :kite, :notice].flat_map(scene => scene.essentials())
  var dice = random.new(1), costly = 0, made_up = 0
  for seed in 0..150 {
    // She rolls outdoors in whatever light there is, so that some shots need a reshoot.
    var day = Day(fortune_for(seed), has_lunch: dice.chance(0.5))
    stop = dice.between(at(12, 0), at(15, 30))
    while day.now < stop {
      shot = outdoors[dice.below(outdoors.size)]
      for call in [Call.set_up(shot), :roll, :wait(day.now + 20)] { day = day.after(call) }
    }

    proposal = propose(Outlook.of(day), Draft {})
    kept = kept_scenes(proposal).size
    for shot in Shot.all.filter(shot => day.footage.take_count(shot) > 0) {
      after = Outlook.of(day.after(:drop([shot])))
      detail = drop(shot, day, proposal).detail
      if after.is_lost(shot.scene) and not proposal.outlook.is_lost(shot.scene) {
        expect detail == "Loses scene {shot.scene.number}"
      } else if has_room_for(kept, after) {
        expect detail == "No more takes of {shot.slate()}"
        if kept_scenes(Proposal(after, proposal.draft)).size < kept { made_up += 1 }
      } else {
        expect detail == "Costs 1 scene" and has_room_for(kept - 1, after)
        costly += 1
      }
    }

    // "Give up scene" has no warning, since it's only offered for a scene that's at risk.
    for scene in Scene.all.filter(scene => standing(scene, proposal) is :at_risk(_)) {
      expect has_room_for(kept, Outlook.of(day.after(:drop(scene.essentials()))))
    }
  }

  expect costly >= 10 and made_up >= 5
}

test "a what-if card counts lunch" {
  // With 5C first, there's just time for lunch and 5A before Voss leaves. 5A first takes longer.
  outlook = only([:logbook], outlook_at(at(15, 20)))
  expect what_if(:s5a, propose(outlook, Draft {})).contains("due: 1 → 1.")
  expect what_if(:s5a, propose(before_lunch(outlook), Draft {})).contains("due: 1 → 0.")
}

test "a what-if card counts the favorite" {
  // After reframing for 3C at 19:08, there's just time to turn round for 7B instead.
  takes = (Scene.soup.essentials() + Scene.watch.essentials()).map(shot => good(shot, :lamp))
  plain = Outlook { ..only([:soup, :watch], outlook_at(at(19, 8), takes: takes)), setup: :stove }
  expect what_if(:s3c, propose(plain, Draft {})).contains("it should roll at 19:12")
  outlook = favoring(:s7b, plain)
  expect what_if(:s3c, propose(outlook, Draft {}))
    == "If you set it up now, the proposal would leave it out."
      + " Scenes complete or due: 2 → 2. Shots planned: 1 → 1."
  expect what_if(:s3c, propose(Outlook { ..outlook, now: at(19, 9) }, Draft {}))
    == "If you set it up now, it should roll at 19:13."
      + " Scenes complete or due: 2 → 2. Shots planned: 1 → 1. It would cost the favorite."
}
