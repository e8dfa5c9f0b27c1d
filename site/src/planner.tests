import random
import ./day { Day }
import ./fortune { Fortune, Weather }
import ./helpers {
  before_lunch, favoring, fortune_for, good, only, optional_shots, outlook_at, shows_favorite,
}
import ./hours { at }
import ./plain_search { has_room_for, has_room_for_favorite }
import ./script { OptionalShot, Shot }
import ./sky { Light }
import ./timetable { Job, timetable }

fn Proposal.drops_an_essential(self) -> Bool { @drops.any(job => job.shot.is_essential()) }

test "the morning's plan finds room for every essential shot, and for some optional ones" {
  set_time_limit(120s)
  for weather in Weather.all {
    for seed in 1..=6 {
      proposal = propose(Outlook.of(Day(Fortune { weather, seed })), Draft {})
      expect proposal.shots().count(shot => shot.is_essential()) == 19
      expect proposal.slots.size >= 22
    }
  }
}

test "shots that face the same way are kept together" {
  proposal = propose(only([:kite], outlook_at(at(11, 40))), Draft {})
  expect proposal.shots().map(shot => shot.setup) == [:sea, :sea, :sea, :tower, :tower]
}

test "the actor who leaves first is shot first, even if that means an extra move" {
  outlook = only([:soup, :notice], outlook_at(at(13, 35)))
  proposal = propose(outlook, Draft { order: Scene.notice.shots() })
  expect proposal.shots()[..2].all(shot => shot.cast.has(:pip)) and proposal.drops.is_empty()
}

test "the golden hour is kept for the scene that needs it" {
  proposal = propose(only([:handover, :watch], outlook_at(at(17, 15))), Draft { order: [:s7a] })
  expect proposal.slots[0].job.light == :golden and proposal.slots[0].span.from == at(17, 20)
}

test "a scene that hasn't begun is moved into the cloud that's settled in" {
  proposal = propose(only([:kite], outlook_at(at(12, 0), changes: [at(12, 15)])), Draft {})
  expect proposal.slots.size == 5 and proposal.slots.all(slot => slot.job.light == :cloud)
}

test "a sunny scene is shot again from the top if the sun won't be back in time" {
  takes = [good(:s2a, :sun), good(:s2b, :sun)]
  outlook = only([:kite], outlook_at(at(12, 30), takes: takes, changes: [at(12, 30), at(15, 0)]))
  proposal = propose(outlook, Draft { order: [:s2d] })
  expect proposal.slots.size == 5 and proposal.slots.all(slot => slot.job.light == :cloud)
}

test "the shot that she has set up goes first, unless that would cost a scene" {
  morning = Outlook { ..only([:kite], outlook_at(at(11, 40))), on_camera: :s2c }
  expect propose(morning, Draft {}).shots()[0] == :s2c
  expect propose(Outlook { ..morning, now: at(13, 33) }, Draft {}).shots()[0] != :s2c
}

test "a good order stands when nothing has changed" {
  outlook = only([:kite, :soup], outlook_at(at(11, 40)))
  first = propose(outlook, Draft {})
  expect propose(outlook, first.draft).shots() == first.shots()
}

test "lunch goes in a wait, even one that's too short to hide it all" {
  // 4D has to be in cloud, which comes at 13:55, and the rest of the work is indoors.
  takes = [Shot.s4a, :s4b, :s4c, :s4e].map(shot => good(shot, :cloud))
  outlook =
    only([:notice, :logbook, :watch], outlook_at(at(13, 30), takes: takes, changes: [at(13, 55)]))
  proposal = propose(before_lunch(Outlook { ..outlook, setup: :tower }), Draft {})
  expect proposal.lunch()?.from == at(13, 30) and proposal.shots()[0] == :s4d
}

test "lunch stays where it was when nothing has changed" {
  outlook = before_lunch(outlook_at(at(11, 0), changes: [at(13, 0), at(14, 10)]))
  first = propose(outlook, Draft {})
  expect first.lunch() is not none and propose(outlook, first.draft).slots == first.slots
}

test "optional shots that do no harm survive the rescue of an essential one" {
  outlook = only([:arrival, :watch], outlook_at(at(14, 0)))
  expect Proposal(outlook, Draft {}).drops.size == 2
  expect propose(outlook, Draft { order: Shot.all }).drops.is_empty()
}

test "an optional shot that's called out of turn is planned once, and first if its light is there" {
  set_time_limit(120s)
  for shot in Shot.all.filter(shot => shot.cast.is_empty() and shot.scene != :handover) {
    var day = Day(Fortune { weather: :changeable, seed: 2 })
    morning = propose(Outlook.of(day), Draft {})
    expect day.make(:set_up(shot))
    proposal = propose(Outlook.of(day), morning.draft)
    needs_cloud = proposal.draft.in_cloud.has(shot.scene)
    expect (proposal.shots()[0] == shot) != needs_cloud
    expect proposal.draft.order.size == 30
  }
}

test "the favorite is planned even if that costs two other optional shots" {
  // There's time for two shots at the stove, or to turn round for 7B.
  takes = [Scene.soup, :logbook, :watch].flat_map(scene => scene.essentials())
  outlook = Outlook {
    ..outlook_at(at(19, 8), takes: takes.map(shot => good(shot, :lamp))),
    setup: :stove,
  }

  expect propose(outlook, Draft {}).shots() == [:s3c, :s5b]
  expect propose(favoring(:s7b, outlook), Draft {}).shots() == [:s7b]
}

test "a scene only leaves the favorite's light if the favorite can be shot again" {
  cloudy = outlook_at(at(12, 0), takes: [good(:s2c, :sun)], changes: [at(11, 50), at(13, 25)])
  var outlook = only([:kite], cloudy)
  expect propose(favoring(:s2c, outlook), Draft {}).slot_for(:s2c)?.job.light == :cloud
  outlook.dropped.push(:s2c)
  expect propose(outlook, Draft {}).slots[0].job.light == :cloud
  expect propose(favoring(:s2c, outlook), Draft {}).slots[0].job.light == :sun
}

test "with no bad luck, replanning after each shot never loses a scene" {
  set_time_limit(120s)
  has_lunch = each(false, true)
  for seed in 500..515 {
    // The forecast comes true, and each shot takes all of its slot.
    fortune = fortune_for(seed)
    var outlook = Outlook.of(Day(fortune, has_lunch: has_lunch))
    var proposal = propose(outlook, Draft {})
    while proposal.slots.first() is some(slot) {
      shot = slot.job.shot
      outlook = Outlook {
        ..outlook,
        now: slot.span.to,
        setup: shot.setup,
        on_camera: shot,
        owes_lunch: slot.is_before_lunch,
      }

      outlook.footage.takes.push(good(shot, slot.job.light))
      proposal = propose(outlook, proposal.draft)
    }

    expect outlook.footage.complete_scenes() == 7
  }
}

// Tries every order of `left` after `done`.
fn can_all_fit(outlook: Outlook, done: [Job], left: [Job]) -> Bool {
  if timetable(outlook, done).size < done.size { return false }
  left.is_empty()
    or left.any(job => can_all_fit(outlook, done + [job], left.filter(other => other != job)))
}

test "with two scenes left, an essential shot is dropped just when no order has room for it" {
  set_time_limit(120s)
  var close_calls = 0, hopeless = 0
  for (scenes, first) in [
    ([Scene.arrival, :kite], at(12, 30)),
    ([Scene.kite, :soup], at(12, 30)),
    ([Scene.notice, :logbook], at(14, 30)),
    ([Scene.handover, :watch], at(16, 45)),
  ] {
    for now in first..first + 90 by 3 {
      changes = [at(13, 0), at(13, 45), at(15, 10), at(16, 0)]
      outlook = only(scenes, outlook_at(now, changes: changes))
      choices: List<List<Scene>> = [[], scenes[..1], scenes[1..], scenes]
      has_room = choices.any(in_cloud => {
        jobs = Draft { in_cloud }.jobs(outlook).filter(job => job.shot.is_essential())
        can_all_fit(outlook, [], jobs)
      })

      expect propose(outlook, Draft {}).drops_an_essential() != has_room
      if not has_room { hopeless += 1 }
      if has_room and Proposal(outlook, Draft {}).drops_an_essential() { close_calls += 1 }
    }
  }

  expect close_calls >= 10 and hopeless >= 10
}

test "however late the day starts, as many scenes are due as any order has room for" {
  set_time_limit(300s)
  has_lunch = each(false, true)
  var close_calls = 0, one_at_risk = 0, several_at_risk = 0
  for seed in 0..9 {
    for now in at(11, 0) + seed..at(17, 0) by 30 {
      var day = Day(fortune_for(seed), has_lunch: has_lunch)
      if has_lunch and now > at(16, 0) { expect day.make(:wait(at(15, 0))) and day.make(:lunch) }
      expect day.make(:wait(now))
      outlook = Outlook.of(day)
      kept = kept_scenes(propose(outlook, Draft {})).size
      expect has_room_for(kept, outlook) and not has_room_for(kept + 1, outlook)
      match Scene.all.count(scene => not outlook.is_lost(scene)) - kept {
        0 => if at(11, 30) <= now < at(14, 0) { close_calls += 1 }
        1 => one_at_risk += 1
        else => several_at_risk += 1
      }
    }
  }

  expect close_calls >= 10 and one_at_risk >= 10 and several_at_risk >= 10
}

test "the favorite gives way to an essential shot, even in another scene" {
  // From the stove, there's time for 7C and then 7A or 3C, but not for all three.
  takes = Scene.soup.essentials().map(shot => good(shot, :lamp))
  outlook = Outlook { ..only([:soup, :watch], outlook_at(at(18, 50), takes: takes)), setup: :stove }
  proposal = propose(favoring(:s3c, outlook), Draft { order: [:s3c] })
  expect proposal.shots() == [:s7c, :s7a] and proposal.drops.any(job => job.shot == :s3c)
}

test "while a scene is at risk the favorite is dropped, though its time wouldn't help" {
  outlook = favoring(:s7b, only([:arrival, :watch], outlook_at(at(14, 12))))
  proposal = propose(outlook, Draft {})
  expect proposal.drops_an_essential() and proposal.drops.any(job => job.shot == :s7b)
  expect propose(only([:watch], outlook), proposal.draft).shots().has(:s7b)
}

test "a scene at risk is planned in the light in which the favorite is in the can" {
  light = each(Light.sun, Light.cloud)
  late = outlook_at(at(14, 5), takes: [good(:s2c, light)], changes: [at(14, 18)])
  outlook = favoring(:s2c, only([:kite, :watch], late))
  proposal = propose(outlook, Draft {})
  expect proposal.drops_an_essential() and shows_favorite(proposal)

  // The random search finds that by itself, so this asks the one that backs it up.
  expect draft_for_favorite(outlook, [:watch])?.planned_light(:kite, outlook) == light
}

test "however late the day starts, it has the favorite just when some order has room for it" {
  set_time_limit(600s)
  has_lunch = each(false, true)
  var dice = random.new(1), with_room = 0, with_room_at_risk = 0, crowded_out = 0
  for seed in 0..12 {
    for now in at(11, 20) + seed..at(13, 0) by 15 {
      var day = Day(fortune_for(seed), has_lunch: has_lunch)
      favorite = optional_shots[dice.below(optional_shots.size)]
      expect day.make(:wait(now)) and day.make(:make_favorite(favorite))
      var outlook = Outlook.of(day)

      // It may be in the can already, in either light, and she may have dropped it since.
      if favorite.scene.lights.size > 1 and dice.chance(0.5) {
        outlook.footage.takes.push(good(favorite, favorite.scene.lights[dice.below(2)]))
        if dice.chance(0.5) { outlook.dropped.push(favorite) }
      }

      proposal = propose(outlook, Draft {})
      kept = kept_scenes(proposal)
      has_room = has_room_for_favorite(kept, outlook)
      expect shows_favorite(proposal) == has_room and not has_room_for(kept.size + 1, outlook)
      expect (draft_for_favorite(outlook, kept) is not none) == has_room
      match (has_room, proposal.drops_an_essential()) {
        (true, false) => with_room += 1
        (true, true) => with_room_at_risk += 1
        (false, false) => crowded_out += 1
        else => {}
      }
    }
  }

  expect with_room >= 20 and with_room_at_risk >= 5 and crowded_out >= 2
}

test "whatever is in the can, the favorite costs no scene and is kept if there's room" {
  set_time_limit(300s)
  var dice = random.new(2), saved = 0
  for seed in 0..300 {
    now = dice.between(at(12, 30), at(19, 20))
    var plain = Outlook {
      ..outlook_at(now),
      forecast: fortune_for(seed).forecast(now),
      owes_lunch: now <= at(16, 0) and dice.chance(0.5),
    }

    for shot in Shot.all {
      if dice.chance(0.05) { plain.dropped.push(shot) }
      for light in shot.scene.lights {
        chance = if shot.is_essential() { 0.55 } else { 0.25 }
        if dice.chance(chance) { plain.footage.takes.push(good(shot, light)) }
      }
    }

    outlook = favoring(optional_shots[dice.below(optional_shots.size)], plain)
    before = propose(plain, Draft {})
    proposal = propose(outlook, before.draft)
    kept = kept_scenes(proposal)
    expect kept.size == kept_scenes(before).size
      and kept == kept_scenes(propose(plain, before.draft))
    expect shows_favorite(proposal) == has_room_for_favorite(kept, outlook)
    if draft_for_favorite(outlook, kept) is some(draft) {
      expect kept_scenes(Proposal(outlook, draft)) == kept
        and Proposal(outlook, draft).keeps_favorite()
    }

    if shows_favorite(proposal) and not shows_favorite(Proposal(outlook, before.draft)) {
      saved += 1
    }
  }

  expect saved >= 5
}

test "if its scene is complete in both lights, the favorite is planned when either has room" {
  set_time_limit(300s)
  favorites: List<OptionalShot> = [:s1a, :s2c, :s2e, :s4a, :s4c]
  var dice = random.new(3), in_other_light = 0, in_same_light = 0, crowded_out = 0
  for seed in 0..200 {
    favorite = favorites[dice.below(favorites.size)]
    now = dice.between(at(14, 30), at(17, 15))
    var outlook = Outlook {
      ..favoring(favorite, outlook_at(now)),
      forecast: fortune_for(seed).forecast(now),
      owes_lunch: now <= at(16, 0) and dice.chance(0.5),
    }

    for shot in Shot.all.filter(shot => shot != favorite) {
      is_needed = shot.scene == favorite.scene and shot.is_essential()
      for light in shot.scene.lights {
        if is_needed or dice.chance(0.5) {
          outlook.footage.takes.push(good(shot, light, stars: dice.between(1, 3)))
        }
      }
    }

    proposal = propose(outlook, Draft {})
    expect shows_favorite(proposal) == has_room_for_favorite(kept_scenes(proposal), outlook)

    // The tiles go on showing the cut, and none of its essential shots is wanted again.
    cut = outlook.footage.cut(favorite.scene)
    expect favorite.scene.shots().filter_map(shot => {
      :in_the_can(clip) = status(shot, proposal) else return none
      clip
    }) == cut

    jobs = (proposal.slots.map(slot => slot.job) + proposal.drops).filter(
      job => job.shot.scene == favorite.scene
    )
    expect jobs.all(job => not job.shot.is_essential())

    // The scene's other shots only leave the light of its cut to go with the favorite.
    light = proposal.slot_for(favorite)?.job.light else cut[0].light
    expect jobs.all(job => job.light == light)

    // That doesn't depend on the light that the previous order had for this favorite, or another.
    for favorite_light in favorite.scene.lights {
      again = propose(outlook, Draft { ..proposal.draft, favorite_light })
      expect again.draft.planned_light(favorite.scene, outlook) == light
    }

    if not shows_favorite(proposal) {
      crowded_out += 1
    } else if light == cut[0].light {
      in_same_light += 1
    } else {
      in_other_light += 1
      expect draft_for_favorite_in(cut[0].light, outlook, kept_scenes(proposal)) is none
      expect propose(outlook, proposal.draft).slot_for(favorite)?.job.light == light
    }
  }

  expect in_other_light >= 10 and in_same_light >= 10 and crowded_out >= 10
}
