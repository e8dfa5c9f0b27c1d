// Whole days on which she often ignores the suggestion, and makes any call that the page offers.
import random
import ./advice { next_call }
import ./choices { choice, intents }
import ./day { Call, Day }
import ./fortune { Fortune }
import ./helpers { fortune_for, optional_shots, shows_favorite }
import ./hours { Span, at, crew_call }
import ./journal { Journal }
import ./outlook { Outlook }
import ./plain_search { has_room_for, has_room_for_favorite }
import ./proposal { Draft, Proposal }
import ./script { Scene, Shot }
import ./standing { kept_scenes, standing }
import ./strips { Interval, intervals_before, places_gained }
import ./words { plan_bulletins }

type Whim = use_panel | dawdle | set_up | drop | restore | give_up | favor | undo

// A day takes about a hundred calls, so one that takes this many is going round in circles.
const most_calls = 400

test "odd calls keep the rules, with the script's order" {
  set_time_limit(300s)
  has_lunch = each(false, true)
  var made = Set<Whim>()
  for seed in 0..40 {
    play(Fortune { weather: :restless, seed }, has_lunch, edit made, journal => {
      Proposal(Outlook.of(journal.day()), Draft {})
    })
  }

  expect Whim.all.filter(whim => not made.has(whim)) == []
}

test "odd calls keep the rules, with the planner's order" {
  set_time_limit(300s)
  has_lunch = each(false, true)
  var made = Set<Whim>()
  for seed in 100..109 {
    play(fortune_for(seed), has_lunch, edit made, journal => {
      proposal = journal.proposal()
      check_drops_are_needed(proposal)
      proposal
    })
  }

  expect Whim.all.filter(whim => not made.has(whim)) == []
}

test "odd calls keep the rules on a day that's already behind" {
  set_time_limit(300s)
  has_lunch = each(false, true)
  var made = Set<Whim>(), several_at_risk = 0
  for seed in 200..218 {
    fortune = fortune_for(seed)
    play(fortune, has_lunch, edit made, start: at(12, 15) + 5 * (seed - 200), journal => {
      proposal = journal.proposal()
      check_drops_are_needed(proposal)
      at_risk = Scene.all.count(scene => standing(scene, proposal) is :at_risk(_))
      if at_risk > 1 { several_at_risk += 1 }
      proposal
    })
  }

  expect Whim.all.filter(whim => not made.has(whim)) == []
  expect several_at_risk >= 20
}

// Adds each whim that had any effect to `made`, so that a test can tell that it tried them all.
fn play(
  fortune: Fortune,
  has_lunch: Bool,
  edit made: Set<Whim>,
  start: Int = crew_call,
  plan: fn(Journal) -> Proposal,
) {
  var dice = random.new(fortune.seed), journal = Journal { fortune, has_lunch }
  journal.record(:wait(start), Draft {})
  var last_shown: Proposal? = none
  for _ in 0..most_calls {
    before = journal.day()
    if before.is_wrapped { return }
    proposal = plan(journal)
    check_proposal(proposal, before)
    check_lunch(proposal, before)
    if last_shown is some(shown) and not shown.draft.order.is_empty() {
      check_news(shown, proposal, journal)
    }

    var call = next_call(proposal)
    if dice.chance(0.3) {
      // A scene is seldom at risk for long, so she often takes the chance to give one up.
      can_give_up = proposal.drops.any(job => job.shot.is_essential())
      whim = if can_give_up and dice.chance(0.5) {
        Whim.give_up
      } else {
        Whim.all[dice.below(Whim.all.size)]
      }

      if whim == :undo and journal.entries.pop() is some(entry) {
        expect plan(journal).draft == entry.draft
        made.add(whim)
        last_shown = none
        continue
      }

      if call_for(whim, before, proposal, edit dice) is some(odd) {
        if before.refusal(odd) is none { made.add(whim) }
        call = odd
      }
    }

    if before.refusal(call) is none { last_shown = proposal }
    journal.record(call, proposal.draft)
    check_call(call, proposal, before, journal.day())
  }

  panic("the day never wrapped")
}

fn call_for(whim: Whim, day: Day, proposal: Proposal, edit dice: random.Rng) -> Call? {
  match whim {
    :use_panel => choice(try dice.choice(intents(day)), day, proposal).call
    :dawdle => :wait(day.now + 7)
    :set_up => :set_up(try dice.choice(Shot.all))
    :drop => :drop([try dice.choice(Shot.all)])
    :restore => :restore(try dice.choice(day.dropped))
    :give_up => {
      at_risk = Scene.all.filter(scene => standing(scene, proposal) is :at_risk(_))
      :drop((try dice.choice(at_risk)).essentials())
    }
    :favor if day.footage.favorite is not none and dice.chance(0.5) => :clear_favorite
    :favor => :make_favorite(try dice.choice(optional_shots))
    :undo => none
  }
}

// Judges a proposal by the real day, and not by its own outlook.
fn check_proposal(proposal: Proposal, day: Day) {
  expect day.refusal(next_call(proposal)) is none
  if next_call(proposal) == :roll {
    spell = day.fortune.sky().spell_at(day.now, is_indoors: day.setup.is_indoors)
    expect spell?.light == proposal.slots[0].job.light
  }

  planned = proposal.slots.map(slot => slot.job.shot)
  left_out = proposal.drops.map(job => job.shot)
  named = planned + left_out + day.dropped
  expect Set.of(named).size == named.size
  if left_out.any(shot => shot.need == :essential) {
    expect planned.all(shot => shot.need == :essential)
  }

  for slot in proposal.slots {
    expect day.now <= slot.span.from
    for actor in slot.job.shot.cast {
      expect day.fortune.makeup_ends(actor) <= slot.span.from and slot.span.to <= actor.finish
    }
  }
}

// Walks along the board, where every minute has to go on one thing, and lunch has to come in time.
fn check_lunch(proposal: Proposal, day: Day) {
  var time = day.now, is_hungry = day.has_lunch and day.lunch is none
  expect not is_hungry or time <= at(16, 0)
  for i, slot in proposal.slots {
    (before_lunch, before_shot) = intervals_before(proposal, i)
    expect [before_lunch?.changeover else none, before_shot.changeover].filter_map(it => it)
      == [slot.changeover].filter_map(it => it)
    if before_lunch is some(interval) { time += length(interval) }
    if slot.lunch is some(lunch) {
      expect is_hungry and at(13, 0) <= time <= at(16, 0)
      expect lunch == Span { from: time, to: time + 30 } and proposal.lunch() == lunch
      (time, is_hungry) = (time + 30, false)
    }

    expect slot.span.from == time + length(before_shot)
    time = slot.span.to
    expect not is_hungry or time <= at(16, 0)
  }
}

fn length(interval: Interval) -> Int {
  expect interval.idle_minutes >= 0
  interval.idle_minutes + (interval.changeover?.minutes else 0)
}

// The arrows and the news say just how the proposal differs from the one that she last saw.
fn check_news(shown: Proposal, proposal: Proposal, journal: Journal) {
  previous = journal.previous_proposal() else panic("the journal has lost the previous proposal")
  expect previous == shown
  was = shown.slots.map(slot => slot.job.shot)
  now = proposal.slots.map(slot => slot.job.shot)
  for place, shot in now {
    overtaken = if was.find(shot) is some(old_place) {
      was[..old_place].count(it => now[place..].has(it))
        - was[old_place..].count(it => now[..place].has(it))
    } else {
      0
    }

    expect places_gained(shot, proposal, previous) == overtaken
  }

  news = plan_bulletins(proposal, previous).map(bulletin => bulletin.text)
  expect news.has("There's a new order") == (now != was.filter(shot => now.has(shot)))
  has_moved = match (shots_before_lunch(shown), shots_before_lunch(proposal)) {
    (some(then), some(since)) => now.any(it => was.has(it) and then.has(it) != since.has(it))
    else => false
  }

  expect news.any(text => text.starts_with("Lunch moves")) == has_moved
  for scene in Scene.all {
    :due(light, _) = standing(scene, proposal) else continue
    jobs = shown.slots.map(slot => slot.job) + shown.drops
    has_switched = jobs.any(job => job.shot.scene == scene and job.light != light)
    expect news.has("Scene {scene.number} switches to {light.label}") == has_switched
  }
}

fn shots_before_lunch(proposal: Proposal) -> List<Shot>? {
  lunch = try proposal.lunch()
  proposal.slots.filter(slot => slot.span.to <= lunch.from).map(slot => slot.job.shot)
}

// No order has room for one more scene, or for a favorite that's missing. If no scene is at risk,
// no optional shot is dropped that could simply be added at the end.
fn check_drops_are_needed(proposal: Proposal) {
  expect not has_room_for(kept_scenes(proposal).size + 1, proposal.outlook)
  expect shows_favorite(proposal)
    or not has_room_for_favorite(kept_scenes(proposal), proposal.outlook)
  if proposal.drops.any(job => job.shot.is_essential()) { return }

  planned = proposal.slots.map(slot => slot.job.shot)
  expect Proposal(proposal.outlook, Draft { ..proposal.draft, order: planned }).slots
    == proposal.slots
}

fn check_call(call: Call, proposal: Proposal, before: Day, after: Day) {
  (was, current) = (Outlook.of(before), Outlook.of(after))
  for scene in Scene.all {
    if before.footage.is_complete(scene) { expect after.footage.is_complete(scene) }
    if was.is_lost(scene) and not current.is_lost(scene) {
      expect call is :restore(shot) and scene.essentials().has(shot)
    }
  }

  newly_lost = Scene.all.filter(scene => current.is_lost(scene) and not was.is_lost(scene))
  match call {
    :restore(shot) => {
      expect newly_lost.is_empty() and after.now == before.now
      expect after.dropped == before.dropped.filter(other => other != shot)
    }
    :drop(shots) => {
      expect after.now == before.now
      expect Shot.all.all(it => after.dropped.has(it) == (before.dropped + shots).has(it))

      // Giving up a scene loses just that one, and a single shot loses one only after a warning.
      scene = shots[0].scene
      was_warned = choices.drop(shots[0], before, proposal).detail == "Loses scene {scene.number}"
      expect newly_lost == Scene.all.filter(it => it == scene and (was_warned or shots.size > 1))
    }
    :make_favorite(_) | :clear_favorite => {
      expect after.now == before.now and after.footage.takes == before.footage.takes
      expect after.dropped == before.dropped and newly_lost.is_empty()
    }
    else => expect after.dropped == before.dropped
  }
}
