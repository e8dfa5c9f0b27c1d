import codec
import random
import sha256
import ./fortune { Weather }
import ./helpers { fortune_for, optional_shots }
import ./hours { at, crew_call }
import ./script { OptionalShot, Shot }
import ./standing { standing }

// Waits until `start`, and then makes the suggested call until the wrap. No suggestion may be
// refused.
fn play(
  fortune: Fortune,
  has_lunch: Bool,
  start: Int = crew_call,
  favorite: OptionalShot? = none,
  plan: fn(Journal) -> Proposal,
) -> Day {
  var journal = Journal { fortune, has_lunch }
  journal.record(:wait(start), Draft {})
  if favorite is some(shot) { journal.record(:make_favorite(shot), plan(journal).draft) }
  while not journal.day().is_wrapped {
    proposal = plan(journal)
    expect journal.day().refusal(next_call(proposal)) is none
    journal.record(next_call(proposal), proposal.draft)
  }

  journal.day()
}

test "following the proposals usually makes the day, and shooting in the script's order seldom does" {
  set_time_limit(120s)
  fortunes = Weather.all.flat_map(weather => List.filled_by(4, seed => Fortune { weather, seed }))
  planned = fortunes.map(fortune => play(fortune, false, journal => journal.proposal()))
  in_order = fortunes.map(fortune => {
    play(fortune, false, journal => Proposal(Outlook.of(journal.day()), Draft {}))
  })

  expect planned.count(day => day.footage.complete_scenes() == 7) >= 9
  expect in_order.count(day => day.footage.complete_scenes() == 7) <= 3
}

type Survey {
  days_made: Int = 0,
  scenes_lost: Int = 0,
  shots_in_cut: Int = 0,
  days_beaten: Int = 0,
}

// Follows every suggestion on each day. A day is beaten if the script's order completes more
// scenes.
fn survey(fortunes: [Fortune], has_lunch: Bool = false) -> Survey {
  var total = Survey {}
  for fortune in fortunes {
    planned = play(fortune, has_lunch, journal => journal.proposal()).footage
    in_order =
      play(fortune, has_lunch, journal => Proposal(Outlook.of(journal.day()), Draft {})).footage
    if planned.complete_scenes() < in_order.complete_scenes() { total.days_beaten += 1 }
    if planned.complete_scenes() == 7 { total.days_made += 1 }
    total.scenes_lost += 7 - planned.complete_scenes()
    total.shots_in_cut += planned.film().size
  }

  total
}

// A day number brings the same takes in any weather. The weathers share 500 to 514, which are a run
// of bad luck, and then each starts from a number of its own.
fn survey_days(weather: Weather) -> List<Fortune> {
  first = 600 + 100 * Int(weather)
  seeds = List.filled_by(15, i => 500 + i) + List.filled_by(120, i => first + i)
  seeds.map(seed => Fortune { weather, seed })
}

// The floors are rates, for every 135 days. They leave room for the luck of the planner's dice, as
// README.md shows, so a change that fails here has done harm. Don't lower them.
test "the planner seldom loses a scene, and gets most shots into the cut" {
  set_time_limit(30m)
  fortunes = Weather.all.flat_map(weather => survey_days(weather))
  total = survey(fortunes)
  expect total.scenes_lost * 135 <= 25 * fortunes.size
  expect total.days_made * 135 >= 111 * fortunes.size
  expect total.shots_in_cut * 135 >= 3_442 * fortunes.size
  expect total.days_beaten == 0
}

// The same days have half an hour less, and so floors of their own.
test "with lunch, the planner still makes most days, and gets most shots into the cut" {
  set_time_limit(40m)
  fortunes = Weather.all.flat_map(weather => survey_days(weather))
  total = survey(fortunes, has_lunch: true)
  expect total.scenes_lost * 135 <= 43 * fortunes.size
  expect total.days_made * 135 >= 100 * fortunes.size
  expect total.shots_in_cut * 135 >= 3_240 * fortunes.size
  expect total.days_beaten * 135 <= fortunes.size
}

// With no favorite, 4A gets into the cut on one of these 45 days, and 19 scenes are lost. These
// floors leave room for the planner's dice too.
test "as the favorite, 4A gets into the cut on many days, and few more scenes are lost" {
  set_time_limit(15m)
  fortunes = Weather.all.flat_map(weather => survey_days(weather)[..15])
  days = fortunes.map(fortune => play(fortune, true, favorite: :s4a, journal => journal.proposal()))
  expect days.count(day => day.footage.film().any(clip => clip.shot == :s4a)) >= 22
  expect days.sum(day => 7 - day.footage.complete_scenes()) <= 32
}

// The scenes that are due, and those that are at risk.
fn due_and_at_risk(proposal: Proposal) -> (List<Scene>, List<Scene>) {
  (
    Scene.all.filter(scene => standing(scene, proposal) is :due(_, _)),
    Scene.all.filter(scene => standing(scene, proposal) is :at_risk(_)),
  )
}

test "on a day that's behind, the favorite never changes which scenes are due or at risk" {
  set_time_limit(10m)
  var dice = random.new(1), close_calls = 0
  for seed in 0..30 {
    // She gets an outdoor shot in the can, and then falls behind.
    var journal = Journal { fortune: fortune_for(seed), has_lunch: dice.chance(0.5) }

    shot = [Shot.s1a, :s2c, :s4c][dice.below(3)]
    for call in [Call.set_up(shot), :roll, :wait(dice.between(at(12, 0), at(13, 30)))] {
      journal.record(call, journal.proposal().draft)
    }

    // The day goes on with a favorite, so clearing it shows whether a later proposal swapped any.
    for _ in 0..3 {
      var proposal = journal.proposal()
      scenes = due_and_at_risk(proposal)
      if not scenes.1.is_empty() { close_calls += 1 }
      other = optional_shots[dice.below(optional_shots.size)]
      for call in [Call.clear_favorite, :make_favorite(other), :make_favorite(shot)] {
        journal.record(call, proposal.draft)
        proposal = journal.proposal()
        expect due_and_at_risk(proposal) == scenes
      }

      journal.record(next_call(proposal), proposal.draft)
    }
  }

  expect close_calls >= 30
}

// A digest of every proposal and of the film, on a day that begins with a wait until `start`.
fn fingerprint(fortune: Fortune, has_lunch: Bool, start: Int) -> Text {
  var record = ""
  day = play(fortune, has_lunch, start: start, journal => {
    proposal = journal.proposal()
    for slot in proposal.slots {
      record.add("{slot.job.shot.name} {slot.job.light.name} {slot.span.from} ")
    }

    record.add("{proposal.lunch()?.from else 0} {journal.day().now}\n")
    proposal
  })

  for clip in day.footage.film() { record.add("{clip.shot.name} {clip.stars} ") }
  codec.hex(sha256.sha256(record))[..8]
}

// These were recorded before there were favorites. A change that's meant to alter the planner's
// choices has to record them again.
test "a day with no favorite plays exactly as it always has" {
  set_time_limit(300s)
  (weather, has_lunch, start, recorded) = each(
    (Weather.fair, false, at(10, 0), "87ab2003"),
    (Weather.fair, true, at(11, 50), "dc6c6543"),
    (Weather.changeable, true, at(10, 0), "309a1255"),
    (Weather.changeable, false, at(12, 30), "1a220515"),
    (Weather.restless, false, at(10, 0), "5ba2b566"),
    (Weather.restless, true, at(12, 10), "ca2f1413"),
  )

  expect fingerprint(Fortune { weather, seed: 1 }, has_lunch, start) == recorded
}

test "replaying a journal gives the day that its calls made" (
  fortune: Fortune,
  has_lunch: Bool,
  calls: List<Call>,
) {
  var journal = Journal { fortune, has_lunch }, day = Day(fortune, has_lunch: has_lunch)
  for call in calls {
    before = copy day
    journal.record(call, Draft {})
    if day.make(call) { expect journal.day_before_last_call() == before }
    expect journal.day() == day
  }
}

test "a refused call leaves no entry" {
  var journal = Journal { fortune: Fortune { weather: :fair, seed: 1 } }
  journal.record(:roll, Draft {})
  expect journal.entries.is_empty()
}

test "a journal reads back as it was saved" (journal: Journal) {
  expect json.try_decode<Journal>(json.encode(journal)) == journal
}

test "a saved day can't name an essential shot as the favorite" {
  var journal = Journal { fortune: Fortune { weather: :fair, seed: 1 } }
  journal.record(:make_favorite(:s4a), Draft {})
  saved = json.encode(journal)
  expect json.try_decode<Journal>(saved)?.day().footage.favorite == :s4a
  expect json.try_decode<Journal>(saved.replace("s4a", "s4b")) is none
}
