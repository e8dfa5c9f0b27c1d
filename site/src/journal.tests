import ./advice { next_call }
import ./fortune { Weather }

// Makes the suggested call until the wrap. No suggestion may be refused.
fn play(fortune: Fortune, plan: fn(Journal) -> Proposal) -> Day {
  var journal = Journal { fortune }
  while not journal.day().is_wrapped {
    proposal = plan(journal)
    expect journal.day().refusal(next_call(proposal)) is none
    journal.record(next_call(proposal), proposal.draft)
  }

  journal.day()
}

test "following the proposals usually makes the day, and shooting in the script's order seldom does" {
  set_time_limit(120s)
  fortunes = Weather.all.flat_map(weather => List.filled_by(4, seed => Fortune { weather, seed }))
  planned = fortunes.map(fortune => play(fortune, journal => journal.proposal()))
  in_order = fortunes.map(fortune => {
    play(fortune, journal => Proposal(Outlook.of(journal.day()), Draft {}))
  })

  expect planned.count(day => day.footage.complete_scenes() == 7) >= 9
  expect in_order.count(day => day.footage.complete_scenes() == 7) <= 3
}

type Survey { days_made: Int = 0, scenes_lost: Int = 0, shots_in_cut: Int = 0 }

fn Survey.is_as_good_as(self, other: Survey) -> Bool {
  @days_made >= other.days_made
    and @scenes_lost <= other.scenes_lost
    and @shots_in_cut >= other.shots_in_cut
}

// Follows every suggestion on `days` days, from day number `first`. On none of them may the
// script's order complete more scenes.
fn survey(weather: Weather, first: Int, days: Int) -> Survey {
  var total = Survey {}
  for seed in first..first + days {
    fortune = Fortune { weather, seed }
    planned = play(fortune, journal => journal.proposal()).footage
    in_order = play(fortune, journal => Proposal(Outlook.of(journal.day()), Draft {})).footage
    expect planned.complete_scenes() >= in_order.complete_scenes()
    if planned.complete_scenes() == 7 { total.days_made += 1 }
    total.scenes_lost += 7 - planned.complete_scenes()
    total.shots_in_cut += planned.film().size
  }

  total
}

// The figures are what the planner gets today, so a change that does worse has to own up here.
// A day number brings the same takes in any weather. So the first three rows share a run of bad
// luck, and the others each have day numbers of their own.
test "the planner does no worse on days that it wasn't tuned on" {
  set_time_limit(180s)
  (weather, first, days, days_made, scenes_lost, shots_in_cut) = each(
    (Weather.fair, 500, 15, 13, 2, 397),
    (Weather.changeable, 500, 15, 11, 5, 368),
    (Weather.restless, 500, 15, 9, 7, 359),
    (Weather.fair, 600, 30, 29, 1, 820),
    (Weather.changeable, 700, 30, 25, 5, 770),
    (Weather.restless, 800, 30, 22, 8, 728),
  )

  expect survey(weather, first, days).is_as_good_as(Survey { days_made, scenes_lost, shots_in_cut })
}

test "replaying a journal gives the day that its calls made" (fortune: Fortune, calls: List<Call>) {
  var journal = Journal { fortune }, day = Day(fortune)
  for call in calls {
    before = copy day
    journal.record(call, Draft {})
    if day.make(call) { expect journal.day_before_last_call() == before }
    expect journal.day() == day
  }
}

test "a refused call leaves no entry" {
  var journal = Journal { fortune: Fortune { weather: :fair, seed: 1 } }
  journal.record(:roll, Draft {})
  expect journal.entries.is_empty()
}

test "a journal reads back as it was saved" (journal: Journal) {
  expect json.try_decode<Journal>(json.encode(journal)) == journal
}
