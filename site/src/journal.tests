import random
import ./advice { next_call }
import ./fortune { Weather }
import ./script { Scene, Shot }

// Makes the suggested call until the wrap. No suggestion may be refused.
fn play(fortune: Fortune, plan: fn(Journal) -> Proposal) -> Day {
  var journal = Journal { fortune }
  while not journal.day().is_wrapped {
    proposal = plan(journal)
    expect journal.day().refusal(next_call(proposal)) is none
    journal.record(next_call(proposal), proposal.draft)
  }

  journal.day()
}

test "following the proposals usually makes the day, and shooting in the script's order seldom does" {
  set_time_limit(120s)
  fortunes = Weather.all.flat_map(weather => List.filled_by(4, seed => Fortune { weather, seed }))
  planned = fortunes.map(fortune => play(fortune, journal => journal.proposal()))
  in_order = fortunes.map(fortune => {
    play(fortune, journal => Proposal(Outlook.of(journal.day()), Draft {}))
  })

  expect planned.count(day => day.footage.complete_scenes() == 7) >= 9
  expect in_order.count(day => day.footage.complete_scenes() == 7) <= 3
}

test "replaying a journal gives the day that its calls made" (fortune: Fortune, calls: List<Call>) {
  var journal = Journal { fortune }, day = Day(fortune)
  for call in calls {
    before = copy day
    journal.record(call, Draft {})
    if day.make(call) { expect journal.day_before_last_call() == before }
    expect journal.day() == day
  }
}

test "a refused call leaves no entry" {
  var journal = Journal { fortune: Fortune { weather: :fair, seed: 1 } }
  journal.record(:roll, Draft {})
  expect journal.entries.is_empty()
}

test "a journal reads back as it was saved" (journal: Journal) {
  expect json.try_decode<Journal>(json.encode(journal)) == journal
}
