// The page's state: the saved journal, and all that follows from it.
import storage
import ./advice { next_call }
import ./day { Call }
import ./fortune { Fortune }
import ./journal { Journal }
import ./outlook { Outlook }

const first_day = Journal { fortune: Fortune { weather: :changeable, seed: 1 }, has_lunch: true }
const time_between_calls = 1.2s

live saved = storage.slot("journal", first_day, on.outside_change: pause())

pub live journal = @saved.value
pub live day = @journal.day()
pub live proposal = @journal.proposal()

// The first proposal is compared with itself, so that nothing in it is news.
pub live previous_proposal = @journal.previous_proposal() else @proposal

// No claim can be proved of a page's state, so the page tests try this after every event.
tested claim @proposal.outlook == Outlook.of(@day)

// Whether the page is making the suggested calls by itself. Anything that she does takes over.
pub var is_running = false

task follow_proposals {
  run while @is_running

  while not @day.is_wrapped {
    record(next_call(@proposal))
    await sleep(time_between_calls)
  }

  pause()
}

pub fn pause() { @is_running = false }

pub fn toggle_running() { @is_running = not @is_running }

pub fn make(call: Call) {
  pause()
  record(call)
}

fn record(call: Call) {
  draft = @proposal.draft
  @saved.change(it => it.record(call, draft))
}

pub fn undo() {
  pause()
  @saved.change(it => { _ = it.entries.pop() })
}

pub fn start(fortune: Fortune, has_lunch: Bool) { @saved.set(Journal { fortune, has_lunch }) }
