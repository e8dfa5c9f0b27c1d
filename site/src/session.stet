// The page's state: the saved journal, and all that follows from it.
import storage
import ./day { Call }
import ./fortune { Fortune }
import ./journal { Journal }

const first_day = Journal { fortune: Fortune { weather: :changeable, seed: 1 } }

live saved = storage.slot("journal", first_day)

pub live journal = @saved.value
pub live day = @journal.day()
pub live proposal = @journal.proposal()

pub fn make(call: Call) {
  draft = @proposal.draft
  @saved.change(it => it.record(call, draft))
}

pub fn undo() {
  @saved.change(it => { _ = it.entries.pop() })
}

pub fn start(fortune: Fortune) { @saved.set(Journal { fortune }) }
