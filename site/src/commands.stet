// The keyboard's shortcuts, and the two dialogs that they share with the masthead.
import widgets/shortcuts { Command }
import ./advice { next_call }
import ./choices { Intent, choice, intents }
import ./session

pub type Overlay = help | new_day
pub type Instruction = follow_proposal | call(Intent) | run_by_itself | undo | open(Overlay)

const all: List<Command<Instruction>> = [
  Command { id: :follow_proposal, label: "Make the suggested call", keys: "n" },
  Command { id: :call(:roll), label: "Roll a take", keys: "t" },
  Command { id: :call(:move_on), label: "Move on", keys: "m" },
  Command { id: :call(:drop), label: "Drop the shot", keys: "d" },
  Command { id: :call(:change_location), label: "Go indoors or out", keys: "i" },
  Command { id: :call(:wait), label: "Wait", keys: "w" },
  Command { id: :call(:lunch), label: "Break for lunch", keys: "l" },
  Command { id: :run_by_itself, label: "Let it run, or take over", keys: "p" },
  Command { id: :undo, label: "Undo", keys: "u" },
  Command { id: :open(:help), label: "Help", keys: "?" },
]

pub live available = all.filter(command => {
  :call(intent) = command.id else return true
  intents(session.day).has(intent)
})

pub var overlay: Overlay? = none

pub fn close_overlay() { @overlay = none }

pub fn carry_out(instruction: Instruction) {
  match instruction {
    :follow_proposal => session.make(next_call(session.proposal))
    :call(intent) => {
      if choice(intent, session.day, session.proposal).call is some(call) { session.make(call) }
    }
    :run_by_itself => session.toggle_running()
    :undo => session.undo()
    :open(wanted) => {
      session.pause()
      @overlay = wanted
    }
  }
}
