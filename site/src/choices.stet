// The calls that are always on the panel, and what each of them would do just now.
import ./advice { shot_through_the_door, shot_to_move_on_to }
import ./day { Call, Day }
import ./hours { clock, lunch_minutes }
import ./losses { lost_to_drop, scenes_lost_to_lunch }
import ./outlook { Outlook }
import ./planner { propose }
import ./proposal { Draft, Proposal }
import ./script { OptionalShot, Shot, changeover }
import ./standing { kept_scenes }
import ./words

const short_wait = 5

pub type Intent = roll | move_on | drop | change_location | wait | lunch

pub fn intents(day: Day) -> List<Intent> { Intent.all.filter(it => it != :lunch or day.has_lunch) }

// `call` is none if it can't be made, and then `detail` says why.
pub data Choice { title: Text, detail: Text, call: Call? = none }

pub fn choice(intent: Intent, day: Day, proposal: Proposal) -> Choice {
  match intent {
    :roll => roll(day)
    :move_on => set_up("Move on", shot_to_move_on_to(proposal), day)
    :drop => drop(day.on_camera, day, proposal)
    :change_location => {
      title = if day.setup.is_indoors { "Go back outside" } else { "Retreat indoors" }
      set_up(title, shot_through_the_door(proposal), day)
    }
    :wait => {
      until = day.now + short_wait
      offer("Wait {short_wait} min", "Until {clock(until)}", :wait(until), day)
    }
    :lunch => lunch(day, proposal)
  }
}

fn offer(title: Str, detail: Str, call: Call, day: Day) -> Choice {
  if day.refusal(call) is some(reason) { return Choice { title, detail: words.refusal(reason) } }
  Choice { title, detail, call }
}

fn roll(day: Day) -> Choice {
  shot = day.on_camera else return Choice { title: "First take", detail: words.refusal(:no_shot) }
  title = if day.footage.take_count(shot) == 0 { "First take" } else { "Another take" }
  offer(title, "{shot.slate()}, about {shot.minutes} min", :roll, day)
}

fn lunch(day: Day, proposal: Proposal) -> Choice {
  usual = offer("Break for lunch", "Until {clock(day.now + lunch_minutes)}", :lunch, day)

  // It takes a search to find the cost, so that's left until lunch can be called.
  if usual.call is none { return usual }
  lost = scenes_lost_to_lunch(proposal)
  if lost == 0 { return usual }
  Choice { ..usual, detail: "Costs {lost.with_noun("scene", "scenes")}" }
}

pub fn set_up(title: Str, next: Shot?, day: Day) -> Choice {
  shot = next else return Choice { title, detail: "No shot to go to" }
  if day.on_camera == shot { return Choice { title, detail: "It's already set up" } }
  minutes = changeover(day.setup, shot.setup).minutes
  offer(title, "{shot.slate()}, ready in {minutes} min", :set_up(shot), day)
}

pub fn drop(chosen: Shot?, day: Day, proposal: Proposal) -> Choice {
  title = "Drop the shot"
  shot = chosen else return Choice { title, detail: words.refusal(:no_shot) }
  detail = match lost_to_drop(shot, day, proposal) {
    :own_scene => "Loses scene {shot.scene.number}"
    :one_scene => "Costs 1 scene"
    :nothing => "No more takes of {shot.slate()}"
  }

  offer(title, detail, :drop([shot]), day)
}

// No drop leaves fewer scenes complete or due unless its button said so, and "Costs 1 scene" is no
// false alarm. It doesn't matter which orders the two proposals start from.
pub proof fn drop_says_its_cost(shot: Shot, day: Day, first: Draft, second: Draft) {
  claim if propose(Outlook.of(day), first) returns before
      and propose(Outlook.of(day.after(:drop([shot]))), second) returns after
      and drop(shot, day, before) returns button
      and button.call is not none {
    if after.outlook.is_lost(shot.scene) and not before.outlook.is_lost(shot.scene) {
      button.detail == "Loses scene {shot.scene.number}"
    } else if after.kept_count() < before.kept_count() {
      button.detail == "Costs 1 scene"
    } else {
      button.detail == "No more takes of {shot.slate()}"
    }
  }
}

pub fn restore(shot: Shot, day: Day) -> Choice {
  offer("Put it back", "Stop leaving {shot.slate()} out", :restore(shot), day)
}

pub fn favorite(shot: OptionalShot, day: Day) -> Choice {
  if day.footage.favorite == shot {
    return offer("Clear the favorite", "Treat it like any optional shot", :clear_favorite, day)
  }

  offer(
    "Make it the favorite",
    "Optional shots and spare time give way to it",
    :make_favorite(shot),
    day,
  )
}

// Tries setting a shot up on paper. It goes by the forecast, so it gives nothing away.
pub fn what_if(shot: Shot, proposal: Proposal) -> Text {
  outlook = proposal.outlook
  now = outlook.now + (outlook.changeover_to(shot)?.minutes else 0)
  then = propose(Outlook { ..outlook, now, setup: shot.setup, on_camera: shot }, proposal.draft)
  turn = match then.slot_for(shot) {
    some(slot) if then.slots.first() == slot => "it should roll at {clock(slot.span.from)}"
    some(slot) => "the proposal would still put it off until {clock(slot.span.from)}"
    none => "the proposal would leave it out"
  }

  costs_favorite = proposal.keeps_favorite() and not then.keeps_favorite()
  "If you set it up now, {turn}."
    + " Scenes complete or due: {kept_scenes(proposal).size} → {kept_scenes(then).size}."
    + " Shots planned: {proposal.slots.size} → {then.slots.size}."
    + if costs_favorite { " It would cost the favorite." } else { "" }
}
