// What a proposal means for the next call.
import ./day { Call, Day }
import ./hours { Span, latest_lunch }
import ./outlook { Outlook, describes }
import ./proposal { Proposal }
import ./script { Actor, Changeover, Scene, Shot }
import ./sky { Light }
import ./timetable { Job, Slot, fits_after, timetable }

pub type Hold = for_makeup(Actor) | for_light(Light) | for_lunch

// The suggested call, with all that's needed to put it into words.
pub type Advice =
  | set_up(shot: Shot, work: Changeover)
  | hold(reason: Hold, until: Int)
  | lunch(Span)
  | roll(Job)
  | give_up(Scene)
  | wrap

pub fn advise(proposal: Proposal) -> Advice {
  slot = proposal.slots.first() else {
    scene = scene_to_give_up(proposal) else return :wrap
    return :give_up(scene)
  }

  now = proposal.outlook.now
  start = slot.lunch?.from else slot.span.from

  // A changeover that wouldn't be over by lunch comes after it.
  if slot.changeover is some(work) and now + work.minutes <= start {
    return :set_up(slot.job.shot, work)
  }

  match slot.lunch {
    some(_) if start > now => :hold(:for_lunch, start)
    some(lunch) => :lunch(lunch)
    none if start > now => :hold(hold_before(slot, proposal.outlook), start)
    none => :roll(slot.job)
  }
}

pub fn next_call(proposal: Proposal) -> Call {
  // The day is only wrapped once no shot that's wanted has room.
  claim if result == :wrap {
    every shot: Shot {
      if proposal.draft.job_for(shot, proposal.outlook) is some(job) {
        not fits_after([], job, proposal.outlook)
      }
    }
  }

  // It only suggests giving up a scene when there's nothing that it could shoot first.
  claim if result is :drop(_) { proposal.slots.is_empty() }

  match advise(proposal) {
    :set_up(shot, _) => :set_up(shot)
    :hold(_, until) => :wait(until)
    :lunch(_) => :lunch
    :roll(_) => :roll
    :give_up(scene) => :drop(scene.essentials())
    :wrap => :wrap
  }
}

// A scene at risk keeps the optional shots off the board, even once it has no shot of its own
// there.
fn scene_to_give_up(proposal: Proposal) -> Scene? {
  proposal.drops.first_where(job => job.shot.is_essential())?.shot.scene
}

// The day never refuses the suggested call. So it's never to roll on an actor who is really still
// in makeup, or who would have to leave before a smooth take was over.
pub proof fn suggestion_is_allowed(day: Day, proposal: Proposal) {
  require describes(proposal.outlook, day) and not day.is_wrapped

  claim day.refusal(next_call(proposal)) is none

  if proposal.slots.first() is some(slot) {
    prove not slot.is_before_lunch or slot.span.to <= latest_lunch
    prove (slot.lunch is not none) == (day.owes_lunch() and not slot.is_before_lunch)
  }

  if next_call(proposal) is :drop(shots) {
    prove any job in proposal.drops { shots.has(job.shot) and not day.dropped.has(job.shot) }
  }
}

// The first planned shot other than the one on camera.
pub fn shot_to_move_on_to(proposal: Proposal) -> Shot? {
  proposal.slots.first_where(slot => proposal.outlook.on_camera != slot.job.shot)?.job.shot
}

// The shot on the other side of the door that could roll soonest. Ties go by the proposal's order.
pub fn shot_through_the_door(proposal: Proposal) -> Shot? {
  outlook = proposal.outlook
  jobs = proposal.slots.map(slot => slot.job) + proposal.drops
  beyond = jobs.filter(job => job.shot.setup.is_indoors != outlook.setup.is_indoors)
  beyond.flat_map(job => timetable(outlook, [job])).min_by(slot => slot.span.from)?.job.shot
}

// What the crew is waiting for, if they're ready before this slot begins.
pub fn hold_before(slot: Slot, outlook: Outlook) -> Hold {
  match slot.job.shot.cast.first_where(actor => outlook.ready(actor) == slot.span.from) {
    some(actor) => :for_makeup(actor)
    none => :for_light(slot.job.light)
  }
}
