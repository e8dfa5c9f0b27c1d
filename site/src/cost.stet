// How the search weighs one order against another. A minute of the crew's time costs 1.
import ./hours { Span }
import ./outlook { Outlook }
import ./script { Scene }
import ./sky { Sky }
import ./timetable { Job, Slot, timetable }

pub const unfinished_scene = 20_000
const dropped_essential = 800
const dropped_optional = 100

// This outweighs all the other optional shots and the shot on camera, but never a scene.
const missing_favorite = 5_000

// Walking away from the shot on camera needs a reason, and a very good one if she has only just had
// it set up and it could roll within `short_hold` minutes.
const abandoned_shot = 60
const overruled_call = 1_500
const short_hold = 10

// An essential shot should have this many minutes of its light and its cast left after its slot.
const safe_margin = 60
const minute_of_margin = 6

// These are for each minute by which a slot is shorter than its allowance.
const squeezed_essential = 80
const squeezed_optional = 8

// What a search is for. The scenes are settled first, and only then is the favorite fitted in.
pub type Goal = most_scenes | favorite_among(settled: List<Scene>)

// The jobs in turn, and how many of them come before any lunch, as a timetable takes them.
pub data Order { jobs: List<Job>, lunch_place: Int? = none }

pub fn Order.slots(self, outlook: Outlook) -> List<Slot> {
  timetable(outlook, @jobs, lunch_place: @lunch_place)
}

pub fn cost(outlook: Outlook, order: Order, goal: Goal) -> Int {
  slots = order.slots(outlook)
  minutes = (slots.last()?.span.to else outlook.now) - outlook.now
  minutes
    + slots.sum(slot => slot_cost(slot, outlook.forecast))
    + dropping_cost(order.jobs, slots, goal)
    + leaving_cost(outlook, order.jobs, slots)
    + favorite_cost(outlook, order.jobs, slots)
}

fn slot_cost(slot: Slot, sky: Sky) -> Int {
  rigging = slot.changeover?.minutes else 0
  squeeze = slot.job.shot.allowance() - slot.span.minutes()
  if not slot.job.shot.is_essential() { return rigging + squeeze * squeezed_optional }
  shortfall = max(0, safe_margin - margin(slot, sky))
  rigging + squeeze * squeezed_essential + shortfall * minute_of_margin
}

// The minutes in which a shot could still be picked up if it misses its slot.
fn margin(slot: Slot, sky: Sky) -> Int {
  later = Span { from: slot.span.to, to: slot.job.hours.to }
  sky.spells.sum(spell => {
    if spell.light == slot.job.light { max(0, spell.span.overlap(later).minutes()) } else { 0 }
  })
}

// The slots are in the jobs' order, so one pass finds the jobs that were left out.
fn dropping_cost(jobs: [Job], slots: [Slot], goal: Goal) -> Int {
  var total = 0, next = 0, unfinished = List<Scene>()
  for job in jobs {
    if slots.get(next)?.job.shot == job.shot {
      next += 1
    } else if job.shot.is_essential() {
      total += dropped_essential
      if not unfinished.has(job.shot.scene) { unfinished.push(job.shot.scene) }
    } else {
      total += dropped_optional
    }
  }

  // A settled scene counts twice, so that it never pays to swap it for another.
  swapped = unfinished.count(scene => goal is :favorite_among(settled) and settled.has(scene))
  total + (unfinished.size + swapped) * unfinished_scene
}

// A take of the favorite only counts in the light that the order has for the rest of its scene. A
// slot only counts if every essential shot has one too, since a Proposal would drop it otherwise.
fn favorite_cost(outlook: Outlook, jobs: [Job], slots: [Slot]) -> Int {
  favorite = outlook.footage.favorite else return 0
  light = jobs.first_where(job => job.shot.scene == favorite.scene)?.light else return 0
  is_planned = slots.any(slot => slot.job.shot == favorite)
    and slots.count(slot => slot.job.shot.is_essential())
      == jobs.count(job => job.shot.is_essential())
  if is_planned or outlook.footage.has(favorite, light) { 0 } else { missing_favorite }
}

fn leaving_cost(outlook: Outlook, jobs: [Job], slots: [Slot]) -> Int {
  called = jobs.first_where(job => outlook.on_camera == job.shot) else return 0
  if slots.first()?.job.shot == called.shot { return 0 }
  is_new = outlook.footage.takes.last()?.shot != called.shot
  is_prompt = timetable(outlook, [called]).any(slot => slot.span.from <= outlook.now + short_hold)
  if is_new and is_prompt { overruled_call } else { abandoned_shot }
}
