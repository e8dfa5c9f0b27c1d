// Puts times on a list of shots. It's handed the order, and only decides when each one fits.
import ./hours {
  Span, after_lunch, at, earliest_lunch, fed_and_ready, fits_lunch, latest_lunch, lunch_from,
}
import ./outlook { Outlook }
import ./script { Changeover, Setup, Shot, changeover }
import ./sky { Light, Sky }

// A shot that's still wanted, the light that it has to match, and the hours that its cast allows.
pub data Job { shot: Shot, light: Light, hours: Span }

// The claims below go by this too, so it says for itself that only the end moves, and to 16:00.
fn Job.by_lunch(self) -> Job {
  claim result.shot == @shot and result.light == @light
  claim result.hours == @hours.overlap(Span { from: @hours.from, to: at(16, 0) })

  Job { ..self, hours: Span { ..@hours, to: min(@hours.to, latest_lunch) } }
}

// Once the slot before is over, the crew does `changeover` and has any `lunch`, and then waits for
// `span`. `is_before_lunch` says that lunch is still owed afterward.
pub data Slot {
  job: Job,
  changeover: Changeover?,
  span: Span,
  lunch: Span? = none,
  is_before_lunch: Bool = false,
}

// Each job gets the first time that suits it after the one before. One that has none is left out.
// Any lunch that's owed comes after the first `lunch_place` jobs, or else as late as it can.
pub fn timetable(outlook: Outlook, jobs: [Job], lunch_place: Int? = none) -> List<Slot> {
  claim every slot in result {
    jobs.has(slot.job) and suits(slot.span, slot.job, outlook.forecast)
  }

  claim leaves_time_to_start(result, outlook) and leaves_time_to_relight(result)
  claim is_in_time_order(result)
  claim is_workable(result, outlook) and leaves_time_for_lunch(result, outlook)

  // Leaving everything out would keep those rules too, so a job that's left out has no room left.
  claim every job in jobs {
    (any slot in result { slot.job == job }) or not fits_after(result, job, outlook)
  }

  var slots = List<Slot>()
  for done, job in jobs {
    invariant every earlier in jobs[..done] {
      (any slot in slots { slot.job == earlier }) or not fits_after(slots, earlier, outlook)
    }

    wants_lunch = lunch_place is some(place) and place <= done
    if slot_after(slots, job, outlook, wants_lunch) is some(slot) { slots.push(slot) }
  }

  slots
}

// The slot that a job would get if it came next. It goes on whichever side of lunch has room for
// it. If both have, lunch comes first if it's wanted, or if the crew would be waiting anyway.
fn slot_after(slots: [Slot], job: Job, outlook: Outlook, wants_lunch: Bool) -> Slot? {
  hungry =
    slot_before_lunch(slots, job, outlook) else return slot_with_lunch_done(slots, job, outlook)
  ready = (slots.last()?.span.to else outlook.now) + (hungry.changeover?.minutes else 0)
  if not wants_lunch and hungry.span.from < after_lunch(ready) { return hungry }
  slot_with_lunch_done(slots, job, outlook) else hungry
}

// The slot that a job would get if it came next, and lunch was put off. It's none if none is owed.
pub fn slot_before_lunch(slots: [Slot], job: Job, outlook: Outlook) -> Slot? {
  claim is_soonest(result, job, true, crew_after(slots, outlook), outlook.forecast)

  if not owes_lunch_after(slots, outlook) { return none }
  (free_at, work) = gap_after(slots, job, outlook)
  span = try first_fit(job.by_lunch(), free_at + (work?.minutes else 0), outlook.forecast)
  Slot { job, changeover: work, span, is_before_lunch: true }
}

// The slot that a job would get if it came next, after lunch if that's still owed.
pub fn slot_with_lunch_done(slots: [Slot], job: Job, outlook: Outlook) -> Slot? {
  claim is_soonest(result, job, false, crew_after(slots, outlook), outlook.forecast)

  (free_at, work) = gap_after(slots, job, outlook)
  ready = free_at + (work?.minutes else 0)
  if not owes_lunch_after(slots, outlook) {
    return Slot { job, changeover: work, span: try first_fit(job, ready, outlook.forecast) }
  }

  // If it's too soon to eat, the crew does the changeover meanwhile.
  lunch = lunch_from(if free_at < earliest_lunch { max(ready, earliest_lunch) } else { free_at })
  Slot {
    job,
    changeover: work,
    lunch,
    span: try first_fit(job, after_lunch(ready), outlook.forecast),
  }
}

fn owes_lunch_after(slots: [Slot], outlook: Outlook) -> Bool {
  slots.last()?.is_before_lunch else outlook.owes_lunch
}

// When the crew is free, and what they have to do before this job.
fn gap_after(slots: [Slot], job: Job, outlook: Outlook) -> (Int, Changeover?) {
  last = slots.last() else return (outlook.now, outlook.changeover_to(job.shot))
  (last.span.to, changeover(last.job.shot.setup, job.shot.setup))
}

// A shot gets its full allowance if there's room, and is squeezed in if there's room for one take.
fn first_fit(job: Job, earliest: Int, sky: Sky) -> Span? {
  claim if result is some(span) { earliest <= span.from and suits(span, job, sky) }
  claim (result is not none) == has_room(job, earliest, sky)
  claim if result is some(span) { has_two_takes(span, job, sky) }
  claim every other: Span {
    if earliest <= other.from and has_two_takes(other, job, sky) {
      result is some(span) and span.to <= other.to
    }
  }

  for spell in sky.spells {
    if spell.light != job.light { continue }
    from = max(earliest, max(job.hours.from, spell.span.from))
    limit = min(job.hours.to, spell.span.to)
    if from + job.shot.minutes <= limit {
      return Span { from, to: min(from + job.shot.allowance(), limit) }
    }
  }

  none
}

pub spec fn suits(span: Span, job: Job, sky: Sky) -> Bool {
  span.from + job.shot.minutes <= span.to
    and job.hours.covers(span)
    and any spell in sky.spells { spell.light == job.light and spell.span.covers(span) }
}

// The span has two takes, or at least one if the light or the job's hours end before then.
pub spec fn has_two_takes(span: Span, job: Job, sky: Sky) -> Bool {
  opaque

  any spell in sky.spells {
    spell.light == job.light
      and max(job.hours.from, spell.span.from) <= span.from
      and span.from + job.shot.minutes <= span.to
      and span.to == min(span.from + 2 * job.shot.minutes, min(job.hours.to, spell.span.to))
  }
}

// The slot has two takes where they fit. Before lunch, 16:00 is a finishing time too.
pub spec fn is_full_length(slot: Slot, sky: Sky) -> Bool {
  has_two_takes(slot.span, if slot.is_before_lunch { slot.job.by_lunch() } else { slot.job }, sky)
}

// If the crew could give this job its two takes on this side of lunch, then `found` is a slot
// there, and it's over at least as soon.
pub spec fn is_soonest(
  found: Slot?,
  job: Job,
  is_before_lunch: Bool,
  crew: Crew,
  sky: Sky,
) -> Bool {
  (if found is some(slot) { slot.job == job and slot.is_before_lunch == is_before_lunch })
    and every other: Slot {
      is_rival = other.job == job and other.is_before_lunch == is_before_lunch
      if is_rival and crew.is_ready_for(other) and is_full_length(other, sky) {
        found is some(slot) and slot.span.to <= other.span.to
      }
    }
}

// When the crew is free, where the camera is then, and whether they've still to have lunch.
pub spec data Crew { free_at: Int, setup: Setup, owes_lunch: Bool, on_camera: Shot? = none }

pub spec fn crew_after(slots: [Slot], outlook: Outlook) -> Crew {
  last = slots.last() else return Crew {
    free_at: outlook.now,
    setup: outlook.setup,
    owes_lunch: outlook.owes_lunch,
    on_camera: outlook.on_camera,
  }

  last.crew()
}

pub spec fn Slot.crew(self) -> Crew {
  Crew { free_at: @span.to, setup: @job.shot.setup, owes_lunch: @is_before_lunch }
}

spec fn Crew.ready_for(self, shot: Shot) -> Int {
  @free_at + if @on_camera == shot { 0 } else { changeover(@setup, shot.setup).minutes }
}

// There's time for the changeover, and for lunch if the slot needs it to be over.
pub spec fn Crew.is_ready_for(self, slot: Slot) -> Bool {
  ready = @ready_for(slot.job.shot)
  if slot.is_before_lunch { return @owes_lunch and ready <= slot.span.from }
  (if @owes_lunch { fed_and_ready(ready) } else { ready }) <= slot.span.from
}

// Each shot has two takes where they fit, and there'd be time to get ready for it if any of the
// earlier ones were left out.
pub spec fn is_workable(slots: [Slot], outlook: Outlook) -> Bool {
  (every slot in slots {
    is_full_length(slot, outlook.forecast) and crew_after([], outlook).is_ready_for(slot)
  })
    and every later in 0..slots.size {
      every earlier in 0..later { slots[earlier].crew().is_ready_for(slots[later]) }
    }
}

// Lunch comes just before the first slot that isn't over by then, and has room there.
pub spec fn leaves_time_for_lunch(slots: [Slot], outlook: Outlook) -> Bool {
  (if slots.first() is some(first) { has_any_lunch_due(first, crew_after([], outlook)) })
    and every i in 1..slots.size { has_any_lunch_due(slots[i], slots[i - 1].crew()) }
}

spec fn has_any_lunch_due(slot: Slot, crew: Crew) -> Bool {
  is_due = crew.owes_lunch and not slot.is_before_lunch
  lunch = slot.lunch else return not is_due
  is_due and fits_lunch(lunch, crew.free_at, slot.changeover?.minutes else 0, slot.span.from)
}

// Whether one take would fit in the job's light and hours, from `earliest` on.
spec fn has_room(job: Job, earliest: Int, sky: Sky) -> Bool {
  any spell in sky.spells {
    start = max(earliest, max(job.hours.from, spell.span.from))
    spell.light == job.light and start + job.shot.minutes <= min(job.hours.to, spell.span.to)
  }
}

pub spec fn fits_after(slots: [Slot], job: Job, outlook: Outlook) -> Bool {
  opaque

  crew = crew_after(slots, outlook)
  (ready, sky) = (crew.ready_for(job.shot), outlook.forecast)
  if not crew.owes_lunch { return has_room(job, ready, sky) }
  has_room(job.by_lunch(), ready, sky) or has_room(job, fed_and_ready(ready), sky)
}

// The first shot starts no sooner than now plus its changeover, which only the shot on camera
// skips.
pub spec fn leaves_time_to_start(slots: [Slot], outlook: Outlook) -> Bool {
  first = slots.first() else return true
  if outlook.on_camera == first.job.shot {
    first.changeover is none and outlook.now <= first.span.from
  } else {
    work = changeover(outlook.setup, first.job.shot.setup)
    first.changeover == work and outlook.now + work.minutes <= first.span.from
  }
}

pub spec fn leaves_time_to_relight(slots: [Slot]) -> Bool {
  every i in 1..slots.size {
    work = changeover(slots[i - 1].job.shot.setup, slots[i].job.shot.setup)
    slots[i].changeover == work and slots[i - 1].span.to + work.minutes <= slots[i].span.from
  }
}

pub spec fn is_in_time_order(slots: [Slot]) -> Bool {
  every later in 0..slots.size {
    every earlier in 0..later { slots[earlier].span.to < slots[later].span.to }
  }
}
