// Puts times on a list of shots. It's handed the order, and only decides when each one fits.
import ./hours { Span }
import ./outlook { Outlook }
import ./script { Changeover, Setup, Shot, changeover }
import ./sky { Light, Sky }

// A shot that's still wanted, the light that it has to match, and the hours that its cast allows.
pub data Job { shot: Shot, light: Light, hours: Span }

// The crew does `changeover` as soon as the slot before is over, and then waits for `span`.
pub data Slot { job: Job, changeover: Changeover?, span: Span }

// Each job gets the first time that suits it after the one before. One that has none is left out.
pub fn timetable(outlook: Outlook, jobs: [Job]) -> List<Slot> {
  claim every slot in result {
    jobs.has(slot.job) and suits(slot.span, slot.job, outlook.forecast)
  }

  claim leaves_time_to_start(result, outlook) and leaves_time_to_relight(result)
  claim is_in_time_order(result)
  claim is_workable(result, outlook)

  // Leaving everything out would keep those rules too, so a job that's left out has no room left.
  claim every job in jobs {
    (any slot in result { slot.job == job }) or not fits_after(result, job, outlook)
  }

  var slots = List<Slot>()
  for done, job in jobs {
    invariant every earlier in jobs[..done] {
      (any slot in slots { slot.job == earlier }) or not fits_after(slots, earlier, outlook)
    }

    if slot_after(slots, job, outlook) is some(slot) { slots.push(slot) }
  }

  slots
}

// The slot that a job would get if it came next.
pub fn slot_after(slots: [Slot], job: Job, outlook: Outlook) -> Slot? {
  // If there's any span for the job, it gets a slot, and one that's over at least as soon.
  claim if result is some(slot) {
    slot.job == job and is_soonest(slot, crew_after(slots, outlook), outlook.forecast)
  }

  claim every other: Span {
    if crew_after(slots, outlook).ready_for(job.shot) <= other.from
        and has_two_takes(other, job, outlook.forecast) {
      result is some(slot) and slot.span.to <= other.to
    }
  }

  (free_at, work) = if slots.last() is some(last) {
    (last.span.to, some(changeover(last.job.shot.setup, job.shot.setup)))
  } else {
    (outlook.now, outlook.changeover_to(job.shot))
  }

  span = try first_fit(job, free_at + (work?.minutes else 0), outlook.forecast)
  Slot { job, changeover: work, span }
}

// A shot gets its full allowance if there's room, and is squeezed in if there's room for one take.
fn first_fit(job: Job, earliest: Int, sky: Sky) -> Span? {
  claim if result is some(span) { earliest <= span.from and suits(span, job, sky) }
  claim (result is not none) == has_room(job, earliest, sky)
  claim if result is some(span) { has_two_takes(span, job, sky) }
  claim every other: Span {
    if earliest <= other.from and has_two_takes(other, job, sky) {
      result is some(span) and span.to <= other.to
    }
  }

  for spell in sky.spells {
    if spell.light != job.light { continue }
    from = max(earliest, max(job.hours.from, spell.span.from))
    limit = min(job.hours.to, spell.span.to)
    if from + job.shot.minutes <= limit {
      return Span { from, to: min(from + job.shot.allowance(), limit) }
    }
  }

  none
}

pub spec fn suits(span: Span, job: Job, sky: Sky) -> Bool {
  span.from + job.shot.minutes <= span.to
    and job.hours.covers(span)
    and any spell in sky.spells { spell.light == job.light and spell.span.covers(span) }
}

// The span has two takes, or at least one if the light or the job's hours end before then.
pub spec fn has_two_takes(span: Span, job: Job, sky: Sky) -> Bool {
  opaque

  any spell in sky.spells {
    spell.light == job.light
      and max(job.hours.from, spell.span.from) <= span.from
      and span.from + job.shot.minutes <= span.to
      and span.to == min(span.from + 2 * job.shot.minutes, min(job.hours.to, spell.span.to))
  }
}

// However the crew gave this job its two takes, it wouldn't be over any sooner.
pub spec fn is_soonest(slot: Slot, crew: Crew, sky: Sky) -> Bool {
  every other: Span {
    if crew.ready_for(slot.job.shot) <= other.from and has_two_takes(other, slot.job, sky) {
      slot.span.to <= other.to
    }
  }
}

// When the crew is free, and where the camera is then.
pub spec data Crew { free_at: Int, setup: Setup, on_camera: Shot? = none }

pub spec fn crew_after(slots: [Slot], outlook: Outlook) -> Crew {
  last = slots.last()
    else return Crew { free_at: outlook.now, setup: outlook.setup, on_camera: outlook.on_camera }
  Crew { free_at: last.span.to, setup: last.job.shot.setup }
}

pub spec fn Crew.ready_for(self, shot: Shot) -> Int {
  @free_at + if @on_camera == shot { 0 } else { changeover(@setup, shot.setup).minutes }
}

// Each shot has two takes where they fit, and there'd be time to get ready for it if any of the
// earlier ones were left out.
pub spec fn is_workable(slots: [Slot], outlook: Outlook) -> Bool {
  (every slot in slots {
    has_two_takes(slot.span, slot.job, outlook.forecast)
      and crew_after([], outlook).ready_for(slot.job.shot) <= slot.span.from
  })
    and every later in 0..slots.size {
      every earlier in 0..later {
        work = changeover(slots[earlier].job.shot.setup, slots[later].job.shot.setup)
        slots[earlier].span.to + work.minutes <= slots[later].span.from
      }
    }
}

// Whether one take would fit in the job's light and hours, from `earliest` on.
spec fn has_room(job: Job, earliest: Int, sky: Sky) -> Bool {
  any spell in sky.spells {
    start = max(earliest, max(job.hours.from, spell.span.from))
    spell.light == job.light and start + job.shot.minutes <= min(job.hours.to, spell.span.to)
  }
}

pub spec fn fits_after(slots: [Slot], job: Job, outlook: Outlook) -> Bool {
  opaque

  ready = if slots.last() is some(last) {
    last.span.to + changeover(last.job.shot.setup, job.shot.setup).minutes
  } else {
    outlook.now + (outlook.changeover_to(job.shot)?.minutes else 0)
  }

  has_room(job, ready, outlook.forecast)
}

// The first shot starts no sooner than now plus its changeover, which only the shot on camera
// skips.
pub spec fn leaves_time_to_start(slots: [Slot], outlook: Outlook) -> Bool {
  first = slots.first() else return true
  if outlook.on_camera == first.job.shot {
    first.changeover is none and outlook.now <= first.span.from
  } else {
    work = changeover(outlook.setup, first.job.shot.setup)
    first.changeover == work and outlook.now + work.minutes <= first.span.from
  }
}

pub spec fn leaves_time_to_relight(slots: [Slot]) -> Bool {
  every i in 1..slots.size {
    work = changeover(slots[i - 1].job.shot.setup, slots[i].job.shot.setup)
    slots[i].changeover == work and slots[i - 1].span.to + work.minutes <= slots[i].span.from
  }
}

pub spec fn is_in_time_order(slots: [Slot]) -> Bool {
  every later in 0..slots.size {
    every earlier in 0..later { slots[earlier].span.to < slots[later].span.to }
  }
}
