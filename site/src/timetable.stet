// Puts times on a list of shots. It's handed the order, and only decides when each one fits.
import ./hours { Span }
import ./outlook { Outlook }
import ./script { Changeover, Shot, changeover }
import ./sky { Light, Sky }

// A shot that's still wanted, the light that it has to match, and the hours that its cast allows.
pub data Job { shot: Shot, light: Light, hours: Span }

// The crew does `changeover` as soon as the slot before is over, and then waits for `span`.
pub data Slot { job: Job, changeover: Changeover?, span: Span }

// Each job gets the first time that suits it after the one before. One that has none is left out.
pub fn timetable(outlook: Outlook, jobs: [Job]) -> List<Slot> {
  claim every slot in result {
    jobs.has(slot.job) and suits(slot.span, slot.job, outlook.forecast)
  }

  claim leaves_time_to_start(result, outlook) and leaves_time_to_relight(result)
  claim is_in_time_order(result)

  // Leaving everything out would keep those rules too, so a job that's left out has no room left.
  claim every job in jobs {
    (any slot in result { slot.job == job }) or not fits_after(result, job, outlook)
  }

  var slots = List<Slot>()
  for done, job in jobs {
    invariant every earlier in jobs[..done] {
      (any slot in slots { slot.job == earlier }) or not fits_after(slots, earlier, outlook)
    }

    if slot_after(slots, job, outlook) is some(slot) { slots.push(slot) }
  }

  slots
}

// The slot that a job would get if it came next.
pub fn slot_after(slots: [Slot], job: Job, outlook: Outlook) -> Slot? {
  (free_at, work) = if slots.last() is some(last) {
    (last.span.to, some(changeover(last.job.shot.setup, job.shot.setup)))
  } else {
    (outlook.now, outlook.changeover_to(job.shot))
  }

  span = try first_fit(job, free_at + (work?.minutes else 0), outlook.forecast)
  Slot { job, changeover: work, span }
}

// A shot gets its full allowance if there's room, and is squeezed in if there's room for one take.
fn first_fit(job: Job, earliest: Int, sky: Sky) -> Span? {
  claim if result is some(span) { earliest <= span.from and suits(span, job, sky) }
  claim (result is not none) == has_room(job, earliest, sky)

  for spell in sky.spells {
    if spell.light != job.light { continue }
    from = max(earliest, max(job.hours.from, spell.span.from))
    limit = min(job.hours.to, spell.span.to)
    if from + job.shot.minutes <= limit {
      return Span { from, to: min(from + job.shot.allowance(), limit) }
    }
  }

  none
}

pub spec fn suits(span: Span, job: Job, sky: Sky) -> Bool {
  span.from + job.shot.minutes <= span.to
    and job.hours.covers(span)
    and any spell in sky.spells { spell.light == job.light and spell.span.covers(span) }
}

// Whether one take would fit in the job's light and hours, from `earliest` on.
spec fn has_room(job: Job, earliest: Int, sky: Sky) -> Bool {
  any spell in sky.spells {
    start = max(earliest, max(job.hours.from, spell.span.from))
    spell.light == job.light and start + job.shot.minutes <= min(job.hours.to, spell.span.to)
  }
}

pub spec fn fits_after(slots: [Slot], job: Job, outlook: Outlook) -> Bool {
  opaque

  ready = if slots.last() is some(last) {
    last.span.to + changeover(last.job.shot.setup, job.shot.setup).minutes
  } else {
    outlook.now + (outlook.changeover_to(job.shot)?.minutes else 0)
  }

  has_room(job, ready, outlook.forecast)
}

// The first shot starts no sooner than now plus its changeover, which only the shot on camera
// skips.
pub spec fn leaves_time_to_start(slots: [Slot], outlook: Outlook) -> Bool {
  first = slots.first() else return true
  if outlook.on_camera == first.job.shot {
    first.changeover is none and outlook.now <= first.span.from
  } else {
    work = changeover(outlook.setup, first.job.shot.setup)
    first.changeover == work and outlook.now + work.minutes <= first.span.from
  }
}

pub spec fn leaves_time_to_relight(slots: [Slot]) -> Bool {
  every i in 1..slots.size {
    work = changeover(slots[i - 1].job.shot.setup, slots[i].job.shot.setup)
    slots[i].changeover == work and slots[i - 1].span.to + work.minutes <= slots[i].span.from
  }
}

pub spec fn is_in_time_order(slots: [Slot]) -> Bool {
  every later in 0..slots.size {
    every earlier in 0..later { slots[earlier].span.to < slots[later].span.to }
  }
}
