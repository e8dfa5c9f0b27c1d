// The fixed times of the shooting day. A time is a number of minutes since midnight.

pub const crew_call = at(10, 0)
pub const golden_hour = at(17, 20)
pub const sunset = at(18, 30)
pub const wrap = at(19, 30)

// Lunch may begin at either of these times, or at any between them.
pub const earliest_lunch = at(13, 0)
pub const latest_lunch = at(16, 0)
pub const lunch_minutes = 30

pub fn at(hour: Int, minute: Int) -> Int { hour * 60 + minute }

// A stretch of the day, which includes `from` and stops just short of `to`.
pub data Span { from: Int, to: Int }

pub fn Span.minutes(self) -> Int { @to - @from }

pub fn Span.has(self, time: Int) -> Bool { @from <= time < @to }

pub fn Span.covers(self, other: Span) -> Bool { @from <= other.from and other.to <= @to }

// If the two don't meet, the result ends before it begins, and so nothing fits in it.
pub fn Span.overlap(self, other: Span) -> Span {
  Span { from: max(@from, other.from), to: min(@to, other.to) }
}

pub spec fn Span.is_apart_from(self, other: Span) -> Bool { @to <= other.from or other.to <= @from }

pub fn lunch_from(start: Int) -> Span { Span { from: start, to: start + lunch_minutes } }

// Lunch takes half an hour, and begins from 13:00 to 16:00.
pub spec fn is_proper_lunch(lunch: Span) -> Bool {
  at(13, 0) <= lunch.from <= at(16, 0) and lunch.to == lunch.from + 30
}

// The crew is free from `free_at`, and has both lunch and a changeover of `work` minutes before
// `start`. The changeover comes wholly before lunch or wholly after it.
pub spec fn fits_lunch(lunch: Span, free_at: Int, work: Int, start: Int) -> Bool {
  is_proper_lunch(lunch)
    and ((free_at + work <= lunch.from and lunch.to <= start)
      or (free_at <= lunch.from and lunch.to + work <= start))
}

// When a crew that would have been ready at `ready` is ready, if it has lunch as well.
pub fn after_lunch(ready: Int) -> Int {
  claim result == fed_and_ready(ready)

  max(ready, earliest_lunch) + lunch_minutes
}

pub spec fn fed_and_ready(ready: Int) -> Int { max(ready, at(13, 0)) + 30 }

// That's the soonest that lunch allows, at whatever time it's called.
pub proof fn no_lunch_is_sooner(free_at: Int, work: Int, start: Int) {
  require free_at <= latest_lunch and 0 <= work <= 60

  claim (fed_and_ready(free_at + work) <= start)
    == any from in at(13, 0)..=at(16, 0) { fits_lunch(lunch_from(from), free_at, work, start) }

  soonest = if free_at < earliest_lunch { max(free_at + work, earliest_lunch) } else { free_at }
  prove (fed_and_ready(free_at + work) <= start)
    == fits_lunch(lunch_from(soonest), free_at, work, start)
}

// The crew, who start at the crew call and stop at `end`, never work for over six hours on end.
pub spec fn is_fed_in_time(lunch: Span?, end: Int) -> Bool {
  meal = lunch else return end - crew_call <= 6 * 60
  meal.from - crew_call <= 6 * 60 and end - meal.to <= 6 * 60
}

pub fn clock(time: Int) -> Text { "{time / 60}:{(time % 60).zero_pad(2)}" }

pub fn duration(minutes: Int) -> Text {
  if minutes < 60 { return "{minutes} min" }
  if minutes % 60 == 0 { return "{minutes / 60} h" }
  "{minutes / 60} h {minutes % 60} min"
}

expect clock(at(17, 5)) == "17:05"
expect [0, 59, 60, 135].map(duration) == ["0 min", "59 min", "1 h", "2 h 15 min"]
