// The fixed times of the shooting day. A time is a number of minutes since midnight.

pub const crew_call = at(10, 0)
pub const golden_hour = at(17, 20)
pub const sunset = at(18, 30)
pub const wrap = at(19, 30)

pub fn at(hour: Int, minute: Int) -> Int { hour * 60 + minute }

// A stretch of the day, which includes `from` and stops just short of `to`.
pub data Span { from: Int, to: Int }

pub fn Span.minutes(self) -> Int { @to - @from }

pub fn Span.has(self, time: Int) -> Bool { @from <= time < @to }

pub fn Span.covers(self, other: Span) -> Bool { @from <= other.from and other.to <= @to }

// If the two don't meet, the result ends before it begins, and so nothing fits in it.
pub fn Span.overlap(self, other: Span) -> Span {
  Span { from: max(@from, other.from), to: min(@to, other.to) }
}

pub fn clock(time: Int) -> Text { "{time / 60}:{(time % 60).zero_pad(2)}" }

pub fn duration(minutes: Int) -> Text {
  if minutes < 60 { return "{minutes} min" }
  if minutes % 60 == 0 { return "{minutes / 60} h" }
  "{minutes / 60} h {minutes % 60} min"
}

expect clock(at(17, 5)) == "17:05"
expect [0, 59, 60, 135].map(duration) == ["0 min", "59 min", "1 h", "2 h 15 min"]
