// The kinds of light, and when each of them falls on the set.
import ./hours { Span, crew_call, golden_hour, sunset, wrap }

// `hours` is when a light is possible at all, whatever the clouds do.
pub table Light | label: Str     | hours: Span {
  sun           | "sun"          | Span { from: crew_call, to: golden_hour }
  cloud         | "cloud"        | Span { from: crew_call, to: golden_hour }
  golden        | "golden light" | Span { from: golden_hour, to: sunset }
  lamp          | "lamplight"    | Span { from: crew_call, to: wrap }
}

// A stretch of time in which one light holds steady.
pub data Spell { light: Light, span: Span }

// The outdoor spells in order, and then the kitchen's lamps, which burn all day.
pub type Sky { pub readonly spells: List<Spell> }
  claim every spell in @spells { spell.light.hours.covers(spell.span) }
  // No place ever has two lights at once.
  claim every a in @spells {
    every b in @spells { a == b or are_apart(a, b) }
  }
  // The spells of each light are in time order.
  claim every later in 0..@spells.size {
    every earlier in 0..later {
      @spells[earlier].light != @spells[later].light
        or @spells[earlier].span.to <= @spells[later].span.from
    }
  }

spec fn are_apart(a: Spell, b: Spell) -> Bool {
  (a.light == :lamp) != (b.light == :lamp) or a.span.to <= b.span.from or b.span.to <= a.span.from
}

// The day starts in sun, and flips between sun and cloud at each of `changes`. In the golden hour
// the sun is below the clouds, so they no longer matter.
pub fn Sky.new(changes: [Int]) -> Sky {
  var spells = List<Spell>(), from = crew_call, is_sunny = true
  for change in changes {
    if not (from < change < golden_hour) { continue }
    spells.push(daylight(is_sunny, from, change))
    from = change
    is_sunny = not is_sunny
  }

  spells.push(daylight(is_sunny, from, golden_hour))
  spells.push(Spell { light: :golden, span: Light.golden.hours })
  spells.push(Spell { light: :lamp, span: Light.lamp.hours })
  Sky { spells }
}

fn daylight(is_sunny: Bool, from: Int, to: Int) -> Spell {
  Spell { light: if is_sunny { :sun } else { :cloud }, span: Span { from, to } }
}

// Returns none when there's nothing to shoot by, as there isn't outdoors after sunset.
pub fn Sky.spell_at(self, time: Int, is_indoors: Bool = false) -> Spell? {
  claim if result is some(spell) { @spells.has(spell) }
  claim every spell in @spells {
    (result == spell)
      == ((spell.light == :lamp) == is_indoors and spell.span.from <= time < spell.span.to)
  }

  @spells.first_where(spell => (spell.light == :lamp) == is_indoors and spell.span.has(time))
}
