// The simulated shoot: the calls that an assistant director can make, and what comes of each.
import ./footage { Footage, Outcome, Take }
import ./fortune { Fortune }
import ./hours {
  Span, crew_call, earliest_lunch, is_fed_in_time, is_proper_lunch, latest_lunch, lunch_from,
  sunset, wrap,
}
import ./script { Actor, Changeover, OptionalShot, Setup, Shot, changeover }
import ./sky { Sky }

pub type Call =
  | set_up(Shot)
  | roll
  | wait(until: Int)
  | drop(List<Shot>)
  | restore(Shot)
  | lunch
  | wrap
  | make_favorite(OptionalShot)
  | clear_favorite

pub type Refusal =
  | wrapped
  | no_shot
  | no_change
  | dropped
  | in_makeup(Actor)
  | must_finish(Actor)
  | too_dark
  | too_late
  | no_lunch_today
  | too_soon_for_lunch
  | had_lunch(Span)
  | lunch_is_due

// Time that the crew spent getting ready for a shot.
pub data Rigging { work: Changeover, span: Span }

pub type Day {
  pub readonly fortune: Fortune,
  pub readonly has_lunch: Bool,
  pub readonly now: Int = crew_call,
  pub readonly setup: Setup = :tower,
  pub readonly on_camera: Shot? = none,
  pub readonly footage: Footage = Footage {},
  pub readonly rigging: List<Rigging> = [],
  pub readonly dropped: List<Shot> = [],
  // When the crew had lunch, once they have.
  pub readonly lunch: Span? = none,
  pub readonly is_wrapped: Bool = false,
}
  claim crew_call <= @now <= wrap
  // Whatever is called, and however long a take runs, nobody works outside their hours.
  claim every it in @footage.takes {
    every actor in it.shot.cast {
      @fortune.makeup_ends(actor) <= it.span.from and it.span.to <= actor.finish
    }
  }
  // The light that's written on a good take is the one that really fell on it.
  claim every it in @footage.takes { is_truly_lit(it, @fortune.sky()) }
  claim every it in @footage.takes { it.span.from + it.shot.minutes <= it.span.to }
  // The camera stands where its shot needs it.
  claim if @on_camera is some(shot) { shot.setup == @setup }
  // On a day with lunch, whatever is called, the crew never works over six hours without a meal.
  claim if @has_lunch { is_fed_in_time(@lunch, @now) }
  claim if @lunch is some(lunch) { @has_lunch and is_proper_lunch(lunch) and lunch.to <= @now }
  // Nothing is shot or set up during lunch.
  claim every it in @footage.takes { is_worked(it.span, @lunch, @now) }
  claim every it in @rigging { is_worked(it.span, @lunch, @now) }

spec fn is_worked(span: Span, lunch: Span?, now: Int) -> Bool {
  span.to <= now and if lunch is some(meal) { span.is_apart_from(meal) }
}

// A good take's light held where the camera stood, from the take's first minute to its last.
pub spec fn is_truly_lit(it: Take, sky: Sky) -> Bool {
  :usable(light, _) = it.outcome else return true
  every minute in it.span.from..it.span.to {
    sky.spell_at(minute, is_indoors: it.shot.setup.is_indoors)?.light == light
  }
}

pub fn Day.new(fortune: Fortune, has_lunch: Bool = false) -> Day { Day { fortune, has_lunch } }

pub fn Day.owes_lunch(self) -> Bool { @has_lunch and @lunch is none and not @is_wrapped }

// Returns false if the call is refused.
pub fn Day.make(edit self, call: Call) -> Bool {
  claim result == (old @refusal(call) is none)
  claim result or identical(self, old self)
  claim @fortune == old @fortune and @has_lunch == old @has_lunch and @now >= old @now

  // Lunch can be called once, from 13:00. It changes nothing but the time.
  claim if call == :lunch { result == (old @owes_lunch() and old @now >= earliest_lunch) }
  claim if result and call == :lunch {
    identical(self, Day {
      ..old self,
      now: old @now + 30,
      lunch: Span { from: old @now, to: @now },
    })
  } else {
    @lunch == old @lunch
  }

  // Choosing or clearing the favorite changes nothing else, so it moves no clock and alters no
  // take. No other call changes the favorite, even one that drops it or loses its scene.
  claim match call {
    :make_favorite(shot) if result => identical(self, with_favorite(old self, shot))
    :clear_favorite if result => identical(self, with_favorite(old self, none))
    else => @footage.favorite == old @footage.favorite
  }

  // Until the wrap, any other optional shot can be made the favorite, and it can always be cleared.
  claim if call is :make_favorite(shot) {
    result == (not old @is_wrapped and old @footage.favorite != shot)
  }

  claim if call == :clear_favorite {
    result == (not old @is_wrapped and old @footage.favorite is not none)
  }

  // Only rolling changes the takes. It adds one of the shot on camera, for the time that passed.
  claim if result and call == :roll {
    @footage.takes.last() is some(it)
      and @footage.takes == old @footage.takes + [it]
      and old @on_camera == it.shot
      and it.span == Span { from: old @now, to: @now }
  } else {
    @footage.takes == old @footage.takes
  }

  // Only setting up brings a shot on camera, and that takes its whole changeover.
  claim if result and call is :set_up(shot) {
    @on_camera == shot and @now == old @now + changeover(old @setup, shot.setup).minutes
  } else {
    @setup == old @setup and (@on_camera == old @on_camera or @on_camera is none)
  }

  if @refusal(call) is not none { return false }
  match call {
    :set_up(shot) => @set_up(shot)
    :roll => if @on_camera is some(shot) { @roll(shot) }
    :wait(until) => @now = until
    :drop(shots) => @drop(shots)
    :restore(shot) => @dropped.retain(other => other != shot)
    :lunch => @break_for_lunch()
    :wrap => @is_wrapped = true
    :make_favorite(shot) => @footage.favorite = shot
    :clear_favorite => @footage.favorite = none
  }

  true
}

// How the day would stand if this call were made.
pub fn Day.after(self, call: Call) -> Day {
  var day = self
  _ = day.make(call)
  day
}

spec fn with_favorite(day: Day, favorite: OptionalShot?) -> Day {
  Day { ..day, footage: Footage { ..day.footage, favorite } }
}

pub fn Day.refusal(self, call: Call) -> Refusal? {
  if @is_wrapped { return :wrapped }
  match call {
    :set_up(shot) if @on_camera == shot => :no_change
    :set_up(shot) if @dropped.has(shot) => :dropped
    :set_up(shot) => {
      ready = @now + changeover(@setup, shot.setup).minutes
      lateness(shot, ready) else @hunger(ready)
    }
    :roll => @roll_refusal()
    :wait(until) if until <= @now => :no_change
    :wait(until) if until > wrap => :too_late
    :wait(until) => @hunger(until)
    :drop(shots) if shots.all(shot => @dropped.has(shot)) => :no_change
    :restore(shot) if not @dropped.has(shot) => :no_change
    :lunch => @lunch_refusal()
    :make_favorite(shot) if @footage.favorite == shot => :no_change
    :clear_favorite if @footage.favorite is none => :no_change
    else => none
  }
}

fn Day.roll_refusal(self) -> Refusal? {
  shot = @on_camera else return :no_shot
  if shot.cast.first_where(actor => @now < @fortune.makeup_ends(actor)) is some(actor) {
    return :in_makeup(actor)
  }

  lateness(shot, @now) else @hunger(@now + shot.minutes)
}

fn Day.lunch_refusal(self) -> Refusal? {
  if not @has_lunch { return :no_lunch_today }
  if @lunch is some(lunch) { return :had_lunch(lunch) }
  if @now < earliest_lunch { :too_soon_for_lunch } else { none }
}

// Why the crew couldn't go on as late as `end` without a break.
fn Day.hunger(self, end: Int) -> Refusal? {
  if @owes_lunch() and end > latest_lunch { :lunch_is_due } else { none }
}

// Why even a take that goes smoothly couldn't begin as late as `start`.
fn lateness(shot: Shot, start: Int) -> Refusal? {
  end = start + shot.minutes
  if end > wrap { return :too_late }
  if end > sunset and not shot.setup.is_indoors { return :too_dark }
  :must_finish(try shot.cast.first_where(actor => end > actor.finish))
}

fn Day.set_up(edit self, shot: Shot) {
  proved require @refusal(:set_up(shot)) is none

  work = changeover(@setup, shot.setup)
  @rigging.push(Rigging { work, span: Span { from: @now, to: @now + work.minutes } })
  @now += work.minutes
  @setup = shot.setup
  @on_camera = shot
}

fn Day.roll(edit self, shot: Shot) {
  proved require @on_camera == shot and @refusal(:roll) is none

  next = @next_take(shot)
  @now = next.span.to
  @footage.takes.push(next)
}

// A take that runs long is stopped when someone in it has to leave, or when lunch is due.
fn Day.next_take(self, shot: Shot) -> Take {
  luck = @fortune.luck(shot, @footage.take_count(shot) + 1)
  natural_end = @now + shot.minutes + luck.overrun
  stop = if @owes_lunch() { min(shot.finish(), latest_lunch) } else { shot.finish() }
  span = Span { from: @now, to: min(natural_end, stop) }
  spell = @fortune.sky().spell_at(@now, is_indoors: shot.setup.is_indoors)
  outcome: Outcome = if span.to < natural_end {
    :spoiled(if stop < shot.finish() { :lunch_was_due } else { :out_of_time })
  } else if spell is some(steady) and steady.span.covers(span) {
    if luck.mishap is some(mishap) { :spoiled(mishap) } else { :usable(steady.light, luck.stars) }
  } else {
    :spoiled(:light_changed)
  }

  Take { shot, span, outcome }
}

fn Day.break_for_lunch(edit self) {
  proved require @refusal(:lunch) is none

  lunch = lunch_from(@now)
  @now = lunch.to
  @lunch = lunch
}

fn Day.drop(edit self, shots: [Shot]) {
  @dropped = Shot.all.filter(shot => @dropped.has(shot) or shots.has(shot))
  if @on_camera is some(shot) and shots.has(shot) { @on_camera = none }
}
