// The simulated shoot: the calls that an assistant director can make, and what comes of each.
import ./footage { Footage, Outcome, Take }
import ./fortune { Fortune }
import ./hours { Span, crew_call, sunset, wrap }
import ./script { Actor, Changeover, Setup, Shot, changeover }
import ./sky { Sky }

pub type Call = set_up(Shot) | roll | wait(until: Int) | drop(List<Shot>) | restore(Shot) | wrap

pub type Refusal =
  | wrapped
  | no_shot
  | no_change
  | dropped
  | in_makeup(Actor)
  | must_finish(Actor)
  | too_dark
  | too_late

// Time that the crew spent getting ready for a shot.
pub data Rigging { work: Changeover, span: Span }

pub type Day {
  pub readonly fortune: Fortune,
  pub readonly now: Int = crew_call,
  pub readonly setup: Setup = :tower,
  pub readonly on_camera: Shot? = none,
  pub readonly footage: Footage = Footage {},
  pub readonly rigging: List<Rigging> = [],
  pub readonly dropped: List<Shot> = [],
  pub readonly is_wrapped: Bool = false,
}
  claim crew_call <= @now <= wrap
  // Whatever is called, and however long a take runs, nobody works outside their hours.
  claim every it in @footage.takes {
    every actor in it.shot.cast {
      @fortune.makeup_ends(actor) <= it.span.from and it.span.to <= actor.finish
    }
  }
  // The light that's written on a good take is the one that really fell on it.
  claim every it in @footage.takes { is_truly_lit(it, @fortune.sky()) }
  claim every it in @footage.takes { it.span.from + it.shot.minutes <= it.span.to }
  // The camera stands where its shot needs it.
  claim if @on_camera is some(shot) { shot.setup == @setup }

// A good take's light held where the camera stood, from the take's first minute to its last.
pub spec fn is_truly_lit(it: Take, sky: Sky) -> Bool {
  :usable(light, _) = it.outcome else return true
  every minute in it.span.from..it.span.to {
    sky.spell_at(minute, is_indoors: it.shot.setup.is_indoors)?.light == light
  }
}

pub fn Day.new(fortune: Fortune) -> Day { Day { fortune } }

// Returns false if the call is refused.
pub fn Day.make(edit self, call: Call) -> Bool {
  claim result == (old @refusal(call) is none)
  claim result or identical(self, old self)
  claim @fortune == old @fortune and @now >= old @now

  // Only rolling changes the footage. It adds a take of the shot on camera, for the time that
  // passed.
  claim if result and call == :roll {
    @footage.takes.last() is some(it)
      and @footage.takes == old @footage.takes + [it]
      and old @on_camera == it.shot
      and it.span == Span { from: old @now, to: @now }
  } else {
    @footage == old @footage
  }

  // Only setting up brings a shot on camera, and that takes its whole changeover.
  claim if result and call is :set_up(shot) {
    @on_camera == shot and @now == old @now + changeover(old @setup, shot.setup).minutes
  } else {
    @setup == old @setup and (@on_camera == old @on_camera or @on_camera is none)
  }

  if @refusal(call) is not none { return false }
  match call {
    :set_up(shot) => @set_up(shot)
    :roll => if @on_camera is some(shot) { @roll(shot) }
    :wait(until) => @now = until
    :drop(shots) => @drop(shots)
    :restore(shot) => @dropped.retain(other => other != shot)
    :wrap => @is_wrapped = true
  }

  true
}

pub fn Day.refusal(self, call: Call) -> Refusal? {
  if @is_wrapped { return :wrapped }
  match call {
    :set_up(shot) if @on_camera == shot => :no_change
    :set_up(shot) if @dropped.has(shot) => :dropped
    :set_up(shot) => lateness(shot, @now + changeover(@setup, shot.setup).minutes)
    :roll => @roll_refusal()
    :wait(until) if until <= @now => :no_change
    :wait(until) if until > wrap => :too_late
    :drop(shots) if shots.all(shot => @dropped.has(shot)) => :no_change
    :restore(shot) if not @dropped.has(shot) => :no_change
    else => none
  }
}

fn Day.roll_refusal(self) -> Refusal? {
  shot = @on_camera else return :no_shot
  if shot.cast.first_where(actor => @now < @fortune.makeup_ends(actor)) is some(actor) {
    return :in_makeup(actor)
  }

  lateness(shot, @now)
}

// Why even a take that goes smoothly couldn't begin as late as `start`.
fn lateness(shot: Shot, start: Int) -> Refusal? {
  end = start + shot.minutes
  if end > wrap { return :too_late }
  if end > sunset and not shot.setup.is_indoors { return :too_dark }
  :must_finish(try shot.cast.first_where(actor => end > actor.finish))
}

fn Day.set_up(edit self, shot: Shot) {
  proved require @now + changeover(@setup, shot.setup).minutes <= wrap

  work = changeover(@setup, shot.setup)
  @rigging.push(Rigging { work, span: Span { from: @now, to: @now + work.minutes } })
  @now += work.minutes
  @setup = shot.setup
  @on_camera = shot
}

fn Day.roll(edit self, shot: Shot) {
  proved require @on_camera == shot and @roll_refusal() is none

  next = @next_take(shot)
  @now = next.span.to
  @footage.takes.push(next)
}

// A take that runs long is stopped when someone in it has to leave.
fn Day.next_take(self, shot: Shot) -> Take {
  luck = @fortune.luck(shot, @footage.take_count(shot) + 1)
  natural_end = @now + shot.minutes + luck.overrun
  span = Span { from: @now, to: min(natural_end, shot.finish()) }
  spell = @fortune.sky().spell_at(@now, is_indoors: shot.setup.is_indoors)
  outcome: Outcome = if span.to < natural_end {
    :spoiled(:out_of_time)
  } else if spell is some(steady) and steady.span.covers(span) {
    if luck.mishap is some(mishap) { :spoiled(mishap) } else { :usable(steady.light, luck.stars) }
  } else {
    :spoiled(:light_changed)
  }

  Take { shot, span, outcome }
}

fn Day.drop(edit self, shots: [Shot]) {
  @dropped = Shot.all.filter(shot => @dropped.has(shot) or shots.has(shot))
  if @on_camera is some(shot) and shots.has(shot) { @on_camera = none }
}
