// The whole day from left to right: the sky, the work that's done and proposed, and the cast's
// hours.
import icons { Icon }
import widgets/list_keys
import ./hours { Span, clock, crew_call, sunset, wrap }
import ./script { Actor, Shot }
import ./session
import ./sky { Light }
import ./words

const whole_day = Span { from: crew_call, to: wrap }

// The lunch that was taken, or else the one that's proposed.
live lunch = session.day.lunch else session.proposal.lunch()

fn percent(minutes: Int) -> F64 { F64(minutes) * 100.0 / F64(whole_day.minutes()) }

pub view Timeline() {
  live outdoors = session.proposal.outlook.forecast.spells.filter(spell => spell.light != :lamp)
  live sky_starts = @outdoors.map(spell => spell.span.from) + [sunset]
  live camera_starts = session.day.rigging.map(it => it.span.from)
    + session.day.footage.takes.map(it => it.span.from)
    + session.proposal.slots.map(it => it.span.from)
    + [@lunch].filter_map(it => it?.from)

  <section class="timeline" aria-label="The day at a glance">
    <Lane name="" kind="hours">
      for time in crew_call..wrap by 60 {
        <span style.left="{percent(time - crew_call)}%">{clock(time)}</span>
      }
    </Lane>
    <KeyedLane name="Sky" kind="sky" starts={@sky_starts}><SkyBars/></KeyedLane>
    <KeyedLane name="Camera" kind="camera" starts={@camera_starts.sorted()}>
      <CameraBars/>
    </KeyedLane>
    for actor in Actor.all {
      <Lane name={actor.label} kind="cast"><ActorBars actor={actor}/></Lane>
    }
    <div class="past" aria-hidden="true">
      <div style.width="{percent(session.day.now - crew_call)}%"></div>
    </div>
  </section>
}

view Lane(name: Str, kind: Literal, children: view()) {
  <span class="name">{name}</span>
  <div class="lane {kind}">children()</div>
}

fn bar_id(lane: Literal, start: Int) -> HtmlName { "{lane}-{start}" }

// A lane whose tips can be read with the arrow keys, given its bars' starting times in order.
view KeyedLane(name: Str, kind: Literal, starts: [Int], children: view()) {
  var reading: Int? = none

  fn read_on(move: list_keys.Move) {
    current = starts.find_where(start => @reading == start)
    next = list_keys.item_after(move, current, starts.size, :stop, _ => true) else return
    @reading = starts[next]
    Window.focus(bar_id(kind, starts[next]))
  }

  <div
    class="keyed"
    on.keydown={
      move = list_keys.move_for(event.key, :row) else return
      event.prevent_default()
      read_on(move)
    }
  >
    <span class="name" tabindex="0" data-tip="Press → and ← to read this lane">{name}</span>
    <div class="lane {kind}">children()</div>
  </div>
}

// `lane` is the kind of the KeyedLane that the bar is in, if it's in one.
view Bar(span: Span, label: Str, lane: Literal? = none, children: view() = view() {}, ...div) {
  tip = "{label}, {clock(span.from)} to {clock(span.to)}"

  <div
    class="bar"
    id={lane.map(kind => bar_id(kind, span.from))}
    tabindex={lane.map(_ => -1)}
    role="img"
    aria-label={tip}
    data-tip={tip}
    style.left="{percent(span.from - crew_call)}%"
    style.width="{percent(span.minutes())}%"
    ...
  >
    children()
  </div>
}

view SkyBars() {
  for i, spell in session.proposal.outlook.forecast.spells key i {
    if spell.light == :lamp { continue }
    <Bar
      lane="sky"
      span={spell.span}
      label="Outside: {spell.light.label}"
      class="sky-{spell.light.name}"
    >
      <SkyIcon light={spell.light}/><span>{spell.light.label}</span>
    </Bar>
  }
  <Bar lane="sky" span={Span { from: sunset, to: wrap }} label="Outside: dark" class="sky-dark">
    <Icon name={icons.moon}/><span>"dark"</span>
  </Bar>
}

view SkyIcon(light: Light) {
  match light {
    :cloud => <Icon name={icons.cloud}/>
    :golden => <Icon name={icons.sunset}/>
    else => <Icon name={icons.sun}/>
  }
}

view CameraBars() {
  for i, rigging in session.day.rigging key i {
    <Bar lane="camera" span={rigging.span} label={rigging.work.label} class="rigging"/>
  }
  for i, done in session.day.footage.takes key i {
    label = "{done.shot.slate()}: {words.outcome(done.outcome)}"
    match done.outcome {
      :usable(light, _) => <ShotBar shot={done.shot} light={light} span={done.span} label={label}/>
      :spoiled(_) => <Bar lane="camera" span={done.span} label={label} class="spoiled"/>
    }
  }
  if @lunch is some(span) {
    <Bar lane="camera" span={span} label="Lunch" class="lunch"><span>"Lunch"</span></Bar>
  }

  // These stay in the script's order, so that a shot slides along when it's rescheduled.
  for shot in Shot.all {
    slot = session.proposal.slot_for(shot) else continue
    <ShotBar
      shot={shot}
      light={slot.job.light}
      span={slot.span}
      label="{shot.slate()}: {shot.title}"
    />
  }
}

view ShotBar(shot: Shot, light: Light, span: Span, label: Str) {
  <Bar lane="camera" span={span} label={label} class="shot {shot.need.name} light-{light.name}">
    <span>{shot.slate()}</span>
  </Bar>
}

view ActorBars(actor: Actor) {
  ready = session.proposal.outlook.ready(actor)

  <Bar span={Span { from: crew_call, to: ready }} label="{actor.label} is in makeup" class="makeup">
    <span>"makeup to {clock(ready)}"</span>
  </Bar>
  <Bar span={Span { from: ready, to: actor.finish }} label="{actor.label} can work" class="on-set"/>
  for i, done in session.day.footage.takes key i {
    if not done.shot.cast.has(actor) { continue }
    <Bar span={done.span} label="{actor.label} in {done.shot.slate()}" class="worked"/>
  }
  for shot in Shot.all {
    if not shot.cast.has(actor) { continue }
    slot = session.proposal.slot_for(shot) else continue
    <Bar
      span={slot.span}
      label="{actor.label} in {shot.slate()}"
      class="called light-{slot.job.light.name}"
    />
  }
  if actor.finish < wrap {
    <Bar span={Span { from: actor.finish, to: wrap }} label="{actor.label} has left" class="left">
      <span>"leaves {clock(actor.finish)}"</span>
    </Bar>
  }
}
