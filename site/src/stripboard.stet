// The proposed order, as a board of paper strips that are colored by their light.
import icons { Icon }
import ./advice { Hold, hold_before }
import ./heart { Heart }
import ./hours { Span, clock, duration }
import ./script { Scene, Shot }
import ./session
import ./shot_card { open_card }
import ./status { status }
import ./strips { Interval, intervals_before, places_gained }
import ./timetable { Slot }
import ./words

pub view Stripboard() {
  live slots = session.proposal.slots

  <section class="column" aria-labelledby="order-title">
    <header>
      <h2 id="order-title">"Proposed order"</h2>
      if @slots.last() is some(last) {
        <p class="order-total">
          "{@slots.size.with_noun("shot", "shots")}, done by {clock(last.span.to)}"
        </p>
      }
    </header>
    if @slots.is_empty() { <p class="empty">"There's nothing left to shoot."</p> }
    <ol class="scrolling strips">
      for i, slot in @slots key slot.job.shot {
        (before_lunch, before_shot) = intervals_before(session.proposal, i)
        if slot.lunch is some(lunch) {
          <li>
            if before_lunch is some(interval) { <Gap interval={interval} reason={Hold.for_lunch}/> }
            <LunchStrip lunch={lunch}/>
          </li>
        }
        <li>
          <Gap interval={before_shot} reason={hold_before(slot, session.proposal.outlook)}/>
          <Strip slot={slot}/>
        </li>
      }
    </ol>
    <Drops/>
  </section>
}

// What the crew does before a strip, unless that's only a reframe.
view Gap(interval: Interval, reason: Hold) {
  <p class="gap">
    if interval.changeover is some(work) and work != :reframe {
      <span><Icon name={icons.refresh_cw}/>{words.work(work)}</span>
    }
    if interval.idle_minutes > 0 {
      <span>
        <Icon name={icons.hourglass}/>"Hold {duration(interval.idle_minutes)} {words.hold(reason)}"
      </span>
    }
  </p>
}

view LunchStrip(lunch: Span) {
  <div class="strip lunch">
    <span class="start">{clock(lunch.from)}</span>
    <Icon name={icons.utensils}/>
    <span class="about">
      <strong>"Lunch"</strong>
      <small>"{duration(lunch.minutes())}, back at {clock(lunch.to)}"</small>
    </span>
  </div>
}

view Strip(slot: Slot) {
  live shot = slot.job.shot
  live gain = places_gained(@shot, session.proposal, session.previous_proposal)
  live is_reshoot = status(@shot, session.proposal).clip() is not none

  <button
    class="plain strip light-{slot.job.light.name} {@shot.need.name}"
    on.click={open_card(@shot)}
  >
    <span class="start">{clock(slot.span.from)}</span>
    <strong class="slate">{@shot.slate()}</strong>
    <span class="about">
      <strong>{@shot.title}</strong>
      <small>"{words.cast(@shot)} · {slot.job.light.label} · {@shot.need.name}"</small>
    </span>
    <Heart shot={@shot}/>
    if @is_reshoot { <span class="flag">"reshoot"</span> }
    if slot.span.minutes() < @shot.allowance() { <span class="flag">"tight"</span> }
    if @gain > 0 {
      <span class="flag gain" aria-label="Moved up {@gain}">"↑{@gain}"</span>
    }
  </button>
}

view Drops() {
  live shots = Shot.all.filter(shot => session.proposal.drops.any(job => job.shot == shot))
  live essential = @shots.filter(shot => shot.is_essential())

  if not @shots.is_empty() {
    <div class="drops">
      <h3>"Proposed for dropping"</h3>
      <Slates label="Optional" shots={@shots.filter(shot => not shot.is_essential())}/>
      <Slates label="Essential" shots={@essential}/>
      <small>
        if @essential.is_empty() {
          "These may come back if the day gains time."
        } else {
          "No order fits every essential shot, even with the optional ones gone."
        }
      </small>
      <GiveUp scenes={Scene.all.filter(scene => @essential.any(shot => shot.scene == scene))}/>
    </div>
  }
}

// A scene at risk keeps every optional shot off the board, until it's saved, lost or given up.
view GiveUp(scenes: [Scene]) {
  if scenes.is_empty() { return }
  <div class="row">
    for scene in scenes {
      <button class="small" on.click={session.make(:drop(scene.essentials()))}>
        "Give up scene {scene.number}"
      </button>
    }
  </div>
}

view Slates(label: Str, shots: [Shot]) {
  if not shots.is_empty() {
    <p class="slates">
      <span>{label}</span>
      for shot in shots {
        <button class="plain slate {shot.need.name}" on.click={open_card(shot)}>
          {shot.slate()}
        </button>
      }
    </p>
  }
}
