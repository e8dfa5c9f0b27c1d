// All that's known about one shot, with the calls that can be made on it.
import icons { Icon }
import widgets/dialog
import ./calls { CallButton }
import ./choices
import ./frame { Still }
import ./hours { clock }
import ./script { OptionalShot, Shot }
import ./session
import ./status { status }
import ./words

var opened: Shot? = none

pub fn open_card(shot: Shot) {
  session.pause()
  @opened = shot
}

pub view OpenCard() {
  if @opened is some(shot) { <Card shot={shot} on.close={@opened = none}/> }
}

view Card(shot: Shot, on.close) {
  live state = status(shot, session.proposal)
  live planned_light = session.proposal.draft.planned_light(shot.scene, session.proposal.outlook)
  live light = @state.clip()?.light else @planned_light else shot.scene.lights[0]

  <dialog.Dialog class="shot-card" aria-label="Shot {shot.slate()}" on.close={on.close()}>
    <div class="stack">
      <div class="row">
        <h2>"{shot.slate()} · {shot.title}"</h2>
        <button class="ghost icon end" aria-label="Close" on.click={on.close()}>
          <Icon name={icons.x}/>
        </button>
      </div>
      <div class="picture"><Still shot={shot} light={@light}/></div>
      <dl>
        <dt>"Status"</dt><dd>{@state.description()}</dd>
        <Facts shot={shot}/>
      </dl>
      if not session.day.is_wrapped { <Decisions shot={shot} on.made={on.close()}/> }
    </div>
  </dialog.Dialog>
}

view Facts(shot: Shot) {
  live takes = session.day.footage.takes.filter(it => it.shot == shot)

  <dt>"Scene {shot.scene.number}"</dt><dd>"{shot.scene.title}, where it's {shot.need.name}"</dd>
  <dt>"Camera"</dt><dd>"Turned {shot.setup.label}, about {shot.minutes} min a take"</dd>
  for actor in shot.cast {
    <dt>{actor.label}</dt>
    <dd>
      "{clock(session.proposal.outlook.ready(actor))} to {clock(actor.finish)}, as {actor.part}"
    </dd>
  }
  for i, done in @takes key i {
    <dt>"Take {i + 1}"</dt><dd>"{clock(done.span.from)}, {words.outcome(done.outcome)}"</dd>
  }
}

view Decisions(shot: Shot, on.made) {
  live set_up = choices.set_up("Shoot this next", shot, session.day)

  <div class="decisions">
    <CallButton offered={@set_up} on.made={on.made()}><Icon name={icons.video}/></CallButton>
    if session.day.dropped.has(shot) {
      <CallButton offered={choices.restore(shot, session.day)} on.made={on.made()}>
        <Icon name={icons.undo_2}/>
      </CallButton>
    } else {
      <CallButton offered={choices.drop(shot, session.day, session.proposal)} on.made={on.made()}>
        <Icon name={icons.scissors}/>
      </CallButton>
    }
    if OptionalShot.of(shot) is some(optional) {
      <CallButton offered={choices.favorite(optional, session.day)} on.made={on.made()}>
        <Icon name={icons.heart}/>
      </CallButton>
    }
  </div>
  if @set_up.call is not none {
    <p class="what-if">{choices.what_if(shot, session.proposal)}</p>
  }
}
