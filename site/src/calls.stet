// The panel from which the day is run: what just happened, and what she can call next.
import icons { Icon }
import ./advice { next_call }
import ./choices { Choice, Intent, choice, intents }
import ./session
import ./words

pub view News() {
  live before = session.journal.day_before_last_call()
  live bulletins = words.bulletins(@before, session.day)
    + words.plan_bulletins(session.proposal, session.previous_proposal)

  <div class="news" role="status">
    if session.journal.entries.last() is some(entry) {
      <p class="headline">{words.headline(entry.call, @before, session.day)}</p>
    } else {
      <p class="headline">"Thirty shots, seven scenes and one setting sun."</p>
      <p class="muted">
        "You're the assistant director. Follow the proposal, or make your own call."
      </p>
    }
    <div class="bulletins">
      for bulletin in @bulletins {
        <span class="bulletin tone-{bulletin.tone.name}">{bulletin.text}</span>
      }
    </div>
  </div>
}

pub view Calls() {
  live suggestion = words.suggestion(session.proposal)

  <div class="calls">
    <button class="primary call suggested" on.click={session.make(next_call(session.proposal))}>
      <Icon name={icons.clapperboard}/>
      <strong>{@suggestion.title}</strong>
      <small>{@suggestion.detail}</small>
    </button>
    for intent in intents(session.day) {
      <CallButton offered={choice(intent, session.day, session.proposal)}>
        <IntentIcon intent={intent}/>
      </CallButton>
    }
    <RunButton/>
  </div>
}

view RunButton() {
  title = if session.is_running { "Take over" } else { "Let it run" }

  <button
    class="call run"
    class.running={session.is_running}
    aria-label={title}
    on.click={session.toggle_running()}
  >
    <Icon name={if session.is_running { icons.pause } else { icons.play }}/>
    <strong>{title}</strong>
    <small>
      if session.is_running { "Stop the clock" } else { "Follow the proposals" }
    </small>
  </button>
}

pub view CallButton(offered: Choice, children: view(), on.made) {
  <button
    class="call"
    aria-label={offered.title}
    aria-description={offered.detail}
    disabled={offered.call is none}
    on.click={
      if offered.call is some(call) { session.make(call) }
      on.made()
    }
  >
    children()
    <strong>{offered.title}</strong>
    <small>{offered.detail}</small>
  </button>
}

view IntentIcon(intent: Intent) {
  match intent {
    :roll => <Icon name={icons.repeat}/>
    :move_on => <Icon name={icons.skip_forward}/>
    :drop => <Icon name={icons.scissors}/>
    :change_location => <Icon name={icons.door_open}/>
    :wait => <Icon name={icons.hourglass}/>
    :lunch => <Icon name={icons.utensils}/>
  }
}
