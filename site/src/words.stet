// How the page puts calls, refusals and news into words.
import ./advice { Hold, advise }
import ./day { Call, Day, Refusal }
import ./footage { Outcome, Stars }
import ./hours { clock, duration, earliest_lunch, latest_lunch }
import ./outlook { Outlook }
import ./proposal { Proposal }
import ./script { Actor, Changeover, Scene, Shot }
import ./standing { standing }

pub data Wording { title: Text, detail: Text }

pub fn slates(shots: [Shot]) -> Text {
  names = shots.map(shot => shot.slate())
  if names.size < 2 { return names.join("") }
  "{names[..names.size - 1].join(", ")} and {names[names.size - 1]}"
}

pub fn cast(shot: Shot) -> Text {
  if shot.cast.is_empty() { "No cast" } else { shot.cast.map(actor => actor.label).join(", ") }
}

pub fn stars(count: Stars) -> Text { "★".repeat(count) + "☆".repeat(3 - count) }

pub fn work(changeover: Changeover) -> Text { "{changeover.label}, {changeover.minutes} min" }

pub fn hold(reason: Hold) -> Text {
  match reason {
    :for_makeup(actor) => "for {actor.label}'s makeup"
    :for_light(light) => "for {light.label}"
    :for_lunch => "for lunch"
  }
}

pub fn outcome(result: Outcome) -> Text {
  match result {
    :usable(light, count) => "{stars(count)} in {light.label}"
    :spoiled(mishap) => "no good, {mishap.label}"
  }
}

pub fn refusal(reason: Refusal) -> Text {
  match reason {
    :wrapped => "The day is over"
    :no_shot => "No shot is set up"
    :no_change => "That's already so"
    :dropped => "The shot was dropped"
    :in_makeup(actor) => "{actor.label} is in makeup"
    :must_finish(actor) => "{actor.label} finishes at {clock(actor.finish)}"
    :too_dark => "Not enough daylight"
    :too_late => "Not enough of the day left"
    :no_lunch_today => "This day has no lunch"
    :too_soon_for_lunch => "Not before {clock(earliest_lunch)}"
    :had_lunch(lunch) => "Lunch was at {clock(lunch.from)}"
    :lunch_is_due => "Lunch is due by {clock(latest_lunch)}"
  }
}

pub fn suggestion(proposal: Proposal) -> Wording {
  outlook = proposal.outlook
  match advise(proposal) {
    :set_up(shot, changeover) => Wording {
      title: "Set up {shot.slate()}, {shot.title}",
      detail: work(changeover),
    }
    :hold(reason, until) => Wording {
      title: "Hold {hold(reason)}",
      detail: "Expected at {clock(until)}, in {duration(until - outlook.now)}",
    }
    :lunch(lunch) => Wording {
      title: "Call lunch",
      detail: "{duration(lunch.minutes())}, back at {clock(lunch.to)}",
    }
    :roll(job) => Wording {
      title: "Roll {job.shot.slate()}, take {outlook.footage.take_count(job.shot) + 1}",
      detail: "About {job.shot.minutes} min, in {job.light.label}",
    }
    :give_up(scene) => Wording {
      title: "Give up scene {scene.number}",
      detail: "The forecast leaves it no room",
    }
    :wrap => Wording { title: "That's a wrap", detail: "Nothing more fits today" }
  }
}

// What came of a call, given the day before and after it.
pub fn headline(call: Call, before: Day, after: Day) -> Text {
  spent = duration(after.now - before.now)
  match call {
    :set_up(shot) => "Lit and ready for {shot.slate()}, after {spent}."
    :roll => latest_take(after)
    :wait(_) => "The crew stood by for {spent}."
    :drop(shots) => "Dropped {slates(shots)}."
    :restore(shot) => "Put {shot.slate()} back."
    :lunch => "The crew broke for lunch, and is back at {clock(after.now)}."
    :wrap => "That's a wrap, at {clock(after.now)}."
    :make_favorite(shot) => "{shot.slate()} is the director's favorite."
    :clear_favorite => "There's no favorite now."
  }
}

fn latest_take(day: Day) -> Text {
  latest = day.footage.takes.last() else return ""
  overrun = latest.span.minutes() - latest.shot.minutes
  "{latest.shot.slate()}, take {day.footage.take_count(latest.shot)}: {outcome(latest.outcome)}."
    + if overrun > 0 { " It ran {overrun} min over." } else { "" }
}

pub type Tone = good | bad | plain
pub data Bulletin { key text: Text, tone: Tone = :plain }

// Whatever else happened on the set in the meantime.
pub fn bulletins(before: Day, after: Day) -> List<Bulletin> {
  if after.is_wrapped { return [] }
  (was, current) = (Outlook.of(before), Outlook.of(after))
  var news = Scene.all.filter_map(scene => scene_news(scene, was, current))
  if sky_news(was, current) is some(text) { news.push(Bulletin { text }) }
  news + Actor.all.filter_map(actor => cast_news(actor, was, current))
}

// How the proposal differs from the previous one, and which scenes it can't finish.
pub fn plan_bulletins(proposal: Proposal, previous: Proposal) -> List<Bulletin> {
  var news = Scene.all.filter_map(scene => plan_news(scene, proposal, previous))
  order = proposal.shots()
  if order != previous.shots().filter(shot => order.has(shot)) {
    news.push(Bulletin { text: "There's a new order" })
  }

  if proposal.lunch() is some(lunch) and has_lunch_moved(proposal, previous) {
    news.push(Bulletin { text: "Lunch moves to {clock(lunch.from)}" })
  }

  news
}

// Whether any shot that both proposals plan has changed sides of lunch.
fn has_lunch_moved(proposal: Proposal, previous: Proposal) -> Bool {
  previous.lunch() is not none and proposal.slots.any(slot => {
    previous.slot_for(slot.job.shot) is some(was) and was.is_before_lunch != slot.is_before_lunch
  })
}

fn plan_news(scene: Scene, proposal: Proposal, previous: Proposal) -> Bulletin? {
  old_light = previous.draft.planned_light(scene, previous.outlook)
  match standing(scene, proposal) {
    :at_risk(_) => Bulletin { text: "Scene {scene.number} is at risk", tone: :bad }
    :due(light, _) if old_light is some(was) and was != light => {
      Bulletin { text: "Scene {scene.number} switches to {light.label}" }
    }
    else => none
  }
}

fn scene_news(scene: Scene, before: Outlook, after: Outlook) -> Bulletin? {
  if after.footage.is_complete(scene) and not before.footage.is_complete(scene) {
    return Bulletin { text: "Scene {scene.number} cuts together", tone: :good }
  }

  if after.is_lost(scene) and not before.is_lost(scene) {
    return Bulletin { text: "Scene {scene.number} is lost", tone: :bad }
  }

  none
}

fn sky_news(before: Outlook, after: Outlook) -> Str? {
  light = after.forecast.spell_at(after.now)?.light
  if light == before.forecast.spell_at(before.now)?.light { return none }
  match light {
    some(:sun) => "The sun is out"
    some(:cloud) => "Cloud has come over"
    some(:golden) => "The golden hour has begun"
    else => "The sun has set"
  }
}

fn cast_news(actor: Actor, before: Outlook, after: Outlook) -> Bulletin? {
  ready = after.ready(actor)
  if before.now < actor.finish <= after.now { return Bulletin { text: "{actor.label} has left" } }
  if before.now < ready <= after.now { return Bulletin { text: "{actor.label} is out of makeup" } }
  none
}
