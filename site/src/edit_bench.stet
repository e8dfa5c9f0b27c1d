// The editor's bench: which scenes could be cut together, and the shots that each one has so far.
import ./frame { Still }
import ./heart { Heart }
import ./hours { clock }
import ./script { Scene, Shot }
import ./session
import ./shot_card { open_card }
import ./standing { Standing, standing }
import ./status { Status, status }
import ./words

pub view EditBench() {
  live complete = session.day.footage.complete_scenes()

  <section class="column" aria-labelledby="edit-title">
    <header>
      <h2 id="edit-title">"The edit"</h2>
      <p class="edit-total">"{@complete} of {Scene.all.size} scenes complete"</p>
    </header>
    <ol class="scrolling scenes">
      for scene in Scene.all { <SceneRow scene={scene}/> }
    </ol>
  </section>
}

view SceneRow(scene: Scene) {
  live verdict = standing(scene, session.proposal)

  <li class="scene {tone(@verdict)}">
    <h3><span>"{scene.number} "</span>{scene.title}</h3>
    <p class="verdict">{describe(@verdict)}</p>
    <div class="tiles">
      for shot in scene.shots() { <Tile shot={shot}/> }
    </div>
  </li>
}

fn describe(verdict: Standing) -> Text {
  match verdict {
    :complete(light) => "✓ Cuts together in {light.label}"
    :due(light, done_at) => "Due by {clock(done_at)}, in {light.label}"
    :at_risk(shots) => "At risk: no room for {words.slates(shots)}"
    :lost(shots) => "Lost without {words.slates(shots)}"
  }
}

table tone(verdict: Standing) -> Literal {
  :complete(_) => "complete"
  :due(_, _)   => "on-course"
  :at_risk(_)  => "at-risk"
  :lost(_)     => "lost"
}

view Tile(shot: Shot) {
  live state = status(shot, session.proposal)

  // The label takes the place of all that's in the button, including the heart's own.
  live note = if session.day.footage.favorite == shot { ", favorite" } else { "" }

  <button
    class="plain tile {shot.need.name} {look(@state)}"
    aria-label="{shot.slate()}: {@state.description()}{@note}"
    on.click={open_card(shot)}
  >
    if @state.clip() is some(clip) {
      <Still shot={shot} light={clip.light}/>
      <span class="mark light-{clip.light.name}">
        if @state is :in_the_can(_) { {"★".repeat(clip.stars)} } else { {clip.light.name} }
      </span>
    }
    <span class="slate">{shot.slate()}</span>
    <Heart shot={shot}/>
  </button>
}

table look(state: Status) -> Literal {
  :in_the_can(_) or :orphaned(_)           => "exposed"
  :mismatched(_, _)                        => "exposed mismatched"
  :planned(_, _)                           => "planned"
  :proposed_for_dropping                   => "doubtful"
  :dropped or :scene_lost or :out_of_reach => "gone"
}
