// Where each shot stands, given what's in the can and what's proposed.
import ./footage { Clip, is_best }
import ./hours { clock }
import ./proposal { Proposal }
import ./script { Shot }
import ./sky { Light }
import ./words

pub type Status =
  | in_the_can(Clip)
  | mismatched(clip: Clip, wanted: Light)
  | orphaned(Clip)
  | planned(start: Int, light: Light)
  | proposed_for_dropping
  | dropped
  | scene_lost
  | out_of_reach

pub fn status(shot: Shot, proposal: Proposal) -> Status {
  // A shot is shown as in the can just when it has a good take in its scene's light. Once the scene
  // is complete that's the light of its cut, whatever is planned for the favorite.
  spec footage = proposal.outlook.footage
  spec scene_light =
    footage.cut_light(shot.scene) else proposal.draft.planned_light(shot.scene, proposal.outlook)
  claim (result is :in_the_can(_)) == (scene_light is some(it) and footage.has(shot, it))
  claim if result is :in_the_can(clip) {
    clip.shot == shot and scene_light == clip.light and is_best(footage, clip)
  }

  // A good take always shows, whatever its light, and is a mismatch only if it really is one.
  claim (result.clip() is not none) == any light: Light { footage.has(shot, light) }
  claim if result.clip() is some(clip) { clip.shot == shot and is_best(footage, clip) }
  claim if result is :mismatched(clip, wanted) { scene_light == wanted and clip.light != wanted }

  outlook = proposal.outlook

  // She can roll in any light, but a take in one that the script allows comes first.
  lights = shot.scene.lights + Light.all
  any_clip = lights.filter_map(light => outlook.footage.best(shot, light)).first()
  light =
    outlook.footage.cut_light(shot.scene) else proposal.draft.planned_light(shot.scene, outlook)
  if any_clip is some(clip) {
    wanted = light else return :orphaned(clip)
    return :in_the_can(outlook.footage.best(shot, wanted) else return :mismatched(clip, wanted))
  }

  if proposal.slot_for(shot) is some(slot) { return :planned(slot.span.from, slot.job.light) }
  if proposal.drops.any(job => job.shot == shot) { return :proposed_for_dropping }
  if outlook.dropped.has(shot) { return :dropped }
  if light is none { :scene_lost } else { :out_of_reach }
}

pub fn Status.clip(self) -> Clip? {
  match self {
    :in_the_can(clip) | :mismatched(clip, _) | :orphaned(clip) => clip
    else => none
  }
}

pub fn Status.description(self) -> Text {
  match self {
    :in_the_can(clip) => "In the can, {words.stars(clip.stars)} in {clip.light.label}"
    :mismatched(clip, wanted) => "Shot in {clip.light.label}, but the scene is in {wanted.label}"
    :orphaned(clip) => "Shot in {clip.light.label}, but its scene is lost"
    :planned(start, light) => "Planned for {clock(start)}, in {light.label}"
    :proposed_for_dropping => "Proposed for dropping"
    :dropped => "Dropped"
    :scene_lost => "No good take, and its scene is lost"
    :out_of_reach => "Out of reach"
  }
}
