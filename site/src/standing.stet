// Where each scene stands, given what's in the can and what's proposed.
import ./footage { is_covered }
import ./outlook { Outlook }
import ./proposal { Proposal }
import ./script { Scene, Shot }
import ./sky { Light }

pub type Standing =
  | complete(Light)
  | due(light: Light, done_at: Int)
  | at_risk(List<Shot>)
  | lost(List<Shot>)

// `:at_risk` has the essential shots that the proposal would drop, and `:lost` has those that are
// out of reach.
pub fn standing(scene: Scene, proposal: Proposal) -> Standing {
  // A scene is called complete just when all its essential shots exist in one of its lights.
  spec footage = proposal.outlook.footage
  claim (result is :complete(_)) == any light in scene.lights { is_covered(footage, scene, light) }
  claim (result is :lost(_)) == proposal.outlook.is_lost(scene)
  claim (result is :complete(_) | :due(_, _)) == proposal.keeps(scene)
  claim if result is :complete(light) {
    scene.lights.has(light) and is_covered(footage, scene, light)
  }

  claim if result is :due(light, done_at) { is_due_by(done_at, light, scene, proposal) }
  claim if result is :at_risk(shots) { has_no_room_for(shots, scene, proposal) }
  claim if result is :lost(shots) { is_lost_without(shots, scene, proposal.outlook) }

  outlook = proposal.outlook
  if outlook.footage.cut_light(scene) is some(light) { return :complete(light) }
  if outlook.is_lost(scene) { return :lost(out_of_reach(scene, outlook)) }
  left_out = scene.essentials().filter(shot => proposal.drops.any(job => job.shot == shot))
  if not left_out.is_empty() { return :at_risk(left_out) }

  // The scene isn't lost, so it has a light, and each essential shot that it lacks is planned.
  prove every job in proposal.drops { not scene.essentials().has(job.shot) }
  spec planned_light = proposal.draft.planned_light(scene, outlook) else :lamp
  prove every shot in scene.essentials() {
    footage.has(shot, planned_light) or any slot in proposal.slots { slot.job.shot == shot }
  }

  // The claims say nothing of a call that panics, so this shows that the next line doesn't.
  prove scene.lights.has(planned_light) and not is_covered(footage, scene, planned_light)
  prove any shot in scene.essentials() { not footage.has(shot, planned_light) }

  // The shot that it lacks is planned, so there's a last one.
  prove any slot in proposal.slots { scene.essentials().has(slot.job.shot) }
  last = proposal.slots.last_where(slot => scene.essentials().has(slot.job.shot))
    else panic("an unfinished scene has no essential shot in the proposal")
  prove every slot in proposal.slots {
    if scene.essentials().has(slot.job.shot) {
      slot.job.light == planned_light and slot.span.to <= last.span.to
    }
  }

  :due(last.job.light, last.span.to)
}

// If the plan holds, the scene will have every essential shot in `light` at `time`, which is when
// the last of them ends.
spec fn is_due_by(time: Int, light: Light, scene: Scene, proposal: Proposal) -> Bool {
  scene.lights.has(light)
    and (any slot in proposal.slots {
      scene.essentials().has(slot.job.shot) and slot.span.to == time
    })
    and every shot in scene.essentials() {
      proposal.outlook.footage.has(shot, light) or any slot in proposal.slots {
        slot.job.shot == shot and slot.job.light == light and slot.span.to <= time
      }
    }
}

// These are just the essential shots that are neither in the can, in the scene's planned light, nor
// in the plan. There's at least one, and each is proposed for dropping.
spec fn has_no_room_for(shots: [Shot], scene: Scene, proposal: Proposal) -> Bool {
  light = proposal.draft.planned_light(scene, proposal.outlook) else return false
  not shots.is_empty()
    and (every shot in shots {
      any job in proposal.drops { job.shot == shot }
    })
    and every shot: Shot {
      is_missing = scene.essentials().has(shot) and not proposal.outlook.footage.has(shot, light)
      is_planned = any slot in proposal.slots { slot.job.shot == shot }
      shots.has(shot) == (is_missing and not is_planned)
    }
}

// In one of the scene's lights, these are just the essential shots that it lacks and can't get.
spec fn is_lost_without(shots: [Shot], scene: Scene, outlook: Outlook) -> Bool {
  not shots.is_empty() and any light in scene.lights { are_the_gaps(shots, scene, light, outlook) }
}

spec fn are_the_gaps(shots: [Shot], scene: Scene, light: Light, outlook: Outlook) -> Bool {
  every shot: Shot {
    is_missing = scene.essentials().has(shot) and not outlook.footage.has(shot, light)
    shots.has(shot) == (is_missing and not outlook.is_within_reach(shot, light))
  }
}

// A proposal keeps the scenes that are complete or due.
pub fn kept_scenes(proposal: Proposal) -> List<Scene> {
  claim proposal.keeps_just(result)
  claim result.size == proposal.kept_count()

  kept = Scene.all.filter(scene => standing(scene, proposal) is :complete(_) | :due(_, _))
  prove kept == Scene.all.filter(scene => proposal.keeps(scene))
  kept
}

// The missing shots, in whichever light the scene came closest to being complete.
fn out_of_reach(scene: Scene, outlook: Outlook) -> List<Shot> {
  claim if outlook.is_lost(scene) { is_lost_without(result, scene, outlook) }

  closest = scene.lights.min_by(light => gaps(scene, light, outlook).size) else return []
  gaps(scene, closest, outlook)
}

fn gaps(scene: Scene, light: Light, outlook: Outlook) -> List<Shot> {
  claim are_the_gaps(result, scene, light, outlook)

  scene.essentials().filter(shot => {
    not outlook.footage.has(shot, light) and not outlook.is_within_reach(shot, light)
  })
}
