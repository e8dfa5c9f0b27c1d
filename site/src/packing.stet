// Finds an order that has room for a number of scenes, or for the favorite as well, if there's any.
// It doesn't look for a good one.
import ./outlook { Outlook }
import ./proposal { Draft, Proposal }
import ./script { Actor, Scene, Setup, Shot }
import ./sky { Light }
import ./timetable {
  Crew, Job, Slot, crew_after, is_full_length, is_workable, slot_before_lunch, slot_with_lunch_done,
}

part proofs/packing

// A draft that has room for the essential shots which would leave `count` scenes complete, and for
// any lunch.
pub fn draft_for_scenes(outlook: Outlook, count: Int) -> Draft? {
  claim if result is none {
    every rival: Proposal {
      if rival.outlook.is_like(outlook) { rival.kept_count() < count }
    }
  }

  plan = try add_scenes(outlook, [], Scene.all, count, none)
  Draft {}.with_order(plan.map(slot => slot.job), outlook, slots: plan)
}

// The same for just these scenes, with the favorite's scene in `light`, and the favorite in the
// order unless it's already in the can.
pub fn draft_for_favorite_in(light: Light, outlook: Outlook, scenes: [Scene]) -> Draft? {
  claim if result is none {
    every rival: Proposal {
      if identical(rival.outlook, outlook) and rival.keeps_just(scenes) {
        not rival.keeps_favorite_in(light)
      }
    }
  }

  favorite = try outlook.footage.favorite
  scene = favorite.scene
  draft = Draft { in_cloud: if light == :cloud { [scene] } else { [] }, favorite_light: light }
  if draft.planned_light(scene, outlook) != light { return none }

  var jobs = draft.essential_jobs(scene, outlook)
  if not outlook.footage.has(favorite, light) {
    proof favorite_is_wanted(favorite, light, draft, outlook)

    // No optional shot is planned while a scene is at risk, even this one.
    if Scene.all.any(it => not scenes.has(it) and not outlook.is_lost(it)) { return none }
    jobs.push(try draft.job_for(favorite, outlook))
  }

  proof favorite_is_planned(favorite, light, draft, jobs, outlook)
  prove every rival: Proposal {
    if rival.keeps_just(scenes) { scenes.count(it => rival.keeps(it)) == scenes.size }
  }

  prove every rival: Proposal {
    if identical(rival.outlook, outlook) { rival.outlook.is_like(outlook) }
  }

  plan = try add_scenes(outlook, [], scenes, scenes.size, Demand { scene, jobs })
  draft.with_order(plan.map(slot => slot.job), outlook, slots: plan)
}

// If this scene is kept, it has to be with these jobs.
data Demand { scene: Scene, jobs: List<Job> }

// Finds room for `count` of the scenes, as well as for `plan`, which fits by itself. Adding a
// scene at a time is what keeps this quick: a few that clash are ruled out together with every
// choice that has them, and each search starts from the last order that fitted.
fn add_scenes(
  outlook: Outlook,
  plan: [Slot],
  scenes: [Scene],
  count: Int,
  demand: Demand?,
) -> List<Slot>? {
  claim if result is none {
    is_too_many(count, scenes, plan.map(slot => slot.job), demand, outlook)
  }

  if count <= 0 { return copy plan }
  spec order = plan.map(slot => slot.job)
  if count > scenes.count(scene => not outlook.is_lost(scene)) { return none }
  ways = ways_to_finish(scenes[0], demand, outlook)
  for tried, needed in ways {
    invariant every way in ways[..tried] {
      is_too_many(count - 1, scenes[1..], order + way, demand, outlook)
    }

    proof workable_with_any_favorite(outlook)
    longer = order_with_room(outlook, plan.map(slot => slot.job) + needed) else continue
    if add_scenes(outlook, longer, scenes[1..], count - 1, demand) is some(found) { return found }
  }

  add_scenes(outlook, plan, scenes[1..], count, demand)
}

// The essential shots that a scene lacks, in each light that it could be planned in.
fn ways_to_finish(scene: Scene, demand: Demand?, outlook: Outlook) -> List<List<Job>> {
  claim every rival: Proposal {
    if rival.outlook.is_like(outlook) and rival.keeps(scene) and meets(rival, demand) {
      any needed in result { plans_all(rival.slots, needed) }
    }
  }

  if outlook.is_lost(scene) { return [] }
  if demand is some(it) and it.scene == scene { return [it.jobs] }
  usual = Draft {}.essential_jobs(scene, outlook)
  in_cloud = Draft { in_cloud: [scene] }.essential_jobs(scene, outlook)
  proof kept_scene_is_planned(scene, Draft {}, usual, outlook)
  proof kept_scene_is_planned(scene, Draft { in_cloud: [scene] }, in_cloud, outlook)
  if usual == in_cloud { [usual] } else { [usual, in_cloud] }
}

type Packing {
  outlook: read Outlook,
  jobs: [Job],
  // With these shots left, the camera here and lunch owed or not, being free at this time has
  // proved too late. Being free later never helps, so that needn't be tried.
  dead_ends: Map<(ShotSet, Setup, Bool), Int> = Map(),
}
  claim every (left, setup, owes_lunch), free_at in @dead_ends {
    is_hopeless(@jobs, left, Crew { free_at, setup, owes_lunch }, @outlook)
  }

fn order_with_room(outlook: Outlook, jobs: [Job]) -> List<Slot>? {
  claim if result is some(order) {
    every slot in order { jobs.has(slot.job) }
  }

  claim if result is none {
    every plan: List<Slot> { not (is_workable(plan, outlook) and plans_all(plan, jobs)) }
  }

  var packing = Packing { outlook, jobs }
  packing.order_after([], every_shot)
}

// An order in which the jobs whose shots are `left` could all follow `done`.
fn Packing.order_after(edit self, done: [Slot], left: ShotSet) -> List<Slot>? {
  claim identical(@jobs, old @jobs) and identical(@outlook, old @outlook)
  claim if result is some(order) {
    every slot in order { @jobs.has(slot.job) }
  }

  claim if result is none {
    is_hopeless(@jobs, left, crew_after(done, @outlook), @outlook)
  }

  // Pip leaves first, so most dead ends show in his shots alone, and those are quick to try.
  urgent = left.among(pips_shots)
  if urgent != left and @order_after(done, urgent) is none { return none }

  var choices = List<Slot>()
  for job in @jobs {
    if not left.has(job.shot) { continue }
    hungry = slot_before_lunch(done, job, @outlook)
    fed = slot_with_lunch_done(done, job, @outlook)

    // A job that has no room next has none later either.
    if hungry is none and fed is none { return none }
    if hungry is some(slot) { choices.push(slot) }
    if fed is some(slot) { choices.push(slot) }
  }

  if choices.is_empty() { return [] }
  for tried, slot in choices {
    invariant every it in choices[..tried] {
      is_hopeless(@jobs, left.without(it.job.shot), crew_after([it], @outlook), @outlook)
    }

    rest = left.without(slot.job.shot)
    state = (rest, slot.job.shot.setup, slot.is_before_lunch)
    if @dead_ends.get(state) is some(time) and time <= slot.span.to { continue }
    if @order_after([slot], rest) is some(order) { return [slot] + order }
    @dead_ends[state] = slot.span.to
  }

  proof no_way_on(@jobs, left, crew_after(done, @outlook), choices, @outlook)
  none
}

// One bit for each shot.
data ShotSet { bits: u32 }

const every_shot = ShotSet { bits: u32.max_value() }
const pips_shots = shots_with(:pip)

fn shots_with(actor: Actor) -> ShotSet {
  var shots = every_shot
  for shot in Shot.all {
    if not shot.cast.has(actor) { shots = shots.without(shot) }
  }

  shots
}

fn ShotSet.has(self, shot: Shot) -> Bool { (@bits & (1 << Int(shot))) != 0 }

fn ShotSet.without(self, shot: Shot) -> ShotSet {
  claim every other: Shot { result.has(other) == (@has(other) and other != shot) }

  ShotSet { bits: @bits & ~(1 << Int(shot)) }
}

fn ShotSet.among(self, others: ShotSet) -> ShotSet {
  claim every shot: Shot { result.has(shot) == (@has(shot) and others.has(shot)) }

  ShotSet { bits: @bits & others.bits }
}
