// Finds an order that has room for a number of scenes, if there's any. It doesn't look for a good
// one.
import ./outlook { Outlook }
import ./proposal { Draft }
import ./script { Scene, Setup, Shot }
import ./timetable { Job, Slot, slot_after }

// The essential shots that would leave `count` scenes complete, in an order that has room for them.
pub fn order_for_scenes(outlook: Outlook, count: Int) -> List<Job>? {
  add_scenes(outlook, [], Scene.all.filter(scene => not outlook.is_lost(scene)), count)
}

// Finds room for `count` of the scenes, as well as for `order`, which fits by itself. Adding a
// scene at a time is what keeps this quick: a few that clash are ruled out together with every
// choice that has them, and each search starts from the last order that fitted.
fn add_scenes(outlook: Outlook, order: [Job], scenes: [Scene], count: Int) -> List<Job>? {
  if count <= 0 { return copy order }
  if count > scenes.size { return none }
  for needed in ways_to_finish(scenes[0], outlook) {
    longer = order_with_room(outlook, order + needed) else continue
    if add_scenes(outlook, longer, scenes[1..], count - 1) is some(found) { return found }
  }

  add_scenes(outlook, order, scenes[1..], count)
}

// The essential shots that a scene lacks, in each light that it could be planned in.
fn ways_to_finish(scene: Scene, outlook: Outlook) -> List<List<Job>> {
  usual = Draft {}.essential_jobs(scene, outlook)
  in_cloud = Draft { in_cloud: [scene] }.essential_jobs(scene, outlook)
  if usual == in_cloud { [usual] } else { [usual, in_cloud] }
}

type Packing {
  outlook: read Outlook,
  jobs: [Job],
  // With these shots left and the camera here, being free at this time has proved too late. Being
  // free later never helps, so that needn't be tried.
  dead_ends: Map<(ShotSet, Setup), Int> = Map(),
}

fn order_with_room(outlook: Outlook, jobs: [Job]) -> List<Job>? {
  var packing = Packing { outlook, jobs }
  packing.order_after([], every_shot)
}

// An order in which the jobs whose shots are `left` could all follow `done`.
fn Packing.order_after(edit self, done: [Slot], left: ShotSet) -> List<Job>? {
  var choices = List<Slot>()
  for job in @jobs {
    // A job that has no room next has none later either.
    if left.has(job.shot) { choices.push(try slot_after(done, job, @outlook)) }
  }

  if choices.is_empty() { return [] }
  for slot in choices {
    rest = left.without(slot.job.shot)
    state = (rest, slot.job.shot.setup)
    if @dead_ends.get(state) is some(time) and time <= slot.span.to { continue }
    if @order_after([slot], rest) is some(order) { return [slot.job] + order }
    @dead_ends[state] = slot.span.to
  }

  none
}

// One bit for each shot.
data ShotSet { bits: u32 }

const every_shot = ShotSet { bits: u32.max_value() }

fn ShotSet.has(self, shot: Shot) -> Bool { (@bits & (1 << Int(shot))) != 0 }

fn ShotSet.without(self, shot: Shot) -> ShotSet { ShotSet { bits: @bits & ~(1 << Int(shot)) } }
