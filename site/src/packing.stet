// Finds an order that has room for every job, if there's any. It doesn't look for a good one.
import ./outlook { Outlook }
import ./script { Setup }
import ./timetable { Job, Slot, slot_after }

type Packing {
  outlook: read Outlook,
  slots: List<Slot> = [],
  // The soonest that the crew has been free, with these shots left and the camera here. Being free
  // later never helps, so that needn't be tried.
  soonest: Map<(ShotSet, Setup), Int> = Map(),
}

// One bit for each shot.
type ShotSet = Int

pub fn order_with_room(outlook: Outlook, jobs: [Job]) -> List<Job>? {
  // If the jobs that end soonest don't fit by themselves, that's far quicker to find out.
  var order = List<Job>()
  for deadline in Set.of(jobs.map(job => job.hours.to).sorted()) {
    var packing = Packing { outlook }
    if not packing.add_all(jobs.filter(job => job.hours.to <= deadline)) { return none }
    order = packing.slots.map(slot => slot.job)
  }

  order
}

// Returns false, and leaves the slots as they were, if the jobs can't all follow them.
fn Packing.add_all(edit self, jobs: [Job]) -> Bool {
  if jobs.is_empty() { return true }

  // A job that has no room next has none later either.
  choices = jobs.filter_map(job => slot_after(@slots, job, @outlook))
  if choices.size < jobs.size { return false }

  for slot in choices.sorted_by(slot => slot.span.to) {
    rest = jobs.filter(job => job.shot != slot.job.shot)
    state = (rest.sum(job => 1 << Int(job.shot)), slot.job.shot.setup)
    if @soonest.get(state) is some(time) and time <= slot.span.to { continue }
    @soonest[state] = slot.span.to

    @slots.push(slot)
    if @add_all(rest) { return true }
    _ = @slots.pop()
  }

  false
}
