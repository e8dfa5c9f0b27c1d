// Searches for a good order. Nothing here needs a proof: it only writes a Draft, and a Proposal
// keeps the rules whatever its draft says.
import random
import ./cost { cost, unfinished_scene }
import ./outlook { Outlook }
import ./proposal { Draft, Proposal }
import ./script { Scene }
import ./timetable { Job }

// A crew hates a new order, so the old one stands unless another saves at least this much.
const worthwhile_saving = 15

const tries = 1500

// At first the search accepts an order that's this much worse, to get out of dead ends.
const first_tolerance = 60

type Search {
  outlook: read Outlook,
  dice: random.Rng,
  // The jobs that there would be if every scene with a choice were played in sun, or in cloud.
  sunny: List<Job>,
  cloudy: List<Job>,
}

// The same outlook and previous draft always give the same proposal.
pub fn propose(outlook: Outlook, previous: Draft) -> Proposal {
  var search = Search {
    outlook,
    dice: random.new(outlook.now),
    sunny: Draft {}.jobs(outlook),
    cloudy: Draft { in_cloud: Scene.all }.jobs(outlook),
  }

  standing = search.rescue(previous.jobs(outlook))
  var best = search.improve(standing)
  if previous.order.is_empty() or cost(outlook, best) >= unfinished_scene {
    best = search.rescue(cheapest(outlook, [best] + search.fresh_orders()))
  }

  is_worthwhile = cost(outlook, best) + worthwhile_saving <= cost(outlook, standing)
  Proposal(outlook, draft_of(if is_worthwhile { best } else { standing }))
}

fn draft_of(jobs: [Job]) -> Draft {
  Draft {
    order: jobs.map(job => job.shot),
    in_cloud: Scene.all.filter(scene => is_in_cloud(scene, jobs)),
  }
}

fn is_in_cloud(scene: Scene, jobs: [Job]) -> Bool {
  jobs.any(job => job.shot.scene == scene and job.light == :cloud)
}

// Plans the essential shots alone for each choice of lights, and then fits the optional ones round
// the best few of those plans.
fn Search.fresh_orders(edit self) -> List<List<Job>> {
  var skeletons = List<List<Job>>()
  for in_cloud in light_choices(@outlook) {
    var jobs = Draft { in_cloud }.jobs(@outlook).filter(job => job.shot.is_essential())
    jobs.sort_by(job => (job.hours.overlap(job.light.hours).to, job.hours.from))
    skeletons.push(@improve(jobs))
  }

  skeletons.sort_by(jobs => cost(@outlook, jobs))
  skeletons.truncate(3)
  skeletons.map(jobs => @improve(@with_optional_shots(jobs)))
}

// Every way to choose which scenes to play in cloud.
fn light_choices(outlook: Outlook) -> List<List<Scene>> {
  var choices: List<List<Scene>> = [[]]
  for scene in Scene.all {
    if outlook.footage.matching_light(scene) is none and outlook.open_lights(scene).size > 1 {
      choices += choices.map(choice => choice + [scene])
    }
  }

  choices
}

// If optional shots crowd out an essential one, a Proposal drops them all. This moves them out of
// its way first, so that those which do no harm are kept.
fn Search.rescue(self, jobs: [Job]) -> List<Job> {
  if cost(@outlook, jobs) < unfinished_scene { return jobs }
  @with_optional_shots(jobs.filter(job => job.shot.is_essential()))
}

// Puts each optional shot wherever it costs least.
fn Search.with_optional_shots(self, essentials: [Job]) -> List<Job> {
  var jobs: List<Job> = essentials
  for job in draft_of(essentials).jobs(@outlook) {
    if job.shot.is_essential() { continue }
    orders = List.filled_by(jobs.size + 1, place => jobs[..place] + [job] + jobs[place..])
    jobs = cheapest(@outlook, orders)
  }

  jobs
}

fn cheapest(outlook: Outlook, orders: [List<Job>]) -> List<Job> {
  orders.min_by(jobs => cost(outlook, jobs)) else panic("there are no orders to choose from")
}

// Makes small random changes, and grows pickier about them as it goes.
fn Search.improve(edit self, jobs: [Job]) -> List<Job> {
  if jobs.is_empty() { return [] }
  var current: List<Job> = jobs, current_cost = cost(@outlook, jobs)
  var best: List<Job> = jobs, best_cost = current_cost
  for tries_left in reverse 0..tries {
    candidate = if @dice.chance(0.08) { @swap_light(current) } else { @move_run(current) }
    candidate_cost = cost(@outlook, candidate)
    if candidate_cost > current_cost + first_tolerance * tries_left / tries { continue }
    if candidate_cost < best_cost { (best, best_cost) = (candidate, candidate_cost) }
    (current, current_cost) = (candidate, candidate_cost)
  }

  best
}

// Moves a few neighboring shots together, since they often share a setup.
fn Search.move_run(edit self, jobs: [Job]) -> List<Job> {
  from = @dice.below(jobs.size)
  to = min(jobs.size, from + if @dice.chance(0.5) { 1 } else { @dice.between(2, 6) })
  rest = jobs[..from] + jobs[to..]
  place = @dice.below(rest.size + 1)
  rest[..place] + jobs[from..to] + rest[place..]
}

// Plays one scene in cloud and not in sun, or the other way round. That can change which of its
// shots are wanted, since those that are in the can may no longer match.
fn Search.swap_light(edit self, jobs: [Job]) -> List<Job> {
  scene = jobs[@dice.below(jobs.size)].shot.scene
  other_light = if is_in_cloud(scene, jobs) { @sunny } else { @cloudy }
  swapped =
    jobs.filter(job => job.shot.scene != scene) + other_light.filter(job => job.shot.scene == scene)
  place = @dice.below(jobs.size)
  swapped.sorted_by(job => jobs.find_where(other => other.shot == job.shot) else place)
}
