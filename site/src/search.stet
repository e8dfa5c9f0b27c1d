// A random search for a good order. It needs no proof: it only writes a Draft, a Proposal keeps the
// rules whatever its draft says, and the planner finds any scene or favorite that it misses.
import random
import ./cost { Goal, Order, cost, unfinished_scene }
import ./outlook { Outlook }
import ./proposal { Draft, Proposal, is_in_cloud }
import ./script { Scene }
import ./standing { kept_scenes }
import ./timetable { Job }

// A crew hates a new order, so the old one stands unless another saves at least this much.
const worthwhile_saving = 15

// How many variations are tried on the priorities alone, and on a whole order.
const rough_search = 1_000
const full_search = 5_000

// At first the search accepts an order that's this much worse, to get out of dead ends.
const first_tolerance = 150

pub type Search {
  outlook: read Outlook,
  goal: Goal,
  dice: random.Rng,
  // The jobs that there would be if every scene with a choice were played in sun, or in cloud.
  sunny: List<Job>,
  cloudy: List<Job>,
}

pub fn Search.new(outlook: Outlook, goal: Goal) -> Search {
  Search {
    outlook,
    goal,
    dice: random.new(outlook.now),
    sunny: Draft {}.jobs(outlook),
    cloudy: Draft { in_cloud: Scene.all }.jobs(outlook),
  }
}

// The previous order, unless the random search finds one that's worth the change.
pub fn Search.revise(edit self, previous: Draft) -> Proposal {
  old_order = @rescue(order_of(previous, @outlook))
  var best = @improve(old_order)
  is_in_trouble = @cost(best) >= unfinished_scene
  if previous.order.is_empty() or is_in_trouble or is_out_of_turn(@outlook, old_order.jobs) {
    best = @rescue(@cheapest([best] + @fresh_orders()))
  }

  is_worthwhile = @cost(best) + worthwhile_saving <= @cost(old_order)
  proposal_for(if is_worthwhile { best } else { old_order }, @outlook)
}

// Makes a good order of one that only has room, unless that would fall short of the goal.
pub fn Search.polish(edit self, draft: Draft) -> Proposal {
  rough = Proposal(@outlook, draft)
  priorities = priorities_of(order_of(rough.draft, @outlook), @outlook)
  order = @with_optional_shots(@improve(priorities, tries: rough_search))
  polished = proposal_for(order, @outlook)
  meets_goal = match @goal {
    :most_scenes => kept_scenes(polished).size >= kept_scenes(rough).size
    :favorite_among(settled) => fits_favorite_among(settled, polished)
  }

  if meets_goal { polished } else { rough }
}

// Whether the proposal keeps just the settled scenes, and the favorite as well.
pub fn fits_favorite_among(settled: [Scene], proposal: Proposal) -> Bool {
  proposal.keeps_favorite() and kept_scenes(proposal) == settled
}

// Whether she has set up a shot that wasn't next, so that the old order is a poor place to start.
fn is_out_of_turn(outlook: Outlook, jobs: [Job]) -> Bool {
  jobs.find_where(job => outlook.on_camera == job.shot) is some(place) and place > 0
}

// Plans just the essential shots and any favorite, for each choice of lights, and then fits the
// other shots round the best few of those plans.
fn Search.fresh_orders(edit self) -> List<Order> {
  var skeletons = List<Order>()
  for in_cloud in light_choices(@outlook) {
    skeletons.push(@improve(skeleton(@outlook, in_cloud), tries: rough_search))
  }

  skeletons.sort_by(order => @cost(order))
  skeletons.truncate(3)
  skeletons.map(order => @improve(@with_optional_shots(order)))
}

// The shot on camera, and then the essential shots and any favorite, with the most urgent first.
fn skeleton(outlook: Outlook, in_cloud: [Scene]) -> Order {
  jobs = Draft { in_cloud }.jobs(outlook)
  called = jobs.filter(job => outlook.on_camera == job.shot)
  others = jobs.filter(job => outlook.on_camera != job.shot and is_priority(job, outlook))
  by_urgency = others.sorted_by(job => (job.hours.overlap(job.light.hours).to, job.hours.from))
  Order { jobs: called + by_urgency }
}

// Every way to choose which scenes to play in cloud.
fn light_choices(outlook: Outlook) -> List<List<Scene>> {
  var choices: List<List<Scene>> = [[]]
  for scene in Scene.all {
    if not outlook.footage.is_complete(scene) and outlook.open_lights(scene).size > 1 {
      choices += choices.map(choice => choice + [scene])
    }
  }

  choices
}

// If optional shots crowd out an essential one, a Proposal drops them all. This moves them out of
// its way first, so that those which do no harm are kept.
fn Search.rescue(edit self, take order: Order) -> Order {
  if @cost(order) < unfinished_scene { return order }
  @with_optional_shots(@improve(priorities_of(order, @outlook), tries: rough_search))
}

// Puts each optional shot that's missing wherever it costs least.
fn Search.with_optional_shots(self, priorities: Order) -> Order {
  var order = copy priorities
  for job in Draft {}.with_order(priorities.jobs, @outlook).jobs(@outlook) {
    if order.jobs.has(job) { continue }
    orders = List.filled_by(order.jobs.size + 1, place => with_job(order, job, place))
    order = @cheapest(orders)
  }

  order
}

fn with_job(order: Order, job: Job, place: Int) -> Order {
  Order {
    jobs: order.jobs[..place] + [job] + order.jobs[place..],
    lunch_place: order.lunch_place.map(lunch => if place <= lunch { lunch + 1 } else { lunch }),
  }
}

fn Search.cost(self, order: Order) -> Int { cost(@outlook, order, @goal) }

fn Search.cheapest(self, orders: [Order]) -> Order {
  orders.min_by(order => @cost(order)) else panic("there are no orders to choose from")
}

// Makes small random changes, and grows pickier about them as it goes.
fn Search.improve(edit self, order: Order, tries: Int = full_search) -> Order {
  if order.jobs.is_empty() { return order }
  var current = order, current_cost = @cost(order)
  var best = order, best_cost = current_cost
  for tries_left in reverse 0..tries {
    candidate = @vary(current)
    candidate_cost = @cost(candidate)
    if candidate_cost > current_cost + first_tolerance * tries_left / tries { continue }
    if candidate_cost < best_cost { (best, best_cost) = (candidate, candidate_cost) }
    (current, current_cost) = (candidate, candidate_cost)
  }

  best
}

fn Search.vary(edit self, order: Order) -> Order {
  if @outlook.owes_lunch and @dice.chance(0.1) {
    return Order { ..order, lunch_place: @dice.below(order.jobs.size + 1) }
  }

  jobs = match @dice.below(20) {
    0 => @swap_light(order.jobs)
    1..=7 => @swap_shots(order.jobs)
    else => @move_run(order.jobs)
  }

  // A change of light can leave fewer jobs than there were before lunch.
  Order { lunch_place: order.lunch_place.map(place => min(place, jobs.size)), jobs }
}

fn Search.swap_shots(edit self, jobs: [Job]) -> List<Job> {
  var swapped: List<Job> = jobs
  swapped.swap(@dice.below(jobs.size), @dice.below(jobs.size))
  swapped
}

// Moves a few neighboring shots together, since they often share a setup.
fn Search.move_run(edit self, jobs: [Job]) -> List<Job> {
  from = @dice.below(jobs.size)
  to = min(jobs.size, from + if @dice.chance(0.5) { 1 } else { @dice.between(2, 6) })
  rest = jobs[..from] + jobs[to..]
  place = @dice.below(rest.size + 1)
  rest[..place] + jobs[from..to] + rest[place..]
}

// Plays one scene in cloud and not in sun, or the other way round. That can change which of its
// shots are wanted, since those that are in the can may no longer match.
fn Search.swap_light(edit self, jobs: [Job]) -> List<Job> {
  scene = jobs[@dice.below(jobs.size)].shot.scene
  other_light = if is_in_cloud(scene, jobs) { @sunny } else { @cloudy }
  swapped =
    jobs.filter(job => job.shot.scene != scene) + other_light.filter(job => job.shot.scene == scene)
  place = @dice.below(jobs.size)
  swapped.sorted_by(job => jobs.find_where(other => other.shot == job.shot) else place)
}

fn order_of(draft: Draft, outlook: Outlook) -> Order {
  jobs = draft.jobs(outlook)
  Order { lunch_place: draft.lunch_place(jobs), jobs }
}

fn proposal_for(order: Order, outlook: Outlook) -> Proposal {
  Proposal(outlook, Draft {}.with_order(order.jobs, outlook, slots: order.slots(outlook)))
}

// The other optional shots are fitted round these.
fn is_priority(job: Job, outlook: Outlook) -> Bool {
  job.shot.is_essential() or outlook.footage.favorite == job.shot
}

fn priorities_of(order: Order, outlook: Outlook) -> Order {
  Order {
    jobs: order.jobs.filter(job => is_priority(job, outlook)),
    lunch_place: order.lunch_place.map(
      place => order.jobs[..place].count(job => is_priority(job, outlook))
    ),
  }
}
