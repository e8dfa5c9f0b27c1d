// Searches for a good order. The random search needs no proof: it only writes a Draft, a Proposal
// keeps the rules whatever its draft says, and packing.stet finds any scene or favorite that it
// could have kept.
import random
import ./advice { kept_scenes, scenes_in_hand }
import ./cost { Order, cost, unfinished_scene }
import ./outlook { Outlook }
import ./packing { order_for_favorite, order_for_scenes }
import ./proposal { Draft, Proposal }
import ./script { Scene }
import ./sky { Light }
import ./status { status }
import ./timetable { Job, Slot }

// A crew hates a new order, so the old one stands unless another saves at least this much.
const worthwhile_saving = 15

// How many variations are tried on the priorities alone, and on a whole order.
const rough_search = 1_000
const full_search = 5_000

// At first the search accepts an order that's this much worse, to get out of dead ends.
const first_tolerance = 150

type Search {
  outlook: read Outlook,
  // If it has been settled which scenes are to be kept, no other scene may take their place.
  settled: [Scene],
  dice: random.Rng,
  // The jobs that there would be if every scene with a choice were played in sun, or in cloud.
  sunny: List<Job>,
  cloudy: List<Job>,
}

fn Search.new(outlook: Outlook, settled: [Scene]) -> Search {
  Search {
    outlook,
    settled,
    dice: random.new(outlook.now),
    sunny: Draft {}.jobs(outlook),
    cloudy: Draft { in_cloud: Scene.all }.jobs(outlook),
  }
}

// The same outlook and previous draft always give the same proposal.
pub fn propose(outlook: Outlook, previous: Draft) -> Proposal {
  claim identical(result.outlook, outlook)

  // No more scenes are at risk than the day demands.
  claim every rival: Proposal {
    if rival.outlook.is_like(outlook) { rival.scenes_kept() <= result.scenes_kept() }
  }

  // The favorite has no say in which they are.
  claim result.keeps_the_same_as(with_most_scenes(outlook.without_favorite(), previous))

  // The favorite is only given up if no order that keeps the same scenes has room for it.
  claim every rival: Proposal {
    if identical(rival.outlook, outlook) and rival.keeps_the_same_as(result) {
      result.has_favorite() or every light: Light { not rival.has_favorite_in(light) }
    }
  }

  plain = with_most_scenes(outlook.without_favorite(), previous)
  proposal = with_favorite(plain, outlook, previous)
  if kept_scenes(proposal) != kept_scenes(plain) { panic("the favorite has changed the scenes") }
  prove proposal.keeps_the_same_as(plain)
  prove proposal.scenes_kept() == plain.scenes_kept()
  proposal
}

fn with_most_scenes(outlook: Outlook, previous: Draft) -> Proposal {
  claim identical(result.outlook, outlook)
  claim every rival: Proposal {
    if rival.outlook.is_like(outlook) { rival.scenes_kept() <= result.scenes_kept() }
  }

  var search = Search(outlook, [])
  var proposal = search.revise(previous)

  // The random search can miss a narrow way through, and only knows what `cost` tells it. So every
  // order is tried before a scene is left at risk, and one that saves a scene wins at any cost.
  while order_for_scenes(outlook, scenes_in_hand(proposal) + 1) is some(plan) {
    better = search.polish(draft_for(plan, outlook))
    if scenes_in_hand(better) <= scenes_in_hand(proposal) { panic("the new order saves no scene") }
    proposal = better
  }

  proposal
}

// Makes room for the favorite among the scenes that `plain` keeps, which was planned without one.
// That plan stands if it suits the favorite already, or if no order would.
fn with_favorite(plain: Proposal, outlook: Outlook, previous: Draft) -> Proposal {
  claim identical(result.outlook, outlook)
  claim result.has_favorite() or every rival: Proposal {
    if identical(rival.outlook, outlook) and rival.keeps_the_same_as(plain) {
      every light: Light { not rival.has_favorite_in(light) }
    }
  }

  // The favorite can change the light of a scene's cut, and with it the shots that are wanted.
  unchanged = Proposal(outlook, plain.draft)
  wants_the_same = plain.draft.jobs(outlook) == plain.draft.jobs(plain.outlook)
  if unchanged.has_favorite() and wants_the_same { return unchanged }

  scenes = kept_scenes(plain)
  draft = draft_with_favorite(outlook, scenes) else return unchanged
  var search = Search(outlook, scenes)
  revised = search.revise(Draft { ..previous, favorite_light: draft.favorite_light })
  if revised.has_favorite() and kept_scenes(revised) == scenes { return revised }
  favored = search.polish(draft)
  if not favored.has_favorite() { panic("the new order doesn't save the favorite") }
  favored
}

// No proposal swaps one scene for another for the favorite's sake.
pub proof fn favorite_swaps_no_scene(one: Outlook, other: Outlook, previous: Draft) {
  require one.is_like(other)

  claim if propose(one, previous) returns a and propose(other, previous) returns b {
    a.keeps_the_same_as(b)
  }
}

// The favorite is never given up for another optional shot. If any order at all could plan it, then
// it's in the proposal's order too, or else the page shows it as in the can.
pub proof fn favorite_is_never_crowded_out(outlook: Outlook, previous: Draft, rival: Proposal) {
  require identical(rival.outlook, outlook)

  claim if outlook.footage.favorite is some(favorite)
      and propose(outlook, previous) returns proposal {
    if any slot in rival.slots { slot.job.shot == favorite } {
      (any slot in proposal.slots { slot.job.shot == favorite })
        or status(favorite, proposal) is :in_the_can(_)
    }
  }

  if outlook.footage.favorite is some(favorite) and propose(outlook, previous) returns proposal {
    if rival.slots.first_where(slot => slot.job.shot == favorite) is some(slot) {
      prove rival.has_favorite_in(slot.job.light)
      prove every job in rival.drops { job.shot.need == :optional }
      proof keeps_no_others(rival, proposal)
      prove proposal.has_favorite()
    }
  }
}

// A rival that keeps all of the proposal's scenes, and no more in number, keeps just those.
proof fn keeps_no_others(rival: Proposal, proposal: Proposal) {
  require every scene: Scene { rival.keeps(scene) or not proposal.keeps(scene) }
  require rival.scenes_kept() <= proposal.scenes_kept()

  claim rival.keeps_the_same_as(proposal)

  prove Scene.all.count(scene => rival.keeps(scene) and not proposal.keeps(scene)) == 0
}

// Scenes come first, and then the favorite.
fn merit(proposal: Proposal) -> (Int, Bool) { (scenes_in_hand(proposal), proposal.has_favorite()) }

// A draft that keeps these scenes and has the favorite, if there's room in any of its lights.
fn draft_with_favorite(outlook: Outlook, scenes: [Scene]) -> Draft? {
  claim if result is none {
    every rival: Proposal {
      if identical(rival.outlook, outlook) and rival.keeps_just(scenes) {
        every light: Light { not rival.has_favorite_in(light) }
      }
    }
  }

  scene = (try outlook.footage.favorite).scene

  // The light of the cut comes first, since the other may have fewer stars.
  for light in scene.lights.sorted_by(it => outlook.footage.matching_light(scene) != it) {
    var draft = draft_for(order_for_favorite(outlook, light, scenes) else continue, outlook)

    // If the scene is at risk, the order has none of its shots to tell its light by.
    if light == :cloud and not draft.in_cloud.has(scene) { draft.in_cloud.push(scene) }
    return draft
  }

  none
}

// Whether she has set up a shot that wasn't next, so that the old order is a poor place to start.
fn is_out_of_turn(outlook: Outlook, jobs: [Job]) -> Bool {
  jobs.find_where(job => outlook.on_camera == job.shot) is some(place) and place > 0
}

fn order_of(draft: Draft, outlook: Outlook) -> Order {
  jobs = draft.jobs(outlook)
  Order { lunch_place: draft.lunch_place(jobs), jobs }
}

fn proposal_for(order: Order, outlook: Outlook) -> Proposal {
  Proposal(outlook, draft_of(order.jobs, outlook, slots: order.slots(outlook)))
}

fn draft_for(plan: [Slot], outlook: Outlook) -> Draft {
  draft_of(plan.map(slot => slot.job), outlook, slots: plan)
}

// The draft has lunch wherever it fell in `slots`, so that it stays there after the next call.
fn draft_of(jobs: [Job], outlook: Outlook, slots: [Slot] = []) -> Draft {
  Draft {
    order: jobs.map(job => job.shot),
    in_cloud: Scene.all.filter(scene => is_in_cloud(scene, jobs)),
    lunch_before: slots.first_where(slot => slot.lunch is not none)?.job.shot,
    favorite_light: jobs.first_where(job => outlook.footage.favorite == job.shot)?.light,
  }
}

// The other optional shots are fitted round these.
fn is_priority(job: Job, outlook: Outlook) -> Bool {
  job.shot.is_essential() or outlook.footage.favorite == job.shot
}

fn priorities_of(order: Order, outlook: Outlook) -> Order {
  Order {
    jobs: order.jobs.filter(job => is_priority(job, outlook)),
    lunch_place: order.lunch_place.map(
      place => order.jobs[..place].count(job => is_priority(job, outlook))
    ),
  }
}

fn is_in_cloud(scene: Scene, jobs: [Job]) -> Bool {
  jobs.any(job => job.shot.scene == scene and job.light == :cloud)
}

// The previous order, unless the random search finds one that's worth the change.
fn Search.revise(edit self, previous: Draft) -> Proposal {
  standing = @rescue(order_of(previous, @outlook))
  var best = @improve(standing)
  is_in_trouble = @cost(best) >= unfinished_scene
  if previous.order.is_empty() or is_in_trouble or is_out_of_turn(@outlook, standing.jobs) {
    best = @rescue(@cheapest([best] + @fresh_orders()))
  }

  is_worthwhile = @cost(best) + worthwhile_saving <= @cost(standing)
  proposal_for(if is_worthwhile { best } else { standing }, @outlook)
}

// Plans just the essential shots and any favorite, for each choice of lights, and then fits the
// other shots round the best few of those plans.
fn Search.fresh_orders(edit self) -> List<Order> {
  var skeletons = List<Order>()
  for in_cloud in light_choices(@outlook) {
    skeletons.push(@improve(skeleton(@outlook, in_cloud), tries: rough_search))
  }

  skeletons.sort_by(order => @cost(order))
  skeletons.truncate(3)
  skeletons.map(order => @improve(@with_optional_shots(order)))
}

// The shot on camera, and then the essential shots and any favorite, with the most urgent first.
fn skeleton(outlook: Outlook, in_cloud: [Scene]) -> Order {
  jobs = Draft { in_cloud }.jobs(outlook)
  called = jobs.filter(job => outlook.on_camera == job.shot)
  others = jobs.filter(job => outlook.on_camera != job.shot and is_priority(job, outlook))
  by_urgency = others.sorted_by(job => (job.hours.overlap(job.light.hours).to, job.hours.from))
  Order { jobs: called + by_urgency }
}

// Every way to choose which scenes to play in cloud.
fn light_choices(outlook: Outlook) -> List<List<Scene>> {
  var choices: List<List<Scene>> = [[]]
  for scene in Scene.all {
    if outlook.footage.matching_light(scene) is none and outlook.open_lights(scene).size > 1 {
      choices += choices.map(choice => choice + [scene])
    }
  }

  choices
}

// If optional shots crowd out an essential one, a Proposal drops them all. This moves them out of
// its way first, so that those which do no harm are kept.
fn Search.rescue(edit self, take order: Order) -> Order {
  if @cost(order) < unfinished_scene { return order }
  @with_optional_shots(@improve(priorities_of(order, @outlook), tries: rough_search))
}

// Makes a good order of one that only has room, unless that would give up a scene or the favorite.
fn Search.polish(edit self, draft: Draft) -> Proposal {
  rough = Proposal(@outlook, draft)
  priorities = priorities_of(order_of(rough.draft, @outlook), @outlook)
  order = @with_optional_shots(@improve(priorities, tries: rough_search))
  polished = proposal_for(order, @outlook)
  has_settled = @settled.all(scene => kept_scenes(polished).has(scene))
  if has_settled and merit(polished) >= merit(rough) { polished } else { rough }
}

// Puts each optional shot that's missing wherever it costs least.
fn Search.with_optional_shots(self, priorities: Order) -> Order {
  var order = copy priorities
  for job in draft_of(priorities.jobs, @outlook).jobs(@outlook) {
    if order.jobs.has(job) { continue }
    orders = List.filled_by(order.jobs.size + 1, place => with_job(order, job, place))
    order = @cheapest(orders)
  }

  order
}

fn with_job(order: Order, job: Job, place: Int) -> Order {
  Order {
    jobs: order.jobs[..place] + [job] + order.jobs[place..],
    lunch_place: order.lunch_place.map(lunch => if place <= lunch { lunch + 1 } else { lunch }),
  }
}

fn Search.cost(self, order: Order) -> Int { cost(@outlook, order, @settled) }

fn Search.cheapest(self, orders: [Order]) -> Order {
  orders.min_by(order => @cost(order)) else panic("there are no orders to choose from")
}

// Makes small random changes, and grows pickier about them as it goes.
fn Search.improve(edit self, order: Order, tries: Int = full_search) -> Order {
  if order.jobs.is_empty() { return order }
  var current = order, current_cost = @cost(order)
  var best = order, best_cost = current_cost
  for tries_left in reverse 0..tries {
    candidate = @vary(current)
    candidate_cost = @cost(candidate)
    if candidate_cost > current_cost + first_tolerance * tries_left / tries { continue }
    if candidate_cost < best_cost { (best, best_cost) = (candidate, candidate_cost) }
    (current, current_cost) = (candidate, candidate_cost)
  }

  best
}

fn Search.vary(edit self, order: Order) -> Order {
  if @outlook.owes_lunch and @dice.chance(0.1) {
    return Order { ..order, lunch_place: @dice.below(order.jobs.size + 1) }
  }

  jobs = match @dice.below(20) {
    0 => @swap_light(order.jobs)
    1..=7 => @swap_shots(order.jobs)
    else => @move_run(order.jobs)
  }

  // A change of light can leave fewer jobs than there were before lunch.
  Order { lunch_place: order.lunch_place.map(place => min(place, jobs.size)), jobs }
}

fn Search.swap_shots(edit self, jobs: [Job]) -> List<Job> {
  var swapped: List<Job> = jobs
  swapped.swap(@dice.below(jobs.size), @dice.below(jobs.size))
  swapped
}

// Moves a few neighboring shots together, since they often share a setup.
fn Search.move_run(edit self, jobs: [Job]) -> List<Job> {
  from = @dice.below(jobs.size)
  to = min(jobs.size, from + if @dice.chance(0.5) { 1 } else { @dice.between(2, 6) })
  rest = jobs[..from] + jobs[to..]
  place = @dice.below(rest.size + 1)
  rest[..place] + jobs[from..to] + rest[place..]
}

// Plays one scene in cloud and not in sun, or the other way round. That can change which of its
// shots are wanted, since those that are in the can may no longer match.
fn Search.swap_light(edit self, jobs: [Job]) -> List<Job> {
  scene = jobs[@dice.below(jobs.size)].shot.scene
  other_light = if is_in_cloud(scene, jobs) { @sunny } else { @cloudy }
  swapped =
    jobs.filter(job => job.shot.scene != scene) + other_light.filter(job => job.shot.scene == scene)
  place = @dice.below(jobs.size)
  swapped.sorted_by(job => jobs.find_where(other => other.shot == job.shot) else place)
}
