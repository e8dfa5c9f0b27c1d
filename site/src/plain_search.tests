// The independent model that the planner is checked against: a slow, plain search of every order.
// It takes from the program which shots are wanted, in what light and hours, and works out all the
// times and the search for itself. It looks like timetable.stet and packing.stet, but don't have it
// call them, or one slip would change both the answer and its check.
import ./hours { Span, at }
import ./outlook { Outlook }
import ./proposal { Draft }
import ./script { Scene, Setup, Shot, changeover }
import ./sky { Sky }
import ./timetable { Job }

// Whether some order, in some choice of lights and with any lunch at any time, has room to end the
// day with `count` scenes complete.
pub fn has_room_for(count: Int, outlook: Outlook) -> Bool {
  subsets(Scene.all.filter(scene => not outlook.is_lost(scene))).any(kept => {
    kept.size == count and subsets(kept.filter(scene => scene.lights.has(:cloud))).any(in_cloud => {
      jobs = Draft { in_cloud }.jobs(outlook)
      has_an_order(
        outlook,
        jobs.filter(job => job.shot.is_essential() and kept.has(job.shot.scene)),
      )
    })
  })
}

// Whether some order has room for the scenes that are `kept`, with the favorite planned or in the
// can in its scene's light. If that scene is complete, any light that it's complete in will do. The
// favorite can only be planned if every scene that isn't lost is kept.
pub fn has_room_for_favorite(kept: [Scene], outlook: Outlook) -> Bool {
  favorite = outlook.footage.favorite else return false
  complete_in = favorite.scene.lights.filter(light => {
    favorite.scene.essentials().all(shot => outlook.footage.has(shot, light))
  })

  open = Scene.all.filter(scene => not outlook.is_lost(scene))
  can_be_planned = kept == open and not outlook.dropped.has(favorite)
  chosen = open.filter(scene => kept.has(scene) or scene == favorite.scene)
  subsets(chosen.filter(scene => scene.lights.has(:cloud))).any(in_cloud => {
    planned_light = Draft { in_cloud }.planned_light(favorite.scene, outlook) else return false
    lights = if complete_in.is_empty() { [planned_light] } else { complete_in }
    jobs = Draft { in_cloud }.jobs(outlook)
      .filter(job => { kept.has(job.shot.scene) and job.shot.is_essential() })

    lights.any(light => {
      if outlook.footage.has(favorite, light) { return has_an_order(outlook, jobs) }
      job = Job { shot: favorite, light, hours: outlook.hours_for(favorite) }
      can_be_planned and has_an_order(outlook, jobs + [job])
    })
  })
}

fn subsets(scenes: [Scene]) -> List<List<Scene>> {
  var found: List<List<Scene>> = [[]]
  for scene in scenes { found += found.map(subset => subset + [scene]) }
  found
}

// Where an order has got to, apart from the time.
data Progress { done: List<Bool>, setup: Setup, on_camera: Shot?, owes_lunch: Bool }

// Builds up every order a shot at a time, with lunch before any of them. Of those that have got as
// far as each other, it keeps the one that's over soonest.
fn has_an_order(outlook: Outlook, jobs: [Job]) -> Bool {
  start = Progress {
    done: jobs.map(_ => false),
    setup: outlook.setup,
    on_camera: outlook.on_camera,
    owes_lunch: outlook.owes_lunch,
  }

  var orders = Map.of([start], it => (it, outlook.now))
  for _ in jobs {
    var soonest = Map<Progress, Int>()
    for progress, free_at in orders {
      for (next, end) in one_more_shot(progress, free_at, jobs, outlook.forecast) {
        soonest[next] = min(end, soonest.get(next) else end)
      }
    }

    orders = soonest
  }

  orders.size > 0
}

// Every way to go on, and when it's over. There's none if some job already has no room.
fn one_more_shot(progress: Progress, free_at: Int, jobs: [Job], sky: Sky) -> List<(Progress, Int)> {
  var ways = List<(Progress, Int)>()
  for i, job in jobs {
    if progress.done[i] { continue }
    is_ready = progress.on_camera == job.shot
    work = if is_ready { 0 } else { changeover(progress.setup, job.shot.setup).minutes }
    finish = if progress.owes_lunch { at(16, 0) } else { at(19, 30) }
    at_once = end_of(job, free_at + work, finish, sky)
    fed = if progress.owes_lunch {
      end_of(job, back_from_lunch(free_at, work), at(19, 30), sky)
    } else {
      none
    }

    if at_once is none and fed is none { return [] }

    var next = Progress { ..progress, setup: job.shot.setup, on_camera: none }
    next.done[i] = true
    if at_once is some(end) { ways.push((next, end)) }
    if fed is some(end) { ways.push((Progress { ..next, owes_lunch: false }, end)) }
  }

  ways
}

// Lunch begins from 13:00 to 16:00, and the changeover comes wholly before it or wholly after.
fn back_from_lunch(free_at: Int, work: Int) -> Int {
  eating_first = max(free_at, at(13, 0)) + 30 + work
  if free_at + work > at(16, 0) { return eating_first }
  min(eating_first, max(free_at + work, at(13, 0)) + 30)
}

// A shot has two takes where they fit, and otherwise at least one.
fn end_of(job: Job, ready: Int, finish: Int, sky: Sky) -> Int? {
  for spell in sky.spells {
    room = spell.span.overlap(job.hours).overlap(Span { from: ready, to: finish })
    if spell.light == job.light and room.minutes() >= job.shot.minutes {
      return min(room.from + 2 * job.shot.minutes, room.to)
    }
  }

  none
}
