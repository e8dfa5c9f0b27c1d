import ./footage { Footage, Stars, Take }
import ./hours { Span }
import ./outlook { Outlook }
import ./proposal { Draft }
import ./script { Scene, Setup, Shot }
import ./sky { Light, Sky }
import ./timetable { Job, timetable }

pub fn good(shot: Shot, light: Light, stars: Stars = 2) -> Take {
  Take { shot, span: Span { from: 600, to: 610 }, outcome: :usable(light, stars) }
}

// The camera faces the sea, makeup is on time, and the light flips at each of `changes`.
pub fn outlook_at(now: Int, takes: List<Take> = [], changes: List<Int> = []) -> Outlook {
  Outlook {
    now,
    setup: :sea,
    on_camera: none,
    footage: Footage { takes },
    dropped: [],
    makeup: Map(),
    forecast: Sky(changes),
  }
}

pub fn before_lunch(outlook: Outlook) -> Outlook { Outlook { ..outlook, owes_lunch: true } }

pub fn only(scenes: [Scene], outlook: Outlook) -> Outlook {
  Outlook { ..outlook, dropped: Shot.all.filter(shot => not scenes.has(shot.scene)) }
}

// Whether some order, in some choice of lights, has room to end the day with `count` scenes
// complete.
pub fn has_room_for(count: Int, outlook: Outlook) -> Bool {
  subsets(Scene.all.filter(scene => not outlook.is_lost(scene))).any(kept => {
    kept.size == count and subsets(kept.filter(scene => scene.lights.has(:cloud))).any(in_cloud => {
      jobs = Draft { in_cloud }.jobs(outlook)
      has_an_order(
        outlook,
        jobs.filter(job => job.shot.is_essential() and kept.has(job.shot.scene)),
      )
    })
  })
}

fn subsets(scenes: [Scene]) -> List<List<Scene>> {
  var found: List<List<Scene>> = [[]]
  for scene in scenes { found += found.map(subset => subset + [scene]) }
  found
}

// Builds up every order a shot at a time. Of those that have the same shots and end on the same
// setup, it keeps the one that's over soonest.
fn has_an_order(outlook: Outlook, jobs: [Job]) -> Bool {
  var orders: List<List<Job>> = [[]]
  for _ in jobs {
    var soonest = Map<(List<Bool>, Setup), (Int, List<Job>)>()
    for order in orders {
      longer = jobs.filter(job => not order.has(job)).map(job => timetable(outlook, order + [job]))
      if longer.any(slots => slots.size == order.size) { continue }
      for slots in longer {
        (last, shot_so_far) = (slots[order.size], slots.map(slot => slot.job))
        state = (jobs.map(job => shot_so_far.has(job)), last.job.shot.setup)
        if soonest.get(state) is some((end, _)) and end <= last.span.to { continue }
        soonest[state] = (last.span.to, shot_so_far)
      }
    }

    orders = soonest.values().map(((_, order)) => order)
  }

  not orders.is_empty()
}
