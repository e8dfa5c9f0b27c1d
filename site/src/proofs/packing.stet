// Why the search misses nothing: whatever it rules out, no plan could have had.
part of packing

// No proposal that plans these jobs, and meets any demand, keeps `count` of the scenes.
spec fn is_too_many(
  count: Int,
  scenes: [Scene],
  jobs: [Job],
  demand: Demand?,
  outlook: Outlook,
) -> Bool {
  every rival: Proposal {
    if rival.outlook.is_like(outlook) and plans_all(rival.slots, jobs) and meets(rival, demand) {
      scenes.count(scene => rival.keeps(scene)) < count
    }
  }
}

// The favorite makes no difference to the times that a plan could have.
proof fn workable_with_any_favorite(outlook: Outlook) {
  claim every rival: Proposal {
    if rival.outlook.is_like(outlook) { is_workable(rival.slots, outlook) }
  }
}

spec fn meets(rival: Proposal, demand: Demand?) -> Bool {
  it = demand else return true
  not rival.keeps(it.scene) or plans_all(rival.slots, it.jobs)
}

spec fn plans_all(plan: [Slot], jobs: [Job]) -> Bool {
  every job in jobs {
    any slot in plan { slot.job == job }
  }
}

// No workable plan has all the jobs that are left, at times when the crew could be ready for them.
spec fn is_hopeless(jobs: [Job], left: ShotSet, crew: Crew, outlook: Outlook) -> Bool {
  every plan: List<Slot> {
    not (is_workable(plan, outlook) and is_way_on(plan, jobs, left, crew))
  }
}

spec fn is_way_on(plan: [Slot], jobs: [Job], left: ShotSet, crew: Crew) -> Bool {
  every job in jobs {
    if left.has(job.shot) {
      any slot in plan { slot.job == job and crew.is_ready_for(slot) }
    }
  }
}

// However the crew gave this job its two takes, one of the choices is as good.
spec fn has_soonest(choices: [Slot], job: Job, crew: Crew, outlook: Outlook) -> Bool {
  every other: Slot {
    if other.job == job and crew.is_ready_for(other) and is_full_length(other, outlook.forecast) {
      any slot in choices { is_as_good(slot, other) }
    }
  }
}

spec fn is_as_good(slot: Slot, other: Slot) -> Bool {
  slot.job == other.job
    and slot.is_before_lunch == other.is_before_lunch
    and slot.span.to <= other.span.to
}

// A proposal that keeps a scene, in the draft's light, plans the essential jobs that the draft
// does.
proof fn kept_scene_is_planned(scene: Scene, draft: Draft, jobs: [Job], outlook: Outlook) {
  require every job in jobs {
    job.shot.scene == scene
      and job.shot.need == :essential
      and draft.job_for(job.shot, outlook) == job
  }

  claim every rival: Proposal {
    is_same_light = rival.draft.in_cloud.has(scene) == draft.in_cloud.has(scene)
    if rival.outlook.is_like(outlook) and rival.keeps(scene) and is_same_light {
      plans_all(rival.slots, jobs)
    }
  } by {
    prove every job in jobs { rival.draft.job_for(job.shot, rival.outlook) == job }
    prove every job in jobs { not rival.drops.has(job) }
  }
}

// A proposal that has the favorite in this light plans what the draft would for its scene, unless
// that scene is at risk. If it plans the favorite itself, no scene is.
proof fn favorite_is_planned(
  favorite: Shot,
  light: Light,
  draft: Draft,
  jobs: [Job],
  outlook: Outlook,
) {
  require outlook.footage.favorite == favorite
    and draft.planned_light(favorite.scene, outlook) == light
  require every job in jobs {
    job.shot.scene == favorite.scene
      and (job.shot.need == :essential or job.shot == favorite)
      and draft.job_for(job.shot, outlook) == job
  }

  claim every rival: Proposal {
    if identical(rival.outlook, outlook)
        and rival.keeps_favorite_in(light)
        and rival.keeps(favorite.scene) {
      plans_all(rival.slots, jobs)
    }
  } by {
    prove draft.planned_light(favorite.scene, outlook)
      == rival.draft.planned_light(favorite.scene, outlook)
    prove every job in jobs { rival.draft.job_for(job.shot, outlook) == job }
    prove every job in jobs { not rival.drops.has(job) }
  }
}

// A favorite that isn't in the can has to be planned, and so it's wanted and no scene is at risk.
proof fn favorite_is_wanted(favorite: Shot, light: Light, draft: Draft, outlook: Outlook) {
  require outlook.footage.favorite == favorite
    and draft.planned_light(favorite.scene, outlook) == light
  require not outlook.footage.has(favorite, light)

  claim every rival: Proposal {
    if identical(rival.outlook, outlook) and rival.keeps_favorite_in(light) {
      draft.job_for(favorite, outlook) is not none
        and every scene: Scene { rival.keeps(scene) or outlook.is_lost(scene) }
    }
  } by {
    prove any slot in rival.slots { slot.job.shot == favorite }
    prove rival.draft.job_for(favorite, outlook) is not none
    prove every job in rival.drops { job.shot.need == :optional }
  }
}

// Whichever job a plan has first, one of the choices has it over as soon. So if every choice is
// hopeless, there's no such plan.
proof fn no_way_on(jobs: [Job], left: ShotSet, crew: Crew, choices: [Slot], outlook: Outlook) {
  require any job in jobs { left.has(job.shot) }
  require every job in jobs {
    if left.has(job.shot) { has_soonest(choices, job, crew, outlook) }
  }

  require every it in choices {
    is_hopeless(jobs, left.without(it.job.shot), crew_after([it], outlook), outlook)
  }

  claim is_hopeless(jobs, left, crew, outlook)

  prove every plan: List<Slot> {
    not (is_workable(plan, outlook) and is_way_on(plan, jobs, left, crew))
  } by {
    place = plan.find_where(it => {
      jobs.has(it.job) and left.has(it.job.shot) and crew.is_ready_for(it)
    })

    if place is some(first) {
      job = plan[first].job
      if choices.first_where(it => is_as_good(it, plan[first])) is some(choice) {
        if is_workable(plan, outlook) and is_way_on(plan, jobs, left, crew) {
          rest_can_follow(plan, first, choice, jobs, left, crew, outlook)
        }
      }
    }
  }
}

// The jobs that a plan has after its first could as well follow a choice that's as good.
proof fn rest_can_follow(
  plan: [Slot],
  first: Int,
  choice: Slot,
  jobs: [Job],
  left: ShotSet,
  crew: Crew,
  outlook: Outlook,
) {
  require 0 <= first < plan.size and is_as_good(choice, plan[first])
  require is_workable(plan, outlook) and is_way_on(plan, jobs, left, crew)
  require every earlier in 0..first {
    not (jobs.has(plan[earlier].job)
      and left.has(plan[earlier].job.shot)
      and crew.is_ready_for(plan[earlier]))
  }

  claim is_way_on(plan, jobs, left.without(choice.job.shot), crew_after([choice], outlook))

  prove every later in first + 1..plan.size { choice.crew().is_ready_for(plan[later]) }
}
