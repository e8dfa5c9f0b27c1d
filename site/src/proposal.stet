// A plan for the rest of the day. The planner may suggest any draft at all, and the proposal that's
// made from it still keeps the brief's rules.
import ./footage { is_covered }
import ./hours { Span, is_fed_in_time, is_proper_lunch, sunset, wrap }
import ./outlook { Outlook, can_roll }
import ./script { Scene, Shot }
import ./sky { Light }
import ./timetable {
  Job, Slot, fits_after, is_in_time_order, is_workable, leaves_time_for_lunch,
  leaves_time_to_relight, leaves_time_to_start, suits, timetable,
}

// An order to try, and the scenes to play in cloud if there's still a choice. Shots that it leaves
// out come last, in the script's order. Unless it says where any lunch goes, that's left late.
pub data Draft {
  order: List<Shot> = [],
  in_cloud: List<Scene> = [],
  lunch_before: Shot? = none,
  // The light to try for the favorite, if its scene is complete in more than one.
  favorite_light: Light? = none,
}

pub type Proposal {
  pub readonly outlook: Outlook,
  pub readonly draft: Draft,
  pub readonly slots: List<Slot>,
  pub readonly drops: List<Job>,
}
  // No actor is used before their makeup ends, or after their finishing time.
  claim every slot in @slots {
    every actor in slot.job.shot.cast {
      @outlook.ready(actor) <= slot.span.from and slot.span.to <= actor.finish
    }
  }
  // If it would drop any essential shot, it keeps no optional one.
  claim if any job in @drops { job.shot.need == :essential } {
    every slot in @slots { slot.job.shot.need == :essential }
  }
  // Each shot has time for a take in steady light, by the forecast, and the crew has time before.
  claim every slot in @slots { suits(slot.span, slot.job, @outlook.forecast) }
  claim leaves_time_to_start(@slots, @outlook) and leaves_time_to_relight(@slots)
  claim is_in_time_order(@slots)
  // Each shot has two takes where they fit.
  claim is_workable(@slots, @outlook)
  // Lunch has its half hour, and a changeover comes wholly before it or wholly after it.
  claim leaves_time_for_lunch(@slots, @outlook)
  // Nothing is planned after the wrap, or outdoors after dark, or once she has dropped it.
  claim every slot in @slots { slot.span.to <= lights_out(slot.job.shot) }
  claim every slot in @slots { not @outlook.dropped.has(slot.job.shot) }
  // A shot that it would drop has no room at the end, unless all the optional ones have given way.
  claim every job in @drops {
    not fits_after(@slots, job, @outlook)
      or (job.shot.need == :optional and every slot in @slots { slot.job.shot.need == :essential })
  }
  // The optional ones only give way to an essential shot, whether that's planned or dropped.
  claim if @slots.is_empty() and every job in @drops { job.shot.need == :optional } {
    every job in @drops { not fits_after(@slots, job, @outlook) }
  }
  // A scene is never planned in two lights.
  claim every slot in @slots {
    @draft.planned_light(slot.job.shot.scene, @outlook) == slot.job.light
  }
  // No essential shot is planned for a scene that's complete, even for the favorite's sake.
  claim every slot in @slots {
    slot.job.shot.need == :optional or not @outlook.footage.is_complete(slot.job.shot.scene)
  }
  // No shot is forgotten: each one that's wanted is either planned or proposed for dropping.
  claim every shot: Shot {
    if @draft.job_for(shot, @outlook) is some(job) {
      @drops.has(job) != (any slot in @slots { slot.job.shot == shot })
    }
  }
  // It only plans a shot that's wanted, and only proposes to drop one that is.
  claim every slot in @slots { @draft.job_for(slot.job.shot, @outlook) == slot.job }
  claim every job in @drops { @draft.job_for(job.shot, @outlook) == job }

spec fn lights_out(shot: Shot) -> Int {
  claim every light in shot.scene.lights { light.hours.to <= result }

  if shot.setup.is_indoors { wrap } else { sunset }
}

pub fn Proposal.new(outlook: Outlook, draft: Draft) -> Proposal {
  claim identical(result.outlook, outlook) and identical(result.draft, draft)

  jobs = draft.jobs(outlook)
  var slots = timetable(outlook, jobs, lunch_place: draft.lunch_place(jobs))
  if left_out(jobs, slots).any(job => job.shot.is_essential()) {
    essentials = jobs.filter(job => job.shot.is_essential())
    prove every job in jobs { essentials.has(job) or job.shot.need == :optional }
    slots = timetable(outlook, essentials, lunch_place: draft.lunch_place(essentials))
  }

  prove every job in jobs {
    (any slot in slots { slot.job.shot == job.shot })
      or not fits_after(slots, job, outlook)
      or (job.shot.need == :optional and every slot in slots { slot.job.shot.need == :essential })
  }

  prove if slots.is_empty() and every job in jobs { job.shot.need == :optional } {
    every job in jobs { not fits_after(slots, job, outlook) }
  }

  // Each slot inherits what's known of its job.
  prove every slot in slots { draft.job_for(slot.job.shot, outlook) == slot.job }
  Proposal { outlook, draft, drops: left_out(jobs, slots), slots }
}

// No time goes on an optional shot unless the plan completes every scene that isn't lost.
pub proof fn essentials_come_first(outlook: Outlook, draft: Draft, shot: Shot, light: Light) {
  require shot.need == :essential and draft.planned_light(shot.scene, outlook) == light

  spec slots = Proposal(outlook, draft).slots
  claim if any slot in slots { slot.job.shot.need == :optional } {
    outlook.footage.has(shot, light)
      or any slot in slots { slot.job.shot == shot and slot.job.light == light }
  }

  if not outlook.footage.has(shot, light) {
    prove outlook.is_within_reach(shot, light)
    prove draft.job_for(shot, outlook) is some(job) and job.shot == shot
  }
}

fn left_out(jobs: [Job], slots: [Slot]) -> List<Job> {
  jobs.filter(job => not slots.any(slot => slot.job.shot == job.shot))
}

// The light that a scene's shots are planned in. It's none if the scene is lost. Once the scene is
// complete this is its `cut_light`, unless the draft tries for the favorite in the other light.
pub fn Draft.planned_light(self, scene: Scene, outlook: Outlook) -> Light? {
  claim (result is none) == outlook.is_lost(scene)
  claim if result is some(light) { scene.lights.has(light) }

  // A complete scene stays in the light that it's cut in, unless that leaves out the favorite.
  // Even then it has all its essential shots, so none of them is shot again.
  claim if outlook.footage.cut_light(scene) is some(cut) {
    result is some(light)
      and is_covered(outlook.footage, scene, light)
      and (light == cut or outlook.footage.leaves_out_favorite(scene, cut))
  }

  claim if result is some(light) {
    every shot: Shot {
      if shot.scene == scene and shot.need == :essential {
        outlook.footage.has(shot, light) or outlook.is_within_reach(shot, light)
      }
    }
  }

  footage = outlook.footage
  if footage.cut_light(scene) is some(cut) {
    light = @favorite_light else return cut
    can_switch =
      footage.leaves_out_favorite(scene, cut) and footage.complete_lights(scene).has(light)
    return if can_switch { light } else { cut }
  }

  open = outlook.open_lights(scene)
  if @in_cloud.has(scene) and open.has(:cloud) { :cloud } else { open.first() }
}

// The planner's claims only cover what some draft could plan. For a favorite that isn't in the cut,
// that includes every light in which its scene is complete.
pub proof fn favorite_has_every_complete_light(outlook: Outlook, favorite: Shot, light: Light) {
  require outlook.footage.favorite == favorite and not outlook.footage.is_favorite_in_cut()
  require favorite.scene.lights.has(light) and is_covered(outlook.footage, favorite.scene, light)

  claim Draft { favorite_light: light }.planned_light(favorite.scene, outlook) == light

  footage = outlook.footage
  prove footage.complete_lights(favorite.scene).has(light)
}

// A shot is wanted if its scene isn't lost, lacks it in the scene's light, and could still get it.
pub fn Draft.job_for(self, shot: Shot, outlook: Outlook) -> Job? {
  claim if result is some(job) {
    job.shot == shot
      and @planned_light(shot.scene, outlook) == job.light
      and not outlook.dropped.has(shot)
      and job.light.hours.to <= lights_out(shot)
      and every actor in shot.cast {
        outlook.ready(actor) <= job.hours.from and job.hours.to <= actor.finish
      }
  }

  // A shot that's missing is never passed over, and nor is any time at which it could roll.
  claim if @planned_light(shot.scene, outlook) is some(light) {
    outlook.footage.has(shot, light) or outlook.dropped.has(shot) or every start: Int {
      if can_roll(outlook, shot, light, start) {
        result is some(job) and job.hours.from <= start and start + shot.minutes <= job.hours.to
      }
    }
  }

  light = try @planned_light(shot.scene, outlook)
  if outlook.footage.has(shot, light) or not outlook.is_within_reach(shot, light) { return none }
  Job { shot, light, hours: outlook.hours_for(shot) }
}

pub fn Draft.jobs(self, outlook: Outlook) -> List<Job> {
  claim every job in result { @job_for(job.shot, outlook) == job }
  claim every shot: Shot {
    if @job_for(shot, outlook) is some(job) { result.has(job) }
  }

  wanted = Shot.all.filter_map(shot => @job_for(shot, outlook))
  wanted.sorted_by(job => @place_of(job.shot))
}

// The draft for these jobs, in their order and their lights. A scene that has none of them stays in
// sun or cloud as it was. Lunch is wherever it fell in `slots`, so it stays there after the next
// call.
pub fn Draft.with_order(self, jobs: [Job], outlook: Outlook, slots: [Slot] = []) -> Draft {
  still_in_cloud = @in_cloud.filter(scene => not jobs.any(job => job.shot.scene == scene))
  Draft {
    order: jobs.map(job => job.shot),
    in_cloud: Scene.all.filter(scene => is_in_cloud(scene, jobs)) + still_in_cloud,
    lunch_before: slots.first_where(slot => slot.lunch is not none)?.job.shot,
    favorite_light: jobs.first_where(job => outlook.footage.favorite == job.shot)?.light,
  }
}

pub fn is_in_cloud(scene: Scene, jobs: [Job]) -> Bool {
  jobs.any(job => job.shot.scene == scene and job.light == :cloud)
}

fn Draft.place_of(self, shot: Shot) -> Int { @order.find(shot) else @order.size }

// How many of these jobs the draft has before lunch. Lunch keeps its place even if the shot that
// it was to come before is no longer wanted.
pub fn Draft.lunch_place(self, jobs: [Job]) -> Int? {
  place = @place_of(try @lunch_before)
  jobs.count(job => @place_of(job.shot) < place)
}

pub fn Draft.essential_jobs(self, scene: Scene, outlook: Outlook) -> List<Job> {
  claim every job in result {
    job.shot.scene == scene and job.shot.need == :essential and @job_for(job.shot, outlook) == job
  }

  scene.essentials().filter_map(shot => @job_for(shot, outlook))
}

// Whether the scene is complete, or will be if the plan holds. The claims go by this, and the code
// by `kept_scenes` in standing.stet, which is proved to agree with it.
pub spec fn Proposal.keeps(self, scene: Scene) -> Bool {
  not @outlook.is_lost(scene)
    and not @drops.any(job => job.shot.scene == scene and job.shot.is_essential())
}

pub spec fn Proposal.kept_count(self) -> Int { Scene.all.count(scene => @keeps(scene)) }

pub spec fn Proposal.keeps_just(self, scenes: [Scene]) -> Bool {
  every scene: Scene { @keeps(scene) == scenes.has(scene) }
}

pub spec fn Proposal.keeps_the_same_as(self, other: Proposal) -> Bool {
  every scene: Scene { @keeps(scene) == other.keeps(scene) }
}

// Whether the favorite is in the can or planned, in its scene's planned light. It's false if
// there's none.
pub fn Proposal.keeps_favorite(self) -> Bool {
  claim result == any light: Light { @keeps_favorite_in(light) }

  favorite = @outlook.footage.favorite else return false
  light = @draft.planned_light(favorite.scene, @outlook) else return false
  @outlook.footage.has(favorite, light) or @slots.any(slot => slot.job.shot == favorite)
}

pub spec fn Proposal.keeps_favorite_in(self, light: Light) -> Bool {
  favorite = @outlook.footage.favorite else return false
  is_planned = any slot in @slots { slot.job.shot == favorite and slot.job.light == light }
  @draft.planned_light(favorite.scene, @outlook) == light
    and (is_planned or @outlook.footage.has(favorite, light))
}

pub fn Proposal.lunch(self) -> Span? {
  // While lunch is owed, no shot ends over six hours after the crew call or after lunch.
  claim if @outlook.owes_lunch {
    every slot in @slots { is_fed_in_time(result, slot.span.to) }
  } else {
    result is none
  }

  // It's planned at most once, at a time that's allowed and still to come, with no shot during it.
  claim every later in 0..@slots.size {
    every earlier in 0..later { @slots[earlier].lunch is none or @slots[later].lunch is none }
  }

  claim if result is some(lunch) {
    is_proper_lunch(lunch)
      and @outlook.now <= lunch.from
      and every slot in @slots { slot.span.is_apart_from(lunch) }
  }

  @slots.first_where(slot => not slot.is_before_lunch)?.lunch
}

pub fn Proposal.slot_for(self, shot: Shot) -> Slot? {
  @slots.first_where(slot => slot.job.shot == shot)
}

pub fn Proposal.shots(self) -> List<Shot> { @slots.map(slot => slot.job.shot) }
