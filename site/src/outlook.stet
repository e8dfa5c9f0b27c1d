// What can be known at one moment of the day, and what can still be shot. Plans are made from this
// and not from the Day, so they can't peek at the real sky or at how a take will go.
import ./day { Day }
import ./footage { Footage }
import ./hours { Span, after_lunch, fed_and_ready, latest_lunch, lunch_minutes, wrap }
import ./script { Actor, Changeover, Scene, Setup, Shot, changeover }
import ./sky { Light, Sky }

pub data Outlook {
  now: Int,
  setup: Setup,
  on_camera: Shot?,
  footage: Footage,
  dropped: List<Shot>,
  // When each actor's makeup ends. Anyone who's missing is out when they're due.
  makeup: Map<Actor, Int>,
  forecast: Sky,
  owes_lunch: Bool = false,
} where (on_camera?.setup else setup) == setup and (now <= latest_lunch or not owes_lunch)

pub fn Outlook.of(day: Day) -> Outlook {
  claim describes(result, day)

  Outlook {
    // An early wrap gives up whatever time was left.
    now: if day.is_wrapped { wrap } else { day.now },
    setup: day.setup,
    on_camera: day.on_camera,
    footage: day.footage,
    dropped: day.dropped,
    makeup: Map.of(Actor.all, actor => (actor, day.fortune.makeup_ends(actor))),
    forecast: day.fortune.forecast(day.now),
    owes_lunch: day.owes_lunch(),
  }
}

// Every part of the outlook is that of the day as it now stands.
pub spec fn describes(outlook: Outlook, day: Day) -> Bool {
  outlook.now == (if day.is_wrapped { wrap } else { day.now })
    and outlook.setup == day.setup
    and outlook.on_camera == day.on_camera
    and outlook.footage == day.footage
    and outlook.dropped == day.dropped
    and outlook.forecast == day.fortune.forecast(day.now)
    and outlook.owes_lunch == day.owes_lunch()
    and every actor: Actor { outlook.ready(actor) == day.fortune.makeup_ends(actor) }
}

// How things would look if the crew broke for lunch now, and the forecast held.
pub fn Outlook.back_from_lunch(self) -> Outlook {
  claim result.now == @now + 30 and not result.owes_lunch
  claim identical(Outlook { ..result, now: @now, owes_lunch: @owes_lunch }, self)

  Outlook { ..self, now: @now + lunch_minutes, owes_lunch: false }
}

pub fn Outlook.without_favorite(self) -> Outlook {
  Outlook { ..self, footage: Footage { ..@footage, favorite: none } }
}

// The two differ in nothing but the favorite.
pub spec fn Outlook.is_like(self, other: Outlook) -> Bool {
  identical(@without_favorite(), other.without_favorite())
}

pub fn Outlook.ready(self, actor: Actor) -> Int { @makeup.get(actor) else actor.due }

// What the crew would have to do to shoot this next. It's none if they're already set.
pub fn Outlook.changeover_to(self, shot: Shot) -> Changeover? {
  if @on_camera == shot { none } else { changeover(@setup, shot.setup) }
}

fn Outlook.camera_ready(self, shot: Shot) -> Int { @now + (@changeover_to(shot)?.minutes else 0) }

// The rest of the day in which the camera and all of a shot's cast could be there, lunch aside.
pub fn Outlook.hours_for(self, shot: Shot) -> Span {
  claim every actor in shot.cast { @ready(actor) <= result.from and result.to <= actor.finish }

  camera_ready = @camera_ready(shot)
  cast_ready = shot.cast.map(actor => @ready(actor)).max() else camera_ready
  Span { from: max(camera_ready, cast_ready), to: shot.finish() }
}

// Whether one take could still be had in this light. It hopes for the best from the clouds, so
// nothing is written off on the word of a forecast.
pub fn Outlook.is_within_reach(self, shot: Shot, light: Light) -> Bool {
  claim result == (not @dropped.has(shot) and any start: Int { can_roll(self, shot, light, start) })

  chance = @hours_for(shot).overlap(light.hours)
  waits_for_lunch = @owes_lunch and chance.from + shot.minutes > latest_lunch
  from = if waits_for_lunch {
    max(chance.from, after_lunch(@camera_ready(shot)))
  } else {
    chance.from
  }

  prove can_roll(self, shot, light, from) == (from + shot.minutes <= chance.to)
  not @dropped.has(shot) and from + shot.minutes <= chance.to
}

pub spec fn can_roll(outlook: Outlook, shot: Shot, light: Light, start: Int) -> Bool {
  end = start + shot.minutes
  ready = outlook.now + (outlook.changeover_to(shot)?.minutes else 0)
  start >= ready
    and (not outlook.owes_lunch or end <= latest_lunch or start >= fed_and_ready(ready))
    and light.hours.from <= start
    and end <= light.hours.to
    and every actor in shot.cast { outlook.ready(actor) <= start and end <= actor.finish }
}

// The lights in which a scene is complete, or could still be completed.
pub fn Outlook.open_lights(self, scene: Scene) -> List<Light> {
  scene.lights.filter(light => {
    scene.essentials().all(shot => @footage.has(shot, light) or @is_within_reach(shot, light))
  })
}

pub fn Outlook.is_lost(self, scene: Scene) -> Bool {
  // A scene is written off just when, in each light, it lacks an essential shot that it can't get.
  claim result == every light in scene.lights {
    any shot in scene.essentials() {
      not @footage.has(shot, light) and not @is_within_reach(shot, light)
    }
  }

  @open_lights(scene).is_empty()
}
