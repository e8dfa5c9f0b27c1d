// What's in the can, and which scenes can be edited together from it.
import ./hours { Span }
import ./script { OptionalShot, Scene, Shot }
import ./sky { Light }

part proofs/footage

pub type Stars = Int where 1 <= it <= 3

pub table Mishap | label: Str {
  fluffed        | "a fluffed line"
  boom           | "the boom dipped in"
  focus          | "the focus was soft"
  gull           | "a gull stole the scene"
  plane          | "a plane went over"
  light_changed  | "the light changed mid-take"
  out_of_time    | "it was cut short at finishing time"
  lunch_was_due  | "it was cut short for lunch"
}

pub type Outcome = usable(light: Light, stars: Stars) | spoiled(Mishap)

pub data Take { shot: Shot, span: Span, outcome: Outcome }

// A take as the editor sees it.
pub data Clip { shot: Shot, light: Light, stars: Stars }

// The editor gets the takes, and word of the shot that the director wants in the cut.
pub data Footage { takes: List<Take> = [], favorite: OptionalShot? = none }

pub fn Take.is_usable_in(self, light: Light) -> Bool {
  @outcome is :usable(taken_in, _) and taken_in == light
}

pub fn Footage.has(self, shot: Shot, light: Light) -> Bool {
  claim result == any it in @takes {
    it.shot == shot and it.outcome is :usable(taken_in, _) and taken_in == light
  }

  @takes.any(it => it.shot == shot and it.is_usable_in(light))
}

pub fn Footage.take_count(self, shot: Shot) -> Int { @takes.count(it => it.shot == shot) }

pub fn Footage.best(self, shot: Shot, light: Light) -> Clip? {
  claim (result is not none) == @has(shot, light)
  claim if result is some(clip) {
    clip.shot == shot and clip.light == light and is_best(self, clip)
  }

  var best: Stars? = none
  for it in @takes {
    if it.shot == shot and it.outcome is :usable(taken_in, stars) and taken_in == light {
      best = max(stars, best else stars)
    }
  }

  Clip { shot, light, stars: try best }
}

// The clip is a take that was really made, and no take of its shot in its light has more stars.
pub spec fn is_best(footage: Footage, clip: Clip) -> Bool {
  (any it in footage.takes {
    it.shot == clip.shot and it.outcome == :usable(clip.light, clip.stars)
  })
    and every it in footage.takes {
      if it.shot == clip.shot and it.outcome is :usable(light, stars) and light == clip.light {
        stars <= clip.stars
      }
    }
}

// The light of the scene's cut, going by what's in the can now. It's none until the scene is
// complete.
pub fn Footage.cut_light(self, scene: Scene) -> Light? {
  claim if result is some(light) { scene.lights.has(light) and is_covered(self, scene, light) }
  claim if result is none {
    every light in scene.lights { not is_covered(self, scene, light) }
  }

  // Where there's a choice, it's a light that has the favorite.
  claim every light in scene.lights {
    if @favorite is some(shot) and shot.scene == scene and @has(shot, light) {
      not is_covered(self, scene, light) or (result is some(chosen) and @has(shot, chosen))
    }
  }

  // Apart from that, it's a light that has the most stars.
  claim every light in scene.lights {
    if result is some(chosen) and is_covered(self, scene, light) {
      stars_in(self, scene, light) <= stars_in(self, scene, chosen)
        or (@leaves_out_favorite(scene, light) and not @leaves_out_favorite(scene, chosen))
    }
  }

  @complete_lights(scene).max_by(light => {
    clips = @clips(scene, light)
    stars = clips.sum(clip => clip.stars)
    (not @leaves_out_favorite(scene, light), stars, clips.size, light == :sun)
  })
}

pub fn Footage.complete_lights(self, scene: Scene) -> List<Light> {
  scene.lights.filter(light => scene.essentials().all(shot => @has(shot, light)))
}

// Whether cutting the scene in this light would leave out the favorite, which is one of its shots.
pub fn Footage.leaves_out_favorite(self, scene: Scene, light: Light) -> Bool {
  // Other claims go by this as well as the code, so it's spelled out from the takes themselves.
  claim result
    == (@favorite is some(shot) and shot.scene == scene and not any it in @takes {
      it.shot == shot and it.outcome is :usable(taken_in, _) and taken_in == light
    })

  @favorite is some(shot) and shot.scene == scene and not @has(shot, light)
}

fn Footage.clips(self, scene: Scene, light: Light) -> List<Clip> {
  claim every clip in result {
    clip.shot.scene == scene and clip.light == light and is_best(self, clip)
  }

  claim every shot: Shot {
    if shot.scene == scene and @has(shot, light) {
      any clip in result { clip.shot == shot }
    }
  }

  claim every i in 1..result.size { Int(result[i - 1].shot) < Int(result[i].shot) }
  claim result.sum(clip => clip.stars) == stars_in(self, scene, light)

  prove every shot: Shot {
    (@best(shot, light)?.stars else 0) == best_stars(self, shot, light)
  }

  shots = scene.shots()
  prove shots.sum(shot => best_stars(self, shot, light)) == stars_in(self, scene, light)
  prove every n in 0..=shots.size {
    shots[..n].filter_map(shot => @best(shot, light)).sum(clip => clip.stars)
      == shots[..n].sum(shot => best_stars(self, shot, light))
  }

  shots.filter_map(shot => @best(shot, light))
}

pub fn Footage.is_complete(self, scene: Scene) -> Bool {
  claim result == any light in scene.lights { is_covered(self, scene, light) }

  @cut_light(scene) is not none
}

pub fn Footage.complete_scenes(self) -> Int { Scene.all.count(scene => @is_complete(scene)) }

// The brief's rule, spelled out from the takes themselves.
pub spec fn is_covered(footage: Footage, scene: Scene, light: Light) -> Bool {
  every shot: Shot {
    if shot.scene == scene and shot.need == :essential {
      any it in footage.takes {
        it.shot == shot and it.outcome is :usable(taken_in, _) and taken_in == light
      }
    }
  }
}

// The scene as it would be edited, in the script's order. It's empty until the scene is complete.
pub fn Footage.cut(self, scene: Scene) -> List<Clip> {
  // The audience never sees the light jump in the middle of a scene.
  claim every a in result {
    every b in result { a.light == b.light }
  }

  // An unfinished scene has no cut, and a complete one has every essential shot in it.
  claim if any light in scene.lights { is_covered(self, scene, light) } {
    every shot in scene.essentials() {
      any clip in result { clip.shot == shot }
    }
  } else {
    result.is_empty()
  }

  claim every clip in result { is_covered(self, scene, clip.light) }

  // It has the best take of each of the scene's shots that matches, once, in the script's order.
  claim every clip in result {
    clip.shot.scene == scene and scene.lights.has(clip.light) and is_best(self, clip)
  }

  claim every shot: Shot {
    if shot.scene == scene and result.first() is some(first) and @has(shot, first.light) {
      any clip in result { clip.shot == shot }
    }
  }

  claim every i in 1..result.size { Int(result[i - 1].shot) < Int(result[i].shot) }

  // The favorite is never left out if the scene could be cut with it.
  claim every light in scene.lights {
    if @favorite is some(shot) and shot.scene == scene and @has(shot, light) {
      not is_covered(self, scene, light) or any clip in result { clip.shot == shot }
    }
  }

  light = @cut_light(scene) else return []
  @clips(scene, light)
}

pub fn Footage.film(self) -> List<Clip> {
  claim every clip in result {
    is_covered(self, clip.shot.scene, clip.light)
      and clip.shot.scene.lights.has(clip.light)
      and @has(clip.shot, clip.light)
  }

  claim result.sum(clip => clip.stars) == Scene.all.sum(scene => stars_in_cut(self, scene))

  Scene.all.flat_map(scene => @cut(scene))
}

pub fn Footage.stars(self) -> Int { @film().sum(clip => clip.stars) }

pub fn Footage.is_favorite_in_cut(self) -> Bool {
  claim result
    == (@favorite is some(shot) and any light in shot.scene.lights {
      is_covered(self, shot.scene, light) and @has(shot, light)
    })

  @film().any(clip => @favorite == clip.shot)
}

// No take lowers the stars in the cut, unless it gets the favorite into the cut.
pub proof fn no_take_lowers_the_stars(before: Footage, latest: Take, after: Footage) {
  require after.takes == before.takes + [latest] and after.favorite == before.favorite

  claim after.stars() >= before.stars()
    or (after.is_favorite_in_cut() and not before.is_favorite_in_cut())

  if not after.is_favorite_in_cut() or before.is_favorite_in_cut() {
    prove every scene: Scene { stars_in_cut(before, scene) <= stars_in_cut(after, scene) } by {
      scene_keeps_its_stars(before, latest, after, scene)
    }
  }
}
