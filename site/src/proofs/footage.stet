// How many stars a cut has, and why a take can't lower them.
part of footage

spec fn stars_in_cut(footage: Footage, scene: Scene) -> Int {
  footage.cut(scene).sum(clip => clip.stars)
}

// The stars that the scene would have if it were cut in this light.
spec fn stars_in(footage: Footage, scene: Scene, light: Light) -> Int {
  Shot.all.filter(shot => shot.scene == scene).sum(shot => best_stars(footage, shot, light))
}

spec fn best_stars(footage: Footage, shot: Shot, light: Light) -> Int {
  if any it in footage.takes { it.shot == shot and it.outcome == :usable(light, 3) } { return 3 }
  if any it in footage.takes { it.shot == shot and it.outcome == :usable(light, 2) } { return 2 }
  if any it in footage.takes { it.shot == shot and it.outcome == :usable(light, 1) } {
    1
  } else {
    0
  }
}

// The light that the scene was cut in only gains stars, and another has to have as many to take its
// place, unless that brings in the favorite.
proof fn scene_keeps_its_stars(before: Footage, latest: Take, after: Footage, scene: Scene) {
  require after.takes == before.takes + [latest] and after.favorite == before.favorite
  require not after.is_favorite_in_cut() or before.is_favorite_in_cut()

  claim before.cut(scene).sum(clip => clip.stars) <= after.cut(scene).sum(clip => clip.stars)

  if before.cut_light(scene) is some(was) {
    prove is_covered(after, scene, was)
    prove stars_in(before, scene, was) <= stars_in(after, scene, was)
    if after.cut_light(scene) is some(now) {
      prove after.leaves_out_favorite(scene, now) or not after.leaves_out_favorite(scene, was)
      prove stars_in(after, scene, was) <= stars_in(after, scene, now)
    }
  }
}
