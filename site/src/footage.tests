import random
import ./helpers { good }

test "a scene is complete without its optional shots, but not without an essential one" {
  var footage = Footage { takes: [good(:s1a, :sun), good(:s1b, :sun), good(:s1c, :sun)] }
  expect footage.cut_light(:arrival) is none
  footage.takes[0] = good(:s1d, :sun)
  expect footage.cut_light(:arrival) == :sun
}

test "shots in different light don't make a scene until the odd one is shot again" {
  var footage = Footage { takes: [good(:s1b, :cloud), good(:s1c, :sun), good(:s1d, :cloud)] }
  expect footage.cut_light(:arrival) is none and footage.film().is_empty()
  footage.takes.push(good(:s1c, :cloud))
  expect footage.cut_light(:arrival) == :cloud
}

test "a spoiled take doesn't count" {
  footage = Footage {
    takes: [good(:s7a, :lamp), Take { ..good(:s7c, :lamp), outcome: :spoiled(:boom) }],
  }

  expect footage.cut_light(:watch) is none
}

test "the sunset scene can't be made at noon" {
  footage = Footage { takes: Scene.handover.shots().map(shot => good(shot, :sun)) }
  expect footage.cut_light(:handover) is none
}

test "the cut has the best matching takes in the script's order, and no optional shot that jars" {
  footage = Footage {
    takes: [
      good(:s1d, :sun, stars: 1),
      good(:s1d, :cloud, stars: 3),
      good(:s1a, :cloud),
      good(:s1c, :sun, stars: 3),
      good(:s1c, :sun, stars: 1),
      good(:s1b, :sun),
    ],
  }

  expect footage.film().map(clip => "{clip.shot.slate()} {clip.stars}") == ["1B 2", "1C 3", "1D 1"]
}

test "a scene that was covered twice is cut in the light that has more stars" {
  for light in [Light.sun, Light.cloud] {
    twice = Scene.arrival.essentials().flat_map(shot => [good(shot, :sun), good(shot, :cloud)])
    expect Footage { takes: twice + [good(:s1a, light)] }.cut_light(:arrival) == light
  }
}

test "if both lights have as many stars, a scene is cut in the one that has more of its shots" {
  (more, fewer) = each((Light.sun, Light.cloud), (Light.cloud, Light.sun))
  twice = Scene.arrival.essentials().flat_map(shot => [good(shot, :sun), good(shot, :cloud)])
  takes = twice + [good(:s1a, more, stars: 1), good(:s1b, fewer, stars: 3)]
  expect Footage { takes }.cut_light(:arrival) == more
}

test "a scene that was covered twice is cut with the favorite, and not with another optional shot" {
  (favorite, light) = each((Shot.s4a, Light.sun), (Shot.s4c, Light.cloud))
  twice = Scene.notice.essentials().flat_map(shot => [good(shot, :sun), good(shot, :cloud)])
  footage = Footage { takes: twice + [good(:s4a, :sun), good(:s4c, :cloud)], favorite }
  expect footage.cut_light(:notice) == light
  expect footage.film().any(clip => clip.shot == favorite)
}

test "a favorite that would jar stays out of the cut" {
  takes = Scene.notice.essentials().map(shot => good(shot, :sun)) + [good(:s4a, :cloud)]
  expect Footage { takes, favorite: :s4a }.film().map(clip => clip.shot) == [:s4b, :s4d, :s4e]
}

// The best stars of each of scene 4's shots that has a good take in this light.
fn marks(takes: [Take], light: Light) -> List<(Shot, Int)> {
  Scene.notice.shots().filter_map(shot => {
    stars = try [3, 2, 1].first_where(it => takes.has(good(shot, light, stars: it)))
    (shot, stars)
  })
}

test "however a scene is covered twice, the favorite, then stars, then shots, then sun decide" {
  shots = Scene.notice.shots()
  var dice = random.new(1), decided_by = List.filled(4, 0)
  for _ in 0..1_000 {
    var footage = Footage { favorite: if dice.chance(0.5) { :s4a } else { :s7b } }
    for _ in 0..20 {
      before = copy footage
      light = if dice.chance(0.5) { Light.sun } else { :cloud }
      footage.takes.push(good(shots[dice.below(shots.size)], light, stars: dice.between(1, 3)))
      expect footage.stars() >= before.stars()
        or (footage.is_favorite_in_cut() and not before.is_favorite_in_cut())
    }

    (sun, cloud) = (marks(footage.takes, :sun), marks(footage.takes, :cloud))
    if [sun, cloud].any(cut => cut.count(it => it.0.is_essential()) < 3) { continue }
    leads_for_sun = [
      sun.count(it => footage.favorite == it.0) - cloud.count(it => footage.favorite == it.0),
      sun.sum(it => it.1) - cloud.sum(it => it.1),
      sun.size - cloud.size,
      1,
    ]

    rule = leads_for_sun.find_where(lead => lead != 0) else panic("sun always breaks the tie")
    decided_by[rule] += 1
    expect footage.film().map(clip => (clip.shot, Int(clip.stars)))
      == if leads_for_sun[rule] > 0 { sun } else { cloud }
  }

  expect decided_by.all(count => count >= 5)
}
