import ./sky { Light }

type TimeOfDay = Int where crew_call <= it <= golden_hour

test "the forecast is right about the light so far" (fortune: Fortune, now: TimeOfDay) {
  (forecast, sky) = (fortune.forecast(now), fortune.sky())
  for time in crew_call..=now {
    expect forecast.spell_at(time)?.light == sky.spell_at(time)?.light
  }
}

test "the forecast has every cloud, within a quarter of an hour" (
  fortune: Fortune,
  now: TimeOfDay,
) {
  (forecast, sky) = (fortune.forecast(now), fortune.sky())
  expect forecast.spells.size == sky.spells.size
  for i, spell in sky.spells {
    expect (spell.span.to - forecast.spells[i].span.to).abs() <= 15
  }
}

test "the clouds move as the day goes on" {
  fortune = Fortune { weather: :changeable, seed: 1 }
  expect fortune.forecast(crew_call) != fortune.forecast(crew_call + 60)
  expect fortune.forecast(golden_hour) == fortune.sky()
}

test "makeup ends up to half an hour after the actor is due" (fortune: Fortune, actor: Actor) {
  expect actor.due <= fortune.makeup_ends(actor) <= actor.due + 30
}

test "many takes run long, and later takes go better than first ones" {
  fortunes = List.filled_by(500, seed => Fortune { weather: :fair, seed })
  firsts = fortunes.map(fortune => fortune.luck(:s1b, 1))
  thirds = fortunes.map(fortune => fortune.luck(:s1b, 3))
  expect 175 < firsts.count(luck => luck.overrun > 0) < 275
  expect firsts.count(luck => luck.mishap is none) < thirds.count(luck => luck.mishap is none)
  expect firsts.count(luck => luck.stars == 3) < thirds.count(luck => luck.stars == 3)
}

test "the sky flips at each of the day's changes, until the golden hour" (fortune: Fortune) {
  (sky, changes) = (fortune.sky(), fortune.changes())
  for time in crew_call..golden_hour {
    flips = changes.count(change => change.time <= time)
    expect sky.spell_at(time)?.light == if flips % 2 == 0 { Light.sun } else { Light.cloud }
  }
}
