import ./hours { at }

// The first day on which `is_wanted` holds.
fn day_where(is_wanted: fn(Fortune) -> Bool) -> Day {
  fortunes = List.filled_by(200, seed => Fortune { weather: :changeable, seed })
  Day(fortunes.first_where(is_wanted) else panic("no seed gives such a day"))
}

fn Day.make_all(edit self, calls: [Call]) {
  for call in calls { expect @make(call) }
}

test "setting up takes longer when the camera turns round" {
  var day = day_where(_ => true)
  day.make_all([:set_up(:s1a)])
  expect day.now == at(10, 4)
  day.make_all([:set_up(:s2c)])
  expect day.now == at(10, 18) and day.setup == :sea and day.on_camera == :s2c
  expect day.refusal(:set_up(:s2c)) == :no_change
}

test "a take that runs long costs its overrun" {
  var day = day_where(
    fortune => fortune.luck(:s1a, 1).overrun == 3 and fortune.luck(:s1a, 1).mishap is none
  )
  day.make_all([:set_up(:s1a), :roll])
  expect day.now == at(10, 11) and day.footage.has(:s1a, :sun)
}

test "the crew can set up for an actor who is in makeup, but can't roll until they're out" {
  var day = day_where(fortune => fortune.makeup_ends(:pip) == at(10, 50))
  day.make_all([:set_up(:s1c), :wait(at(10, 49))])
  expect day.refusal(:roll) == :in_makeup(:pip)
  day.make_all([:wait(at(10, 50)), :roll])
}

test "a take that would keep an actor late is cut short" {
  var day = day_where(fortune => fortune.luck(:s3b, 1).overrun > 0)
  day.make_all([:set_up(:s3b), :wait(at(14, 25)), :roll])
  expect day.now == at(14, 30) and day.footage.takes[0].outcome == :spoiled(:out_of_time)
  expect day.refusal(:roll) == :must_finish(:pip)
}

test "a cloud spoils a take if it comes a minute before the end, and not if it comes at the end" {
  start = day_where(
    fortune => fortune.luck(:s1a, 1).overrun == 0 and fortune.luck(:s1a, 1).mishap is none
  )
  cloud = start.fortune.sky().spells[1].span.from
  var early = copy start, late = copy start
  early.make_all([:set_up(:s1a), :wait(cloud - 4), :roll])
  late.make_all([:set_up(:s1a), :wait(cloud - 3), :roll])
  expect early.footage.has(:s1a, :sun)
  expect late.footage.takes[0].outcome == :spoiled(:light_changed)
}

test "after sunset the work is indoors, until the wrap" {
  var day = day_where(_ => true)
  day.make_all([:set_up(:s1a), :wait(at(18, 27))])
  expect day.refusal(:roll) == :too_dark
  day.make_all([:set_up(:s7b), :wait(at(19, 27))])
  expect day.refusal(:roll) == :too_late and day.refusal(:wait(at(19, 31))) == :too_late
  day.make_all([:wrap])
  expect day.refusal(:wait(at(19, 30))) == :wrapped
}

test "a dropped shot leaves the camera, and can't come back until it's restored" {
  var day = day_where(_ => true)
  day.make_all([:set_up(:s1a), :drop([:s1a])])
  expect day.refusal(:roll) == :no_shot and day.refusal(:set_up(:s1a)) == :dropped
  expect day.refusal(:drop([:s1a])) == :no_change
  day.make_all([:restore(:s1a), :set_up(:s1a), :roll])
}

test "time never runs backward" (fortune: Fortune, calls: List<Call>) {
  var day = Day(fortune)
  for call in calls {
    before = day.now
    _ = day.make(call)
    expect before <= day.now
  }
}

type TimeOfDay = Int where crew_call <= it <= wrap

test "a take is good just when its luck, its cast's hours and its light all hold" (
  fortune: Fortune,
  start: TimeOfDay,
) {
  sky = fortune.sky()
  for shot in Shot.all {
    var day = Day(fortune)
    if not (day.make(:set_up(shot)) and day.make(:wait(start)) and day.make(:roll)) { continue }
    luck = fortune.luck(shot, 1)
    end = start + shot.minutes + luck.overrun
    lights = List.filled_by(end - start, minute => {
      sky.spell_at(start + minute, is_indoors: shot.setup.is_indoors)?.light
    })

    light = lights[0] else panic("the camera rolled in the dark")
    expected: Outcome = if end > wrap or shot.cast.any(actor => end > actor.finish) {
      :spoiled(:out_of_time)
    } else if lights.any(other => other != light) {
      :spoiled(:light_changed)
    } else if luck.mishap is some(mishap) {
      :spoiled(mishap)
    } else {
      :usable(light, luck.stars)
    }

    expect day.footage.takes[0].outcome == expected
  }
}
