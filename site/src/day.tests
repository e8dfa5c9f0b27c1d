import ./hours { at }

// The first day on which `is_wanted` holds.
fn day_where(is_wanted: fn(Fortune) -> Bool, has_lunch: Bool = false) -> Day {
  fortunes = List.filled_by(200, seed => Fortune { weather: :changeable, seed })
  Day(fortunes.first_where(is_wanted) else panic("no seed gives such a day"), has_lunch: has_lunch)
}

fn Day.make_all(edit self, calls: [Call]) {
  for call in calls { expect @make(call) }
}

test "setting up takes longer when the camera turns round" {
  var day = day_where(_ => true)
  day.make_all([:set_up(:s1a)])
  expect day.now == at(10, 4)
  day.make_all([:set_up(:s2c)])
  expect day.now == at(10, 18) and day.setup == :sea and day.on_camera == :s2c
  expect day.refusal(:set_up(:s2c)) == :no_change
}

test "a take that runs long costs its overrun" {
  var day = day_where(
    fortune => fortune.luck(:s1a, 1).overrun == 3 and fortune.luck(:s1a, 1).mishap is none
  )
  day.make_all([:set_up(:s1a), :roll])
  expect day.now == at(10, 11) and day.footage.has(:s1a, :sun)
}

test "the crew can set up for an actor who is in makeup, but can't roll until they're out" {
  var day = day_where(fortune => fortune.makeup_ends(:pip) == at(10, 50))
  day.make_all([:set_up(:s1c), :wait(at(10, 49))])
  expect day.refusal(:roll) == :in_makeup(:pip)
  day.make_all([:wait(at(10, 50)), :roll])
}

test "a take that would keep an actor late is cut short" {
  var day = day_where(fortune => fortune.luck(:s3b, 1).overrun > 0)
  day.make_all([:set_up(:s3b), :wait(at(14, 25)), :roll])
  expect day.now == at(14, 30) and day.footage.takes[0].outcome == :spoiled(:out_of_time)
  expect day.refusal(:roll) == :must_finish(:pip)
}

test "a cloud spoils a take if it comes a minute before the end, and not if it comes at the end" {
  start = day_where(
    fortune => fortune.luck(:s1a, 1).overrun == 0 and fortune.luck(:s1a, 1).mishap is none
  )
  cloud = start.fortune.sky().spells[1].span.from
  var early = copy start, late = copy start
  early.make_all([:set_up(:s1a), :wait(cloud - 4), :roll])
  late.make_all([:set_up(:s1a), :wait(cloud - 3), :roll])
  expect early.footage.has(:s1a, :sun)
  expect late.footage.takes[0].outcome == :spoiled(:light_changed)
}

test "after sunset the work is indoors, until the wrap" {
  var day = day_where(_ => true)
  day.make_all([:set_up(:s1a), :wait(at(18, 27))])
  expect day.refusal(:roll) == :too_dark
  day.make_all([:set_up(:s7b), :wait(at(19, 27))])
  expect day.refusal(:roll) == :too_late and day.refusal(:wait(at(19, 31))) == :too_late
  day.make_all([:wrap])
  expect day.refusal(:wait(at(19, 30))) == :wrapped
}

test "a dropped shot leaves the camera, and can't come back until it's restored" {
  var day = day_where(_ => true)
  day.make_all([:set_up(:s1a), :drop([:s1a])])
  expect day.refusal(:roll) == :no_shot and day.refusal(:set_up(:s1a)) == :dropped
  expect day.refusal(:drop([:s1a])) == :no_change
  day.make_all([:restore(:s1a), :set_up(:s1a), :roll])
}

test "lunch takes half an hour, once, and begins from 13:00 to 16:00" {
  start = each(at(13, 0), at(16, 0))
  var day = day_where(_ => true, has_lunch: true)
  day.make_all([:set_up(:s7a), :wait(at(12, 59))])
  expect day.refusal(:lunch) == :too_soon_for_lunch
  day.make_all([:wait(start), :lunch])
  expect day.now == start + 30 and day.on_camera == :s7a
  expect day.refusal(:lunch) == :had_lunch(Span { from: start, to: start + 30 })
  day.make_all([:roll, :wait(at(19, 30))])
}

test "until lunch, a set-up, a wait or a take may end at 16:00, and no later" {
  (call, minutes) = each((Call.set_up(:s7b), 4), (Call.set_up(:s1a), 18), (Call.roll, 7))
  var day = day_where(_ => true, has_lunch: true)
  day.make_all([:set_up(:s7a), :wait(at(16, 0) - minutes)])
  expect day.refusal(call) is none and day.refusal(:wait(at(16, 0))) is none
  day.make_all([:wait(day.now + 1)])
  expect day.refusal(call) == :lunch_is_due and day.refusal(:wait(at(16, 1))) == :lunch_is_due
  day.make_all([:lunch, call])
}

test "a call that would be refused anyway isn't put down to lunch" {
  var day = day_where(_ => true, has_lunch: true)
  day.make_all([:set_up(:s3b), :drop([:s7a]), :wait(at(16, 0))])
  expect day.refusal(:roll) == :must_finish(:pip)
    and day.refusal(:set_up(:s1c)) == :must_finish(:pip)
  expect day.refusal(:set_up(:s7a)) == :dropped and day.refusal(:wait(at(19, 31))) == :too_late
}

test "a day may wrap without its lunch, and a day that has none can't call it" {
  var day = day_where(_ => true, has_lunch: true), plain = day_where(_ => true)
  day.make_all([:wait(at(16, 0)), :wrap])
  expect day.refusal(:lunch) == :wrapped and not day.owes_lunch()
  plain.make_all([:wait(at(14, 0))])
  expect plain.refusal(:lunch) == :no_lunch_today
}

test "time never runs backward" (fortune: Fortune, has_lunch: Bool, calls: List<Call>) {
  var day = Day(fortune, has_lunch: has_lunch)
  for call in calls {
    before = day.now
    _ = day.make(call)
    expect before <= day.now
  }
}

type TimeOfDay = Int where crew_call <= it <= wrap

test "a take is good just when its luck, its cast's hours and its light all hold" (
  fortune: Fortune,
  start: TimeOfDay,
) {
  sky = fortune.sky()
  for shot in Shot.all {
    var day = Day(fortune)
    if not (day.make(:set_up(shot)) and day.make(:wait(start)) and day.make(:roll)) { continue }
    luck = fortune.luck(shot, 1)
    end = start + shot.minutes + luck.overrun
    lights = List.filled_by(end - start, minute => {
      sky.spell_at(start + minute, is_indoors: shot.setup.is_indoors)?.light
    })

    light = lights[0] else panic("the camera rolled in the dark")
    expected: Outcome = if end > wrap or shot.cast.any(actor => end > actor.finish) {
      :spoiled(:out_of_time)
    } else if lights.any(other => other != light) {
      :spoiled(:light_changed)
    } else if luck.mishap is some(mishap) {
      :spoiled(mishap)
    } else {
      :usable(light, luck.stars)
    }

    expect day.footage.takes[0].outcome == expected
  }
}

type Minutes = Int where 3 <= it <= 18

test "a take is the same with lunch as without, unless it would run past 16:00" (
  fortune: Fortune,
  minutes_left: Minutes,
) {
  for start in [at(14, 30) - minutes_left, at(16, 0) - minutes_left] {
    for shot in Shot.all {
      var day = Day(fortune, has_lunch: true), plain = Day(fortune)
      if not (day.make(:set_up(shot)) and day.make(:wait(start)) and day.make(:roll)) { continue }
      plain.make_all([:set_up(shot), :wait(start), :roll])
      if plain.now <= at(16, 0) {
        expect day.footage == plain.footage
      } else {
        expect day.now == at(16, 0) and day.footage.takes[0].outcome == :spoiled(:lunch_was_due)
      }
    }
  }
}

test "there's one favorite at most, and it outlasts being dropped" {
  var day = day_where(_ => true)
  expect day.footage.favorite is none and day.refusal(:clear_favorite) == :no_change
  day.make_all([:make_favorite(:s4a), :make_favorite(:s2e), :drop([:s2e, :s2a])])
  expect day.footage.favorite == :s2e and day.refusal(:make_favorite(:s2e)) == :no_change
  day.make_all([:clear_favorite])
  expect day.footage.favorite is none and day.now == at(10, 0)
  day.make_all([:wrap])
  expect day.refusal(:make_favorite(:s4a)) == :wrapped
}

test "the clock and the takes are the same with a favorite as without" (
  fortune: Fortune,
  has_lunch: Bool,
  calls: List<Call>,
) {
  var day = Day(fortune, has_lunch: has_lunch), plain = Day(fortune, has_lunch: has_lunch)
  for call in calls {
    _ = day.make(call)
    if call is not :make_favorite(_) | :clear_favorite { _ = plain.make(call) }
    expect day.now == plain.now and day.footage.takes == plain.footage.takes
  }
}
