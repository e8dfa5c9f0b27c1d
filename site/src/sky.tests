import ./hours { at }

test "the light changes on the very minute" {
  sky = Sky([at(11, 0), at(11, 30)])
  times = [at(10, 59), at(11, 0), at(11, 29), at(11, 30), at(17, 19), at(17, 20), at(18, 29)]
  lights = times.filter_map(time => sky.spell_at(time)?.light)
  expect lights == [:sun, :cloud, :cloud, :sun, :sun, :golden, :golden]
}

test "after sunset only the kitchen has light" {
  sky = Sky([])
  expect sky.spell_at(at(18, 30)) is none
  expect sky.spell_at(at(18, 30), is_indoors: true)?.light == :lamp
}

type TimeOfDay = Int where 500 <= it <= 1200

test "each minute of daylight has just one light" (changes: List<TimeOfDay>, time: TimeOfDay) {
  lights = Sky(changes.map(change => Int(change))).spells
    .count(spell => spell.light != :lamp and spell.span.has(time))
  expect lights == if at(10, 0) <= time < at(18, 30) { 1 } else { 0 }
}
