import ./fortune { Fortune }
import ./helpers { before_lunch, good, outlook_at }
import ./hours { at }

test "a shot's hours run from its last actor's makeup to its first actor's finish" {
  var outlook = outlook_at(at(10, 0))
  outlook.makeup[:elias] = at(12, 5)
  expect outlook.hours_for(:s3a) == Span { from: at(12, 5), to: at(14, 30) }
  expect outlook.hours_for(:s1a) == Span { from: at(10, 14), to: at(19, 30) }
}

test "a scene is lost on the minute that its last shot no longer fits" {
  // 1C needs 4 minutes to reframe and 5 to shoot, and Pip leaves at 14:30.
  takes = [good(:s1b, :sun), good(:s1d, :sun)]
  expect outlook_at(at(14, 21), takes: takes).open_lights(:arrival) == [:sun]
  expect outlook_at(at(14, 22), takes: takes).is_lost(:arrival)
}

test "a shot that can't be over by 16:00 has to wait for lunch, which can lose its scene" {
  // 5A needs 18 minutes to move indoors, 30 for lunch and 9 to shoot, and Voss leaves at 16:45.
  expect not before_lunch(outlook_at(at(15, 48))).is_lost(:logbook)
  expect before_lunch(outlook_at(at(15, 49))).is_lost(:logbook)
  expect not outlook_at(at(15, 49)).is_lost(:logbook)
}

test "a shot that can be over by 16:00 needn't wait for lunch" {
  takes = [good(:s1b, :sun), good(:s1d, :sun)]
  expect before_lunch(outlook_at(at(14, 21), takes: takes)).open_lights(:arrival) == [:sun]
}

test "a scene outlives an actor whose shots are done, but only in their light" {
  outlook = outlook_at(at(15, 0), takes: [good(:s1b, :cloud), good(:s1c, :cloud)])
  expect outlook.open_lights(:arrival) == [:cloud]
}

test "dropping an essential shot loses its scene, and dropping an optional one doesn't" {
  outlook = Outlook { ..outlook_at(at(10, 0)), dropped: [:s1a, :s2a] }
  expect Scene.all.filter(scene => outlook.is_lost(scene)) == [:kite]
}

test "wrapping early loses every unfinished scene" (has_lunch: Bool) {
  var day = Day(Fortune { weather: :fair, seed: 1 }, has_lunch: has_lunch)
  expect day.make(:wrap)
  expect Scene.all.all(scene => Outlook.of(day).is_lost(scene))
}
