import ./helpers { before_lunch, good, only, outlook_at }
import ./hours { at }
import ./proposal { Draft }

test "the next call is to set up, then to wait for makeup, then to roll, and at last to wrap" {
  draft = Draft { order: [:s1c] }
  outlook = Outlook { ..outlook_at(at(10, 5)), on_camera: :s1c }
  expect next_call(Proposal(Outlook { ..outlook, on_camera: none }, draft)) == :set_up(:s1c)
  expect next_call(Proposal(outlook, draft)) == :wait(at(10, 30))
  expect next_call(Proposal(Outlook { ..outlook, now: at(10, 30) }, draft)) == :roll
  expect next_call(Proposal(only([], outlook), draft)) == :wrap
}

test "lunch is called in its turn, after any changeover and hold that come before 13:00" {
  draft = Draft { order: [:s1c], lunch_before: :s1c }
  outlook = before_lunch(outlook_at(at(12, 50)))
  expect next_call(Proposal(outlook, draft)) == :set_up(:s1c)
  expect next_call(Proposal(Outlook { ..outlook, on_camera: :s1c }, draft)) == :wait(at(13, 0))
  expect next_call(Proposal(Outlook { ..outlook, now: at(13, 0) }, draft)) == :lunch
}

test "at 16:00 the next call is lunch, unless there's nothing to come back for" {
  outlook = before_lunch(outlook_at(at(16, 0)))
  expect next_call(Proposal(only([:watch], outlook), Draft {})) == :lunch
  expect next_call(Proposal(only([], outlook), Draft {})) == :wrap
}

test "a wait is put down to makeup or to the light" {
  outlook = only([:kite, :handover], outlook_at(at(11, 0)))
  proposal = Proposal(outlook, Draft {})
  expect hold_before(proposal.slots[0], outlook) == :for_makeup(:elias)
  expect hold_before(proposal.slots[5], outlook) == :for_light(:golden)
  expect intervals_before(proposal, 0).1.idle_minutes == 36
  expect intervals_before(proposal, 1).1.idle_minutes == 0
}

test "a retreat goes to an indoor shot whose cast is ready" {
  proposal = Proposal(only([:arrival, :soup], outlook_at(at(10, 30))), Draft {})
  expect shot_through_the_door(proposal) == :s3b
  expect shot_through_the_door(Proposal(only([:arrival], proposal.outlook), Draft {})) is none
}

test "a scene is complete, on course, at risk or lost" {
  takes = [good(:s7a, :lamp), good(:s7c, :lamp), good(:s1b, :cloud), good(:s1d, :cloud)]
  outlook = only([:arrival, :kite, :watch], outlook_at(at(14, 10), takes: takes))
  proposal = Proposal(outlook, Draft {})
  expect standing(:watch, proposal) == :complete(:lamp)
  expect standing(:arrival, proposal) == :at_risk([:s1c])
  expect standing(:soup, proposal) == :lost([:s3a, :s3b, :s3d])

  cloudy = only([:arrival], outlook_at(at(14, 10), takes: takes, changes: [at(14, 0)]))
  in_cloud = Draft { in_cloud: [:arrival] }
  expect standing(:arrival, Proposal(cloudy, in_cloud)) == :on_course(:cloud, at(14, 24))
  late = Outlook { ..cloudy, now: at(14, 30) }
  expect standing(:arrival, Proposal(late, in_cloud)) == :lost([:s1c])
}

test "a scene is due when its last essential shot ends, whatever optional ones follow" {
  proposal = Proposal(only([:watch], outlook_at(at(11, 0))), Draft { order: [:s7c, :s7a, :s7b] })
  expect standing(:watch, proposal) == :on_course(:lamp, at(11, 58))
}

test "a lost scene names the shots that it lacks in the light where it came closest" {
  for (closest, other) in [(Light.sun, Light.cloud), (Light.cloud, Light.sun)] {
    takes = [good(:s2a, closest), good(:s2b, closest), good(:s2d, other)]
    proposal = Proposal(outlook_at(at(15, 0), takes: takes), Draft {})
    expect standing(:kite, proposal) == :lost([:s2d])
  }
}

test "a shot gains places by overtaking, and not because others are done" {
  previous = Proposal(only([:arrival], outlook_at(at(11, 0))), Draft {})
  outlook = only([:arrival], outlook_at(at(11, 0), takes: [good(:s1a, :sun)]))
  proposal = Proposal(outlook, Draft { order: [:s1d] })
  gains = Scene.arrival.shots().map(shot => places_gained(shot, proposal, previous))
  expect gains == [0, -1, -1, 2]
}
