import ./helpers { good, only, outlook_at }
import ./hours { at }
import ./proposal { Draft }
import ./script { Scene }

test "the crew is idle from the end of its changeover until the shot begins" {
  proposal = Proposal(only([:kite, :handover], outlook_at(at(11, 0))), Draft {})
  expect intervals_before(proposal, 0).1.idle_minutes == 36
  expect intervals_before(proposal, 1).1.idle_minutes == 0
}

test "a shot gains places by overtaking, and not because others are done" {
  previous = Proposal(only([:arrival], outlook_at(at(11, 0))), Draft {})
  outlook = only([:arrival], outlook_at(at(11, 0), takes: [good(:s1a, :sun)]))
  proposal = Proposal(outlook, Draft { order: [:s1d] })
  gains = Scene.arrival.shots().map(shot => places_gained(shot, proposal, previous))
  expect gains == [0, -1, -1, 2]
}
