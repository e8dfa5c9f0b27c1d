import ./helpers { before_lunch, only, outlook_at }
import ./hours { at }
import ./proposal { Draft }

test "the next call is to set up, then to wait for makeup, then to roll, and at last to wrap" {
  draft = Draft { order: [:s1c] }
  outlook = Outlook { ..outlook_at(at(10, 5)), on_camera: :s1c }
  expect next_call(Proposal(Outlook { ..outlook, on_camera: none }, draft)) == :set_up(:s1c)
  expect next_call(Proposal(outlook, draft)) == :wait(at(10, 30))
  expect next_call(Proposal(Outlook { ..outlook, now: at(10, 30) }, draft)) == :roll
  expect next_call(Proposal(only([], outlook), draft)) == :wrap
}

test "lunch is called in its turn, after any changeover and hold that come before 13:00" {
  draft = Draft { order: [:s1c], lunch_before: :s1c }
  outlook = before_lunch(outlook_at(at(12, 50)))
  expect next_call(Proposal(outlook, draft)) == :set_up(:s1c)
  expect next_call(Proposal(Outlook { ..outlook, on_camera: :s1c }, draft)) == :wait(at(13, 0))
  expect next_call(Proposal(Outlook { ..outlook, now: at(13, 0) }, draft)) == :lunch
}

test "at 16:00 the next call is lunch, unless there's nothing to come back for" {
  outlook = before_lunch(outlook_at(at(16, 0)))
  expect next_call(Proposal(only([:watch], outlook), Draft {})) == :lunch
  expect next_call(Proposal(only([], outlook), Draft {})) == :wrap
}

test "a wait is put down to makeup or to the light" {
  outlook = only([:kite, :handover], outlook_at(at(11, 0)))
  proposal = Proposal(outlook, Draft {})
  expect hold_before(proposal.slots[0], outlook) == :for_makeup(:elias)
  expect hold_before(proposal.slots[5], outlook) == :for_light(:golden)
}

test "a retreat goes to an indoor shot whose cast is ready" {
  proposal = Proposal(only([:arrival, :soup], outlook_at(at(10, 30))), Draft {})
  expect shot_through_the_door(proposal) == :s3b
  expect shot_through_the_door(Proposal(only([:arrival], proposal.outlook), Draft {})) is none
}
