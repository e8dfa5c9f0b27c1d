import ./helpers { good, only, outlook_at }
import ./hours { at }
import ./proposal { Draft }

test "a scene is complete, due, at risk or lost" {
  takes = [good(:s7a, :lamp), good(:s7c, :lamp), good(:s1b, :cloud), good(:s1d, :cloud)]
  outlook = only([:arrival, :kite, :watch], outlook_at(at(14, 10), takes: takes))
  proposal = Proposal(outlook, Draft {})
  expect standing(:watch, proposal) == :complete(:lamp)
  expect standing(:arrival, proposal) == :at_risk([:s1c])
  expect standing(:soup, proposal) == :lost([:s3a, :s3b, :s3d])

  cloudy = only([:arrival], outlook_at(at(14, 10), takes: takes, changes: [at(14, 0)]))
  in_cloud = Draft { in_cloud: [:arrival] }
  expect standing(:arrival, Proposal(cloudy, in_cloud)) == :due(:cloud, at(14, 24))
  late = Outlook { ..cloudy, now: at(14, 30) }
  expect standing(:arrival, Proposal(late, in_cloud)) == :lost([:s1c])
}

test "a scene is due when its last essential shot ends, whatever optional ones follow" {
  proposal = Proposal(only([:watch], outlook_at(at(11, 0))), Draft { order: [:s7c, :s7a, :s7b] })
  expect standing(:watch, proposal) == :due(:lamp, at(11, 58))
}

test "a lost scene names the shots that it lacks in the light where it came closest" {
  for (closest, other) in [(Light.sun, Light.cloud), (Light.cloud, Light.sun)] {
    takes = [good(:s2a, closest), good(:s2b, closest), good(:s2d, other)]
    proposal = Proposal(outlook_at(at(15, 0), takes: takes), Draft {})
    expect standing(:kite, proposal) == :lost([:s2d])
  }
}
