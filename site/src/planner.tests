import ./day { Day }
import ./fortune { Fortune, Weather }
import ./helpers { good, only, outlook_at }
import ./hours { at }
import ./script { Shot }

fn Proposal.shots(self) -> List<Shot> { @slots.map(slot => slot.job.shot) }

test "the morning's plan finds room for every essential shot, and for some optional ones" {
  set_time_limit(120s)
  for weather in Weather.all {
    for seed in 1..=6 {
      proposal = propose(Outlook.of(Day(Fortune { weather, seed })), Draft {})
      expect proposal.shots().count(shot => shot.is_essential()) == 19
      expect proposal.slots.size >= 22
    }
  }
}

test "shots that face the same way are kept together" {
  proposal = propose(only([:kite], outlook_at(at(11, 40))), Draft {})
  expect proposal.shots().map(shot => shot.setup) == [:sea, :sea, :sea, :tower, :tower]
}

test "the actor who leaves first is shot first, even if that means an extra move" {
  outlook = only([:soup, :notice], outlook_at(at(13, 35)))
  proposal = propose(outlook, Draft { order: Scene.notice.shots() })
  expect proposal.shots()[..2].all(shot => shot.cast.has(:pip)) and proposal.drops.is_empty()
}

test "the golden hour is kept for the scene that needs it" {
  proposal = propose(only([:handover, :watch], outlook_at(at(17, 15))), Draft { order: [:s7a] })
  expect proposal.slots[0].job.light == :golden and proposal.slots[0].span.from == at(17, 20)
}

test "a scene that hasn't begun is moved into the cloud that's settled in" {
  proposal = propose(only([:kite], outlook_at(at(12, 0), changes: [at(12, 15)])), Draft {})
  expect proposal.slots.size == 5 and proposal.slots.all(slot => slot.job.light == :cloud)
}

test "a sunny scene is shot again from the top if the sun won't be back in time" {
  takes = [good(:s2a, :sun), good(:s2b, :sun)]
  outlook = only([:kite], outlook_at(at(12, 30), takes: takes, changes: [at(12, 30), at(15, 0)]))
  proposal = propose(outlook, Draft { order: [:s2d] })
  expect proposal.slots.size == 5 and proposal.slots.all(slot => slot.job.light == :cloud)
}

test "the shot that she has set up goes first, unless that would cost a scene" {
  morning = Outlook { ..only([:kite], outlook_at(at(11, 40))), on_camera: :s2c }
  expect propose(morning, Draft {}).shots()[0] == :s2c
  expect propose(Outlook { ..morning, now: at(13, 33) }, Draft {}).shots()[0] != :s2c
}

test "a good order stands when nothing has changed" {
  outlook = only([:kite, :soup], outlook_at(at(11, 40)))
  first = propose(outlook, Draft {})
  expect propose(outlook, first.draft).shots() == first.shots()
}

test "optional shots that do no harm survive the rescue of an essential one" {
  outlook = only([:arrival, :watch], outlook_at(at(14, 0)))
  expect Proposal(outlook, Draft {}).drops.size == 2
  expect propose(outlook, Draft { order: Shot.all }).drops.is_empty()
}

test "an optional shot that's called out of turn is planned once, and first if its light is there" {
  set_time_limit(120s)
  for shot in Shot.all.filter(shot => shot.cast.is_empty() and shot.scene != :handover) {
    var day = Day(Fortune { weather: :changeable, seed: 2 })
    morning = propose(Outlook.of(day), Draft {})
    expect day.make(:set_up(shot))
    proposal = propose(Outlook.of(day), morning.draft)
    needs_cloud = proposal.draft.in_cloud.has(shot.scene)
    expect (proposal.shots()[0] == shot) != needs_cloud
    expect proposal.draft.order.size == 30
  }
}
