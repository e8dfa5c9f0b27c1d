import ./day { Day }
import ./fortune { Fortune }
import ./helpers { before_lunch, good, only, outlook_at }
import ./hours { at, clock }

fn Proposal.lines(self) -> List<Text> {
  @slots.map(slot => "{slot.job.shot.slate()} {clock(slot.span.from)}-{clock(slot.span.to)}")
}

fn Proposal.dropped(self) -> List<Text> { @drops.map(job => job.shot.slate()) }

test "a timetable allows for relighting, makeup and two takes" {
  proposal = Proposal(only([:arrival], outlook_at(at(10, 0))), Draft { order: [:s1c] })
  expect proposal.lines()
    == ["1C 10:30-10:40", "1A 10:54-11:02", "1B 11:16-11:32", "1D 11:46-11:58"]
}

test "a scene waits for its light, and squeezes a take in before the light goes" {
  outlook = only([:arrival], outlook_at(at(11, 0), changes: [at(11, 12), at(12, 0)]))
  order: List<Shot> = [:s1b, :s1c]
  expect Proposal(outlook, Draft { order }).lines()[..2] == ["1B 11:04-11:12", "1C 12:00-12:10"]
  expect Proposal(outlook, Draft { order, in_cloud: [:arrival] }).lines()[0] == "1B 11:12-11:28"
}

test "the shot on camera needs no setting up" {
  outlook = Outlook { ..outlook_at(at(11, 0)), on_camera: :s1c }
  expect Proposal(outlook, Draft { order: [:s1c] }).lines()[0] == "1C 11:00-11:10"
}

test "any other first shot waits for its reframe, its relight or its move" {
  firsts = [Shot.s1c, :s1d, :s7a].map(shot => {
    Proposal(only([shot.scene], outlook_at(at(11, 0))), Draft { order: [shot] }).lines()[0]
  })

  expect firsts == ["1C 11:04-11:14", "1D 11:14-11:26", "7A 11:18-11:32"]
}

test "a shot in the wrong light is planned again" {
  outlook = only([:arrival], outlook_at(at(11, 0), takes: [good(:s1b, :sun), good(:s1c, :cloud)]))
  expect Proposal(outlook, Draft {}).slots.map(slot => slot.job.shot) == [:s1a, :s1c, :s1d]
}

test "an optional shot gives way to the essential ones that it would push out" {
  proposal = Proposal(only([:arrival], outlook_at(at(14, 0))), Draft {})
  expect proposal.lines() == ["1B 14:04-14:20", "1C 14:24-14:30", "1D 14:44-14:56"]
  expect proposal.dropped() == ["1A"]
}

test "if an essential shot has to go, so does every optional one, even in other scenes" {
  proposal = Proposal(only([:arrival, :watch], outlook_at(at(14, 10))), Draft {})
  expect proposal.dropped() == ["1A", "1C", "7B"]
}

test "a lost scene leaves the plan, and no longer holds back optional shots" {
  proposal = Proposal(only([:arrival, :watch], outlook_at(at(14, 30))), Draft {})
  expect proposal.slots.map(slot => slot.job.shot) == [:s7a, :s7b, :s7c]
  expect proposal.drops.is_empty()
}

fn Proposal.lunch_time(self) -> Text? { @lunch().map(lunch => clock(lunch.from)) }

// Scene 7, with the camera indoors and set up for 7A.
fn watch_at(now: Int) -> Outlook {
  before_lunch(Outlook { ..only([:watch], outlook_at(now)), setup: :window, on_camera: :s7a })
}

test "lunch goes where the draft has it, and the shot on camera stays ready" {
  first = Proposal(watch_at(at(14, 0)), Draft { order: [:s7a], lunch_before: :s7a })
  expect first.lunch_time() == "14:00" and first.lines()[0] == "7A 14:30-14:44"
  last = Proposal(watch_at(at(14, 0)), Draft { order: [:s7a, :s7b, :s7c], lunch_before: :s7c })
  expect last.lunch_time() == "14:26" and last.lines()[2] == "7C 15:10-15:22"
}

test "lunch keeps its place when the shot that followed it is dropped" {
  draft = Draft { order: [:s7a, :s1a, :s7b, :s7c], lunch_before: :s1a }
  expect Proposal(watch_at(at(14, 0)), draft).lunch_time() == "14:14"
}

test "a changeover that begins before 13:00 is finished before lunch" {
  draft = Draft { order: [:s7c], lunch_before: :s7c }
  for (now, lunch, line) in [
    (at(12, 40), "13:00", "7C 13:30-13:42"),
    (at(12, 50), "13:04", "7C 13:34-13:46"),
  ] {
    proposal = Proposal(watch_at(now), draft)
    expect proposal.lunch_time() == lunch and proposal.lines()[0] == line
  }
}

test "before lunch, a shot is tight at 16:00, and one that wouldn't be over by then waits" {
  tight = Proposal(watch_at(at(15, 53)), Draft {})
  expect tight.lunch_time() == "16:00"
    and tight.lines()[..2] == ["7A 15:53-16:00", "7B 16:34-16:42"]
  late = Proposal(watch_at(at(15, 54)), Draft {})
  expect late.lunch_time() == "15:54" and late.lines()[0] == "7A 16:24-16:38"
}

test "an order that's over by 16:00 needs no lunch" {
  proposal = Proposal(watch_at(at(15, 14)), Draft {})
  expect proposal.lunch() is none and proposal.lines()[2] == "7C 15:54-16:00"
}

test "lunch fills a wait that's long enough for it, whatever the draft says" {
  outlook = before_lunch(only([:arrival], outlook_at(at(12, 50), changes: [at(13, 30)])))
  proposal = Proposal(outlook, Draft { order: [:s1b], in_cloud: [:arrival] })
  expect proposal.lunch_time() == "13:00" and proposal.lines()[0] == "1B 13:30-13:46"
}

test "lunch waits for a shot that would have no room after it" {
  outlook = before_lunch(only([:arrival], outlook_at(at(13, 50))))
  proposal = Proposal(outlook, Draft { order: [:s1b, :s1c], lunch_before: :s1b })
  expect proposal.lunch_time() == "14:24" and proposal.drops.is_empty()
}

test "on changeable day 2 with lunch, a known order has room for every scene at noon" {
  var day = Day(Fortune { weather: :changeable, seed: 2 }, has_lunch: true)
  expect day.make(:wait(at(12, 0)))
  order: List<Shot> = [
    :s2b, :s1b, :s3b, :s3a, :s1c, :s2d, :s2a, :s4e, :s5c, :s5a, :s4b, :s1d, :s4d, :s6d, :s6b, :s6a,
    :s3d, :s7c, :s7a,
  ]

  proposal = Proposal(Outlook.of(day), Draft { order, lunch_before: :s4e })
  expect proposal.shots()[..19] == order and proposal.slots[7].lunch is not none
}

test "on fair day 1 with lunch, a known order has room for the favorite at 11:50" {
  var day = Day(Fortune { weather: :fair, seed: 1 }, has_lunch: true)
  expect day.make(:wait(at(11, 50))) and day.make(:make_favorite(:s4a))
  order: List<Shot> = [
    :s2b, :s2d, :s2a, :s1c, :s1b, :s3b, :s3a, :s5c, :s4e, :s4a, :s4b, :s1d, :s5a, :s4d, :s6d, :s6b,
    :s6a, :s3d, :s7c, :s7a,
  ]

  proposal = Proposal(Outlook.of(day), Draft { order, in_cloud: [:arrival], lunch_before: :s3a })
  expect proposal.shots()[..20] == order and proposal.keeps_favorite()
}

type TimeOfDay = Int where 600 <= it <= 1170

test "any draft plans a shot once, and completes the scenes that it keeps" (
  draft: Draft,
  now: TimeOfDay,
  has_lunch: Bool,
  shot_so_far: List<(Shot, Light)>,
) {
  takes = shot_so_far.map(((shot, light)) => good(shot, light))
  outlook = Outlook {
    ..outlook_at(now, takes: takes, changes: [at(12, 0), at(14, 0)]),
    owes_lunch: has_lunch and now <= at(16, 0),
  }

  proposal = Proposal(outlook, draft)
  expect Set.of(proposal.slots.map(slot => slot.job.shot)).size == proposal.slots.size

  var footage = copy outlook.footage
  for slot in proposal.slots { footage.takes.push(good(slot.job.shot, slot.job.light)) }
  for scene in Scene.all {
    is_given_up = proposal.drops.any(job => job.shot.scene == scene and job.shot.is_essential())
    expect (footage.cut_light(scene) is none) == (is_given_up or outlook.is_lost(scene))
  }
}
