import ./fortune { Fortune }
import ./helpers { before_lunch, only, outlook_at }
import ./hours { at }
import ./proposal { Draft }

expect slates([]) == ""
expect slates([:s1a]) == "1A"
expect slates([:s1a, :s2b, :s7c]) == "1A, 2B and 7C"
expect outcome(:usable(:golden, 2)) == "★★☆ in golden light"

fn news_between(from: Int, to: Int, fortune: Fortune) -> List<Text> {
  var before = Day(fortune), after = Day(fortune)
  expect before.make(:wait(from)) and after.make(:wait(to))
  bulletins(before, after).map(bulletin => bulletin.text)
}

test "the news tells of the sunset, and of who has left" (fortune: Fortune) {
  expect news_between(at(18, 29), at(18, 45), fortune) == ["The sun has set", "Elias has left"]
  expect news_between(at(18, 45), at(18, 46), fortune).is_empty()
}

test "the news tells once of the end of an actor's makeup" (fortune: Fortune) {
  ready = fortune.makeup_ends(:voss)
  for from in ready - 2..=ready {
    expect news_between(from, from + 1, fortune).has("Voss is out of makeup") == (from + 1 == ready)
  }
}

test "the news tells of a new order or a new light" {
  outlook = only([:arrival], outlook_at(at(11, 0), changes: [at(11, 0), at(13, 0)]))
  proposal = Proposal(outlook, Draft { order: [:s1b, :s1a], in_cloud: [:arrival] })
  news = plan_bulletins(proposal, Proposal(outlook, Draft { order: [:s1a, :s1b] }))
  expect news.map(it => it.text) == ["Scene 1 switches to cloud", "There's a new order"]
  expect plan_bulletins(proposal, proposal).is_empty()
}

test "the news tells when lunch changes its place in the order, and not when it only slips" {
  outlook = before_lunch(only([:watch], outlook_at(at(14, 0))))
  draft = Draft { order: [:s7a, :s7b, :s7c], lunch_before: :s7b }
  previous = Proposal(outlook, draft)
  moved = Proposal(outlook, Draft { ..draft, lunch_before: :s7c })
  expect plan_bulletins(moved, previous).map(it => it.text) == ["Lunch moves to 14:44"]
  slipped = Proposal(Outlook { ..outlook, now: at(14, 5) }, draft)
  expect plan_bulletins(slipped, previous).is_empty()
}
