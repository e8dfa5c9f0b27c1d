// The stripboard's sums: the intervals between its strips, and the arrows on those that moved up.
import ./proposal { Proposal }
import ./script { Changeover, Shot }

// What the crew does between two strips, and how long they then stand ready.
pub data Interval { changeover: Changeover?, idle_minutes: Int }

// The intervals before the slot at `index`: up to its lunch if it has one, and up to its shot.
pub fn intervals_before(proposal: Proposal, index: Int) -> (Interval?, Interval) {
  slot = proposal.slots[index]
  free_at = if index == 0 { proposal.outlook.now } else { proposal.slots[index - 1].span.to }
  lunch = slot.lunch else return (none, interval(free_at, slot.changeover, slot.span.from))
  if lunch.from > free_at {
    (interval(free_at, slot.changeover, lunch.from), interval(lunch.to, none, slot.span.from))
  } else {
    (none, interval(lunch.to, slot.changeover, slot.span.from))
  }
}

fn interval(from: Int, changeover: Changeover?, to: Int) -> Interval {
  Interval { changeover, idle_minutes: to - from - (changeover?.minutes else 0) }
}

// How many places a shot has moved up since the previous proposal, among the shots that both plan.
pub fn places_gained(shot: Shot, proposal: Proposal, previous: Proposal) -> Int {
  new_order = proposal.shots().filter(it => previous.shots().has(it))
  old_order = previous.shots().filter(it => new_order.has(it))
  (some(was), some(now)) = (old_order.find(shot), new_order.find(shot)) else return 0
  was - now
}
