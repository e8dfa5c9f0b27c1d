// The record of a day: its weather, whether it has lunch, and each call that was made. Everything
// else is worked out from this, so it's all that has to be saved, and Undo only has to forget the
// last entry.
import json { Json }
import ./advice { next_call, suggestion_is_allowed }
import ./day { Call, Day }
import ./fortune { Fortune }
import ./hours { is_fed_in_time }
import ./outlook { Outlook, describes }
import ./planner { favorite_swaps_no_scene, propose }
import ./proposal { Draft, Proposal }
import ./script { Scene }

// `draft` is the order that stood when the call was made.
pub data Entry { call: Call, draft: Draft }

// Days that were saved before there was any lunch go on without it.
pub data Journal { fortune: Fortune, has_lunch: Bool = false, entries: List<Entry> = [] }
pub Journal is Json

pub fn Journal.day(self) -> Day {
  var day = Day(@fortune, has_lunch: @has_lunch)
  for entry in @entries { _ = day.make(entry.call) }
  day
}

pub fn Journal.day_before_last_call(self) -> Day {
  Journal { ..self, entries: @entries[..max(0, @entries.size - 1)] }.day()
}

fn Journal.previous_draft(self) -> Draft { @entries.last()?.draft else Draft {} }

// A proposal starts from the order that stood at the last call. Choosing or clearing the favorite
// doesn't count, since a search that began from another order might keep other scenes.
fn Journal.starting_draft(self) -> Draft {
  @entries.last_where(entry => entry.call is not :make_favorite(_) | :clear_favorite)?.draft
    else Draft {}
}

// The proposal that stood when the last call was made. It's none if there was nothing in it.
pub fn Journal.previous_proposal(self) -> Proposal? {
  if @previous_draft().order.is_empty() { return none }
  Proposal(Outlook.of(@day_before_last_call()), @previous_draft())
}

pub fn Journal.proposal(self) -> Proposal {
  claim describes(result.outlook, @day())
  claim @day().is_wrapped or @day().refusal(next_call(result)) is none by {
    if not @day().is_wrapped { suggestion_is_allowed(@day(), result) }
  }

  // Nobody is called while they'll really be in makeup, or once they've left.
  claim every slot in result.slots {
    every actor in slot.job.shot.cast {
      @day().fortune.makeup_ends(actor) <= slot.span.from and slot.span.to <= actor.finish
    }
  }

  // On a day with lunch, no plan has the crew work over six hours without a meal.
  claim if @day().has_lunch and not @day().is_wrapped {
    every slot in result.slots {
      is_fed_in_time(@day().lunch else result.lunch(), slot.span.to)
    }
  }

  // No other order, in any choice of lights and with lunch at any time, would have more scenes
  // complete or due.
  claim every draft: Draft {
    if Proposal(result.outlook, draft) returns rival { rival.kept_count() <= result.kept_count() }
  }

  // If any of those orders keeps the same scenes and has the favorite, so does this one.
  claim every draft: Draft {
    if Proposal(result.outlook, draft) returns rival {
      if rival.keeps_the_same_as(result) and rival.keeps_favorite() { result.keeps_favorite() }
    }
  }

  propose(Outlook.of(@day()), @starting_draft())
}

// Choosing, replacing or clearing the favorite never changes which scenes are due or at risk.
pub proof fn favorite_leaves_the_scenes(before: Journal, entry: Entry, after: Journal) {
  require entry.call is :make_favorite(_) | :clear_favorite
  require after.fortune == before.fortune and after.has_lunch == before.has_lunch
  require after.entries == before.entries + [entry]

  claim if before.proposal() returns was and after.proposal() returns now {
    every scene: Scene {
      was.keeps(scene) == now.keeps(scene)
        and was.outlook.is_lost(scene) == now.outlook.is_lost(scene)
    }
  }

  proof maps_go_by_entries()
  proof replays_one_more(before, entry, after)
  prove after.starting_draft() == before.starting_draft()

  if before.proposal() returns was and after.proposal() returns now {
    spec day = before.day()
    spec later = after.day()
    prove later.fortune == day.fortune
      and later.now == day.now
      and later.footage.takes == day.footage.takes
    prove identical(later.fortune, day.fortune)
    prove identical(was.outlook, Outlook.of(day)) and identical(now.outlook, Outlook.of(later))
    prove identical(was.outlook.forecast, now.outlook.forecast)
    prove identical(was.outlook.makeup, now.outlook.makeup)
    prove was.outlook.is_like(now.outlook)
    proof favorite_swaps_no_scene(was.outlook, now.outlook, before.starting_draft())
  }
}

proof fn replays_one_more(before: Journal, entry: Entry, after: Journal) {
  require after.fortune == before.fortune and after.has_lunch == before.has_lunch
  require after.entries == before.entries + [entry]

  claim if after.day() returns day { identical(day, before.day().after(entry.call)) }
}

// A call that the day refuses isn't recorded, so that Undo always undoes something.
pub fn Journal.record(edit self, call: Call, draft: Draft) {
  if @day().refusal(call) is none { @entries.push(Entry { call, draft }) }
}
