// What follows for the favorite from the claims of `propose`.
part of planner

// No proposal swaps one scene for another for the favorite's sake.
pub proof fn favorite_swaps_no_scene(one: Outlook, other: Outlook, previous: Draft) {
  require one.is_like(other)

  claim if propose(one, previous) returns a and propose(other, previous) returns b {
    a.keeps_the_same_as(b)
  }
}

// The favorite is never given up for another optional shot. If any order at all could plan it, then
// it's in the proposal's order too, or else the page shows it as in the can.
pub proof fn favorite_is_never_crowded_out(outlook: Outlook, previous: Draft, rival: Proposal) {
  require identical(rival.outlook, outlook)

  claim if outlook.footage.favorite is some(favorite)
      and propose(outlook, previous) returns proposal {
    if any slot in rival.slots { slot.job.shot == favorite } {
      (any slot in proposal.slots { slot.job.shot == favorite })
        or status(favorite, proposal) is :in_the_can(_)
    }
  }

  if outlook.footage.favorite is some(favorite) and propose(outlook, previous) returns proposal {
    if rival.slots.first_where(slot => slot.job.shot == favorite) is some(slot) {
      prove rival.keeps_favorite_in(slot.job.light)
      prove every job in rival.drops { job.shot.need == :optional }
      proof keeps_no_others(rival, proposal)
      prove proposal.keeps_favorite()
    }
  }
}

// A rival that keeps all of the proposal's scenes, and no more in number, keeps just those.
proof fn keeps_no_others(rival: Proposal, proposal: Proposal) {
  require every scene: Scene { rival.keeps(scene) or not proposal.keeps(scene) }
  require rival.kept_count() <= proposal.kept_count()

  claim rival.keeps_the_same_as(proposal)

  prove Scene.all.count(scene => rival.keeps(scene) and not proposal.keeps(scene)) == 0
}
