// Makes the proposal: first it keeps as many scenes as it can, and then it fits the favorite in
// among them. At each stage search.stet looks for a good order, and packing.stet makes sure that
// nothing is given up which some order has room for.
import ./outlook { Outlook }
import ./packing { draft_for_favorite_in, draft_for_scenes }
import ./proposal { Draft, Proposal }
import ./script { Scene }
import ./search { Search, fits_favorite_among }
import ./sky { Light }
import ./standing { kept_scenes }
import ./status { status }

part proofs/planner

// The same outlook and previous draft always give the same proposal.
pub fn propose(outlook: Outlook, previous: Draft) -> Proposal {
  claim identical(result.outlook, outlook)

  // No more scenes are at risk than the day demands.
  claim every rival: Proposal {
    if rival.outlook.is_like(outlook) { rival.kept_count() <= result.kept_count() }
  }

  // The favorite has no say in which they are.
  claim result.keeps_the_same_as(with_most_scenes(outlook.without_favorite(), previous))

  // The favorite is only given up if no order that keeps the same scenes has room for it.
  claim every rival: Proposal {
    if identical(rival.outlook, outlook) and rival.keeps_the_same_as(result) {
      result.keeps_favorite() or every light: Light { not rival.keeps_favorite_in(light) }
    }
  }

  plain = with_most_scenes(outlook.without_favorite(), previous)
  proposal = with_favorite(plain, outlook, previous)
  if kept_scenes(proposal) != kept_scenes(plain) { panic("the favorite has changed the scenes") }
  prove proposal.keeps_the_same_as(plain)
  prove proposal.kept_count() == plain.kept_count()
  proposal
}

fn with_most_scenes(outlook: Outlook, previous: Draft) -> Proposal {
  claim identical(result.outlook, outlook)
  claim every rival: Proposal {
    if rival.outlook.is_like(outlook) { rival.kept_count() <= result.kept_count() }
  }

  var search = Search(outlook, :most_scenes)
  var proposal = search.revise(previous)

  // The random search can miss a narrow way through, and only knows what `cost` tells it. So every
  // order is tried before a scene is left at risk, and one that saves a scene wins at any cost.
  while draft_for_scenes(outlook, kept_scenes(proposal).size + 1) is some(draft) {
    better = search.polish(draft)
    if kept_scenes(better).size <= kept_scenes(proposal).size {
      panic("the new order saves no scene")
    }

    proposal = better
  }

  proposal
}

// Makes room for the favorite among the scenes that `plain` keeps, which was planned without one.
// That plan stands if it suits the favorite already, or if no order would.
fn with_favorite(plain: Proposal, outlook: Outlook, previous: Draft) -> Proposal {
  claim identical(result.outlook, outlook)
  claim result.keeps_favorite() or every rival: Proposal {
    if identical(rival.outlook, outlook) and rival.keeps_the_same_as(plain) {
      every light: Light { not rival.keeps_favorite_in(light) }
    }
  }

  // The favorite can change the light of a scene's cut, and with it the shots that are wanted.
  unchanged = Proposal(outlook, plain.draft)
  wants_the_same = plain.draft.jobs(outlook) == plain.draft.jobs(plain.outlook)
  if unchanged.keeps_favorite() and wants_the_same { return unchanged }

  settled = kept_scenes(plain)
  draft = draft_for_favorite(outlook, settled) else return unchanged
  var search = Search(outlook, :favorite_among(settled))
  revised = search.revise(Draft { ..previous, favorite_light: draft.favorite_light })
  if fits_favorite_among(settled, revised) { return revised }
  favored = search.polish(draft)
  if not favored.keeps_favorite() { panic("the new order doesn't save the favorite") }
  favored
}

// A draft that keeps these scenes and the favorite, if there's room in any of its lights.
fn draft_for_favorite(outlook: Outlook, scenes: [Scene]) -> Draft? {
  claim if result is none {
    every rival: Proposal {
      if identical(rival.outlook, outlook) and rival.keeps_just(scenes) {
        every light: Light { not rival.keeps_favorite_in(light) }
      }
    }
  }

  scene = (try outlook.footage.favorite).scene

  // The light of the cut comes first, since the other may have fewer stars.
  for light in scene.lights.sorted_by(it => outlook.footage.cut_light(scene) != it) {
    if draft_for_favorite_in(light, outlook, scenes) is some(draft) { return draft }
  }

  none
}
