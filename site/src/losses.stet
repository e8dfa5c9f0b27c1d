// How many scenes a lunch or a drop would cost, so that its button can warn of that.
import ./day { Day }
import ./outlook { Outlook }
import ./packing { draft_for_scenes }
import ./planner { propose }
import ./proposal { Proposal }
import ./script { Shot }
import ./standing { kept_scenes }

// How many fewer scenes would be complete or due if the crew broke for lunch now.
pub fn scenes_lost_to_lunch(proposal: Proposal) -> Int {
  // If it says that scenes would be lost, no order after lunch would lose fewer.
  claim result == 0 or every rival: Proposal {
    if identical(rival.outlook, proposal.outlook.back_from_lunch()) {
      rival.kept_count() <= proposal.kept_count() - result
    }
  }

  fed = proposal.outlook.back_from_lunch()
  kept = kept_scenes(proposal).size
  in_same_order = kept_scenes(Proposal(fed, proposal.draft)).size
  var lost = 0
  while kept - lost > in_same_order and draft_for_scenes(fed, kept - lost) is none { lost += 1 }
  lost
}

// A drop may lose the shot's own scene at once. Failing that, it may leave room for one scene
// fewer.
pub type DropLoss = own_scene | one_scene | nothing

pub fn lost_to_drop(shot: Shot, day: Day, proposal: Proposal) -> DropLoss {
  after = Outlook.of(day.after(:drop([shot])))
  if after.is_lost(shot.scene) and not proposal.outlook.is_lost(shot.scene) { return :own_scene }
  if keeps_fewer_scenes(after, proposal) { :one_scene } else { :nothing }
}

// Whether fewer scenes would be complete or due than the proposal has. Its own order usually shows
// that they wouldn't, which saves a search.
fn keeps_fewer_scenes(outlook: Outlook, proposal: Proposal) -> Bool {
  kept = kept_scenes(proposal).size
  kept_scenes(Proposal(outlook, proposal.draft)).size < kept
    and kept_scenes(propose(outlook.without_favorite(), proposal.draft)).size < kept
}
