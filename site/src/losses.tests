import ./helpers { fortune_for }
import ./hours { at }
import ./plain_search { has_room_for }
import ./proposal { Draft }

test "what lunch is said to cost is what a plain search finds" {
  set_time_limit(300s)
  var free = 0, costly = 0
  for seed in 0..6 {
    for now in at(13, 0) + seed..=at(16, 0) by 20 {
      var day = Day(fortune_for(seed), has_lunch: true)
      expect day.make(:wait(now))
      proposal = propose(Outlook.of(day), Draft {})
      lost = scenes_lost_to_lunch(proposal)
      kept = kept_scenes(proposal).size - lost
      fed = Outlook { ..Outlook.of(day), now: now + 30, owes_lunch: false }
      expect has_room_for(kept, fed) and not has_room_for(kept + 1, fed)
      if lost == 0 { free += 1 } else { costly += 1 }
    }
  }

  expect free >= 10 and costly >= 10
}
