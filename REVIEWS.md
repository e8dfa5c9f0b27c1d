# Reviews

## 2027-01-08, at f3fd28b

I played over 2,000 whole days through the rules, in every weather, with lunch and without, mostly
with a favorite, and with up to 40% odd calls. None panicked or went round in circles. On the built
page in Chromium I tried the keys, Undo, reloads, a card left open while another tab wraps the day,
odd day numbers, a save cut short, dropping every shot and a phone's width. The slowest call took
0.4 s, or 1.3 s with four browsers starting at once. I found two bugs, and saw both on the page.

### Bugs

**1. Making a shot the favorite gives up its own scene, which was due.**

- *Input:* Changeable day 4, with lunch. Choose 2C, "Shoot this next" and "First take", which is
  good in sun. Press "Wait 5 min" until 12:14. Scene 2 is "Due by 14:19, in cloud", and only scene 3
  is at risk. Make 2C the favorite.
- *Right answer:* scene 2 stays due, as it does if 6C is chosen instead. README.md says that "the
  favorite never costs a scene that's due". It allows that the favorite's scene "may still be the
  one at risk", but here it's the choice that puts it there. The favorite gains nothing, since it
  can't be in the cut without its scene.
- *What it did:* still at 12:14, scene 2 turns to "At risk: no room for 2A, 2B and 2D", all its
  shots leave the order, and scene 3 is due in its place. The tile says of 2C "In the can, ★★☆ in
  sun". Following the suggestions ends with scene 2 lost, and "The director's favorite, 2C, isn't in
  the cut."
- *Also seen* on Restless day 1 with the same calls until 12:04, and on a first visit's day with one
  take of 1A, waiting until 13:23, and 1A as the favorite. Choosing a favorite can put some other
  scene that was due at risk too. In every case another scene became due, so the number held.

**2. The favorite is proposed for dropping though there's room, if its scene is complete in both
sun and cloud.**

- *Input:* Changeable day 1, without lunch. Set each shot up by "Shoot this next", and wait by
  "Wait 5 min". Set up 1D, wait until 10:14 and take it once. Set up 1B, wait until 10:49 and take
  it twice. Take 1C once. Wait until 11:21, and take 1B, 1C and 1D once each. Scene 1 now has every
  essential shot in sun and in cloud. Wait until 16:46, and make 1A the favorite. No scene is at
  risk, there's cloud until 17:20, and no shot is planned before then.
- *Right answer:* 1A is planned at 16:50, in cloud. The ticket has the favorite planned whenever
  there's room "in any lights", and README.md says that the lights move for it. Its exception, that
  a complete scene isn't shot again in another light, doesn't apply: 1A is all that cloud lacks.
- *What it did:* 1A is "Proposed for dropping", and its card says "If you set it up now, the
  proposal would leave it out." The suggestions end with "1A, isn't in the cut". Shooting it anyway
  takes until 16:54, moves no other shot, and ends with "1A, is in the cut".

### For the owner to decide

README.md names each of these, so I don't count them as bugs. All the days have lunch.

- **A favorite can cost a scene by the wrap, and the page doesn't warn of it.** Following every
  suggestion on Changeable day 2 completes all seven scenes. With 4A as the favorite from 10:00,
  scene 4 is lost, and 4A with it. On days 1 to 6 in each weather, 4A cost a scene on five of the 18
  and saved one on one. The card says only "Other optional shots give way to it", and Help says
  "Essential shots still come first".
- **Lunch can cost a scene when its button says nothing of it.** On Restless day 152, make 5B the
  favorite and follow the suggestions until 15:49. All seven scenes are complete or due, "Call lunch"
  is suggested, and the button says "Until 16:19". The forecast moves four minutes during lunch, and
  then scene 4 is at risk. That happened on 7 of about 750 days of following the suggestions, all of
  them restless. A what-if card can be a scene out in the same way.
- **A scene at risk keeps the favorite out of time that nothing else uses.** At 16:19 on that day,
  5B is proposed for dropping, though it needs only the lamps and the order is over by 18:48. That
  puts SPEC.md's rule before the ticket's "whenever any order has room".
- **Should the favorite's scene be the last to give way?** Where several choices keep as many
  scenes, the planner may pick the favorite's scene as the one at risk, and that loses the favorite
  too.

## 2027-01-08, a second look, at ca32f7a

The code hasn't changed since the review above, so its two bugs are still open. I looked mostly at
the built page in Chromium, and away from the favorite. I found one small bug.

- **The proved rules, as the page shows them.** I played 219 whole days on the page, with up to 45%
  odd calls. After each call a separate checker read the page, and tested complete and due scenes,
  the actors' hours, each take's light, changeovers, lunch and optional shots going first. It also
  added up the wrap report, and compared the page before a call and after its Undo. Nothing broke.
- **The suggestions.** On 810 days through the rules, I read them for needless holds, wasted
  set-ups and early wraps. No hold kept a planned shot from rolling on the spot, and a suggested
  set-up was abandoned for another 33 times. On the page, a call took at most 0.3 s on 533 late
  starts with a favorite.
- **Saving.** Days saved by three earlier versions open and play to the wrap. Full storage gets a
  notice, and saving resumes once there's room. "Let it run" in two tabs leaves just one running.
- **The rest of the page.** The screening from start to end, sorting the camera report, double
  clicks on a card, keys typed in dialogs, and short laptop windows were all fine.

### Bugs

**1. Worse takes replace a better cut of a complete scene, and its stars go down.**

- *Input:* Changeable day 20, without lunch. Set each shot up by "Shoot this next", and wait by
  "Wait 5 min". Set up 1D, wait until 11:24 and take it once. Take 1B twice and 1C once. It's 12:15,
  and scene 1 "Cuts together in cloud", with 1B ★★★, 1C ★★ and 1D ★★★. Wait until 12:25, when
  there's sun, and take 1C, 1B and 1D once each.
- *Right answer:* the scene stays in cloud, with 8 stars. Those takes are still in the can, both
  lights have the same three shots, and there's no favorite. Help says "better takes earn more
  stars", and within one light a worse take never displaces a better one.
- *What it did:* at 13:02 the scene "Cuts together in sun", with 1B ★★, 1C ★ and 1D ★★, each worse
  than before. With nothing more shot, the report gives "Stars in the cut" as 5. Without the last
  take it gives 8.
- *Also seen* the other way round. On Changeable day 6, three ★★ takes in sun stay in the cut after
  all three shots get ★★★ in cloud. It takes covering a scene twice, so it's rare.

### For the owner to decide

Both follow from README.md's line between a scene that's *at risk* and one that's *lost*, so I don't
count them as bugs. Both days have lunch, and neither has a favorite.

- **"Drop the shot" can cost a scene without its usual warning.** On Fair day 32, follow the
  suggestions until 12:45. Scene 2 is due in cloud, and 2D is on camera for a reshoot, since its good
  take is in sun. The button says "No more takes of 2D", where for other essential shots it says
  "Loses scene 2". Pressing it puts the scene at risk, and it's lost at 14:08. Without the drop, all
  seven scenes are completed. Such a drop was on offer on 10 of 270 days. The news does then say
  "Scene 2 is at risk", and Undo takes it back.
- **The suggestions spend time on a scene that has no room, ahead of scenes that are due.** On Fair
  day 251, follow them until 15:02. Scene 4 is "At risk: no room for 4E", yet the next 28 minutes go
  on holding for sun and shooting 4D, before the two shots that scene 5 needs of Voss. The day ends
  with scenes 4, 5 and 7 lost. Pressing "Give up scene 4" at 15:02 loses only scene 4. Should a scene
  at risk wait until the scenes that are due are safe?
