# Making the Shooting Day

You're the assistant director on *The Last Keeper*, with thirty shots, seven scenes, four actors
and a sun that sets at 18:30. Takes run long, makeup takes time, the clouds don't keep to the
forecast, and turning the camera round means relighting.

Call for another take, move on, drop a shot, retreat indoors or wait. After each call the page
proposes an order for the rest of the day, and shows which scenes could still be edited together.
The amber button follows the proposal, and **Let it run** keeps following it. Choose any shot to see
what calling it next would cost. After the wrap, watch the film that you've made.

The day is saved in the browser. **New day** offers three kinds of weather, and the same weather and
day number always bring the same clouds and takes. Press `?` for help and the keys. Tab to
**Sky** or **Camera** on the timeline, and the arrow keys read out its times.

    stet run --watch    # serves the page, and needs Node 22.15 or later
    stet test           # some of the page tests need Chromium
    stet prove

It's written in Stet, whose pages are experimental.

## Lunch

**New day** has a **Lunch break** tick box. A first visit's day has lunch, and a day that was saved
before there was any doesn't. The clouds, the makeup and the luck of the takes are the same either
way.

- **Break for lunch** takes 30 minutes, once a day, and begins from 13:00 to 16:00. Nobody shoots or
  sets up, and the shot on camera stays ready. Makeup, finishing times and the wrap don't move. The
  button says so if breaking now would cost any scenes, by the present forecast.
- **Until it's taken, the clock can't pass 16:00.** A set-up, a wait or a smooth take that would end
  later is refused, and a take that runs long is cut short. The day may wrap earlier without lunch.
- **A proposal that runs past 16:00 includes it,** with each changeover wholly before it or wholly
  after. For a shot that's planned before lunch, 16:00 is a finishing time.
- **Room includes lunch.** A shot that can't be over by 16:00 has to wait for it, which counts in
  whether its scene is due, at risk or lost, and on the what-if cards.

The ticket left these open:

- A proposal that's over by 16:00 may leave lunch out, and never has it after its last shot.
- In the gap where it's planned, lunch comes as soon as it can. The changeover goes first only if
  the crew is free before 13:00. While lunch is owed, the first wait with room for all of it gets it.
- "There's a new order" and the arrows are about the shots. If a shot changes sides of lunch, the
  news says "Lunch moves to 14:20".

## The director's favorite

Until the wrap, an optional shot's card has **Make it the favorite**. There's one favorite at most,
with a heart on its tile and its strip, and its own card has **Clear the favorite**. The wrap report
says whether it's in the cut. A new day has none, and nor has one that was saved before there were
favorites.

- **It never changes which scenes are due or at risk,** when you choose, replace or clear it, or in
  any later proposal. The scenes are settled first, as if there were no favorite.
- **It's planned or in the can, in its scene's planned light, whenever any order that keeps those
  same scenes has room for that.** Other optional shots give way, and the order, the lights and
  lunch all move for it. Room means the same as it does for scenes, and the what-if cards count it
  too.
- **If its scene is complete, any light that it's complete in will do,** unless the favorite is
  already in the cut. The cut itself changes only once there's a good take. A complete scene's
  essential shots aren't shot again for the favorite.
- **It isn't planned while you've dropped it or its scene is lost,** but it stays the favorite.
- **Choosing or clearing it never moves the clock or changes a take,** and a day on which you never
  choose one plays exactly as it did before.

**Essential shots still come first.** The ticket says that "other shots give way", but the brief
has optional shots always dropped before essential ones, and that comes first. So the favorite never
costs a scene that's due, and while a scene is at risk it's proposed for dropping like any optional
shot.

**It's still a gamble,** as its button and Help say. With less time to spare, a scene is more easily
lost when takes go wrong.

The ticket left these open:

- If it's planned in the light that its scene isn't cut in, the scene's other optional shots are
  wanted in that light too, even one that's in the present cut. It only moves to that light when
  the cut's own has no room.
- Where several choices keep as many scenes, the favorite's scene may still be the one at risk.
- A what-if card says so if the detour would cost the favorite.
- Choosing one and clearing it straight away leaves the proposal as it would be with none.

## Dropping a shot

**Drop the shot**, on the panel and on a card, says "Loses scene 2" if the drop would lose the scene
at once. Failing that, it says "Costs 1 scene" just when fewer scenes would be complete or due
straight after it. A drop that puts one scene at risk and makes room for another costs none.

## A scene that's complete in both sun and cloud

If only one light has the favorite, the scene is cut in that one. Otherwise it's cut in the light
whose cut has more stars in all. A tie goes to the one with more shots, and then to sun.

## Where the brief was open

- **Is a shot that can no longer be made "proposed for dropping"?** Here it isn't. A scene is *lost*
  once it lacks an essential shot that you've dropped, or that wouldn't fit even if it were shot
  next under the kindest sky. Its shots then leave the proposal, and don't hold back other scenes'
  optional ones. Until then it's only *at risk*, and every optional shot is proposed for dropping,
  even one whose time wouldn't help. **Give up scene** releases them, and becomes the suggested
  call once there's nothing left on the board.
- **When does makeup end?** Up to half an hour after the actor is due, depending on the day. The
  real times are known from the crew call, so that no proposal can be wrong about them.
- **What matches?** Sun, cloud, golden light and lamplight each match only themselves. A daytime
  scene may be all in sun or all in cloud, scene 6 needs golden light, and a take during which the
  light changes is no good.

## A limit of the suggestions

They may still try for a scene that's at risk, even ahead of one that's due. That came up on 14 of
the owner's 240 days. Giving the scene up at once did better on one of those, and worse on one.

## The rules, and what's proved

These are proved for every day, with lunch or without, except where a rule says otherwise. The
proofs don't rule out a call that hangs or stops with an error. The files are in site/src.

A scene's *planned light* is the one that the proposal means to finish it in. Once it's complete,
that's the light of its cut, unless the favorite is planned in the other light that it's complete
in. *Room* goes by the forecast, with two takes a shot where they fit, and with any lunch at any
allowed time.

**A rule about a proposal holds for that moment, and doesn't say how the day will end.** Takes go
wrong, and the forecast moves whenever the clock does. So even a suggested call can put a scene at
risk, or leave the favorite no room.

1. **A scene is complete just when all its essential shots have a good take in the same light,** and
   that's a light which the script allows for it. A good take's light is the one that the day's sky
   had where the camera stood, in every minute of the take. (footage.stet, day.stet, sky.stet)
2. **No proposal uses an actor before their makeup really ends, or after their finishing time.**
   Whatever you call, no take breaks those hours either. (journal.stet, proposal.stet, day.stet)
3. **A proposal that drops any essential shot keeps no optional one.** If it keeps an optional shot,
   then in each scene that isn't lost, every essential shot is in the can or planned, in one light.
   It never drops an essential shot that would fit, in its scene's planned light, at the end of the
   order. Every missing shot that could still be had in that light is planned or proposed for
   dropping, unless you've dropped it or its scene is lost. (proposal.stet, timetable.stet)
4. **The plan leaves time for the work.** Each planned shot has room for a take in steady light, by
   the forecast, and for two unless its light or its cast goes first, or lunch is due. The crew has
   time to reframe, relight or move before each one, including the first. Nothing is planned after
   the wrap, outdoors after sunset, or once you've dropped it. (proposal.stet, timetable.stet)
5. **The proposal is for the day as it now stands:** its time, camera, footage, dropped shots,
   forecast, makeup times and any lunch that's owed. Until the wrap, the suggested call is never
   refused. A wrap is only suggested once no shot that's still wanted has room in its scene's planned
   light, and giving up a scene only once nothing is planned. (journal.stet, planner.stet,
   advice.stet)
6. **A complete scene's cut has every essential shot, all in one light.** It has the best take of
   each of the scene's shots that exists in that light, once, in the script's order. An unfinished
   scene has no cut. (footage.stet)
7. **The edit's verdicts mean what they say.** (advice.stet, outlook.stet, status.stet)
   - *Due by:* every essential shot is in the can or planned, in the light that it names, and the
     last of them ends at that time.
   - *At risk:* it names just the essential shots that are neither planned nor in the can in the
     scene's planned light, and each is proposed for dropping.
   - *Lost:* just when the scene is lost as described above. It names just the essential shots that
     are missing and out of reach in one of the scene's lights.
   - A shot is *in the can* just when it has a good take in the light of its scene's cut, or in the
     planned light until there's a cut. Failing that, it shows a good take in another light if it
     has one, even a light that the script forbids.
8. **No more scenes are at risk than the day demands.** After every call, as many scenes are
   complete or due as any order has room for, in any choice of lights. Only the number is proved.
   Which scene gives way is up to the planner, and can change at any call but the favorite's.
   (journal.stet, planner.stet, packing.stet)
9. **On a day with lunch, the crew never works over six hours without a meal,** in any proposal or
   whatever you call. Lunch takes 30 minutes, at most once, and begins from 13:00 to 16:00. It's never
   refused in those hours until it's been taken or the day has wrapped. (day.stet, proposal.stet,
   journal.stet)
10. **Nothing is shot or set up during lunch,** on the day or in a proposal. Calling it changes
    nothing but the time, so rules 2 and 4 keep anyone from staying later. (day.stet,
    timetable.stet, proposal.stet)
11. **When lunch is said to cost some scenes, no order after it would lose fewer,** if the forecast
    holds. That it would then cost no more than the button says is only tested. (packing.stet)
12. **The favorite is planned or in the can whenever there's room,** in its scene's planned light,
    and no proposal gives it up for another optional shot. Room here means an order that keeps the
    same scenes, and by rule 3 none plans the favorite while a scene is at risk. Unless it's in the cut,
    that counts every light in which its scene is complete. No essential shot of a complete scene is
    ever planned. (journal.stet, planner.stet, packing.stet, proposal.stet)
13. **The favorite is in the cut** if its scene is complete in a light in which it has a good take.
    (footage.stet)
14. **Choosing or clearing the favorite moves no clock and alters no take,** though the proposal and
    the cut may change. No other call changes the favorite. (day.stet)
15. **The favorite never changes which scenes are due or at risk.** They're the same straight after
    you choose, replace or clear it. Every proposal keeps just the scenes that it would keep with no
    favorite, starting from the same order. This rule is checked on every call, and what's proved is
    that no proposal gets past the check. (journal.stet, planner.stet)
16. **"Drop the shot" leaves fewer scenes complete or due only if it said so,** and each of its two
    warnings shows just when it's true. That such a drop never costs two scenes, and that
    **Give up scene** costs none, are only tested. (choices.stet)
17. **No take lowers the stars in the cut, unless it gets the favorite into the cut.** A scene is cut
    in a light that has the most stars, unless only the other has the favorite. How a tie is broken
    is only tested. (footage.stet)

## What's only tested

- **That the order is a good one.** The planner is a randomized search, and it doesn't always make
  the day. Two tests follow every suggestion on the same 405 days, 135 in each weather, and take
  about ten minutes side by side. Their floors are rates, with room for the luck of the planner's
  dice.

  | Without lunch              | Floor, per 135 days | Floor, in all | Today  | Seven other dice |
  |----------------------------|---------------------|---------------|--------|------------------|
  | Scenes lost                | at most 25          | 75            | 60     | 50 to 63         |
  | Days with all seven scenes | at least 111        | 333           | 350    | 350 to 361       |
  | Shots in the cut           | at least 3,442      | 10,326        | 10,469 | 10,443 to 10,514 |

  | With lunch                 | Floor, per 135 days | Floor, in all | Today | Seven other dice |
  |----------------------------|---------------------|---------------|-------|------------------|
  | Scenes lost                | at most 43          | 129           | 92    | 88 to 115        |
  | Days with all seven scenes | at least 100        | 300           | 324   | 311 to 330       |
  | Shots in the cut           | at least 3,240      | 9,720         | 9,823 | 9,800 to 9,884   |

  Faking lunch, by waiting half an hour, loses 168 scenes at about 13:00 and 144 at about 15:45.
  Without lunch, the script's order does better on none of those days. With lunch it may on one day in
  135, and today it does on one of the 405. With a true forecast, and shots that keep to their slots,
  the planner loses no scene on the 15 days that are tried, with lunch or without.
- **That a planned favorite really gets shot.** On the ticket's 45 days with lunch, following the
  suggestions gets 4A into the cut once. As the favorite it gets there on 26 (26 to 30 with other
  dice, and the floor is 22). It uses up time that would have been spare when takes go wrong, so
  those days lose 24 scenes and not 19 (18 to 27, and at most 32).
- That a complete scene's planned light only leaves that of its cut when the favorite is planned
  there, and has no room in the cut's.
- That a day with no favorite plays as it did before there were any. Six whole days are compared
  with a record of their proposals.
- **That the searches behind rules 8 and 12 come back with an answer.** Their answers are also
  compared with a plain search, on days that start late and on days of odd calls. How long a call
  takes has only been measured by hand.
- That the planner puts lunch where the crew would be waiting, that only calls which would end after
  16:00 are refused for lunch, and that only takes which would are cut short.
- That no shot is planned twice, and that unless a scene is at risk, the planner drops no optional
  shot that would fit at the end of its order.
- That a lost scene stays lost unless you put one of its shots back or undo, and that it names the
  shots of the light in which it came closest. whims.tests plays whole days of odd calls, with
  drops, restores, giving up and Undo.
- When the clouds come, how near the forecast is, which takes are spoiled, and how many minutes each
  changeover takes. The proofs take the script's tables as given.
- That replaying the journal gives the day that its calls made.
- That the arrows on the strips, and the news of a new order or light, say just how the proposal
  differs from the one before.
- Everything that the page shows and does, including saving, Undo, the what-if cards, the hearts,
  the screening and the day's report. That the page's own proposal keeps up with its day is a
  `tested claim` in session.stet, which is tried after every event of the page tests.

Six things are checked as the page runs, and a call that broke one would stop with an error. Rules 8,
12 and 15 rely on the last three.

- A plan starts with the camera where the shot on it needs it.
- No plan starts after 16:00 with lunch still owed.
- A favorite is an optional shot.
- An order that was found to have room for another scene really does keep one more.
- An order that was found for the favorite really has it.
- A proposal keeps just the scenes that were settled without the favorite.

## How it's put together

The saved *journal* is a list of calls. Replaying it gives the *day*, and the *outlook* is the part
of that which an assistant director could know. The *planner* searches at random for a good draft
order, and then tries every order, light and place for lunch (packing.stet) for one more scene,
until there's no room for another. All that is done without the favorite. If the result lacks it,
both searches run again, held to the same scenes. A *proposal* keeps the other rules whatever the
draft says. session.stet holds the state that the views draw.

The page uses Stet's look, icons, dialogs, tooltips, shortcuts, list keys and data table. It leaves
these:

- extra/sortable, since the order is the page's proposal, and you only ever choose what's next.
- extra/undo, since the journal is already a history, and outlasts a reload.
- Toasts, since the news has to stay beside the calls until the next one is made.
- Tabs, since the order and the edit are meant to be seen together.
