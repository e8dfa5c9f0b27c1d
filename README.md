# Making the Shooting Day

You're the assistant director on *The Last Keeper*, with thirty shots, seven scenes, four actors
and a sun that sets at 18:30. Takes run long, makeup runs late, the clouds don't keep to the
forecast, and turning the camera round means relighting.

Call for another take, move on, drop a shot, retreat indoors or wait. After each call the page
proposes an order for the rest of the day, and shows which scenes could still be edited together.
The amber button follows the proposal, and **Let it run** keeps following it. Choose any shot to see
what calling it next would cost. After the wrap, watch the film that you've made.

The day is saved in the browser. **New day** offers three kinds of weather, and the same weather and
day number always bring the same clouds and takes. Press `?` for help and the keys.

    stet run --watch    # serves the page, and needs Node 22.15 or later
    stet test           # some of the page tests need Chromium
    stet prove

It's written in Stet, whose pages are experimental.

## Where the brief was open

- **Is a shot that can no longer be made "proposed for dropping"?** Here it isn't. A scene is *lost*
  once it lacks an essential shot that you've dropped, or that wouldn't fit even if it were shot
  next under the kindest sky. Its shots then leave the proposal, and don't hold back other scenes'
  optional ones. Until then it's only *at risk*, and every optional shot is proposed for dropping,
  even one whose time wouldn't help. **Give up scene** releases them.
- **When does makeup end?** A proposal goes by the makeup department's latest word. They own up to a
  delay half an hour before the actor is due, and the proposal changes then.
- **What matches?** Sun, cloud, golden light and lamplight each match only themselves. A daytime
  scene may be all in sun or all in cloud, scene 6 needs golden light, and a take during which the
  light changes is no good.

## The rules, and what's proved

These are proved for every input, for calls that return. The files are in site/src.

1. **A scene is complete just when all its essential shots have a good take in the same light,** and
   that's a light which the script allows for it. A scene's cut never mixes two lights.
   (footage.stet, advice.stet)
2. **No proposal uses an actor before their promised time out of makeup, or after their finishing
   time.** The promise never has someone ready now who is still in the chair. Whatever you call,
   no take begins before makeup has really ended, or runs past a finishing time.
   (proposal.stet, outlook.stet, fortune.stet, day.stet)
3. **A proposal that drops any essential shot keeps no optional one.** If it keeps an optional shot,
   then in each scene that isn't lost, every essential shot is in the can or planned, in one light.
   A scene is lost only as described above. (proposal.stet, outlook.stet)
4. Each planned shot has room for a take in steady light, by the forecast, and the crew has time to
   reframe, relight or move between one planned shot and the next. (proposal.stet, timetable.stet)

## What's only tested

- **That the order is a good one.** The planner is a randomized search, so it can miss an order that
  would fit. Tests check that following it usually completes every scene, where the script's order
  seldom does. Bad luck can still cost a scene.
- The clouds, the forecast, how takes turn out and which light they're recorded in, how long each
  changeover takes, and that a suggested call is never refused.
- Everything that the page shows and does, including saving, Undo and the day's report.

## How it's put together

The saved *journal* is a list of calls. Replaying it gives the *day*, and the *outlook* is the part
of that which an assistant director could know. The *planner* searches for a draft order, and a
*proposal* keeps the rules whatever the draft says. session.stet holds the state that the views draw.

The page uses Stet's look, icons, dialogs, tooltips, shortcuts and data table. It leaves these:

- extra/sortable, since the order is the page's proposal, and you only ever choose what's next.
- extra/undo, since the journal is already a history, and outlasts a reload.
- Toasts, since the news has to stay beside the calls until the next one is made.
- Tabs, since the order and the edit are meant to be seen together.
