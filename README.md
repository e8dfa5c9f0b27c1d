# Making the Shooting Day

This is a web page on which you practice running a film set for a day. You're the assistant director
on *The Last Keeper*, with thirty shots, seven scenes, four actors and a sun that sets at 18:30.
Takes run long, makeup takes time, the clouds don't keep to the forecast, and turning the camera
round means relighting. After each of your decisions, the page proposes an order for the rest of the
day, and shows which scenes could still be edited together.

## Start it

The page is written in Stet, whose pages are experimental. It has no server of its own.

    stet run --watch    # serves the page at http://127.0.0.1:8080, and needs Node 22.15 or later
    stet test           # runs the tests, some of which need Chromium
    stet prove          # checks the proofs

## Play a day

1. Open the page. On a first visit it's 10:00 on day 1, in Changeable weather and with a lunch
   break. If you've played before, choose that day under **New day**.
2. The amber button suggests "Set up 1D, Nora at the gate". Press it, and go on pressing it to
   follow every suggestion. **Let it run** does that for you.
3. The day ends at 19:05, with 7 of 7 scenes, 26 of 30 shots and 52 of 90 stars. Press
   **Watch your cut** to see the film that you've made.

Then try to do better. You can go for another take, move on, drop a shot, retreat indoors, wait or
break for lunch, and **Undo** takes any of those back. Choose a shot to open its card, which says
what shooting it next would cost. Press `?` for help and the keys. Tab to **Sky** or **Camera** on
the timeline, and the arrow keys read out its times.

**New day** offers three kinds of weather and a **Lunch break** tick box. The same weather and day
number always bring the same clouds, makeup and luck with the takes, with lunch or without.

## The words that the page uses

- A **call** is one of your decisions. The **wrap** is the end of the day, at 19:30 or sooner.
- A scene has **essential** shots, which it can't do without, and **optional** ones. You may make
  one optional shot the director's **favorite**.
- A **take** is one attempt at a shot, and a good take earns from one to three stars. A
  **changeover** is the crew's work between two shots: they reframe, relight or move.
- The **lights** are sun, cloud, golden light and lamplight, and each matches only itself. The
  script allows scenes 1, 2 and 4 to be all in sun or all in cloud. Scene 6 needs golden light, and
  the rest are by lamplight.
- A scene is **complete** when its essential shots can be edited together, and that edit is its
  **cut**.
- The **proposal** is the page's order for the rest of the day. The shots in it are **planned**, and
  those that it wants but leaves out are **proposed for dropping**. Only you can really drop one.
- A scene's **planned light** is the one that the proposal means to shoot it in.
- An order has **room** for its shots if, by the forecast, each has its light, its actors and time
  for its changeover. That allows two takes a shot where they fit, and any lunch at any allowed
  time.
- A scene is **lost** once, in each of its lights, it lacks an essential shot that's out of reach.
  That's one which you've dropped, or which wouldn't fit even if it came next under the kindest sky.
- An unfinished scene is **due** if the proposal would complete it, and **at risk** if it's neither
  due nor lost. A proposal **keeps** the scenes that are complete or due.

## The rules, and which are proved

Each part of a rule is followed by how it's checked. *Proved* means that it holds for every day, by
claims in the named files of site/src. The proofs take the script's tables as given, and don't rule
out a call that hangs or stops with an error. *Tested* means that it's only tested.

**A rule about a proposal holds for that moment, and doesn't say how the day will end.** Takes go
wrong, and the forecast moves whenever the clock does. So even a suggested call can put a scene at
risk, or leave the favorite no room.

### Scenes and their cuts

1. **A scene is complete just when all its essential shots have a good take in the same light,** and
   that's a light which the script allows for it. A good take's light is the one that the sky had
   where the camera stood, in every minute of the take, so a take is no good if the light changes.
   *Proved in footage.stet, day.stet and sky.stet.*
2. **A complete scene's cut has every essential shot, all in one light.** It has the best take of
   each of the scene's shots that exists in that light, once, in the script's order. An unfinished
   scene has no cut. *Proved in footage.stet.*
3. **A scene that's complete in both sun and cloud is cut in the light with more stars,** unless
   only the other light has a good take of the favorite. So the favorite is in the cut whenever its
   scene is complete in a light that has it, and no take lowers the stars unless it gets the
   favorite into the cut. *Proved in footage.stet.* A tie goes to the light with more shots, and
   then to sun. *Tested.*
4. **The verdicts on scenes and shots mean what they say.** *Proved in standing.stet, outlook.stet
   and status.stet.*
   - "Due by" means that every essential shot has a good take or is planned, in the light that it
     names, and that the last of them ends at that time.
   - "At risk" names just the essential shots that are neither planned nor have a good take in the
     scene's planned light, and each of them is proposed for dropping.
   - "Lost" shows just when the scene is lost. It names just the essential shots that are missing
     and out of reach in one of the scene's lights.
   - "In the can" shows just when a shot has a good take in the light of its scene's cut, or in the
     planned light until there's a cut. Failing that, the shot shows a good take in another light if
     it has one, even a light that the script forbids.
5. **A lost scene stays lost** unless you put one of its shots back or undo. The shots that it names
   are those of the light in which it came closest. *Tested.*

### The proposal

6. **No proposal uses an actor before their makeup really ends, or after their finishing time.**
   Whatever you call, no take breaks those hours either. *Proved in journal.stet, proposal.stet and
   day.stet.* Makeup may run up to half an hour late, and its real end is known from the start of
   the day. *Tested.*
7. **The proposal leaves time for the work.** Each planned shot has time for a take in steady light,
   by the forecast, and for two unless its light or its cast goes first, or it's before lunch and
   has to be over by 16:00. The crew has time for the changeover before each one, including the
   first. Nothing is planned after the wrap, outdoors after sunset, or once you've dropped it.
   *Proved in proposal.stet and timetable.stet.* No shot is planned twice. *Tested.*
8. **A proposal that would drop any essential shot plans no optional one.** So while a scene is at
   risk, the optional shots all give way, even the favorite or one whose time wouldn't help.
   *Proved in proposal.stet and timetable.stet, as are the first three of these.*
   - An optional shot is only planned if, in each scene that isn't lost, every essential shot has a
     good take or is planned, all in one light.
   - A lost scene's shots leave the proposal. Every other missing shot that could still be had in
     its scene's planned light is planned or proposed for dropping, unless you've dropped it.
   - An essential shot isn't proposed for dropping if it would fit, in that light, at the end of the
     order.
   - The same goes for an optional shot unless a scene is at risk, so a lost scene doesn't hold
     optional shots back. *Tested.*
9. **No more scenes are at risk than the day demands.** After every call, the proposal keeps as many
   scenes as any order has room for, in any choice of lights. *Proved in journal.stet, planner.stet
   and packing.stet.* That covers only the number. Which scene gives way can change at any call,
   except one that chooses or clears the favorite.
10. **The proposal is for the day as it now stands:** its time, camera, takes, dropped shots,
    forecast, makeup times and any lunch that's still to come. Until the wrap, the suggested call is
    never refused. A wrap is only suggested once no shot that's still wanted has room in its scene's
    planned light. *Proved in journal.stet, planner.stet and advice.stet.*
11. **The arrows on the order, and the news of a new order or light, say just how the proposal has
    changed.** The arrows and "There's a new order" are about the shots alone. If a shot changes
    sides of lunch, the news says something like "Lunch moves to 14:20". *Tested.*

### Dropping a shot

12. **"Drop the shot" says what it would cost,** on the panel and on a card. It says "Loses scene 2"
    just when the drop would lose the shot's scene at once. Failing that, it says "Costs 1 scene"
    just when the proposal would keep fewer scenes straight after it. So a drop that puts one scene
    at risk and makes room for another costs none. *Proved in choices.stet.* A drop that says
    "Costs 1 scene" never costs two. *Tested.*
13. **"Give up scene" drops the essential shots of a scene that's at risk,** so that it no longer
    holds back the optional shots. It costs no other scene, and becomes the suggested call once
    nothing is planned. *Tested.* It's never suggested sooner. *Proved in advice.stet.*

### Lunch

14. **On a day with lunch, the crew never works over six hours without a meal,** in any proposal or
    whatever you call. So until lunch is taken the clock can't pass 16:00, and a proposal that runs
    later includes it. Lunch takes 30 minutes, at most once, and begins from 13:00 to 16:00. It's
    never refused in those hours until it's been taken or the day has wrapped. *Proved in day.stet,
    proposal.stet and journal.stet.*
15. **Lunch only stops work that would end after 16:00.** Until it's taken, such a set-up, wait or
    smooth take is refused, and a take that runs that long is cut short. The day may wrap earlier
    without lunch. *Tested.*
16. **Nothing is shot or set up during lunch,** on the day or in a proposal, where each changeover
    comes wholly before it or wholly after. Calling lunch changes nothing but the time, so the shot
    on camera stays ready, and makeup, finishing times and the wrap don't move. *Proved in day.stet,
    timetable.stet and proposal.stet.*
17. **A shot that can't be over by 16:00 has to wait for lunch.** That counts in whether its scene
    is due, at risk or lost. *Proved in timetable.stet and outlook.stet.* It counts on a card's
    estimate of shooting it next, too. *Tested.*
18. **The proposal puts lunch where the crew would be waiting.** The first wait that's long enough
    for all of lunch gets it. In the gap where it's planned it comes as soon as it can, and the
    changeover goes first only if the crew is free before 13:00. A proposal that's over by 16:00 may
    leave lunch out, and never has it after its last shot. *Tested.*
19. **"Break for lunch" says so if breaking now would cost any scenes,** by the present forecast,
    and it would cost no more than it says. *Tested.* When it says that some would go, no order
    after lunch would lose fewer, if the forecast holds. *Proved in losses.stet.*

### The director's favorite

20. **There's one favorite at most.** Until the wrap, you can choose any optional shot or clear the
    choice, and no other call changes it. That moves no clock and alters no take, though the
    proposal and the cut may change. While you've dropped it or its scene is lost, it isn't planned,
    but it stays the favorite. *Proved in day.stet and proposal.stet.*
21. **The page shows which shot it is.** An optional shot's card has **Make it the favorite**, or
    **Clear the favorite**. The favorite has a heart wherever it is in the order and the edit, and
    the day's report says whether it's in the cut. A card says so if shooting its shot next would
    cost the favorite. A new day has no favorite. *Tested.*
22. **The favorite never changes which scenes are due or at risk.** They're the same straight after
    you choose, replace or clear it. Every proposal keeps just the scenes that it would keep with no
    favorite, starting from the same order, so the favorite's own scene may be the one at risk.
    *This is checked on every call, and journal.stet and planner.stet prove that no proposal gets
    past the check.* Choosing a favorite and clearing it straight away leaves the proposal as it
    would be with none. *Tested.*
23. **The favorite is planned or has a good take, in its scene's planned light, whenever an order
    that keeps the same scenes has room for that.** Other optional shots give way, and the order,
    the lights and lunch all move for it. By rule 8, no order plans it while a scene is at risk. If
    its scene is complete and it isn't in the cut, any light that the scene is complete in will do.
    No essential shot of a complete scene is ever planned. *Proved in journal.stet, planner.stet,
    packing.stet and proposal.stet.*
24. **A complete scene's planned light is that of its cut,** unless the favorite has no room there
    and is planned in the other light. The scene's other optional shots are then wanted in that
    light too, even one that's in the cut. The cut itself changes only once there's a good take.
    *Tested.*

### What's checked as the page runs

A call that broke one of these would stop with an error. Rules 9, 22 and 23 rely on the last three.

- A proposal starts with the camera where the shot on it needs it.
- No proposal starts after 16:00 with lunch still to come.
- A favorite is an optional shot.
- An order that was found to have room for another scene really does keep one more.
- An order that was found for the favorite really has it.
- A proposal keeps just the scenes that it would keep without the favorite.

## What else is only tested

- The proofs don't say that the searches behind rules 9 and 23 come back with an answer. Tests
  compare their answers with a plain search, on days that start late and on whole days of odd calls.
  How long a call takes has only been measured by hand.
- Tests cover when the clouds come, how near the forecast is, which takes are spoiled, and how many
  minutes each changeover takes.
- Tests check that replaying the saved calls gives the day that they made.
- Everything that the page shows and does is only tested, including saving, Undo, the cards, the
  screening and the day's report. That the page's own proposal keeps up with its day is a
  `tested claim` in session.stet, which is tried after every event of the page tests.
- Six whole days with no favorite are compared with a record of their proposals and their film, so a
  change in the planner's choices is noticed.

### How good the order is

The planner is a random search, and it doesn't always complete every scene. Two tests follow every
suggestion on the same 405 days, 135 in each weather, and take several minutes. Their floors are
rates, which allow for the planner's luck. The last column shows that luck: it has the results with
seven other sets of random numbers.

| Without lunch              | Floor, per 135 days | Floor, in all | Measured | With other luck  |
|----------------------------|---------------------|---------------|----------|------------------|
| Scenes lost                | at most 25          | 75            | 60       | 50 to 63         |
| Days with all seven scenes | at least 111        | 333           | 350      | 350 to 361       |
| Shots in the cut           | at least 3,442      | 10,326        | 10,469   | 10,443 to 10,514 |

| With lunch                 | Floor, per 135 days | Floor, in all | Measured | With other luck |
|----------------------------|---------------------|---------------|----------|-----------------|
| Scenes lost                | at most 43          | 129           | 92       | 88 to 115       |
| Days with all seven scenes | at least 100        | 300           | 324      | 311 to 330      |
| Shots in the cut           | at least 3,240      | 9,720         | 9,823    | 9,800 to 9,884  |

For comparison, waiting half an hour in place of a planned lunch loses 168 scenes if it's done at
about 13:00, and 144 at about 15:45. Without lunch, shooting in the script's order completes more
scenes on none of the days. With lunch it does on one, and the test allows one in 135. With a true
forecast, and shots that keep to their times, the planner loses no scene on the 15 days that are
tried, with lunch or without.

## Saved days

The day is saved in the browser after every call, and older saved days still open. One that was
saved before the page had lunch goes on without it, and one that was saved before it had favorites
opens with none.

## Known limits

- **A favorite is a gamble,** as its button and Help say. It uses up time that would have been spare
  when takes go wrong, so a scene is more easily lost, and a planned favorite may never be shot. On
  45 days with lunch, following the suggestions gets 4A into the cut once, and loses 19 scenes. As
  the favorite it gets there on 26 days, and 24 scenes are lost. With other luck that's 26 to 30
  days and 18 to 27 scenes, and a test asks for at least 22 days and at most 32 scenes.
- **The suggestions may still try for a scene that's at risk,** even ahead of one that's due. In a
  trial of 240 days, that came up on 14. Giving the scene up at once did better on one of those, and
  worse on one.

## How it's put together

The code and its tests are in site/src, where the rules are kept apart from the views.

| File | What it does |
|-|-|
| journal.stet | It lists the calls, and is all that's saved. Replaying it gives the *day* of day.stet. |
| outlook.stet | It holds the part of the day that an assistant director could know. |
| planner.stet | It keeps as many scenes as it can, without the favorite, and then fits that in among them. |
| search.stet, cost.stet | They look at random for a good *draft*, which is an order and a choice of lights. |
| packing.stet | It tries every order, light and place for lunch, for one more scene or for the favorite. |
| proposal.stet, timetable.stet | They put times on a draft, and keep the other rules whatever it says. |
| standing.stet, status.stet | They say where each scene and each shot stands. |
| advice.stet, choices.stet, losses.stet | They give the suggested call, the other calls and what those would cost. |
| session.stet | It holds the state that the views draw. |

The longer proofs are in site/src/proofs. The `spec` functions, and the plain search in
plain_search.tests, look like copies of the code that they check. Keep them apart from it, so that
one slip can't change both. The page tests share driver.tests, and the rules' tests share
helpers.tests.

The page uses Stet's look, icons, dialogs, tooltips, shortcuts, list keys and data table. It leaves
four other parts:

- It has no use for extra/sortable, since the page proposes the order, and you only choose what's
  next.
- It doesn't need extra/undo, since the journal is already a history, and outlasts a reload.
- It shows no toasts, since the news has to stay beside the calls until the next one is made.
- It has no tabs, since the order and the edit are meant to be seen together.
