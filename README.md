# Letting Go of the Bicycle

This is a game in a web page, about the moment when a parent lets go of a child's bicycle. You give
her one push, and then watch the bicycle balance itself across a park for as long as its speed
lasts. Six relatives wait in turn to catch her, from 15 to 88 meters away, each with a soft hedge
near by.

It's written in Stet, whose pages are experimental, and it has only been tried in Chromium. It has
no server, so your rides are kept in your browser.

## Running it

You need Stet, and Node 22.15 or later. The tests need Chromium too. Run these in this folder.

    stet run --watch      # This serves the page, and prints the address to open.
    stet test --scripts   # This runs the tests, which takes several minutes.
    stet prove            # This proves the claims.
    stet release          # This writes the site to site/dist.

## Playing

Choose a heading, a speed and a lean with the sliders, and press **Let go**. A lean sends her round
a curve. A slow bicycle wobbles, grass and sand drain its speed, and the slopes give it back. You
can also drag on the park to aim. On a keyboard, the arrows set the heading and the speed, A and D
set the lean, Space lets go, and V switches the view.

Try these four rides on a first visit. The sliders start at the first of them, which is the
*opening push*.

| Heading | Speed | Lean | What the report says |
|-|-|-|-|
| straight | 13.0 km/h | 3.0° left | **Caught.** Grandma caught her after 13.2 m, at 10.0 km/h. That's one safe ride. Grandma crosses the park for the second. |
| straight | 6.0 km/h | upright | **Toppled.** She hopped clear after 2.8 m. She ran out of speed 12.4 m from Grandma. Grandma waits in the same spot for another try. |
| 22.0° right | 14.0 km/h | upright | **Caught.** Grandma caught her after 13.1 m, at 10.8 km/h. That's one safe ride. Grandma crosses the park for the second. |
| 12.0° left | 20.0 km/h | upright | **Cushioned.** The hedge stopped her after 17.3 m. She was too fast for Grandma, who can hold up to 14 km/h. Two in a row! Now Grandpa is waiting, 25 m away. |

The fall broke her streak, so it took the last two rides to move the goal. She has learned to ride
once she reaches the sixth relative twice in a row.

**From above** shows the afternoon's tire tracks, and the **Diary** lists every ride and can play
one again. **New afternoon**, which is in the Diary, starts over on the Green, on the Hillside or in
the Valley. The **Album** keeps every afternoon for you to go on with or remove, and marks each
park's best.

## Afternoons and versions

An *afternoon* is a run of rides in one park, with its own goal, streak and tracks. The one that's
being played is the *present* afternoon.

Each ride is saved with its *edition*, which names the rules that it was let go under. There are
two. In the original edition every relative can hold a bicycle that's doing 14 km/h, and in today's
Aunt Rosa and Uncle Ben can hold 18.

A player may have saves from before today's page, or a tab that's been open since then. This file,
the code and the tests use four names for those:

- *An earlier version* is any page that saved differently from today's.
- *The first version* is the earliest of them. It had only the Green, and kept only one afternoon.
- *The previous version* is the latest of them. It brought the 18 km/h limit and saved each ride's
  edition, but kept no second copy of the editions.
- *An older tab* is a tab that's still running any version from before the 18 km/h limit. It knows
  nothing of editions, so it drops them whenever it saves.

## The rules

The first three are from the brief, which is SPEC.md.

1. Nothing steers the bicycle after release except its own motion and the ground.
2. The goal moves farther away only after two safe rides in a row.
3. Every ride is recorded as exactly one of caught, cushioned or toppled.

Every rule holds in all three parks, apart from the exceptions under Limits.

### A ride

- The same push always makes the same ride. No key or control changes the push during one.
- She's caught at the first moment that she's up, within 1.2 m of the relative and slow enough. That
  is up to 18 km/h for Aunt Rosa and Uncle Ben, and up to 14 for the others. Nobody catches her from
  farther away, and a faster bicycle is dodged.
- The hedge cushions her at any speed.
- She topples once she leans 0.6 radians, the front wheel turns 1.1, or she slows to 0.3 m/s.
- A ride is recorded as it starts, so a reload can't undo a fall. A replay isn't recorded.

### The goal

- Only the present goal's relative and hedge are in the park.
- Caught and cushioned are both safe. A safe ride counts toward one goal only, in its own afternoon.
- The goal changes sides after each safe ride, at the same distance, so that the same push won't do
  twice. It stays put after a fall.
- After two in a row to the last relative she has learned, and you can go on riding to that goal.

### The parks

- The three parks share the lawn, path, bumps, long grass, relatives and hedges. Only the Green has
  mounds, banks and patches of long grass.
- With x to the right of the start and y down the park, the Hillside's height is −0.025x − 0.025y
  meters. The Valley's is 0.003x² − 0.03y, and it has sandpits of radius 2 m at (−3, 9) and (5, 9).
- Each park has its own colors and trees, and slopes that show in both views. Trees stand clear of
  the rides, and tufts of long grass show as far as she can ride.
- Relatives turn to watch her, and everyone's eyes stay on their face.

### Afternoons and the Album

- A first visit is on the Green, as is the first version's afternoon. An afternoon never changes
  parks.
- A new afternoon can be begun in any park at any time, with Grandma and the opening push, and
  clears nothing. One that's left with no rides is dropped.
- The Album lists every afternoon that has a ride, the latest begun first, and marks the present
  one. It doesn't give away the end of a ride that's being shown.
- An afternoon comes back with its own goal, streak, tracks, Diary and last push. Going on with the
  present one only closes the Album.
- Tabs share the Album and the present afternoon, which is the one that a reload opens. Changing
  afternoons in any tab sets the controls in all of them, and ends any ride that's being shown. That
  ride stays recorded.
- A park's best afternoon is the one in which she learned in the fewest rides, then with the most
  catches among those rides, then the earliest begun. The Album marks it, and says that catches
  break a tie. When she learns in it, the report says that it's the best.
- The Album says "Counting…" of an afternoon until its pushes have been ridden again, and a park's
  best is neither marked nor reported until all of that park's have been.
- Any afternoon but the present one can be removed, after a yes, and then stays removed in every
  tab. A yes removes only the rides that the player was asked about. So if another tab has meanwhile
  ridden in that afternoon, or made it the present one, it stays in the Album.
- Fifty other afternoons of 40 rides add at most half a second to opening the page, and opening
  their Album doesn't freeze it.

### Saving

- No afternoon with a ride in it is lost, unless the player agrees to remove it.
- A saved ride never changes. It always replays in its own park and under its own edition, and no
  later version may alter its goal, its ending or its length. So any new park or rule must come
  beside the old one, and apply to new rides only. A new ride has today's edition, even in an old
  afternoon.
- A ride in an older tab changes no ride that today's page has saved. That tab's push counts as the
  next ride, toward the goal that the afternoon really had, with the limit of 14 km/h.
- Only the pushes of a saved afternoon, and their editions, are believed. Their goals, endings and
  lengths are found by riding them again.
- The player is told whenever a change couldn't be saved, including the sound's switch. The notice
  covers no control, can't be dismissed, and goes once everything is saved.
- A save is *spoiled* if it can't be read, which includes one that has a push beyond the controls or
  an unknown edition. It's set aside, the page says so until she's next let go, and the other
  afternoons are kept. If it was the present one, a new one begins on the Green.
- A tab that's open when a save is spoiled says nothing, and keeps its good copy in its Album,
  whatever other tabs ride. It saves that copy with its next change, whichever afternoon is then the
  present one, and the spoiled text is still set aside. If there's no room for that, the afternoon
  can't be removed either, and the page says that it couldn't save.

### What the page says

- The goal's panel names the park.
- The limit that the page shows or states for a ride or its replay is the one that decided it. That
  goes for the gauge's "too fast to catch", and for a report that she was too fast.
- **How it works** gives both limits, and says who has the higher one.
- A fall is said to have passed a relative only if she got as far from the start as they are.
- A number and its unit stay on one line.

### The layout

- The first screen shows the child, her bicycle and Grandma, clear of every panel. Once the view has
  settled after a ride, no panel covers the child, in either view.
- On any screen held sideways that's at least 568 by 320, when there's no notice, the goal's panel,
  the sliders with their readings and the main button all show whole without scrolling.
- The gauge's labels don't overlap. In a dark or a light high-contrast theme they're as clear as the
  panel's other words, and a filled circle in the streak looks filled.

### Presses and the focus

- A double press out of a dialog does just what one press does, on any screen, by finger or mouse.
  For half a second after a press closes a dialog, another does nothing, unless it's on a button
  more than 100 pixels away. A press one second later works as usual, and keys work at once.
- A slider that had the focus when she was let go has it when the ride ends or is skipped, unless
  the player has since moved the focus or opened a dialog. Any click or tap during a ride counts as
  moving the focus, even one on **Skip to the end**.

## Limits

- Rides needn't outlast a killed browser, which can lose the last minute's. A browser has no lock on
  its storage, so of two rides in one afternoon that start within milliseconds, one may be lost.
- If one tab's save fails and another tab then saves, the two have parted, and aren't merged. The
  first goes on with its own rides, and says that they couldn't be saved, even once there's room.
  Reloading it drops them for the other's. That's only so for the afternoon that both rode in: the
  first tab's other afternoons are saved as usual, and nothing it does wipes what the other saved.
- A removed afternoon comes back if another tab has a ride in it that couldn't be saved until after
  the yes.
- A good copy of a spoiled afternoon is only in its tab until that saves it, so closing or reloading
  the tab first loses it. So does a ride in an earlier version's tab that has no copy of its own,
  since that erases the spoiled text just as a removal does.
- If a removed afternoon's key is used again and then spoiled, a tab that has slept through all that
  takes its old copy for a good one.
- An older tab shows every ride as if the limit were 14, so its counts, goals and endings may differ
  from those of today's page. It can still undo a faster catch in two cases: if the previous version
  saved it and today's page hasn't been opened since, or if something else has spoiled the second
  copy of the afternoon's editions (its *starts*, under The code).
- From above, tufts needn't show when the view is too far out for them.
- **From above** can overlap the goal's panel on touch screens about 834 wide. At 320 by 568, a long
  report can hide the Sound button's icon while there's a notice.
- With forced colors, the words "leans" and "steers" lose the colors that match the chart's lines.

## The bicycle

Balance comes from the linearized Whipple model (Meijaard, Papadopoulos, Ruina and Schwab, 2007),
which has no controller in it. The child's bicycle is invented, with heavy wheels and a long trail
so that it balances at a running pace. The drag of each surface, the pull of a side slope and the
bumps are simple additions. The model is for small angles, so the last wild swerve is only a rough
likeness. The run-up, the people and the coming to rest are animation.

## What's proved

A proof covers every input, and a test covers only those that it tries. The proofs are of the rules
in today's page. It's only tested that the page gives those rules the right push, park and
afternoons, and shows their answers.

### Of a ride

- Nothing steers her. She starts as she was pushed, and each moment follows from the one before and
  the park. So one push in one park always takes the same path, whatever the goal, until the ride
  ends. The compiler keeps the bicycle's code from asking where a goal is, though not from using the
  same numbers.
- A ride ends at the first moment that she's down (toppled), in reach and slow enough (caught), or
  in the hedge (cushioned). One still going after 90 seconds counts as toppled.
- "Down" is just the three limits at which the rules above say that she topples. "In reach" is
  within 1.2 m of the relative, and "in the hedge" is within half a meter of its 4.4 m middle line.
- "Slow enough" is up to 18 km/h for Aunt Rosa and Uncle Ben, and 14 for the others. In the original
  edition, it's 14 for everyone. Nobody catches her from farther away, or faster.
- The limit that a ride gives the gauge and the report never contradicts whether or when she was
  caught. That it's exactly 14 or 18, and that a new ride gets the new limits, is only tested.
- The measuring is only tested: turning a push into meters and radians, each park's ground, where
  the relative, the hedge and the front wheel are, which side is left, and a ride's length. So is
  that the model behaves like a bicycle.

### Of an afternoon

- Letting go records one ride, with its own ending, and changes neither the earlier rides nor the
  park. The three counts add up to the number of rides.
- Each recorded ride has the goal that the earlier ones earned, and the same ending and length as
  its replay, whatever the save said.
- The goal starts at the nearest relative. It moves on just when two rides in a row to that relative
  are safe, unless that's the last one. It never comes nearer or skips anyone. It changes sides
  after each safe ride, and stays put after a fall.
- The streak counts the safe rides in a row to the present relative. It starts again when the goal
  moves on, so it only reaches two at the last.
- She has learned at the first two safe rides in a row to the last relative, and later rides don't
  change that. Each goal behind her took two safe rides, and learning took at least twelve.
- Once a park's afternoons have been counted, it has a best one if she has learned in any. She
  learned in that one, and no other beats it on rides, then catches, then when it was begun.

### Of saving

- Riding a save again keeps all of its pushes and their editions, and gives back just the afternoon
  that was saved. That a later version still does is only tested. So is the trip through JSON and
  storage, and that a ride saved with no edition keeps the old limits.
- If an older tab saves the same pushes with no editions, and adds its own, the second copy of the
  editions brings back every earlier ride just as it was, and the added ones have the old limits.
  It's only tested that the right copy is stored with each ride, and read with it.
- Saving an afternoon replaces only a save whose pushes and editions it begins with, or one that's
  been set aside. A save that's set aside never takes the place of anything else.
- An afternoon is erased only after a yes in a dialog. Removing one erases no pushes but those on
  the list that it's given, or a text that's been set aside. That the player was asked about that
  list, and that the present afternoon can't be removed, is only tested.
- The words that take a spoiled text's place replace no ride that can be read.
- Starting a replay saves nothing. This and the yes rest on Stet's experimental model of a page.
- It isn't proved that no ride is lost. It's only tested that each ride gets saved, that only an
  unreadable save is set aside, that a copy of it is really kept, and that nothing else on the page
  writes over an afternoon. Two tabs that save at once can still lose a ride (see Limits).

## What's only tested

- The model's matrices and its range of stable speeds match the paper's benchmark bicycle. The wheel
  steers into a fall, slow bicycles wobble, slopes restore speed and grass drains it.
- In each park every relative can be reached on both sides, and sampled rides end within a minute
  and keep clear of the trees.
- Every tuft and tree stays where it is, and there are tufts all round her where the hardest pushes
  end beyond the lawn. Relatives face her, and eyes stay on faces.
- Two afternoons that earlier versions saved still ride to the same goals, endings and lengths.
  That's what stops a later version from changing a saved ride. It covers only those 29 rides, of
  which some were too fast for Aunt Rosa or Uncle Ben and now wouldn't be, and some 30 more under
  today's limits, whose lengths are checked to a tenth of a meter.
- Whatever two tabs do, with full storage and spoiled saves, nothing stored is lost unasked. After
  each ride, a tab with no notice has just what a reload would show.
- Whatever three tabs do, an afternoon leaves a tab's Album only after a yes or a reload. One that
  was removed comes back only with a ride that the player wasn't asked about.
- Whatever an older tab rides meanwhile, each ride keeps its edition. The tests stand in for that
  tab with a few lines that save as it does.
- There's a notice after just the rides that aren't stored, and it covers nothing. The page tells of
  a save that it couldn't read, and of no other.
- The Album has the right order, counts and marks, hides the end of a ride that's being shown, and
  goes on with or removes the right afternoon.
- After every event of every page test, the page's afternoon has the pushes that are saved, and it
  shows no other rides and reports no stale goal. The family gathers just when the page says that
  she can ride.
- What's said of a miss is true of her track, and numbers keep their units.
- The camera follows her smoothly. No panel hides the goal while the player is aiming, or covers
  anyone on the first screen. None covers her after a ride, for 60 rides in each park on twelve
  screens from 320 by 568 to 1280 by 800.
- The controls show whole on 42 sideways screens from 568 by 320, by touch and with a mouse, and no
  panel covers her there either. The gauge's labels are apart at both limits.
- The panels' words and marks stand out in high-contrast themes, as Chromium emulates them.
- The controls are locked during a ride, and a held key doesn't dismiss its report. A slider gets
  the focus back afterward, and doesn't take it from anything else.
- The second half of a double press out of a dialog changes nothing, by finger or by mouse.
- The page shows the right counts, streak, words, Diary, tracks, aiming dots and gauges, including
  for the four rides under Playing. It keeps them through a reload, and shares them between tabs.

A push's range is checked at run time, as it's chosen or read from a save. The sound's switch is
tested, but nobody has listened to its notes.

The page's speed has only been timed by hand. Every track is repainted in each frame, so with 500
rides a frame takes half as long again on a browser with no GPU. Riding a save again adds up to
about 2 ms a ride to opening the page, or a second for 500 of the longest. That's only for the
present afternoon, and going on with another takes as long. Fifty others of 40 long rides added
under 0.05 s to opening the page. Their Album opened at once, never held the page for 0.1 s, and
took 3.6 s to count its first 25 rows.

## The code

The code is in site/src, and the styles are in site/style.css, which lists the screens that it fits.

- rules/ has the bicycle, the parks, the afternoon, its saves and the Album, with their claims.
- scene/ works out what to draw, paint/ puts it on the canvas, and views/ has the markup.
- game.stet has the page's state. shelf.stet has what a tab knows of the stored afternoons, and
  local_storage.stet reads and writes them.

A module's tests are beside it, and app.tests plays the game as a whole. The page tests that span
several modules are named for their subjects, which are catching, saving, spoiled_saves,
earlier_versions, layout and in_view. They share the pushes in rules/samples.tests, and the helpers
in steps.tests and measures.tests.

Some things are written twice on purpose. The spec functions, the limits that claims spell out and
the tests' stand-in for an older tab all check other code, so they must never be merged with it.

Each afternoon is stored under `afternoon/PARK/BEGUN`, but for a first visit's, which is under
`afternoon`. `afternoon.present` names the present one, and a text that's set aside has `.unread`
added to its key. Stet's own ways of saving didn't fit. A slot would have put every afternoon in one
text, for one bad byte to spoil. `storage.records` loads after the page has opened, and lets the
later of two tabs' saves win.

An afternoon's *starts*, which are its pushes and their editions, are stored again with `starts/`
before its key. An older tab drops the editions when it saves, and never touches that key.

A key that has gone means that its afternoon was removed. So once the player has been told of a
spoiled text, the words "set aside" take its place, until some tab saves a good copy there.

The page uses Stet's look, icons, dialog, shortcuts and data table. It leaves out extra/zoomable,
since the camera frames the park by itself and a drag is for aiming. It leaves out toasts, since a
ride's report has to stay until the player has chosen the next push, and a notice about saving has
to stay while it's true, without covering a control.
