# Reviews

## 2027-01-08, of 986b95d

I tried the built page in Chromium: the ticket's seven cases, a save from the previous version, held
keys, drags, dialogs, changing afternoons during a ride, removing a best afternoon, the Back button,
two tabs, full and blocked storage, saves cut short, 26 afternoons, 2,000 rides and phone screens.

I also rode all 564,949 pushes that the controls offer in each park, through a native build of the
rules, taking the twelve goals in turn. No catch was too far or too fast, no ride lasted 42 seconds
or ended within 4 m of a tree, and each that ended off the lawn had a tuft planted within 3.2 m.

### Bugs

**1. An open tab's good copy of a spoiled afternoon is lost if a second tab rides first.** It's
rare, since something else has to spoil the save.

- Input: in tab A, begin in the Valley and ride (−12, 17, 0), (23, 17, 0), (−8, 13, 0) and
  (22, 19, 0). From outside that tab, cut the afternoon's saved text to 100 characters. A's Album
  still has the four catches. Open tab B, which says that it has started a new afternoon, and ride
  the opening push there. Ride (0, 6, 0) in A, and reload it.
- Right answer: the Album has the Valley's four catches. README.md says that a tab that's open when
  a save is spoiled "keeps its own copy, says nothing, and saves that copy at the next ride". It
  does so when there's no tab B.
- What it did: at B's ride, A turned to the Green with no notice. After A's ride and the reload, the
  Album has only the Green. All that's left of the Valley is the 100 characters that were set aside.

**2. From above, on a smaller screen, the longest rides still end on bare, flat color.** It's only
how the park looks.

- Input: in a window of 1024 by 600, or 390 by 700, ride (0, 20, 0) first in the Valley, and look
  **From above**. That's the opening view for a player who has asked for reduced motion.
- Right answer: "tufts of long grass all round her" (the ticket's case 7). README.md says that tufts
  "show as far as she can ride", and neither makes an exception for a view.
- What it did: at 1024 by 600 there's no tuft near her while the gauge says "Long grass", though
  there are some at the bottom of the picture. At 390 by 700 there's none at all, here or on the
  Hillside. They do show from behind, and from above at 1280 by 800.

### For the owner to decide

README.md names these gaps under Limits. Each can hurt a player, and I saw each happen.

- **A tab of the previous version rewrites saved rides, with no warning.** Leave db4dd8a open in one
  tab, and ride the ticket's case 4 in a new one: 11 caught, 1 cushioned, learned in 12, and Best.
  Then ride (0, 6, 0) in the old tab. Both tabs, and a reload, now have 8 caught, 1 cushioned and 4
  toppled, riding to Uncle Ben, and no Best. It breaks "a saved ride never changes", and needs only
  a tab left open over the release, so it's the one to decide before releasing.
- **Tabs that have parted lose the longer afternoon.** With the storage full, A makes two catches.
  With room again, B has one fall, and A makes a third catch. A says that it couldn't save, but
  offers no way to keep its rides, and a reload leaves only the fall.
- **Of two rides let go in the same millisecond, one is lost, with no notice.** Ten such pairs in
  two tabs left ten rides. It took a script, and a player is unlikely to manage it.

### What's called proved

In a scratch copy, I made these five slips together, and `stet prove` still proved all 68 claims.
None is in the program. README.md now calls these parts only tested.

- Naming the present afternoon writes over that afternoon's save.
- Setting a text aside reports success without making a copy.
- A readable afternoon is set aside and written over.
- Hearing from another tab saves the present afternoon.
- Every ride's length is doubled.

## 2027-01-08, a second review, of 7062cdf

The code is the same as above, so I looked elsewhere, and didn't try those bugs again.

In Chromium I tried double presses into and out of dialogs, by mouse and by finger; a slider that's
held as she's let go; a drag to a heading of −0; aiming from above among far tracks; every sort of
the Diary; removing the last row of the Album's last page; the sound's switch; 22 window sizes,
large text, dark mode and high contrast; and a killed browser. Three tabs took 350 random turns at
riding, replaying, beginning, going on, removing and reloading. After each turn, the storage had
just the pushes that it should, and every tab that wasn't showing a ride agreed with it.

Through a native build, I rode every other push that the controls offer in each park, taking the
twelve goals in turn, and checked the 831,005 reports of a miss. None gave the wrong side, or said
"too fast" of a bicycle that wasn't.

### Bugs

**1. A double tap out of a dialog moves the slider that's under it.** It changes the next push, and
no saved ride. It depends on the screen's size: I saw it on six upright phone screens from 320 by
568 to 412 by 780, by finger at 1024 by 600, and by mouse only at 844 by 390.

- Input: on a touch screen of 390 by 700, tap the middle of each of these buttons twice, about
  0.15 s apart.
  - (a) On a first visit, open **How it works**, and scroll down to **Back to the park**.
  - (b) On the Green, ride (−12, 13, 0), (22, 14, 0) and (−7, 14, 0). Open the **Diary**, and tap
    **Back to the park**.
  - (c) Have four afternoons on the Green, of which the earliest has one ride, (−12, 13, 0). Open
    the **Album**, and scroll down to that afternoon's **Go on**.
- Right answer: what one tap does, which leaves the push alone, or in (c) brings back that
  afternoon's last push. README.md says that "a double press out of a dialog doesn't aim her", and
  it doesn't when the park or **Let go** is under the button.
- What it did:
  - (a) The lean went from 3.0° left to 6.0° right. **Let go** then toppled her after 23.2 m, where
    the opening push is caught. That fall stays in the afternoon, and counts against its being best.
  - (b) The speed went from 14 to 20 km/h, and the ride's report was dismissed.
  - (c) The heading went from 12.0° left to 40.0° right.

### For the owner to decide

- **A killed browser loses rides, with no notice.** README.md names this under Limits. I made six
  catches, six seconds apart, and killed Chromium six seconds after the last. It reopened with one.
- **On a small phone that's held sideways, Let go is off the screen.** At 640 by 360 and 568 by 320
  the player has to scroll to it. At 640 by 360, a swipe up the middle of the park didn't scroll,
  and turned the heading 16° left. At 568 by 320, scrolling to the button puts the goal's panel out
  of sight, and the child's and Grandma's heads too once she's caught.
- **In a dark high-contrast theme, the gauge is hard to read.** With forced colors,
  "wobbly", "steady" and "too fast to catch" are dark gray on black.
- **On a touch screen of 821 to 860 pixels across, From above overlaps the goal's panel.** At 834 by
  1112 it's by 35 pixels once Big sister Mia is the goal. It hid no words there.
