# Reviews

## 2027-01-08, of 986b95d

I tried the built page in Chromium: the ticket's seven cases, a save from the previous version, held
keys, drags, dialogs, changing afternoons during a ride, removing a best afternoon, the Back button,
two tabs, full and blocked storage, saves cut short, 26 afternoons, 2,000 rides and phone screens.

I also rode all 564,949 pushes that the controls offer in each park, through a native build of the
rules, taking the twelve goals in turn. No catch was too far or too fast, no ride lasted 42 seconds
or ended within 4 m of a tree, and each that ended off the lawn had a tuft planted within 3.2 m.

### Bugs

**1. An open tab's good copy of a spoiled afternoon is lost if a second tab rides first.** It's
rare, since something else has to spoil the save.

- Input: in tab A, begin in the Valley and ride (−12, 17, 0), (23, 17, 0), (−8, 13, 0) and
  (22, 19, 0). From outside that tab, cut the afternoon's saved text to 100 characters. A's Album
  still has the four catches. Open tab B, which says that it has started a new afternoon, and ride
  the opening push there. Ride (0, 6, 0) in A, and reload it.
- Right answer: the Album has the Valley's four catches. README.md says that a tab that's open when
  a save is spoiled "keeps its own copy, says nothing, and saves that copy at the next ride". It
  does so when there's no tab B.
- What it did: at B's ride, A turned to the Green with no notice. After A's ride and the reload, the
  Album has only the Green. All that's left of the Valley is the 100 characters that were set aside.

**2. From above, on a smaller screen, the longest rides still end on bare, flat color.** It's only
how the park looks.

- Input: in a window of 1024 by 600, or 390 by 700, ride (0, 20, 0) first in the Valley, and look
  **From above**. That's the opening view for a player who has asked for reduced motion.
- Right answer: "tufts of long grass all round her" (the ticket's case 7). README.md says that tufts
  "show as far as she can ride", and neither makes an exception for a view.
- What it did: at 1024 by 600 there's no tuft near her while the gauge says "Long grass", though
  there are some at the bottom of the picture. At 390 by 700 there's none at all, here or on the
  Hillside. They do show from behind, and from above at 1280 by 800.

### For the owner to decide

README.md names these gaps under Limits. Each can hurt a player, and I saw each happen.

- **A tab of the previous version rewrites saved rides, with no warning.** Leave db4dd8a open in one
  tab, and ride the ticket's case 4 in a new one: 11 caught, 1 cushioned, learned in 12, and Best.
  Then ride (0, 6, 0) in the old tab. Both tabs, and a reload, now have 8 caught, 1 cushioned and 4
  toppled, riding to Uncle Ben, and no Best. It breaks "a saved ride never changes", and needs only
  a tab left open over the release, so it's the one to decide before releasing.
- **Tabs that have parted lose the longer afternoon.** With the storage full, A makes two catches.
  With room again, B has one fall, and A makes a third catch. A says that it couldn't save, but
  offers no way to keep its rides, and a reload leaves only the fall.
- **Of two rides let go in the same millisecond, one is lost, with no notice.** Ten such pairs in
  two tabs left ten rides. It took a script, and a player is unlikely to manage it.

### What's called proved

In a scratch copy, I made these five slips together, and `stet prove` still proved all 68 claims.
None is in the program. README.md now calls these parts only tested.

- Naming the present afternoon writes over that afternoon's save.
- Setting a text aside reports success without making a copy.
- A readable afternoon is set aside and written over.
- Hearing from another tab saves the present afternoon.
- Every ride's length is doubled.
