# Reviews

## 2027-01-09, of 1b7e33a

**No bug found.**

### What was tried
All of it was on the built page, in Chromium.
- 1,063 games, each made by changing one cook's turn in the game before and playing on from there.
  A separate model of README.md's rules, sharing only the tables, agreed with every kitchen's
  choices, the question before a change, the save, the four cards and a sample of their traces, the
  ties, the fresh card and its rows, and the tallies. All 4,252 complaints agreed with the tasting
  notes on the same page. I read one of each kind of sentence that the kitchens' questions and the
  reunion's talk and traces gave.
- A double click on "Hand it down", with and without a question to follow, at several window sizes.
  Enter twice, Escape, Cancel, starting over, leaving and coming back, and restarting the browser.
- Two tabs: a change under a half-made turn, starting over while the other tab's question is up,
  and both baking the same cook.
- Saves that were empty, cut short, reversed, repeated 300 times, without Sigga, or with a way under
  the wrong part. Storage that was full, and storage that was refused.
- Widths from 320 to 1300px, where nothing overflowed, and dark mode on a phone.

### For the owner to decide
An owner could fairly want each of these as it is, but each could cost or puzzle a player.
1. **A browser crash loses the latest finished turns, and nothing says so.** I finished six turns,
   four seconds apart, and killed Chromium three seconds later. It reopened with two, in Einar's
   kitchen. Closing it normally kept all six. `stet doc PAGES.saving` warns that such storage
   can lose a minute of saves. README.md says only that finished turns are saved.
2. **A finished turn can be replaced without a question.** Open Mateo's kitchen in two tabs, and
   pack a different loaf in each. The second replaces the first, and neither tab says so. README.md
   allows this.
3. **A half-made turn can be cleared without a word.** Make Carol's choices, and in another tab
   change what Helga writes. Carol's choices are wiped. The notice that "Another tab changed what
   Carol inherits" only comes once "Hand it down" has been pressed.
4. **A save that's readable but breaks the rules loses turns without a word.** A finished game with
   Sigga's turn removed opens at the beginning, with no notice, though an unreadable save gets one.
   Today that takes a hand edit. A later change to a cook's trouble could do it to real saves.
5. **"Have three cousins inherit the same workaround" isn't marked done when three did,** unless all
   three also bake it. Have Helga write the reason, Einar and Kristin each write a low oven as the
   change, Joanne and Hana write the reason, and Sigga write the reason too. Wren, Theo and Hana say
   "We say a low oven", and the fresh card shows it coming down to all three, but Hana has no oven,
   so the goal stays open. README.md says that goals go by the loaves. The goal's words don't.
6. **Two cooks can each have "first" written a line.** In that same game, the fresh card says "Einar
   first wrote this in Hull, in 1949." and then "Kristin first wrote this in Seattle, in 1998."
   Naming both is README.md's reading, but the second "first" reads as a mistake.

## 2027-01-09, of 5a4dbeb

**One bug found.** It's rare, but it loses most of a game.

### The bug: a tab can stop saving for good, though there's room again
**Input.** Start from an empty browser, and play TICKET.md's first game.
1. In tab A, finish Sigga's turn. Fill the site's localStorage with other keys, as another page on
   the same origin could.
2. Finish Helga's turn. The page says "Your changes couldn't be saved on this device." Dismiss that,
   and remove the other keys.
3. Open tab B, which begins in Helga's kitchen. Finish her turn, with the same choices or with
   others, and close B.
4. In A, play the other ten turns, through to the reunion. Reload.

**The right answer** is the reunion. README.md says that finished turns are saved, and all ten were
finished with room to spare. Failing that, the page should have said that they weren't being saved.

**What it did.** A showed no notice for any of the ten turns, and saved none of them. The reload
opened in Einar's kitchen, with only Sigga's and Helga's turns, and no other key held the rest.

Without step 3, or if B is only opened, all twelve turns are kept. It also happens when B bakes a
cook on the other branch, and A's tree then never shows B's turns. If the notice isn't dismissed it
stays up, but A still doesn't save.

### What else was tried
All of it was on the released page, in Chromium, and none of it showed a bug.
- A whole game by keyboard alone, and another by touch on a phone held sideways. Going about the
  tree on an upright phone, where each screen began at its top.
- Double presses on a kitchen's options, with and without reduced motion. The second press never
  chose anything else. At ten window sizes, "Forget them" only came up under "Start over" at 320 by
  200, and a double press there didn't accept it.
- Coming Back to a cached page after another tab had played on or started over, waking a frozen tab,
  clearing the site's data under an open game, and a save with fields that the page doesn't know.
- 2,885 random presses, reloads and Backs across three tabs. Nothing panicked, and each tab's tree
  always showed the cooks who were saved.
- The 635 loaves drawn at 150 reunions, which all fit their frames. I looked at 20 of them beside
  their words, including raw and burnt ones and a tall one from each vessel.
- A processor slowed six times, where five presses each took under half a second. Going in and out
  of the reunion 120 times, which left no nodes or listeners behind.
- Large default text, high-contrast colors, and the reunion's print layout.

### For the owner to decide
These are in addition to the six above.
1. **The notice of a failed save only comes once.** In a single tab, dismiss it while storage is
   still full, and finish another turn. That isn't saved either, and nothing says so.
2. **On a phone, pressing a card's first line can seem to do nothing but mark it.** At 390 by 740,
   with that line in the middle of the screen, the trace is below the bottom edge, and the page
   doesn't move. That's so for both the cousins' cards and the fresh card.
3. **Large default text pushes a kitchen's choices off the side.** With the browser's font at 24px
   in a window 800px wide, Einar's kitchen scrolls sideways by 128px.
4. **In high-contrast colors, the tallies' eight marks all look empty.** The count is still given
   in words, but not which steps were kept.
