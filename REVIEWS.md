# Reviews

## 2027-01-09, of 1b7e33a

**No bug found.**

### What was tried
All of it was on the built page, in Chromium.
- 1,063 games, each made by changing one cook's turn in the game before and playing on from there.
  A separate model of README.md's rules, sharing only the tables, agreed with every kitchen's
  choices, the question before a change, the save, the four cards and a sample of their traces, the
  ties, the fresh card and its rows, and the tallies. All 4,252 complaints agreed with the tasting
  notes on the same page. I read one of each kind of sentence that the kitchens' questions and the
  reunion's talk and traces gave.
- A double click on "Hand it down", with and without a question to follow, at several window sizes.
  Enter twice, Escape, Cancel, starting over, leaving and coming back, and restarting the browser.
- Two tabs: a change under a half-made turn, starting over while the other tab's question is up,
  and both baking the same cook.
- Saves that were empty, cut short, reversed, repeated 300 times, without Sigga, or with a way under
  the wrong part. Storage that was full, and storage that was refused.
- Widths from 320 to 1300px, where nothing overflowed, and dark mode on a phone.

### For the owner to decide
An owner could fairly want each of these as it is, but each could cost or puzzle a player.
1. **A browser crash loses the latest finished turns, and nothing says so.** I finished six turns,
   four seconds apart, and killed Chromium three seconds later. It reopened with two, in Einar's
   kitchen. Closing it normally kept all six. `stet doc PAGES.saving` warns that such storage
   can lose a minute of saves. README.md says only that finished turns are saved.
2. **A finished turn can be replaced without a question.** Open Mateo's kitchen in two tabs, and
   pack a different loaf in each. The second replaces the first, and neither tab says so. README.md
   allows this.
3. **A half-made turn can be cleared without a word.** Make Carol's choices, and in another tab
   change what Helga writes. Carol's choices are wiped. The notice that "Another tab changed what
   Carol inherits" only comes once "Hand it down" has been pressed.
4. **A save that's readable but breaks the rules loses turns without a word.** A finished game with
   Sigga's turn removed opens at the beginning, with no notice, though an unreadable save gets one.
   Today that takes a hand edit. A later change to a cook's trouble could do it to real saves.
5. **"Have three cousins inherit the same workaround" isn't marked done when three did,** unless all
   three also bake it. Have Helga write the reason, Einar and Kristin each write a low oven as the
   change, Joanne and Hana write the reason, and Sigga write the reason too. Wren, Theo and Hana say
   "We say a low oven", and the fresh card shows it coming down to all three, but Hana has no oven,
   so the goal stays open. README.md says that goals go by the loaves. The goal's words don't.
6. **Two cooks can each have "first" written a line.** In that same game, the fresh card says "Einar
   first wrote this in Hull, in 1949." and then "Kristin first wrote this in Seattle, in 1998."
   Naming both is README.md's reading, but the second "first" reads as a mistake.
