# Reviews

## 2027-01-08, of 7a91608

**No bug found.** All of this was tried on the built page, in Chromium.

- About 3,000 random moves from the start of every chapter: jobs, Undo, Play, skips, newcomers, reloads,
  new tabs, 782 askings and 333 showings of a kept plan. After each, every row, the stones, the count of
  plans and the save matched a separate model of README.md's rules. It also tried every plan of one or
  two jobs against the mason's, and found no idle job in his 233 longer plans.
- Villages chosen to be slow, with seven residents. He answered within 0.8 s (1.8 s on a busy machine),
  a skip of 135 days took 0.1 s, and Brisk kept its speed.
- Killing the browser, with and without a move before the save came back; full storage, which warns;
  two windows pressed at once; Back after play in another tab; a tab still on the build before kept
  plans; and saves that were cut short, or edited to odd places and to ticks 2³² − 5 and 2⁵⁰.
- Six screens from 360 to 1,440 wide, where no + or × was covered; double clicks and taps on the
  mason's buttons; and shortcuts behind dialogs.

### For the owner to decide

Each was seen, and none breaks a rule as it's written. "By the hints" is as in TICKET.md.

1. **A kept plan can put a meeting off by weeks, under a mild warning.** By the hints, as chapter 6
   opens, keep the plan for Pia and Emil. Build a door from the café to Lizard, which gives them day 37.
   The kept plan now gives day 64, and offers "Build it". Both dates show, but the warning only says
   "They'd now meet at least as soon without it."
2. **Doing one of a kept plan's jobs by hand blocks the rest.** By the hints, as chapter 5 opens, keep
   the plan for Ines and Pia, and build its first flight, from Penny to Salt, as that chapter's hint says
   to. He now says that this job "can't be done", and not that it's done already. Asking afresh gives the
   plan's other job and its first date, tick 6,519, and counts as a second plan.
3. **A second press can land on "No thanks" or "Build it".** Near the bottom of the screen, showing a
   plan scrolls those buttons to where the last press was. A true double click is ignored. But at 390 by
   750, two taps 0.7 s apart on the right of "Show the kept plan" threw that plan away, which has no
   Undo. Two slow taps on the left of "Ask the mason about these two" built his plan.
4. **A save that can't be read gives a new game, without a word.** Cutting its end off does that, and
   so does editing one bench, built or in a kept plan, to site 99. README.md reads as if only that bench
   or plan would be left out. No play led to such a save, and the old text stays in storage.
5. **The keyboard's focus is lost when a row moves.** Press Enter on "Skip to their meeting" for two
   strangers. Their row moves to "Acquainted", and the next Tab goes to the top of that list.
