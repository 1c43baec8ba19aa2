# Reviews

## 2027-01-08, of 7a91608

**No bug found.** All of this was tried on the built page, in Chromium.

- About 3,000 random moves from the start of every chapter: jobs, Undo, Play, skips, newcomers, reloads,
  new tabs, 782 askings and 333 showings of a kept plan. After each, every row, the stones, the count of
  plans and the save matched a separate model of README.md's rules. It also tried every plan of one or
  two jobs against the mason's, and found no idle job in his 233 longer plans.
- Villages chosen to be slow, with seven residents. He answered within 0.8 s (1.8 s on a busy machine),
  a skip of 135 days took 0.1 s, and Brisk kept its speed.
- Killing the browser, with and without a move before the save came back; full storage, which warns;
  two windows pressed at once; Back after play in another tab; a tab still on the build before kept
  plans; and saves that were cut short, or edited to odd places and to ticks 2³² − 5 and 2⁵⁰.
- Six screens from 360 to 1,440 wide, where no + or × was covered; double clicks and taps on the
  mason's buttons; and shortcuts behind dialogs.

### For the owner to decide

Each was seen, and none breaks a rule as it's written. "By the hints" is as in TICKET.md.

1. **A kept plan can put a meeting off by weeks, under a mild warning.** By the hints, as chapter 6
   opens, keep the plan for Pia and Emil. Build a door from the café to Lizard, which gives them day 37.
   The kept plan now gives day 64, and offers "Build it". Both dates show, but the warning only says
   "They'd now meet at least as soon without it."
2. **Doing one of a kept plan's jobs by hand blocks the rest.** By the hints, as chapter 5 opens, keep
   the plan for Ines and Pia, and build its first flight, from Penny to Salt, as that chapter's hint says
   to. He now says that this job "can't be done", and not that it's done already. Asking afresh gives the
   plan's other job and its first date, tick 6,519, and counts as a second plan.
3. **A second press can land on "No thanks" or "Build it".** Near the bottom of the screen, showing a
   plan scrolls those buttons to where the last press was. A true double click is ignored. But at 390 by
   750, two taps 0.7 s apart on the right of "Show the kept plan" threw that plan away, which has no
   Undo. Two slow taps on the left of "Ask the mason about these two" built his plan.
4. **A save that can't be read gives a new game, without a word.** Cutting its end off does that, and
   so does editing one bench, built or in a kept plan, to site 99. README.md reads as if only that bench
   or plan would be left out. No play led to such a save, and the old text stays in storage.
5. **The keyboard's focus is lost when a row moves.** Press Enter on "Skip to their meeting" for two
   strangers. Their row moves to "Acquainted", and the next Tab goes to the top of that list.

## 2027-01-08, of a31a57e

**One small bug, in the picture.** The code is the same as in the review above, so this one looked
elsewhere. All was tried on the built page, in Chromium, except the 440 timings, which ran on the rules
in a scratch test. "By the hints" is as in TICKET.md.

- How much of each pair's baskets and washing can be seen, by counting pixels with and without them.
- The hints at 440 timings: the first bench built on each tick of day 1, and a wait of up to 199 ticks
  as each later chapter opens. They won every time.
- Zooming, and a drag, a swipe or a pinch that begins on a +. None of those built anything. A double
  click, a double tap and a held Enter each built just once.
- Storage that's blocked, which warns and plays on; no IndexedDB; site data cleared during play; and a
  tab frozen while another played on. Saves made by b48751a, by the build before ffa4e14 and by 9b0d5e5
  came back with the same dates and meetings, and were played to the win.
- Screens 320 wide, phones on their side, dark mode and forced colors.
- Four minutes of Brisk with seven residents, with no error and under 6 MB of heap. With the processor
  slowed six times, Brisk kept its speed and the mason answered in 2.6 s.

### Bug

1. **Two pairs' washing is hidden behind other people's houses.**
   - *Input:* By the hints, finish chapter 2, and don't welcome Ines. Open Bruno and Falco's row, and
     press "Skip to their meeting" until it says "They've met 5 times, and share a washing line", at
     tick 2,614.
   - *Right answer:* Washing can be seen between the bakery and the net loft, as it can for Odile and
     Falco, who have also met five times. SPEC.md has repeated meetings hang "washing lines between their
     homes", and README.md and "How to play" both say that five meetings hang one.
   - *What it did:* Their rope shows only its two baskets. The washing is behind Odile's cottage and Lace
     Landing, which can't be taken down. Odile and Lulu's is behind the bakery and Crust Landing, as the
     ending by the hints shows, where they've met 12 times. In that last village, at 1,440 by 900, these
     two pairs' washing shows 26 and 46 pixels, and a clear line's about 600. Bruno and Ines's (133), Lulu
     and Emil's (169) and Falco and Emil's (208) are mostly hidden too.

### For the owner to decide

1. **The mason's 38 days depend on exact timing.** README.md says "Following every hint takes 38 days",
   but the same jobs took from 12 to 48 days over the 440 timings. A new game's clock is already running,
   and a first bench built on ticks 22 to 216 gives 30 to 36. Or go by the hints, but let one tick pass as
   each of chapters 2 to 6 opens: that takes 26 days, and he "takes off his hat" to his own hints.
2. **Chapter 5's hint says that a second bench "shortens the wait", and in that chapter it often
   lengthens it.** By the hints, it makes four of Pia's five first meetings later, and ends the chapter at
   tick 7,669 and not 7,615. It lengthened the chapter in over half of the 440 timings. By the hints it
   does pay off in chapter 6, since the game takes 46 days without it.
3. **A zoomed hill doesn't move to what matters.** Zoom in twice, pick up the bench and press Tab: the
   focus goes to many a + that's out of the frame. Ask about Ines and Pia as chapter 5 opens, and none of
   the chalk is in view. A double click or tap on a + also zooms in, so this can happen unasked.
4. **At 320 wide, the calendar cuts off the last digits of some ticks,** until it's scrolled sideways.
   By the hints, five rows do that as chapter 6 opens. None did at 360.
5. **With forced colors, as in Windows' high contrast, an open row's near misses are blank.** The bars
   for each stay on a landing vanish. The diamonds and the dates still show.
