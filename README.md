# Meet Me on the Landing

This is a small puzzle that you play in a browser. In a steep village, Bruno the baker takes three
steps to the widow Odile's two. They pass on the stairs every day and have never met, because people
only meet on landings. You add flights, landings, doors and benches until their rounds bring them to
a landing together. Each time that everyone has met, someone new moves in. You win when all seven are
acquainted, and the aim is to do that in as few days as you can.

## Running it

The game is written in Stet, whose pages are experimental, and it has only been tried in Chromium.
You need `stet`, and Node 22.15 or later. Run this from the project's top, and open the address that
it prints:

    stet run --watch

## A first introduction

1. Open the page. In a new game the clock is already running, and the calendar's row for Bruno &
   Odile says "Never". If you've played before, press **Start again** and **Clear the hillside**.
2. Press **Bench**, under the hill. The clock stops, and a **+** marks each place for a bench.
3. Click the **+** just above Fig Tree Landing, in the middle of the hill. That takes two of your four
   stones, and the row now has a date. It's "Day 1, tick 22" if you stopped the clock before that tick,
   which gives you four seconds. Otherwise it's a later one, and the rest goes just the same.
4. Press **Skip to the next introduction**. The clock runs to that very tick, and a caption says
   "Bruno meets Odile".
5. Press **Welcome Falco**. He brings six more stones, and chapter 2 begins.

## How to play

- **Build.** Pick a tool, and click a **+** on the hill. Pointing at one, or tabbing to it, first shows
  what it would do to the routes and the calendar. A tap builds at once, so on a phone you can try a job
  and then press **Undo**. Stones are limited, but **Take down** returns all that a piece cost.
- **Read the calendar.** It has a two-day strip for each pair, with a diamond for each meeting. Open a
  row to see that pair's routes and near misses, or why they'll never meet. To see one person's route by
  itself, point at them under **Daily rounds**, or tab to them.
- **Let time pass.** **Play** runs the clock, **Brisk** hurries it, and **Skip** runs it up to a meeting.
  Two meetings hang flower baskets between a pair's homes, and five hang a washing line.
- **Take a hint.** Each chapter has a written one. It assumes the earlier ones, and from chapter 2 it
  says so. Following every hint takes 38 days if no tick is lost, and the ending compares your time
  with that.
- **Ask the mason.** An open row offers **Ask the mason about these two**. His plan is listed in the
  row, chalked on the hill, and previewed by the calendar and the routes. **Build it** does all of it,
  **No thanks** drops it, and **Keep it for later** marks the row "Plan kept". That row then offers
  **Show the kept plan**. The ending says how many plans he showed you.

The game saves itself in your browser. The page's own **How to play** lists the keyboard shortcuts.

## The rules

### The village

1. Everyone moves on one clock of whole ticks, with 240 to a day. A step takes 1 to 5 ticks,
   depending on who is climbing. A landing takes 3, or 12 with a bench, and a call indoors takes 6.
2. A predicted meeting happens on exactly that tick, if nothing is rebuilt.
3. Residents take the route with the fewest steps, between any doors of the two buildings. They
   don't cut through other buildings, and benches don't sway them. If two routes tie, they leave by
   the front door before a side door, and then take the way that the search meets first as it goes
   through the hill's fixed list of flights. That depends only on which flights and doors stand, and
   never on the order of building. The old stairs aren't favored: join Cypress to Bell through
   Spyglass, and Odile goes that way, though it's 14 steps either way.
4. Passing on a flight never counts as meeting, and nor does being indoors together. One stay
   together on a landing is one meeting.
5. After rebuilding, people finish the flight that they're on and take the fewest steps from there.
   Anyone who has no way on, or whose round is cut anywhere, starts again from home at once, and
   stays in until the whole round is possible. Being sent home costs no time.
6. The old stairs can't be taken down. A landing of yours takes down whatever stands on it.

### The mason

A plan is a list of ordinary jobs, done as one rebuilding. Only the finished village decides the
stones and who is sent home. A plan is *sound* if there are the stones for it, everyone who has a
round keeps one, and every pair of strangers who have a date keep one, though it may move.

7. Of all sound plans of one or two jobs, he gives the one that brings the pair together soonest,
   provided that beats their present date. Any date beats Never. Ties go to fewer jobs, then to more
   stones left, then by a fixed order.
8. If there's none and they have a date, he says to wait for it. If they're friends at Never, he says
   that he has no small plan for them.
9. If there's none and they're strangers at Never, he gives a longer sound plan that gets them a date.
   It needn't be the soonest, and may take your work down. It has no idle job: leave out any one, and
   the rest can't be built, isn't sound or gives them no date. He has one in every game that play can
   reach.
10. A kept plan is only its jobs, and all else is worked out each time that it's shown. He takes the
    jobs in order. One is *done* if, when its turn comes, its piece already stands, or is already gone
    for a taking down. It's listed as "Done", with no chalk, until that work is undone.
11. The rest of a kept plan can be built just when it's sound and gives the pair a date, even if that's
    no sooner than their own. He then says so, and if it's later he names the date that it would put
    off. Otherwise he says that all of it is done already, or names the first of these that's in the
    way: a job that can't be done, the stones, someone's round, two strangers' date, or that it
    wouldn't bring the pair together.

### What must always hold

- Build a plan that he offers, whether fresh, kept or partly done, and rebuild nothing more, and the
  pair next meets on the tick and landing that he named.
- Every plan that can be built is sound for the game as it is then.
- Asking, keeping a plan and showing a kept one change nothing in the village, the time or anyone's
  friendships. Keeping and showing don't change the count of plans either.
- A kept plan's jobs are the ones that he gave for that pair, and he builds only those that aren't done.

## The fine print

- **The clock** waits while you hold a tool, and stops when a dialog opens. Asking the mason or showing
  a kept plan stops it too, and puts down any tool.
- **Undo** takes back up to 50 jobs, and a whole plan counts as one. It lasts until the clock moves, a
  newcomer arrives, the page is reloaded or another tab is played in.
- **The mason's answer** and its chalk go when you build, refuse or keep the plan. They also go when you
  run the clock, skip, pick up a tool, Undo, close the row or open another, welcome a newcomer, start
  again, reload or play in another tab.
- **A kept plan** is used up by **Build it**, even if you then Undo. **No thanks** throws it away, and so
  does starting again. It outlasts whatever else drops his answer, and building or refusing a fresh plan,
  and it stays even if it won't work. A pair has one at most, and keeping another replaces it.
- **The count of plans** is of the fresh ones that he showed before the win, built or not, and Undo
  doesn't lower it. Asking again while a fresh plan is showing doesn't count, but asking while a kept
  one is showing does. New games begin at none, and so do saves from before there was a count.
- **Greetings** show one at a time, earliest first, with buttons for the next and to close them. Unread
  ones go 40 ticks after the last introduction, or with a tool, a newcomer, another skip, asking the
  mason or showing a kept plan.
- **A second press** may land on a button that the mason's answer has scrolled under your finger. So
  for a second and a half after you click or tap **Ask the mason about these two** or **Show the kept
  plan**, another click or tap within 32 pixels won't build, refuse or keep a plan, or skip. A press
  elsewhere works at once, and so does the keyboard.
- **The hill can be zoomed.** Chalking a plan shows all of it again, and a **+** or **×** that you tab
  to comes into the frame. A double click or tap on one does its job once, and doesn't zoom.
- **Washing** can always be seen. Whatever is built, at least half of each pair's shows, and it hides no
  name, count of steps or basket.
- **The game is saved,** with the kept plans and the count of plans, after each move of yours, at each
  meeting, and every 20 ticks. So a reload or a crash can cost 19 ticks of walking, but no meeting.
  A saved game opens paused.
- **A second tab** follows the one that you play in. If it has missed a save, it catches up at your next
  move there, and drops that move.
- **A damaged or edited save** gives a new game if it can't be read, as when it's cut short or names a
  site that's off the map (the sites are 0 to 79). So does one whose figures don't add up, or whose tick
  or count of plans is past 2⁵⁰. In any other, a piece that can't stand is left out, and so is a kept
  plan with a piece that the hill has no place for. A walker with no way on goes home, and the rest is
  believed.

## Known limits

- The mason's 38 days depend on exact timing, and the same hints have taken from 12 to 48. Let one tick
  pass as each of chapters 2 to 6 opens, and they take 26, so he takes off his hat to his own hints.
- Chapter 5's hint says that a second bench shortens the wait, but it often lengthens that chapter. With
  no tick lost it pays off in chapter 6, since the game takes 46 days without it.
- When a save can't be read, the page doesn't say why there's a new game.
- The keyboard's focus is lost when a row moves to "Acquainted", as after **Skip to their meeting**.
- At 320 pixels wide, the calendar cuts off the ends of some ticks until it's scrolled sideways.
- With forced colors, as in Windows' high contrast, an open row's near misses are blank.

## What's proved and what's tested

A proof covers every case, and a test only those that it tries. These commands check both, and take
some 15 minutes in all. The tests need Chromium.

    stet prove --thorough
    stet test --thorough --scripts

### What's proved

All but the last of these proofs are about the rules, and not the page that uses them. They don't rule
out a crash or a hang.

- **Forecasts** keep rule 2, and "Never" means never. The clock counts each meeting once, for every
  pair of residents. Neither the clock nor a newcomer changes anyone's timetable.
- **Meetings** keep rule 4: two people meet just when both are on the same landing and one has just
  arrived. The calendar finds that landing, every meeting in the next two days, and the next
  introduction.
- **Walking** keeps rule 1, and everyone does their errands in order. Nobody jumps, or is on a flight or
  a landing that isn't there. Only someone whose round is impossible stays at home.
- **Routes** have the fewest steps that the stairs and doors allow. After a rebuilding, that holds from
  each person's next landing on. Even in a tie, the route depends only on which flights and doors stand.
- **A piece** can be added just when its place is free and its landings stand. Taking one down removes
  it and what stood on it, and nothing else. Such a job is refused just when stones are short, and then
  nothing changes, so none are ever owed. Building takes no time, changes no friendship, and moves only
  those whom rule 5 sends home.
- **A newcomer** can be welcomed just when everyone here has met and a home is left. The game is won
  just when all 21 pairs have met. The ending's time is that of the last first meeting.
- **A fresh plan** is checked before the mason gives it. It can be built, is sound, beats any date that
  the pair had, and names the tick and the landing of their next meeting. He never tells a pair at Never
  to wait, or tells strangers that he has no small plan. Of the sound small plans that he finds to beat
  their date, he gives the soonest. He cuts a longer plan down until no cut that he tries works.
- **A kept plan** is listed with just the jobs that he's handed, and one is marked done just when rule
  10 says so. He finds it all done just when no job is left. Otherwise he offers the rest, and nothing
  else, just when rule 11 says so, and its date and landing hold as a fresh plan's do. If he refuses,
  his reason is true, though which job he says can't be done is only tested.
- **Building a plan** is refused just when a job can't be done or it isn't sound. It takes no time and
  changes no friendship, and only the finished village sends anyone home.
- **A restored game** has the same tick, village and friendships as the one that was saved, and everyone
  is in the same place on every tick to come. No save, however it's edited, gives a game with an
  introduction in the future, or with more meetings of a pair than ticks.
- **No button** builds, refuses or keeps a plan unless its press has passed the check for a stray second
  one. What that check lets through, and that the skips use it, are only tested.

All that's said here of plans takes one step on trust, which is working through a plan's list of jobs.
That it does just those jobs, in order, and stops only at one that no tool could do, is only tested.

### What's only tested

- The fine print is only tested, except as said above, and so is all that joins the rules to the page.
  That includes which job a click does, which game a plan is checked against, which jobs are kept for
  which pair, a save's trip through JSON and the browser's storage, and that asking, keeping and showing
  leave the game alone. A crash of the browser is only imitated.
- After every event, page tests check that Undo can't take back a tick, a newcomer or a meeting, that a
  plan on offer isn't stale, and that a kept plan on show is the open pair's. The built page doesn't
  check those `tested claim`s.
- A slow model tests that the mason finds every plan of one or two jobs that beats the pair's date, and
  how he settles ties. It tries every job or two with the player's tools, on generated games.
- Tests find that his longer plans have no idle job, and that he always has one. He cuts it down from a
  blueprint, which is checked on every call. There's one for each number of residents, and a test finds
  that each pair in it meets at every stagger of their rounds.
- Examples test which route wins a tie, which reason is given for "Never", which of several snags he
  names, who he says would be sent home, and his warning that a kept plan is no sooner.
- The proofs take the tables of flights, old stairs, doors, paces, errands and stones as given. Tests
  check those, and that the hints win the game.
- Nothing that the page shows is proved. Page tests read back the calendar's dates and marks, the lengths
  of rounds, the routes, the walkers' positions, the stones, the baskets, the washing, the chalk and what
  a zoomed hill has in its frame.
- test/washing.mjs counts the washing's pixels in Chromium, for all 21 pairs with every piece built. It
  leaves out passing people and drawn routes.

## The code

The page is in site/src. Its views read state/ and call the moves there, and state/ calls rules/.

| In site/src | What it has |
|-|-|
| rules/ | The hill, routes, timetables, forecasts and the game, with no vars or views |
| rules/walking.stet, rules/promises.stet | The rules that timetables obey, and what follows from them. Their lemmas are in rules/proofs/ |
| rules/plans.stet | What makes a plan sound, or what's in its way |
| rules/answers.stet, rules/notebook.stet | What the mason can say, and what he notes down |
| rules/mason.stet, rules/blueprint.stet, rules/kept.stet | His search for a plan, the village that it falls back on, and what a kept plan comes to now |
| state/moves.stet | The player's moves, with a table of what each one clears away |
| The rest of state/ | One file each for the game and its Undo, the mode, the clock's pace, the mason's advice, the greetings, the preview and the saves |
| presses.stet | Which clicks and taps only repeat the one before, and who asks |
| picture/ | The SVG village, and the frame that it's zoomed in |
| panels/ | The calendar, the tools, the clock, the story, the greetings and the mason's answer |
| chapters.stet, words.stet | The story's text, and the sentences that describe the game |

Tests sit beside the code that they try, and share helpers.tests and rules/hinted.tests. Spec functions
and slow models may look like the code that they check, but have to stay apart from it. The mason's
slow model uses rules/tools.stet, so that stays apart from his code too. If you move a house,
test/aids/find_pegging.mjs finds its washing a new place.

The page uses Stet's look, icons, dialog, toasts, shortcuts, extra/undo and extra/zoomable. It leaves
out extra/data_table, since the calendar's rows are buttons that unfold into drawn strips, with no
columns to sort or filter. It leaves out tooltips too, since the line under the tools says what a
job would do, and doesn't cover the hill.
