# Meet Me on the Landing

A small puzzle about a steep village. Bruno the baker takes three steps to the widow Odile's two.
They pass on the stairs every day, and have never met. You add flights, landings, doors and benches
until their rounds bring them to a landing together. Each time that everyone has met, someone new
moves in, and the game ends when all seven are acquainted. Following every hint takes 38 days
if no tick is lost, and other timings can be quicker or slower.

It's written in Stet, whose pages are experimental. It has only been tried in Chromium.

    stet run --watch                  # serves the page, and needs Node 22.15 or later
    stet prove --thorough
    stet test --thorough --scripts    # needs Chromium too

## Playing

- Pick a tool, and click a **+** on the hill. Pointing at one, or tabbing to it, first shows what it
  would do to the routes and the calendar. A tap builds at once, so on a phone try it and Undo.
- The hill can be zoomed. Chalking a plan shows all of it again, and a **+** or **×** that you tab to
  comes into the frame. A double click or tap on one does its job once, and doesn't zoom.
- The **calendar** has a two-day strip for each pair, with a diamond for each meeting. Open a row to
  see that pair's routes and near misses, or why they'll never meet.
- An open row offers **Ask the mason about these two**, which stops the clock and puts down any tool.
  His plan is listed in the row, chalked on the hill, and previewed by the calendar and the routes.
  **Build it** does all of it, and one Undo takes it back. **No thanks** drops it. So does running the
  clock, skipping, picking up a tool, Undo, closing the row or opening another, a newcomer, starting
  again, reloading or playing in another tab.
- **Keep it for later** clears the chalk, and marks the pair's row "Plan kept". A pair has one kept
  plan at most, and keeping another replaces it. The open row then offers **Show the kept plan**, which
  stops the clock and puts down any tool, as asking does. **Build it** uses that plan up, even if you
  then Undo, and **No thanks** throws it away. Whatever else clears the chalk leaves it kept, and so
  does building or refusing a fresh plan. Kept plans are saved, and starting again clears them.
- His answer may scroll other buttons under your finger. So for a second and a half after you click or
  tap **Ask the mason about these two** or **Show the kept plan**, another click or tap on that spot
  (within 32 pixels) won't build, refuse or keep a plan, or skip. A press elsewhere works at once, and
  so does the keyboard.
- The ending says how many plans he showed before the win, built or not. The count is saved, and Undo
  doesn't lower it. New games and older saves begin at none. Showing a kept plan doesn't count, and nor
  does asking again while a fresh plan is showing. Asking while a kept one is showing does.
- Each written hint assumes the earlier ones, and from chapter 2 it says so.
- Greetings show one at a time, earliest first, with buttons for the next and to close them. Asking
  the mason or showing a kept plan closes them too. Unread ones go 40 ticks after the last
  introduction, or with a tool, a newcomer or another skip.
- Point at someone under **Daily rounds**, or tab to them, to see their route by itself.
- **Play** runs the clock, and **Skip** runs it up to a meeting. It waits while you hold a tool,
  and stops when a dialog opens.
- Two meetings hang flower baskets between two homes, and five hang a washing line. Whatever is built,
  at least half of each pair's washing shows, and it hides no name, count of steps or basket.
- Stones are limited, but **Take down** returns all of them. **Undo** takes back up to 50 jobs,
  until the clock moves, a newcomer arrives, the page is reloaded or another tab is played in.
- The game is saved in the browser after each move of yours, at each meeting, and every 20 ticks. So
  a reload or a crash can cost 19 ticks of walking, but no meeting. A second tab follows the one you
  play in. If it has missed a save, it catches up at your next move there, and drops that move.

## The rules

1. Everyone moves on one clock of whole ticks, with 240 to a day. A step takes 1 to 5 ticks,
   depending on who is climbing. A landing takes 3, or 12 with a bench, and a call indoors takes 6.
2. A predicted meeting happens on exactly that tick, if nothing is rebuilt.
3. Residents take the route with the fewest steps, between any doors of the two buildings. They
   don't cut through other buildings, and benches don't sway them. If two routes tie, they leave by
   the front door before a side door, and then take the way that the search meets first as it goes
   through the hill's fixed list of flights. That depends only on which flights and doors stand, and
   never on the order of building. The old stairs aren't favored: join Cypress to Bell through
   Spyglass, and Odile goes that way, though it's 14 steps either way.
4. Passing on a flight never counts as meeting, and nor does being indoors together. One stay
   together on a landing is one meeting.
5. After rebuilding, people finish the flight that they're on and take the fewest steps from there.
   Anyone who has no way on, or whose round is cut anywhere, starts again from home at once, and
   stays in until the whole round is possible. Being sent home costs no time.
6. The old stairs can't be taken down. A landing of yours takes down whatever stands on it.

## The mason's rules

A plan is a list of ordinary jobs, done as one rebuilding. Only the finished village decides the
stones and who is sent home. A plan is *sound* if there are the stones for it, everyone who has a
round keeps one, and every pair of strangers who have a date keep one, though it may move.

1. Of all sound plans of one or two jobs, he gives the one that brings the pair together soonest,
   provided that beats their present date. Any date beats Never. Ties go to fewer jobs, then to more
   stones left, then by a fixed order.
2. If there's none and they have a date, he says to wait for it.
3. If there's none and they're strangers at Never, he gives a longer sound plan that gets them a date.
   It needn't be the soonest, and may take your work down. It has no idle job: leave out any one, and
   the rest can't be built, isn't sound or gives them no date. He has one in every game that play can
   reach.
4. If there's none and they're friends at Never, he says that he has no small plan for them.
5. A kept plan is only its jobs, and all else is worked out each time that it's shown. He takes the
   jobs in order. One is *done* if, when its turn comes, its piece already stands, or is already gone
   for a taking down. It's listed as "Done", with no chalk, until that work is undone.
6. The rest of a kept plan can be built just when it's sound and gives the pair a date, even if that's
   no sooner than their own. He then says so, and if it's later he names the date that it would put off.
   If it can't be built, he says what's in the way, or that all of it is done already, and it stays kept.

These must always hold:

- Build a plan that he offers, whether fresh, kept or partly done, and rebuild nothing more, and the
  pair next meets on the tick and landing that he named.
- Every plan that can be built is sound for the game as it is then.
- Asking changes nothing in the village, the time or anyone's friendships.
- Keeping a plan, or showing a kept one, changes none of those, nor the count of plans.
- A kept plan's jobs are the ones that he gave for that pair, and he builds only those that aren't done.

## What's proved

All but the last of these proofs are about the rules, and not the page that uses them. They don't rule
out a crash or a hang.

- **Forecasts.** If nothing is rebuilt, a pair next meets on the predicted tick, and "Never" means
  never. The clock counts each meeting once, for every pair of residents. Neither the clock nor a
  newcomer changes anyone's timetable.
- **Meetings.** Two people meet just when both are on the same landing and one has just arrived. The
  calendar finds that landing, every meeting in the next two days, and the next introduction.
- **Walking.** Everyone does their errands in order, and spends as long in each place as rule 1 says.
  Nobody jumps, or is on a flight or a landing that isn't there. Only someone whose round is impossible
  stays at home.
- **Routes.** Between two buildings, everyone takes the fewest steps that the stairs and doors allow.
  After a rebuilding, that holds from their next landing on. Even in a tie, the route depends only on
  which flights and doors stand.
- **Building.** A piece can be added just when its place is free and its landings stand. Taking one
  down removes it and what stood on it, and nothing else. Such a job is refused just when stones are
  short, and then nothing changes, so none are ever owed. Building takes no time, changes no
  friendship, and moves only those whom rule 5 sends home.
- **The story.** One newcomer can be welcomed just when everyone here has met and a home is left. The
  game is won just when all 21 pairs have met. The ending's time is that of the last first meeting.
- **The mason.** Every fresh plan is checked before he gives it. It can be built, is sound, and beats
  any date that the pair had. Build it and nothing more, and they next meet on the tick and the landing
  that he named. He never tells a pair at Never to wait, or tells strangers that he has no small plan.
  Of the sound small plans that he finds to beat their date, he gives the soonest. He cuts a longer plan
  down until no cut that he tries works.
- **Kept plans.** He lists just the jobs that he's handed, and marks one done just when his rule 5 says
  so. He finds it all done just when no job is left. Otherwise he offers the rest, and nothing else,
  just when they're sound and give the pair a date, and that date and landing hold as a fresh plan's
  do. If he refuses, his reason is true, though which job he says can't be done is only tested.
- **Building a plan.** It's refused just when a job can't be done or it isn't sound. It takes no time
  and changes no friendship, and only the finished village sends anyone home.
- **Restoring.** A game that's restored from its save has the same tick, village and friendships, and
  everyone is in the same place on every tick to come. No save, however it's edited, gives a game with
  an introduction in the future, or with more meetings of a pair than ticks.
- **Second presses.** No button builds, refuses or keeps a plan unless its press has passed the check
  for a stray second one. What that check lets through, and that the skips use it, are only tested.

All that's said here of plans takes one step on trust: working through a plan's list of jobs. That it
does just those jobs, in order, and stops only at one that no tool could do, is only tested.

## What's only tested

- The session, which joins those rules to the page: which job a click does, which game a plan is checked
  against, when the clock runs, when a game is saved, its trip through JSON and the browser's storage,
  and following another tab.
- That Undo never takes back a tick, a newcomer or a meeting, that a plan on offer is never stale,
  and that a kept plan on show is the open pair's. Those are `tested claim`s, which the page tests
  check after every event. The built page doesn't check them.
- Which jobs are kept for which pair, when they're used up or thrown away, that they're saved, and that
  keeping or showing them leaves the game and the count alone.
- That the mason finds every plan of one or two jobs that beats the pair's date, and how he settles
  ties. A slow model tries every job or two with the player's tools, on generated games.
- That the cuts he tries in a longer plan leave out each job in turn, so that it has no idle job.
- That he always has a longer plan. He cuts it down from a blueprint, which is checked on every call.
  There's one for each number of residents, and a test tries each pair in it at every stagger of their
  rounds, and finds that they meet.
- That asking leaves the game alone, the count of plans, the names of those who'd be sent home, his
  warning that a kept plan is no sooner, and the order of greetings.
- Which route wins a tie, and which reason is given for "Never".
- The tables of flights, old stairs, doors, paces, errands and stones, which the proofs take as given,
  and that the hints win the game.
- That a save gives a new game if it names a site that's off the map, if its figures don't add up, or
  if its tick or count of plans is past 2⁵⁰. In any other, a piece that can't stand is left out, and so
  is a kept plan with a piece that the hill has no place for. A walker with no way on goes home, and
  the rest is believed.
- That a crash of the browser keeps the save. The page test only imitates one.
- All that the page shows. Page tests read back the calendar's dates and marks, the lengths of
  rounds, the routes, the walkers' positions, the stones, the baskets, the washing and the chalk.
- What a zoomed hill has in its frame.
- That washing can be seen. test/washing.mjs counts its pixels in Chromium, for all 21 pairs with every
  piece built. It leaves out passing people and drawn routes.

## The code

| In site/src | What it has |
|-|-|
| rules/ | The hill, routes, timetables, forecasts and the game, with no vars or views |
| rules/walking.stet, rules/promises.stet | The rules that timetables obey, and what follows from them. Their lemmas are in rules/proofs/ |
| rules/plans.stet, rules/mason.stet, rules/blueprint.stet | What makes a plan sound, the search for one, and the village that the search falls back on |
| rules/kept.stet | What a kept plan comes to in the game as it is now, or what's in its way |
| session.stet | The page's state, and all that changes it |
| presses.stet | Which clicks and taps only repeat the one before |
| picture/ | The SVG village, and the frame that it's zoomed in |
| panels/ | The calendar, the tools, the clock, the story, the greetings and the mason's answer |
| chapters.stet, words.stet | The story's text, and the sentences that describe the game |

The page uses Stet's look, icons, dialog, toasts, shortcuts, extra/undo and extra/zoomable. It leaves
out extra/data_table, since the calendar's rows are buttons that unfold into drawn strips, with no
columns to sort or filter. It leaves out tooltips too, since the line under the tools says what a
job would do, and doesn't cover the hill.
