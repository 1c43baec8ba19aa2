// The strip calendar, which has a row for each pair.
import ../picture/people { Portrait }
import ../rules/calendar { Outlook }
import ../rules/hill
import ../rules/residents { Pair }
import ../state/advice
import ../state/moves
import ../state/preview
import ../state/session
import ../words
import ./answer { Mason }
import ./strips { Strip }
import ./wary { WaryButton }

pub view Calendar() {
  live strangers = session.current.strangers()

  <section class="calendar" class.sketching={preview.is_sketching} aria-label="Calendar">
    <h2>
      if preview.is_sketching { "If you do that…" } else { "Who meets when" }
    </h2>
    <div class="rows">
      <div class="pinned"><strips.Ruler/></div>
      <Group title="Yet to meet" pairs={@strangers}/>
      <Group title="Acquainted" pairs={session.pairs.filter(pair => not @strangers.has(pair))}/>
    </div>
  </section>
}

view Group(title: Str, pairs: List<Pair>) {
  if pairs.is_empty() { return }
  <h3>"{title} · {pairs.size}"</h3>
  <ul aria-label={title}>
    for pair in pairs key words.names(pair) { <Row pair={pair}/> }
  </ul>
}

// How the job that's being considered would move a meeting.
type Shift = unmoved | sooner | later

fn shift(from: Int?, to: Int?) -> Shift {
  if from == to { return :unmoved }
  if (to else Int.max_value()) < (from else Int.max_value()) { :sooner } else { :later }
}

view Row(pair: Pair) {
  live outlook = calendar.outlook(preview.shown, pair)
  live times_met = session.current.times_met(pair)
  live is_open = preview.open_pair == pair
  live moved = if preview.is_sketching {
    shift(session.current.forecast(pair), preview.shown.forecast(pair))
  } else {
    Shift.unmoved
  }

  <li class.open={@is_open}>
    <button class="plain pair" aria-expanded={@is_open} on.click={moves.toggle_row(pair)}>
      <span class="summary">
        <span class="faces"><Portrait who={pair.first}/><Portrait who={pair.second}/></span>
        <span class="names">{words.names(pair)}</span>
        if @times_met > 0 {
          <span class="times" title="Meetings so far">"♥ {@times_met}"</span>
        }
        <span class="when is-{@moved.name}" class.never={@outlook is not :meeting(_, _)}>
          {words.when(@outlook)}
        </span>
      </span>
      if advice.notebook.kept_plans.has(pair) { <span class="kept">"Plan kept"</span> }
      <Strip>
        <strips.Meetings
          ticks={calendar.meetings_on_strip(preview.shown, pair)}
          has_later={@outlook is :meeting(_, _)}
        />
      </Strip>
    </button>
    if @is_open { <Details pair={pair} outlook={@outlook}/> }
  </li>
}

// Shows when each of the two is on each landing that they share, so that near misses can be seen.
view Details(pair: Pair, outlook: Outlook) {
  <div class="details">
    <p class="progress">{words.progress(session.current.times_met(pair))}</p>
    <p class="explanation">{words.explanation(outlook, session.tick)}</p>
    <Mason pair={pair}/>
    for at, site in calendar.common_landings(preview.shown, pair) key site {
      <div class="lane">
        <small>
          <span>{hill.landing_name(site)}</span> if at == 0 { <Legend pair={pair}/> }
        </small>
        <Strip>
          for who in [pair.first, pair.second] {
            <strips.Stays
              who={who}
              stays={calendar.stays_on_strip(preview.shown, who, site)}
              is_lower={who == pair.second}
            />
          }
        </Strip>
      </div>
    }
    if outlook is :meeting(_, _) { <Skip pair={pair}/> }
  </div>
}

view Skip(pair: Pair) {
  // A skip drops the mason's plan, so it doesn't go to the date that the row is previewing.
  if advice.plan is not none {
    <p class="unplanned">
      "Without the plan: {words.when(calendar.outlook(session.current, pair))}"
    </p>
  }
  if advice.plan is none or session.current.forecast(pair) is not none {
    <WaryButton class="small" does={:skip_to_meeting(pair)}>"Skip to their meeting"</WaryButton>
  }
}

view Legend(pair: Pair) {
  for who in [pair.first, pair.second] { <b class="who-{who.name}">{who.called}</b> }
}
