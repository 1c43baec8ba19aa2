// Asks the mason about the pair whose row is open, and gives his answer.
import ../presses
import ../rules/calendar
import ../rules/mason { Plan }
import ../rules/plans { Job }
import ../rules/residents { Pair }
import ../session
import ../words

pub view Mason(pair: Pair) {
  fn ask(click: PointerEvent) {
    presses.note_asking(click)
    session.ask_mason()
    Window.scroll_into_view("mason")
  }

  fn show_kept(click: PointerEvent) {
    presses.note_asking(click)
    session.show_kept_plan()
    Window.scroll_into_view("mason")
  }

  // The focus falls back to this element when a button that had it goes.
  <section id="mason" class="mason" aria-label="The mason's advice" tabindex="-1">
    <div class="row">
      <button class="small" on.click={ask(event)}>"Ask the mason about these two"</button>
      if session.kept_plans.has(pair) {
        <button class="small" on.click={show_kept(event)}>"Show the kept plan"</button>
      }
    </div>
    <div class="answer" class.given={session.answer is not none} aria-live="polite">
      match session.answer {
        some(:fresh(:plan(plan))) | some(:kept(:ready(plan))) => <Offer plan={plan} pair={pair}/>
        some(:fresh(:wait)) => {
          date = words.when(calendar.outlook(session.current, pair)).lower_ascii()
          <q>"Wait for {date}. I have no small plan that beats it."</q>
        }
        some(:fresh(:no_small_plan)) => <q>"I have no small plan for these two."</q>
        some(:kept(:snagged(jobs, snag))) => {
          <Jobs jobs={jobs} pair={pair}/>
          <p class="snag">{words.snag(snag)}</p>
          <Choices/>
        }
        none => {}
      }
    </div>
  </section>
}

view Offer(plan: Plan, pair: Pair) {
  <Jobs jobs={plan.jobs} pair={pair}/>
  <p>{words.promise(plan, session.shown.stones_left())}</p>
  <p>{words.sent_home(plans.sent_home(session.current, session.shown))}</p>
  if session.current.forecast(pair) is some(date) and date <= plan.tick {
    <p class="snag">"They'd now meet at least as soon without it."</p>
  }
  <Choices/>
}

view Jobs(jobs: List<Job>, pair: Pair) {
  <h4>
    "His plan for {words.names(pair)}"
    if session.answer is some(:kept(_)) { ", as you kept it" }
  </h4>
  <ol>
    for at, job in jobs key at {
      <li class.taking-down={job is :take_down(_)}>{words.planned_job(job)}</li>
    }
  </ol>
}

view Choices() {
  <div class="row">
    if session.plan is not none {
      <button class="primary" on.click={if presses.is_meant(event) { session.build_plan() }}>
        "Build it"
      </button>
    }
    <button on.click={if presses.is_meant(event) { session.decline_plan() }}>
      "No thanks"
    </button>
    <button on.click={if presses.is_meant(event) { session.keep_plan() }}>
      "Keep it for later"
    </button>
  </div>
}
