// Asks the mason about the pair whose row is open, and gives his answer.
import ../rules/calendar
import ../rules/mason { Plan }
import ../rules/plans
import ../rules/residents { Pair }
import ../session
import ../words

pub view Mason(pair: Pair) {
  fn ask() {
    session.ask_mason()
    Window.scroll_into_view("mason")
  }

  // The focus falls back to this element when a button that had it goes.
  <section id="mason" class="mason" aria-label="The mason's advice" tabindex="-1">
    <button class="small" on.click={ask()}>"Ask the mason about these two"</button>
    <div class="answer" class.given={session.advice is not none} aria-live="polite">
      match session.advice {
        some(:plan(plan)) => <Offer plan={plan} pair={pair}/>
        some(:wait) => {
          date = words.when(calendar.outlook(session.current, pair)).lower_ascii()
          <q>"Wait for {date}. I have no small plan that beats it."</q>
        }
        some(:no_small_plan) => <q>"I have no small plan for these two."</q>
        none => {}
      }
    </div>
  </section>
}

view Offer(plan: Plan, pair: Pair) {
  <h4>"His plan for {words.names(pair)}"</h4>
  <ol>
    for at, job in plan.jobs key at {
      <li class.taking-down={job is :take_down(_)}>{words.planned_job(job)}</li>
    }
  </ol>
  <p>{words.promise(plan, session.shown.stones_left())}</p>
  <p>{words.sent_home(plans.sent_home(session.current, session.shown))}</p>
  <div class="row">
    <button class="primary" on.click={session.build_plan()}>"Build it"</button>
    <button on.click={session.decline_plan()}>"No thanks"</button>
  </div>
}
