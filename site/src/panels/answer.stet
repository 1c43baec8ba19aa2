// Asks the mason about the pair whose row is open, and gives his answer.
import ../picture/frame
import ../presses
import ../rules/answers { Answer, Entry, Plan }
import ../rules/plans
import ../rules/residents { Pair }
import ../state/advice
import ../state/moves
import ../state/preview
import ../state/session
import ../words
import ./wary { WaryButton }

pub view Mason(pair: Pair) {
  fn ask(click: PointerEvent) {
    moves.ask_mason(pair)
    present_answer(click)
  }

  fn show_kept(click: PointerEvent) {
    moves.show_kept_plan(pair)
    present_answer(click)
  }

  fn present_answer(click: PointerEvent) {
    if advice.plan is not none { frame.show_all() }
    Window.scroll_into_view("mason")
    presses.note(:asking, click)
  }

  // The focus falls back to this element when a button that had it goes.
  <section id="mason" class="mason" aria-label="The mason's advice" tabindex="-1">
    <div class="row">
      <button class="small" on.click={ask(event)}>"Ask the mason about these two"</button>
      if advice.notebook.kept_plans.has(pair) {
        <button class="small" on.click={show_kept(event)}>"Show the kept plan"</button>
      }
    </div>
    <div class="answer" class.given={advice.answer is not none} aria-live="polite">
      // The key has a screen reader say all of it again, when a fresh plan and a kept one swap.
      if advice.answer is some(answer) {
        <Reply key={answer.is_kept} answer={answer} pair={pair}/>
      }
    </div>
  </section>
}

view Reply(answer: Answer, pair: Pair) {
  if answer.is_about_a_plan() {
    <h4>{words.plan_title(pair, answer.is_kept)}</h4>
    <Jobs entries={answer.entries}/>
  }
  match answer.verdict {
    :ready(plan) => <Offer plan={plan} pair={pair}/>
    :snagged(snag) => <p class="snag">{words.snag(snag)}</p>
    :all_done => <p>{words.all_done}</p>
    :wait(date) => <q>{words.wait_for(date)}</q>
    :no_small_plan => <q>{words.no_small_plan}</q>
  }
  if answer.is_about_a_plan() { <Choices pair={pair}/> }
}

view Offer(plan: Plan, pair: Pair) {
  <p>{words.promise(plan, preview.shown.stones_left())}</p>
  <p>{words.sent_home(plans.sent_home(session.current, preview.shown))}</p>
  if words.warning(plan, session.current.forecast(pair)) is some(warning) {
    <p class="date-warning">{warning}</p>
  }
}

view Jobs(entries: List<Entry>) {
  <ol>
    for at, entry in entries key at {
      <li class.taking-down={entry.job is :take_down(_)} class.done={entry.is_done}>
        {words.planned_job(entry.job)}
        if entry.is_done { " " <strong>"Done"</strong> }
      </li>
    }
  </ol>
}

view Choices(pair: Pair) {
  <div class="row">
    if advice.plan is not none {
      <WaryButton class="primary" does={:build_plan(pair)}>"Build it"</WaryButton>
    }
    <WaryButton does={:decline_plan(pair)}>"No thanks"</WaryButton>
    <WaryButton does={:keep_plan(pair)}>"Keep it for later"</WaryButton>
  </div>
}
