// Says what to do next: introduce some strangers, welcome a newcomer, or enjoy the view.
import ../chapters
import ../picture/people { Portrait }
import ../rules/game { allowance, day_of }
import ../rules/residents { Resident }
import ../state/advice
import ../state/moves
import ../state/session

pub view Story() {
  live newest = session.residents[session.residents.size - 1]

  <section class="story" aria-label="Story" tabindex="-1">
    <small>"Chapter {Int(@newest)} of {Resident.all.size - 1}"</small>
    if session.current.is_won() {
      <Ending days={day_of(session.current.last_introduction)}/>
    } else if session.current.newcomer() is some(newcomer) {
      <Arrival newcomer={newcomer}/>
    } else {
      <Chapter key={@newest.name} newest={@newest}/>
    }
  </section>
}

view Chapter(newest: Resident) {
  var shows_hint = false

  <h2>{chapters.title(newest)}</h2>
  <p aria-live="polite">
    if @shows_hint { {chapters.hint(newest)} } else { {chapters.opening(newest)} }
    if @shows_hint and newest != :widow { <em>" {chapters.hint_caveat}"</em> }
  </p>
  <button class="link" on.click={@shows_hint = not @shows_hint}>
    if @shows_hint { "Back to the story" } else { "Ask the old mason for a hint" }
  </button>
}

view Arrival(newcomer: Resident) {
  live gift = allowance(Int(newcomer) + 1) - allowance(Int(newcomer))

  <h2>"Everyone here has met"</h2>
  <p>
    "Word has got round. {newcomer.called} the {newcomer.name} would like to take {newcomer.home.label}, and brings {@gift} stones."
  </p>
  <button class="primary" on.click={moves.welcome()}>
    <Portrait who={newcomer}/>
    "Welcome {newcomer.called}"
  </button>
}

view Ending(days: Int) {
  <h2>"The whole hillside is acquainted"</h2>
  <p>
    "It took {days.with_noun("day", "days")}. "
    if days < chapters.masons_days {
      "The old mason, who needed {chapters.masons_days}, takes off his hat."
    } else if days == chapters.masons_days {
      "That's just what the old mason needed. Could you beat him?"
    } else {
      "The old mason did it in {chapters.masons_days}, and thinks that you could be quicker."
    }
  </p>
  <p class="credit">
    if advice.notebook.plans_shown == 0 {
      "No plan of his was needed."
    } else {
      "He showed you {advice.notebook.plans_shown.with_noun("plan", "plans")}."
    }
  </p>
}
