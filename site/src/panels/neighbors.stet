// Lists the residents, with their errands and how long each round takes.
import ../picture/people { Portrait }
import ../rules/game { Game }
import ../rules/residents { Resident }
import ../rules/rounds
import ../state/preview
import ../state/session
import ../words

pub view Neighbors() {
  <section aria-label="Daily rounds">
    <h2>"Daily rounds"</h2>
    <ul>
      for who in session.residents.reversed() { <Neighbor who={who}/> }
    </ul>
  </section>
}

fn round_ticks(game: Game, who: Resident) -> Int {
  if game.timetable(who).landings().is_empty() { 0 } else { game.timetable(who).round.size }
}

view Neighbor(who: Resident) {
  live ticks = round_ticks(session.current, who)
  live sketched_ticks = round_ticks(preview.shown, who)

  <li
    class="neighbor who-{who.name}"
    tabindex="0"
    on.pointerenter={preview.point_out(who)}
    on.pointerleave={preview.point_out(none)}
    on.focus={preview.point_out(who)}
    on.blur={preview.point_out(none)}
  >
    <Portrait who={who}/>
    <div>
      <p>
        <strong>{who.called}</strong>
        <small class="pace">"{who.pace.with_noun("tick", "ticks")} a step"</small>
        if @sketched_ticks != @ticks {
          <mark class="length">"{@ticks} → {@sketched_ticks}"</mark>
        } else {
          <span class="length">
            if @ticks == 0 { "at home" } else { "{@ticks} ticks" }
          </span>
        }
      </p>
      if rounds.blocked_leg(preview.shown_village, who) is some(leg) {
        <small class="errands blocked">"No way from {leg.from.label} to {leg.to.label}"</small>
      } else {
        <small class="errands">{words.errands(who)}</small>
      }
    </div>
  </li>
}
