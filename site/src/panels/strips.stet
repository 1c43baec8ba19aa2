// The calendar's strips. Each begins at the current tick, so its marks drift left as time passes.
import ../rules/calendar { Stay, strip_ticks }
import ../rules/game { day_of, ticks_per_day }
import ../rules/residents { Resident }
import ../state/session

fn percent(ticks: Int) -> F64 { F64(ticks) * 100.0 / F64(strip_ticks) }

// The ticks on the strip that begin a day.
live dawns = [0, 1].map(ahead => (day_of(session.tick) + ahead) * ticks_per_day)

pub view Ruler() {
  <div class="ruler" aria-hidden="true">
    for dawn in @dawns {
      // A label that's too near either end would be cut in half.
      if not (10.0 < percent(dawn - session.tick) < 86.0) { continue }
      <span style.left="{percent(dawn - session.tick)}%">"Day {day_of(dawn)}"</span>
    }
    <span class="now">"Now"</span>
  </div>
}

pub view Strip(children: view()) {
  <span class="strip" aria-hidden="true">
    for dawn in @dawns {
      <i class="dawn" style.left="{percent(dawn - session.tick)}%"></i>
    }
    children()
  </span>
}

pub view Meetings(ticks: List<Int>, has_later: Bool) {
  for tick in ticks {
    <i class="meeting" style.left="{percent(tick - session.tick)}%"></i>
  }
  if ticks.is_empty() and has_later { <i class="later">"later →"</i> }
}

pub view Stays(who: Resident, stays: List<Stay>, is_lower: Bool) {
  for stay in stays {
    <i
      class="stay who-{who.name}"
      class.lower={is_lower}
      style.left="{percent(stay.start - session.tick)}%"
      style.width="{percent(stay.ticks)}%"
    ></i>
  }
}
