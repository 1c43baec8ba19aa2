// What the player has singled out, and what the page previews for it.
import ../rules/game { Game }
import ../rules/plans
import ../rules/residents { Pair, Resident }
import ../rules/village { Piece }
import ./advice
import ./mode
import ./session

pub const first_pair = Pair { first: :baker, second: :widow }

// The target that the pointer or the focus is on.
pub var considered: Piece? = none

// The pair whose row of the calendar is unfolded.
pub var open_pair: Pair? = if session.residents.size == 2 { first_pair } else { none }
var pointed_out: Resident? = none

pub fn consider(piece: Piece?) { @considered = piece }

pub fn stop_considering(piece: Piece) {
  if @considered == piece { @considered = none }
}

pub fn open_row(pair: Pair?) { @open_pair = pair }
pub fn point_out(who: Resident?) { @pointed_out = who }

// While a job or a plan is being considered, the calendar and the routes show where it would lead.
live sketched = sketch()
pub live is_sketching = @sketched is not none
pub live shown = @sketched else session.current
pub live shown_village = @shown.village

fn sketch() -> Game? {
  if advice.plan is some(offered) {
    return plans.carried_out(session.current, offered.jobs).found()
  }

  rebuilt = (try mode.tool).applied(session.village, try @considered)
  var trial = copy session.current
  if trial.rebuild(rebuilt) { trial } else { none }
}

// The residents whose routes are drawn. With no tool and no open row, the view is left clear.
pub live spotlit: List<Resident> = match (@pointed_out, @open_pair) {
  (some(who), _) => [who]
  _ if mode.tool is not none => session.residents
  (_, some(pair)) => [pair.first, pair.second]
  else => []
}
