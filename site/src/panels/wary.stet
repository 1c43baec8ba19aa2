// The buttons that ignore a stray second press, since the mason's answer may scroll one under it.
import ../presses
import ../rules/residents { Pair }
import ../state/moves

// A button is given one of these, since the claims in app.stet can't be followed through a handler.
pub type Effect =
  | build_plan(Pair)
  | decline_plan(Pair)
  | keep_plan(Pair)
  | skip_to_meeting(Pair)
  | skip_to_introduction

pub view WaryButton(does: Effect, children: view(), ...button) {
  <button ... on.click={press(event, does)}>children()</button>
}

fn press(click: PointerEvent, does: Effect) {
  if not presses.is_meant(click) { return }
  match does {
    :build_plan(pair) => moves.build_plan(pair)
    :decline_plan(pair) => moves.decline_plan(pair)
    :keep_plan(pair) => moves.keep_plan(pair)
    :skip_to_meeting(pair) => moves.skip_to_meeting(pair)
    :skip_to_introduction => moves.skip_to_introduction()
  }
}
