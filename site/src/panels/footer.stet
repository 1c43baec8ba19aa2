// The controls that are seldom needed.
import icons { Icon }
import widgets/dialog
import ../state/moves
import ./help { Help }

action ask_to_start_again() {
  skip if running

  moves.stop_clock()
  detail = "Everything that you've built comes down, and everyone is a stranger again."
  if await dialog.confirm(
    "Start again?",
    detail: detail,
    accept: "Clear the hillside",
    is_destructive: true,
  ) {
    moves.start_again()
  }
}

pub view Footer() {
  var shows_help = false

  fn show_help() {
    moves.stop_clock()
    @shows_help = true
  }

  if @shows_help { <Help on.close={@shows_help = false}/> }
  <footer class="row">
    <button class="small" on.click={show_help()}>
      <Icon name={icons.book_open}/>"How to play"
    </button>
    <button class="small" on.click={ask_to_start_again()}>
      <Icon name={icons.rotate_ccw}/>"Start again"
    </button>
  </footer>
}
