// The clock, and the buttons that run it.
import icons { Icon }
import ../rules/calendar
import ../rules/game { day_of }
import ../state/mode
import ../state/moves
import ../state/pace
import ../state/session
import ./wary { WaryButton }

pub view Controls() {
  live introduction = calendar.next_introduction(session.current)

  <section class="clock" aria-label="Clock">
    <p role="timer">
      <strong>"Day {day_of(session.tick)}"</strong>" "
      <span>"tick {session.tick.with_commas()}"</span>
    </p>
    <button class="play" on.click={moves.toggle_clock()}>
      <Icon name={if mode.is_running { icons.pause } else { icons.play }}/>
      if mode.is_running { "Pause" } else { "Play" }
    </button>
    <button aria-pressed={pace.is_brisk} on.click={pace.toggle_brisk()}>
      <Icon name={icons.fast_forward}/>"Brisk"
    </button>
    <WaryButton
      class="skip"
      class.primary={@introduction is not none}
      disabled={@introduction is none}
      does={:skip_to_introduction}
    >
      <Icon name={icons.skip_forward}/>"Skip to the next introduction"
    </WaryButton>
  </section>
}
