// The clock, and the buttons that run it.
import icons { Icon }
import ../presses
import ../rules/calendar
import ../rules/game { day_of }
import ../session

pub view Controls() {
  live introduction = calendar.next_introduction(session.current)

  <section class="clock" aria-label="Clock">
    <p role="timer">
      <strong>"Day {day_of(session.tick)}"</strong>" "
      <span>"tick {session.tick.with_commas()}"</span>
    </p>
    <button class="play" on.click={session.toggle_clock()}>
      <Icon name={if session.is_running { icons.pause } else { icons.play }}/>
      if session.is_running { "Pause" } else { "Play" }
    </button>
    <button aria-pressed={session.is_brisk} on.click={session.toggle_brisk()}>
      <Icon name={icons.fast_forward}/>"Brisk"
    </button>
    <button
      class="skip"
      class.primary={@introduction is not none}
      disabled={@introduction is none}
      on.click={if presses.is_meant(event) { session.skip_to(@introduction) }}
    >
      <Icon name={icons.skip_forward}/>"Skip to the next introduction"
    </button>
  </section>
}
