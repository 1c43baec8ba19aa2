// The game that's being played, and everything that the player can do to it.
import ./rules/game { Game }

const strolling_ticks_a_second = 5.0
const brisk_ticks_a_second = 25.0

type Mode = running | paused

pub var current = Game()
var mode = Mode.running
pub var is_brisk = false

// How much of the current tick has gone by. Only the picture uses this.
pub var tick_share = 0.0

pub live tick: Int = @current.tick
pub live is_running = @mode == :running

// These change far less often than the clock does, so views that need no more read them.
pub live village = @current.village
pub live residents = @current.residents()

task run_clock {
  run while @is_running

  var last_frame = await Window.next_frame()
  loop {
    now = await Window.next_frame()

    // A hidden tab gets no frames, and the village waits for it to be shown again.
    pass_time(min(now - last_frame, 250.0) / 1000.0)
    last_frame = now
  }
}

fn pass_time(seconds: F64) {
  @tick_share += seconds * (if @is_brisk { brisk_ticks_a_second } else { strolling_ticks_a_second })
  while @tick_share >= 1.0 {
    @tick_share -= 1.0
    @current.run_until(@current.tick + 1)
  }
}

fn stop_clock(next: Mode) {
  @mode = next
  @tick_share = 0.0
}

pub fn toggle_clock() {
  if @is_running { stop_clock(:paused) } else { @mode = :running }
}

pub fn toggle_brisk() { @is_brisk = not @is_brisk }
