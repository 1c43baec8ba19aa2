// Turns the player's time into the village's ticks.

const strolling_ticks_a_second = 5.0
const brisk_ticks_a_second = 25.0

pub var is_brisk = false

// How much of the current tick has gone by. Only the picture uses this.
pub var tick_share = 0.0

pub fn toggle_brisk() { @is_brisk = not @is_brisk }
pub fn restart_tick() { @tick_share = 0.0 }

// Calls `pass_tick` as each tick falls due, until the caller's task is stopped.
pub fn keep_time(pass_tick: fn()) {
  var last_frame = await Window.next_frame()
  loop {
    now = await Window.next_frame()

    // A hidden tab gets no frames, and the village waits for it to be shown again.
    seconds = min(now - last_frame, 250.0) / 1000.0
    @tick_share += seconds
      * (if @is_brisk { brisk_ticks_a_second } else { strolling_ticks_a_second })
    while @tick_share >= 1.0 {
      @tick_share -= 1.0
      pass_tick()
    }

    last_frame = now
  }
}
