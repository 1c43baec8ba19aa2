// The greetings of pairs who have just met for the first time.
import ../rules/game { Game }
import ../rules/meetings { next_meeting }
import ../rules/residents { Pair }

const ticks_to_read = 40

// These are earliest first, and only the first one is shown.
pub var queue = List<Pair>()

pub fn show_next() {
  if not @queue.is_empty() { @queue.remove(0) }
}

pub fn drop_unseen() { @queue.truncate(1) }
pub fn close() { @queue = [] }

// The clock has just run from the tick `start`, when these `strangers` had yet to meet.
pub fn catch_up(game: Game, start: Int, strangers: [Pair]) {
  introduced = strangers.filter(pair => game.times_met(pair) > 0)
  if not introduced.is_empty() {
    // The greeting that's showing makes way, but any that haven't been seen keep their turn.
    show_next()
    @queue += introduced.sorted_by(pair => first_meeting(game, pair, start))
  } else if game.tick > game.last_introduction + ticks_to_read {
    close()
  }
}

fn first_meeting(game: Game, pair: Pair, start: Int) -> Int {
  next_meeting(game.timetable(pair.first), game.timetable(pair.second), start)
    else panic("they've met since then")
}
