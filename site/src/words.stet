// Puts the state of the game into words.
import ./rules/calendar { Outlook }
import ./rules/friendship { meetings_for_washing }
import ./rules/game { day_of }
import ./rules/hill { landing_name }
import ./rules/residents { Pair, Resident }
import ./rules/rounds { bench_ticks, landing_ticks }
import ./rules/tools { Tool }
import ./rules/village { Piece }

pub table tool_name(tool: Tool) -> Str {
  :build(:flight)  => "Flight"
  :build(:landing) => "Landing"
  :build(:door)    => "Door"
  :build(:bench)   => "Bench"
  :take_down       => "Take down"
}

pub fn tool_advice(tool: Tool) -> Text {
  match tool {
    :build(:flight) =>
      "A flight joins two landings. People take it if it saves steps, and may in a tie."
    :build(:landing) => "A landing is somewhere to meet, and somewhere for new flights to end."
    :build(:door) => "A side door opens a top floor onto the next landing up, with no steps at all."
    :build(:bench) =>
      "A bench holds everyone for {bench_ticks} ticks, where a bare landing takes {landing_ticks}."
    :take_down => "Take down anything of yours, and get all its stones back. The old stairs stay."
  }
}

pub table no_targets(tool: Tool) -> Str {
  :build(:landing) => "Every level spot has its landing."
  :build(_)        => "There's nowhere to put one until you lay another landing."
  :take_down       => "Nothing of yours is standing, and the old stairs have to stay."
}

pub fn job(tool: Tool, piece: Piece) -> Text {
  start = if tool == :take_down { "Take down the" } else { "Build a" }
  match piece {
    :flight(lower, upper) => "{start} flight from {landing_name(lower)} to {landing_name(upper)}"
    :landing(site) =>
      "{if tool == :take_down { "Take down" } else { "Build" }} {landing_name(site)}"
    :door(building, site) => "{start} door from {building.label} to {landing_name(site)}"
    :bench(site) => "{start} bench on {landing_name(site)}"
  }
}

// `cost` is negative for a job that gives stones back.
pub fn price(cost: Int, stones_left: Int) -> Text {
  stones = cost.abs().with_noun("stone", "stones")
  if cost < 0 { return "It gives back {stones}." }
  if cost <= stones_left { return "It takes {stones}." }
  "It takes {stones}, and you have {stones_left}. Take something down first."
}

pub fn names(pair: Pair) -> Text { "{pair.first.called} & {pair.second.called}" }

pub fn when(outlook: Outlook) -> Text {
  if outlook is :meeting(tick, _) {
    "Day {day_of(tick)}, tick {tick.with_commas()}"
  } else {
    "Never"
  }
}

pub fn explanation(outlook: Outlook, now: Int) -> Text {
  match outlook {
    :meeting(tick, site) =>
      "They meet on {landing_name(site)} in {(tick - now).with_noun("tick", "ticks")}."
    :stranded(who) => "{who.called} is staying home until there are stairs for the whole round."
    :apart => "Their rounds have no landing in common. One of them needs a different route."
    :out_of_step => "Their rounds cross, but they're never on one landing at the same tick. A bench would change their rhythm."
  }
}

pub fn errands(who: Resident) -> Text {
  "The {who.name}, to {residents.errands(who).map(stop => stop.label).join(" and ")}"
}

pub fn progress(meetings: Int) -> Text {
  match friendship.after(meetings) {
    :strangers => "They have never met."
    :acquainted => "They've met once. Another meeting will hang flower baskets."
    :baskets => "They've met {meetings} times. With {meetings_for_washing - meetings} more, they'll share a washing line."
    :washing => "They've met {meetings} times, and share a washing line."
  }
}
