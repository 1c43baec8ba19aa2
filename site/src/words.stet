// Puts the state of the game into words.
import ./rules/answers { Plan }
import ./rules/calendar { Outlook }
import ./rules/friendship { meetings_for_washing }
import ./rules/game { day_of }
import ./rules/hill { landing_name }
import ./rules/plans { Job, Snag }
import ./rules/residents { Pair, Resident }
import ./rules/rounds { bench_ticks, landing_ticks }
import ./rules/tools { Tool }
import ./rules/village { Piece }

pub table tool_name(tool: Tool) -> Str {
  :build(:flight)  => "Flight"
  :build(:landing) => "Landing"
  :build(:door)    => "Door"
  :build(:bench)   => "Bench"
  :take_down       => "Take down"
}

pub fn tool_purpose(tool: Tool) -> Text {
  match tool {
    :build(:flight) =>
      "A flight joins two landings. People take it if it saves steps, and may in a tie."
    :build(:landing) => "A landing is somewhere to meet, and somewhere for new flights to end."
    :build(:door) => "A side door opens a top floor onto the next landing up, with no steps at all."
    :build(:bench) =>
      "A bench holds everyone for {bench_ticks} ticks, where a bare landing takes {landing_ticks}."
    :take_down => "Take down anything of yours, and get all its stones back. The old stairs stay."
  }
}

pub table no_targets(tool: Tool) -> Str {
  :build(:landing) => "Every level spot has its landing."
  :build(_)        => "There's nowhere to put one until you lay another landing."
  :take_down       => "Nothing of yours is standing, and the old stairs have to stay."
}

pub fn job(tool: Tool, piece: Piece) -> Text {
  start = if tool == :take_down { "Take down the" } else { "Build a" }
  match piece {
    :flight(lower, upper) => "{start} flight from {landing_name(lower)} to {landing_name(upper)}"
    :landing(site) =>
      "{if tool == :take_down { "Take down" } else { "Build" }} {landing_name(site)}"
    :door(building, site) => "{start} door from {building.label} to {landing_name(site)}"
    :bench(site) => "{start} bench on {landing_name(site)}"
  }
}

pub fn planned_job(planned: Job) -> Text {
  match planned {
    :build(piece) => job(:build(piece.kind()), piece)
    :take_down(piece) => job(:take_down, piece)
  }
}

// A date, as in "day 9, tick 2,072". At the start of a line, `day` is "Day".
fn date(tick: Int, day: Str = "day") -> Text { "{day} {day_of(tick)}, tick {tick.with_commas()}" }

pub fn when(outlook: Outlook) -> Text {
  if outlook is :meeting(tick, _) { date(tick, day: "Day") } else { "Never" }
}

pub fn plan_title(pair: Pair, is_kept: Bool) -> Text {
  "His plan for {names(pair)}{if is_kept { ", as you kept it" } else { "" }}"
}

pub fn wait_for(tick: Int) -> Text { "Wait for {date(tick)}. I have no small plan that beats it." }

pub const no_small_plan = "I have no small plan for these two."
pub const all_done = "All of it is done already."

pub fn promise(plan: Plan, stones_left: Int) -> Text {
  stones = if stones_left == 0 { "no stones" } else { stones_left.with_noun("stone", "stones") }
  "They'd meet on {date(plan.tick)}, on {landing_name(plan.site)}, with {stones} left."
}

// What he adds if a plan doesn't beat the date that the pair has without it.
pub fn warning(plan: Plan, own_date: Int?) -> Text? {
  own = try own_date
  if plan.tick > own { return "It would put their meeting off from {date(own)}." }
  if plan.tick == own { "They'd now meet at least as soon without it." } else { none }
}

pub fn snag(found: Snag) -> Text {
  reason = match found {
    :impossible(planned) => "“{planned_job(planned)}” can't be done"
    :short_of(stones) => "you're {stones.with_noun("stone", "stones")} short"
    :cuts_round(who) => "{who.called} would have no way round"
    :parts(strangers) => "{names(strangers)} would lose their first meeting"
    :no_meeting => "it wouldn't bring these two together"
  }

  "It won't work as things stand: {reason}."
}

expect snag(:cuts_round(:fisherman))
  == "It won't work as things stand: Falco would have no way round."

pub fn sent_home(people: [Resident]) -> Text {
  last = people.last() else return "Nobody would be sent home."
  if people.size == 1 { return "{last.called} would be sent home." }
  others = people[..people.size - 1].map(who => who.called).join(", ")
  "{others} and {last.called} would be sent home."
}

expect sent_home([:baker, :widow, :captain]) == "Bruno, Odile and Emil would be sent home."

// `cost` is negative for a job that gives stones back.
pub fn price(cost: Int, stones_left: Int) -> Text {
  stones = cost.abs().with_noun("stone", "stones")
  if cost < 0 { return "It gives back {stones}." }
  if cost <= stones_left { return "It takes {stones}." }
  "It takes {stones}, and you have {stones_left}. Take something down first."
}

pub fn names(pair: Pair) -> Text { "{pair.first.called} & {pair.second.called}" }

pub fn explanation(outlook: Outlook, now: Int) -> Text {
  match outlook {
    :meeting(tick, site) =>
      "They meet on {landing_name(site)} in {(tick - now).with_noun("tick", "ticks")}."
    :stranded(who) => "{who.called} is staying home until there are stairs for the whole round."
    :apart => "Their rounds have no landing in common. One of them needs a different route."
    :out_of_step => "Their rounds cross, but they're never on one landing at the same tick. A bench would change their rhythm."
  }
}

pub fn errands(who: Resident) -> Text {
  "The {who.name}, to {residents.errands(who).map(stop => stop.label).join(" and ")}"
}

pub fn progress(meetings: Int) -> Text {
  match friendship.after(meetings) {
    :strangers => "They have never met."
    :acquainted => "They've met once. Another meeting will hang flower baskets."
    :baskets => "They've met {meetings} times. With {meetings_for_washing - meetings} more, they'll share a washing line."
    :washing => "They've met {meetings} times, and share a washing line."
  }
}
