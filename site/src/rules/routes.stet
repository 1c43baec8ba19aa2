// Finds the route with the fewest steps.
import ./hill { Site, Steps }

// A climb is one flight taken in one direction, which may be downhill.
pub data Climb { from: Site, to: Site, steps: Steps }
pub data Route { start: Site, climbs: List<Climb> }

pub fn total_steps(walk: [Climb]) -> Int { walk.sum(climb => Int(climb.steps)) }

// Whether `walk` goes from `start` to one of the goals, along the stairs and without a gap.
pub spec fn leads(stairs: [Climb], start: Site, walk: [Climb], goals: [Site]) -> Bool {
  decreases walk.size

  if walk.is_empty() { return goals.has(start) }
  stairs.has(walk[0]) and walk[0].from == start and leads(stairs, walk[0].to, walk[1..], goals)
}

// Returns the shortest route from any of the starts to any of the goals.
pub fn fewest_steps(stairs: [Climb], starts: [Site], goals: [Site]) -> Route? {
  // Nobody is sent along stairs that aren't there, or to the wrong door.
  claim if result is some(route) {
    starts.has(route.start) and leads(stairs, route.start, route.climbs, goals)
  }

  // If there's any way at all then one is found, and no other has fewer steps.
  claim every start in starts {
    every walk: List<Climb> {
      if leads(stairs, start, walk, goals) {
        result is some(route) and total_steps(route.climbs) <= total_steps(walk)
      }
    }
  }

  // Someone who asks again on the doorstep is told the same, even if there's a tie.
  claim if result is some(route) { way_from(stairs, route.start, goals) == route.climbs }

  var best: Route? = none
  for start in starts {
    climbs = way_from(stairs, start, goals) else continue
    if best is some(route) and total_steps(route.climbs) <= total_steps(climbs) { continue }
    best = Route { start, climbs }
  }

  best
}

// Returns the shortest way from one site to any of the goals.
pub fn way_from(stairs: [Climb], site: Site, goals: [Site]) -> List<Climb>? {
  claim if result is some(way) { leads(stairs, site, way, goals) }
  claim every walk: List<Climb> {
    if leads(stairs, site, walk, goals) {
      result is some(way) and total_steps(way) <= total_steps(walk)
    }
  }

  ways = best_ways(stairs, goals)
  prove every walk: List<Climb> {
    if leads(stairs, site, walk, goals) { is_within(ways, site, total_steps(walk)) }
  } by {
    no_walk_is_shorter(stairs, goals, ways, site, walk)
  }

  ways.get(site)
}

// Someone who asks again at the next landing is told the rest of the same way.
pub proof fn way_goes_on(stairs: [Climb], site: Site, goals: [Site]) {
  claim if way_from(stairs, site, goals) is some(way) and not way.is_empty() {
    way_from(stairs, way[0].to, goals) is some(rest) and rest == way[1..]
  }
}

// The best way to a goal that's known so far, from each site that has one.
type Ways = Map<Site, List<Climb>>

// Works outward from the goals, until no climb improves on what's known.
fn best_ways(stairs: [Climb], goals: [Site]) -> Ways {
  claim every site, walk in result { leads(stairs, site, walk, goals) }
  claim every goal in goals { is_within(result, goal, 0) }
  claim every climb in stairs { not is_shortcut(result, climb) }
  claim every _, way in result {
    way.is_empty() or (result.get(way[0].to) is some(rest) and rest == way[1..])
  }

  var ways: Ways = Map()
  for goal in goals { ways[goal] = [] }
  while stairs.first_where(climb => is_shortcut(ways, climb)) is some(shortcut) {
    invariant every _, way in ways {
      way.is_empty()
        or (ways.get(way[0].to) is some(rest)
          and (rest == way[1..] or total_steps(rest) < total_steps(way[1..])))
    }

    onward = ways.get(shortcut.to) else panic("a shortcut leads to a known way")
    ways[shortcut.from] = [shortcut] + onward
  }

  ways
}

fn is_shortcut(ways: Ways, climb: Climb) -> Bool {
  onward = ways.get(climb.to) else return false
  known = ways.get(climb.from) else return true
  climb.steps + total_steps(onward) < total_steps(known)
}

spec fn is_within(ways: Ways, site: Site, steps: Int) -> Bool {
  ways.get(site) is some(way) and total_steps(way) <= steps
}

// Once no single climb is a shortcut, no walk of any length is one.
proof fn no_walk_is_shorter(
  stairs: [Climb],
  goals: [Site],
  ways: Ways,
  start: Site,
  walk: [Climb],
) {
  require every goal in goals { is_within(ways, goal, 0) }
  require every climb in stairs { not is_shortcut(ways, climb) }
  claim if leads(stairs, start, walk, goals) { is_within(ways, start, total_steps(walk)) }

  if not walk.is_empty() {
    no_walk_is_shorter(stairs, goals, ways, walk[0].to, walk[1..])
  }
}
