// Works out where to draw a resident. The rules only know whole ticks, so the picture glides from
// one tick's pose to the next.
import ../rules/game { Game }
import ../rules/hill { Site }
import ../rules/residents { Resident }
import ../rules/rounds
import ../rules/timetable { Place }
import ./geometry { Point, along_flight, heading, site_point, threshold }

// `facing` is 1 for right and -1 for left.
pub data Pose { at: Point, facing: F64 = 1.0, opacity: F64 = 1.0, is_seated: Bool = false }

// `share` is how much of the current tick has gone by.
pub fn gliding(game: Game, who: Resident, share: F64) -> Pose {
  (now, next) = (pose(game, who, game.tick), pose(game, who, game.tick + 1))
  opacity = now.opacity + (next.opacity - now.opacity) * share
  Pose { ..now, at: now.at.toward(next.at, share), opacity }
}

fn pose(game: Game, who: Resident, tick: Int) -> Pose {
  timetable = game.timetable(who)
  beat = timetable.beat_at(tick)
  match beat.place {
    :flight(from, to) => {
      share = (F64(beat.elapsed) + 0.5) / F64(rounds.duration(game.village, who, beat.place))
      Pose { at: along_flight(from, to, share).moved(0.0, -4.0), facing: heading(from, to) }
    }
    :landing(site) => on_landing(game, who, tick, site)
    :indoors(building) => {
      door = timetable.landing_at(tick - 1) else timetable.landing_at(tick + 1) else building.front
      Pose { at: threshold(building, door), opacity: 0.0 }
    }
  }
}

// Someone who is alone crosses the landing. People who are together line up and face each other.
fn on_landing(game: Game, who: Resident, tick: Int, site: Site) -> Pose {
  came_from = side_of(site, game.timetable(who).beat_at(tick - 1).place)
  going_to = side_of(site, game.timetable(who).beat_at(tick + 1).place)
  has_bench = game.village.has(:bench(site))
  company = game.residents_on(site, tick)
  if company.size == 1 {
    return Pose {
      at: site_point(site).moved((came_from + going_to) * 20.0, 0.0),
      facing: if going_to < came_from { -1.0 } else { 1.0 },
      is_seated: has_bench and came_from == 0.0 and going_to == 0.0,
    }
  }

  from_middle = F64(company.count(other => Int(other) < Int(who))) - F64(company.size - 1) / 2.0
  Pose {
    at: site_point(site).moved(from_middle * min(28.0, 66.0 / F64(company.size)), 0.0),
    facing: if from_middle > 0.0 { -1.0 } else { 1.0 },
    is_seated: has_bench,
  }
}

// Which end of a landing leads to a place. It's 0 for the landing itself, and for a front door.
fn side_of(site: Site, place: Place) -> F64 {
  match place {
    :flight(from, to) => heading(site, if from == site { to } else { from })
    :indoors(building) if building.front != site => heading(site, building.front)
    else => 0.0
  }
}
