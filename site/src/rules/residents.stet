// The people of the hillside, in the order that they move in.
import ./hill { Building }

// `pace` is the ticks that one step takes, so the baker takes three steps to the widow's two.
pub table Resident | called: Str | pace: Int | home: Building {
  baker            | "Bruno"     | 2         | :bakery
  widow            | "Odile"     | 3         | :cottage
  fisherman        | "Falco"     | 3         | :net_loft
  painter          | "Ines"      | 4         | :studio
  schoolgirl       | "Lulu"      | 1         | :ferry_house
  postwoman        | "Pia"       | 2         | :post_office
  captain          | "Emil"      | 5         | :lookout
}

pub table errands(resident: Resident) -> List<Building> {
  :baker      => [:mill]
  :widow      => [:chapel]
  :fisherman  => [:market]
  :painter    => [:cafe]
  :schoolgirl => [:school]
  :postwoman  => [:school, :cafe]
  :captain    => [:market]
}

// A leg is the walk from one building of a round to the next.
pub data Leg { from: Building, to: Building }

pub fn Resident.legs(self) -> List<Leg> {
  // A round goes from home to each errand in turn, and back.
  claim result.size == errands(self).size + 1
  claim result[0].from == @home and result[result.size - 1].to == @home
  claim every at, stop in errands(self) { result[at].to == stop and result[at + 1].from == stop }

  stops = [@home] + errands(self) + [@home]
  List.filled_by(stops.size - 1, at => Leg { from: stops[at], to: stops[at + 1] })
}

// `first` is the one who moved in first.
pub data Pair { first: Resident, second: Resident }

// Every pair among the first `population` residents.
pub fn pairs_among(population: Int) -> List<Pair> {
  claim every pair: Pair {
    result.has(pair) == (Int(pair.first) < Int(pair.second) < population)
  }

  claim every later in 0..result.size {
    every earlier in 0..later { result[earlier] != result[later] }
  }

  var pairs = List<Pair>()
  for second in Resident.all[..population] {
    for first in Resident.all[..Int(second)] { pairs.push(Pair { first, second }) }
  }

  pairs
}
