// A path through the street network.
import ./streets { Junction, Metres, Road, Stop }

pub type Junctions = List<Junction> where 2 <= it.size <= 1_000, "must have 2 to 1,000 junctions"

pub data Leg { road: Road, metres: Metres }

// `junctions` is in the order of travel. `legs` has each road once, even if it's travelled twice.
pub data Path { junctions: Junctions, legs: List<Leg> } where 1 <= legs.size < junctions.size

pub data MissingRoad { road: Road }

// Follows the junctions through the network, whose roads `length_of` looks up.
pub fn follow(junctions: Junctions, length_of: fn(Road) -> Metres?) -> Path {
  claim succeeds == every i in 1..junctions.size {
    length_of(Road { from: junctions[i - 1], to: junctions[i] }) is not none
  }

  claim if succeeds {
    result.junctions == junctions and result.has_each_road_once()
  }

  claim if succeeds {
    every leg in result.legs { length_of(leg.road) == leg.metres }
  }

  var legs = List<Leg>(), seen = Set<Road>()
  for i in 1..junctions.size {
    invariant every each: Road {
      seen.has(each) == any leg in legs { leg.road == each }
    }

    invariant are_distinct(legs)

    road = Road { from: junctions[i - 1], to: junctions[i] }
    metres = length_of(road) else fail MissingRoad { road }
    if seen.add(road) { legs.push(Leg { road, metres }) }
  }

  Path { junctions, legs }
}

pub fn Path.metres(self) -> Int { @legs.sum(leg => Int(leg.metres)) }

pub fn Path.roads(self) -> List<Road> {
  claim every road: Road { result.has(road) == @travels(road) }

  @legs.map(leg => leg.road)
}

// The junctions where passengers can board.
fn Path.pickups(self) -> [Junction] {
  claim every at: Junction { result.has(at) == @picks_up_at(at) }

  @junctions[..@junctions.size - 1]
}

// What a path can offer a stop. A ride is from that stop to another, or to it from another.
// coverage_spec.stet explains how these make up a stop's service.
pub type Offer = call | pickup | ride_from | ride_to

// Returns a stretch of the path whose stops are just those that get the offer.
pub fn Path.stretch_with(self, offer: Offer, stops: Map<Junction, Stop>) -> [Junction] {
  claim every at, _ in stops {
    result.has(at) == @offers(offer, at, each => stops.has(each))
  }

  claim every at in result { @junctions.has(at) }

  match offer {
    :call => @junctions[..]
    :pickup => @pickups()
    :ride_from => @ride_starts(stops)
    :ride_to => @ride_ends(stops)
  }
}

// No ride starts once the only stop that's left is the last, except on a loop.
fn Path.ride_starts(self, stops: Map<Junction, Stop>) -> [Junction] {
  claim every at, _ in stops {
    result.has(at) == any to: Junction { stops.has(to) and @carries(at, to) }
  }

  last = @junctions.last_where(at => stops.has(at)) else return []
  other = @junctions.find_last_where(at => at != last and stops.has(at)) else return []
  if @is_loop() { @junctions[..] } else { @junctions[..other + 1] }
}

// No ride ends while the only stop so far is the first, except on a loop.
fn Path.ride_ends(self, stops: Map<Junction, Stop>) -> [Junction] {
  claim every at, _ in stops {
    result.has(at) == any from: Junction { stops.has(from) and @carries(from, at) }
  }

  first = @junctions.first_where(at => stops.has(at)) else return []
  other = @junctions.find_where(at => at != first and stops.has(at)) else return []
  if @is_loop() { @junctions[..] } else { @junctions[other..] }
}

// On a path that ends where it began, passengers stay on through the terminal.
pub fn Path.is_loop(self) -> Bool { @junctions.first() == @junctions.last() }

pub spec fn Path.offers(self, offer: Offer, at: Junction, is_stop: fn(Junction) -> Bool) -> Bool {
  match offer {
    :call => @junctions.has(at)
    :pickup => @picks_up_at(at)
    :ride_from => any to: Junction { is_stop(to) and @carries(at, to) }
    :ride_to => any from: Junction { is_stop(from) and @carries(from, at) }
  }
}

// Whether a passenger can ride from one junction to another. A trip with transfers begins and ends
// with such a ride, so a stop that has no ride has no trip either.
pub spec fn Path.carries(self, from: Junction, to: Junction) -> Bool {
  opaque
  stays_on = @junctions[0] == @junctions[@junctions.size - 1]
  from != to and any i in 0..@junctions.size {
    any j in 0..@junctions.size {
      @junctions[i] == from and @junctions[j] == to and (i < j or stays_on)
    }
  }
}

pub spec fn Path.travels(self, road: Road) -> Bool {
  any leg in @legs { leg.road == road }
}

// A route picks up at every position of its path except the last.
pub spec fn Path.picks_up_at(self, at: Junction) -> Bool {
  any i in 0..@junctions.size - 1 { @junctions[i] == at }
}

// The legs are just the roads from each junction to the next, and none is there twice.
pub spec fn Path.has_each_road_once(self) -> Bool {
  are_distinct(@legs) and every road: Road {
    @travels(road) == has_step(@junctions, @junctions.size, road)
  }
}

spec fn are_distinct(legs: [Leg]) -> Bool {
  every j in 0..legs.size {
    every i in 0..j { legs[i].road != legs[j].road }
  }
}

// Whether the road leads from one of the first `count` junctions to the next of them.
spec fn has_step(junctions: [Junction], count: Int, road: Road) -> Bool {
  any i in 1..min(count, junctions.size) {
    junctions[i - 1] == road.from and junctions[i] == road.to
  }
}
