// A path through the street network.
import ./streets { Junction, Metres, Road }

pub type Junctions = List<Junction> where 2 <= it.size <= 1_000, "must have 2 to 1,000 junctions"

pub data Leg { road: Road, metres: Metres }

// `junctions` is in the order of travel. `legs` has each road once, even if it's travelled twice.
pub data Path { junctions: Junctions, legs: List<Leg> } where 1 <= legs.size < junctions.size

pub data MissingRoad { road: Road }

// Follows the junctions through the network, whose roads `length_of` looks up.
pub fn follow(junctions: Junctions, length_of: fn(Road) -> Metres?) -> Path {
  claim succeeds == every i in 1..junctions.size {
    length_of(Road { from: junctions[i - 1], to: junctions[i] }) is not none
  }

  claim if succeeds {
    result.junctions == junctions and result.has_each_road_once()
  }

  claim if succeeds {
    every leg in result.legs { length_of(leg.road) == leg.metres }
  }

  var legs = List<Leg>(), seen = Set<Road>()
  for i in 1..junctions.size {
    invariant every each: Road {
      seen.has(each) == any leg in legs { leg.road == each }
    }

    invariant are_distinct(legs)

    road = Road { from: junctions[i - 1], to: junctions[i] }
    metres = length_of(road) else fail MissingRoad { road }
    if seen.add(road) { legs.push(Leg { road, metres }) }
  }

  Path { junctions, legs }
}

pub fn Path.metres(self) -> Int { @legs.sum(leg => Int(leg.metres)) }

pub fn Path.roads(self) -> List<Road> {
  claim every road: Road { result.has(road) == @travels(road) }

  @legs.map(leg => leg.road)
}

// The junctions where passengers can board.
pub fn Path.pickups(self) -> [Junction] {
  claim every at: Junction { result.has(at) == @picks_up_at(at) }

  @junctions[..@junctions.size - 1]
}

pub spec fn Path.travels(self, road: Road) -> Bool {
  any leg in @legs { leg.road == road }
}

// A route picks up at every position of its path except the last.
pub spec fn Path.picks_up_at(self, at: Junction) -> Bool {
  any i in 0..@junctions.size - 1 { @junctions[i] == at }
}

// The legs are just the roads from each junction to the next, and none is there twice.
pub spec fn Path.has_each_road_once(self) -> Bool {
  are_distinct(@legs) and every road: Road {
    @travels(road) == has_step(@junctions, @junctions.size, road)
  }
}

spec fn are_distinct(legs: [Leg]) -> Bool {
  every j in 0..legs.size {
    every i in 0..j { legs[i].road != legs[j].road }
  }
}

// Whether the road leads from one of the first `count` junctions to the next of them.
spec fn has_step(junctions: [Junction], count: Int, road: Road) -> Bool {
  any i in 1..min(count, junctions.size) {
    junctions[i - 1] == road.from and junctions[i] == road.to
  }
}
