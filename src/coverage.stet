// What changing one route does to the stops: which lose their service, and which get crowded.
import error
import json { Json }
import unicode
import ./routes { Service }
import ./streets { Junction, Stop }

// One route goes from `before` to `after`, while the `others` run on. A new route has no `before`,
// and one that's taken off the road has no `after`.
pub data Change {
  stops: Map<Junction, Stop>,
  others: List<Service>,
  before: Service?,
  after: Service?,
}

pub fn Change.services_before(self) -> List<Service> { with_route(@others, @before) }

pub fn Change.services_after(self) -> List<Service> { with_route(@others, @after) }

fn with_route(others: [Service], route: Service?) -> List<Service> {
  var services = copy others
  if route is some(service) { services.push(service) }
  services
}

// Returns the stops that have service now and would have none, in the order of the old path.
pub fn Change.unserved_stops(self) -> List<Junction> {
  claim every at: Junction { result.has(at) == @strands(at) }

  before = @before else return []
  still_served = junctions_served(@services_after())
  Set.of(before.path.junctions).filter(at => @stops.has(at) and not still_served.has(at)).keys()
}

// Fails unless the panel has named exactly the stops that would lose their service. Naming others
// is refused too, or a list of every stop would do for any ruling.
pub fn Change.check_ruled_on(self, named: [Junction]) {
  claim succeeds == every at: Junction { named.has(at) == @strands(at) }

  // The harm: a stop has a ride today and none tomorrow, and the panel never mentioned it.
  claim if succeeds {
    every at, _ in @stops {
      if @services_before().any(service => service.path.junctions.has(at)) {
        named.has(at) or @services_after().any(service => service.path.junctions.has(at))
      }
    }
  }

  unserved = @unserved_stops()
  if unserved.first_where(at => not named.has(at)) is some(at) {
    fail error.conflict(
      "stop {at} would have no service, so the ruling has to name it",
      code: "stop_not_ruled_on",
    )
  }

  if named.first_where(at => not unserved.has(at)) is some(at) {
    fail error.conflict(
      "junction {at} isn't a stop that would lose its service",
      code: "stop_not_unserved",
    )
  }
}

// Whether there's a stop at this junction, which some route serves now and none would afterward.
spec fn Change.strands(self, at: Junction) -> Bool {
  @stops.has(at)
    and @before is some(before)
    and before.path.junctions.has(at)
    and not (@after is some(after) and after.path.junctions.has(at))
    and not @others.any(other => other.path.junctions.has(at))
}

fn junctions_served(services: [Service]) -> Set<Junction> {
  claim every at: Junction {
    result.has(at) == services.any(service => service.path.junctions.has(at))
  }

  var served = Set<Junction>()
  for service in services { served.extend(service.path.junctions) }
  served
}

pub data NeighborhoodLoss {
  name: Text,
  unserved_stops: List<Junction> = [],
  loses_all_service: Bool = true,
}

pub NeighborhoodLoss is Json

// Returns each neighborhood in which a stop would lose its service.
pub fn Change.neighborhood_losses(self) -> List<NeighborhoodLoss> {
  var losses = Map<Text, NeighborhoodLoss>()
  for at in @unserved_stops() {
    name = @stops[at].neighborhood
    losses.get_or_insert(unicode.name_key(name), NeighborhoodLoss { name }).unserved_stops.push(at)
  }

  for at in junctions_served(@services_after()) {
    stop = @stops.get(at) else continue
    edit loss = losses.get(unicode.name_key(stop.neighborhood)) else continue
    loss.loses_all_service = false
  }

  losses.values()
}

pub data StopLoad {
  junction: Junction,
  name: Text,
  capacity: Int,
  vehicles_before: Int,
  vehicles_after: Int,
  is_crowded: Bool,  // after the change
}

pub StopLoad is Json

// Returns the load at each stop on the new path, and then at those that are only on the old one.
pub fn Change.stop_loads(self) -> List<StopLoad> {
  (before, after) = (vehicles_at(@services_before()), vehicles_at(@services_after()))
  junctions_served(with_route(with_route([], @after), @before)).filter_map(junction => {
    Stop { name, capacity, .. } = try @stops.get(junction)
    vehicles_after = after.get(junction) else 0
    StopLoad {
      junction,
      name,
      capacity,
      vehicles_before: before.get(junction) else 0,
      vehicles_after,
      is_crowded: vehicles_after > capacity,
    }
  })
}

// A route's vehicles count once at a junction, however often its path passes through.
fn vehicles_at(services: [Service]) -> Map<Junction, Int> {
  var vehicles = Map<Junction, Int>()
  for service in services {
    for at in Set.of(service.path.junctions) { vehicles.get_or_insert(at, 0) += service.vehicles }
  }

  vehicles
}
