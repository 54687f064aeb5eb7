// What changing one route does to the stops: which it leaves unserved, and which get crowded.
import error
import json { Json }
import unicode
import ./paths { Offer }
import ./routes { Service }
import ./streets { Junction, Stop }

// One route goes from `before` to `after`, while the `others` run on. A new route has no `before`,
// and one that's taken off the road has no `after`.
pub data Change {
  stops: Map<Junction, Stop>,
  others: List<Service>,
  before: Service?,
  after: Service?,
}

pub fn Change.services_before(self) -> List<Service> { with_route(@others, @before) }

pub fn Change.services_after(self) -> List<Service> { with_route(@others, @after) }

fn with_route(others: [Service], route: Service?) -> List<Service> {
  var services = copy others
  if route is some(service) { services.push(service) }
  services
}

// Returns the stops that would lose their last route, pick-up, ride to another stop or ride from
// one, in the order of the old path.
pub fn Change.unserved_stops(self) -> List<Junction> {
  claim every at: Junction { result.has(at) == @leaves_unserved(at) }

  before = @before else return []
  lost = Offer.all.flat_map(offer => @stops_losing(offer))
  prove every offer: Offer, at: Junction {
    if @loses_offer(offer, at) { lost.has(at) }
  } by {
    cases offer
  }

  Set.of(before.path.junctions).filter(at => lost.has(at)).keys()
}

fn Change.stops_losing(self, offer: Offer) -> List<Junction> {
  claim every at: Junction { result.has(at) == @loses_offer(offer, at) }
  claim every at in result { calls_at(@before, at) }

  before = @before else return []
  kept = @junctions_offered(offer, @services_after())
  before.path.stretch_with(offer, @stops).filter(at => @stops.has(at) and not kept.has(at))
}

// Fails unless the panel has named exactly the stops that would be unserved. Naming others is
// refused too, or a list of every stop would do for any ruling.
pub fn Change.check_ruled_on(self, named: [Junction]) {
  claim succeeds == every at: Junction { named.has(at) == @leaves_unserved(at) }

  // The harm: no route calls or picks up at a stop any more, and the panel never mentioned it.
  claim if succeeds {
    every at, _ in @stops {
      if not named.has(at) {
        (not @is_offered(:call, at, @before) or @is_offered(:call, at, @after))
          and (not @is_offered(:pickup, at, @before) or @is_offered(:pickup, at, @after))
      }
    }
  }

  // Or a stop has a ride to another today and none tomorrow, or likewise from one.
  claim if succeeds {
    every from: Junction, to: Junction {
      if @has_ride(from, to, @before) {
        (named.has(from) or any other: Junction { @has_ride(from, other, @after) })
          and (named.has(to) or any other: Junction { @has_ride(other, to, @after) })
      }
    }
  }

  unserved = @unserved_stops()
  if unserved.first_where(at => not named.has(at)) is some(at) {
    fail error.conflict(
      "stop {at} would have no service, so the ruling has to name it",
      code: "stop_not_ruled_on",
    )
  }

  if named.first_where(at => not unserved.has(at)) is some(at) {
    fail error.conflict(
      "junction {at} isn't a stop that would lose its service",
      code: "stop_not_unserved",
    )
  }
}

// The stops among these junctions are just those to which one of the services makes the offer.
fn Change.junctions_offered(self, offer: Offer, services: [Service]) -> Set<Junction> {
  claim every at, _ in @stops {
    result.has(at) == services.any(service => @offers(service, offer, at))
  }

  var served = Set<Junction>()
  for service in services { served.extend(service.path.stretch_with(offer, @stops)) }
  served
}

pub data NeighborhoodLoss {
  name: Text,
  unserved_stops: List<Junction> = [],
  loses_all_service: Bool = true,
}

pub NeighborhoodLoss is Json

// Returns each neighborhood in which a stop would be unserved.
pub fn Change.neighborhood_losses(self) -> List<NeighborhoodLoss> {
  claim every at: Junction {
    if @leaves_unserved(at) { result.any(loss => loss.unserved_stops.has(at)) }
  }

  claim every loss in result { @is_real_loss(loss) }
  claim every loss in result {
    loss.loses_all_service == not any at, _ in @stops {
      @is_in(at, loss.name) and @is_offered(:ride_from, at, @after)
    }
  }

  var losses = Map<Text, NeighborhoodLoss>()
  unserved = @unserved_stops()
  for done, at in unserved {
    invariant every key, loss in losses {
      key == unicode.name_key(loss.name) and loss.loses_all_service and @is_real_loss(loss)
    }

    invariant every each in unserved[..done] {
      @stops.get(each) is some(stop)
        and losses.get(unicode.name_key(stop.neighborhood)) is some(loss)
        and loss.unserved_stops.has(each)
    }

    name = @stops[at].neighborhood
    losses.get_or_insert(unicode.name_key(name), NeighborhoodLoss { name }).unserved_stops.push(at)
  }

  starts = @junctions_offered(:ride_from, @services_after())
  for at in starts {
    invariant every key, loss in losses {
      key == unicode.name_key(loss.name) and @is_real_loss(loss)
    }

    invariant every each in unserved {
      @stops.get(each) is some(stop)
        and losses.get(unicode.name_key(stop.neighborhood)) is some(loss)
        and loss.unserved_stops.has(each)
    }

    invariant every _, loss in losses {
      loss.loses_all_service
        == not any each in starts { not _rest.has(each) and @is_in(each, loss.name) }
    }

    stop = @stops.get(at) else continue
    edit loss = losses.get(unicode.name_key(stop.neighborhood)) else continue
    loss.loses_all_service = false
  }

  losses.values()
}

pub data StopLoad {
  junction: Junction,
  name: Text,
  capacity: Int,
  vehicles_before: Int,
  vehicles_after: Int,
  is_crowded: Bool,  // after the change
}

pub StopLoad is Json

// Returns the load at each stop on the new path, and then at those that are only on the old one.
pub fn Change.stop_loads(self) -> List<StopLoad> {
  claim every load in result {
    @stops.get(load.junction)?.capacity == load.capacity
      and load.vehicles_before == @load_with(@before, load.junction)
      and load.vehicles_after == @load_with(@after, load.junction)
      and load.is_crowded == (load.vehicles_after > load.capacity)
  }

  claim every at, _ in @stops {
    result.any(load => load.junction == at) == (calls_at(@before, at) or calls_at(@after, at))
  }

  (before, after) = (vehicles_at(@services_before()), vehicles_at(@services_after()))
  var new_then_old = List<Service>()
  if @after is some(service) { new_then_old.push(service) }
  if @before is some(service) { new_then_old.push(service) }

  @junctions_offered(:call, new_then_old).filter_map(junction => {
    Stop { name, capacity, .. } = try @stops.get(junction)
    vehicles_after = after.get(junction) else 0
    StopLoad {
      junction,
      name,
      capacity,
      vehicles_before: before.get(junction) else 0,
      vehicles_after,
      is_crowded: vehicles_after > capacity,
    }
  })
}

// A route's vehicles count once at a junction, however often its path passes through.
fn vehicles_at(services: [Service]) -> Map<Junction, Int> {
  claim every at: Junction { (result.get(at) else 0) == load_at(services, at) }

  var vehicles = Map<Junction, Int>()
  for done, service in services {
    invariant every each: Junction {
      (vehicles.get(each) else 0) == load_at(services[..done], each)
    }

    junctions = Set.of(service.path.junctions)
    for at in junctions {
      invariant every each: Junction {
        is_counted = service.path.junctions.has(each) and not _rest.has(each)
        (vehicles.get(each) else 0)
          == load_at(services[..done], each) + if is_counted { Int(service.vehicles) } else { 0 }
      }

      vehicles.get_or_insert(at, 0) += service.vehicles
    }
  }

  vehicles
}

// The rest of this file is the terms that the claims use. coverage_spec.stet says how they fit with
// those about a path and about the register.
spec fn Change.leaves_unserved(self, at: Junction) -> Bool {
  any offer: Offer { @loses_offer(offer, at) }
}

// Whether there's a stop at this junction, which gets the offer now and wouldn't afterward.
pub spec fn Change.loses_offer(self, offer: Offer, at: Junction) -> Bool {
  @stops.has(at) and @is_offered(offer, at, @before) and not @is_offered(offer, at, @after)
}

// Whether anything makes the offer at this junction, with `route` running beside the others.
spec fn Change.is_offered(self, offer: Offer, at: Junction, route: Service?) -> Bool {
  (route is some(service) and @offers(service, offer, at))
    or @others.any(other => @offers(other, offer, at))
}

pub spec fn Change.offers(self, service: Service, offer: Offer, at: Junction) -> Bool {
  opaque
  service.path.offers(offer, at, each => @stops.has(each))
}

// Whether anything carries passengers between these stops, with `route` running beside the others.
spec fn Change.has_ride(self, from: Junction, to: Junction, route: Service?) -> Bool {
  @stops.has(from)
    and @stops.has(to)
    and ((route is some(service) and service.path.carries(from, to))
      or @others.any(other => other.path.carries(from, to)))
}

spec fn calls_at(route: Service?, at: Junction) -> Bool {
  route is some(service) and service.path.junctions.has(at)
}

// It lists at least one stop, and just stops of that neighborhood which would be unserved.
spec fn Change.is_real_loss(self, loss: NeighborhoodLoss) -> Bool {
  loss.unserved_stops.size > 0
    and every at in loss.unserved_stops { @leaves_unserved(at) and @is_in(at, loss.name) }
}

spec fn Change.is_in(self, at: Junction, neighborhood: Text) -> Bool {
  @stops.get(at) is some(stop)
    and unicode.name_key(stop.neighborhood) == unicode.name_key(neighborhood)
}

// The vehicles that call at this junction, with `route` running beside the others.
spec fn Change.load_with(self, route: Service?, at: Junction) -> Int {
  own = if route is some(service) and calls_at(route, at) { Int(service.vehicles) } else { 0 }
  own + load_at(@others, at)
}

spec fn load_at(services: [Service], at: Junction) -> Int {
  services.sum(service => if service.path.junctions.has(at) { Int(service.vehicles) } else { 0 })
}
