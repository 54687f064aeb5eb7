// What it means to leave a stop unserved, in the terms that claims use.
//
// A path makes a stop up to four *offers*: it calls there, picks up there, gives a ride from it to
// another stop, or gives a ride to it from one. A *ride* is a pair of stops, with no transfer
// between them. A stop is left *unserved* when it loses any offer, so that no route makes it any
// more. The panel then has to *name* the stop.
//
// That's said at four layers. Each has its spec, and code that's proved to agree with it.
//
// 1. One path, in paths.stet. The spec is `Path.offers`, and the code is `Path.stretch_with`.
// 2. One route's change, as plain values, in coverage.stet. The spec is `Change.leaves_unserved`,
//    and the code is `Change.unserved_stops`, which reports and rulings both use.
// 3. The stored register, before a change. The spec is `leaves_unserved` below, and the code is
//    `register.carry_out` and `register.strike_off`. They ask layer 2 through `register.change_to`,
//    and the lemma beside that proves that it gives this layer's answer.
// 4. The stored register, after a change. The spec is `unserved_are_named` below, which those two
//    functions claim. Its namesake in data_rules.stet checks every change against it, and doesn't
//    use layers 2 and 3, so that it would catch a mistake there.
import server/store
import ./paths { Offer, Path }
import ./routes { Route, Service }
import ./state { State }
import ./streets { Junction, Stop }

type Stops = store.Table<Junction, Stop>

// Layer 3: whether putting `route` in place of the route `id` would leave this stop unserved.
pub spec fn leaves_unserved(state: State, id: Text, route: Route?, at: Junction) -> Bool {
  any offer: Offer { loses_offer(state, id, route?.service, offer, at) }
}

// Whether `at` is a stop to which only the route `id` makes the offer, and `after` wouldn't.
pub spec fn loses_offer(
  state: State,
  id: Text,
  after: Service?,
  offer: Offer,
  at: Junction,
) -> Bool {
  opaque
  is_stop(state, at)
    and route_offers(state, state.routes.row(id), offer, at)
    and not (after is some(service) and path_offers(state.stops, service.path, offer, at))
    and every other: Text {
      other == id or not route_offers(state, state.routes.row(other), offer, at)
    }
}

// Layer 4: whatever a route's old `path` offered a stop that isn't `named`, some route still does.
pub spec fn unserved_are_named(state: State, path: Path, named: [Junction]) -> Bool {
  opaque
  every offer: Offer { keeps_offer(state, path, named, offer) }
}

pub spec fn keeps_offer(state: State, path: Path, named: [Junction], offer: Offer) -> Bool {
  opaque
  every at: Junction {
    if is_stop(state, at) and not named.has(at) and path_offers(state.stops, path, offer, at) {
      is_offered(state, offer, at)
    }
  }
}

pub spec fn is_offered(state: State, offer: Offer, at: Junction) -> Bool {
  any id: Text { route_offers(state, state.routes.row(id), offer, at) }
}

// The rest applies layer 1 to stored rows, for both of the layers above.
spec fn route_offers(state: State, route: Route?, offer: Offer, at: Junction) -> Bool {
  route is some(running) and path_offers(state.stops, running.service.path, offer, at)
}

pub spec fn path_offers(stops: Stops, path: Path, offer: Offer, at: Junction) -> Bool {
  opaque
  path.offers(offer, at, each => stops.row(each) is not none)
}

pub spec fn is_stop(state: State, at: Junction) -> Bool { state.stops.row(at) is not none }
