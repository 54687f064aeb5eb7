// What's true of the stored data as a whole. `State.rules` proves that every change keeps it true,
// so none of it has to be tested as the server runs, which would take a pass over the register.
import server/store
import ./paths { Path }
import ./routes { Route }
import ./state { State }
import ./streets { Junction, Metres, Road }

pub type Network = store.Table<Road, Metres>

pub proof fn new_state_is_valid() { claim paths_follow_network(State {}) }

// Overlap is measured on the lengths that paths carry, so each path that may still be measured has
// to agree with the network.
pub spec fn paths_follow_network(state: State) -> Bool {
  routes_follow = every id: Text { has_paths_on_network(state.roads, state.routes.row(id)) }
  routes_follow and every id: Text {
    if state.cases.row(id) is some(case) and case.stage is :open {
      is_on_network(state.roads, case.revision.proposal.service.path)
    }
  }
}

pub spec fn has_paths_on_network(roads: Network, route: Route?) -> Bool {
  if route is some(running) {
    is_on_network(roads, running.service.path)
      and if running.tenure is :on_trial(some(former)) { is_on_network(roads, former.path) }
  }
}

// The path has each of its roads once, with the length that the network gives it.
pub spec fn is_on_network(roads: Network, path: Path) -> Bool {
  opaque
  path.has_each_road_once() and every leg in path.legs { roads.row(leg.road) == leg.metres }
}

// Each stop on the path still has a route, or is among those `named`.
pub spec fn is_served_or_named(state: State, path: Path, named: [Junction]) -> Bool {
  opaque
  every at in path.junctions {
    named.has(at)
      or state.stops.row(at) is none
      or any id: Text { calls_at(state.routes.row(id), at) }
  }
}

pub spec fn calls_at(route: Route?, at: Junction) -> Bool {
  route is some(running) and running.service.path.junctions.has(at)
}
