// What's true of the stored data as a whole. `State.rules` proves that every change keeps it true,
// so none of it has to be tested as the server runs, which would take a pass over the register.
import ./paths { Path }
import ./state { State }

pub proof fn new_state_is_valid() { claim paths_follow_network(State {}) }

// Overlap is measured on the lengths that paths carry, so each path that may still be measured has
// to agree with the network.
pub spec fn paths_follow_network(state: State) -> Bool {
  routes_follow = every id: Text {
    if state.routes.row(id) is some(route) {
      is_on_network(state, route.service.path)
        and if route.tenure is :on_trial(some(former)) { is_on_network(state, former.path) }
    }
  }

  routes_follow and every id: Text {
    if state.cases.row(id) is some(case) and case.stage is :open {
      is_on_network(state, case.revision.proposal.service.path)
    }
  }
}

// The path has each of its roads once, with the length that the network gives it.
pub spec fn is_on_network(state: State, path: Path) -> Bool {
  path.has_each_road_once() and every leg in path.legs { state.roads.row(leg.road) == leg.metres }
}
