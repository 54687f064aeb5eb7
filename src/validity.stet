// What's true of the stored data as a whole, and the terms that claims about it use. `State.rules`
// proves that every change keeps the three facts in `new_state_is_valid` true. They aren't tested
// as the server runs, since that would measure every open case against the whole register.
import server/store
import ./complaints { Complaint, Finding }
import ./hearing { Case, Trial }
import ./overlap
import ./paths { Path }
import ./routes { Route }
import ./state { CaseIndexes, ComplaintKey, State }
import ./streets { Metres, Road }

pub type Network = store.Table<Road, Metres>

pub proof fn new_state_is_valid() {
  claim everyone_has_notice(State {})
    and paths_follow_network(State {})
    and trials_match_routes(State {})
}

// There's never a saved moment at which an open case affects an association that hasn't been told.
// So the change that brings one in, whichever route or case it edits, also serves its notice.
pub spec fn everyone_has_notice(state: State) -> Bool {
  every association: Text { has_notices(state, association) }
}

pub spec fn others_have_notice(state: State, changed: Text?) -> Bool {
  every association: Text { association == changed or has_notices(state, association) }
}

pub spec fn has_notices(state: State, association: Text) -> Bool {
  every id: Text {
    if state.cases.row(id) is some(case)
        and case.stage is :open
        and case.affects(association, all_routes(state)) {
      case.revision.notices.has(association)
    }
  }
}

pub spec fn all_routes(state: State) -> [Route] {
  state.routes.entries().map(((_, route)) => route)
}

// A change to the register can only bring in the association whose routes were added or edited.
pub proof fn others_keep_notices(before: State, after: State, changed: Text?) {
  require identical(after.cases, before.cases)
  require every id: Text {
    if after.routes.row(id) is some(route) and route.association != changed {
      before.routes.row(id) == route
    }
  }

  claim if everyone_has_notice(before) { others_have_notice(after, changed) }

  prove every association: Text {
    if association != changed and has_notices(before, association) {
      has_notices(after, association)
    }
  } by {
    prove every id: Text {
      if after.cases.row(id) is some(case) and case.affects(association, all_routes(after)) {
        case.affects(association, all_routes(before))
      }
    } by {
      if after.cases.row(id) is some(case) {
        still_affected(case, association, all_routes(after), all_routes(before))
      }
    }
  }
}

pub proof fn still_affected(case: Case, association: Text, fewer: [Route], more: [Route]) {
  require every route in fewer { route.association != association or more.has(route) }
  claim if case.affects(association, fewer) { case.affects(association, more) }

  if case.affects(association, fewer) {
    path = case.revision.proposal.service.path
    overlap.own_routes_decide(association, path, case.applicant, fewer, more, case.terms.threshold)
  }
}

// Overlap is measured on the lengths that paths carry, so each path that may still be measured has
// to agree with the network.
pub spec fn paths_follow_network(state: State) -> Bool {
  routes_follow = every id: Text { has_paths_on_network(state.roads, state.routes.row(id)) }
  routes_follow and every id: Text {
    if state.cases.row(id) is some(case) and case.stage is :open {
      is_on_network(state.roads, case.revision.proposal.service.path)
    }
  }
}

pub spec fn has_paths_on_network(roads: Network, route: Route?) -> Bool {
  if route is some(running) {
    is_on_network(roads, running.service.path)
      and if running.tenure is :on_trial(some(former)) { is_on_network(roads, former.path) }
  }
}

// The path has each of its roads once, with the length that the network gives it.
pub spec fn is_on_network(roads: Network, path: Path) -> Bool {
  opaque
  path.has_each_road_once() and every leg in path.legs { roads.row(leg.road) == leg.metres }
}

// A route has one case under way at most, and is on trial for as long as that case is. So no second
// approval can overwrite the service that a reversal would bring back, and a reversal finds it
// there.
pub spec fn trials_match_routes(state: State) -> Bool {
  every id: Text {
    if state.cases.row(id) is some(case) and is_under_way(case) {
      (case.stage is :open or state.routes.row(case.route)?.tenure is some(:on_trial(_)))
        and every other: Text {
          if state.cases.row(other) is some(rival)
              and is_under_way(rival)
              and rival.route == case.route {
            other == id
          }
        }
    }
  }
}

spec fn is_under_way(case: Case) -> Bool { case.stage is :open | :on_trial(_) }

// Some case about the route is under way, or has been confirmed.
pub spec fn is_held_by_case(
  cases: store.Table<Text, Case, store.InMemory, CaseIndexes>,
  route: Text,
) -> Bool {
  any id: Text {
    cases.row(id) is some(case)
      and case.route == route
      and case.stage is :open | :on_trial(_) | :confirmed(_, _)
  }
}

// Each complaint in the case has a finding, and an amendment has followed each that upholds one.
pub spec fn are_settled(
  made: store.Table<ComplaintKey, Complaint>,
  findings: store.Table<ComplaintKey, Finding>,
  case: Text,
  trial: Trial,
) -> Bool {
  opaque
  every key: ComplaintKey {
    if key.0 == case and made.row(key) is not none {
      complaints.is_settled(findings.row(key), trial)
    }
  }
}
