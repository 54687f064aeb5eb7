// Reading and keeping the register of roads and routes.
import error
import ./coverage { Change }
import ./coverage_spec { leaves_unserved, loses_offer, path_offers, unserved_are_named }
import ./hearing { Ruling }
import ./paths { Junctions, MissingRoad, Offer, Path }
import ./routes { Route, Service, Vehicles }
import ./state { State }
import ./streets { Junction, Metres, Road }
import ./validity

// Fails with 400 unless the network has a road from each junction to the next.
pub fn plan_service(state: State, junctions: Junctions, vehicles: Vehicles) -> Service {
  claim succeeds == every i in 1..junctions.size {
    state.roads.row(Road { from: junctions[i - 1], to: junctions[i] }) is not none
  }

  claim if succeeds {
    result.path.junctions == junctions and result.vehicles == vehicles
  }

  claim if succeeds { validity.is_on_network(state.roads, result.path) }

  path = paths.follow(junctions, road => state.roads.get(road)) catch MissingRoad { road } {
    fail error.bad_request("no road leads from junction {road.from} to {road.to}", code: "no_road")
  }

  Service { path: Frozen.of(path), vehicles }
}

pub fn check_operator(state: State, route_id: Str, association: Str) {
  route = state.routes.get(route_id)
    else fail error.bad_request("there's no such route", code: "unknown_route")
  if route.association != association {
    fail error.forbidden("another association runs that route", code: "not_your_route")
  }
}

// Describes running `after` in place of a route. If there's no such route, it's an addition.
pub fn change_to(state: State, route_id: Text?, after: Service?) -> Change {
  claim result.after == after
  claim result.before == if route_id is some(id) { state.routes.row(id)?.service } else { none }
  claim every at: Junction { result.stops.get(at) == state.stops.row(at) }
  claim result.others
    == state.routes.entries().filter(((id, _)) => id != route_id).map(((_, route)) => route.service)
  claim every service: Service, offer: Offer, at: Junction {
    result.offers(service, offer, at) == path_offers(state.stops, service.path, offer, at)
  }

  before = if route_id is some(id) { state.routes.get(id)?.service } else { none }
  var change = Change { stops: state.stops.all().to_map(), others: [], before, after }
  for (id, route) in state.routes.all().to_list() {
    if id != route_id { change.others.push(route.service) }
  }

  change
}

// Ties a Change to the register that it was made from, which are layers 2 and 3 in
// coverage_spec.stet.
proof fn change_has_the_losses(state: State, id: Text, after: Service?) {
  claim every offer: Offer, at: Junction {
    change_to(state, id, after).loses_offer(offer, at) == loses_offer(state, id, after, offer, at)
  }
}

// Enters a route that already runs under a franchise, and so needs no hearing.
pub fn add_route(edit state: State, id: Str, route: Route, now: Moment) {
  claim if succeeds and validity.everyone_has_notice(old state) {
    validity.everyone_has_notice(state)
  }

  state.check_association(route.association)
  state.routes.insert(id, route)
  proof validity.others_keep_notices(old state, state, route.association)
  serve_late_notices(edit state, route.association, now)
}

// Removes a route that was entered by mistake. The notices that it brought its association stand.
pub fn strike_off(edit state: State, id: Str) {
  claim succeeds
    == ((old state).routes.row(id) is not none
      and not validity.is_held_by_case((old state).cases, id)
      and every at: Junction { not leaves_unserved(old state, id, none, at) })

  claim if succeeds {
    state.routes.row(id) is none and state.routes.differs_only_at((old state).routes, id)
  }

  claim identical(state, State { ..old state, routes: state.routes })

  // The harm: a stop on its path is unserved.
  claim if succeeds and (old state).routes.row(id) is some(was) {
    unserved_are_named(state, was.service.path, [])
  }

  claim if succeeds and validity.everyone_has_notice(old state) {
    validity.everyone_has_notice(state)
  }

  if not state.routes.has(id) { fail error.not_found() }
  if state.cases.find(it => it.route_under_way, id) is not none {
    fail error.conflict("that route has a case under way", code: "route_has_case")
  }

  if state.cases.count_by(it => it.route_confirmed, id) > 0 {
    fail error.conflict("the panel has confirmed that route", code: "route_confirmed")
  }

  proof change_has_the_losses(state, id, none)
  if change_to(state, id, none).unserved_stops().first() is some(at) {
    prove leaves_unserved(state, id, none, at)
    fail error.conflict(
      "stop {at} would have no service, which only the panel can allow",
      code: "stop_not_ruled_on",
    )
  }

  state.routes.remove(id)
  proof validity.others_keep_notices(old state, state, none)
}

// Replaces, adds or removes a route on the panel's word. Nothing else changes a route's service.
pub fn carry_out(edit state: State, ruling: Ruling, id: Str, route: Route?) {
  claim succeeds == every at: Junction {
    ruling.unserved_stops.has(at) == leaves_unserved(old state, id, route, at)
  }

  claim if succeeds {
    state.routes.row(id) == route and state.routes.differs_only_at((old state).routes, id)
  }

  // The harm: a stop on the old path is unserved, and the panel never mentioned it.
  claim if succeeds and (old state).routes.row(id) is some(was) {
    unserved_are_named(state, was.service.path, ruling.unserved_stops)
  }

  claim if succeeds
      and validity.paths_follow_network(old state)
      and validity.has_paths_on_network(state.roads, route) {
    validity.paths_follow_network(state)
  }

  claim if succeeds and validity.everyone_has_notice(old state) {
    validity.everyone_has_notice(state)
  }

  proof change_has_the_losses(state, id, route?.service)
  change_to(state, id, route?.service).check_ruled_on(ruling.unserved_stops)
  if route is some(kept) { state.routes.put(id, kept) } else { state.routes.remove(id) }
  proof validity.others_keep_notices(old state, state, route?.association)
  if route is some(kept) { serve_late_notices(edit state, kept.association, ruling.at) }
}

// Once an association's routes have changed, it may be affected by cases that were filed earlier.
fn serve_late_notices(edit state: State, association: Str, now: Moment) {
  claim identical(state, State { ..old state, cases: state.cases })
  claim every id: Text {
    if (old state).cases.row(id) is some(was) and was.stage is :open {
      state.cases.row(id) is some(case)
        and case.stage is :open
        and identical(case.revision.proposal, was.revision.proposal)
        and case.revision.only_adds_notices(was.revision, now)
    } else {
      identical(state.cases.row(id), (old state).cases.row(id))
    }
  }

  claim if validity.others_have_notice(old state, association) {
    validity.everyone_has_notice(state)
  }

  theirs = state.routes.all_with_key(it => it.association, association).values()
  spec all = validity.all_routes(state)
  prove every route in all { route.association != association or theirs.has(route) }
  open = state.open_cases()
  for done, (id, stored) in open {
    invariant every each: Text {
      if state.cases.row(each) is some(case) and case.stage is :open {
        (old state).cases.row(each) is some(was)
          and was.stage is :open
          and identical(case.revision.proposal, was.revision.proposal)
          and case.applicant == was.applicant
          and case.terms == was.terms
          and case.revision.only_adds_notices(was.revision, now)
      }
    }

    invariant every i in 0..done {
      if state.cases.row(open[i].0) is some(case) and case.affects(association, all) {
        case.revision.notices.has(association)
      }
    }

    invariant every i in done..open.size { identical(state.cases.row(open[i].0), some(open[i].1)) }

    var case = copy stored
    proof validity.still_affected(case, association, all, theirs)
    if case.serve_notices(theirs, now) { state.cases.put(id, case) }
  }

  prove identical(validity.all_routes(state), all)
  prove validity.has_notices(state, association)
}

// Adds roads, or corrects their lengths. A road that a path uses keeps its length, or two paths
// would disagree about how much they share.
pub fn save_roads(edit state: State, roads: [(Road, Metres)]) {
  claim if succeeds and validity.paths_follow_network(old state) {
    validity.paths_follow_network(state)
  }

  var corrected = Set<Road>()
  for (road, metres) in roads {
    invariant every each: Road {
      if (old state).roads.row(each) is some(was) {
        corrected.has(each) or state.roads.row(each) == was
      }
    }

    if state.roads.get(road) is some(earlier) and earlier != metres { _ = corrected.add(road) }
    state.roads.put(road, metres)
  }

  if corrected.is_empty() { return }
  check_unused(paths_in_use(state), corrected)
}

// Closes one direction of a street. Closed cases and past revisions have their own copy of its
// length.
pub fn close_road(edit state: State, road: Road) {
  claim if succeeds and validity.paths_follow_network(old state) {
    validity.paths_follow_network(state)
  }

  if not state.roads.has(road) { fail error.not_found() }
  check_unused(paths_in_use(state), Set.of([road]))
  state.roads.remove(road)
}

fn check_unused(in_use: [Frozen<Path>], roads: Set<Road>) {
  claim succeeds == every path in in_use {
    every leg in path.legs { not roads.has(leg.road) }
  }

  for path in in_use {
    road = path.legs.first_where(leg => roads.has(leg.road))?.road else continue
    fail error.conflict("the road from {road.from} to {road.to} is in use", code: "road_in_use")
  }
}

fn paths_in_use(state: State) -> List<Frozen<Path>> {
  claim every id: Text {
    if state.routes.row(id) is some(route) {
      result.has(route.service.path)
        and if route.tenure is :on_trial(some(former)) { result.has(former.path) }
    }
  }

  claim every id: Text {
    if state.cases.row(id) is some(case) and case.stage is :open {
      result.has(case.revision.proposal.service.path)
    }
  }

  state.routes.all().values().flat_map(route => route.paths_held())
    + state.open_cases().map(((_, case)) => case.revision.proposal.service.path)
}
