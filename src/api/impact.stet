// Reports of what a change would do, measured against the register as it is now.
import error
import json { Json }
import settings
import server/http { Request, SignedIn }
import server/verbs { Verbs }
import /src/coverage { Change, NeighborhoodLoss, StopLoad }
import /src/overlap { Overlap }
import /src/paths { Junctions }
import /src/register
import /src/routes { Vehicles }
import /src/state { database }
import /src/streets { Junction }
import /src/terms { Terms }
import /src/trips { BrokenTrips }

pub fn add_routes(edit router: http.Router<Text>) {
  router.read("POST /previews", preview)
  router.read("GET /cases/:id/impact", of_case)
}

data Impact is Json {
  overlaps: List<Overlap>,
  unserved_stops: List<Junction>,
  neighborhoods: List<NeighborhoodLoss>,
  stops: List<StopLoad>,
  trips_needing_transfer: Int,
  trips_impossible: Int,
  trips: List<BrokenTrips>,
}

fn report(change: Change, overlaps: [Overlap]) -> Impact {
  broken = trips.broken_by(change)
  Impact {
    overlaps: overlaps.filter(
      each => each.same_direction_metres + each.opposite_direction_metres > 0
    ),
    unserved_stops: change.unserved_stops(),
    neighborhoods: change.neighborhood_losses(),
    stops: change.stop_loads(),
    trips_needing_transfer: broken.sum(each => each.need_transfer.size),
    trips_impossible: broken.sum(each => each.impossible.size),
    trips: broken,
  }
}

// Without a `route`, it's for a new one.
data Draft is Json { association: Text, route: Text?, path: Junctions, vehicles: Vehicles }

fn preview(_: SignedIn<Text>, request: Request, draft: Draft) -> Impact {
  threshold = settings.Given<Terms>.get().threshold
  database.read(request, state => {
    state.check_association(draft.association)
    if draft.route is some(id) { register.check_operator(state, id, draft.association) }
    service = register.plan_service(state, draft.path, draft.vehicles)
    all_routes = state.routes.all().values()
    overlaps = overlap.measure_all(service.path, draft.association, all_routes, threshold)
    report(register.change_to(state, draft.route, service), overlaps)
  })
}

// Reports on what the panel would do next: approving an open case, or reversing one on trial.
fn of_case(_: SignedIn<Text>, request: Request, id: Str) -> Impact {
  database.read(request, state => {
    case = error.found(state.cases.get(id))
    match case.stage {
      :open => {
        (service, all_routes) = (case.revision.proposal.service, state.routes.all().values())
        overlaps =
          overlap.measure_all(service.path, case.applicant, all_routes, case.terms.threshold)
        report(register.change_to(state, case.route, service), overlaps)
      }
      :on_trial(_) => {
        former = state.route_on_trial(case).reversed()
        report(register.change_to(state, case.route, former?.service), [])
      }
      :withdrawn(_) | :rejected(_) | :confirmed(_, _) | :reversed(_, _) =>
        fail error.conflict("the case is closed", code: "closed")
    }
  })
}
