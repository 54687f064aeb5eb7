// Reports of what a change would do, measured against the register as it is now.
import json { Json }
import settings
import server/http { Request, SignedIn }
import server/verbs { Verbs }
import /src/coverage { Change, NeighborhoodLoss, StopLoad }
import /src/overlap { Overlap }
import /src/paths { Junctions }
import /src/register
import /src/routes { Vehicles }
import /src/state { database }
import /src/streets { Junction }
import /src/terms { Terms }
import /src/trips { BrokenTrips }

pub fn add_routes(edit router: http.Router<Text>) { router.read("POST /previews", preview) }

data Impact is Json {
  overlaps: List<Overlap>,
  unserved_stops: List<Junction>,
  neighborhoods: List<NeighborhoodLoss>,
  stops: List<StopLoad>,
  trips_needing_transfer: Int,
  trips_impossible: Int,
  trips: List<BrokenTrips>,
}

fn report(change: Change, overlaps: [Overlap]) -> Impact {
  broken = trips.broken_by(change)
  Impact {
    overlaps: overlaps.filter(
      each => each.same_direction_metres + each.opposite_direction_metres > 0
    ),
    unserved_stops: change.unserved_stops(),
    neighborhoods: change.neighborhood_losses(),
    stops: change.stop_loads(),
    trips_needing_transfer: broken.sum(each => each.need_transfer.size),
    trips_impossible: broken.sum(each => each.impossible.size),
    trips: broken,
  }
}

// Without a `route`, it's for a new one.
data Draft is Json { association: Text, route: Text?, path: Junctions, vehicles: Vehicles }

fn preview(_: SignedIn<Text>, request: Request, draft: Draft) -> Impact {
  threshold = settings.Given<Terms>.get().threshold
  database.read(request, state => {
    state.check_association(draft.association)
    if draft.route is some(id) { register.check_operator(state, id, draft.association) }
    service = register.plan_service(state, draft.path, draft.vehicles)
    all_routes = state.routes.all().values()
    overlaps = overlap.measure_all(service.path, draft.association, all_routes, threshold)
    report(register.change_to(state, draft.route, service), overlaps)
  })
}
