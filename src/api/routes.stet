// The register of jeepney routes.
import error
import json { Json }
import server/http { Created, Reply, Request, Response, SignedIn, Staff }
import server/verbs { Verbs }
import /src/names { Name }
import /src/paths { Junctions }
import /src/register
import /src/routes { Route, Vehicles }
import /src/state { database }
import ./paging { PageWanted }

pub fn add_routes(edit router: http.Router<Text>) {
  router.read("GET /routes", list)
  router.read("GET /routes/:id", show)
  router.write("POST /routes", create)
  router.write("DELETE /routes/:id", strike_off)
}

data RouteView is Json {
  id: Text,
  association: Text,
  name: Text,
  path: Junctions,
  metres: Int,
  vehicles: Int,
  is_on_trial: Bool,
}

fn view(id: Str, route: Route) -> RouteView {
  RouteView {
    id,
    association: route.association,
    name: route.name,
    path: route.service.path.junctions,
    metres: route.service.path.metres(),
    vehicles: route.service.vehicles,
    is_on_trial: route.tenure is :on_trial(_),
  }
}

data RoutePage is Json { routes: List<RouteView>, next: Text? }

fn list(_: SignedIn<Text>, request: Request, wanted: PageWanted) -> RoutePage {
  database.read(request, state => {
    page = state.routes.all().page(wanted.from, wanted.limit, (id, route) => view(id, route))
    RoutePage { routes: page.items, next: page.next }
  })
}

fn show(_: SignedIn<Text>, id: Str) -> RouteView {
  view(id, error.found(database.state().routes.get(id)))
}

data NewRoute is Json { association: Text, name: Name, path: Junctions, vehicles: Vehicles }

fn create(clerk: Staff<Text>, request: Request, new: NewRoute) -> Response {
  database.write(request, clerk, (state, tx) => {
    service = register.plan_service(state, new.path, new.vehicles)
    (id, route) = (tx.new_id(), Route { association: new.association, name: new.name, service })
    register.add_route(edit state, id, route, tx.now)
    Created(view(id, route)).respond()
  })
}

fn strike_off(clerk: Staff<Text>, request: Request, id: Str) -> Response {
  database.write(request, clerk, (state, _) => {
    register.strike_off(edit state, id)
    http.empty(204)
  })
}
