// Filing cases, and looking them up.
import json { Json }
import settings
import server/http { Created, Reply, Request, Response, SignedIn }
import server/verbs { Verbs }
import /src/access
import /src/docket
import /src/hearing { Application, Proposal }
import /src/names { Name, Remarks }
import /src/paths { Junctions }
import /src/register
import /src/routes { Vehicles }
import /src/state { database }
import /src/terms { Terms }
import ./case_views { CaseView }

pub fn add_routes(edit router: http.Router<Text>) {
  router.read("GET /cases/:id", show)
  router.write("POST /cases", file)
}

fn show(_: SignedIn<Text>, request: Request, id: Str) -> CaseView {
  database.read(request, state => case_views.of_case(state, id))
}

// Without a `route`, it's for a new one, which takes the title as its name.
data NewCase is Json {
  title: Name,
  route: Text?,
  path: Junctions,
  vehicles: Vehicles,
  reason: Remarks,
}

fn file(caller: SignedIn<Text>, request: Request, new: NewCase) -> Response {
  terms = settings.Given<Terms>.get()
  database.write(request, caller, (state, tx) => {
    applicant = access.association_of(state, tx.user_id)
    if new.route is some(route) { register.check_operator(state, route, applicant) }
    service = register.plan_service(state, new.path, new.vehicles)
    application = Application {
      applicant,
      route: new.route else tx.new_id(),
      title: new.title,
      proposal: Proposal { service, reason: new.reason },
    }

    id = tx.new_id()
    docket.file(edit state, id, application, terms, tx.now)
    Created(case_views.of_case(state, id)).respond()
  })
}
