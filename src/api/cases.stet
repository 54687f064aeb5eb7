// Filing, revising and withdrawing cases, and looking them up.
import error
import json { Json }
import settings
import server/http { Created, Reply, Request, Response, SignedIn }
import server/saved_state { Tx }
import server/verbs { Verbs }
import /src/access
import /src/docket
import /src/hearing { Application, Case, Proposal, Status, status_of }
import /src/names { Name, Remarks }
import /src/paths { Junctions }
import /src/register
import /src/room
import /src/routes { Vehicles }
import /src/state { State, database }
import /src/terms { Terms }
import ./case_views { CaseView, RevisionView }
import ./paging { PageSize }

pub fn add_routes(edit router: http.Router<Text>) {
  router.read("GET /cases", list)
  router.read("GET /cases/:id", show)
  router.read("GET /cases/:id/revisions/:number", show_revision)
  router.write("POST /cases", file)
  router.write("POST /cases/:id/revisions", revise)
  router.write("POST /cases/:id/withdrawal", withdraw)
}

data CasesWanted is http.Query { status: Status?, from: Text = "", limit: PageSize = 100 }
data CaseSummary { id: Text, title: Text, applicant: Text, route: Text, status: Status }
data CasePage is Json { cases: List<CaseSummary>, next: Text? }

// Lists the newest first.
fn list(_: SignedIn<Text>, request: Request, wanted: CasesWanted) -> CasePage {
  database.read(request, state => {
    page = if wanted.status is some(status) {
      state.cases
        .all_with_key(it => it.status, status.name)
        .reversed()
        .page(wanted.from, wanted.limit, summary)
    } else {
      state.cases.all().reversed().page(wanted.from, wanted.limit, summary)
    }

    CasePage { cases: page.items, next: page.next }
  })
}

fn summary(id: Text, case: Case) -> CaseSummary? {
  CaseSummary {
    id,
    title: case.title,
    applicant: case.applicant,
    route: case.route,
    status: status_of(case.stage),
  }
}

fn show(_: SignedIn<Text>, request: Request, id: Str) -> CaseView {
  database.read(request, state => case_views.of_case(state, id))
}

fn show_revision(_: SignedIn<Text>, request: Request, id: Str, number: Int) -> RevisionView {
  database.read(request, state => {
    case = error.found(state.cases.get(id))
    revision = if number == case.revision.number {
      case.revision
    } else {
      error.found(state.past_revisions.get((id, number)))
    }

    case_views.of_revision(state, id, case.terms, revision)
  })
}

// Without a `route`, it's for a new one, which takes the title as its name.
data NewCase is Json {
  title: Name,
  route: Text?,
  path: Junctions,
  vehicles: Vehicles,
  reason: Remarks,
}

fn file(caller: SignedIn<Text>, request: Request, new: NewCase) -> Response {
  (terms, left) = (settings.Given<Terms>.get(), room.measure())
  database.write(request, caller, (state, tx) => {
    applicant = access.association_of(state, tx.user_id)
    if new.route is some(route) { register.check_operator(state, route, applicant) }
    service = register.plan_service(state, new.path, new.vehicles)
    application = Application {
      applicant,
      route: new.route else new_route_id(state, edit tx),
      title: new.title,
      proposal: Proposal { service, reason: new.reason },
    }

    id = tx.new_id()
    docket.file(edit state, id, tx.user_id, application, terms, tx.now)
    left.check(state)
    Created(case_views.of_case(state, id)).respond()
  })
}

fn new_route_id(state: State, edit tx: Tx) -> Text {
  id = tx.new_id()
  if state.routes.has(id) { panic("a new id isn't in use") }
  id
}

data NewRevision is Json { path: Junctions, vehicles: Vehicles, reason: Remarks }

fn revise(caller: SignedIn<Text>, request: Request, id: Str, new: NewRevision) -> Response {
  left = room.measure()
  database.write(request, caller, (state, tx) => {
    access.check_applicant(state, tx.user_id, id)
    service = register.plan_service(state, new.path, new.vehicles)
    docket.revise(edit state, id, tx.user_id, Proposal { service, reason: new.reason }, tx.now)
    left.check(state)
    Created(case_views.of_case(state, id)).respond()
  })
}

fn withdraw(caller: SignedIn<Text>, request: Request, id: Str) -> Response {
  database.write(request, caller, (state, tx) => {
    access.check_applicant(state, tx.user_id, id)
    docket.withdraw(edit state, id, tx.now)
    http.json_of(200, case_views.of_case(state, id))
  })
}
