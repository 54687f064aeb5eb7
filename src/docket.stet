// The steps of a case, as changes to the stored data.
import error
import ./hearing { Application, Case }
import ./state { State }
import ./terms { Terms }

pub fn file(edit state: State, id: Str, application: Application, terms: Terms, now: Moment) {
  case = Case.file(application, terms, state.routes.all().values(), now)
  if state.cases.has_conflict(id, case) {
    fail error.conflict("that route already has a case under way", code: "route_has_case")
  }

  state.cases.insert(id, case)
}
