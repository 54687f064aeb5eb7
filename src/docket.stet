// The steps of a case, as changes to the stored data.
import error
import ./complaints { Finding, Reply, Submission }
import ./hearing { Amendment, Answer, Application, Case, Proposal, Renewal, Ruling, Trial }
import ./register
import ./routes { Route }
import ./state { AnswerKey, ComplaintKey, State }
import ./terms { Terms }
import ./validity

pub fn file(
  edit state: State,
  id: Str,
  member: Str,
  application: Application,
  terms: Terms,
  now: Moment,
) {
  case = Case.file(application, terms, state.routes.all().values(), now)
  if state.cases.find(it => it.route_under_way, case.route) is not none {
    fail error.conflict("that route already has a case under way", code: "route_has_case")
  }

  state.cases.insert(id, case)
  state.speakers.put((id, member), ())
}

pub fn revise(edit state: State, id: Str, member: Str, proposal: Proposal, now: Moment) {
  var case = error.found(state.cases.get(id))
  state.past_revisions.insert((id, case.revision.number), case.revision)
  case.revise(proposal, state.routes.all().values(), now)
  state.cases.put(id, case)
  state.speakers.put((id, member), ())
}

pub fn withdraw(edit state: State, id: Str, now: Moment) {
  var case = error.found(state.cases.get(id))
  case.withdraw(now)
  state.cases.put(id, case)
}

// A later answer replaces an earlier one.
pub fn answer(edit state: State, key: AnswerKey, given: Answer) {
  (id, revision, association) = key
  error.found(state.cases.get(id)).check_answer(revision, association, given.at)
  if state.answers.get(key) is some(replaced) { state.speakers.put((id, replaced.member), ()) }
  state.answers.put(key, given)
}

pub fn renew(edit state: State, id: Str, revision: Int, association: Str, renewal: Renewal) {
  var case = error.found(state.cases.get(id))
  case.renew(revision, association, renewal)
  state.cases.put(id, case)
}

pub fn reject(edit state: State, id: Str, revision: Int, ruling: Ruling) {
  var case = error.found(state.cases.get(id))
  case.reject(revision, ruling, state.routes.all().values())
  state.cases.put(id, case)
}

pub fn approve(edit state: State, id: Str, revision: Int, trial: Trial) {
  var case = error.found(state.cases.get(id))
  service = case.approve(revision, trial, state.routes.all().values())
  state.cases.put(id, case)

  current = state.routes.get(case.route)
  route = Route {
    association: current?.association else case.applicant,
    name: current?.name else case.title,
    service,
    tenure: :on_trial(current?.service),
  }

  register.carry_out(edit state, trial.approval, case.route, route)
}

// Returns the new complaint's number.
pub fn complain(edit state: State, id: Str, submission: Submission) -> Int {
  case = error.found(state.cases.get(id))
  complaint = submission.admit(case, state.has_standing(submission.association, case))
  complaints.check_limit(count_pending(state, id, complaint.association))

  number = state.complaints.count_under(id) + 1
  state.complaints.insert((id, number), complaint)
  state.speakers.put((id, submission.member), ())
  number
}

fn count_pending(state: State, id: Str, association: Str) -> Int {
  state.pending_complaints(id).count(key => {
    state.complaints.read(key, complaint => complaint.association == association) == true
  })
}

pub fn reply(edit state: State, key: ComplaintKey, given: Reply) {
  state.dispute(key).check_reply(error.found(state.cases.get(key.0)), given.at)
  state.replies.insert(key, given)
  state.speakers.put((key.0, given.member), ())
}

pub fn make_finding(edit state: State, key: ComplaintKey, upheld: Bool, ruling: Ruling) {
  case = error.found(state.cases.get(key.0))
  state.dispute(key).check_finding(case, ruling.at)
  amendments_before = case.running_trial().amendments.size
  state.findings.insert(key, Finding { upheld, ruling, amendments_before })
}

pub fn amend(edit state: State, id: Str, amendment: Amendment) {
  var case = error.found(state.cases.get(id))
  case.amend(amendment)
  state.cases.put(id, case)

  var route = state.route_on_trial(case)
  route.service.vehicles = amendment.conditions.vehicles
  register.carry_out(edit state, amendment.ruling, case.route, route)
}

pub fn confirm(edit state: State, id: Str, ruling: Ruling) {
  var case = error.found(state.cases.get(id))
  trial = case.running_trial()
  case.confirm(ruling)
  check_complaints_settled(state, id, trial)
  state.cases.put(id, case)
  route = Route { ..state.route_on_trial(case), tenure: :settled }
  register.carry_out(edit state, ruling, case.route, route)
}

fn check_complaints_settled(state: State, id: Str, trial: Trial) {
  claim succeeds == validity.are_settled(state.complaints, state.findings, id, trial)

  for key in state.complaints.all().under(id).keys() {
    complaints.check_settled(key.1, state.findings.get(key), trial)
  }
}

pub fn reverse(edit state: State, id: Str, ruling: Ruling) {
  var case = error.found(state.cases.get(id))
  case.reverse(ruling)
  state.cases.put(id, case)
  register.carry_out(edit state, ruling, case.route, state.route_on_trial(case).reversed())
}
