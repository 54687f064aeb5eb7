// The panel's rulings and renewals. Any panelist enters one on the whole panel's behalf.
import json { Json }
import server/http { Request, Response, SignedIn }
import server/saved_state { Tx }
import server/verbs { Verbs }
import /src/access
import /src/docket
import /src/hearing { Amendment, Conditions, NamedStops, Renewal, Ruling, Trial }
import /src/names { Remarks }
import /src/state { State, database }
import ./case_views

pub fn add_routes(edit router: http.Router<Text>) {
  router.write("POST /cases/:id/renewals", renew)
  router.write("POST /cases/:id/rejection", reject)

  // Their requirements can be long.
  router.with(http.Options { max_body: 1 << 20 }, group => {
    group.write("POST /cases/:id/approval", approve)
    group.write("POST /cases/:id/amendments", amend)
  })

  router.write("POST /cases/:id/complaints/:number/finding", make_finding)
  router.write("POST /cases/:id/confirmation", confirm)
  router.write("POST /cases/:id/reversal", reverse)
}

data NewRenewal is Json { revision: Int, association: Text, reason: Remarks }

fn renew(caller: SignedIn<Text>, request: Request, id: Str, sent: NewRenewal) -> Response {
  database.write(request, caller, (state, tx) => {
    access.check_panelist(state, tx.user_id, id)
    renewal = Renewal { panelist: tx.user_id, at: tx.now, reason: sent.reason }
    docket.renew(edit state, id, sent.revision, sent.association, renewal)
    http.json_of(200, case_views.of_case(state, id))
  })
}

// Fails with 403 unless the caller sits on the panel, and hasn't spoken in the case.
fn ruling_by_caller(
  state: State,
  tx: Tx,
  id: Str,
  reason: Remarks,
  unserved_stops: NamedStops = [],
) -> Ruling {
  access.check_panelist(state, tx.user_id, id)
  Ruling { panelist: tx.user_id, at: tx.now, reason, unserved_stops }
}

// It names the revision, so that the panel doesn't rule on one that it hasn't seen.
data Rejection is Json { revision: Int, reason: Remarks }

fn reject(caller: SignedIn<Text>, request: Request, id: Str, sent: Rejection) -> Response {
  database.write(request, caller, (state, tx) => {
    docket.reject(edit state, id, sent.revision, ruling_by_caller(state, tx, id, sent.reason))
    http.json_of(200, case_views.of_case(state, id))
  })
}

data Approval is Json {
  revision: Int,
  reason: Remarks,
  conditions: Conditions,
  unserved_stops: NamedStops = [],
}

fn approve(caller: SignedIn<Text>, request: Request, id: Str, sent: Approval) -> Response {
  database.write(request, caller, (state, tx) => {
    approval = ruling_by_caller(state, tx, id, sent.reason, sent.unserved_stops)
    trial = Trial { approval, first_conditions: sent.conditions }
    docket.approve(edit state, id, sent.revision, trial)
    http.json_of(200, case_views.of_case(state, id))
  })
}

data NewAmendment is Json { reason: Remarks, conditions: Conditions }

fn amend(caller: SignedIn<Text>, request: Request, id: Str, sent: NewAmendment) -> Response {
  database.write(request, caller, (state, tx) => {
    ruling = ruling_by_caller(state, tx, id, sent.reason)
    docket.amend(edit state, id, Amendment { ruling, conditions: sent.conditions })
    http.json_of(200, case_views.of_case(state, id))
  })
}

data NewFinding is Json { upheld: Bool, reason: Remarks }

fn make_finding(
  caller: SignedIn<Text>,
  request: Request,
  id: Str,
  number: Int,
  sent: NewFinding,
) -> Response {
  database.write(request, caller, (state, tx) => {
    ruling = ruling_by_caller(state, tx, id, sent.reason)
    docket.make_finding(edit state, (id, number), sent.upheld, ruling)
    http.json_of(200, case_views.of_complaint(state, (id, number)))
  })
}

data Confirmation is Json { reason: Remarks }

fn confirm(caller: SignedIn<Text>, request: Request, id: Str, sent: Confirmation) -> Response {
  database.write(request, caller, (state, tx) => {
    docket.confirm(edit state, id, ruling_by_caller(state, tx, id, sent.reason))
    http.json_of(200, case_views.of_case(state, id))
  })
}

data Reversal is Json { reason: Remarks, unserved_stops: NamedStops = [] }

fn reverse(caller: SignedIn<Text>, request: Request, id: Str, sent: Reversal) -> Response {
  database.write(request, caller, (state, tx) => {
    docket.reverse(
      edit state,
      id,
      ruling_by_caller(state, tx, id, sent.reason, sent.unserved_stops),
    )
    http.json_of(200, case_views.of_case(state, id))
  })
}
