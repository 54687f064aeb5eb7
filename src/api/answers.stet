// Associations look up their notices, and consent or object.
import error
import json { Json }
import server/http { Request, Response, SignedIn }
import server/verbs { Verbs }
import /src/access
import /src/docket
import /src/hearing { Answer, Stance, Status }
import /src/names { Remarks }
import /src/overlap
import /src/state { State, database }
import ./case_views { ComplaintView, NoticeView }

pub fn add_routes(edit router: http.Router<Text>) {
  router.read("GET /associations/:id/notices", list_notices)
  router.write("PUT /cases/:id/answer", answer)
}

data Summons { case: Text, title: Text, revision: Int, notice: NoticeView }
data OpenTrial { case: Text, title: Text, ends_at: Moment }
data Charge { case: Text, title: Text, complaint: ComplaintView }

data SummonsList is Json {
  notices: List<Summons>,
  trials: List<OpenTrial>,
  complaints: List<Charge>,
}

// Lists the open cases in which an association has notice, the trials that it can complain about,
// and the complaints that are pending against its own.
fn list_notices(_: SignedIn<Text>, request: Request, id: Str) -> SummonsList {
  now = Clock.now()
  database.read(request, state => {
    _ = error.found(state.associations.get(id))
    notices = state.open_cases().filter_map(((case_id, case)) => {
      served = try case.revision.notices.get(id)
      revision = case.revision.number
      notice = case_views.of_notice(state, (case_id, revision, id), case.terms, served)
      Summons { case: case_id, title: case.title, revision, notice }
    })

    SummonsList {
      notices,
      trials: trials_open_to(state, id, now),
      complaints: pending_against(state, id),
    }
  })
}

fn trials_open_to(state: State, association: Str, now: Moment) -> List<OpenTrial> {
  theirs = state.routes.all_with_key(it => it.association, association).values()
  their_roads = overlap.roads_held(theirs, association)
  var trials = List<OpenTrial>()
  for row in state.cases.all_with_key(it => it.status, Status.on_trial.name) {
    case = row.value()

    // Measuring every trial could take seconds, and most share no road with the association.
    may_have_standing = case.revision.notices.has(association)
      or case.revision.proposal.service.path.legs.any(leg => their_roads.has(leg.road))
    if not may_have_standing { continue }

    ends_at = case.trial()?.ends_at() else panic("the case is on trial")
    if now < ends_at and case.gives_standing(association, theirs) {
      trials.push(OpenTrial { case: row.key(), title: case.title, ends_at })
    }
  }

  trials
}

fn pending_against(state: State, association: Str) -> List<Charge> {
  var charges = List<Charge>()
  for row in state.cases.all_with_key(it => it.applicant, association) {
    case = row.value()
    if case.stage is not :on_trial(_) { continue }
    for key in state.pending_complaints(row.key()) {
      complaint = case_views.of_complaint_in(state, key, case)
      charges.push(Charge { case: key.0, title: case.title, complaint })
    }
  }

  charges
}

// It names the revision, so that nobody consents to one that was filed after they last looked.
data NewAnswer is Json { revision: Int, stance: Stance, reason: Remarks? }

fn answer(caller: SignedIn<Text>, request: Request, id: Str, new: NewAnswer) -> Response {
  if new.stance is :object {
    _ = error.check_field("reason", new.reason, "is needed to object")
  }

  database.write(request, caller, (state, tx) => {
    tx.allow_when_full()  // The period runs on, even while there's no room for other writes.
    association = access.association_of(state, tx.user_id)
    given = Answer { stance: new.stance, reason: new.reason, member: tx.user_id, at: tx.now }
    docket.answer(edit state, (id, new.revision, association), given)
    http.json_of(200, given)
  })
}
