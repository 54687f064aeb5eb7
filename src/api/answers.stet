// Associations look up their notices, and consent or object.
import error
import json { Json }
import server/http { Request, Response, SignedIn }
import server/verbs { Verbs }
import /src/access
import /src/docket
import /src/hearing { Answer, Stance, Status }
import /src/names { Remarks }
import /src/overlap
import /src/state { State, database }
import ./case_views { ComplaintView, NoticeView }
import ./short_writes

pub fn add_routes(edit router: http.Router<Text>) {
  router.read("GET /associations/:id/notices", list_notices)
  router.write("PUT /cases/:id/answer", answer)
}

data Summons { case: Text, title: Text, revision: Int, notice: NoticeView }
data OpenTrial { case: Text, title: Text, ends_at: Moment }
data Charge { case: Text, title: Text, complaint: ComplaintView }

data SummonsList is Json {
  notices: List<Summons>,
  trials: List<OpenTrial>,
  complaints: List<Charge>,
}

// Lists the open cases in which an association has notice, the trials that it can complain about,
// and the complaints that are pending against its own. It reads each case where it is, since a full
// server has no room for a copy of the docket.
fn list_notices(_: SignedIn<Text>, request: Request, id: Str) -> SummonsList {
  now = Clock.now()
  database.read(request, state => {
    _ = error.found(state.associations.get(id))
    SummonsList {
      notices: notices_served_on(state, id),
      trials: trials_open_to(state, id, now),
      complaints: pending_against(state, id),
    }
  })
}

fn notices_served_on(state: State, association: Str) -> List<Summons> {
  var notices = List<Summons>()
  for row in state.cases.all_with_key(it => it.status, Status.open.name) {
    row.read(case => {
      served = case.revision.notices.get(association) else return
      (id, revision) = (row.key(), case.revision.number)
      notice = case_views.of_notice(state, (id, revision, association), case.terms, served)
      notices.push(Summons { case: id, title: case.title, revision, notice })
    })
  }

  notices
}

fn trials_open_to(state: State, association: Str, now: Moment) -> List<OpenTrial> {
  theirs = state.routes.all_with_key(it => it.association, association).values()
  their_roads = overlap.roads_held(theirs, association)
  var trials = List<OpenTrial>()
  for row in state.cases.all_with_key(it => it.status, Status.on_trial.name) {
    row.read(case => {
      // Measuring every trial could take seconds, and most share no road with the association.
      may_have_standing = case.revision.notices.has(association)
        or case.revision.proposal.service.path.legs.any(leg => their_roads.has(leg.road))
      if not may_have_standing { return }

      ends_at = case.trial()?.ends_at() else panic("the case is on trial")
      if now < ends_at and case.gives_standing(association, theirs) {
        trials.push(OpenTrial { case: row.key(), title: case.title, ends_at })
      }
    })
  }

  trials
}

fn pending_against(state: State, association: Str) -> List<Charge> {
  var charges = List<Charge>()
  for id in state.cases.all_with_key(it => it.applicant, association).keys() {
    _ = state.cases.read(id, case => {
      if case.stage is not :on_trial(_) { return }
      for key in state.pending_complaints(id) {
        complaint = case_views.of_complaint_in(state, key, case)
        charges.push(Charge { case: id, title: case.title, complaint })
      }
    })
  }

  charges
}

// It names the revision, so that nobody consents to one that was filed after they last looked.
data NewAnswer is Json { revision: Int, stance: Stance, reason: Remarks? }
data Answered is Json { at: Moment }

fn answer(caller: SignedIn<Text>, request: Request, id: Str, new: NewAnswer) -> Response {
  if new.stance is :object {
    _ = error.check_field("reason", new.reason, "is needed to object")
  }

  short_writes.save(
    request,
    caller,
    new.reason,
    status: 200,
    change: (state, tx) => {
      association = access.association_of(state, tx.user_id)
      given = Answer { stance: new.stance, reason: new.reason, member: tx.user_id, at: tx.now }
      docket.answer(edit state, (id, new.revision, association), given)
      Answered { at: given.at }
    },
    // A repeat has the same caller and body as the first request, whose answer may since have been
    // replaced.
    describe: receipt => {
      Answer { stance: new.stance, reason: new.reason, member: caller.id, at: receipt.at }
    },
  )
}
