// The three lists that an association looks up: its notices, the trials that it can complain about,
// and the complaints against it.
import error
import json { Json }
import server/http { Request, SignedIn }
import server/verbs { Verbs }
import /src/hearing { Status }
import /src/overlap
import /src/state { State, database }
import ./case_views { ComplaintView, NoticeView }

pub fn add_routes(edit router: http.Router<Text>) {
  router.read("GET /associations/:id/notices", look_up_lists)
}

data ListedNotice { case: Text, title: Text, revision: Int, notice: NoticeView }
data ListedTrial { case: Text, title: Text, ends_at: Moment }
data ListedComplaint { case: Text, title: Text, complaint: ComplaintView }

data AssociationLists is Json {
  notices: List<ListedNotice>,
  trials: List<ListedTrial>,
  complaints: List<ListedComplaint>,
}

// It reads each case where it is, since a full server has no room for a copy of the docket.
fn look_up_lists(_: SignedIn<Text>, request: Request, id: Str) -> AssociationLists {
  now = Clock.now()
  database.read(request, state => {
    _ = error.found(state.associations.get(id))
    AssociationLists {
      notices: notices_served_on(state, id),
      trials: trials_with_standing(state, id, now),
      complaints: complaints_pending_against(state, id),
    }
  })
}

fn notices_served_on(state: State, association: Str) -> List<ListedNotice> {
  var notices = List<ListedNotice>()
  for row in state.cases.all_with_key(it => it.status, Status.open.name) {
    row.read(case => {
      served = case.revision.notices.get(association) else return
      (id, revision) = (row.key(), case.revision.number)
      notice = case_views.of_notice(state, (id, revision, association), case.terms, served)
      notices.push(ListedNotice { case: id, title: case.title, revision, notice })
    })
  }

  notices
}

fn trials_with_standing(state: State, association: Str, now: Moment) -> List<ListedTrial> {
  theirs = state.routes.all_with_key(it => it.association, association).values()
  their_roads = overlap.roads_held(theirs, association)
  var trials = List<ListedTrial>()
  for row in state.cases.all_with_key(it => it.status, Status.on_trial.name) {
    row.read(case => {
      // Measuring every trial could take seconds, and most share no road with the association.
      if case.rules_out_standing(association, their_roads) { return }

      ends_at = case.trial()?.ends_at() else panic("the case is on trial")
      if now < ends_at and case.gives_standing(association, theirs) {
        trials.push(ListedTrial { case: row.key(), title: case.title, ends_at })
      }
    })
  }

  trials
}

fn complaints_pending_against(state: State, association: Str) -> List<ListedComplaint> {
  var complaints = List<ListedComplaint>()
  for id in state.cases.all_with_key(it => it.applicant, association).keys() {
    _ = state.cases.read(id, case => {
      if case.stage is not :on_trial(_) { return }
      for key in state.pending_complaints(id) {
        complaint = case_views.of_complaint_in(state, key, case)
        complaints.push(ListedComplaint { case: id, title: case.title, complaint })
      }
    })
  }

  complaints
}
