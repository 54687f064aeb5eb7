// Affected associations consent or object.
import error
import json { Json }
import server/http { Request, Response, SignedIn }
import server/verbs { Verbs }
import /src/access
import /src/docket
import /src/hearing { Answer, Stance }
import /src/names { Remarks }
import /src/state { database }
import ./case_views { NoticeView }

pub fn add_routes(edit router: http.Router<Text>) {
  router.read("GET /associations/:id/notices", list_notices)
  router.write("PUT /cases/:id/answer", answer)
}

data Summons { case: Text, title: Text, revision: Int, notice: NoticeView }
data SummonsList is Json { notices: List<Summons> }

// Lists the open cases in which an association has notice.
fn list_notices(_: SignedIn<Text>, request: Request, id: Str) -> SummonsList {
  database.read(request, state => {
    _ = error.found(state.associations.get(id))
    notices = state.open_cases().filter_map(((case_id, case)) => {
      served = try case.revision.notices.get(id)
      revision = case.revision.number
      notice = case_views.of_notice(state, (case_id, revision, id), case.terms, served)
      Summons { case: case_id, title: case.title, revision, notice }
    })

    SummonsList { notices }
  })
}

// It names the revision, so that nobody consents to one that was filed after they last looked.
data NewAnswer is Json { revision: Int, stance: Stance, reason: Remarks? }

fn answer(caller: SignedIn<Text>, request: Request, id: Str, new: NewAnswer) -> Response {
  if new.stance is :object {
    _ = error.check_field("reason", new.reason, "is needed to object")
  }

  database.write(request, caller, (state, tx) => {
    tx.allow_when_full()  // The period runs on, even while there's no room for other writes.
    association = access.association_of(state, tx.user_id)
    given = Answer { stance: new.stance, reason: new.reason, member: tx.user_id, at: tx.now }
    docket.answer(edit state, (id, new.revision, association), given)
    http.json_of(200, given)
  })
}
