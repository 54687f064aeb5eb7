// Associations complain about a trial, and its applicant replies.
import error
import json { Json }
import server/http { Request, Response, SignedIn }
import server/verbs { Verbs }
import /src/access
import /src/complaints { Reply, Submission }
import /src/docket
import /src/names { Remarks }
import /src/state { ComplaintKey, database }
import ./case_views { ComplaintView }
import ./paging { PageWanted }
import ./short_writes

pub fn add_routes(edit router: http.Router<Text>) {
  router.read("GET /cases/:id/complaints", list)
  router.write("POST /cases/:id/complaints", complain)
  router.write("POST /cases/:id/complaints/:number/reply", reply)
}

data ComplaintPage is Json { complaints: List<ComplaintView>, next: Text? }

// Lists the oldest first.
fn list(_: SignedIn<Text>, request: Request, id: Str, wanted: PageWanted) -> ComplaintPage {
  database.read(request, state => {
    case = error.found(state.cases.get(id))
    page = state.complaints.all()
      .under(id)
      .page(wanted.from, wanted.limit, (key, _) => { case_views.of_complaint_in(state, key, case) })

    ComplaintPage { complaints: page.items, next: page.next }
  })
}

data NewComplaint is Json { reason: Remarks, requirement: Int? }
data Numbered is Json { number: Int }

fn complain(caller: SignedIn<Text>, request: Request, id: Str, new: NewComplaint) -> Response {
  short_writes.save(
    request,
    caller,
    new.reason,
    status: 201,
    change: (state, tx) => {
      submission = Submission {
        association: access.association_of(state, tx.user_id),
        member: tx.user_id,
        at: tx.now,
        reason: new.reason,
        requirement: new.requirement,
      }

      Numbered { number: docket.complain(edit state, id, submission) }
    },
    describe: receipt => as_made((id, receipt.number)),
  )
}

data NewReply is Json { reason: Remarks }

fn reply(
  caller: SignedIn<Text>,
  request: Request,
  id: Str,
  number: Int,
  new: NewReply,
) -> Response {
  short_writes.save(
    request,
    caller,
    new.reason,
    status: 200,
    change: (state, tx) => {
      access.check_applicant(state, tx.user_id, id)
      given = Reply { member: tx.user_id, at: tx.now, reason: new.reason }
      docket.reply(edit state, (id, number), given)
      Numbered { number }
    },
    describe: receipt => as_replied((id, receipt.number)),
  )
}

// A complaint as it stood when it was made, before any reply, finding or lapse.
fn as_made(key: ComplaintKey) -> ComplaintView { ComplaintView { ..as_replied(key), reply: none } }

// A complaint as it stood when it got its reply, before any finding or lapse.
fn as_replied(key: ComplaintKey) -> ComplaintView {
  ComplaintView {
    ..case_views.of_complaint(database.state(), key),
    status: :pending,
    finding: none,
  }
}
