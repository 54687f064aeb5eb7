// Associations complain about a trial, and its applicant replies.
import error
import json { Json }
import server/http { Created, Reply, Request, Response, SignedIn }
import server/verbs { Verbs }
import /src/access
import /src/complaints { Complaint }
import /src/docket
import /src/names { Remarks }
import /src/room
import /src/state { ComplaintKey, database }
import ./case_views { ComplaintView }
import ./paging { PageWanted }
import ./receipts

pub fn add_routes(edit router: http.Router<Text>) {
  router.read("GET /cases/:id/complaints", list)
  router.write("POST /cases/:id/complaints", complain)
  router.write("POST /cases/:id/complaints/:number/reply", reply)
}

data ComplaintPage is Json { complaints: List<ComplaintView>, next: Text? }

// Lists the oldest first.
fn list(_: SignedIn<Text>, request: Request, id: Str, wanted: PageWanted) -> ComplaintPage {
  database.read(request, state => {
    case = error.found(state.cases.get(id))
    page = state.complaints.all()
      .under(id)
      .page(wanted.from, wanted.limit, (key, _) => { case_views.of_complaint_in(state, key, case) })

    ComplaintPage { complaints: page.items, next: page.next }
  })
}

data NewComplaint is Json { reason: Remarks, requirement: Int? }
data Numbered is Json { number: Int }

fn complain(caller: SignedIn<Text>, request: Request, id: Str, new: NewComplaint) -> Response {
  left = room.measure()
  saved = database.write(request, caller, (state, tx) => {
    tx.allow_when_full()  // The trial runs on, even while there's no room for other writes.
    association = access.association_of(state, tx.user_id)
    made = Complaint { association, member: tx.user_id, at: tx.now, reason: new.reason }
    number = docket.complain(edit state, id, made, new.requirement)
    left.check_reason(state, new.reason)
    Created(Numbered { number }).respond()
  })

  pending = as_pending((id, receipts.read<Numbered>(saved).number))
  receipts.respond(saved, ComplaintView { ..pending, reply: none })
}

// Leaves out what has become of a complaint, so that a repeat gets the first response.
fn as_pending(key: ComplaintKey) -> ComplaintView {
  ComplaintView {
    ..case_views.of_complaint(database.state(), key),
    status: :pending,
    finding: none,
  }
}

data NewReply is Json { reason: Remarks }

fn reply(
  caller: SignedIn<Text>,
  request: Request,
  id: Str,
  number: Int,
  new: NewReply,
) -> Response {
  left = room.measure()
  saved = database.write(request, caller, (state, tx) => {
    tx.allow_when_full()  // The period runs on too.
    access.check_applicant(state, tx.user_id, id)
    given = complaints.Reply { member: tx.user_id, at: tx.now, reason: new.reason }
    docket.reply(edit state, (id, number), given)
    left.check_reason(state, new.reason)
    http.json_of(200, Numbered { number })
  })

  receipts.respond(saved, as_pending((id, number)))
}
