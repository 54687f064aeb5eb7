// An affected association consents or objects.
import error
import json { Json }
import server/http { Request, Response, SignedIn }
import server/verbs { Verbs }
import /src/access
import /src/docket
import /src/hearing { Answer, Stance }
import /src/names { Remarks }
import ./short_writes

pub fn add_routes(edit router: http.Router<Text>) { router.write("PUT /cases/:id/answer", answer) }

// It names the revision, so that nobody consents to one that was filed after they last looked.
data NewAnswer is Json { revision: Int, stance: Stance, reason: Remarks? }
data Answered is Json { at: Moment }

fn answer(caller: SignedIn<Text>, request: Request, id: Str, new: NewAnswer) -> Response {
  if new.stance is :object {
    _ = error.check_field("reason", new.reason, "is needed to object")
  }

  short_writes.save(
    request,
    caller,
    new.reason,
    status: 200,
    change: (state, tx) => {
      association = access.association_of(state, tx.user_id)
      given = Answer { stance: new.stance, reason: new.reason, member: tx.user_id, at: tx.now }
      docket.answer(edit state, (id, new.revision, association), given)
      Answered { at: given.at }
    },
    // A repeat has the same caller and body as the first request, whose answer may since have been
    // replaced.
    describe: receipt => {
      Answer { stance: new.stance, reason: new.reason, member: caller.id, at: receipt.at }
    },
  )
}
