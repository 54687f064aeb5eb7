// The writes whose time runs on while a server is full: an answer, a complaint and a reply. With a
// short reason they have to get in even then, so make any other such write through `save` too.
import error
import json { Json }
import server/http { Request, Response, SignedIn }
import server/saved_state { Tx }
import /src/room
import /src/state { State, database }

// Makes the `change`, and responds with `status` and the body that `describe` makes of its receipt.
//
// The store keeps a response for a repeat under the same idempotency key. A long one wouldn't be
// kept, and even one of 80 bytes can make the change too large for a full server. So it's given
// just the receipt, which has to be tiny. A repeat runs `describe` and not `change`, so that has to
// give the same body whatever has happened since.
pub fn save<Receipt: Json + Owned, Body: Json>(
  request: Request,
  caller: SignedIn<Text>,
  reason: Str?,
  status: http.Success,
  change: saved_state.Edit<State, Receipt>,
  describe: fn(Receipt) -> Body fails error.Error,
) -> Response {
  left = room.measure()
  saved = database.write(request, caller, (state, tx) => {
    tx.allow_when_full()
    receipt = change(edit state, edit tx)

    // Otherwise long reasons could use up the room that's kept for short ones.
    if reason is some(text) { left.check_reason(state, text) }
    http.json_of(status, receipt)
  })

  response = http.json_of(saved.status, describe(read_receipt<Receipt>(saved)))
  if saved.is_repeat { response.as_repeat() } else { response }
}

// A whole response that an earlier release kept has the receipt's fields among its own.
fn read_receipt<Receipt: Json + Owned>(saved: Response) -> Receipt {
  bytes = saved.bytes() else panic("the write responded with its receipt")
  json.decode<Receipt>(bytes) catch _ { panic("a receipt reads back") }
}
