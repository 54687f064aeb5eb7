// A write that has to get in on a full server gives the store just a receipt as its response, and
// makes the client's from that. The store keeps the response for a repeat under the same
// idempotency key. A long one wouldn't be kept, and even one of 80 bytes can make the change too
// large.
import json { Json }
import server/http { Response }

// Reads the receipt that `database.write` returned. A whole response that an earlier release kept
// has the same fields among its own.
pub fn read<T: Json + Owned>(saved: Response) -> T {
  bytes = saved.bytes() else panic("the write responded with its receipt")
  json.decode<T>(bytes) catch _ { panic("a receipt reads back") }
}

// Returns the client's response, which says whether it's a repeat as the receipt did.
pub fn respond<T: Json>(saved: Response, body: T) -> Response {
  response = http.json_of(saved.status, body)
  if saved.is_repeat { response.as_repeat() } else { response }
}
