// On a full server, short answers, complaints and replies get in under an idempotency key, and a
// repeat gets the first response and saves nothing.
import exec
import json { Json }
import uuid
import web
import ./crowd { Crowd }
import ./harness { Member, enter, seat, start }

data Numbered is Json { number: Int }
data Page is Json { complaints: List<Numbered> }

// A write under a key of its own, with the response that it got.
data Sent { by: Member, method: Text, path: Url, body: Text, key: Text, response: Text = "" }

fn Sent.send(self) -> Text {
  call = web.Request {
    method: @method,
    headers: [("idempotency-key", @key)],
    body: :bytes("application/json", copy @body.bytes),
  }

  response = @by.api.request(@path, call)
  "{response.status} {response.text()}"
}

fn send(by: Member, method: Str, path: Url, take body: json.Writer, status: Int) -> Sent {
  sent = Sent { by, method, path, body: body.finish(), key: "{uuid.v4(Random.bytes(16))}" }
  response = sent.send()
  if not response.starts_with("{status} ") { panic("a write got the wrong status") }
  if sent.send() != response { panic("a repeat got another response") }
  Sent { ..sent, response }
}

fn main() {
  var server = start(memory: "256M")
  rival = enter("/join", "ben")
  all = crowd.fill_server(20)
  Crowd { clerk, applicant, affected, trial, cases, .. } = all
  all.use_up_memory()

  // Memory in use varies a little, and these keep it over the line at which writes are refused.
  for association in affected[16..] {
    seat(clerk, rival, association)
    for case in cases { rival.object_to(case, "n".repeat(1_000)) }
  }

  // Each association has its own size of reason, from 1,000 bytes down to 50. The first complaint
  // and reply also put a new speaker on the record.
  var writes = List<Sent>(), made = 0
  for i, association in affected {
    seat(clerk, rival, association)
    size = 1_000 - 50 * i
    longest_requirement: Int? = if size % 100 == 0 { none } else { 20 }

    // The last of these takes six times as much room in JSON.
    for reason in ["n".repeat(size), "🚌".repeat(size / 4), "\u{1}".repeat(size)] {
      said = json.object().put("reason", reason)
      objection = (copy said).put("revision", 1).put("stance", "object")
      writes.push(send(rival, "PUT", "/cases/{cases[0]}/answer", objection, 200))
      complaint = (copy said).put("requirement", longest_requirement)
      writes.push(send(rival, "POST", "/cases/{trial}/complaints", complaint, 201))
      made += 1
      writes.push(send(applicant, "POST", "/cases/{trial}/complaints/{made}/reply", said, 200))
    }
  }

  // Another member's answer can still be replaced, and the clerk can still strike off a route.
  seat(clerk, applicant, affected[19])
  applicant.object_to(cases[1], "o".repeat(1_000), [("idempotency-key", "replacement")])
  clerk.send("DELETE", "/routes/{all.routes[19]}", "")

  // By now, each complaint has a reply and most answers have been replaced.
  _ = exec.stop(server, :kill, 0s)
  server = start(memory: "256M")
  for sent in writes {
    if sent.send() != sent.response { panic("a late repeat got another response") }
  }

  if rival.api.get_json<Page>("/cases/{trial}/complaints").complaints.size != made {
    panic("a repeat added a complaint")
  }

  if exec.stop(server, :term, 10s) is not :exited(0) { panic("the server didn't stop cleanly") }
}
