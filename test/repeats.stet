// On a full server, short answers, complaints and replies get in under an idempotency key.
import exec
import json { Json }
import uuid
import web
import ./crowd { Crowd }
import ./harness { Member, enter, seat, start }

data Numbered is Json { number: Int }
data Page is Json { complaints: List<Numbered> }

// A write under a key of its own, with the response that it got.
data Sent { by: Member, method: Text, path: Url, body: Text, key: Text, response: Text = "" }

fn Sent.send(self) -> Text {
  call = web.Request {
    method: @method,
    headers: [("idempotency-key", @key)],
    body: :bytes("application/json", copy @body.bytes),
  }

  response = @by.api.request(@path, call)
  "{response.status} {response.text()}"
}

fn send(by: Member, method: Str, path: Url, take body: json.Writer, status: Int) -> Sent {
  sent = Sent { by, method, path, body: body.finish(), key: "{uuid.v4(Random.bytes(16))}" }
  response = sent.send()
  if not response.starts_with("{status} ") { panic("a write got the wrong status") }
  Sent { ..sent, response }
}

fn main() {
  server = start(memory: "256M")
  rival = enter("/join", "ben")
  all = crowd.fill_server(20)
  Crowd { clerk, applicant, affected, trial, cases, .. } = all
  all.use_up_memory()

  // Memory in use varies a little, and these keep it over the line at which writes are refused.
  for association in affected[16..] {
    seat(clerk, rival, association)
    for case in cases { rival.object_to(case, "n".repeat(1_000)) }
  }

  for i, size in [400, 500, 700, 1_000] {
    seat(clerk, rival, affected[i])
    said = json.object().put("reason", "n".repeat(size))
    objection = (copy said).put("revision", 1).put("stance", "object")
    _ = send(rival, "PUT", "/cases/{cases[0]}/answer", objection, 200)
    complaint = send(rival, "POST", "/cases/{trial}/complaints", copy said, 201)
    if complaint.send() != complaint.response { panic("a repeat got another response") }
    _ = send(applicant, "POST", "/cases/{trial}/complaints/{i + 1}/reply", said, 200)
  }

  if rival.api.get_json<Page>("/cases/{trial}/complaints").complaints.size != 4 {
    panic("a repeat added a complaint")
  }

  if exec.stop(server, :term, 10s) is not :exited(0) { panic("the server didn't stop cleanly") }
}
