// On a full server, short answers, complaints and replies get in under an idempotency key, and a
// repeat gets the first response and saves nothing.
import json { Json }
import uuid
import ./crowd { Crowd }
import ./harness { Call, Member, enter, restart, start, stop }
import ./requests { complaint, objection, reply, seat, striking_off }

data Numbered is Json { number: Int }
data Page is Json { complaints: List<Numbered> }

// A write under a key of its own, with the status and body of its response.
data Sent { by: Member, call: Call, response: (Int, Text) }

fn response_to(by: Member, call: Call) -> (Int, Text) {
  response = by.try_send(call)
  (response.status, response.text())
}

fn send_twice(by: Member, take unkeyed: Call, status: Int) -> Sent {
  call = unkeyed.with_key("{uuid.v4(Random.bytes(16))}")
  response = response_to(by, call)
  if response.0 != status { panic("a write got the wrong status") }
  if response_to(by, call) != response { panic("a repeat got another response") }
  Sent { by, call, response }
}

fn main() {
  var server = start(memory: "256M")
  rival = enter("/join", "ben")
  all = crowd.fill_server(20)
  Crowd { clerk, applicant, affected, trial, cases, .. } = all
  all.use_up_memory()

  // Memory in use varies a little, and these keep it over the line at which writes are refused.
  for association in affected[16..] {
    seat(clerk, rival, association)
    for case in cases { rival.send(objection(case, "n".repeat(1_000))) }
  }

  // Each association has its own size of reason, from 1,000 bytes down to 50. The first complaint
  // and reply also put a new speaker on the record.
  var writes = List<Sent>(), made = 0
  for i, association in affected {
    seat(clerk, rival, association)
    size = 1_000 - 50 * i
    longest_requirement: Int? = if size % 100 == 0 { none } else { 20 }

    // The last of these takes six times as much room in JSON.
    for reason in ["n".repeat(size), "🚌".repeat(size / 4), "\u{1}".repeat(size)] {
      writes.push(send_twice(rival, objection(cases[0], reason), 200))
      writes.push(send_twice(rival, complaint(trial, reason, longest_requirement), 201))
      made += 1
      writes.push(send_twice(applicant, reply(trial, made, reason), 200))
    }
  }

  // Another member's answer can still be replaced, and the clerk can still strike off a route.
  seat(clerk, applicant, affected[19])
  applicant.send(objection(cases[1], "o".repeat(1_000)).with_key("replacement"))
  clerk.send(striking_off(all.routes[19]))

  // By now, each complaint has a reply and most answers have been replaced.
  server = restart(server, memory: "256M")
  for sent in writes {
    if response_to(sent.by, sent.call) != sent.response {
      panic("a late repeat got another response")
    }
  }

  if rival.api.get_json<Page>("/cases/{trial}/complaints").complaints.size != made {
    panic("a repeat added a complaint")
  }

  stop(server)
}
