// Applicants send hundreds of large revisions at once, to a server that has room for only some.
// None may take the room that's kept for objections, though each found enough when it arrived.
import exec
import json { Json }
import tasks
import web
import ./harness {
  Member, Saved, add_associations, add_route, enter, largest_case, largest_proposal, lay_street,
  longest_path, seat, start,
}

data Revision { number: Int }
data Case is Json { revision: Revision }

// Its key has the store keep the response too.
fn try_to_revise(applicant: Member, case: Str, key: Str, body: Str) -> Int {
  call = web.Request {
    method: "POST",
    headers: [("idempotency-key", key)],
    body: :bytes("application/json", copy body.bytes),
    timeout: 60s,
  }

  :response(response) =
    applicant.api.send("/cases/{case}/revisions", call) else panic("the server didn't respond")
  response.status
}

fn main() {
  server = start(memory: "128M")
  (clerk, members) = (enter("/login", "clerk"), List.filled_by(8, i => enter("/join", "rival-{i}")))
  lay_street(clerk, 0, 1_000)
  associations = add_associations(clerk, 503)
  affected = associations[3..]
  for association in affected { _ = add_route(clerk, association, [0, 1]) }
  for i in 0..3 { seat(clerk, members[i], associations[i]) }
  cases = List.filled_by(30, i => {
    members[i % 3].try_send("POST", "/cases", largest_case(longest_path(0))).parse_json<Saved>().id
  })

  body = largest_proposal(longest_path(0)).finish()
  statuses = tasks.map_index(
    570,
    max_tasks: 150,
    i => try_to_revise(members[i % 3], cases[i % 30], "{i}", body),
  )
  outcomes = Set.of(statuses)
  if outcomes != Set.of([201, 507]) { panic("the revisions got {outcomes.keys()}") }

  objections = cases.map(case => {
    revision = clerk.api.get_json<Case>("/cases/{case}").revision.number
    objection = json.object().put("revision", revision).put("stance", "object")
    (case, objection.put("reason", "n".repeat(1_000)).finish())
  })

  tasks.each_index(members.size, first => {
    for i in first..affected.size by members.size {
      seat(clerk, members[first], affected[i])
      for (case, objection) in objections {
        members[first].send("PUT", "/cases/{case}/answer", objection, [
          ("idempotency-key", "{i}-{case}"),
        ])
      }
    }
  })

  if exec.stop(server, :term, 10s) is not :exited(0) { panic("the server didn't stop cleanly") }
}
