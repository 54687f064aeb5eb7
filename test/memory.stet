// Applicants file all that they can on a server with little memory, while a rival's period and a
// trial run.
import exec
import ./harness {
  Member, Saved, add_associations, add_route, enter, file_until_refused, largest_case, lay_street,
  longest_path, longest_remarks, seat, start, start_trial,
}

fn main() {
  server = start(memory: "256M")
  (clerk, applicant, rival) =
    (enter("/login", "clerk"), enter("/join", "ana"), enter("/join", "ben"))
  lay_street(clerk, 0, 1_000)
  associations = add_associations(clerk, 20)
  routes = associations.map(association => add_route(clerk, association, [0, 1]))
  seat(clerk, applicant, associations[0])
  seat(clerk, rival, associations[1])
  case = applicant.try_send("POST", "/cases", largest_case(longest_path(0))).parse_json<Saved>().id

  clerk.send("PUT", "/seats/{clerk.id}", `{"role":"panel"}`)
  trial = start_trial(applicant, clerk, [1, 0])
  for association in associations[1..3] { _ = add_route(clerk, association, [1, 0]) }
  rival.complain(trial, longest_remarks())
  newcomers = [enter("/join", "carlo"), enter("/join", "dina")]

  // One association runs into its quotas long before it has filled the server.
  var status = file_until_refused(applicant, longest_path(0))
  rival.object_to(case, longest_remarks())
  rival.send("POST", "/cases", largest_case(longest_path(0)))
  if status != 409 { panic("the applicant wasn't stopped by a quota") }

  // Several together can fill it. The period doesn't stop for that, so an answer still gets in.
  for association in associations[2..] {
    seat(clerk, applicant, association)
    status = file_until_refused(applicant, longest_path(0))
    if status != 409 { break }
  }

  if status != 507 { panic("the server didn't fill up") }
  seat(clerk, rival, associations[2])  // It hasn't answered yet, so this adds a row.
  rival.object_to(case, "n".repeat(1_000))

  // Replacing another member's answer adds a row too, which keeps that member on the record.
  seat(clerk, applicant, associations[2])
  applicant.object_to(case, "o".repeat(1_000))

  // So does a complaint that cites the longest requirement, and a reply to the longest complaint.
  // Each puts a new speaker on the record, and has a key and a long response.
  seat(clerk, newcomers[0], associations[2])
  newcomers[0].complain(trial, "c".repeat(1_000), [("idempotency-key", "complaint")])
  seat(clerk, newcomers[1], associations[0])
  newcomers[1].reply(trial, 1, "r".repeat(1_000), [("idempotency-key", "reply")])

  // The clerk can still strike off a route.
  clerk.send("DELETE", "/routes/{routes[19]}", "")

  if exec.stop(server, :term, 10s) is not :exited(0) { panic("the server didn't stop cleanly") }
}
