// Applicants file all that they can on a server with little memory, while a rival's period and a
// trial run.
import ./crowd { file_until_refused, fill_with_filings }
import ./harness { enter, start, stop }
import ./requests {
  add_associations, add_route, complaint, largest_filing, lay_street, longest_path, longest_remarks,
  objection, reply, seat, seat_on_panel, start_trial, striking_off,
}

fn main() {
  server = start(memory: "256M")
  (clerk, applicant, rival) =
    (enter("/login", "clerk"), enter("/join", "ana"), enter("/join", "ben"))
  lay_street(clerk, 0, 1_000)
  associations = add_associations(clerk, 20)
  routes = associations.map(association => add_route(clerk, association, [0, 1]))
  seat(clerk, applicant, associations[0])
  seat(clerk, rival, associations[1])
  case = applicant.create(largest_filing())

  seat_on_panel(clerk, clerk)
  trial = start_trial(applicant, clerk, [1, 0])
  for association in associations[1..3] { _ = add_route(clerk, association, [1, 0]) }
  rival.send(complaint(trial, longest_remarks()))
  newcomers = [enter("/join", "carlo"), enter("/join", "dina")]

  // One association runs into its quotas long before it has filled the server.
  status = file_until_refused(applicant, longest_path(0))
  rival.send(objection(case, longest_remarks()))
  rival.send(largest_filing())
  if status != 409 { panic("the applicant wasn't stopped by a quota") }

  // Several together reach the line at which filings get 507. The period doesn't stop for that, so
  // a short answer still gets in. repeats.stet goes on to the store's own limit.
  fill_with_filings(clerk, applicant, associations[2..], longest_path(0))
  seat(clerk, rival, associations[2])
  rival.send(objection(case, "n".repeat(1_000)))

  // So does another member's answer in its place.
  seat(clerk, applicant, associations[2])
  applicant.send(objection(case, "o".repeat(1_000)))

  // So do a complaint that cites the longest requirement, and a reply to the longest complaint.
  // Only their own reasons have to be short.
  seat(clerk, newcomers[0], associations[2])
  newcomers[0].send(complaint(trial, "c".repeat(1_000)).with_key("complaint"))
  seat(clerk, newcomers[1], associations[0])
  newcomers[1].send(reply(trial, 1, "r".repeat(1_000)).with_key("reply"))

  // The clerk can still strike off a route.
  clerk.send(striking_off(routes[19]))

  stop(server)
}
