// Gives one trial the most amendments and pending complaints that it can have, each as long as it
// may be. Then it kills the server, and checks that the record is on the disk.
import json { Json }
import web
import ./harness { Member, enter, restart, start, stop }
import ./requests {
  add_associations, add_route, amendment, complaint, lay_street, longest_path, longest_remarks,
  reply, reversal, seat, seat_on_panel, start_trial, upholding,
}

const most_pending = 3 * 999

data Complaint { number: Int, status: Text, requirement_text: Text }
data Page is Json { complaints: List<Complaint>, next: Text? }
data ListedComplaint { complaint: Complaint }
data Lists is Json { complaints: List<ListedComplaint> }

fn pending_against(reader: Member, association: Str) -> Int {
  call = web.Request { max_body: 128 << 20 }
  reader.api.request(
    "/associations/{association}/notices",
    call,
  ).parse_json<Lists>().complaints.size
}

fn all_complaints(reader: Member, case: Str) -> List<Complaint> {
  var complaints = List<Complaint>(), from = ""
  loop {
    page = reader.api.get_json<Page>("/cases/{case}/complaints?limit=1000&from={from}")
    complaints.extend(page.complaints)
    from = page.next else return complaints
  }
}

fn main() {
  var server = start()
  (clerk, applicant, rival) =
    (enter("/login", "clerk"), enter("/join", "ana"), enter("/join", "ben"))
  seat_on_panel(clerk, clerk)
  lay_street(clerk, 0, 1_100)
  associations = add_associations(clerk, 1_000)
  seat(clerk, applicant, associations[0])
  case = start_trial(applicant, clerk, longest_path(0))
  for _ in 0..5 { clerk.send(amendment(case)) }

  // Nobody had notice, so each complaint is measured. The first association has the most routes.
  remarks = longest_remarks()
  for i in 1..30 { _ = add_route(clerk, associations[1], longest_path(i)) }
  for association in associations[1..] {
    _ = add_route(clerk, association, [0, 1])
    seat(clerk, rival, association)
    for _ in 0..3 { rival.send(complaint(case, remarks)) }
  }

  for number in 1..=most_pending { applicant.send(reply(case, number, remarks)) }
  if pending_against(applicant, associations[0]) != most_pending {
    panic("a complaint isn't listed")
  }

  clerk.send(upholding(case, most_pending))
  clerk.send(reversal(case))
  server = restart(server)

  expected = List.filled_by(most_pending, i => {
    status = if i + 1 == most_pending { "upheld" } else { "lapsed" }
    Complaint { number: i + 1, status, requirement_text: remarks }
  })

  if all_complaints(applicant, case) != expected { panic("the record is wrong") }
  stop(server)
}
