// Gives one trial the most amendments and pending complaints that it can have, each as long as it
// may be. Then it kills the server, and checks that the record is on the disk.
import exec
import json { Json }
import web
import ./harness {
  Member, add_associations, add_route, enter, lay_street, longest_path, longest_remarks, seat,
  start, start_trial, with_largest_conditions,
}

const most_pending = 3 * 999

data Complaint { number: Int, status: Text, requirement_text: Text }
data Page is Json { complaints: List<Complaint>, next: Text? }
data Charge { complaint: Complaint }
data Notices is Json { complaints: List<Charge> }

fn pending_against(reader: Member, association: Str) -> Int {
  call = web.Request { max_body: 128 << 20 }
  reader.api.request(
    "/associations/{association}/notices",
    call,
  ).parse_json<Notices>().complaints.size
}

fn all_complaints(reader: Member, case: Str) -> List<Complaint> {
  var complaints = List<Complaint>(), from = ""
  loop {
    page = reader.api.get_json<Page>("/cases/{case}/complaints?limit=1000&from={from}")
    complaints.extend(page.complaints)
    from = page.next else return complaints
  }
}

fn main() {
  var server = start()
  (clerk, applicant, rival) =
    (enter("/login", "clerk"), enter("/join", "ana"), enter("/join", "ben"))
  clerk.send("PUT", "/seats/{clerk.id}", `{"role":"panel"}`)
  lay_street(clerk, 0, 1_100)
  associations = add_associations(clerk, 1_000)
  seat(clerk, applicant, associations[0])
  case = start_trial(applicant, clerk, longest_path(0))
  for _ in 0..5 {
    clerk.send("POST", "/cases/{case}/amendments", with_largest_conditions(json.object()))
  }

  // Nobody had notice, so each complaint is measured. The first association has the most routes.
  remarks = longest_remarks()
  for i in 1..30 { _ = add_route(clerk, associations[1], longest_path(i)) }
  for association in associations[1..] {
    _ = add_route(clerk, association, [0, 1])
    seat(clerk, rival, association)
    for _ in 0..3 { rival.complain(case, remarks) }
  }

  for number in 1..=most_pending { applicant.reply(case, number, remarks) }
  if pending_against(applicant, associations[0]) != most_pending {
    panic("a complaint isn't listed")
  }

  finding = json.object().put("upheld", true).put("reason", remarks).finish()
  clerk.send("POST", "/cases/{case}/complaints/{most_pending}/finding", finding)
  clerk.send("POST", "/cases/{case}/reversal", `{"reason":"Everyone complains"}`)
  _ = exec.stop(server, :kill, 0s)
  server = start()

  expected = List.filled_by(most_pending, i => {
    status = if i + 1 == most_pending { "upheld" } else { "lapsed" }
    Complaint { number: i + 1, status, requirement_text: remarks }
  })

  if all_complaints(applicant, case) != expected { panic("the record is wrong") }
  if exec.stop(server, :term, 10s) is not :exited(0) { panic("the server didn't stop cleanly") }
}
