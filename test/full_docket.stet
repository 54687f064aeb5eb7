// On a server with little memory, 200 associations have notice of 190 cases each, and standing in a
// trial. Others then file until there's no room, which mustn't cost any of them their say.
import exec
import json { Json }
import ./harness {
  Member, add_associations, add_route, enter, file_until_refused, lay_street, longest_path, seat,
  start, start_trial,
}

data Entry { case: Text }
data Lists is Json { notices: List<Entry>, trials: List<Entry>, complaints: List<Entry> }

// `sizes` are those of its notices, its trials and the complaints against it.
fn check_lists(reader: Member, association: Str, sizes: (Int, Int, Int)) {
  lists = reader.api.get_json<Lists>("/associations/{association}/notices")
  if (lists.notices.size, lists.trials.size, lists.complaints.size) != sizes {
    panic("an association's lists are wrong")
  }
}

fn file_cases(clerk: Member, applicant: Member, associations: [Text]) -> List<Text> {
  case = json.object().put("title", "A change").put("vehicles", 5).put("reason", "Demand")
  body = case.put("path", List.filled_by(100, i => i)).finish()
  associations.flat_map(association => {
    seat(clerk, applicant, association)
    List.filled_by(10, _ => applicant.create("/cases", body))
  })
}

fn fill_with_filings(clerk: Member, applicant: Member, associations: [Text]) {
  for association in associations {
    seat(clerk, applicant, association)
    status = file_until_refused(applicant, longest_path(1).reversed())
    if status == 507 { return }
    if status != 409 { panic("a filing got {status}") }
  }

  panic("the server didn't fill up")
}

fn main() {
  var server = start(memory: "256M")
  (clerk, applicant, rival) =
    (enter("/login", "clerk"), enter("/join", "ana"), enter("/join", "ben"))
  clerk.send("PUT", "/seats/{clerk.id}", `{"role":"panel"}`)
  lay_street(clerk, 0, 1_000)
  associations = add_associations(clerk, 240)
  (affected, tried, idle) = (associations[..200], associations[200], associations[201])

  seat(clerk, applicant, tried)
  _ = start_trial(applicant, clerk, [0, 1])
  for association in affected { _ = add_route(clerk, association, [0, 1]) }
  cases = file_cases(clerk, applicant, associations[202..221])
  fill_with_filings(clerk, applicant, associations[221..])

  check_lists(rival, affected[0], (190, 1, 0))
  check_lists(rival, idle, (0, 0, 0))
  _ = exec.stop(server, :kill, 0s)
  server = start(memory: "256M")
  seat(clerk, rival, affected[0])
  check_lists(rival, idle, (0, 0, 0))
  check_lists(rival, affected[0], (190, 1, 0))
  rival.object_to(cases[0], "n".repeat(1_000))

  if exec.stop(server, :term, 10s) is not :exited(0) { panic("the server didn't stop cleanly") }
}
