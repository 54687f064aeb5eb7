// What the scripts about a large docket share. Some associations have notice of 190 cases each, and
// standing in a trial. Others then file until there's no room.
import json
import ./harness {
  Member, add_associations, add_route, enter, file_until_refused, lay_street, longest_path,
  longest_remarks, seat, start_trial,
}

// `applicant` speaks for `tried`, whose case is `trial`. `idle` has no route and no case.
pub data Crowd {
  clerk: Member,
  panel: Member,
  applicant: Member,
  affected: List<Text>,
  routes: List<Text>,
  tried: Text,
  idle: Text,
  trial: Text,
  cases: List<Text>,
}

pub fn fill_server(affected_count: Size) -> Crowd {
  (clerk, panel, applicant) =
    (enter("/login", "clerk"), enter("/join", "panel"), enter("/join", "ana"))
  clerk.send("PUT", "/seats/{panel.id}", `{"role":"panel"}`)
  lay_street(clerk, 0, 1_000)
  associations = add_associations(clerk, 40 + affected_count)
  (tried, idle, affected) = (associations[0], associations[1], associations[40..])

  seat(clerk, applicant, tried)
  trial = start_trial(applicant, panel, [0, 1])
  routes = affected.map(association => add_route(clerk, association, [0, 1]))
  cases = file_cases(clerk, applicant, associations[2..21])
  fill_with_filings(clerk, applicant, associations[21..40])
  seat(clerk, applicant, tried)
  Crowd { clerk, panel, applicant, affected, routes, tried, idle, trial, cases }
}

// Filings leave room, which the panel's renewals can take until the store itself refuses them.
pub fn Crowd.use_up_memory(self) {
  for association in @affected + @affected {
    renewal = json.object().put("revision", 1).put("association", association)
    body = renewal.put("reason", longest_remarks()).finish()
    for case in @cases {
      status = @panel.try_send("POST", "/cases/{case}/renewals", body).status
      if status == 507 { return }
      if status != 200 { panic("a renewal got {status}") }
    }
  }

  panic("the server didn't fill up")
}

fn file_cases(clerk: Member, applicant: Member, associations: [Text]) -> List<Text> {
  case = json.object().put("title", "A change").put("vehicles", 5).put("reason", "Demand")
  body = case.put("path", List.filled_by(100, i => i)).finish()
  associations.flat_map(association => {
    seat(clerk, applicant, association)
    List.filled_by(10, _ => applicant.create("/cases", body))
  })
}

fn fill_with_filings(clerk: Member, applicant: Member, associations: [Text]) {
  for association in associations {
    seat(clerk, applicant, association)
    status = file_until_refused(applicant, longest_path(1).reversed())
    if status == 507 { return }
    if status != 409 { panic("a filing got {status}") }
  }

  panic("the server didn't fill up")
}
