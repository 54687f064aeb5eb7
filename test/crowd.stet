// Fills a server until it has no room, for the scripts about memory.
import ./harness { Member, Saved, enter }
import ./requests {
  add_associations, add_route, filing, lay_street, longest_path, longest_remarks, renewal, revision,
  seat, seat_on_panel, start_trial, withdrawal,
}

// The `affected` associations have notice of 190 `cases` each, and standing in the `trial`, which
// is `tried`'s case. `applicant` speaks for `tried`. `idle` has no route and no case.
pub data Crowd {
  clerk: Member,
  panel: Member,
  applicant: Member,
  affected: List<Text>,
  routes: List<Text>,
  tried: Text,
  idle: Text,
  trial: Text,
  cases: List<Text>,
}

pub fn fill_server(affected_count: Size) -> Crowd {
  (clerk, panel, applicant) =
    (enter("/login", "clerk"), enter("/join", "panel"), enter("/join", "ana"))
  seat_on_panel(clerk, panel)
  lay_street(clerk, 0, 1_000)
  associations = add_associations(clerk, 40 + affected_count)
  (tried, idle, affected) = (associations[0], associations[1], associations[40..])

  seat(clerk, applicant, tried)
  trial = start_trial(applicant, panel, [0, 1])
  routes = affected.map(association => add_route(clerk, association, [0, 1]))
  cases = file_cases(clerk, applicant, associations[2..21])
  fill_with_filings(clerk, applicant, associations[21..40], longest_path(1).reversed())
  seat(clerk, applicant, tried)
  Crowd { clerk, panel, applicant, affected, routes, tried, idle, trial, cases }
}

// Filings leave room, which the panel's renewals can take until the store itself refuses them.
pub fn Crowd.use_up_memory(self) {
  for association in @affected + @affected {
    for case in @cases {
      status = @panel.try_send(renewal(case, association)).status
      if status == 507 { return }
      if status != 200 { panic("a renewal got {status}") }
    }
  }

  panic("the server didn't fill up")
}

fn file_cases(clerk: Member, applicant: Member, associations: [Text]) -> List<Text> {
  case = filing(List.filled_by(100, i => i))
  associations.flat_map(association => {
    seat(clerk, applicant, association)
    List.filled_by(10, _ => applicant.create(case))
  })
}

// Each association in turn files up to its quotas, until a filing gets 507.
pub fn fill_with_filings(clerk: Member, applicant: Member, associations: [Text], path: List<Int>) {
  for association in associations {
    seat(clerk, applicant, association)
    status = file_until_refused(applicant, path)
    if status == 507 { return }
    if status != 409 { panic("a filing got {status}") }
  }

  panic("the server didn't fill up")
}

// Files cases, revises each for as long as a quota allows, and withdraws it. Returns the status of
// the refusal that stops it.
pub fn file_until_refused(applicant: Member, path: List<Int>) -> Int {
  case = filing(path, longest_remarks())
  loop {
    var response = applicant.try_send(case)
    if not response.ok() { return response.status }
    id = response.parse_json<Saved>().id
    next = revision(id, path)
    while response.ok() { response = applicant.try_send(next) }

    if response.status != 409 { return response.status }
    response = applicant.try_send(withdrawal(id))
    if not response.ok() { return response.status }
  }
}
