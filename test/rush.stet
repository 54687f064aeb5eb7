// Applicants send hundreds of large revisions at once, to a server that has room for only some.
// None may take the room that's kept for objections, though each found enough when it arrived.
import json { Json }
import tasks
import ./harness { Call, enter, start, stop }
import ./requests {
  add_associations, add_route, largest_filing, lay_street, longest_path, objection, revision, seat,
}

data Revision { number: Int }
data Case is Json { revision: Revision }

fn main() {
  server = start(memory: "128M")
  (clerk, members) = (enter("/login", "clerk"), List.filled_by(8, i => enter("/join", "rival-{i}")))
  lay_street(clerk, 0, 1_000)
  associations = add_associations(clerk, 503)
  affected = associations[3..]
  for association in affected { _ = add_route(clerk, association, [0, 1]) }
  for i in 0..3 { seat(clerk, members[i], associations[i]) }
  cases = List.filled_by(30, i => members[i % 3].create(largest_filing()))

  // A revision's key has the store keep its response too.
  statuses = tasks.map_index(570, max_tasks: 150, i => {
    call = revision(cases[i % 30], longest_path(0)).with_key("{i}")
    members[i % 3].try_send(Call { ..call, timeout: 60s }).status
  })

  outcomes = Set.of(statuses)
  if outcomes != Set.of([201, 507]) { panic("the revisions got {outcomes.keys()}") }

  latest = cases.map(case => (case, clerk.api.get_json<Case>("/cases/{case}").revision.number))
  tasks.each_index(members.size, first => {
    for i in first..affected.size by members.size {
      seat(clerk, members[first], affected[i])
      for (case, number) in latest {
        members[first].send(objection(case, "n".repeat(1_000), number).with_key("{i}-{case}"))
      }
    }
  })

  stop(server)
}
