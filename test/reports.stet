// Asks for the same large report again and again, as the register grows to its quota. Somewhere on
// the way, a report takes about as long as the server's usual limit on CPU time.
import web
import ./harness { enter, start, stop }
import ./requests {
  add_associations, add_route, filing, lay_out_network, longest_path, preview, seat,
}

fn main() {
  server = start()
  (clerk, applicant) = (enter("/login", "clerk"), enter("/join", "ana"))
  lay_out_network(clerk, 40_000)
  associations = add_associations(clerk, 1_000)
  route = add_route(clerk, associations[0], longest_path(19_000))
  seat(clerk, applicant, associations[0])
  case = applicant.create(filing(longest_path(30_000), route: route))
  draft = preview(associations[0], route, longest_path(30_000))

  for count in 2..=2_000 {
    _ = add_route(clerk, associations[1 + count % 999], longest_path(count % 500))
    if count % 200 != 0 { continue }

    for _ in 0..if count is 1_200 | 1_400 | 1_600 | 2_000 { 30 } else { 3 } {
      applicant.send(draft)
    }

    _ = applicant.api.request("/cases/{case}/impact", web.Request {})
  }

  stop(server)
}
