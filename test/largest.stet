// Fills the built server to every quota, with paths as long as they may be, and takes one case
// through its hearing. Then it kills the server, and checks that the result is on the disk.
import json { Json }
import ./harness { enter, restart, start, stop }
import ./requests {
  add_associations, add_route, amendment, approval, filing, lay_out_network, longest_path, renewal,
  reversal, road_closing, seat, seat_on_panel, striking_off,
}

data Impact is Json { unserved_stops: List<Int>, trips_impossible: Int }
data Route is Json { path: List<Int>, is_on_trial: Bool }

fn main() {
  var server = start()
  (clerk, panel, speaker) =
    (enter("/login", "clerk"), enter("/join", "panel"), enter("/join", "ana"))
  seat_on_panel(clerk, panel)
  lay_out_network(clerk, 100_000)
  associations = add_associations(clerk, 1_000)

  // One route has 1,000 stops to itself, and all the others crowd the start of the street.
  route = add_route(clerk, associations[0], longest_path(19_000))
  spares = List.filled_by(29, i => add_route(clerk, associations[0], longest_path(1 + i)))
  for i in 0..1_970 {
    _ = add_route(clerk, associations[1 + i % 999], longest_path(i % 500))
  }

  // That route asks to move away. Half of the other cases overlap its new path, and half overlap
  // everyone.
  seat(clerk, speaker, associations[0])
  case = speaker.create(filing(longest_path(30_000), route: route))
  var others = List<Text>()
  for i in 0..199 {
    if i % 10 == 0 { seat(clerk, speaker, associations[1 + i / 10]) }
    first = if i % 2 == 0 { i } else { 30_000 + i }
    others.push(speaker.create(filing(longest_path(first))))
  }

  // A road is closed only once every path has been searched for it.
  clerk.send(road_closing(50_000, 50_001))
  if clerk.try_send(road_closing(31_195, 31_196)).status != 409 {
    panic("a road that an open case uses was closed")
  }

  // Striking off a route searches every other path for its stops, and makes room for another.
  clerk.send(striking_off(spares[0]))
  _ = add_route(clerk, associations[0], longest_path(1))

  // The first of the other cases has 999 notices.
  for association in associations[2..102] {
    for _ in 0..3 { panel.send(renewal(others[0], association)) }
  }

  impact = panel.api.get_json<Impact>("/cases/{case}/impact")
  if impact != Impact { unserved_stops: longest_path(19_000), trips_impossible: 1_000 * 999 / 2 } {
    panic("the impact is wrong")
  }

  panel.send(approval(case, impact.unserved_stops))
  for _ in 0..5 { panel.send(amendment(case)) }

  server = restart(server)
  if panel.api.get_json<Route>("/routes/{route}")
      != Route { path: longest_path(30_000), is_on_trial: true } {
    panic("the approval is lost")
  }

  panel.send(reversal(case))
  if panel.api.get_json<Route>("/routes/{route}").path != longest_path(19_000) {
    panic("the route wasn't put back")
  }

  if clerk.try_send(striking_off(route)).status != 409 {
    panic("the last route of 1,000 stops was struck off")
  }

  stop(server)
}
