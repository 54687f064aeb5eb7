// Fills the built server to every quota, with paths as long as they may be, and takes one case
// through its hearing. Then it kills the server, and checks that the result is on the disk.
import exec
import json { Json }
import ./harness {
  Member, add_associations, add_route, enter, lay_out_network, longest_path, longest_remarks, seat,
  start, with_largest_conditions,
}

data Impact is Json { unserved_stops: List<Int>, trips_impossible: Int }
data Route is Json { path: List<Int>, is_on_trial: Bool }

fn file_case(applicant: Member, route: Text?, first: Int) -> Text {
  case = json.object().put("title", "A change").put("route", route).put("reason", "Demand")
  applicant.create("/cases", case.put("path", longest_path(first)).put("vehicles", 5).finish())
}

// Has the most text that a ruling may.
fn largest_approval(unserved: List<Int>) -> Text {
  with_largest_conditions(json.object().put("revision", 1).put("unserved_stops", unserved))
}

fn main() {
  var server = start()
  (clerk, panel, speaker) =
    (enter("/login", "clerk"), enter("/join", "panel"), enter("/join", "ana"))
  clerk.send("PUT", "/seats/{panel.id}", `{"role":"panel"}`)
  lay_out_network(clerk, 100_000)
  associations = add_associations(clerk, 1_000)

  // One route has 1,000 stops to itself, and all the others crowd the start of the street.
  route = add_route(clerk, associations[0], longest_path(19_000))
  spares = List.filled_by(29, i => add_route(clerk, associations[0], longest_path(1 + i)))
  for i in 0..1_970 {
    _ = add_route(clerk, associations[1 + i % 999], longest_path(i % 500))
  }

  // That route asks to move away. Half of the other cases overlap its new path, and half overlap
  // everyone.
  seat(clerk, speaker, associations[0])
  case = file_case(speaker, route, 30_000)
  var others = List<Text>()
  for i in 0..199 {
    if i % 10 == 0 { seat(clerk, speaker, associations[1 + i / 10]) }
    others.push(file_case(speaker, none, if i % 2 == 0 { i } else { 30_000 + i }))
  }

  // A road is closed only once every path has been searched for it.
  clerk.send("DELETE", "/roads/50000/50001", "")
  if clerk.try_send("DELETE", "/roads/31195/31196", "").status != 409 {
    panic("a road that an open case uses was closed")
  }

  // Striking off a route searches every other path for its stops, and makes room for another.
  clerk.send("DELETE", "/routes/{spares[0]}", "")
  _ = add_route(clerk, associations[0], longest_path(1))

  // The first of the other cases has 999 notices.
  for association in associations[2..102] {
    renewal = json.object().put("revision", 1).put("association", association)
    body = renewal.put("reason", longest_remarks()).finish()
    for _ in 0..3 { panel.send("POST", "/cases/{others[0]}/renewals", body) }
  }

  impact = panel.api.get_json<Impact>("/cases/{case}/impact")
  if impact != Impact { unserved_stops: longest_path(19_000), trips_impossible: 1_000 * 999 / 2 } {
    panic("the impact is wrong")
  }

  panel.send("POST", "/cases/{case}/approval", largest_approval(impact.unserved_stops))
  for _ in 0..5 {
    panel.send("POST", "/cases/{case}/amendments", with_largest_conditions(json.object()))
  }

  _ = exec.stop(server, :kill, 0s)
  server = start()
  if panel.api.get_json<Route>("/routes/{route}")
      != Route { path: longest_path(30_000), is_on_trial: true } {
    panic("the approval is lost")
  }

  panel.send("POST", "/cases/{case}/reversal", `{"reason":"Nobody rides it"}`)
  if panel.api.get_json<Route>("/routes/{route}").path != longest_path(19_000) {
    panic("the route wasn't put back")
  }

  if clerk.try_send("DELETE", "/routes/{route}", "").status != 409 {
    panic("the last route of 1,000 stops was struck off")
  }

  if exec.stop(server, :term, 10s) is not :exited(0) { panic("the server didn't stop cleanly") }
}
