// Fills the built server to every quota, with paths as long as they may be, and takes one case
// through its hearing. Then it kills the server, and checks that the result is on the disk.
import exec
import json { Json }
import settings
import web

data Session is Json { id: Text, token: Text }
data Saved is Json { id: Text }
data Impact is Json { unserved_stops: List<Int>, trips_impossible: Int }
data Route is Json { path: List<Int>, is_on_trial: Bool }
data Road is Json { from: Int, to: Int, metres: Int, two_way: Bool }
data Stop is Json { junction: Int, name: Text, neighborhood: Text, capacity: Int }

// Starts the server, and waits until it says that it's ready.
fn start() -> exec.Child {
  program = settings.program("PROGRAM") else panic("PROGRAM isn't set")
  options = exec.Start {
    output: :pipe,
    overrides: exec.any_environment(),
    settings: [
      exec.EnvVar { name: "CLERK_NAME", value: "clerk" },
      exec.EnvVar { name: "CLERK_PASSWORD", value: "a long password" },
    ],
  }

  :started(server) = exec.start(program, options) else panic("the server didn't start")
  if Exec.stream(server, :output)?.next() is none { panic("the server didn't start") }
  server
}

type Member { id: Text, api: web.Client }

fn enter(path: Url, name: Str) -> Member {
  url = settings.url("URL") else panic("URL isn't set")
  var api = web.Client { site: web.site(url) }
  login = json.object().put("name", name).put("password", "a long password")
  session = api.post_json<Session>(path, login.finish())
  api.auth = web.bearer_from_secret(copy session.token, url)
  Member { id: session.id, api }
}

// Fails unless the response is a 2xx.
fn Member.send(self, method: Str, path: Url, body: Str) {
  _ = @api.request(path, web.Request { method, body: :bytes("application/json", copy body.bytes) })
}

fn Member.create(self, path: Url, body: json.Whole) -> Text { @api.post_json<Saved>(path, body).id }

fn longest_path(first: Int) -> List<Int> { List.filled_by(1_000, i => first + i) }

// The network is one long street, with a stop at each of its first 20,000 junctions.
fn lay_out_network(clerk: Member) {
  for first in 0..100_000 by 10_000 {
    roads = List.filled_by(10_000, i => Road {
      from: first + i,
      to: first + i + 1,
      metres: 100,
      two_way: true,
    })

    clerk.send("POST", "/roads", json.object().put("roads", roads).finish())
  }

  for first in 0..20_000 by 10_000 {
    stops = List.filled_by(10_000, i => {
      Stop {
        junction: first + i,
        name: "Stop",
        neighborhood: "Barangay {(first + i) / 20}",
        capacity: 50,
      }
    })

    clerk.send("POST", "/stops", json.object().put("stops", stops).finish())
  }
}

fn add_route(clerk: Member, association: Str, first: Int) -> Text {
  route = json.object().put("association", association).put("name", "Route").put("vehicles", 5)
  clerk.create("/routes", route.put("path", longest_path(first)).finish())
}

fn seat(clerk: Member, member: Member, association: Str) {
  body = json.object().put("role", "representative").put("association", association)
  clerk.send("PUT", "/seats/{member.id}", body.finish())
}

fn file_case(applicant: Member, route: Text?, first: Int) -> Text {
  case = json.object().put("title", "A change").put("route", route).put("reason", "Demand")
  applicant.create("/cases", case.put("path", longest_path(first)).put("vehicles", 5).finish())
}

// Has the most text that a ruling may, in characters of four bytes.
fn largest_approval(unserved: List<Int>) -> Text {
  remarks = "🚌".repeat(2_000)
  conditions = json.object().put("vehicles", 5).put("trial_days", 365)
  json.object()
    .put("revision", 1)
    .put("reason", remarks)
    .put("unserved_stops", unserved)
    .object("conditions", conditions.put("requirements", List.filled(20, remarks)))
    .finish()
}

fn main() {
  var server = start()
  (clerk, panel, speaker) =
    (enter("/login", "clerk"), enter("/join", "panel"), enter("/join", "ana"))
  clerk.send("PUT", "/seats/{panel.id}", `{"role":"panel"}`)
  lay_out_network(clerk)
  associations = List.filled_by(1_000, i => {
    clerk.create("/associations", json.object().put("name", "Association {i}").finish())
  })

  // One route has 1,000 stops to itself, and all the others crowd the start of the street.
  route = add_route(clerk, associations[0], 19_000)
  for i in 1..30 { _ = add_route(clerk, associations[0], i) }
  for i in 0..1_970 { _ = add_route(clerk, associations[1 + i % 999], i % 500) }

  // That route asks to move away. Half of the other cases overlap its new path, and half overlap
  // everyone.
  seat(clerk, speaker, associations[0])
  case = file_case(speaker, route, 30_000)
  for i in 0..199 {
    if i % 10 == 0 { seat(clerk, speaker, associations[1 + i / 10]) }
    _ = file_case(speaker, none, if i % 2 == 0 { i } else { 30_000 + i })
  }

  impact = panel.api.get_json<Impact>("/cases/{case}/impact")
  if impact != Impact { unserved_stops: longest_path(19_000), trips_impossible: 1_000 * 999 / 2 } {
    panic("the impact is wrong")
  }

  panel.send("POST", "/cases/{case}/approval", largest_approval(impact.unserved_stops))
  _ = exec.stop(server, :kill, 0s)
  server = start()
  if panel.api.get_json<Route>("/routes/{route}")
      != Route { path: longest_path(30_000), is_on_trial: true } {
    panic("the approval is lost")
  }

  panel.send("POST", "/cases/{case}/reversal", `{"reason":"Nobody rides it"}`)
  if panel.api.get_json<Route>("/routes/{route}").path != longest_path(19_000) {
    panic("the route wasn't put back")
  }

  if exec.stop(server, :term, 10s) is not :exited(0) { panic("the server didn't stop cleanly") }
}
