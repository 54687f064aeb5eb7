// What the scripts share: starting the built server, and calling it as a member.
import exec
import json { Json }
import settings
import web

data Session is Json { id: Text, token: Text }
pub data Saved is Json { id: Text }
data Road is Json { from: Int, to: Int, metres: Int, two_way: Bool }
data Stop is Json { junction: Int, name: Text, neighborhood: Text, capacity: Int }

// Starts the server, and waits until it says that it's ready.
pub fn start(memory: Setting = "1G") -> exec.Child {
  program = settings.program("PROGRAM") else panic("PROGRAM isn't set")
  options = exec.Start {
    output: :pipe,
    overrides: exec.any_environment(),
    settings: [
      exec.EnvVar { name: "CLERK_NAME", value: "clerk" },
      exec.EnvVar { name: "CLERK_PASSWORD", value: "a long password" },
      exec.EnvVar { name: "STET_MEMORY", value: memory },
    ],
  }

  :started(server) = exec.start(program, options) else panic("the server didn't start")
  if Exec.stream(server, :output)?.next() is none { panic("the server didn't start") }
  server
}

pub data Member { id: Text, api: web.Client }

pub fn enter(path: Url, name: Str) -> Member {
  url = settings.url("URL") else panic("URL isn't set")
  var api = web.Client { site: web.site(url) }
  login = json.object().put("name", name).put("password", "a long password")
  session = api.post_json<Session>(path, login.finish())
  api.auth = web.bearer_from_secret(copy session.token, url)
  Member { id: session.id, api }
}

// Fails unless the response is a 2xx.
pub fn Member.send(self, method: Str, path: Url, body: Str, headers: [(Str, Str)] = []) {
  _ = @api.request(path, web.Request {
    method,
    headers,
    body: :bytes("application/json", copy body.bytes),
  })
}

pub fn Member.try_send(self, method: Str, path: Url, body: Str) -> web.Response {
  call = web.Request { method, body: :bytes("application/json", copy body.bytes) }
  :response(response) = @api.send(path, call) else panic("the server didn't respond")
  response
}

pub fn Member.create(self, path: Url, body: json.Whole) -> Text {
  @api.post_json<Saved>(path, body).id
}

// Enters `count` two-way stretches of one long street, from the junction `first` on.
pub fn lay_street(clerk: Member, first: Int, count: Size) {
  roads = List.filled_by(count, i => {
    Road { from: first + i, to: first + i + 1, metres: 100, two_way: true }
  })

  clerk.send("POST", "/roads", json.object().put("roads", roads).finish())
}

// The network is one long street, with a stop at each of its first 20,000 junctions.
pub fn lay_out_network(clerk: Member, last_junction: Int) {
  for first in 0..last_junction by 10_000 { lay_street(clerk, first, 10_000) }

  for first in 0..20_000 by 10_000 {
    stops = List.filled_by(10_000, i => {
      Stop {
        junction: first + i,
        name: "Stop",
        neighborhood: "Barangay {(first + i) / 20}",
        capacity: 50,
      }
    })

    clerk.send("POST", "/stops", json.object().put("stops", stops).finish())
  }
}

pub fn add_associations(clerk: Member, count: Size) -> List<Text> {
  List.filled_by(count, i => {
    clerk.create("/associations", json.object().put("name", "Association {i}").finish())
  })
}

pub fn add_route(clerk: Member, association: Str, path: List<Int>) -> Text {
  route = json.object().put("association", association).put("name", "Route").put("vehicles", 5)
  clerk.create("/routes", route.put("path", path).finish())
}

pub fn seat(clerk: Member, member: Member, association: Str) {
  body = json.object().put("role", "representative").put("association", association)
  clerk.send("PUT", "/seats/{member.id}", body.finish())
}

pub fn longest_path(first: Int) -> List<Int> { List.filled_by(1_000, i => first + i) }

// Its characters take four bytes each.
pub fn longest_remarks() -> Text { "🚌".repeat(2_000) }

// Has the most text that conditions may, for an approval or an amendment.
pub fn with_largest_conditions(take ruling: json.Writer) -> Text {
  conditions = json.object().put("vehicles", 5).put("trial_days", 365)
  requirements = List.filled(20, longest_remarks())
  ruling.put("reason", longest_remarks())
    .object("conditions", conditions.put("requirements", requirements))
    .finish()
}

// Files a case on a path that affects nobody, and returns its id once the panel has approved it.
pub fn start_trial(applicant: Member, panel: Member, path: List<Int>) -> Text {
  case = json.object().put("title", "A trial").put("path", path).put("vehicles", 5)
  id = applicant.create("/cases", case.put("reason", "Demand").finish())
  panel.send(
    "POST",
    "/cases/{id}/approval",
    with_largest_conditions(json.object().put("revision", 1)),
  )
  id
}

// It cites the last requirement.
pub fn Member.complain(self, case: Str, reason: Str, headers: [(Str, Str)] = []) {
  complaint = json.object().put("reason", reason).put("requirement", 20)
  @send("POST", "/cases/{case}/complaints", complaint.finish(), headers)
}

pub fn Member.reply(self, case: Str, number: Int, reason: Str, headers: [(Str, Str)] = []) {
  reply = json.object().put("reason", reason)
  @send("POST", "/cases/{case}/complaints/{number}/reply", reply.finish(), headers)
}

pub fn Member.object_to(self, case: Str, reason: Str, headers: [(Str, Str)] = []) {
  objection = json.object().put("revision", 1).put("stance", "object").put("reason", reason)
  @send("PUT", "/cases/{case}/answer", objection.finish(), headers)
}

pub fn largest_proposal(path: List<Int>) -> json.Writer {
  json.object().put("path", path).put("vehicles", 5).put("reason", longest_remarks())
}

pub fn largest_case(path: List<Int>) -> Text {
  largest_proposal(path).put("title", "A change").finish()
}

// Files cases, revises each for as long as a quota allows, and withdraws it. Returns the status of
// the refusal that stops it.
pub fn file_until_refused(applicant: Member, path: List<Int>) -> Int {
  (case, revision) = (largest_case(path), largest_proposal(path).finish())
  loop {
    var reply = applicant.try_send("POST", "/cases", case)
    if not reply.ok() { return reply.status }
    id = reply.parse_json<Saved>().id
    while reply.ok() {
      reply = applicant.try_send("POST", "/cases/{id}/revisions", revision)
    }

    if reply.status != 409 { return reply.status }
    reply = applicant.try_send("POST", "/cases/{id}/withdrawal", "")
    if not reply.ok() { return reply.status }
  }
}
