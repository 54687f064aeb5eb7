// The requests that the scripts send, and the largest inputs that they take.
import json { Json }
import ./harness { Call, Member }

pub fn longest_path(first: Int) -> List<Int> { List.filled_by(1_000, i => first + i) }

// Its characters take four bytes each.
pub fn longest_remarks() -> Text { "🚌".repeat(2_000) }

fn post(path: Url, take body: json.Writer) -> Call {
  Call { method: "POST", path, body: body.finish() }
}

// The clerk sends these to set a script up, and each has to succeed.

data Road is Json { from: Int, to: Int, metres: Int, two_way: Bool }
data Stop is Json { junction: Int, name: Text, neighborhood: Text, capacity: Int }

// Enters `count` two-way stretches of one long street, from the junction `first` on.
pub fn lay_street(clerk: Member, first: Int, count: Size) {
  roads = List.filled_by(count, i => {
    Road { from: first + i, to: first + i + 1, metres: 100, two_way: true }
  })

  clerk.send(post("/roads", json.object().put("roads", roads)))
}

// The network is one long street, with a stop at each of its first 20,000 junctions.
pub fn lay_out_network(clerk: Member, last_junction: Int) {
  for first in 0..last_junction by 10_000 { lay_street(clerk, first, 10_000) }

  for first in 0..20_000 by 10_000 {
    stops = List.filled_by(10_000, i => {
      Stop {
        junction: first + i,
        name: "Stop",
        neighborhood: "Barangay {(first + i) / 20}",
        capacity: 50,
      }
    })

    clerk.send(post("/stops", json.object().put("stops", stops)))
  }
}

pub fn add_associations(clerk: Member, count: Size) -> List<Text> {
  List.filled_by(count, i => {
    clerk.create(post("/associations", json.object().put("name", "Association {i}")))
  })
}

pub fn add_route(clerk: Member, association: Str, path: List<Int>) -> Text {
  route = json.object().put("association", association).put("name", "Route").put("vehicles", 5)
  clerk.create(post("/routes", route.put("path", path)))
}

pub fn seat(clerk: Member, member: Member, association: Str) {
  body = json.object().put("role", "representative").put("association", association)
  clerk.send(Call { method: "PUT", path: "/seats/{member.id}", body: body.finish() })
}

pub fn seat_on_panel(clerk: Member, member: Member) {
  clerk.send(Call { method: "PUT", path: "/seats/{member.id}", body: `{"role":"panel"}` })
}

// The rest are calls for a script to send as it likes: with a key, twice, or to be refused.

pub fn road_closing(from: Int, to: Int) -> Call {
  Call { method: "DELETE", path: "/roads/{from}/{to}" }
}

pub fn striking_off(route: Str) -> Call { Call { method: "DELETE", path: "/routes/{route}" } }

pub fn preview(association: Str, route: Str, path: List<Int>) -> Call {
  draft = json.object().put("association", association).put("route", route)
  post("/previews", draft.put("path", path).put("vehicles", 5))
}

fn proposal(path: List<Int>, reason: Str) -> json.Writer {
  json.object().put("path", path).put("vehicles", 5).put("reason", reason)
}

pub fn filing(path: List<Int>, reason: Str = "Demand", route: Text? = none) -> Call {
  post("/cases", proposal(path, reason).put("title", "A change").put("route", route))
}

pub fn largest_filing() -> Call { filing(longest_path(0), longest_remarks()) }

// It has the longest reason.
pub fn revision(case: Str, path: List<Int>) -> Call {
  post("/cases/{case}/revisions", proposal(path, longest_remarks()))
}

pub fn withdrawal(case: Str) -> Call { Call { method: "POST", path: "/cases/{case}/withdrawal" } }

fn answer(case: Str, number: Int, take body: json.Writer) -> Call {
  Call { method: "PUT", path: "/cases/{case}/answer", body: body.put("revision", number).finish() }
}

// `number` is that of the revision, here and in a consent or a renewal.
pub fn objection(case: Str, reason: Str, number: Int = 1) -> Call {
  answer(case, number, json.object().put("stance", "object").put("reason", reason))
}

pub fn consent(case: Str, number: Int) -> Call {
  answer(case, number, json.object().put("stance", "consent"))
}

// It cites the last requirement, unless it's given another or none.
pub fn complaint(case: Str, reason: Str, requirement: Int? = 20) -> Call {
  body = json.object().put("reason", reason).put("requirement", requirement)
  post("/cases/{case}/complaints", body)
}

pub fn reply(case: Str, number: Int, reason: Str) -> Call {
  post("/cases/{case}/complaints/{number}/reply", json.object().put("reason", reason))
}

// The panel's have the most text that they may, apart from a reversal.

fn longest_ruling() -> json.Writer { json.object().put("reason", longest_remarks()) }

fn longest_ruling_with_conditions() -> json.Writer {
  conditions = json.object().put("vehicles", 5).put("trial_days", 365)
  requirements = List.filled(20, longest_remarks())
  longest_ruling().object("conditions", conditions.put("requirements", requirements))
}

pub fn renewal(case: Str, association: Str, number: Int = 1) -> Call {
  body = longest_ruling().put("revision", number).put("association", association)
  post("/cases/{case}/renewals", body)
}

pub fn approval(case: Str, unserved: List<Int> = []) -> Call {
  body = longest_ruling_with_conditions().put("revision", 1).put("unserved_stops", unserved)
  post("/cases/{case}/approval", body)
}

pub fn amendment(case: Str) -> Call {
  post("/cases/{case}/amendments", longest_ruling_with_conditions())
}

pub fn upholding(case: Str, number: Int) -> Call {
  post("/cases/{case}/complaints/{number}/finding", longest_ruling().put("upheld", true))
}

pub fn reversal(case: Str) -> Call {
  post("/cases/{case}/reversal", json.object().put("reason", "Nobody rides it"))
}

// Files a case on a path that affects nobody, and returns its id once the panel has approved it.
pub fn start_trial(applicant: Member, panel: Member, path: List<Int>) -> Text {
  id = applicant.create(filing(path))
  panel.send(approval(id))
  id
}
