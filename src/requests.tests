// One function for each request that the scenes send. Each takes the client that sends it, and has
// defaults for what most scenes don't care about. A list that's none is left out of the body.
import json { Json }
import server/scenarios { Reply, TestClient }

// The clerk's requests.

pub fn add_association(clerk: TestClient, name: Str) -> Reply {
  clerk.post("/associations", json.object().put("name", name).finish())
}

pub fn seat_on_panel(clerk: TestClient, member: Str) -> Reply {
  clerk.put("/seats/{member}", `{"role":"panel"}`)
}

pub fn seat_as_representative(clerk: TestClient, member: Str, association: Str) -> Reply {
  body = json.object().put("role", "representative").put("association", association)
  clerk.put("/seats/{member}", body.finish())
}

data Street is Json { from: Int, to: Int, metres: Int, two_way: Bool = true }

// Sends one batch of two-way streets, each as its two junctions and its length.
pub fn send_streets(clerk: TestClient, streets: [(Int, Int, Int)]) -> Reply {
  roads = streets.map(((from, to, metres)) => Street { from, to, metres })
  clerk.post("/roads", json.object().put("roads", roads).finish())
}

pub data NewStop { junction: Int, name: Text, neighborhood: Text, capacity: Int }
pub NewStop is Json

pub fn send_stops(clerk: TestClient, stops: List<NewStop>) -> Reply {
  clerk.post("/stops", json.object().put("stops", stops).finish())
}

pub fn add_route(
  clerk: TestClient,
  association: Str,
  path: List<Int>,
  vehicles: Int = 10,
) -> Reply {
  body = json.object().put("association", association).put("name", "Route").put("path", path)
  clerk.post("/routes", body.put("vehicles", vehicles).finish())
}

pub fn strike_route(clerk: TestClient, route: Str) -> Reply { clerk.delete("/routes/{route}") }

// Any member's.

pub fn preview_route(
  member: TestClient,
  association: Str,
  route: Text?,
  path: List<Int>,
  vehicles: Int = 20,
) -> Reply {
  body = json.object().put("association", association).put("route", route).put("path", path)
  member.post("/previews", body.put("vehicles", vehicles).finish())
}

// A representative's.

pub fn file_case(
  applicant: TestClient,
  route: Text?,
  path: List<Int>,
  vehicles: Int = 20,
  title: Str = "A change",
  reason: Str = "Demand",
) -> Reply {
  body = json.object().put("title", title).put("route", route).put("path", path)
  applicant.post("/cases", body.put("vehicles", vehicles).put("reason", reason).finish())
}

pub fn revise_case(applicant: TestClient, id: Str, path: List<Int>, vehicles: Int = 20) -> Reply {
  body = json.object().put("path", path).put("vehicles", vehicles).put("reason", "A compromise")
  applicant.post("/cases/{id}/revisions", body.finish())
}

pub fn withdraw_case(applicant: TestClient, id: Str) -> Reply {
  applicant.post("/cases/{id}/withdrawal", "")
}

pub fn answer_case(member: TestClient, id: Str, revision: Int, stance: Str) -> Reply {
  body = json.object().put("revision", revision).put("stance", stance).put("reason", "Our riders")
  member.put("/cases/{id}/answer", body.finish())
}

pub fn make_complaint(member: TestClient, id: Str, requirement: Int? = none) -> Reply {
  body = json.object().put("reason", "They block our stand").put("requirement", requirement)
  member.post("/cases/{id}/complaints", body.finish())
}

pub fn reply_to_complaint(applicant: TestClient, id: Str, number: Int) -> Reply {
  applicant.post("/cases/{id}/complaints/{number}/reply", `{"reason":"It was once"}`)
}

// The panel's.

pub fn renew_period(panel: TestClient, id: Str, association: Str, revision: Int = 1) -> Reply {
  body = json.object().put("revision", revision).put("association", association)
  panel.post("/cases/{id}/renewals", body.put("reason", "They couldn't answer").finish())
}

pub fn reject_case(panel: TestClient, id: Str, revision: Int = 1) -> Reply {
  body = json.object().put("revision", revision).put("reason", "Too crowded")
  panel.post("/cases/{id}/rejection", body.finish())
}

pub fn approve_case(
  panel: TestClient,
  id: Str,
  revision: Int = 1,
  unserved: List<Int>? = none,
  vehicles: Int = 12,
  trial_days: Int = 30,
  requirements: List<Text>? = none,
) -> Reply {
  body = ruling_body("Worth a try", unserved)
    .put("revision", revision)
    .object("conditions", conditions_body(vehicles, trial_days, requirements))
  panel.post("/cases/{id}/approval", body.finish())
}

pub fn rule_on_complaint(panel: TestClient, id: Str, number: Int, upheld: Bool) -> Reply {
  body = json.object().put("upheld", upheld).put("reason", "We looked")
  panel.post("/cases/{id}/complaints/{number}/finding", body.finish())
}

pub fn amend_trial(
  panel: TestClient,
  id: Str,
  vehicles: Int,
  trial_days: Int,
  requirements: List<Text>? = none,
) -> Reply {
  body = json.object()
    .put("reason", "A second try")
    .object("conditions", conditions_body(vehicles, trial_days, requirements))
  panel.post("/cases/{id}/amendments", body.finish())
}

pub fn confirm_trial(panel: TestClient, id: Str) -> Reply {
  panel.post("/cases/{id}/confirmation", `{"reason":"It worked"}`)
}

pub fn reverse_trial(panel: TestClient, id: Str, unserved: List<Int>? = none) -> Reply {
  panel.post("/cases/{id}/reversal", ruling_body("It didn't work", unserved).finish())
}

fn ruling_body(reason: Str, unserved: List<Int>?) -> json.Writer {
  body = json.object().put("reason", reason)
  if unserved is some(stops) { body.put("unserved_stops", stops) } else { body }
}

fn conditions_body(vehicles: Int, trial_days: Int, requirements: List<Text>?) -> json.Writer {
  body = json.object().put("vehicles", vehicles).put("trial_days", trial_days)
  if requirements is some(texts) { body.put("requirements", texts) } else { body }
}
