// What the scenes share. A scene runs the real server on a simulated network, disk and clock.
import json
import server/scenarios { Reply, TestClient, anonymous, as_user }
import ./main

pub fn with_server(scene: fn()) {
  scenarios.run(main.main, settings: ["CLERK_NAME=clerk", "CLERK_PASSWORD=clerk password"], scene)
}

fn enter(path: Str, name: Str) -> Reply {
  anonymous().post(path, "name={name}&password={name}+password", :form)
}

// Returns a new member's client and id.
pub fn join(name: Str) -> (TestClient, Text) {
  reply = enter("/join", name)
  (as_user(name).with_login(reply), reply.text_at("id"))
}

pub fn sign_up(name: Str) -> TestClient { join(name).0 }

pub fn log_in(name: Str) -> TestClient { as_user(name).with_login(enter("/login", name)) }

pub fn member_id(name: Str) -> Text { enter("/login", name).text_at("id") }

// The status and the error's code, as in "409 name_taken".
pub fn refusal(reply: Reply) -> Text { "{reply.status()} {reply.text_at("error")}" }

pub fn add_association(clerk: TestClient, name: Str) -> Text {
  clerk.post("/associations", json.object().put("name", name).finish()).text_at("id")
}

// Two parallel avenues and three cross streets, all two-way, with 1 km between junctions. Every
// junction has a stop for 25 vehicles, and each column is a neighborhood.
//
//     1 - 2 - 3 - 4 - 5        Tondo: 1, 6    Binondo: 2, 7    Quiapo: 3, 8
//     |       |       |        Sampaloc: 4, 9    Santa Mesa: 5, 10
//     6 - 7 - 8 - 9 - 10
pub fn lay_out_streets(clerk: TestClient) {
  streets = [1, 2, 3, 4, 6, 7, 8, 9].map(j => (j, j + 1)) + [1, 3, 5].map(j => (j, j + 5))
  roads = streets.map(((from, to)) => {
    json.object().put("from", from).put("to", to).put("metres", 1_000).put("two_way", true).finish()
  })

  expect clerk.post("/roads", "\{\"roads\":[{roads.join(",")}]}").status() == 204

  neighborhoods = ["Tondo", "Binondo", "Quiapo", "Sampaloc", "Santa Mesa"]
  stops = List.filled_by(10, i => {
    json.object()
      .put("junction", i + 1)
      .put("name", "Stop {i + 1}")
      .put("neighborhood", neighborhoods[i % 5])
      .put("capacity", 25)
      .finish()
  })

  expect clerk.post("/stops", "\{\"stops\":[{stops.join(",")}]}").status() == 204
}

// Registers a route of 10 vehicles.
pub fn add_route(clerk: TestClient, association: Str, path: List<Int>) -> Reply {
  body = json.object().put("association", association).put("name", "Route").put("path", path)
  clerk.post("/routes", body.put("vehicles", 10).finish())
}

pub data Party { id: Text, representative: TestClient }

pub data Federation {
  clerk: TestClient,
  panel: TestClient,
  tondo: Party,  // runs 1-2-3-4, whose id is `route`
  paco: Party,   // runs 6-7-8-9-10
  cubao: Party,  // runs 10-9-8-7-6, the other way
  route: Text,
}

pub fn seat(clerk: TestClient, name: Str, body: Str) -> TestClient {
  (client, id) = join(name)
  expect clerk.put("/seats/{id}", body).status() == 200
  client
}

pub fn move_to_panel(clerk: TestClient, name: Str) {
  expect clerk.put("/seats/{member_id(name)}", `{"role":"panel"}`).status() == 200
}

pub fn seat_for(clerk: TestClient, name: Str, association: Str) -> Party {
  body = json.object().put("role", "representative").put("association", association).finish()
  Party { id: association, representative: seat(clerk, name, body) }
}

pub fn add_party(clerk: TestClient, name: Str) -> Party {
  seat_for(clerk, name, add_association(clerk, name))
}

pub fn with_federation(scene: fn(Federation)) {
  with_server(() => {
    clerk = log_in("clerk")
    lay_out_streets(clerk)
    tondo = add_party(clerk, "tondo")
    paco = add_party(clerk, "paco")
    cubao = add_party(clerk, "cubao")
    route = add_route(clerk, tondo.id, [1, 2, 3, 4]).text_at("id")
    expect add_route(clerk, paco.id, [6, 7, 8, 9, 10]).status() == 201
    expect add_route(clerk, cubao.id, [10, 9, 8, 7, 6]).status() == 201
    panel = seat(clerk, "panel", `{"role":"panel"}`)
    scene(Federation { clerk, panel, tondo, paco, cubao, route })
  })
}

pub data Example { clerk: TestClient, panel: TestClient, tondo: Party, route: Text }

// README.md's example, with one more two-way street. Tondo's `route` follows `path`.
//
//     1 - 2 - 3        Stop 1 is in Tondo, and stop 3 in Quiapo.
//         |
//         4
pub fn with_example(path: List<Int> = [1, 2, 3, 2, 1], scene: fn(Example)) {
  with_server(() => {
    clerk = log_in("clerk")
    for (from, to, metres) in [(1, 2, 900), (2, 3, 600), (2, 4, 500)] {
      expect send_street(clerk, from, to, metres).status() == 204
    }

    pritil = `{"junction":1,"name":"Pritil","neighborhood":"Tondo","capacity":40}`
    carriedo = `{"junction":3,"name":"Carriedo","neighborhood":"Quiapo","capacity":40}`
    expect clerk.post("/stops", "\{\"stops\":[{pritil},{carriedo}]}").status() == 204
    tondo = add_party(clerk, "tondo")
    route = add_route(clerk, tondo.id, path).text_at("id")
    scene(Example { clerk, panel: seat(clerk, "panel", `{"role":"panel"}`), tondo, route })
  })
}

// Adds a second association to the example, with no representative.
pub fn Example.add_sampaloc(self) -> Text {
  id = add_association(@clerk, "Sampaloc")
  expect add_route(@clerk, id, [1, 2, 4, 2, 1]).status() == 201
  id
}

pub fn send_street(clerk: TestClient, from: Int, to: Int, metres: Int) -> Reply {
  street = json.object().put("from", from).put("to", to).put("metres", metres).put("two_way", true)
  clerk.post("/roads", "\{\"roads\":[{street.finish()}]}")
}

// Asks for 20 vehicles.
pub fn file_case(applicant: Party, route: Text?, path: List<Int>) -> Reply {
  body = json.object().put("title", "A change").put("route", route).put("path", path)
  applicant.representative.post("/cases", body.put("vehicles", 20).put("reason", "Demand").finish())
}

pub fn revise_case(applicant: Party, id: Str, path: List<Int>) -> Reply {
  body = json.object().put("path", path).put("vehicles", 20).put("reason", "A compromise")
  applicant.representative.post("/cases/{id}/revisions", body.finish())
}

// Approves a trial of 30 days.
pub fn approve_case(
  panel: TestClient,
  id: Str,
  revision: Int = 1,
  unserved: List<Int> = [],
  vehicles: Int = 12,
) -> Reply {
  body = json.object()
    .put("revision", revision)
    .put("reason", "Worth a try")
    .put("unserved_stops", unserved)
    .object("conditions", json.object().put("vehicles", vehicles).put("trial_days", 30))
  panel.post("/cases/{id}/approval", body.finish())
}

// The associations that have notice of a case's latest revision.
pub fn notified(case: Reply) -> List<Text> {
  count = case.int_at("revision.notices.size")
  List.filled_by(count, i => case.text_at("revision.notices.{i}.association"))
}

pub fn answer_case(party: Party, id: Str, revision: Int, stance: Str) -> Reply {
  body = json.object().put("revision", revision).put("stance", stance).put("reason", "Our riders")
  party.representative.put("/cases/{id}/answer", body.finish())
}

pub fn renew_period(panel: TestClient, id: Str, association: Str, revision: Int = 1) -> Reply {
  body = json.object().put("revision", revision).put("association", association)
  panel.post("/cases/{id}/renewals", body.put("reason", "They couldn't answer").finish())
}
