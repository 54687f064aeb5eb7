// What the scenes share. A scene runs the real server on a simulated network, disk and clock.
import json
import server/scenarios { Reply, TestClient, anonymous, as_user }
import ./main

pub fn with_server(scene: fn()) {
  scenarios.run(main.main, settings: ["CLERK_NAME=clerk", "CLERK_PASSWORD=clerk password"], scene)
}

fn enter(path: Str, name: Str) -> Reply {
  anonymous().post(path, "name={name}&password={name}+password", :form)
}

// Returns a new member's client and id.
pub fn join(name: Str) -> (TestClient, Text) {
  reply = enter("/join", name)
  (as_user(name).with_login(reply), reply.text_at("id"))
}

pub fn sign_up(name: Str) -> TestClient { join(name).0 }

pub fn log_in(name: Str) -> TestClient { as_user(name).with_login(enter("/login", name)) }

// The status and the error's code, as in "409 name_taken".
pub fn refusal(reply: Reply) -> Text { "{reply.status()} {reply.text_at("error")}" }

pub fn add_association(clerk: TestClient, name: Str) -> Text {
  clerk.post("/associations", json.object().put("name", name).finish()).text_at("id")
}

// Two parallel avenues and three cross streets, all two-way, with 1 km between junctions. Every
// junction has a stop for 25 vehicles, and each column is a neighborhood.
//
//     1 - 2 - 3 - 4 - 5        Tondo: 1, 6    Binondo: 2, 7    Quiapo: 3, 8
//     |       |       |        Sampaloc: 4, 9    Santa Mesa: 5, 10
//     6 - 7 - 8 - 9 - 10
pub fn lay_out_streets(clerk: TestClient) {
  streets = [1, 2, 3, 4, 6, 7, 8, 9].map(j => (j, j + 1)) + [1, 3, 5].map(j => (j, j + 5))
  roads = streets.map(((from, to)) => {
    json.object().put("from", from).put("to", to).put("metres", 1_000).put("two_way", true).finish()
  })

  expect clerk.post("/roads", "\{\"roads\":[{roads.join(",")}]}").status() == 204

  neighborhoods = ["Tondo", "Binondo", "Quiapo", "Sampaloc", "Santa Mesa"]
  stops = List.filled_by(10, i => {
    json.object()
      .put("junction", i + 1)
      .put("name", "Stop {i + 1}")
      .put("neighborhood", neighborhoods[i % 5])
      .put("capacity", 25)
      .finish()
  })

  expect clerk.post("/stops", "\{\"stops\":[{stops.join(",")}]}").status() == 204
}

// Registers a route of 10 vehicles.
pub fn add_route(clerk: TestClient, association: Str, path: List<Int>) -> Reply {
  body = json.object().put("association", association).put("name", "Route").put("path", path)
  clerk.post("/routes", body.put("vehicles", 10).finish())
}
