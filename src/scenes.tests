// What the scenes share. A scene runs the real server on a simulated network, disk and clock.
import json
import server/scenarios { Reply, TestClient, anonymous, as_user }
import ./main

pub fn with_server(scene: fn()) {
  scenarios.run(main.main, settings: ["CLERK_NAME=clerk", "CLERK_PASSWORD=clerk password"], scene)
}

fn enter(path: Str, name: Str) -> Reply {
  anonymous().post(path, "name={name}&password={name}+password", :form)
}

// Returns a new member's client and id.
pub fn join(name: Str) -> (TestClient, Text) {
  reply = enter("/join", name)
  (as_user(name).with_login(reply), reply.text_at("id"))
}

pub fn sign_up(name: Str) -> TestClient { join(name).0 }

pub fn log_in(name: Str) -> TestClient { as_user(name).with_login(enter("/login", name)) }

// The status and the error's code, as in "409 name_taken".
pub fn refusal(reply: Reply) -> Text { "{reply.status()} {reply.text_at("error")}" }

pub fn add_association(clerk: TestClient, name: Str) -> Text {
  clerk.post("/associations", json.object().put("name", name).finish()).text_at("id")
}
