// What the scenes share. A scene runs the real server on a simulated network, disk and clock.
// It starts from town.tests or federation.tests, and sends its requests by requests.tests.
import server/scenarios { Reply, TestClient, anonymous, as_user }
import ./main
import ./requests { add_association, seat_as_representative, seat_on_panel }

pub fn with_server(scene: fn()) {
  scenarios.run(main.main, settings: ["CLERK_NAME=clerk", "CLERK_PASSWORD=clerk password"], scene)
}

fn enter(path: Str, name: Str) -> Reply {
  anonymous().post(path, "name={name}&password={name}+password", :form)
}

// Returns a new member's client and id.
pub fn join(name: Str) -> (TestClient, Text) {
  reply = enter("/join", name)
  (as_user(name).with_login(reply), reply.text_at("id"))
}

pub fn sign_up(name: Str) -> TestClient { join(name).0 }

// A session lasts 30 days.
pub fn log_in(name: Str) -> TestClient { as_user(name).with_login(enter("/login", name)) }

pub fn member_id(name: Str) -> Text { enter("/login", name).text_at("id") }

// The status and the error's code, as in "409 name_taken".
pub fn refusal(reply: Reply) -> Text { "{reply.status()} {reply.text_at("error")}" }

pub data Party { id: Text, representative: TestClient }

pub fn add_panelist(clerk: TestClient, name: Str) -> TestClient {
  (client, id) = join(name)
  expect seat_on_panel(clerk, id).status() == 200
  client
}

pub fn move_to_panel(clerk: TestClient, name: Str) {
  expect seat_on_panel(clerk, member_id(name)).status() == 200
}

pub fn add_representative(clerk: TestClient, name: Str, association: Str) -> TestClient {
  (client, id) = join(name)
  expect seat_as_representative(clerk, id, association).status() == 200
  client
}

// The association and its representative have the same name.
pub fn add_party(clerk: TestClient, name: Str) -> Party {
  id = add_association(clerk, name).text_at("id")
  Party { id, representative: add_representative(clerk, name, id) }
}

// The associations that have notice of a case's latest revision.
pub fn notified(case: Reply) -> List<Text> {
  count = case.int_at("revision.notices.size")
  List.filled_by(count, i => case.text_at("revision.notices.{i}.association"))
}

// Reads as a member who has just logged in, however much time has passed.
pub fn look_up(path: Str) -> Reply { log_in("clerk").get(path) }

pub fn notices_of(association: Str) -> Reply { look_up("/associations/{association}/notices") }

pub fn complaints_in(case: Str) -> Reply { look_up("/cases/{case}/complaints") }
