// What the scenes share. A scene runs the real server on a simulated network, disk and clock.
import server/scenarios { Reply, TestClient, anonymous, as_user }
import ./main
import ./requests {
  NewStop, add_association, add_route, seat_as_representative, seat_on_panel, send_stops,
  send_streets,
}

pub fn with_server(scene: fn()) {
  scenarios.run(main.main, settings: ["CLERK_NAME=clerk", "CLERK_PASSWORD=clerk password"], scene)
}

fn enter(path: Str, name: Str) -> Reply {
  anonymous().post(path, "name={name}&password={name}+password", :form)
}

// Returns a new member's client and id.
pub fn join(name: Str) -> (TestClient, Text) {
  reply = enter("/join", name)
  (as_user(name).with_login(reply), reply.text_at("id"))
}

pub fn sign_up(name: Str) -> TestClient { join(name).0 }

pub fn log_in(name: Str) -> TestClient { as_user(name).with_login(enter("/login", name)) }

pub fn member_id(name: Str) -> Text { enter("/login", name).text_at("id") }

// The status and the error's code, as in "409 name_taken".
pub fn refusal(reply: Reply) -> Text { "{reply.status()} {reply.text_at("error")}" }

// Two parallel avenues and three cross streets, all two-way, with 1 km between junctions. Every
// junction has a stop for 25 vehicles, and each column is a neighborhood.
//
//     1 - 2 - 3 - 4 - 5        Tondo: 1, 6    Binondo: 2, 7    Quiapo: 3, 8
//     |       |       |        Sampaloc: 4, 9    Santa Mesa: 5, 10
//     6 - 7 - 8 - 9 - 10
pub fn lay_out_streets(clerk: TestClient) {
  streets = [1, 2, 3, 4, 6, 7, 8, 9].map(j => (j, j + 1)) + [1, 3, 5].map(j => (j, j + 5))
  expect send_streets(clerk, streets.map(((from, to)) => (from, to, 1_000))).status() == 204

  neighborhoods = ["Tondo", "Binondo", "Quiapo", "Sampaloc", "Santa Mesa"]
  stops = List.filled_by(10, i => {
    NewStop {
      junction: i + 1,
      name: "Stop {i + 1}",
      neighborhood: neighborhoods[i % 5],
      capacity: 25,
    }
  })

  expect send_stops(clerk, stops).status() == 204
}

pub data Party { id: Text, representative: TestClient }

pub data Federation {
  clerk: TestClient,
  panel: TestClient,
  tondo: Party,  // runs 1-2-3-4, whose id is `route`
  paco: Party,   // runs 6-7-8-9-10
  cubao: Party,  // runs 10-9-8-7-6, the other way
  route: Text,
}

pub fn add_panelist(clerk: TestClient, name: Str) -> TestClient {
  (client, id) = join(name)
  expect seat_on_panel(clerk, id).status() == 200
  client
}

pub fn move_to_panel(clerk: TestClient, name: Str) {
  expect seat_on_panel(clerk, member_id(name)).status() == 200
}

pub fn add_representative(clerk: TestClient, name: Str, association: Str) -> TestClient {
  (client, id) = join(name)
  expect seat_as_representative(clerk, id, association).status() == 200
  client
}

// The association and its representative have the same name.
pub fn add_party(clerk: TestClient, name: Str) -> Party {
  id = add_association(clerk, name).text_at("id")
  Party { id, representative: add_representative(clerk, name, id) }
}

pub fn with_federation(scene: fn(Federation)) {
  with_server(() => {
    clerk = log_in("clerk")
    lay_out_streets(clerk)
    tondo = add_party(clerk, "tondo")
    paco = add_party(clerk, "paco")
    cubao = add_party(clerk, "cubao")
    route = add_route(clerk, tondo.id, [1, 2, 3, 4]).text_at("id")
    expect add_route(clerk, paco.id, [6, 7, 8, 9, 10]).status() == 201
    expect add_route(clerk, cubao.id, [10, 9, 8, 7, 6]).status() == 201
    panel = add_panelist(clerk, "panel")
    scene(Federation { clerk, panel, tondo, paco, cubao, route })
  })
}

pub data Example { clerk: TestClient, panel: TestClient, tondo: Party, route: Text }

// README.md's example, with one more two-way street. Tondo's `route` follows `path`.
//
//     1 - 2 - 3        Stop 1 is in Tondo, and stop 3 in Quiapo.
//         |
//         4
pub fn with_example(path: List<Int> = [1, 2, 3, 2, 1], scene: fn(Example)) {
  with_server(() => {
    clerk = log_in("clerk")
    expect send_streets(clerk, [(1, 2, 900), (2, 3, 600), (2, 4, 500)]).status() == 204
    pritil = NewStop { junction: 1, name: "Pritil", neighborhood: "Tondo", capacity: 40 }
    carriedo = NewStop { junction: 3, name: "Carriedo", neighborhood: "Quiapo", capacity: 40 }
    expect send_stops(clerk, [pritil, carriedo]).status() == 204
    tondo = add_party(clerk, "tondo")
    route = add_route(clerk, tondo.id, path).text_at("id")
    scene(Example { clerk, panel: add_panelist(clerk, "panel"), tondo, route })
  })
}

// Adds a second association to the example, with no representative.
pub fn Example.add_sampaloc(self) -> Text {
  id = add_association(@clerk, "Sampaloc").text_at("id")
  expect add_route(@clerk, id, [1, 2, 4, 2, 1]).status() == 201
  id
}

// The associations that have notice of a case's latest revision.
pub fn notified(case: Reply) -> List<Text> {
  count = case.int_at("revision.notices.size")
  List.filled_by(count, i => case.text_at("revision.notices.{i}.association"))
}

// Reads as a member who has just logged in, however much time has passed.
pub fn look_up(path: Str) -> Reply { log_in("clerk").get(path) }

pub fn notices_of(association: Str) -> Reply { look_up("/associations/{association}/notices") }

pub fn complaints_in(case: Str) -> Reply { look_up("/cases/{case}/complaints") }
