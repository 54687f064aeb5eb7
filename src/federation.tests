// A grid of streets, for the scenes that need more roads, stops and associations than the town in
// town.tests has.
import server/scenarios { TestClient }
import ./requests { NewStop, add_route, send_stops, send_streets }
import ./scenes { Party, add_panelist, add_party, log_in, with_server }

// Two parallel avenues and three cross streets, all two-way, with 1 km between junctions. Every
// junction has a stop for 25 vehicles, and each column is a neighborhood.
//
//     1 - 2 - 3 - 4 - 5        Tondo: 1, 6    Binondo: 2, 7    Quiapo: 3, 8
//     |       |       |        Sampaloc: 4, 9    Santa Mesa: 5, 10
//     6 - 7 - 8 - 9 - 10
pub fn lay_out_streets(clerk: TestClient) {
  streets = [1, 2, 3, 4, 6, 7, 8, 9].map(j => (j, j + 1)) + [1, 3, 5].map(j => (j, j + 5))
  expect send_streets(clerk, streets.map(((from, to)) => (from, to, 1_000))).status() == 204

  neighborhoods = ["Tondo", "Binondo", "Quiapo", "Sampaloc", "Santa Mesa"]
  stops = List.filled_by(10, i => {
    NewStop {
      junction: i + 1,
      name: "Stop {i + 1}",
      neighborhood: neighborhoods[i % 5],
      capacity: 25,
    }
  })

  expect send_stops(clerk, stops).status() == 204
}

pub data Federation {
  clerk: TestClient,
  panel: TestClient,
  tondo: Party,  // runs 1-2-3-4, whose id is `route`
  paco: Party,   // runs 6-7-8-9-10
  cubao: Party,  // runs 10-9-8-7-6, the other way
  route: Text,
}

pub fn with_federation(scene: fn(Federation)) {
  with_server(() => {
    clerk = log_in("clerk")
    lay_out_streets(clerk)
    tondo = add_party(clerk, "tondo")
    paco = add_party(clerk, "paco")
    cubao = add_party(clerk, "cubao")
    route = add_route(clerk, tondo.id, [1, 2, 3, 4]).text_at("id")
    expect add_route(clerk, paco.id, [6, 7, 8, 9, 10]).status() == 201
    expect add_route(clerk, cubao.id, [10, 9, 8, 7, 6]).status() == 201
    panel = add_panelist(clerk, "panel")
    scene(Federation { clerk, panel, tondo, paco, cubao, route })
  })
}
