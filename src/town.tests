// The town of README.md's example, with one more street and one more association. Every street is
// two-way.
//
//     1 - 2 - 3        The stops are Pritil at 1, in Tondo, and Carriedo at 3, in Quiapo.
//         |            1-2 is 900 m long, 2-3 is 600 m and 2-4 is 500 m.
//         4
//
// Its members are clerk, panel, tondo and sampaloc.
import server/scenarios { TestClient, day, move_clock, start, wait }
import ./main
import ./requests { NewStop, add_route, approve_case, file_case, send_stops, send_streets }
import ./scenes { Party, add_panelist, add_party, log_in, look_up, notified, with_server }

// `route` is Tondo's. Sampaloc has none until a scene adds it.
pub data Town { clerk: TestClient, panel: TestClient, tondo: Party, sampaloc: Party, route: Text }

// Tondo runs `path` with 30 vehicles.
pub fn with_town(path: List<Int> = [1, 2, 3, 2, 1], scene: fn(Town)) {
  with_server(() => {
    clerk = log_in("clerk")
    expect send_streets(clerk, [(1, 2, 900), (2, 3, 600), (2, 4, 500)]).status() == 204
    pritil = NewStop { junction: 1, name: "Pritil", neighborhood: "Tondo", capacity: 40 }
    carriedo = NewStop { junction: 3, name: "Carriedo", neighborhood: "Quiapo", capacity: 40 }
    expect send_stops(clerk, [pritil, carriedo]).status() == 204
    (tondo, sampaloc) = (add_party(clerk, "tondo"), add_party(clerk, "sampaloc"))
    route = add_route(clerk, tondo.id, path, vehicles: 30).text_at("id")
    scene(Town { clerk, panel: add_panelist(clerk, "panel"), tondo, sampaloc, route })
  })
}

pub const sampalocs_path: List<Int> = [1, 2, 4, 2, 1]

// It has 30 vehicles. Returns its id.
pub fn Town.add_sampalocs_route(self) -> Text {
  add_route(@clerk, @sampaloc.id, sampalocs_path, vehicles: 30).text_at("id")
}

// Sampaloc's route goes to a third stop, at 4, so Pritil has rides whatever becomes of Tondo's.
pub fn with_third_stop(scene: fn(Town)) {
  with_town(scene: town => {
    _ = town.add_sampalocs_route()
    espana = NewStop { junction: 4, name: "España", neighborhood: "Sampaloc", capacity: 40 }
    expect send_stops(town.clerk, [espana]).status() == 204
    scene(town)
  })
}

pub const first_conditions =
  `{"vehicles":20,"trial_days":30,"requirements":["No waiting at Pritil"]}`

// Sampaloc has its route, and a street of 1,500 m goes on from 4 to 5. Tondo asked for
// 1-2-3-2-4-2-1 with 40 vehicles, and the panel has just approved a trial on `first_conditions`.
// The scene is given that case's id. It outlasts a session, so it should log in for each request.
pub fn with_trial(scene: fn(Town, Text)) {
  with_town(scene: town => {
    expect send_streets(town.clerk, [(4, 5, 1_500)]).status() == 204
    _ = town.add_sampalocs_route()
    filed = file_case(town.tondo.representative, town.route, [1, 2, 3, 2, 4, 2, 1], vehicles: 40)
    case = filed.text_at("id")
    wait(15 * day, jumps: 1)
    approved = approve_case(town.panel, case, vehicles: 20, requirements: ["No waiting at Pritil"])
    expect approved.status() == 200
    scene(town, case)
  })
}

// The second release, which had no complaints or amendments, saved this in the scene above.
const saved_files: [(Str, [u8])] = embed "../test/second_release/"

// Runs a scene on a new trial, and again on the same trial as the second release saved it.
pub fn with_new_or_saved_trial(scene: fn(Town, Text)) {
  if each(true, false) { return with_trial(scene) }
  scenarios.run(main.main, autostart: false, scene: () => {
    for (name, bytes) in saved_files { scenarios.write_file("data/{name}", bytes) }
    move_clock(15 * day + 1s)
    start([])

    id = look_up("/cases").text_at("cases.0.id")
    case = look_up("/cases/{id}")
    town = Town {
      clerk: log_in("clerk"),
      panel: log_in("panel"),
      tondo: Party { id: case.text_at("applicant"), representative: log_in("tondo") },
      sampaloc: Party { id: notified(case)[0], representative: log_in("sampaloc") },
      route: case.text_at("route"),
    }

    scene(town, id)
  })
}
