// What the scenes about a running trial share. It's README.md's example, with two more streets.
//
//     1 - 2 - 3        Sampaloc runs 1-2-4-2-1, and Tondo ran 1-2-3-2-1, with 30 vehicles each.
//         |            Tondo asked for 1-2-3-2-4-2-1 with 40. The panel has just allowed 20 for
//         4 - 5        30 days, with one requirement.
//
// The members are clerk, panel, tondo and sampaloc. A session is no longer than the trial, so each
// call logs in afresh.
import server/scenarios { Reply, day, move_clock, start, wait }
import ./main
import ./requests { NewStop, add_route, approve_case, file_case, send_stops, send_streets }
import ./scenes { add_panelist, add_party, log_in, with_server }

pub const first_conditions =
  `{"vehicles":20,"trial_days":30,"requirements":["No waiting at Pritil"]}`

// The ids of the case, its route and the two associations.
pub data Tried { case: Text, route: Text, tondo: Text, sampaloc: Text }

pub fn with_trial(scene: fn(Tried)) {
  with_server(() => {
    clerk = log_in("clerk")
    expect send_streets(clerk, [(1, 2, 900), (2, 3, 600), (2, 4, 500), (4, 5, 1_500)]).status()
      == 204
    pritil = NewStop { junction: 1, name: "Pritil", neighborhood: "Tondo", capacity: 40 }
    carriedo = NewStop { junction: 3, name: "Carriedo", neighborhood: "Quiapo", capacity: 40 }
    expect send_stops(clerk, [pritil, carriedo]).status() == 204
    (tondo, sampaloc) = (add_party(clerk, "tondo"), add_party(clerk, "sampaloc"))
    route = add_route(clerk, tondo.id, [1, 2, 3, 2, 1], 30).text_at("id")
    _ = add_route(clerk, sampaloc.id, [1, 2, 4, 2, 1], 30).text_at("id")
    panel = add_panelist(clerk, "panel")

    case = file_case(tondo.representative, route, [1, 2, 3, 2, 4, 2, 1], 40).text_at("id")
    wait(15 * day, jumps: 1)
    approved = approve_case(panel, case, vehicles: 20, requirements: ["No waiting at Pritil"])
    expect approved.status() == 200
    scene(read_ids())
  })
}

// The second release, which had no complaints or amendments, saved this in the scene above.
const saved_files: [(Str, [u8])] = embed "../test/second_release/"

// Runs a scene on a new trial, and again on the same trial as the second release saved it.
pub fn with_new_or_saved_trial(scene: fn(Tried)) {
  if each(true, false) { return with_trial(scene) }
  scenarios.run(main.main, autostart: false, scene: () => {
    for (name, bytes) in saved_files { scenarios.write_file("data/{name}", bytes) }
    move_clock(15 * day + 1s)
    start([])
    scene(read_ids())
  })
}

fn read_ids() -> Tried {
  clerk = log_in("clerk")
  case = clerk.get("/cases/{clerk.get("/cases").text_at("cases.0.id")}")
  Tried {
    case: case.text_at("id"),
    route: case.text_at("route"),
    tondo: case.text_at("applicant"),
    sampaloc: case.text_at("revision.notices.0.association"),
  }
}
