// What the scenes about striking off a route, and about lost rides, share. It's README.md's
// example, with one more street.
//
//     1 - 2 - 3        The stops are Pritil at 1 and Carriedo at 3. Tondo runs 1-2-3-2-1, and
//         |            Sampaloc runs 1-2-4-2-1, with 30 vehicles each.
//         4
//
// The members are clerk, panel, tondo and sampaloc.
import server/scenarios { Reply }
import ./requests { NewStop, add_route, file_case, preview_route, send_stops, send_streets }
import ./scenes { Party, add_panelist, add_party, log_in, with_server }

// `tondos` and `sampalocs` are the ids of their routes.
pub data Rivals { tondo: Party, sampaloc: Party, tondos: Text, sampalocs: Text }

pub fn with_rivals(scene: fn(Rivals)) {
  with_server(() => {
    clerk = log_in("clerk")
    expect send_streets(clerk, [(1, 2, 900), (2, 3, 600), (2, 4, 500)]).status() == 204
    pritil = NewStop { junction: 1, name: "Pritil", neighborhood: "Tondo", capacity: 40 }
    carriedo = NewStop { junction: 3, name: "Carriedo", neighborhood: "Quiapo", capacity: 40 }
    expect send_stops(clerk, [pritil, carriedo]).status() == 204
    (tondo, sampaloc) = (add_party(clerk, "tondo"), add_party(clerk, "sampaloc"))
    _ = add_panelist(clerk, "panel")
    tondos = add_route(clerk, tondo.id, [1, 2, 3, 2, 1], 30).text_at("id")
    sampalocs = add_route(clerk, sampaloc.id, [1, 2, 4, 2, 1], 30).text_at("id")
    scene(Rivals { tondo, sampaloc, tondos, sampalocs })
  })
}

// Adds a stop at 4, so that Pritil has rides whatever becomes of Tondo's route.
pub fn with_third_stop(scene: fn(Rivals)) {
  with_rivals(all => {
    espana = NewStop { junction: 4, name: "España", neighborhood: "Sampaloc", capacity: 40 }
    expect send_stops(log_in("clerk"), [espana]).status() == 204
    scene(all)
  })
}

// Previews Tondo's route, unchanged.
pub fn Rivals.preview(self) -> Reply {
  preview_route(log_in("clerk"), @tondo.id, @tondos, [1, 2, 3, 2, 1], 30)
}

pub fn loads(impact: Reply) -> List<Text> {
  List.filled_by(impact.int_at("stops.size"), i => {
    "{impact.text_at("stops.{i}.name")} {impact.int_at("stops.{i}.vehicles_after")}"
  })
}

// Sampaloc files for 35 vehicles on its present path.
pub fn Rivals.ask_for_more(self) -> Reply {
  file_case(log_in("sampaloc"), @sampalocs, [1, 2, 4, 2, 1], 35)
}
