// What the scenes about striking off a route, and about lost rides, share. It's README.md's
// example, with one more street.
//
//     1 - 2 - 3        The stops are Pritil at 1 and Carriedo at 3. Tondo runs 1-2-3-2-1, and
//         |            Sampaloc runs 1-2-4-2-1, with 30 vehicles each.
//         4
//
// The members are clerk, panel, tondo and sampaloc.
import json
import server/scenarios { Reply }
import ./scenes { Party, add_party, log_in, seat, send_street, with_server }
import ./trial_scenes { register_route }

// `tondos` and `sampalocs` are the ids of their routes.
pub data Rivals { tondo: Party, sampaloc: Party, tondos: Text, sampalocs: Text }

pub fn with_rivals(scene: fn(Rivals)) {
  with_server(() => {
    clerk = log_in("clerk")
    for (from, to, metres) in [(1, 2, 900), (2, 3, 600), (2, 4, 500)] {
      expect send_street(clerk, from, to, metres).status() == 204
    }

    pritil = `{"junction":1,"name":"Pritil","neighborhood":"Tondo","capacity":40}`
    carriedo = `{"junction":3,"name":"Carriedo","neighborhood":"Quiapo","capacity":40}`
    expect clerk.post("/stops", "\{\"stops\":[{pritil},{carriedo}]}").status() == 204
    (tondo, sampaloc) = (add_party(clerk, "tondo"), add_party(clerk, "sampaloc"))
    _ = seat(clerk, "panel", `{"role":"panel"}`)
    tondos = register_route(tondo.id, [1, 2, 3, 2, 1])
    sampalocs = register_route(sampaloc.id, [1, 2, 4, 2, 1])
    scene(Rivals { tondo, sampaloc, tondos, sampalocs })
  })
}

// Adds a stop at 4, so that Pritil has rides whatever becomes of Tondo's route.
pub fn with_third_stop(scene: fn(Rivals)) {
  with_rivals(all => {
    espana = `{"junction":4,"name":"España","neighborhood":"Sampaloc","capacity":40}`
    expect log_in("clerk").post("/stops", "\{\"stops\":[{espana}]}").status() == 204
    scene(all)
  })
}

pub fn strike(route: Str, member: Str = "clerk") -> Reply {
  log_in(member).delete("/routes/{route}")
}

pub fn preview(party: Party, route: Str, path: List<Int>) -> Reply {
  body = json.object().put("association", party.id).put("route", route).put("path", path)
  log_in("clerk").post("/previews", body.put("vehicles", 30).finish())
}

// Previews Tondo's route, unchanged.
pub fn Rivals.preview(self) -> Reply { preview(@tondo, @tondos, [1, 2, 3, 2, 1]) }

pub fn loads(impact: Reply) -> List<Text> {
  List.filled_by(impact.int_at("stops.size"), i => {
    "{impact.text_at("stops.{i}.name")} {impact.int_at("stops.{i}.vehicles_after")}"
  })
}

// Sampaloc files for 35 vehicles on its present path.
pub fn Rivals.ask_for_more(self) -> Reply {
  body = json.object().put("title", "More").put("route", @sampalocs).put("reason", "Demand")
  log_in("sampaloc").post("/cases", body.put("path", [1, 2, 4, 2, 1]).put("vehicles", 35).finish())
}
