// What the scenes about a running trial share. It's README.md's example, with two more streets.
//
//     1 - 2 - 3        Sampaloc runs 1-2-4-2-1, and Tondo ran 1-2-3-2-1, with 30 vehicles each.
//         |            Tondo asked for 1-2-3-2-4-2-1 with 40. The panel has just allowed 20 for
//         4 - 5        30 days, with one requirement.
//
// The members are clerk, panel, tondo and sampaloc. A session is no longer than the trial, so each
// call logs in afresh.
import json
import server/scenarios { Reply, day, move_clock, start, wait }
import ./main
import ./scenes { add_party, log_in, seat, send_street, with_server }

pub const first_conditions =
  `{"vehicles":20,"trial_days":30,"requirements":["No waiting at Pritil"]}`

// The ids of the case, its route and the two associations.
pub data Tried { case: Text, route: Text, tondo: Text, sampaloc: Text }

pub fn with_trial(scene: fn(Tried)) {
  with_server(() => {
    clerk = log_in("clerk")
    for (from, to, metres) in [(1, 2, 900), (2, 3, 600), (2, 4, 500), (4, 5, 1_500)] {
      expect send_street(clerk, from, to, metres).status() == 204
    }

    pritil = `{"junction":1,"name":"Pritil","neighborhood":"Tondo","capacity":40}`
    carriedo = `{"junction":3,"name":"Carriedo","neighborhood":"Quiapo","capacity":40}`
    expect clerk.post("/stops", "\{\"stops\":[{pritil},{carriedo}]}").status() == 204
    (tondo, sampaloc) = (add_party(clerk, "tondo"), add_party(clerk, "sampaloc"))
    route = register_route(tondo.id, [1, 2, 3, 2, 1])
    _ = register_route(sampaloc.id, [1, 2, 4, 2, 1])
    panel = seat(clerk, "panel", `{"role":"panel"}`)

    asked = json.object().put("title", "A change").put("route", route).put("reason", "Demand")
    body = asked.put("path", [1, 2, 3, 2, 4, 2, 1]).put("vehicles", 40).finish()
    case = tondo.representative.post("/cases", body).text_at("id")
    wait(15 * day, jumps: 1)
    approval = `{"revision":1,"reason":"Worth a try","conditions":` + first_conditions + "}"
    expect panel.post("/cases/{case}/approval", approval).status() == 200
    scene(read_ids())
  })
}

// The second release, which had no complaints or amendments, saved this in the scene above.
const saved_files: [(Str, [u8])] = embed "../test/second_release/"

// Runs a scene on a new trial, and again on the same trial as the second release saved it.
pub fn with_new_or_saved_trial(scene: fn(Tried)) {
  if each(true, false) { return with_trial(scene) }
  scenarios.run(main.main, autostart: false, scene: () => {
    for (name, bytes) in saved_files { scenarios.write_file("data/{name}", bytes) }
    move_clock(15 * day + 1s)
    start([])
    scene(read_ids())
  })
}

fn read_ids() -> Tried {
  clerk = log_in("clerk")
  case = clerk.get("/cases/{clerk.get("/cases").text_at("cases.0.id")}")
  Tried {
    case: case.text_at("id"),
    route: case.text_at("route"),
    tondo: case.text_at("applicant"),
    sampaloc: case.text_at("revision.notices.0.association"),
  }
}

// Registers a route of 30 vehicles, and returns its id.
pub fn register_route(association: Str, path: List<Int>) -> Text {
  body = json.object().put("association", association).put("name", "Route").put("path", path)
  log_in("clerk").post("/routes", body.put("vehicles", 30).finish()).text_at("id")
}

pub fn look_up(path: Str) -> Reply { log_in("clerk").get(path) }

pub fn Tried.post(self, member: Str, step: Str, body: Str) -> Reply {
  log_in(member).post("/cases/{@case}/{step}", body)
}

pub fn Tried.confirm(self) -> Reply { @post("panel", "confirmation", `{"reason":"It worked"}`) }

pub fn Tried.reverse(self, member: Str = "panel") -> Reply {
  @post(member, "reversal", `{"reason":"It didn't work"}`)
}

pub fn Tried.amend(
  self,
  vehicles: Int,
  trial_days: Int,
  requirements: List<Text> = [],
  member: Str = "panel",
) -> Reply {
  conditions = json.object().put("vehicles", vehicles).put("trial_days", trial_days)
  body = json.object().put("reason", "A second try")
  @post(
    member,
    "amendments",
    body.object("conditions", conditions.put("requirements", requirements)).finish(),
  )
}

pub fn Tried.complain(self, member: Str = "sampaloc", requirement: Int? = none) -> Reply {
  body = json.object().put("reason", "They block our stand").put("requirement", requirement)
  @post(member, "complaints", body.finish())
}

pub fn Tried.complaints(self) -> Reply { look_up("/cases/{@case}/complaints") }

pub fn Tried.reply(self, number: Int, member: Str = "tondo") -> Reply {
  @post(member, "complaints/{number}/reply", `{"reason":"It was once"}`)
}

pub fn Tried.find(self, number: Int, upheld: Bool, member: Str = "panel") -> Reply {
  body = json.object().put("upheld", upheld).put("reason", "We looked")
  @post(member, "complaints/{number}/finding", body.finish())
}

pub fn notices_of(association: Str) -> Reply { look_up("/associations/{association}/notices") }
