import server/scenarios { day, kill, start, wait }
import /src/federation { lay_out_streets }
import /src/requests {
  add_association, add_route, answer_case, approve_case, confirm_trial, file_case, make_complaint,
  preview_route, reject_case, reverse_trial, rule_on_complaint, strike_route, withdraw_case,
}
import /src/scenes {
  add_party, complaints_in, log_in, look_up, notices_of, notified, refusal, with_server,
}
import /src/town { Town, sampalocs_path, with_new_or_saved_trial, with_third_stop, with_town }

fn preview_unchanged(town: Town) -> scenarios.Reply {
  preview_route(town.clerk, town.tondo.id, town.route, [1, 2, 3, 2, 1], vehicles: 30)
}

fn loads(impact: scenarios.Reply) -> List<Text> {
  List.filled_by(impact.int_at("stops.size"), i => {
    "{impact.text_at("stops.{i}.name")} {impact.int_at("stops.{i}.vehicles_after")}"
  })
}

// Sampaloc files for 35 vehicles on its present path.
fn ask_for_more(route: Str) -> scenarios.Reply {
  file_case(log_in("sampaloc"), route, sampalocs_path, vehicles: 35)
}

test "the clerk registers a route that follows the streets" with scenarios {
  with_server(() => {
    clerk = log_in("clerk")
    lay_out_streets(clerk)
    tondo = add_association(clerk, "Tondo").text_at("id")
    id = add_route(clerk, tondo, [1, 2, 3, 2, 1]).text_at("id")
    expect refusal(add_route(clerk, tondo, [1, 3])) == "400 no_road"
    expect refusal(add_route(clerk, "nobody", [1, 2])) == "400 unknown_association"
    expect add_route(clerk, tondo, [1]).status() == 400

    kill()
    start([])
    expect clerk.get("/routes").int_at("routes.size") == 1
    expect clerk.get("/routes/{id}").json_at("path") == "[1,2,3,2,1]"
    expect clerk.get("/routes/{id}").int_at("metres") == 4_000
  })
}

test "a road's length can be corrected until a route uses it" with scenarios {
  with_server(() => {
    clerk = log_in("clerk")
    lay_out_streets(clerk)
    _ = add_route(clerk, add_association(clerk, "Tondo").text_at("id"), [1, 2])
    against_it = `{"roads":[{"from":2,"to":1,"metres":900,"two_way":false}]}`
    expect clerk.post("/roads", against_it).status() == 204
    expect refusal(clerk.post("/roads", against_it.replace("false", "true"))) == "409 road_in_use"
    lay_out_streets(clerk)  // Sending a road again as it is does no harm.
  })
}

test "only the clerk strikes off a copy, which then adds to no load" with scenarios {
  with_town(scene: town => {
    _ = town.add_sampalocs_route()
    twin = add_route(town.clerk, town.tondo.id, [1, 2, 3, 2, 1], 30).text_at("id")
    expect loads(preview_unchanged(town)) == ["Pritil 90", "Carriedo 60"]
    for member in ["tondo", "panel"] { expect strike_route(log_in(member), twin).status() == 403 }
    expect strike_route(town.clerk, twin).status() == 204
    expect loads(preview_unchanged(town)) == ["Pritil 60", "Carriedo 30"]

    kill()
    start([])
    expect look_up("/routes/{twin}").status() == 404
    expect strike_route(town.clerk, twin).status() == 404
    expect strike_route(log_in("tondo"), twin).status() == 403
    routes = look_up("/routes")
    expect routes.int_at("routes.size") == 2 and not routes.contains(twin)
    expect refusal(preview_route(town.clerk, town.tondo.id, twin, [1, 2])) == "400 unknown_route"
  })
}

test "a route that's struck off overlaps nothing, and keeps no road in use" with scenarios {
  with_town(scene: town => {
    sampalocs = town.add_sampalocs_route()
    expect preview_unchanged(town).text_at("overlaps.0.association") == town.sampaloc.id
    expect preview_unchanged(town).int_at("overlaps.0.same_direction_metres") == 1_800
    expect refusal(town.clerk.delete("/roads/2/4")) == "409 road_in_use"

    expect strike_route(town.clerk, sampalocs).status() == 204
    expect preview_unchanged(town).json_at("overlaps") == "[]"
    expect town.clerk.delete("/roads/2/4").status() == 204
  })
}

test "a notice, its answer and its period outlast the route that brought them" with scenarios {
  with_town(scene: town => {
    sampalocs = town.add_sampalocs_route()
    id = file_case(town.tondo.representative, town.route, [1, 2, 3, 2, 4, 2, 1]).text_at("id")
    expect answer_case(town.sampaloc.representative, id, 1, "object").status() == 200
    expect strike_route(town.clerk, sampalocs).status() == 204

    case = look_up("/cases/{id}")
    expect notified(case) == [town.sampaloc.id]
    expect case.text_at("revision.notices.0.answer.stance") == "object"
    wait(14 * day, jumps: 1)
    expect refusal(approve_case(town.panel, id)) == "409 period_running"
    wait(day, jumps: 1)
    expect approve_case(town.panel, id).status() == 200
  })
}

test "an open case keeps its route on the register, until it's withdrawn or rejected"
    with scenarios {
  with_town(scene: town => {
    sampalocs = town.add_sampalocs_route()
    id = ask_for_more(sampalocs).text_at("id")
    expect refusal(strike_route(town.clerk, sampalocs)) == "409 route_has_case"
    status = each("withdrawn", "rejected")
    ending = if status == "withdrawn" {
      withdraw_case(town.sampaloc.representative, id)
    } else {
      wait(15 * day, jumps: 1)
      reject_case(town.panel, id)
    }

    expect ending.status() == 200
    expect strike_route(town.clerk, sampalocs).status() == 204
    case = look_up("/cases/{id}")
    expect case.text_at("status") == status and case.json_at("revision.path") == "[1,2,4,2,1]"
    expect refusal(ask_for_more(sampalocs)) == "400 unknown_route"
  })
}

test "a trial keeps its route on the register, for good if it's confirmed" with scenarios {
  with_town(scene: town => {
    sampalocs = town.add_sampalocs_route()
    id = ask_for_more(sampalocs).text_at("id")
    wait(15 * day, jumps: 1)
    expect approve_case(log_in("panel"), id, vehicles: 35).status() == 200
    expect refusal(strike_route(log_in("clerk"), sampalocs)) == "409 route_has_case"
    wait(30 * day, jumps: 1)
    expect refusal(strike_route(log_in("clerk"), sampalocs)) == "409 route_has_case"

    if each(true, false) {
      expect reverse_trial(log_in("panel"), id).status() == 200
      expect strike_route(log_in("clerk"), sampalocs).status() == 204
      expect look_up("/cases/{id}").text_at("status") == "reversed"
      return
    }

    expect confirm_trial(log_in("panel"), id).status() == 200
    expect refusal(strike_route(log_in("clerk"), sampalocs)) == "409 route_confirmed"

    // Neither a later case nor a restart frees it.
    later = ask_for_more(sampalocs).text_at("id")
    expect withdraw_case(log_in("sampaloc"), later).status() == 200
    kill()
    start([])
    expect refusal(strike_route(log_in("clerk"), sampalocs)) == "409 route_confirmed"
  })
}

test "striking off a route makes room in the quota" with scenarios {
  with_town(scene: town => {
    _ = town.add_sampalocs_route()
    ids = List.filled_by(29, _ => add_route(town.clerk, town.sampaloc.id, [2, 4, 2]).text_at("id"))
    expect add_route(town.clerk, town.sampaloc.id, [2, 4, 2]).status() == 409
    expect strike_route(town.clerk, ids[0]).status() == 204
    expect add_route(town.clerk, town.sampaloc.id, [2, 4, 2]).status() == 201
  })
}

test "a stop's last route, or last pick-up, isn't struck off until another takes over"
    with scenarios {
  with_third_stop(town => {
    refused = strike_route(town.clerk, town.route)
    expect refusal(refused) == "409 stop_not_ruled_on" and refused.contains("stop 3 ")
    _ = add_route(town.clerk, town.sampaloc.id, [1, 2, 3])  // It only arrives at Carriedo.
    expect refusal(strike_route(town.clerk, town.route)) == "409 stop_not_ruled_on"
    _ = add_route(town.clerk, town.sampaloc.id, [3, 2, 1])
    expect strike_route(town.clerk, town.route).status() == 204
  })
}

test "a route that reaches no other stop doesn't take over from a stop's last" with scenarios {
  with_third_stop(town => {
    _ = add_route(town.clerk, town.sampaloc.id, [2, 3, 2])
    expect refusal(strike_route(town.clerk, town.route)) == "409 stop_not_ruled_on"
  })
}

test "a complaint, and standing by a notice, outlast the route behind them" with scenarios {
  with_new_or_saved_trial((town, case) => {
    expect make_complaint(log_in("sampaloc"), case).status() == 201
    expect refusal(strike_route(log_in("clerk"), town.route)) == "409 route_has_case"
    routes = look_up("/routes")
    ids = List.filled_by(2, i => routes.text_at("routes.{i}.id"))
    sampalocs = ids.first_where(id => id != town.route) else panic("Sampaloc has a route")
    expect strike_route(log_in("clerk"), sampalocs).status() == 204

    expect complaints_in(case).text_at("complaints.0.status") == "pending"
    expect notices_of(town.sampaloc.id).text_at("trials.0.case") == case
    expect make_complaint(log_in("sampaloc"), case).status() == 201
  })
}

test "standing by overlap goes with the route, and a complaint already made stays" with scenarios {
  with_new_or_saved_trial((_, case) => {
    paco = add_party(log_in("clerk"), "paco")
    pacos = add_route(log_in("clerk"), paco.id, [1, 2, 3]).text_at("id")
    expect make_complaint(log_in("paco"), case).status() == 201
    expect strike_route(log_in("clerk"), pacos).status() == 204

    expect refusal(make_complaint(log_in("paco"), case)) == "403 no_standing"
    expect notices_of(paco.id).int_at("trials.size") == 0
    wait(30 * day, jumps: 1)
    expect confirm_trial(log_in("panel"), case).status() == 409
    expect rule_on_complaint(log_in("panel"), case, 1, false).status() == 200
    expect confirm_trial(log_in("panel"), case).status() == 200
  })
}

test "a route that's struck off carries no trip" with scenarios {
  with_town(scene: town => {
    _ = town.add_sampalocs_route()
    twin = add_route(town.clerk, town.sampaloc.id, [1, 2, 3, 2, 1]).text_at("id")
    with_twin = preview_route(town.clerk, town.tondo.id, town.route, [1, 2, 1])
    expect with_twin.int_at("trips_impossible") == 0
    expect strike_route(town.clerk, twin).status() == 204
    without_twin = preview_route(town.clerk, town.tondo.id, town.route, [1, 2, 1])
    expect without_twin.int_at("trips_impossible") == 2
  })
}
