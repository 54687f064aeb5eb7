import server/scenarios { kill, start }
import /src/requests { add_association, answer_case, file_case, seat_on_panel, withdraw_case }
import /src/scenes { look_up, member_id, move_to_panel, sign_up, with_server }
import /src/town { with_town }

fn start_under(name: Str) {
  start(["CLERK_NAME={name}", "CLERK_PASSWORD={name} password"])
}

test "a replaced clerk becomes an ordinary member, and keeps their seat" with scenarios {
  with_server(() => {
    former = scenes.log_in("clerk")
    move_to_panel(former, "clerk")
    for name in ["successor", "clerk"] {
      start_under(name)
      expect add_association(former, name).status() == 403
        and add_association(scenes.log_in("clerk"), name).status() == 403
      expect add_association(scenes.log_in("successor"), name).status() == 201
      expect seat_on_panel(former, member_id("successor")).status() == 403
      expect former.get("/seats").text_at("seats.0.name") == "clerk"
    }
  })
}

// A name may be new, an earlier clerk's, or that of a member who joined by themselves.
test "after any series of starts, the only clerk is the one who was created last" with scenarios {
  with_server(() => {
    var clients = Map.of_pairs([("clerk", scenes.log_in("clerk")), ("rider", sign_up("rider"))])
    var latest = "clerk"
    for round in 0..3 {
      name = each("clerk", "rider", "second", "third")
      start_under(name)
      if not clients.has(name) {
        clients[name] = scenes.log_in(name)
        latest = name
      }

      for member, client in clients {
        expect add_association(client, "{member} {round}").status()
          == if member == latest { 201 } else { 403 }
      }
    }
  })
}

test "a token stops working when its member logs out" with scenarios {
  with_town(scene: town => {
    tondo = town.tondo.representative
    id = file_case(tondo, none, [4, 2]).text_at("id")
    expect tondo.post("/logout", "").status() == 204
    expect withdraw_case(tondo, id).status() == 401
    expect withdraw_case(scenes.log_in("tondo"), id).status() == 200
  })
}

test "an objection stays on the record once its member has closed their account" with scenarios {
  with_town(scene: town => {
    _ = town.add_sampalocs_route()
    (objector, objectors_id) = (town.sampaloc.representative, member_id("sampaloc"))
    id = file_case(town.tondo.representative, town.route, [1, 2, 3, 2, 4, 2, 1]).text_at("id")
    expect answer_case(objector, id, 1, "object").status() == 200
    expect objector.delete("/me").status() == 204
    expect objector.get("/cases/{id}").status() == 401

    kill()
    start([])
    (case, answer) = (look_up("/cases/{id}"), "revision.notices.0.answer")
    expect case.text_at("{answer}.stance") == "object"
    expect case.text_at("{answer}.reason") == "Our riders"
    expect case.text_at("{answer}.member") == objectors_id
  })
}
