import server/scenarios { start }
import /src/requests { add_association, seat_on_panel }
import /src/scenes { member_id, move_to_panel, sign_up, with_server }

fn start_under(name: Str) {
  start(["CLERK_NAME={name}", "CLERK_PASSWORD={name} password"])
}

test "a replaced clerk becomes an ordinary member, and keeps their seat" with scenarios {
  with_server(() => {
    former = scenes.log_in("clerk")
    move_to_panel(former, "clerk")
    for name in ["successor", "clerk"] {
      start_under(name)
      expect add_association(former, name).status() == 403
        and add_association(scenes.log_in("clerk"), name).status() == 403
      expect add_association(scenes.log_in("successor"), name).status() == 201
      expect seat_on_panel(former, member_id("successor")).status() == 403
      expect former.get("/seats").text_at("seats.0.name") == "clerk"
    }
  })
}

// A name may be new, an earlier clerk's, or that of a member who joined by themselves.
test "after any series of starts, the only clerk is the one who was created last" with scenarios {
  with_server(() => {
    var clients = Map.of_pairs([("clerk", scenes.log_in("clerk")), ("rider", sign_up("rider"))])
    var latest = "clerk"
    for round in 0..3 {
      name = each("clerk", "rider", "second", "third")
      start_under(name)
      if not clients.has(name) {
        clients[name] = scenes.log_in(name)
        latest = name
      }

      for member, client in clients {
        expect add_association(client, "{member} {round}").status()
          == if member == latest { 201 } else { 403 }
      }
    }
  })
}
