import server/scenarios { TestClient, start }
import /src/scenes { member_id, move_to_panel, with_server }

fn start_under(name: Str) {
  start(["CLERK_NAME={name}", "CLERK_PASSWORD={name} password"])
}

fn try_adding(client: TestClient, name: Str) -> Int {
  client.post("/associations", "\{\"name\":\"{name}\"}").status()
}

test "a replaced clerk becomes an ordinary member, and keeps their seat" with scenarios {
  with_server(() => {
    former = scenes.log_in("clerk")
    move_to_panel(former, "clerk")
    for name in ["successor", "clerk"] {
      start_under(name)
      expect try_adding(former, name) == 403 and try_adding(scenes.log_in("clerk"), name) == 403
      expect try_adding(scenes.log_in("successor"), name) == 201
      expect former.put("/seats/{member_id("successor")}", `{"role":"panel"}`).status() == 403
      expect former.get("/seats").text_at("seats.0.name") == "clerk"
    }
  })
}
