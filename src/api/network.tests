import server/scenarios
import /src/scenes { log_in, sign_up, with_server }

test "a two-way street is two roads, and a one-way street is one" with scenarios {
  with_server(() => {
    clerk = log_in("clerk")
    two_way = `{"from":2,"to":1,"metres":400,"two_way":true}`
    one_way = `{"from":2,"to":10,"metres":250,"two_way":false}`
    expect clerk.post("/roads", "\{\"roads\":[{two_way},{one_way}]}").status() == 204

    first = clerk.get("/roads?limit=2")
    expect first.json_at("roads")
      == `[{"from":1,"to":2,"metres":400},{"from":2,"to":1,"metres":400}]`
    rest = clerk.get("/roads?from={first.text_at("next")}")
    expect rest.body == `{"roads":[{"from":2,"to":10,"metres":250}]}`
  })
}

test "a road that makes no sense is refused" with scenarios {
  with_server(() => {
    clerk = log_in("clerk")
    for road in [
      `{"from":1,"to":1,"metres":400,"two_way":true}`,
      `{"from":1,"to":2,"metres":0,"two_way":true}`,
      `{"from":-1,"to":2,"metres":400,"two_way":true}`,
      `{"from":1,"to":2,"metres":400}`,
    ] {
      expect clerk.post("/roads", "\{\"roads\":[{road}]}").status() == 400
    }
  })
}

test "only the clerk enters and corrects stops" with scenarios {
  with_server(() => {
    (clerk, rider) = (log_in("clerk"), sign_up("rider"))
    stops = `{"stops":[{"junction":1,"name":"Pritil","neighborhood":"Tondo","capacity":40}]}`
    expect rider.post("/stops", stops).status() == 403
    expect clerk.post("/stops", stops).status() == 204

    corrected = stops.replace("40", "45")
    expect clerk.post("/stops", corrected).status() == 204
    expect rider.get("/stops").body == corrected
  })
}
