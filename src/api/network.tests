import server/scenarios { Reply, day, start, wait }
import /src/requests {
  approve_case, confirm_trial, file_case, preview_route, reverse_trial, revise_case, send_streets,
  withdraw_case,
}
import /src/scenes { log_in, look_up, refusal, sign_up, with_server }
import /src/town { with_town }

test "a two-way street is two roads, and a one-way street is one" with scenarios {
  with_server(() => {
    clerk = log_in("clerk")
    two_way = `{"from":2,"to":1,"metres":400,"two_way":true}`
    one_way = `{"from":2,"to":10,"metres":250,"two_way":false}`
    expect clerk.post("/roads", "\{\"roads\":[{two_way},{one_way}]}").status() == 204

    first = clerk.get("/roads?limit=2")
    expect first.json_at("roads")
      == `[{"from":1,"to":2,"metres":400},{"from":2,"to":1,"metres":400}]`
    rest = clerk.get("/roads?from={first.text_at("next")}")
    expect rest.body == `{"roads":[{"from":2,"to":10,"metres":250}]}`
  })
}

test "a road that makes no sense is refused" with scenarios {
  with_server(() => {
    clerk = log_in("clerk")
    for road in [
      `{"from":1,"to":1,"metres":400,"two_way":true}`,
      `{"from":1,"to":2,"metres":0,"two_way":true}`,
      `{"from":-1,"to":2,"metres":400,"two_way":true}`,
      `{"from":1,"to":2,"metres":400}`,
    ] {
      expect clerk.post("/roads", "\{\"roads\":[{road}]}").status() == 400
    }
  })
}

test "the clerk closes one direction of a street, and reopens it by sending it again"
    with scenarios {
  with_town(scene: town => {
    one_way = `{"roads":[{"from":2,"to":4,"metres":500,"two_way":false}]}`
    expect town.clerk.post("/roads", one_way).status() == 204
    expect preview_route(town.panel, town.tondo.id, none, [4, 2]).status() == 200

    expect town.clerk.delete("/roads/4/2").status() == 204
    start([])
    expect town.clerk.delete("/roads/4/2").status() == 404
    expect refusal(preview_route(town.panel, town.tondo.id, none, [4, 2])) == "400 no_road"
    expect preview_route(town.panel, town.tondo.id, none, [2, 4]).status() == 200
    expect refusal(town.clerk.delete("/roads/3/2")) == "409 road_in_use"

    expect send_streets(town.clerk, [(2, 4, 500)]).status() == 204
    expect preview_route(town.panel, town.tondo.id, none, [4, 2]).status() == 200
    expect town.panel.delete("/roads/4/2").status() == 403
    for road in ["1/3", "2/2", "-1/2", "2/x"] {
      expect town.clerk.delete("/roads/{road}").status() == 404
    }
  })
}

test "a road stays open for an open case's latest revision, and the record outlasts it"
    with scenarios {
  with_town(scene: town => {
    id = file_case(town.tondo.representative, none, [4, 2]).text_at("id")
    expect refusal(town.clerk.delete("/roads/4/2")) == "409 road_in_use"
    expect revise_case(town.tondo.representative, id, [2, 4]).status() == 201
    first = town.panel.get("/cases/{id}/revisions/1").body
    expect town.clerk.delete("/roads/4/2").status() == 204
    expect refusal(town.clerk.delete("/roads/2/4")) == "409 road_in_use"

    withdrawn = withdraw_case(town.tondo.representative, id).body
    expect town.clerk.delete("/roads/2/4").status() == 204
    expect town.panel.get("/cases/{id}").body == withdrawn
    expect town.panel.get("/cases/{id}/revisions/1").body == first
  })
}

test "a road stays open for the path that a reversal would bring back" with scenarios {
  with_town(scene: town => {
    id = file_case(town.tondo.representative, town.route, [1, 2, 4, 2, 1]).text_at("id")
    expect approve_case(town.panel, id, unserved: [1, 3]).status() == 200
    for road in ["3/2", "4/2"] {
      expect refusal(town.clerk.delete("/roads/{road}")) == "409 road_in_use"
    }

    if each(true, false) {
      expect reverse_trial(town.panel, id).status() == 200
      expect town.clerk.delete("/roads/4/2").status() == 204
    } else {
      wait(30 * day, jumps: 1)
      expect confirm_trial(log_in("panel"), id).status() == 200
      expect log_in("clerk").delete("/roads/3/2").status() == 204
    }
  })
}

// Each road, as its two junctions and its length.
fn all_roads() -> List<(Int, Int, Int)> {
  page = look_up("/roads")
  List.filled_by(page.int_at("roads.size"), i => {
    (page.int_at("roads.{i}.from"), page.int_at("roads.{i}.to"), page.int_at("roads.{i}.metres"))
  })
}

test "a batch that would correct a road in use saves none of its roads" with scenarios {
  with_town(scene: town => {
    id = file_case(town.tondo.representative, none, [4, 2]).text_at("id")
    batch = [(4, 5, 300), (2, 4, 550)]
    expect refusal(send_streets(town.clerk, batch)) == "409 road_in_use"
    expect all_roads().filter(road => road.0 >= 4 or road.1 >= 4) == [(2, 4, 500), (4, 2, 500)]

    expect withdraw_case(town.tondo.representative, id).status() == 200
    expect send_streets(town.clerk, batch).status() == 204
    expect all_roads().filter(road => road.0 >= 4 or road.1 >= 4)
      == [(2, 4, 550), (4, 2, 550), (4, 5, 300), (5, 4, 300)]
  })
}

test "only the clerk enters and corrects stops" with scenarios {
  with_server(() => {
    (clerk, rider) = (log_in("clerk"), sign_up("rider"))
    stops = `{"stops":[{"junction":1,"name":"Pritil","neighborhood":"Tondo","capacity":40}]}`
    expect rider.post("/stops", stops).status() == 403
    expect clerk.post("/stops", stops).status() == 204

    corrected = stops.replace("40", "45")
    expect clerk.post("/stops", corrected).status() == 204
    expect rider.get("/stops").body == corrected
  })
}

test "stops are listed in pages" with scenarios {
  with_town(scene: town => {
    first = town.panel.get("/stops?limit=1")
    second = town.panel.get("/stops?limit=1&from={first.text_at("next")}")
    expect first.int_at("stops.size") == 1 and first.text_at("stops.0.name") == "Pritil"
    expect second.int_at("stops.size") == 1 and second.text_at("stops.0.name") == "Carriedo"
  })
}
