import json
import server/scenarios { Reply, TestClient, kill, start }
import /src/federation { lay_out_streets, with_federation }
import /src/requests { add_association, add_route, file_case, preview_route }
import /src/scenes { log_in, refusal, with_server }
import /src/town { with_third_stop, with_town }

test "a preview shows who may object, and who would lose their ride" with scenarios {
  with_server(() => {
    clerk = log_in("clerk")
    lay_out_streets(clerk)
    (tondo, paco) =
      (add_association(clerk, "Tondo").text_at("id"), add_association(clerk, "Paco").text_at("id"))
    route = add_route(clerk, tondo, [1, 2, 3, 4]).text_at("id")
    _ = add_route(clerk, paco, [7, 8, 3, 2])

    impact = preview_route(clerk, tondo, route, [1, 6, 7, 8, 3])
    expect impact.text_at("overlaps.0.association") == paco
    expect impact.int_at("overlaps.0.same_direction_metres") == 2_000
    expect impact.json_at("overlaps.0.passes_threshold") == "true"
    expect impact.json_at("unserved_stops") == "[2,4]"  // Paco only arrives at 2.
    expect impact.json_at("neighborhoods")
      == `[{"name":"Binondo","unserved_stops":[2],"loses_all_service":false},`
        + `{"name":"Sampaloc","unserved_stops":[4],"loses_all_service":true}]`
    expect impact.int_at("stops.2.junction") == 7 and impact.json_at("stops.2.is_crowded") == "true"
    expect impact.json_at("trips.0") == `{"from":1,"need_transfer":[2],"impossible":[4]}`
    expect impact.int_at("trips_needing_transfer") == 1 and impact.int_at("trips_impossible") == 4

    expect refusal(preview_route(clerk, paco, route, [1, 2])) == "403 not_your_route"
    expect refusal(preview_route(clerk, tondo, "none", [1, 2])) == "400 unknown_route"
  })
}

test "a report has both directions but not the applicant, under the threshold that applies to it"
    with scenarios {
  with_federation(all => {
    // It runs 2 km of its 5 with Paco and against Cubao, and 1 km on Tondo's own route.
    path: List<Int> = [1, 6, 7, 8, 3, 4]
    expected = [
      Overlap {
        association: all.paco.id,
        same_direction_metres: 2_000,
        opposite_direction_metres: 0,
        passes_threshold: false,
      },
      Overlap {
        association: all.cubao.id,
        same_direction_metres: 0,
        opposite_direction_metres: 2_000,
        passes_threshold: false,
      },
    ]

    kill()
    start(["OVERLAP_PERCENT=51"])
    id = file_case(all.tondo.representative, all.route, path).text_at("id")
    preview = preview_route(all.panel, all.tondo.id, all.route, path)
    expect preview.json_at("overlaps") == json.encode(expected)

    // The path covers half of Paco's route.
    kill()
    start(["OVERLAP_PERCENT=50"])
    expect all.panel.get("/cases/{id}/impact").body == preview.body
    expect preview_route(all.panel, all.tondo.id, all.route, path).json_at("overlaps")
      == json.encode([Overlap { ..expected[0], passes_threshold: true }, expected[1]])
  })
}

test "a stop where jeepneys only arrive is unserved when they no longer do" with scenarios {
  with_town([1, 2, 3], town => {
    more_vehicles = preview_route(town.panel, town.tondo.id, town.route, [1, 2, 3])
    expect more_vehicles.json_at("unserved_stops") == "[]"
    cut_short = preview_route(town.panel, town.tondo.id, town.route, [1, 2, 1])
    expect cut_short.json_at("unserved_stops") == "[1,3]"  // Pritil has nowhere to ride to.
  })
}

test "a stop keeps its rides if passengers can stay on through a terminal" with scenarios {
  with_third_stop(town => {
    impact = preview_route(town.clerk, town.tondo.id, town.route, [2, 1, 2, 3, 2])
    expect impact.json_at("unserved_stops") == "[]"
  })
}
