import server/scenarios { kill, start }
import /src/scenes { add_association, add_route, lay_out_streets, log_in, refusal, with_server }

test "the clerk registers a route that follows the streets" with scenarios {
  with_server(() => {
    clerk = log_in("clerk")
    lay_out_streets(clerk)
    tondo = add_association(clerk, "Tondo")
    id = add_route(clerk, tondo, [1, 2, 3, 2, 1]).text_at("id")
    expect refusal(add_route(clerk, tondo, [1, 3])) == "400 no_road"
    expect refusal(add_route(clerk, "nobody", [1, 2])) == "400 unknown_association"
    expect add_route(clerk, tondo, [1]).status() == 400

    kill()
    start([])
    expect clerk.get("/routes").int_at("routes.size") == 1
    expect clerk.get("/routes/{id}").json_at("path") == "[1,2,3,2,1]"
    expect clerk.get("/routes/{id}").int_at("metres") == 4_000
  })
}

test "a road's length can be corrected until a route uses it" with scenarios {
  with_server(() => {
    clerk = log_in("clerk")
    lay_out_streets(clerk)
    _ = add_route(clerk, add_association(clerk, "Tondo"), [1, 2])
    against_it = `{"roads":[{"from":2,"to":1,"metres":900,"two_way":false}]}`
    expect clerk.post("/roads", against_it).status() == 204
    expect refusal(clerk.post("/roads", against_it.replace("false", "true"))) == "409 road_in_use"
    lay_out_streets(clerk)  // Sending a road again as it is does no harm.
  })
}
