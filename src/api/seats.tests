import server/scenarios { becomes_true }
import /src/requests { add_association, seat_as_representative, seat_on_panel }
import /src/scenes { join, log_in, refusal, with_server }

test "the clerk gives each member at most one seat" with scenarios {
  with_server(() => {
    clerk = log_in("clerk")
    tondo = add_association(clerk, "Tondo").text_at("id")
    (ana, id) = join("ana")
    expect seat_on_panel(ana, id).status() == 403
    expect seat_on_panel(clerk, id).text_at("role") == "panel"

    expect seat_as_representative(clerk, id, tondo).status() == 200
    seats = ana.get("/seats")
    expect seats.int_at("seats.size") == 1
    expect seats.text_at("seats.0.name") == "ana" and seats.text_at("seats.0.association") == tondo

    expect ana.delete("/seats/{id}").status() == 403
    expect clerk.delete("/seats/{id}").status() == 204
    expect clerk.delete("/seats/{id}").status() == 404
  })
}

test "a seat needs a real member and a real association" with scenarios {
  with_server(() => {
    clerk = log_in("clerk")
    (_, id) = join("ana")
    expect seat_on_panel(clerk, "nobody").status() == 404
    expect clerk.put("/seats/{id}", `{"role":"representative"}`).status() == 400
    expect clerk.put("/seats/{id}", `{"role":"panel","association":"x"}`).status() == 400
    expect refusal(seat_as_representative(clerk, id, "x")) == "400 unknown_association"
  })
}

test "a member who closes their account gives up their seat" with scenarios {
  with_server(() => {
    clerk = log_in("clerk")
    (ana, id) = join("ana")
    expect seat_on_panel(clerk, id).status() == 200
    expect ana.delete("/me").status() == 204
    expect becomes_true(1m, () => clerk.get("/seats").int_at("seats.size") == 0)
  })
}
