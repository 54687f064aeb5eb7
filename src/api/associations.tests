import server/scenarios { anonymous, kill, start }
import /src/requests { add_association }
import /src/scenes { log_in, refusal, sign_up, with_server }

test "the clerk registers an association once, and it outlasts a crash" with scenarios {
  with_server(() => {
    (clerk, rider) = (log_in("clerk"), sign_up("rider"))
    expect add_association(clerk, "Tondo Drivers").status() == 201
    expect refusal(add_association(clerk, "TONDO drivers ")) == "409 name_taken"
    expect add_association(rider, "Mine").status() == 403

    kill()
    start([])
    expect rider.get("/associations").int_at("associations.size") == 1
    expect rider.get("/associations").text_at("associations.0.name") == "Tondo Drivers"
    expect anonymous().get("/associations").status() == 401
  })
}
