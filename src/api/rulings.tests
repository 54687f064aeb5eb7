import server/scenarios { day, minute, wait }
import /src/scenes { answer_case, file_case, refusal, revise_case, with_federation }

test "the panel waits out the whole period, even once everyone has answered" with scenarios {
  with_federation(all => {
    id = file_case(all.tondo, all.route, [1, 6, 7, 8, 9]).text_at("id")
    (rejection, body) = ("/cases/{id}/rejection", `{"revision":1,"reason":"Too crowded"}`)
    expect answer_case(all.paco, id, 1, "object").status() == 200
    wait(15 * day - minute)
    expect refusal(all.panel.post(rejection, body)) == "409 period_running"

    wait(minute)
    expect refusal(all.clerk.post(rejection, body)) == "403 no_seat"
    expect refusal(all.paco.representative.post(rejection, body)) == "403 no_seat"
    rejected = all.panel.post(rejection, body)
    expect rejected.text_at("status") == "rejected"
    expect rejected.text_at("rejection.reason") == "Too crowded"
    expect refusal(all.panel.post(rejection, body)) == "409 not_open"
  })
}

test "the panel can't rule on a revision that has been replaced" with scenarios {
  with_federation(all => {
    id = file_case(all.tondo, all.route, [1, 2, 3]).text_at("id")
    expect revise_case(all.tondo, id, [1, 2]).status() == 201
    stale = all.panel.post("/cases/{id}/rejection", `{"revision":1,"reason":"No"}`)
    expect refusal(stale) == "409 wrong_revision"
  })
}
