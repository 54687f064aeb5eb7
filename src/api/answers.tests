import server/scenarios { day, minute, wait }
import /src/federation { with_federation }
import /src/requests { answer_case, file_case }
import /src/scenes { refusal }

test "an association can answer, and change its mind, until its period ends" with scenarios {
  with_federation(all => {
    id = file_case(all.tondo.representative, all.route, [1, 6, 7, 8, 9]).text_at("id")
    expect answer_case(all.paco.representative, id, 1, "consent").status() == 200
    wait(15 * day - minute)
    expect answer_case(all.paco.representative, id, 1, "object").status() == 200
    wait(minute)
    expect refusal(answer_case(all.paco.representative, id, 1, "consent")) == "409 period_over"
    expect all.panel.get("/cases/{id}").text_at("revision.notices.0.answer.stance") == "object"
  })
}

test "only an association with notice answers, and an objection needs a reason" with scenarios {
  with_federation(all => {
    id = file_case(all.tondo.representative, all.route, [1, 6, 7, 8, 9]).text_at("id")
    expect refusal(answer_case(all.cubao.representative, id, 1, "object")) == "403 no_notice"
    expect refusal(answer_case(all.tondo.representative, id, 1, "consent")) == "403 no_notice"
    expect refusal(answer_case(all.paco.representative, id, 2, "consent")) == "409 wrong_revision"
    expect answer_case(all.paco.representative, "none", 1, "consent").status() == 404

    bare = `{"revision":1,"stance":"object"}`
    expect refusal(all.clerk.put("/cases/{id}/answer", bare.replace("object", "consent")))
      == "403 no_seat"
    expect all.paco.representative.put("/cases/{id}/answer", bare).status() == 400
  })
}

test "a repeat gets the first response, and doesn't bring back an answer that was replaced"
    with scenarios {
  with_federation(all => {
    id = file_case(all.tondo.representative, all.route, [1, 6, 7, 8, 9]).text_at("id")
    paco = all.paco.representative.with_header("idempotency-key", "answer")
    first = answer_case(paco, id, 1, "consent")
    expect first.body == all.panel.get("/cases/{id}").json_at("revision.notices.0.answer")

    wait(minute)
    expect answer_case(all.paco.representative, id, 1, "object").status() == 200
    repeat = answer_case(paco, id, 1, "consent")
    expect repeat.body == first.body and repeat.status() == 200
    expect refusal(answer_case(paco, id, 1, "object")) == "409 key_reused"
    expect all.panel.get("/cases/{id}").text_at("revision.notices.0.answer.stance") == "object"
  })
}
