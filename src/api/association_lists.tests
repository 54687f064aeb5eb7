// The lists of trials and complaints are tested as they change, in complaints.tests.
import server/scenarios { day }
import /src/federation { with_federation }
import /src/requests { answer_case, file_case, revise_case }

test "an association can list the notices that it has been served" with scenarios {
  with_federation(all => {
    id = file_case(all.tondo.representative, all.route, [1, 6, 7, 8, 9]).text_at("id")
    notices = all.paco.representative.get("/associations/{all.paco.id}/notices")
    expect notices.text_at("notices.0.case") == id
    expect notices.is_time_near("notices.0.notice.closes_at", 15 * day)
    expect all.clerk.get("/associations/{all.cubao.id}/notices").int_at("notices.size") == 0
  })
}

test "an association's list of notices has its answer to the latest revision" with scenarios {
  with_federation(all => {
    id = file_case(all.tondo.representative, all.route, [1, 6, 7, 8, 9]).text_at("id")
    notices = "/associations/{all.paco.id}/notices"
    expect answer_case(all.paco.representative, id, 1, "consent").status() == 200
    expect revise_case(all.tondo.representative, id, [6, 7]).status() == 201
    expect not all.panel.get(notices).contains("stance")

    expect answer_case(all.paco.representative, id, 2, "object").status() == 200
    listed = all.panel.get(notices)
    expect listed.int_at("notices.0.revision") == 2
    expect listed.text_at("notices.0.notice.answer.stance") == "object"
    expect listed.text_at("notices.0.notice.answer.reason") == "Our riders"
  })
}
