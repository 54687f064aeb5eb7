import server/scenarios { day, kill, start, wait }
import /src/federation { with_federation }
import /src/requests { add_route, answer_case, file_case, revise_case, withdraw_case }
import /src/scenes { notified, refusal }
import /src/town { with_town }

test "filing gives notice to those who overlap, and not to those who go the other way"
    with scenarios {
  with_federation(all => {
    filed = file_case(all.tondo.representative, all.route, [1, 6, 7, 8, 9])
    expect filed.status() == 201
    expect notified(filed) == [all.paco.id]
    expect filed.is_time_near("revision.notices.0.closes_at", 15 * day)
    expect filed.text_at("hearing_from") == filed.text_at("revision.notices.0.closes_at")
  })
}

test "only a route's own association files on it, one case at a time" with scenarios {
  with_federation(all => {
    expect refusal(file_case(all.paco.representative, all.route, [1, 2])) == "403 not_your_route"
    expect refusal(file_case(all.panel, none, [1, 2])) == "403 no_seat"
    expect refusal(file_case(all.clerk, none, [1, 2])) == "403 no_seat"
    expect refusal(file_case(all.tondo.representative, all.route, [1, 3])) == "400 no_road"
    expect file_case(all.tondo.representative, all.route, [1, 2]).status() == 201
    expect refusal(file_case(all.tondo.representative, all.route, [1, 2, 3]))
      == "409 route_has_case"
    expect file_case(all.tondo.representative, none, [1, 2, 3]).status() == 201
  })
}

test "a route that's registered during a case earns its association a full period" with scenarios {
  with_federation(all => {
    id = file_case(all.tondo.representative, all.route, [1, 6, 7, 8, 9]).text_at("id")
    wait(10 * day)
    for association in [all.paco, all.cubao] { _ = add_route(all.clerk, association.id, [1, 6]) }

    case = all.panel.get("/cases/{id}")
    expect notified(case) == [all.paco.id, all.cubao.id]
    expect case.is_time_near("revision.notices.0.closes_at", 5 * day)
    expect case.is_time_near("revision.notices.1.closes_at", 15 * day)
  })
}

test "new terms apply to new cases only" with scenarios {
  with_federation(all => {
    earlier = file_case(all.tondo.representative, all.route, [1, 6, 7, 8, 9])
    kill()
    start(["RESPONSE_DAYS=3", "OVERLAP_PERCENT=80"])
    expect all.panel.get("/cases/{earlier.text_at("id")}").body == earlier.body
    expect notified(file_case(all.tondo.representative, none, [1, 6, 7, 8, 3])).is_empty()
    expect file_case(all.tondo.representative, none, [6, 7, 8])
      .is_time_near("hearing_from", 3 * day)
  })
}

test "a revision starts a full period for the newly affected, and again for the rest"
    with scenarios {
  with_federation(all => {
    id = file_case(all.tondo.representative, all.route, [1, 6, 7, 8, 9]).text_at("id")
    expect answer_case(all.paco.representative, id, 1, "consent").status() == 200
    wait(14 * day)

    revised = revise_case(all.tondo.representative, id, [1, 6, 7, 8, 7, 6, 1])
    expect notified(revised) == [all.paco.id, all.cubao.id]
    expect revised.is_time_near("revision.notices.0.closes_at", 15 * day)
    expect revised.is_time_near("revision.notices.1.closes_at", 15 * day)

    // The consent stays on the record of the revision that it was given to.
    expect not all.panel.get("/cases/{id}/revisions/2").contains("consent")
    first = all.panel.get("/cases/{id}/revisions/1")
    expect first.text_at("notices.0.answer.stance") == "consent"
    expect first.json_at("path") == "[1,6,7,8,9]"
    expect all.panel.get("/cases/{id}/revisions/3").status() == 404
    expect refusal(answer_case(all.paco.representative, id, 1, "object")) == "409 wrong_revision"
  })
}

test "only the applicant revises a case, up to 20 revisions" with scenarios {
  with_federation(all => {
    id = file_case(all.tondo.representative, all.route, [1, 2]).text_at("id")
    expect refusal(revise_case(all.paco.representative, id, [1, 2, 3])) == "403 not_your_case"
    for number in 2..=20 {
      expect revise_case(all.tondo.representative, id, [1, 2, 3]).int_at("revision.number")
        == number
    }

    expect refusal(revise_case(all.tondo.representative, id, [1, 2])) == "409 too_many_revisions"
  })
}

test "a withdrawn case takes no more steps, and frees its route" with scenarios {
  with_federation(all => {
    id = file_case(all.tondo.representative, all.route, [1, 6, 7, 8, 9]).text_at("id")
    expect refusal(withdraw_case(all.paco.representative, id)) == "403 not_your_case"
    expect withdraw_case(all.tondo.representative, id).text_at("status") == "withdrawn"

    expect refusal(withdraw_case(all.tondo.representative, id)) == "409 not_open"
    expect refusal(revise_case(all.tondo.representative, id, [1, 2])) == "409 not_open"
    expect refusal(answer_case(all.paco.representative, id, 1, "object")) == "409 not_open"
    expect all.clerk.get("/associations/{all.paco.id}/notices").int_at("notices.size") == 0

    next = file_case(all.tondo.representative, all.route, [1, 2]).text_at("id")
    expect all.panel.get("/cases").int_at("cases.size") == 2
    open = all.panel.get("/cases?status=open")
    expect open.int_at("cases.size") == 1 and open.text_at("cases.0.id") == next
  })
}

test "an association has at most 10 open cases" with scenarios {
  with_federation(all => {
    ids = List.filled_by(10, _ => file_case(all.tondo.representative, none, [1, 2]).text_at("id"))
    expect file_case(all.tondo.representative, none, [1, 2]).status() == 409
    expect file_case(all.paco.representative, none, [1, 2]).status() == 201
    expect withdraw_case(all.tondo.representative, ids[0]).status() == 200
    expect file_case(all.tondo.representative, none, [1, 2]).status() == 201
  })
}

test "a reason has 1 to 2,000 characters, however many bytes they take" with scenarios {
  with_town(scene: town => {
    for (reason, status) in [
      (" ".repeat(3), 400),
      ("ñ".repeat(2_001), 400),
      ("ñ".repeat(2_000), 201),
    ] {
      expect file_case(town.tondo.representative, none, [4, 2], reason: reason).status() == status
    }
  })
}

fn titles(page: scenarios.Reply) -> List<Text> {
  List.filled_by(page.int_at("cases.size"), i => page.text_at("cases.{i}.title"))
}

test "cases are listed newest first, in pages, with or without a status" with scenarios {
  with_town(scene: town => {
    tondo = town.tondo.representative
    ids = ["A", "B", "C"].map(title => file_case(tondo, none, [4, 2], title: title).text_at("id"))
    expect withdraw_case(tondo, ids[1]).status() == 200

    first = tondo.get("/cases?limit=2")
    last = tondo.get("/cases?limit=2&from={first.text_at("next")}")
    expect titles(first) == ["C", "B"] and titles(last) == ["A"] and not last.contains("next")

    first_open = tondo.get("/cases?status=open&limit=1")
    next_open = tondo.get("/cases?status=open&limit=1&from={first_open.text_at("next")}")
    expect titles(first_open) == ["C"] and titles(next_open) == ["A"]

    for query in ["limit=0", "limit=1001", "status=closed"] {
      expect tondo.get("/cases?{query}").status() == 400
    }
  })
}
