import server/scenarios { Reply, TestClient, day, kill, minute, move_clock, start, wait }
import /src/federation { with_federation }
import /src/requests {
  add_association, add_route, amend_trial, answer_case, approve_case, confirm_trial, file_case,
  preview_route, reject_case, renew_period, reverse_trial, revise_case, strike_route, withdraw_case,
}
import /src/scenes {
  add_representative, log_in, look_up, member_id, move_to_panel, notified, refusal,
}
import /src/town {
  first_conditions, sampalocs_path, with_new_or_saved_trial, with_third_stop, with_town, with_trial,
}

// When the panel may rule.

test "the panel waits out the whole period, even once everyone has answered" with scenarios {
  with_federation(all => {
    id = file_case(all.tondo.representative, all.route, [1, 6, 7, 8, 9]).text_at("id")
    expect answer_case(all.paco.representative, id, 1, "object").status() == 200
    wait(15 * day - minute)
    expect refusal(reject_case(all.panel, id)) == "409 period_running"

    wait(minute)
    expect refusal(reject_case(all.clerk, id)) == "403 no_seat"
    expect refusal(reject_case(all.paco.representative, id)) == "403 no_seat"
    rejected = reject_case(all.panel, id)
    expect rejected.text_at("status") == "rejected"
    expect rejected.text_at("rejection.reason") == "Too crowded"
    expect refusal(reject_case(all.panel, id)) == "409 not_open"
  })
}

test "the panel can't rule on a revision that has been replaced" with scenarios {
  with_federation(all => {
    id = file_case(all.tondo.representative, all.route, [1, 2, 3]).text_at("id")
    expect revise_case(all.tondo.representative, id, [1, 2]).status() == 201
    expect refusal(reject_case(all.panel, id, 1)) == "409 wrong_revision"
  })
}

test "a trial gives its association a full period in the cases that it now overlaps"
    with scenarios {
  with_federation(all => {
    tondos = file_case(all.tondo.representative, none, [4, 5, 10]).text_at("id")
    pacos = file_case(all.paco.representative, none, [5, 10]).text_at("id")
    wait(20 * day)
    expect approve_case(all.panel, pacos).status() == 200
    expect notified(all.panel.get("/cases/{tondos}")) == [all.paco.id]

    wait(15 * day - minute)
    panel = log_in("panel")
    expect refusal(approve_case(panel, tondos)) == "409 period_running"
    wait(minute)
    expect approve_case(panel, tondos).status() == 200
  })
}

test "an association is still heard about the road that it has left on trial" with scenarios {
  with_federation(all => {
    id = file_case(all.tondo.representative, all.route, [1, 2]).text_at("id")
    expect approve_case(all.panel, id, unserved: [2, 3, 4]).status() == 200
    expect notified(file_case(all.paco.representative, none, [3, 4])) == [all.tondo.id]
  })
}

// Who may rule.

test "the member who filed a case can't rule on it" with scenarios {
  with_town(scene: town => {
    id = file_case(town.tondo.representative, town.route, [1, 2, 3, 2, 4, 2, 1]).text_at("id")
    move_to_panel(town.clerk, "tondo")
    expect refusal(approve_case(town.tondo.representative, id)) == "403 party_to_case"
    expect approve_case(town.panel, id).status() == 200
    expect refusal(reverse_trial(town.tondo.representative, id)) == "403 party_to_case"
  })
}

test "a member whose answer was replaced can't rule on the case" with scenarios {
  with_town(scene: town => {
    _ = town.add_sampalocs_route()
    ana = add_representative(town.clerk, "ana", town.sampaloc.id)
    ben = add_representative(town.clerk, "ben", town.sampaloc.id)
    id = file_case(town.tondo.representative, town.route, [1, 2, 3, 2, 4, 2, 1]).text_at("id")
    expect answer_case(ana, id, 1, "object").status() == 200
    expect answer_case(ben, id, 1, "consent").status() == 200
    move_to_panel(town.clerk, "ana")

    wait(15 * day)
    expect refusal(reject_case(ana, id)) == "403 party_to_case"
    kill()
    start([])
    expect refusal(reject_case(ana, id)) == "403 party_to_case"
    expect reject_case(town.panel, id).status() == 200
  })
}

test "whoever spoke in a case gets 403 for every ruling and renewal in it, and in no other"
    with scenarios {
  with_federation(all => {
    id = file_case(all.tondo.representative, none, [6, 7]).text_at("id")
    expect answer_case(all.paco.representative, id, 1, "object").status() == 200
    reviser = add_representative(all.clerk, "reviser", all.tondo.id)
    expect revise_case(reviser, id, [6, 7, 6]).status() == 201
    expect answer_case(all.cubao.representative, id, 2, "consent").status() == 200
    silent = add_representative(all.clerk, "silent", all.tondo.id)

    for name in ["tondo", "paco", "reviser", "cubao"] {
      move_to_panel(all.clerk, name)
      speaker = log_in(name)
      for reply in [
        renew_period(speaker, id, all.paco.id, 2),
        reject_case(speaker, id, 2),
        approve_case(speaker, id, 2),
        confirm_trial(speaker, id),
        reverse_trial(speaker, id),
      ] {
        expect refusal(reply) == "403 party_to_case"
      }

      expect reject_case(speaker, file_case(silent, none, [1, 2]).text_at("id")).status() == 200
    }

    move_to_panel(all.clerk, "silent")
    expect renew_period(silent, id, all.paco.id, 2).status() == 200
  })
}

// Renewals.

test "the panel renews the period of an association that couldn't answer" with scenarios {
  with_town(scene: town => {
    paco = add_association(town.clerk, "Paco").text_at("id")  // It has no representative yet.
    expect add_route(town.clerk, paco, sampalocs_path).status() == 201
    filed = file_case(town.tondo.representative, town.route, [1, 2, 3, 2, 4, 2, 1])
    id = filed.text_at("id")
    wait(16 * day)
    seated = add_representative(town.clerk, "ana", paco)
    expect refusal(answer_case(seated, id, 1, "object")) == "409 period_over"

    renewed = renew_period(town.panel, id, paco)
    expect renewed.status() == 200
    served_at = "revision.notices.0.served_at"
    expect renewed.text_at(served_at) == filed.text_at(served_at)
    expect renewed.is_time_near("revision.notices.0.closes_at", 15 * day)
    expect renewed.text_at("hearing_from") == renewed.text_at("revision.notices.0.closes_at")
    expect renewed.int_at("revision.notices.0.renewals.size") == 1
    expect answer_case(seated, id, 1, "object").status() == 200
    expect refusal(renew_period(town.panel, id, town.tondo.id)) == "409 no_notice"

    wait(15 * day - minute)
    panel = log_in("panel")
    expect refusal(approve_case(panel, id)) == "409 period_running"
    wait(minute)
    expect refusal(answer_case(seated, id, 1, "consent")) == "409 period_over"
    expect approve_case(panel, id).status() == 200
  })
}

test "a renewal moves one period, keeps the answer, and shows wherever its notice does"
    with scenarios {
  with_federation(all => {
    filed = file_case(all.tondo.representative, none, [6, 7, 8, 7, 6])
    id = filed.text_at("id")
    expect filed.json_at("revision.notices.0.renewals") == "[]"
    expect answer_case(all.paco.representative, id, 1, "object").status() == 200
    wait(10 * day)
    start(["RESPONSE_DAYS=3"])  // The case keeps its own terms.

    renewed = renew_period(all.panel, id, all.paco.id)
    expect renewed.is_time_near("revision.notices.0.closes_at", 15 * day)
    expect renewed.text_at("revision.notices.0.answer.stance") == "object"
    expect renewed.json_at("revision.notices.1") == filed.json_at("revision.notices.1")
    renewal = "revision.notices.0.renewals.0"
    expect renewed.text_at("{renewal}.panelist") == member_id("panel")
    expect renewed.is_time_near("{renewal}.at", 0s)
    expect renewed.text_at("{renewal}.reason") == "They couldn't answer"

    start([])
    notice = renewed.json_at("revision.notices.0")
    expect all.clerk.get("/cases/{id}").body == renewed.body
    expect all.clerk.get("/associations/{all.paco.id}/notices").json_at("notices.0.notice")
      == notice
    expect revise_case(all.tondo.representative, id, [6, 7]).json_at("revision.notices.0.renewals")
      == "[]"
    expect all.clerk.get("/cases/{id}/revisions/1").json_at("notices.0") == notice
  })
}

test "only the panel renews a notice, three times, on the latest revision of an open case"
    with scenarios {
  with_federation(all => {
    (id, paco) =
      (file_case(all.tondo.representative, none, [6, 7, 8, 7, 6]).text_at("id"), all.paco.id)
    expect refusal(renew_period(all.paco.representative, id, paco)) == "403 no_seat"
    expect refusal(renew_period(all.clerk, id, paco)) == "403 no_seat"
    expect renew_period(all.panel, "none", paco).status() == 404
    expect refusal(renew_period(all.panel, id, "nobody")) == "409 no_notice"
    for _ in 0..3 { expect renew_period(all.panel, id, paco).status() == 200 }
    expect refusal(renew_period(all.panel, id, paco)) == "409 too_many_renewals"
    expect renew_period(all.panel, id, all.cubao.id).status() == 200

    expect revise_case(all.tondo.representative, id, [6, 7]).status() == 201
    expect refusal(renew_period(all.panel, id, paco, 1)) == "409 wrong_revision"
    expect refusal(renew_period(all.panel, id, all.cubao.id, 2)) == "409 no_notice"
    expect renew_period(all.panel, id, paco, 2).status() == 200
    expect withdraw_case(all.tondo.representative, id).status() == 200
    expect refusal(renew_period(all.panel, id, paco, 2)) == "409 not_open"
  })
}

test "a renewal doesn't shorten a period when the clock has been set back" with scenarios {
  with_federation(all => {
    id = file_case(all.tondo.representative, none, [6, 7]).text_at("id")
    closes_at = renew_period(all.panel, id, all.paco.id).text_at("revision.notices.0.closes_at")
    move_clock(-2h)
    expect renew_period(all.panel, id, all.paco.id).text_at("revision.notices.0.closes_at")
      == closes_at
  })
}

// Approvals.

test "an approval puts the route on trial, with no more vehicles than the panel allows"
    with scenarios {
  with_federation(all => {
    id = file_case(all.tondo.representative, all.route, [1, 2, 3, 4, 5]).text_at("id")
    expect refusal(approve_case(all.tondo.representative, id)) == "403 no_seat"
    expect refusal(approve_case(all.panel, id, vehicles: 21)) == "409 too_many_vehicles"
    expect approve_case(all.panel, id).is_time_near("trial.ends_at", 30 * day)

    route = all.panel.get("/routes/{all.route}")
    expect route.json_at("path") == "[1,2,3,4,5]" and route.int_at("vehicles") == 12
    expect route.json_at("is_on_trial") == "true" and route.text_at("name") == "Route"
    expect refusal(file_case(all.tondo.representative, all.route, [1, 2])) == "409 route_has_case"
  })
}

test "an approval has at most 20 requirements" with scenarios {
  with_town(scene: town => {
    id = file_case(town.tondo.representative, none, [4, 2]).text_at("id")
    for (count, status) in [(21, 400), (20, 200)] {
      requirements = List.filled_by(count, i => "Requirement {i}")
      expect approve_case(town.panel, id, requirements: requirements).status() == status
    }
  })
}

test "a route beyond its association's quota can be filed, and approved once there's room"
    with scenarios {
  with_town(scene: town => {
    extras = List.filled_by(29, _ => add_route(town.clerk, town.tondo.id, [1, 2, 1]).text_at("id"))
    filed = file_case(town.tondo.representative, none, [4, 2])
    expect filed.status() == 201
    id = filed.text_at("id")
    expect approve_case(town.panel, id).status() == 409
    expect look_up("/cases/{id}").text_at("status") == "open"

    expect strike_route(town.clerk, extras[0]).status() == 204
    expect approve_case(town.panel, id).status() == 200
  })
}

test "the record has what the applicant and the panel sent" with scenarios {
  with_federation(all => {
    id = file_case(all.tondo.representative, all.route, [1, 2]).text_at("id")
    expect revise_case(all.tondo.representative, id, [2, 3, 4, 5], vehicles: 17).status() == 201
    requirements: List<Text> = ["Post the fares", "Run till ten"]
    approved = approve_case(
      all.panel,
      id,
      2,
      [1, 2],
      vehicles: 9,
      trial_days: 45,
      requirements: requirements,
    )
    expect approved.status() == 200
    expect reverse_trial(all.panel, id, [4, 5]).status() == 200

    first = all.clerk.get("/cases/{id}/revisions/1")
    expect first.int_at("vehicles") == 20 and first.text_at("reason") == "Demand"
    case = all.clerk.get("/cases/{id}")
    expect case.text_at("title") == "A change" and case.text_at("applicant") == all.tondo.id
    expect case.json_at("revision.path") == "[2,3,4,5]" and case.int_at("revision.vehicles") == 17
    expect case.text_at("revision.reason") == "A compromise"
    expect case.json_at("trial.conditions")
      == `{"vehicles":9,"trial_days":45,"requirements":["Post the fares","Run till ten"]}`
    expect case.text_at("trial.approval.reason") == "Worth a try"
    expect case.json_at("trial.approval.unserved_stops") == "[1,2]"
    expect case.text_at("trial.outcome.reason") == "It didn't work"
    expect case.json_at("trial.outcome.unserved_stops") == "[4,5]"
  })
}

// Amendments.

test "five amendments change a trial's vehicles, and neither shorten it nor alter its reversal"
    with scenarios {
  with_new_or_saved_trial((town, case) => {
    ends_at = look_up("/cases/{case}").text_at("trial.ends_at")
    wait(5 * day)
    expect refusal(amend_trial(log_in("panel"), case, 41, 1)) == "409 too_many_vehicles"
    amended = amend_trial(log_in("panel"), case, 40, 1)
    expect amended.status() == 200 and amended.text_at("trial.ends_at") == ends_at
    impact = look_up("/cases/{case}/impact")
    expect impact.text_at("stops.0.name") == "Pritil"
    expect impact.int_at("stops.0.vehicles_before") == 70
    expect impact.int_at("stops.0.vehicles_after") == 60

    for _ in 0..4 {
      expect amend_trial(log_in("panel"), case, 10, 1).status() == 200
    }

    expect refusal(amend_trial(log_in("panel"), case, 10, 1)) == "409 too_many_amendments"
    expect reverse_trial(log_in("panel"), case).int_at("trial.amendments.size") == 5
    route = look_up("/routes/{town.route}")
    expect route.json_at("path") == "[1,2,3,2,1]" and route.int_at("vehicles") == 30
    expect refusal(amend_trial(log_in("panel"), case, 10, 1)) == "409 not_on_trial"
  })
}

test "the record has each amendment that the panel sent, and the conditions in force"
    with scenarios {
  with_trial((town, case) => {
    expect refusal(amend_trial(log_in("tondo"), case, 15, 10)) == "403 no_seat"
    wait(35 * day)
    expect amend_trial(log_in("panel"), case, 15, 10, ["Last trip at 22:00"]).status() == 200
    amended = amend_trial(log_in("panel"), case, 12, 2, [])
    expect amended.is_time_near("trial.ends_at", 10 * day)
    expect amended.json_at("trial.conditions") == `{"vehicles":12,"trial_days":2,"requirements":[]}`
    expect amended.json_at("trial.first_conditions") == first_conditions
    first = "trial.amendments.0"
    expect amended.text_at("{first}.panelist") == member_id("panel")
    expect amended.is_time_near("{first}.at", 0s)
    expect amended.text_at("{first}.reason") == "A second try"
    expect amended.json_at("{first}.conditions")
      == `{"vehicles":15,"trial_days":10,"requirements":["Last trip at 22:00"]}`

    start([])
    expect look_up("/cases/{case}").body == amended.body
    route = look_up("/routes/{town.route}")
    expect route.json_at("path") == "[1,2,3,2,4,2,1]" and route.int_at("vehicles") == 12
    expect route.json_at("is_on_trial") == "true"
  })
}

// The end of a trial.

test "a trial is confirmed only after it has run its course, and for good" with scenarios {
  with_federation(all => {
    id = file_case(all.tondo.representative, all.route, [1, 2, 3, 4, 5]).text_at("id")
    expect refusal(confirm_trial(all.panel, id)) == "409 not_on_trial"
    expect approve_case(all.panel, id).status() == 200
    expect refusal(confirm_trial(all.tondo.representative, id)) == "403 no_seat"

    wait(30 * day - minute)
    panel = log_in("panel")
    expect refusal(confirm_trial(panel, id)) == "409 trial_running"
    wait(minute)
    expect confirm_trial(panel, id).text_at("trial.outcome.reason") == "It worked"

    route = panel.get("/routes/{all.route}")
    expect route.json_at("path") == "[1,2,3,4,5]" and route.json_at("is_on_trial") == "false"
    expect refusal(reverse_trial(panel, id, [5])) == "409 not_on_trial"
    expect refusal(panel.get("/cases/{id}/impact")) == "409 closed"
  })
}

test "a reversal puts back what ran before, once the panel names the unserved stops"
    with scenarios {
  with_federation(all => {
    before = all.panel.get("/routes/{all.route}").body
    id = file_case(all.tondo.representative, all.route, [2, 3, 4, 5]).text_at("id")
    expect all.panel.get("/cases/{id}/impact").json_at("unserved_stops") == "[1,2]"
    expect approve_case(all.panel, id, unserved: [1, 2]).status() == 200

    expect all.panel.get("/cases/{id}/impact").json_at("unserved_stops") == "[4,5]"
    expect refusal(reverse_trial(all.panel, id)) == "409 stop_not_ruled_on"
    expect refusal(reverse_trial(all.panel, id, [])) == "409 stop_not_ruled_on"
    expect refusal(reverse_trial(all.paco.representative, id, [4, 5])) == "403 no_seat"
    expect reverse_trial(all.panel, id, [4, 5]).text_at("status") == "reversed"
    expect all.panel.get("/routes/{all.route}").body == before
    expect file_case(all.tondo.representative, all.route, [1, 2]).status() == 201
  })
}

test "reversing a new route takes it off the register" with scenarios {
  with_federation(all => {
    filed = file_case(all.tondo.representative, none, [4, 5])
    (id, route) = (filed.text_at("id"), "/routes/{filed.text_at("route")}")
    expect approve_case(all.panel, id).status() == 200
    expect all.panel.get(route).text_at("name") == "A change"
    expect reverse_trial(all.panel, id, [4, 5]).status() == 200
    expect all.panel.get(route).status() == 404
  })
}

test "a trial that the second release saved runs on as a new one does" with scenarios {
  with_new_or_saved_trial((town, case) => {
    shown = look_up("/cases/{case}")
    expect shown.json_at("trial.conditions") == first_conditions
    expect shown.json_at("trial.first_conditions") == first_conditions
    expect shown.json_at("trial.amendments") == "[]"
    expect shown.is_time_near("trial.ends_at", 30 * day)
    expect refusal(confirm_trial(log_in("panel"), case)) == "409 trial_running"
    expect reverse_trial(log_in("panel"), case).status() == 200
    route = look_up("/routes/{town.route}")
    expect route.json_at("path") == "[1,2,3,2,1]" and route.int_at("vehicles") == 30
  })
}

// The stops that a ruling leaves unserved.

test "the panel has to name exactly the stops that are left unserved" with scenarios {
  with_federation(all => {
    id = file_case(all.tondo.representative, all.route, [1, 2]).text_at("id")
    expect refusal(approve_case(all.panel, id)) == "409 stop_not_ruled_on"
    expect refusal(approve_case(all.panel, id, unserved: [])) == "409 stop_not_ruled_on"
    expect refusal(approve_case(all.panel, id, unserved: [2, 3])) == "409 stop_not_ruled_on"
    expect refusal(approve_case(all.panel, id, unserved: [3, 4])) == "409 stop_not_ruled_on"
    expect refusal(approve_case(all.panel, id, unserved: [1, 2, 3, 4])) == "409 stop_not_unserved"
    expect all.panel.get("/routes/{all.route}").json_at("path") == "[1,2,3,4]"
    expect approve_case(all.panel, id, unserved: [4, 2, 3]).status() == 200
  })
}

test "two changes that each count on the other's route can't leave a stop unserved" with scenarios {
  with_federation(all => {
    second_route = add_route(all.clerk, all.tondo.id, [2, 3, 4]).text_at("id")
    first = file_case(all.tondo.representative, all.route, [1, 2, 3]).text_at("id")
    second = file_case(all.tondo.representative, second_route, [2, 3]).text_at("id")
    expect approve_case(all.panel, first).status() == 200
    expect refusal(approve_case(all.panel, second)) == "409 stop_not_ruled_on"
  })
}

test "cutting a round trip to one way needs a ruling on both its ends" with scenarios {
  with_town(scene: town => {
    id = file_case(town.tondo.representative, town.route, [1, 2, 3]).text_at("id")
    impact = town.panel.get("/cases/{id}/impact")
    expect impact.json_at("unserved_stops") == "[1,3]"
    expect impact.json_at("neighborhoods")
      == `[{"name":"Tondo","unserved_stops":[1],"loses_all_service":false},`
        + `{"name":"Quiapo","unserved_stops":[3],"loses_all_service":true}]`
    expect refusal(approve_case(town.panel, id)) == "409 stop_not_ruled_on"
    expect approve_case(town.panel, id, unserved: [1, 3]).status() == 200
  })
}

test "reversing a round trip to one way needs a ruling on both its ends" with scenarios {
  with_town([1, 2, 3], town => {
    id = file_case(town.tondo.representative, town.route, [1, 2, 3, 2, 1]).text_at("id")
    expect approve_case(town.panel, id).status() == 200
    expect town.panel.get("/cases/{id}/impact").json_at("unserved_stops") == "[1,3]"
    expect refusal(reverse_trial(town.panel, id)) == "409 stop_not_ruled_on"
    expect reverse_trial(town.panel, id, [1, 3]).status() == 200
  })
}

test "the panel has to name a stop that loses its last ride to or from another" with scenarios {
  with_third_stop(town => {
    (path, is_cut_off) = each<(List<Int>, Bool)>(([1, 2, 3, 2], true), ([3, 2, 1, 2], false))
    id = file_case(town.tondo.representative, town.route, path).text_at("id")
    impact = look_up("/cases/{id}/impact")
    expect impact.json_at("unserved_stops") == "[3]"
    expect impact.json_at("neighborhoods")
      == `[{"name":"Quiapo","unserved_stops":[3],"loses_all_service":` + "{is_cut_off}}]"

    wait(15 * day, jumps: 1)
    expect refusal(approve_case(town.panel, id)) == "409 stop_not_ruled_on"
    expect approve_case(town.panel, id, unserved: [3]).status() == 200
  })
}

test "a reversal has to name a stop that only the trial gave a ride from" with scenarios {
  with_third_stop(town => {
    cut = file_case(town.tondo.representative, town.route, [1, 2, 3, 2]).text_at("id")
    wait(15 * day, jumps: 1)
    expect approve_case(log_in("panel"), cut, unserved: [3]).status() == 200
    wait(30 * day, jumps: 1)
    expect confirm_trial(log_in("panel"), cut).status() == 200
    unchanged = preview_route(log_in("clerk"), town.tondo.id, town.route, [1, 2, 3, 2])
    expect unchanged.json_at("unserved_stops") == "[]"

    restored = file_case(log_in("tondo"), town.route, [1, 2, 3, 2, 1]).text_at("id")
    wait(15 * day, jumps: 1)
    panel = log_in("panel")
    expect approve_case(panel, restored).status() == 200
    expect refusal(reverse_trial(panel, restored)) == "409 stop_not_ruled_on"
    expect reverse_trial(panel, restored, [3]).status() == 200
  })
}
