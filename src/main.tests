// Scenes about the whole server: races, failures, and requests that nobody thought of.
import tasks
import server/access_test { Customer }
import server/request_search
import server/scenarios { Reply, day, wait }
import ./federation { with_federation }
import ./requests {
  NewStop, add_route, amend_trial, answer_case, approve_case, confirm_trial, file_case,
  make_complaint, reject_case, renew_period, reply_to_complaint, reverse_trial, revise_case,
  rule_on_complaint, send_stops, send_streets, strike_route, withdraw_case,
}
import ./scenes {
  add_panelist, add_party, complaints_in, log_in, look_up, notified, refusal, sign_up, with_server,
}
import ./town { with_town, with_trial }

test "two approvals at once can't leave a stop unserved" with scenarios {
  with_federation(all => {
    second_route = add_route(all.clerk, all.tondo.id, [2, 3, 4]).text_at("id")
    ids = [
      file_case(all.tondo.representative, all.route, [1, 2, 3]).text_at("id"),
      file_case(all.tondo.representative, second_route, [2, 3]).text_at("id"),
    ]

    statuses =
      simulate(only: [], () => tasks.map_index(2, i => approve_case(all.panel, ids[i]).status()))
    expect statuses.sorted() == [200, 409]
  })
}

test "when a revision races an approval, only one of them happens" with scenarios {
  with_federation(all => {
    id = file_case(all.tondo.representative, none, [4, 5]).text_at("id")
    statuses = simulate(only: [], () => tasks.map_index(2, i => {
      reply = if i == 0 {
        approve_case(all.panel, id)
      } else {
        revise_case(all.tondo.representative, id, [6, 7])
      }

      reply.status()
    }))

    case = all.panel.get("/cases/{id}")
    if case.text_at("status") == "on_trial" {
      expect statuses == [200, 409] and case.json_at("revision.path") == "[4,5]"
    } else {
      expect statuses == [409, 201] and notified(case) == [all.paco.id]
    }
  })
}

test "when a registration races an approval, the newcomer is heard or the case was already ruled on"
    with scenarios {
  with_federation(all => {
    id = file_case(all.tondo.representative, none, [4, 5]).text_at("id")
    statuses = simulate(only: [], () => tasks.map_index(2, i => {
      reply = if i == 0 {
        approve_case(all.panel, id)
      } else {
        add_route(all.clerk, all.paco.id, [4, 5])
      }

      reply.status()
    }))

    case = all.panel.get("/cases/{id}")
    if case.text_at("status") == "on_trial" {
      expect statuses == [200, 201] and notified(case).is_empty()
    } else {
      expect statuses == [409, 201] and notified(case) == [all.paco.id]
    }
  })
}

test "when a consent races a revision, it never counts for the new one" with scenarios {
  with_federation(all => {
    id = file_case(all.tondo.representative, none, [6, 7]).text_at("id")
    statuses = simulate(only: [], () => tasks.map_index(2, i => {
      reply = if i == 0 {
        answer_case(all.paco.representative, id, 1, "consent")
      } else {
        revise_case(all.tondo.representative, id, [6, 7, 8])
      }

      reply.status()
    }))

    is_on_record = all.panel.get("/cases/{id}/revisions/1").contains("consent")
    expect statuses == [if is_on_record { 200 } else { 409 }, 201]
    latest = all.panel.get("/cases/{id}")
    expect notified(latest) == [all.paco.id] and not latest.contains("consent")
  })
}

test "when a renewal races an approval, only one of them happens" with scenarios {
  with_federation(all => {
    id = file_case(all.tondo.representative, none, [6, 7]).text_at("id")
    wait(16 * day, jumps: 1)
    statuses = simulate(only: [], () => tasks.map_index(2, i => {
      reply = if i == 0 {
        approve_case(all.panel, id)
      } else {
        renew_period(all.panel, id, all.paco.id)
      }

      reply.status()
    }))

    case = all.panel.get("/cases/{id}")
    renewals = case.int_at("revision.notices.0.renewals.size")
    if case.text_at("status") == "on_trial" {
      expect statuses == [200, 409] and renewals == 0
    } else {
      expect statuses == [409, 200] and renewals == 1
    }
  })
}

test "when a road's closing races a filing along it, only one of them happens" with scenarios {
  with_federation(all => {
    statuses = simulate(only: [], () => tasks.map_index(2, i => {
      reply = if i == 0 {
        all.clerk.delete("/roads/4/5")
      } else {
        file_case(all.tondo.representative, none, [4, 5])
      }

      reply.status()
    }))

    is_filed = all.panel.get("/cases").int_at("cases.size") == 1
    expect statuses == if is_filed { [409, 201] } else { [204, 400] }
  })
}

test "when striking off a route races a filing about it, only one of them happens" with scenarios {
  with_town(scene: town => {
    sampalocs = town.add_sampalocs_route()
    statuses = simulate(only: [], () => tasks.map_index(2, i => {
      reply = if i == 0 {
        strike_route(town.clerk, sampalocs)
      } else {
        file_case(town.sampaloc.representative, sampalocs, [1, 2, 4])
      }

      reply.status()
    }))

    is_filed = town.clerk.get("/cases").int_at("cases.size") == 1
    expect statuses == if is_filed { [409, 201] } else { [204, 400] }
    expect town.clerk.get("/routes/{sampalocs}").status() == if is_filed { 200 } else { 404 }
  })
}

test "striking off a route and its copy at once can't leave a stop unserved" with scenarios {
  with_town(scene: town => {
    _ = town.add_sampalocs_route()
    ids = [town.route, add_route(town.clerk, town.tondo.id, [1, 2, 3, 2, 1]).text_at("id")]
    statuses =
      simulate(only: [], () => tasks.map_index(2, i => strike_route(town.clerk, ids[i]).status()))
    expect statuses.sorted() == [204, 409]
    expect town.clerk.get("/routes").int_at("routes.size") == 2
  })
}

test "complaints made at once get their own numbers, and only three are pending" with scenarios {
  with_trial((_, case) => {
    sampaloc = log_in("sampaloc")
    numbers = simulate(only: [], () => tasks.map_index(4, _ => {
      reply = make_complaint(sampaloc, case)
      if reply.status() == 201 { "{reply.int_at("number")}" } else { refusal(reply) }
    }))

    expect numbers.sorted() == ["1", "2", "3", "409 too_many_complaints"]
  })
}

test "when a confirmation races an amendment and a complaint, it never leaves one pending"
    with scenarios {
  with_trial((_, case) => {
    wait(30 * day, jumps: 1)
    (panel, sampaloc) = (log_in("panel"), log_in("sampaloc"))
    statuses = simulate(only: [], () => tasks.map_index(3, i => {
      reply = match i {
        0 => confirm_trial(panel, case)
        1 => amend_trial(panel, case, 5, 1)
        else => make_complaint(sampaloc, case)
      }

      reply.status()
    }))

    has_complaint = complaints_in(case).int_at("complaints.size") == 1
    if look_up("/cases/{case}").text_at("status") == "confirmed" {
      expect statuses == [200, 409, 409] and not has_complaint
    } else {
      expect statuses == [409, 200, if has_complaint { 201 } else { 409 }]
    }
  })
}

test "whatever fails, a complaint and its speaker are saved together, and once" with scenarios {
  with_trial((_, case) => {
    sampaloc = log_in("sampaloc").with_header("idempotency-key", "complaint")
    reply = simulate(() => make_complaint(sampaloc, case))

    is_saved = complaints_in(case).int_at("complaints.size") == 1
    if reply.end is :status(201) { expect is_saved }
    expect scenarios.stored_rows("speakers").size == if is_saved { 2 } else { 1 }

    expect make_complaint(sampaloc, case).int_at("number") == 1
    expect complaints_in(case).int_at("complaints.size") == 1
  })
}

test "whatever fails, an approval, its route and its notices are saved together, and once"
    with scenarios {
  with_federation(all => {
    tondos = file_case(all.tondo.representative, none, [4, 5, 10]).text_at("id")
    pacos = file_case(all.paco.representative, none, [5, 10]).text_at("id")
    panel = all.panel.with_header("idempotency-key", "approval")
    reply = simulate(() => approve_case(panel, pacos))

    is_saved = all.panel.get("/cases/{pacos}").text_at("status") == "on_trial"
    if reply.end is :status(200) { expect is_saved }
    expect all.panel.get("/routes").int_at("routes.size") == if is_saved { 4 } else { 3 }
    expect notified(all.panel.get("/cases/{tondos}")).has(all.paco.id) == is_saved

    expect approve_case(panel, pacos).status() == 200
    expect all.panel.get("/routes").int_at("routes.size") == 4
  })
}

// Passes through each stage of a case, for the two tests below to vary.
fn set_up(name: Str) -> Customer {
  clerk = log_in("clerk")
  (applicant, rival) = (add_party(clerk, "{name}-applicant"), add_party(clerk, "{name}-rival"))
  (panel, rider) = (add_panelist(clerk, "{name}-panel"), sign_up("{name}-rider"))

  // Everyone is in one federation, so each name gets a street that no other name's routes use.
  (west, east) = (Int(name[0]), Int(name[0]) + 1_000)
  _ = send_streets(clerk, [(west, east, 500)])
  _ = clerk.delete("/roads/{east}/{west}")
  _ = send_streets(clerk, [(west, east, 500)])
  _ = send_stops(clerk, [NewStop { junction: west, name, neighborhood: name, capacity: 5 }])

  // Two copies are left, so that either can be struck off without leaving the stop unserved.
  copies = List.filled_by(3, _ => add_route(clerk, rival.id, [west, east]).text_at("id"))
  _ = strike_route(clerk, copies[2])

  contested = file_case(applicant.representative, none, [west, east]).text_at("id")
  _ = revise_case(applicant.representative, contested, [west, east, west])
  _ = answer_case(rival.representative, contested, 2, "object")
  _ = renew_period(panel, contested, rival.id, 2)

  ids = List.filled_by(
    4,
    _ => file_case(applicant.representative, none, [east, west]).text_at("id"),
  )
  _ = withdraw_case(applicant.representative, ids[0])
  _ = reject_case(panel, ids[1])
  for id in ids[2..] { _ = approve_case(panel, id, vehicles: 2, trial_days: 1) }
  _ = reverse_trial(panel, ids[2])
  wait(day, jumps: 1)
  _ = confirm_trial(panel, ids[3])

  // This trial is left running. It has a street of its own, or the rival's new route would hold up
  // the cases above when they're replayed.
  lane: List<Int> = [east, east + 1_000]
  _ = send_streets(clerk, [(lane[0], lane[1], 500)])
  tried = file_case(applicant.representative, none, lane).text_at("id")
  _ = approve_case(panel, tried, vehicles: 2, trial_days: 365, requirements: ["No waiting"])
  _ = add_route(clerk, rival.id, lane)
  for _ in 0..3 {
    _ = make_complaint(rival.representative, tried, requirement: 1)
  }

  for number in 1..=2 {
    _ = reply_to_complaint(applicant.representative, tried, number)
  }

  _ = rule_on_complaint(panel, tried, 1, true)
  _ = amend_trial(panel, tried, 2, 365, ["No waiting"])

  // A member who has just logged in can close their account without their password.
  fresh_panel = log_in("{name}-panel")
  Customer {
    people: [clerk, fresh_panel, applicant.representative, rival.representative, rider],
    refused: [(rider, "POST PUT DELETE /* except /join /login /logout /me /previews")],
  }
}

test "a guest sees nothing, and a member with no seat changes nothing" with scenarios {
  set_time_limit(5m)
  access_test.run(with_server, set_up, [:shared("/*")])
}

test "no sequence of requests breaks a rule" (seed: request_search.Seed) with scenarios {
  set_time_limit(5m)
  request_search.run(with_server, seed, set_up)
}
