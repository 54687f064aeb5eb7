import server/scenarios { day, kill, minute, move_clock, start, wait }
import /src/scenes {
  add_party, approve_case, file_case, log_in, member_id, move_to_panel, refusal, seat_for,
  with_federation,
}
import /src/trial_scenes {
  Tried, look_up, notices_of, register_route, with_new_or_saved_trial, with_trial,
}

test "the record has each complaint, with its requirement as it read then" with scenarios {
  with_trial(tried => {
    start(["RESPONSE_DAYS=3"])  // The case keeps its own terms.
    made = tried.complain(requirement: 1)
    expect made.status() == 201 and made.int_at("number") == 1
    expect made.text_at("association") == tried.sampaloc
    expect made.text_at("member") == member_id("sampaloc")
    expect made.is_time_near("at", 0s) and made.is_time_near("reply_by", 15 * day)
    expect made.text_at("reason") == "They block our stand" and made.text_at("status") == "pending"
    expect made.text_at("requirement_text") == "No waiting at Pritil"

    expect tried.amend(20, 10, ["Post the fares", "Last trip at 22:00"]).status() == 200
    for position in [-1, 0, 3] {
      expect refusal(tried.complain(requirement: position)) == "400 no_requirement"
    }

    expect tried.complain(requirement: 2).status() == 201
    expect not tried.complain().contains("requirement_text")
    expect tried.amend(20, 10).status() == 200

    start([])
    listed = tried.complaints()
    expect listed.json_at("complaints.0") == made.body
    expect listed.text_at("complaints.1.requirement_text") == "Last trip at 22:00"
  })
}

test "an association that the trial overlaps now may complain, and no other" with scenarios {
  with_trial(tried => {
    wait(5 * day)
    start(["OVERLAP_PERCENT=26"])  // The case keeps its own terms.
    (paco, malate) = (add_party(log_in("clerk"), "paco"), add_party(log_in("clerk"), "malate"))
    _ = register_route(paco.id, [2, 4, 5])
    _ = register_route(malate.id, [2, 4, 5, 4])
    expect notices_of(paco.id).text_at("trials.0.case") == tried.case
    expect notices_of(malate.id).json_at("trials") == "[]"
    expect tried.complain("paco").status() == 201
    expect refusal(tried.complain("malate")) == "403 no_standing"
    expect refusal(tried.complain("tondo")) == "403 no_standing"
    expect refusal(tried.complain("panel")) == "403 no_seat"
    expect refusal(tried.complain(requirement: 2)) == "400 no_requirement"
    expect refusal(tried.reply(1, "sampaloc")) == "403 not_your_case"
    expect tried.reply(2).status() == 404
  })
}

test "a notice gives standing for good, and an overlap only while it lasts" with scenarios {
  with_federation(all => {
    pacos = file_case(all.paco, none, [4, 5]).text_at("id")
    expect approve_case(all.panel, pacos).status() == 200
    filed = file_case(all.tondo, none, [4, 5, 10])
    tried = Tried {
      case: filed.text_at("id"),
      route: filed.text_at("route"),
      tondo: all.tondo.id,
      sampaloc: "",
    }

    expect refusal(tried.complain("paco")) == "409 not_on_trial"
    wait(15 * day)
    expect approve_case(all.panel, tried.case).status() == 200
    expect all.panel.post("/cases/{pacos}/reversal", `{"reason":"No"}`).status() == 200
    expect tried.complain("paco").int_at("number") == 1
    expect notices_of(all.paco.id).text_at("trials.0.case") == tried.case

    expect refusal(tried.complain("cubao")) == "403 no_standing"
    cubaos = file_case(all.cubao, none, [5, 10]).text_at("id")
    wait(15 * day)
    expect approve_case(log_in("panel"), cubaos).status() == 200
    expect tried.complain("cubao").int_at("number") == 2
    expect Tried { ..tried, case: cubaos }.complain("tondo").int_at("number") == 1
    expect Tried { ..tried, case: cubaos }.reverse().status() == 200
    expect refusal(tried.complain("cubao")) == "403 no_standing"
    expect tried.complaints().text_at("complaints.1.status") == "pending"
  })
}

test "a trial takes complaints until its time is up, and again once it's amended" with scenarios {
  with_trial(tried => {
    wait(30 * day - minute)
    expect tried.complain().status() == 201
    wait(minute)
    expect refusal(tried.complain()) == "409 trial_over"
    expect tried.amend(20, 1).status() == 200
    expect notices_of(tried.sampaloc).is_time_near("trials.0.ends_at", day)
    expect tried.complain().status() == 201
    expect tried.reverse().status() == 200
    expect refusal(tried.complain()) == "409 not_on_trial"
  })
}

test "complaints are listed oldest first, in pages, also once the case is closed" with scenarios {
  with_trial(tried => {
    expect tried.complaints().body == `{"complaints":[]}`
    _ = register_route(add_party(log_in("clerk"), "paco").id, [2, 4, 5])
    for _ in 0..3 { expect tried.complain().status() == 201 }
    expect refusal(tried.complain()) == "409 too_many_complaints"
    expect tried.complain("paco").int_at("number") == 4
    expect tried.reverse().status() == 200

    pages = "/cases/{tried.case}/complaints?limit=3"
    first = look_up(pages)
    expect first.int_at("complaints.size") == 3 and first.int_at("complaints.0.number") == 1
    last = look_up("{pages}&from={first.text_at("next")}")
    expect last.int_at("complaints.size") == 1 and not last.contains("next")
    expect last.int_at("complaints.0.number") == 4
    expect last.text_at("complaints.0.status") == "lapsed"
    expect look_up("/cases/none/complaints").status() == 404
    expect Tried { ..tried, case: "none" }.complain().status() == 404
  })
}

test "the applicant has a whole period to reply, once, even past the trial's end" with scenarios {
  with_trial(tried => {
    wait(20 * day)
    for _ in 0..2 { expect tried.complain().status() == 201 }
    start(["RESPONSE_DAYS=3"])  // The case keeps its own terms.
    wait(15 * day - minute)
    expect refusal(tried.reply(1, "panel")) == "403 no_seat"
    replied = tried.reply(1)
    expect replied.status() == 200 and replied.text_at("status") == "pending"
    expect replied.text_at("reply.member") == member_id("tondo")
    expect replied.is_time_near("reply.at", 0s) and replied.text_at("reply.reason") == "It was once"
    expect refusal(tried.reply(1)) == "409 already_replied"

    wait(minute)
    expect refusal(tried.reply(2)) == "409 period_over"
    expect tried.complaints().json_at("complaints.0") == replied.body
  })
}

test "a pending complaint holds up a confirmation until it's dismissed" with scenarios {
  with_new_or_saved_trial(tried => {
    expect tried.complaints().int_at("complaints.size") == 0
    wait(20 * day)
    made = tried.complain(requirement: 1)
    expect made.status() == 201 and made.int_at("number") == 1
    expect made.text_at("status") == "pending" and made.is_time_near("reply_by", 15 * day)
    expect made.text_at("requirement_text") == "No waiting at Pritil"

    (tondos, sampalocs) = (notices_of(tried.tondo), notices_of(tried.sampaloc))
    expect tondos.int_at("complaints.size") == 1 and tondos.json_at("trials") == "[]"
    expect tondos.text_at("complaints.0.case") == tried.case
    expect tondos.text_at("complaints.0.title") == "A change"
    expect tondos.json_at("complaints.0.complaint") == made.body
    expect sampalocs.int_at("trials.size") == 1 and sampalocs.json_at("complaints") == "[]"
    expect sampalocs.text_at("trials.0.case") == tried.case
    expect sampalocs.text_at("trials.0.title") == "A change"
    expect sampalocs.is_time_near("trials.0.ends_at", 10 * day)

    wait(10 * day)
    expect notices_of(tried.sampaloc).json_at("trials") == "[]"
    expect notices_of(tried.tondo).int_at("complaints.size") == 1
    refused = tried.confirm()
    expect refusal(refused) == "409 complaint_pending" and refused.contains("complaint 1 ")
    expect refusal(tried.find(1, false)) == "409 period_running"
    expect refusal(tried.complain()) == "409 trial_over"

    wait(5 * day)
    expect refusal(tried.reply(1)) == "409 period_over"
    expect tried.find(1, false).status() == 200
    expect tried.confirm().status() == 200
    expect tried.complaints().text_at("complaints.0.status") == "dismissed"
  })
}

test "after a complaint is upheld, the trial has to be amended and run again" with scenarios {
  with_new_or_saved_trial(tried => {
    wait(5 * day)
    expect tried.complain().status() == 201
    wait(day)
    expect tried.reply(1).status() == 200
    expect refusal(tried.reply(1)) == "409 already_replied"
    found = tried.find(1, true)
    expect found.status() == 200 and found.text_at("status") == "upheld"
    expect found.json_at("finding.upheld") == "true" and found.is_time_near("finding.at", 0s)
    expect found.text_at("finding.panelist") == member_id("panel")
    expect found.text_at("finding.reason") == "We looked"
    expect refusal(tried.find(1, false)) == "409 not_pending"
    expect tried.find(2, false).status() == 404

    wait(24 * day)
    refused = tried.confirm()
    expect refusal(refused) == "409 complaint_upheld" and refused.contains("complaint 1 ")
    amended = tried.amend(15, 10)
    expect amended.is_time_near("trial.ends_at", 10 * day)
    expect amended.int_at("trial.first_conditions.vehicles") == 20
    expect look_up("/routes/{tried.route}").int_at("vehicles") == 15

    wait(9 * day)
    expect refusal(tried.confirm()) == "409 trial_running"
    wait(day)
    expect tried.confirm().status() == 200
    expect look_up("/routes/{tried.route}").int_at("vehicles") == 15
    expect tried.complaints().json_at("complaints.0") == found.body
  })
}

test "an amendment that came before a finding doesn't answer it, whatever the clock said"
    with scenarios {
  with_trial(tried => {
    wait(5 * day)
    expect tried.complain(requirement: 1).status() == 201 and tried.reply(1).status() == 200
    wait(day)
    expect tried.amend(20, 10, ["Last trip at 22:00"]).status() == 200
    if each(true, false) { wait(day) } else { move_clock(-2h) }
    expect tried.find(1, true).text_at("requirement_text") == "No waiting at Pritil"

    wait(25 * day)
    expect refusal(tried.confirm()) == "409 complaint_upheld"
    move_clock(-26 * day)
    expect tried.amend(20, 10).status() == 200
    wait(26 * day)
    expect tried.confirm().status() == 200
  })
}

test "a finding makes room for a fourth complaint, and a reversal lets the rest lapse"
    with scenarios {
  with_trial(tried => {
    wait(5 * day)
    for _ in 0..3 { expect tried.complain().status() == 201 }
    expect refusal(tried.complain()) == "409 too_many_complaints"
    expect tried.reply(1).status() == 200
    expect refusal(tried.complain()) == "409 too_many_complaints"
    expect tried.find(1, false).status() == 200
    expect tried.complain().int_at("number") == 4
    pending = notices_of(tried.tondo)
    expect pending.int_at("complaints.size") == 3
    expect pending.int_at("complaints.0.complaint.number") == 2
    expect notices_of(tried.sampaloc).int_at("trials.size") == 1
    expect tried.reverse().status() == 200
    for association in [tried.tondo, tried.sampaloc] {
      expect notices_of(association).body == `{"notices":[],"trials":[],"complaints":[]}`
    }

    listed = tried.complaints()
    expect List.filled_by(4, i => listed.text_at("complaints.{i}.status"))
      == ["dismissed", "lapsed", "lapsed", "lapsed"]
    expect refusal(tried.reply(2)) == "409 not_pending"
    wait(15 * day)
    expect refusal(tried.find(2, true)) == "409 not_pending"
  })
}

test "a member who complained or replied can't rule in the case" with scenarios {
  with_trial(tried => {
    clerk = log_in("clerk")
    _ = (seat_for(clerk, "ana", tried.sampaloc), seat_for(clerk, "ben", tried.tondo))
    expect tried.complain("ana").status() == 201 and tried.reply(1, "ben").status() == 200
    expect refusal(tried.find(1, true, "sampaloc")) == "403 no_seat"
    for name in ["ana", "ben"] { move_to_panel(clerk, name) }

    for _ in 0..2 {
      for name in ["ana", "ben"] {
        expect refusal(tried.find(1, true, name)) == "403 party_to_case"
        expect refusal(tried.amend(20, 10, member: name)) == "403 party_to_case"
        expect refusal(tried.reverse(name)) == "403 party_to_case"
      }

      kill()
      start([])
    }

    expect tried.find(1, true).status() == 200
  })
}

test "a repeat gets the first response, whatever has become of the complaint" with scenarios {
  with_trial(tried => {
    path = "/cases/{tried.case}/complaints"
    sampaloc = log_in("sampaloc").with_header("idempotency-key", "complaint")
    tondo = log_in("tondo").with_header("idempotency-key", "reply")
    (complaint, reply) = (`{"reason":"Blocked","requirement":1}`, `{"reason":"Once"}`)
    made = sampaloc.post(path, complaint)
    replied = tondo.post("{path}/1/reply", reply)
    expect replied.body == tried.complaints().json_at("complaints.0")
    expect not made.contains("x-already-done") and not replied.contains("x-already-done")

    expect tried.amend(20, 10).status() == 200
    ending = if each(true, false) { tried.find(1, true) } else { tried.reverse() }
    expect ending.status() == 200
    for (first, repeat) in [
      (made, sampaloc.post(path, complaint)),
      (replied, tondo.post("{path}/1/reply", reply)),
    ] {
      expect repeat.status() == first.status() and repeat.body == first.body
      expect repeat.header("x-already-done") == "1"
    }

    expect refusal(sampaloc.post(path, `{"reason":"Another"}`)) == "409 key_reused"
    expect tried.complaints().int_at("complaints.size") == 1
  })
}
