import server/scenarios { day, kill, minute, move_clock, start, wait }
import /src/federation { with_federation }
import /src/requests {
  add_route, amend_trial, approve_case, confirm_trial, file_case, make_complaint,
  reply_to_complaint, reverse_trial, rule_on_complaint,
}
import /src/scenes {
  add_party, add_representative, complaints_in, log_in, look_up, member_id, move_to_panel,
  notices_of, refusal,
}
import /src/town { with_new_or_saved_trial, with_trial }

test "the record has each complaint, with its requirement as it read then" with scenarios {
  with_trial((town, case) => {
    start(["RESPONSE_DAYS=3"])  // The case keeps its own terms.
    made = make_complaint(log_in("sampaloc"), case, requirement: 1)
    expect made.status() == 201 and made.int_at("number") == 1
    expect made.text_at("association") == town.sampaloc.id
    expect made.text_at("member") == member_id("sampaloc")
    expect made.is_time_near("at", 0s) and made.is_time_near("reply_by", 15 * day)
    expect made.text_at("reason") == "They block our stand" and made.text_at("status") == "pending"
    expect made.text_at("requirement_text") == "No waiting at Pritil"

    amended = amend_trial(log_in("panel"), case, 20, 10, ["Post the fares", "Last trip at 22:00"])
    expect amended.status() == 200
    for position in [-1, 0, 3] {
      expect refusal(make_complaint(log_in("sampaloc"), case, requirement: position))
        == "400 no_requirement"
    }

    expect make_complaint(log_in("sampaloc"), case, requirement: 2).status() == 201
    expect not make_complaint(log_in("sampaloc"), case).contains("requirement_text")
    expect amend_trial(log_in("panel"), case, 20, 10).status() == 200

    start([])
    listed = complaints_in(case)
    expect listed.json_at("complaints.0") == made.body
    expect listed.text_at("complaints.1.requirement_text") == "Last trip at 22:00"
  })
}

test "an association that the trial overlaps now may complain, and no other" with scenarios {
  with_trial((_, case) => {
    wait(5 * day)
    start(["OVERLAP_PERCENT=26"])  // The case keeps its own terms.
    (paco, malate) = (add_party(log_in("clerk"), "paco"), add_party(log_in("clerk"), "malate"))
    _ = add_route(log_in("clerk"), paco.id, [2, 4, 5])
    _ = add_route(log_in("clerk"), malate.id, [2, 4, 5, 4])
    expect notices_of(paco.id).text_at("trials.0.case") == case
    expect notices_of(malate.id).json_at("trials") == "[]"
    expect make_complaint(log_in("paco"), case).status() == 201
    expect refusal(make_complaint(log_in("malate"), case)) == "403 no_standing"
    expect refusal(make_complaint(log_in("tondo"), case)) == "403 no_standing"
    expect refusal(make_complaint(log_in("panel"), case)) == "403 no_seat"
    expect refusal(make_complaint(log_in("sampaloc"), case, requirement: 2)) == "400 no_requirement"
    expect refusal(reply_to_complaint(log_in("sampaloc"), case, 1)) == "403 not_your_case"
    expect reply_to_complaint(log_in("tondo"), case, 2).status() == 404
  })
}

test "a notice gives standing for good, and an overlap only while it lasts" with scenarios {
  with_federation(all => {
    pacos = file_case(all.paco.representative, none, [4, 5]).text_at("id")
    expect approve_case(all.panel, pacos).status() == 200
    tondos = file_case(all.tondo.representative, none, [4, 5, 10]).text_at("id")
    expect refusal(make_complaint(log_in("paco"), tondos)) == "409 not_on_trial"
    wait(15 * day)
    expect approve_case(all.panel, tondos).status() == 200
    expect reverse_trial(all.panel, pacos).status() == 200
    expect make_complaint(log_in("paco"), tondos).int_at("number") == 1
    expect notices_of(all.paco.id).text_at("trials.0.case") == tondos

    expect refusal(make_complaint(log_in("cubao"), tondos)) == "403 no_standing"
    cubaos = file_case(all.cubao.representative, none, [5, 10]).text_at("id")
    wait(15 * day)
    expect approve_case(log_in("panel"), cubaos).status() == 200
    expect make_complaint(log_in("cubao"), tondos).int_at("number") == 2
    expect make_complaint(log_in("tondo"), cubaos).int_at("number") == 1
    expect reverse_trial(log_in("panel"), cubaos).status() == 200
    expect refusal(make_complaint(log_in("cubao"), tondos)) == "403 no_standing"
    expect complaints_in(tondos).text_at("complaints.1.status") == "pending"
  })
}

test "a trial takes complaints until its time is up, and again once it's amended" with scenarios {
  with_trial((town, case) => {
    wait(30 * day - minute)
    expect make_complaint(log_in("sampaloc"), case).status() == 201
    wait(minute)
    expect refusal(make_complaint(log_in("sampaloc"), case)) == "409 trial_over"
    expect amend_trial(log_in("panel"), case, 20, 1).status() == 200
    expect notices_of(town.sampaloc.id).is_time_near("trials.0.ends_at", day)
    expect make_complaint(log_in("sampaloc"), case).status() == 201
    expect reverse_trial(log_in("panel"), case).status() == 200
    expect refusal(make_complaint(log_in("sampaloc"), case)) == "409 not_on_trial"
  })
}

test "complaints are listed oldest first, in pages, also once the case is closed" with scenarios {
  with_trial((_, case) => {
    expect complaints_in(case).body == `{"complaints":[]}`
    clerk = log_in("clerk")
    _ = add_route(clerk, add_party(clerk, "paco").id, [2, 4, 5])
    for _ in 0..3 {
      expect make_complaint(log_in("sampaloc"), case).status() == 201
    }

    expect refusal(make_complaint(log_in("sampaloc"), case)) == "409 too_many_complaints"
    expect make_complaint(log_in("paco"), case).int_at("number") == 4
    expect reverse_trial(log_in("panel"), case).status() == 200

    pages = "/cases/{case}/complaints?limit=3"
    first = look_up(pages)
    expect first.int_at("complaints.size") == 3 and first.int_at("complaints.0.number") == 1
    last = look_up("{pages}&from={first.text_at("next")}")
    expect last.int_at("complaints.size") == 1 and not last.contains("next")
    expect last.int_at("complaints.0.number") == 4
    expect last.text_at("complaints.0.status") == "lapsed"
    expect look_up("/cases/none/complaints").status() == 404
    expect make_complaint(log_in("sampaloc"), "none").status() == 404
  })
}

test "the applicant has a whole period to reply, once, even past the trial's end" with scenarios {
  with_trial((_, case) => {
    wait(20 * day)
    for _ in 0..2 {
      expect make_complaint(log_in("sampaloc"), case).status() == 201
    }

    start(["RESPONSE_DAYS=3"])  // The case keeps its own terms.
    wait(15 * day - minute)
    expect refusal(reply_to_complaint(log_in("panel"), case, 1)) == "403 no_seat"
    replied = reply_to_complaint(log_in("tondo"), case, 1)
    expect replied.status() == 200 and replied.text_at("status") == "pending"
    expect replied.text_at("reply.member") == member_id("tondo")
    expect replied.is_time_near("reply.at", 0s) and replied.text_at("reply.reason") == "It was once"
    expect refusal(reply_to_complaint(log_in("tondo"), case, 1)) == "409 already_replied"

    wait(minute)
    expect refusal(reply_to_complaint(log_in("tondo"), case, 2)) == "409 period_over"
    expect complaints_in(case).json_at("complaints.0") == replied.body
  })
}

test "a pending complaint holds up a confirmation until it's dismissed" with scenarios {
  with_new_or_saved_trial((town, case) => {
    expect complaints_in(case).int_at("complaints.size") == 0
    wait(20 * day)
    made = make_complaint(log_in("sampaloc"), case, requirement: 1)
    expect made.status() == 201 and made.int_at("number") == 1
    expect made.text_at("status") == "pending" and made.is_time_near("reply_by", 15 * day)
    expect made.text_at("requirement_text") == "No waiting at Pritil"

    (tondos, sampalocs) = (notices_of(town.tondo.id), notices_of(town.sampaloc.id))
    expect tondos.int_at("complaints.size") == 1 and tondos.json_at("trials") == "[]"
    expect tondos.text_at("complaints.0.case") == case
    expect tondos.text_at("complaints.0.title") == "A change"
    expect tondos.json_at("complaints.0.complaint") == made.body
    expect sampalocs.int_at("trials.size") == 1 and sampalocs.json_at("complaints") == "[]"
    expect sampalocs.text_at("trials.0.case") == case
    expect sampalocs.text_at("trials.0.title") == "A change"
    expect sampalocs.is_time_near("trials.0.ends_at", 10 * day)

    wait(10 * day)
    expect notices_of(town.sampaloc.id).json_at("trials") == "[]"
    expect notices_of(town.tondo.id).int_at("complaints.size") == 1
    refused = confirm_trial(log_in("panel"), case)
    expect refusal(refused) == "409 complaint_pending" and refused.contains("complaint 1 ")
    expect refusal(rule_on_complaint(log_in("panel"), case, 1, false)) == "409 period_running"
    expect refusal(make_complaint(log_in("sampaloc"), case)) == "409 trial_over"

    wait(5 * day)
    expect refusal(reply_to_complaint(log_in("tondo"), case, 1)) == "409 period_over"
    expect rule_on_complaint(log_in("panel"), case, 1, false).status() == 200
    expect confirm_trial(log_in("panel"), case).status() == 200
    expect complaints_in(case).text_at("complaints.0.status") == "dismissed"
  })
}

test "after a complaint is upheld, the trial has to be amended and run again" with scenarios {
  with_new_or_saved_trial((town, case) => {
    wait(5 * day)
    expect make_complaint(log_in("sampaloc"), case).status() == 201
    wait(day)
    expect reply_to_complaint(log_in("tondo"), case, 1).status() == 200
    expect refusal(reply_to_complaint(log_in("tondo"), case, 1)) == "409 already_replied"
    found = rule_on_complaint(log_in("panel"), case, 1, true)
    expect found.status() == 200 and found.text_at("status") == "upheld"
    expect found.json_at("finding.upheld") == "true" and found.is_time_near("finding.at", 0s)
    expect found.text_at("finding.panelist") == member_id("panel")
    expect found.text_at("finding.reason") == "We looked"
    expect refusal(rule_on_complaint(log_in("panel"), case, 1, false)) == "409 not_pending"
    expect rule_on_complaint(log_in("panel"), case, 2, false).status() == 404

    wait(24 * day)
    refused = confirm_trial(log_in("panel"), case)
    expect refusal(refused) == "409 complaint_upheld" and refused.contains("complaint 1 ")
    amended = amend_trial(log_in("panel"), case, 15, 10)
    expect amended.is_time_near("trial.ends_at", 10 * day)
    expect amended.int_at("trial.first_conditions.vehicles") == 20
    expect look_up("/routes/{town.route}").int_at("vehicles") == 15

    wait(9 * day)
    expect refusal(confirm_trial(log_in("panel"), case)) == "409 trial_running"
    wait(day)
    expect confirm_trial(log_in("panel"), case).status() == 200
    expect look_up("/routes/{town.route}").int_at("vehicles") == 15
    expect complaints_in(case).json_at("complaints.0") == found.body
  })
}

test "a refused confirmation names the oldest complaint that's in the way" with scenarios {
  with_trial((_, case) => {
    for number in 1..=3 {
      expect make_complaint(log_in("sampaloc"), case).status() == 201
      expect reply_to_complaint(log_in("tondo"), case, number).status() == 200
    }

    expect rule_on_complaint(log_in("panel"), case, 1, false).status() == 200
    expect rule_on_complaint(log_in("panel"), case, 2, true).status() == 200
    expect refusal(confirm_trial(log_in("panel"), case)) == "409 trial_running"

    wait(30 * day, jumps: 1)
    upheld = confirm_trial(log_in("panel"), case)
    expect refusal(upheld) == "409 complaint_upheld" and upheld.contains("complaint 2 ")
    expect amend_trial(log_in("panel"), case, 20, 1).status() == 200

    wait(day, jumps: 1)
    pending = confirm_trial(log_in("panel"), case)
    expect refusal(pending) == "409 complaint_pending" and pending.contains("complaint 3 ")
  })
}

test "an amendment that came before a finding doesn't answer it, whatever the clock said"
    with scenarios {
  with_trial((_, case) => {
    wait(5 * day)
    expect make_complaint(log_in("sampaloc"), case, requirement: 1).status() == 201
    expect reply_to_complaint(log_in("tondo"), case, 1).status() == 200
    wait(day)
    expect amend_trial(log_in("panel"), case, 20, 10, ["Last trip at 22:00"]).status() == 200
    if each(true, false) { wait(day) } else { move_clock(-2h) }
    expect rule_on_complaint(log_in("panel"), case, 1, true).text_at("requirement_text")
      == "No waiting at Pritil"

    wait(25 * day)
    expect refusal(confirm_trial(log_in("panel"), case)) == "409 complaint_upheld"
    move_clock(-26 * day)
    expect amend_trial(log_in("panel"), case, 20, 10).status() == 200
    wait(26 * day)
    expect confirm_trial(log_in("panel"), case).status() == 200
  })
}

test "a finding makes room for a fourth complaint, and a reversal lets the rest lapse"
    with scenarios {
  with_trial((town, case) => {
    wait(5 * day)
    for _ in 0..3 {
      expect make_complaint(log_in("sampaloc"), case).status() == 201
    }

    expect refusal(make_complaint(log_in("sampaloc"), case)) == "409 too_many_complaints"
    expect reply_to_complaint(log_in("tondo"), case, 1).status() == 200
    expect refusal(make_complaint(log_in("sampaloc"), case)) == "409 too_many_complaints"
    expect rule_on_complaint(log_in("panel"), case, 1, false).status() == 200
    expect make_complaint(log_in("sampaloc"), case).int_at("number") == 4
    pending = notices_of(town.tondo.id)
    expect pending.int_at("complaints.size") == 3
    expect pending.int_at("complaints.0.complaint.number") == 2
    expect notices_of(town.sampaloc.id).int_at("trials.size") == 1
    expect reverse_trial(log_in("panel"), case).status() == 200
    for association in [town.tondo.id, town.sampaloc.id] {
      expect notices_of(association).body == `{"notices":[],"trials":[],"complaints":[]}`
    }

    listed = complaints_in(case)
    expect List.filled_by(4, i => listed.text_at("complaints.{i}.status"))
      == ["dismissed", "lapsed", "lapsed", "lapsed"]
    expect refusal(reply_to_complaint(log_in("tondo"), case, 2)) == "409 not_pending"
    wait(15 * day)
    expect refusal(rule_on_complaint(log_in("panel"), case, 2, true)) == "409 not_pending"
  })
}

test "a member who complained or replied can't rule in the case" with scenarios {
  with_trial((town, case) => {
    clerk = log_in("clerk")
    _ = add_representative(clerk, "ana", town.sampaloc.id)
    _ = add_representative(clerk, "ben", town.tondo.id)
    expect make_complaint(log_in("ana"), case).status() == 201
    expect reply_to_complaint(log_in("ben"), case, 1).status() == 200
    expect refusal(rule_on_complaint(log_in("sampaloc"), case, 1, true)) == "403 no_seat"
    for name in ["ana", "ben"] { move_to_panel(clerk, name) }

    for _ in 0..2 {
      for name in ["ana", "ben"] {
        expect refusal(rule_on_complaint(log_in(name), case, 1, true)) == "403 party_to_case"
        expect refusal(amend_trial(log_in(name), case, 20, 10)) == "403 party_to_case"
        expect refusal(reverse_trial(log_in(name), case)) == "403 party_to_case"
      }

      kill()
      start([])
    }

    expect rule_on_complaint(log_in("panel"), case, 1, true).status() == 200
  })
}

test "a repeat gets the first response, whatever has become of the complaint" with scenarios {
  with_trial((_, case) => {
    sampaloc = log_in("sampaloc").with_header("idempotency-key", "complaint")
    tondo = log_in("tondo").with_header("idempotency-key", "reply")
    made = make_complaint(sampaloc, case, 1)
    replied = reply_to_complaint(tondo, case, 1)
    expect replied.body == complaints_in(case).json_at("complaints.0")
    expect not made.contains("x-already-done") and not replied.contains("x-already-done")

    expect amend_trial(log_in("panel"), case, 20, 10).status() == 200
    ending = if each(true, false) {
      rule_on_complaint(log_in("panel"), case, 1, true)
    } else {
      reverse_trial(log_in("panel"), case)
    }

    expect ending.status() == 200
    for (first, repeat) in [
      (made, make_complaint(sampaloc, case, 1)),
      (replied, reply_to_complaint(tondo, case, 1)),
    ] {
      expect repeat.status() == first.status() and repeat.body == first.body
      expect repeat.header("x-already-done") == "1"
    }

    expect refusal(make_complaint(sampaloc, case)) == "409 key_reused"
    expect complaints_in(case).int_at("complaints.size") == 1
  })
}
