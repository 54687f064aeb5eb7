// These tests break each rule on purpose. The handlers never do, so nothing else
// would notice if a rule were weakened or removed.
import error
import random
import ./complaints { Complaint, Finding, Reply, Submission }
import ./docket
import ./hearing { Amendment, Answer, Application, Conditions, NamedStops, Renewal, Trial }
import ./paths { Junctions }
import ./register
import ./samples { application, on_day, proposal, route, service }
import ./state { Association }
import ./routes { Vehicles }
import ./streets { Road, Stop }
import ./terms { Terms }

// The fixtures that several subjects share. Each subject's own are at its top.

// Returns the rule that `user` breaks by making this edit, or "" if it's allowed.
fn broken_by(user: Str, before: State, make_edit: fn(edit State), day: Int = 0) -> Text {
  role = if user == "clerk" { clerk_role } else { 0 }
  var after = copy before, tx = saved_state.fake_tx(user, on_day(day), role)
  make_edit(edit after)
  saved_state.run_rules(before, after, edit tx)
  if tx.broken_rule is some(rule) { "{rule.text()}" } else { "" }
}

fn add_stops(edit state: State, count: Int) {
  for i in 0..count {
    state.stops.put(i, Stop { name: "Stop", neighborhood: "Tondo", capacity: 1 })
  }
}

// Tondo asks to move its route from 1-2 to Paco's 3-4. Ana speaks for Tondo, and Ben for Paco.
fn with_open_case() -> State {
  var state = State {}
  add_stops(edit state, 5)
  state.seats.put("ana", :representative("tondo"))
  state.seats.put("ben", :representative("paco"))
  state.seats.put("judge", :panel)
  state.routes.put("tondo's", route("tondo", [1, 2]))
  state.routes.put("paco's", route("paco", [3, 4]))
  asked = application("tondo", "tondo's", [3, 4])
  state.cases.put("case", Case.file(asked, Terms {}, state.routes.all().values(), Moment.epoch()))
  state
}

fn ruling_on(day: Int, unserved_stops: NamedStops = []) -> Ruling {
  Ruling { panelist: "judge", at: on_day(day), reason: "Heard", unserved_stops }
}

fn trial_from(day: Int, named: NamedStops = [1, 2]) -> Trial {
  Trial {
    approval: ruling_on(day, named),
    first_conditions: Conditions { vehicles: 10, trial_days: 30 },
  }
}

// The same case on day 15, at a later stage. Its trial is of 30 days, and ends on day 45.
fn at_stage(status: Status) -> State {
  var state = with_open_case()
  match status {
    :open => {}
    :withdrawn => docket.withdraw(edit state, "case", on_day(15))
    :rejected => docket.reject(edit state, "case", 1, ruling_on(15))
    :on_trial | :confirmed | :reversed => docket.approve(edit state, "case", 1, trial_from(15))
  }

  if status is :confirmed { docket.confirm(edit state, "case", ruling_on(45)) }
  if status is :reversed { docket.reverse(edit state, "case", ruling_on(45)) }
  state
}

fn stored_case(state: State) -> Case { state.cases.get("case") else panic("it was filed") }

// Saves a case as a handler might that forgot all the rest.
fn edit_case(edit state: State, change: fn(edit Case)) {
  var case = stored_case(state)
  change(edit case)
  state.cases.put("case", case)
}

// Puts a newly filed case in place of whichever is there.
fn file_over(edit state: State, asked: Application, day: Int = 0, terms: Terms = Terms {}) {
  state.cases.put("case", Case.file(asked, terms, state.routes.all().values(), on_day(day)))
}

fn consent_on(day: Int, member: Str = "ben") -> Answer {
  Answer { stance: :consent, reason: none, member, at: on_day(day) }
}

// Returns the rule that Ben breaks by saving Paco's answer on this day.
fn broken_by_answer(before: State, day: Int, answer: Answer = consent_on(0)) -> Text {
  broken_by("ben", before, state => {
    state.answers.put(("case", 1, "paco"), answer)
    state.speakers.put(("case", "ben"), ())
  }, day)
}

// Renews Paco's period.
fn renew_on(edit state: State, day: Int, panelist: Str = "judge") {
  docket.renew(edit state, "case", 1, "paco", Renewal {
    panelist,
    at: on_day(day),
    reason: "Unheard",
  })
}

// Its trial is of 10 days.
fn amendment_on(day: Int, vehicles: Vehicles = 8) -> Amendment {
  Amendment { ruling: ruling_on(day), conditions: Conditions { vehicles, trial_days: 10 } }
}

fn amend_on(edit state: State, day: Int) { docket.amend(edit state, "case", amendment_on(day)) }

// Paco complained about the trial on day 40, so Tondo can reply until day 55.
fn with_complaint() -> State {
  var state = at_stage(:on_trial)
  submission = Submission { association: "paco", member: "ben", at: on_day(40), reason: "Blocked" }
  _ = docket.complain(edit state, "case", submission)
  state
}

// The register and the seats.

fn add_associations(edit state: State, count: Int) {
  for i in 0..count {
    state.associations.put("{i}", Association { name: "Association {i}" })
  }
}

test "only the clerk registers associations, up to the quota" {
  expect broken_by("clerk", State {}, state => add_associations(edit state, 1_000)) == ""
  expect broken_by("clerk", State {}, state => add_associations(edit state, 1_001))
    == "The register holds at most 1,000 associations."
  expect broken_by("ana", State {}, state => add_associations(edit state, 1))
    == "only the clerk keeps the register"
}

test "only the clerk enters the network, up to the quota, and nobody removes a stop" {
  rule = "only the clerk keeps the register"
  expect broken_by("ana", State {}, state => add_stops(edit state, 1)) == rule
  expect broken_by("ana", State {}, state => state.roads.put(Road { from: 1, to: 2 }, 5)) == rule
  expect broken_by("clerk", State {}, state => add_stops(edit state, 20_001))
    == "The network holds at most 200,000 roads and 20,000 stops."

  var before = State {}
  add_stops(edit before, 1)
  expect broken_by("clerk", before, state => state.stops.remove(0)) == "a stop is never removed"
}

test "a member may leave their seat, but not take one" {
  var before = State {}
  before.seats.put("ana", :representative("tondo"))
  rule = "only the clerk seats a member"
  expect broken_by("ana", before, state => state.seats.remove("ana")) == ""
  expect broken_by("ana", before, state => state.seats.put("ana", :panel)) == rule
  expect broken_by("ben", before, state => state.seats.remove("ana")) == rule
}

// Cases and their revisions.

test "a case is never removed" {
  expect broken_by("ana", at_stage(each(Status.all)), state => state.cases.remove("case"))
    == "a case stays on the record, as it was filed"
}

test "a case keeps its applicant, route, title and terms" {
  (before, asked) = (with_open_case(), application("tondo", "tondo's", [3, 4]))
  rule = "a case stays on the record, as it was filed"
  for other in [
    Application { ..asked, applicant: "paco" },
    Application { ..asked, route: "another" },
    Application { ..asked, title: "Another" },
  ] {
    expect broken_by("ana", before, state => file_over(edit state, other)) == rule
  }

  shorter = Terms { response_days: 1 }
  expect broken_by("ana", before, state => file_over(edit state, asked, 0, shorter)) == rule
}

test "a case can't be put back to an earlier stage, or skip one" {
  rule = "a case only moves forward, and a closed one stays closed"
  (from, to) = (each(Status.all), each(Status.all))
  is_fair = from == to
    or (from, to) is ((:open, :withdrawn | :rejected | :on_trial)
      | (:on_trial, :confirmed | :reversed))
  case = stored_case(at_stage(to))
  expect (broken_by("judge", at_stage(from), state => state.cases.put("case", case)) == rule)
    == not is_fair
  expect (broken_by("judge", State {}, state => state.cases.put("case", case)) == rule)
    == (to is not :open)
}

test "a trial can't be swapped for another as it runs or ends" {
  var other = with_open_case()
  docket.approve(edit other, "case", 1, trial_from(16))
  if each(true, false) { docket.reverse(edit other, "case", ruling_on(45)) }
  expect broken_by(
    "judge",
    at_stage(:on_trial),
    state => state.cases.put("case", stored_case(other)),
    45,
  ) == "a case only moves forward, and a closed one stays closed"
}

test "only the applicant files, revises or withdraws" {
  (before, now, user) = (with_open_case(), on_day(0), each("ana", "ben", "judge", "clerk"))
  rule = if user == "ana" { "" } else { "only the applicant files, revises or withdraws" }
  asked = application("tondo", "new", [1, 2])
  expect broken_by(
    user,
    before,
    state => docket.file(edit state, "next", "ana", asked, Terms {}, now),
  ) == rule
  expect broken_by(
    user,
    before,
    state => docket.revise(edit state, "case", "ana", asked.proposal, now),
  ) == rule
  expect broken_by(user, before, state => docket.withdraw(edit state, "case", now)) == rule
}

test "nobody files a case on another association's route" {
  asked = application("tondo", "paco's", [1, 2])
  expect broken_by(
    "ana",
    with_open_case(),
    state => docket.file(edit state, "next", "ana", asked, Terms {}, on_day(0)),
  ) == "a case is about its applicant's own route"
}

test "a consent can't be carried over to another proposal" {
  rule = "a new proposal is the next revision, and the last one is kept"
  (before, longer) = (with_open_case(), application("tondo", "tondo's", [3, 4, 5]))
  expect broken_by("ana", before, state => file_over(edit state, longer)) == rule
  expect broken_by("ana", before, state => {
    edit_case(edit state, case => case.revise(longer.proposal, [], on_day(0)))
  }) == rule

  var revised = copy before
  docket.revise(edit revised, "case", "ana", longer.proposal, on_day(0))
  expect broken_by("ana", revised, state => file_over(edit state, longer)) == rule
}

test "a past revision stays as it was" {
  var before = with_open_case()
  before.past_revisions.put(("case", 1), stored_case(before).revision)
  expect broken_by("ana", before, state => state.past_revisions.remove(("case", 1)))
    == "a past revision stays as it was"
}

// Notices and renewals.

test "a notice is dated at the filing, revision or registration that served it" {
  var before = with_open_case()
  before.associations.put("cubao", Association { name: "Cubao" })
  (asked, day) = (application("tondo", "new", [3, 4]), each(4, 5, 6))
  rule = if day == 5 { "" } else { "a notice is dated when it's served, and then stands" }
  dated = on_day(day)
  expect broken_by(
    "ana",
    before,
    state => docket.file(edit state, "next", "ana", asked, Terms {}, dated),
    5,
  ) == rule
  expect broken_by(
    "ana",
    before,
    state => docket.revise(edit state, "case", "ana", asked.proposal, dated),
    5,
  ) == rule
  expect broken_by("clerk", before, state => {
    register.add_route(edit state, "cubao's", route("cubao", [3, 4]), dated)
  }, 5) == rule
}

test "a notice can't be moved or taken back" {
  rule = "a notice is dated when it's served, and then stands"
  (before, asked) = (with_open_case(), application("tondo", "tondo's", [3, 4]))
  expect broken_by("ana", before, state => file_over(edit state, asked, 5), 5) == rule
  unserved = Case.file(asked, Terms {}, [], on_day(0))
  expect broken_by("ana", before, state => state.cases.put("case", unserved)) == rule
}

test "only the panel renews a period, in an open case" {
  (before, rule) = (with_open_case(), "only the panel renews a period, in an open case")
  for user in ["judge", "ben", "clerk"] {
    expect broken_by(user, before, state => renew_on(edit state, 16, user), 16)
      == if user == "judge" { "" } else { rule }
  }

  expect broken_by("judge", before, state => {
    renew_on(edit state, 16)
    docket.reject(edit state, "case", 1, ruling_on(31))
  }, 16) == rule
}

test "a renewal says who made it and when, and can't be replaced or taken back" {
  (open, rule) = (with_open_case(), "a notice is dated when it's served, and then stands")
  expect broken_by("judge", open, state => renew_on(edit state, 15), 16) == rule
  expect broken_by("judge", open, state => renew_on(edit state, 16, "another judge"), 16) == rule

  var renewed = copy open
  renew_on(edit renewed, 15)
  expect broken_by("judge", renewed, state => state.cases.put("case", stored_case(open)), 16)
    == rule
  expect broken_by("judge", renewed, state => {
    state.cases.put("case", stored_case(open))
    renew_on(edit state, 16)
  }, 16) == rule
}

test "a renewed period admits an answer, and holds the panel back, for just its length" {
  var before = with_open_case()
  renew_on(edit before, 16)
  expect broken_by_answer(before, 30, consent_on(30)) == ""
  expect broken_by_answer(before, 31, consent_on(31))
    == "an association answers on an open case, while its period runs"
  for (day, rule) in [(30, "every affected association gets its full period"), (31, "")] {
    expect broken_by(
      "judge",
      before,
      state => docket.reject(edit state, "case", 1, ruling_on(31)),
      day,
    ) == rule
  }
}

// Answers.

test "an association answers for itself, on the latest revision" {
  rule = "an association answers for itself, on the latest revision"
  before = with_open_case()
  consent = Answer { stance: :consent, reason: none, member: "ben", at: Moment.epoch() }
  expect broken_by("ben", before, state => state.answers.put(("case", 1, "paco"), consent)) == ""
  expect broken_by("ana", before, state => state.answers.put(("case", 1, "paco"), consent)) == rule
  expect broken_by("ben", before, state => state.answers.put(("case", 2, "paco"), consent)) == rule
}

test "an answer needs a notice, an open case and a period that's still running" {
  rule = "an association answers on an open case, while its period runs"
  expect broken_by_answer(with_open_case(), 14, consent_on(14)) == ""
  expect broken_by_answer(with_open_case(), 15, consent_on(15)) == rule
  for status in Status.all {
    expect broken_by_answer(at_stage(status), 0) == if status is :open { "" } else { rule }
  }

  expect broken_by("ana", with_open_case(), state => {
    state.answers.put(("case", 1, "tondo"), consent_on(0, "ana"))
  }) == rule
}

test "an answer says who gave it and when, and can be changed but not removed" {
  rule = "an answer says who gave it and when, and is never removed"
  var before = with_open_case()
  before.answers.put(("case", 1, "paco"), consent_on(0))
  expect broken_by_answer(before, 2, consent_on(2)) == ""
  expect broken_by_answer(before, 2, consent_on(1)) == rule
  expect broken_by_answer(before, 2, consent_on(2, "ana")) == rule
  expect broken_by("ben", before, state => state.answers.remove(("case", 1, "paco"))) == rule
}

// Complaints.

fn complaint_on(day: Int, member: Str = "ben", association: Str = "paco") -> Complaint {
  Complaint { association, member, at: on_day(day), reason: "Blocked" }
}

// Returns the rule that `user` breaks by saving this as the case's first complaint.
fn broken_by_complaint(user: Str, before: State, day: Int, complaint: Complaint) -> Text {
  broken_by(user, before, state => {
    state.complaints.put(("case", 1), complaint)
    state.speakers.put(("case", user), ())
  }, day)
}

test "a complaint says who made it and when, and is never changed or removed" {
  (tried, rule) = (at_stage(:on_trial), "a complaint says who made it and when, and then stands")
  expect broken_by_complaint("ben", tried, 20, complaint_on(20)) == ""
  expect broken_by_complaint("ben", tried, 21, complaint_on(20)) == rule
  expect broken_by_complaint("ben", tried, 20, complaint_on(20, "carlo")) == rule
  expect broken_by_complaint("ben", with_complaint(), 41, complaint_on(41)) == rule
  expect broken_by("ben", with_complaint(), state => state.complaints.remove(("case", 1))) == rule
  expect broken_by("ben", tried, state => state.complaints.put(("case", 1), complaint_on(20)), 20)
    == "the record says who complained"
}

test "an association complains for itself, where it has standing" {
  rule = "an association complains for itself, where it has standing"
  var before = at_stage(:on_trial)
  before.seats.put("carlo", :representative("cubao"))
  before.routes.put("cubao's", route("cubao", [4, 3]))
  for (user, association) in [("carlo", "paco"), ("carlo", "cubao"), ("ana", "tondo")] {
    expect broken_by_complaint(user, before, 20, complaint_on(20, user, association)) == rule
  }

  before.routes.put("cubao's", route("cubao", [3, 4]))
  expect broken_by_complaint("carlo", before, 20, complaint_on(20, "carlo", "cubao")) == ""
}

test "a complaint comes while its trial's time runs" {
  (status, day) = (each(Status.all), each(44, 45))
  expect broken_by_complaint("ben", at_stage(status), day, complaint_on(day))
    == if status is :on_trial and day == 44 {
      ""
    } else {
      "a complaint comes while its trial's time runs"
    }
}

// Replies.

fn reply_on(day: Int, member: Str = "ana") -> Reply {
  Reply { member, at: on_day(day), reason: "Once" }
}

// Returns the rule that `user` breaks by saving this as the reply to the first complaint.
fn broken_by_reply(user: Str, before: State, day: Int, reply: Reply) -> Text {
  broken_by(user, before, state => {
    state.replies.put(("case", 1), reply)
    state.speakers.put(("case", user), ())
  }, day)
}

test "a reply says who gave it and when, and is never changed or removed" {
  rule = "a reply says who gave it and when, and then stands"
  var before = with_complaint()
  expect broken_by_reply("ana", before, 42, reply_on(41)) == rule
  expect broken_by_reply("ana", before, 41, reply_on(41, "carlo")) == rule
  expect broken_by("ana", before, state => state.replies.put(("case", 1), reply_on(41)), 41)
    == "the record says who replied"

  docket.reply(edit before, ("case", 1), reply_on(41))
  expect broken_by_reply("ana", before, 42, reply_on(42)) == rule
  expect broken_by("ana", before, state => state.replies.remove(("case", 1))) == rule
}

test "only the applicant replies, to a pending complaint, within the period" {
  rule = "a reply is to a pending complaint, within the period"
  var before = with_complaint()
  expect broken_by_reply("ana", before, 54, reply_on(54)) == ""
  expect broken_by_reply("ben", before, 54, reply_on(54, "ben")) == "only the applicant replies"
  expect broken_by_reply("ana", before, 55, reply_on(55)) == rule
  expect broken_by_reply("ana", at_stage(:on_trial), 41, reply_on(41)) == rule

  if each(true, false) {
    docket.reverse(edit before, "case", ruling_on(41))
  } else {
    docket.make_finding(edit before, ("case", 1), false, ruling_on(55))
  }

  expect broken_by_reply("ana", before, 41, reply_on(41)) == rule
}

// Findings.

fn finding_on(day: Int, upheld: Bool = true) -> Finding {
  Finding { upheld, ruling: ruling_on(day), amendments_before: 0 }
}

// Returns the rule that the judge breaks by saving this as the finding on the first complaint.
fn broken_by_finding(before: State, day: Int, finding: Finding) -> Text {
  broken_by("judge", before, state => state.findings.put(("case", 1), finding), day)
}

test "a finding says who made it and when in the trial, and is never changed or removed" {
  rule = "a finding says who made it and when in the trial, and then stands"
  var before = with_complaint(), forged = finding_on(55)
  forged.ruling.panelist = "another judge"
  expect broken_by_finding(before, 55, forged) == rule
  expect broken_by_finding(before, 56, finding_on(55)) == rule
  amend_on(edit before, 41)
  expect broken_by_finding(before, 55, finding_on(55)) == rule

  docket.make_finding(edit before, ("case", 1), true, ruling_on(55))
  expect broken_by_finding(before, 55, Finding { ..finding_on(55, false), amendments_before: 1 })
    == rule
  expect broken_by("judge", before, state => state.findings.remove(("case", 1))) == rule
}

test "a finding is by a panelist who hasn't spoken in the case" {
  var before = with_complaint()
  if each(true, false) {
    before.seats.remove("judge")
  } else {
    before.speakers.put(("case", "judge"), ())
  }

  expect broken_by_finding(before, 55, finding_on(55))
    == "a finding is by a panelist who hasn't spoken in the case"
}

test "a finding waits for the reply, or its whole period" {
  rule = "a finding waits for the reply, or its whole period"
  var before = with_complaint()
  expect broken_by_finding(before, 54, finding_on(54)) == rule
  expect broken_by_finding(before, 55, finding_on(55)) == ""
  expect broken_by_finding(at_stage(:on_trial), 55, finding_on(55)) == rule
  docket.reply(edit before, ("case", 1), reply_on(40))
  expect broken_by_finding(before, 40, finding_on(40)) == ""
}

// Confirmations.

test "a trial runs its course before it's confirmed" {
  for (day, rule) in [(44, "a trial runs its course before it's confirmed"), (45, "")] {
    expect broken_by(
      "judge",
      at_stage(:on_trial),
      state => docket.confirm(edit state, "case", ruling_on(45)),
      day,
    ) == rule
  }
}

test "an amended trial runs to the latest of its ends" {
  (amended_on, ends_on) = each((20, 45), (40, 50), (60, 70))
  var before = at_stage(:on_trial)
  amend_on(edit before, amended_on)
  amend_on(edit before, 16)  // The clock has been set back.
  for (day, rule) in [
    (ends_on - 1, "a trial runs its course before it's confirmed"),
    (ends_on, ""),
  ] {
    expect broken_by(
      "judge",
      before,
      state => docket.confirm(edit state, "case", ruling_on(ends_on)),
      day,
    ) == rule
  }

  expect docket.confirm(edit before, "case", ruling_on(ends_on - 1)) fails error.Error {
    status: 409,
    ..,
  }
}

test "a confirmation waits for each finding, and an amendment if it upholds" {
  (upheld, amended_after) = (each<Bool?>(none, true, false), each(true, false))
  var before = with_complaint()
  amend_on(edit before, 55)
  if upheld is some(outcome) {
    docket.make_finding(edit before, ("case", 1), outcome, ruling_on(55))
  }

  if amended_after { amend_on(edit before, 55) }

  broken = broken_by("judge", before, state => {
    edit_case(edit state, case => case.confirm(ruling_on(65)))
    _ = state.routes.update("tondo's", tried => { tried.tenure = :settled })
  }, 65)

  is_fair = upheld == false or (upheld == true and amended_after)
  expect broken
    == if is_fair {
      ""
    } else {
      "a confirmation waits for each finding, and an amendment if it upholds"
    }
}

// Who has spoken in a case.

test "whoever files or revises goes on the record, and stays there" {
  (before, member) = (with_open_case(), each("ana", "ben"))
  rule = if member == "ana" { "" } else { "the record says who filed or revised" }
  (asked, now) = (application("tondo", "new", [1, 2]), on_day(0))
  expect broken_by(
    "ana",
    before,
    state => docket.file(edit state, "next", member, asked, Terms {}, now),
  ) == rule
  expect broken_by(
    "ana",
    before,
    state => docket.revise(edit state, "case", member, asked.proposal, now),
  ) == rule

  var revised = copy before
  docket.revise(edit revised, "case", member, asked.proposal, now)
  expect broken_by("clerk", revised, state => state.speakers.remove(("case", member)))
    == "a speaker stays on the record"
}

test "a member whose answer is replaced stays on the record" {
  var before = with_open_case()
  before.answers.put(("case", 1, "paco"), consent_on(0, "carlo"))
  expect broken_by_answer(before, 0) == "the record says whose answer was replaced"
  expect broken_by(
    "ben",
    before,
    state => docket.answer(edit state, ("case", 1, "paco"), consent_on(0)),
  ) == ""
}

test "nobody rules or renews in a case in which they spoke" {
  (outcome, spoke_in) =
    (each(Status.open, :rejected, :on_trial, :confirmed, :reversed), each("case", "other"))
  var before = at_stage(if outcome is :confirmed | :reversed { :on_trial } else { :open })
  if each(true, false) {
    before.speakers.put((spoke_in, "judge"), ())
  } else {
    before.answers.put((spoke_in, 1, "paco"), consent_on(0, "judge"))
  }

  broken = broken_by("judge", before, state => {
    match outcome {
      :rejected => docket.reject(edit state, "case", 1, ruling_on(45))
      :on_trial => docket.approve(edit state, "case", 1, trial_from(45))
      :confirmed => docket.confirm(edit state, "case", ruling_on(45))
      :reversed => docket.reverse(edit state, "case", ruling_on(45))
      else => renew_on(edit state, 45)
    }
  }, 45)

  expect broken
    == if spoke_in == "case" { "nobody rules or renews in a case in which they spoke" } else { "" }
}

// Rulings and amendments.

test "only the panel rules, and only after every period" {
  before = with_open_case()
  for (user, day, rule) in [
    ("judge", 15, ""),
    ("ben", 15, "only the panel rules"),
    ("judge", 14, "every affected association gets its full period"),
  ] {
    expect broken_by(
      user,
      before,
      state => docket.reject(edit state, "case", 1, ruling_on(15)),
      day,
    ) == rule
  }
}

test "a period is waited out even if the overlap behind its notice has gone" {
  var before = with_open_case()
  before.routes.remove("paco's")
  expect broken_by(
    "judge",
    before,
    state => docket.reject(edit state, "case", 1, ruling_on(15)),
    14,
  ) == "every affected association gets its full period"
}

test "nobody rules while an affected association has no notice" {
  var before = with_open_case()
  before.routes.put("cubao's", route("cubao", [3, 4]))
  expect broken_by("judge", before, state => {
    edit_case(edit state, case => case.reject(1, ruling_on(15), []))
  }, 15) == "every affected association gets its full period"
}

test "a ruling says who made it and when, so a trial can't be backdated" {
  (open, rule) = (with_open_case(), "a ruling says who made it and when")
  expect broken_by(
    "judge",
    open,
    state => docket.approve(edit state, "case", 1, trial_from(15)),
    16,
  ) == rule

  forged = Ruling { ..ruling_on(15), panelist: "another judge" }
  expect broken_by("judge", open, state => docket.reject(edit state, "case", 1, forged), 15) == rule
}

test "an amendment is a ruling" {
  var before = at_stage(:on_trial)
  for (user, day, rule) in [
    ("judge", 20, ""),
    ("ana", 20, "only the panel rules"),
    ("judge", 21, "a ruling says who made it and when"),
  ] {
    expect broken_by(user, before, state => amend_on(edit state, 20), day) == rule
  }

  before.speakers.put(("case", "judge"), ())
  expect broken_by("judge", before, state => amend_on(edit state, 20), 20)
    == "nobody rules or renews in a case in which they spoke"
}

test "amendments come one at a time after the approval, and can't be replaced or taken back" {
  (tried, rule) = (at_stage(:on_trial), "a case only moves forward, and a closed one stays closed")
  var amended = copy tried
  amend_on(edit amended, 40)
  expect broken_by("judge", with_open_case(), state => state = copy amended, 40) == rule
  expect broken_by("judge", amended, state => state = copy tried, 40) == rule
  for count in 1..=2 {
    expect broken_by("judge", amended, state => {
      state = copy tried
      for _ in 0..count { amend_on(edit state, 41) }
    }, 41) == rule
  }
}

// Registering and striking off a route.

const held_rule = "a route isn't struck off if its case is under way or confirmed"

test "a route is registered by the clerk, or changed by a ruling" {
  rule = "the clerk registers or strikes off a route, or a ruling changes it"
  (before, longer) = (with_open_case(), route("tondo", [1, 2, 3]))
  expect broken_by("clerk", before, state => state.routes.put("new", longer)) == ""
  expect broken_by("judge", before, state => state.routes.put("new", longer)) == rule
  untried = Route { ..longer, tenure: :on_trial(none) }
  expect broken_by("clerk", before, state => state.routes.put("new", untried)) == rule
  for user in ["clerk", "judge", "ana"] {
    expect broken_by(user, before, state => state.routes.remove("tondo's"))
      == if user == "clerk" { held_rule } else { rule }
    expect broken_by(user, before, state => state.routes.put("tondo's", longer)) == rule
  }
}

test "only the clerk strikes off a route, and even they can't edit it" {
  rule = "the clerk registers or strikes off a route, or a ruling changes it"
  var before = with_open_case()
  before.routes.put("copy", route("tondo", [1, 2]))
  for user in ["clerk", "judge", "ana"] {
    expect broken_by(user, before, state => state.routes.remove("copy"))
      == if user == "clerk" { "" } else { rule }
    expect broken_by(user, before, state => state.routes.put("copy", route("tondo", [1, 2, 3])))
      == rule
  }
}

test "a route isn't struck off if its case is under way or confirmed" {
  status = each(Status.all)
  var before = at_stage(status)
  before.routes.put("spare", route("tondo", [1, 2, 3, 4]))  // so that no stop is left unserved
  expect broken_by("clerk", before, state => state.routes.remove("tondo's"))
    == if status is :withdrawn | :rejected | :reversed { "" } else { held_rule }
}

test "a route isn't struck off in the change that files or withdraws its case" {
  var before = with_open_case()
  before.seats.put("clerk", :representative("tondo"))
  before.routes.put("copy", route("tondo", [1, 2]))
  expect broken_by("clerk", before, state => {
    docket.withdraw(edit state, "case", on_day(0))
    state.routes.remove("tondo's")
  }) == held_rule

  asked = application("tondo", "copy", [1, 2])
  expect broken_by("clerk", before, state => {
    docket.file(edit state, "next", "clerk", asked, Terms {}, on_day(0))
    state.routes.remove("copy")
  }) == held_rule
}

// The stops that a change leaves unserved.

// Approves the case as a handler might that forgot about the stops.
fn approve_unchecked(edit state: State, named: NamedStops) {
  edit_case(edit state, case => { _ = case.approve(1, trial_from(15, named), []) })
  former = state.routes.get("tondo's")?.service
  state.routes.put("tondo's", Route { ..route("tondo", [3, 4]), tenure: :on_trial(former) })
}

test "a stop loses its service only if the panel names it" {
  before = with_open_case()
  expect broken_by("judge", before, state => approve_unchecked(edit state, [1, 2]), 15) == ""
  expect broken_by("judge", before, state => approve_unchecked(edit state, [1]), 15)
    == "a stop loses its service only if the panel names it"
}

test "a stop loses its last pick-up only if the panel names it" {
  var before = with_open_case()
  before.routes.put("cubao's", route("cubao", [0, 1]))  // It only arrives at stop 1.
  expect broken_by("judge", before, state => approve_unchecked(edit state, [1, 2]), 15) == ""
  expect broken_by("judge", before, state => approve_unchecked(edit state, [2]), 15)
    == "a stop loses its service only if the panel names it"

  before.routes.put("cubao's", route("cubao", [0, 1, 0]))
  expect broken_by("judge", before, state => approve_unchecked(edit state, [2]), 15) == ""
}

test "a stop loses its last ride to or from another only if the panel names it" {
  var before = with_open_case()
  before.routes.put("tondo's", route("tondo", [1, 2, 1]))

  // Each of these calls and picks up at stop 1. Junctions 8 and 9 have no stop.
  (other, is_fair) = each<(Junctions, Bool)>(
    ([0, 1, 9], false),
    ([9, 1, 0], false),
    ([9, 1, 9], false),
    ([1, 8, 1, 9], false),
    ([0, 1, 0, 9], true),
    ([9, 0, 1, 9], true),
  )

  before.routes.put("cubao's", route("cubao", other))
  expect broken_by("judge", before, state => approve_unchecked(edit state, [1, 2]), 15) == ""
  expect broken_by("judge", before, state => approve_unchecked(edit state, [2]), 15)
    == if is_fair { "" } else { "a stop loses its service only if the panel names it" }
}

test "the clerk can't strike off a stop's last route, or the last that picks up there" {
  var before = with_open_case()
  (other, is_fair) = each<(Junctions, Bool)>(([2, 3], false), ([4, 3], false), ([3, 4], true))
  before.routes.put("cubao's", route("cubao", other))
  expect broken_by("clerk", before, state => state.routes.remove("paco's"))
    == if is_fair { "" } else { "a stop loses its service only if the panel names it" }
}

// What a ruling does to its route.

type Slip =
  | no_slip
  | other_path
  | more_vehicles
  | other_name
  | other_association
  | other_tenure
  | removed

fn make_slip(edit state: State, slip: Slip) {
  var saved = state.routes.get("tondo's") else panic("it's on the register")
  match slip {
    :no_slip => {}
    :other_path => saved.service = service([1, 2, 3, 4])
    :more_vehicles => saved.service.vehicles += 1
    :other_name => saved.name = "Another"
    :other_association => saved.association = "paco"
    :other_tenure => saved.tenure = :on_trial(service([2, 1]))
    :removed => return state.routes.remove("tondo's")
  }

  state.routes.put("tondo's", saved)
}

test "each kind of ruling does to its route just what it says" {
  (outcome, slip) = (each(Status.rejected, :on_trial, :confirmed, :reversed), each(Slip.all))
  var before = at_stage(if outcome is :rejected | :on_trial { :open } else { :on_trial })
  before.routes.put("spare", route("tondo", [1, 2, 1]))  // so that no slip leaves a stop unserved
  broken = broken_by("judge", before, state => {
    match outcome {
      :rejected => docket.reject(edit state, "case", 1, ruling_on(45))
      :on_trial => docket.approve(edit state, "case", 1, trial_from(45, []))
      :confirmed => docket.confirm(edit state, "case", ruling_on(45))
      else => docket.reverse(edit state, "case", ruling_on(45))
    }

    make_slip(edit state, slip)
  }, 45)

  expect broken
    == if slip is :no_slip { "" } else { "a ruling does to its route just what it says" }
}

test "an amendment changes its route's vehicles, and nothing else" {
  (slip, rule) = (each(Slip.all), "a ruling does to its route just what it says")
  var before = at_stage(:on_trial)
  before.routes.put("spare", route("tondo", [1, 2, 1]))  // so that no slip leaves a stop unserved
  expect broken_by("judge", before, state => {
    amend_on(edit state, 20)
    make_slip(edit state, slip)
  }, 20) == if slip is :no_slip { "" } else { rule }
}

test "a ruling isn't saved without its effect on the route" {
  rule = "a ruling does to its route just what it says"
  for (from, to, day) in [
    (Status.open, Status.on_trial, 15),
    (:on_trial, :confirmed, 45),
    (:on_trial, :reversed, 45),
  ] {
    ruled = stored_case(at_stage(to))
    expect broken_by("judge", at_stage(from), state => state.cases.put("case", ruled), day) == rule
  }
}

test "reversing a new route takes it off the register" {
  var before = with_open_case()
  docket.file(edit before, "new", "ben", application("paco", "new", [3, 4]), Terms {}, on_day(0))
  docket.approve(edit before, "new", 1, trial_from(15, []))
  expect broken_by("judge", before, state => docket.reverse(edit state, "new", ruling_on(15)), 15)
    == ""
  expect broken_by("judge", before, state => {
    docket.reverse(edit state, "new", ruling_on(15))
    state.routes.put("new", route("paco", [3, 4]))
  }, 15) == "a ruling does to its route just what it says"
}

// Quotas.

fn file_new_route(edit state: State, applicant: Str, id: Str) {
  member = if applicant == "tondo" { "ana" } else { "ben" }
  docket.file(edit state, id, member, application(applicant, id, [1, 2]), Terms {}, on_day(0))
}

// Adds closed cases to an association's record, with `revised` past revisions between them.
fn add_history(
  edit state: State,
  edit rng: random.Rng,
  applicant: Str,
  cases: Size,
  revised: Size,
) {
  var left = revised
  for i in 0..cases {
    id = "{applicant} {i}"
    file_new_route(edit state, applicant, id)
    count = min(left, rng.below(20))
    for _ in 0..count {
      docket.revise(edit state, id, "ana", proposal([1, 2]), on_day(0))
    }

    left -= count
    if rng.below(2) == 0 {
      docket.withdraw(edit state, id, on_day(0))
    } else {
      docket.reject(edit state, id, count + 1, ruling_on(0))
    }
  }
}

fn add_routes(edit state: State, count: Int, associations: Int) {
  for i in 0..count { state.routes.put("{i}", route("{i % associations}", [1, 2])) }
}

test "the network has at most 200,000 roads and 20,000 stops" {
  var full = State {}
  add_stops(edit full, 20_000)
  for to in 1..200_000 { full.roads.put(Road { from: 0, to }, 5) }
  last = Road { from: 1, to: 0 }
  expect broken_by("clerk", full, state => state.roads.put(last, 5)) == ""
  full.roads.put(last, 5)
  expect broken_by("clerk", full, state => state.roads.put(Road { from: 2, to: 0 }, 5))
    == "The network holds at most 200,000 roads and 20,000 stops."
}

test "the register has at most 2,000 routes, and 30 for one association" {
  full = "The register holds at most 2,000 routes, and 30 for one association."
  for (count, associations, refusal) in [
    (30, 1, ""),
    (31, 1, full),
    (2_000, 100, ""),
    (2_001, 100, full),
  ] {
    expect broken_by("clerk", State {}, state => add_routes(edit state, count, associations))
      == refusal
  }
}

test "at most 200 cases are open at once" {
  var state = with_open_case()
  for i in 1..199 { file_new_route(edit state, "association {i}", "{i}") }
  expect broken_by("ben", state, next => file_new_route(edit next, "paco", "last")) == ""
  file_new_route(edit state, "paco", "last")
  expect broken_by("ben", state, next => file_new_route(edit next, "paco", "one more"))
    == "At most 200 cases can be open at once."
}

test "an association has at most 1,000 cases, and can still finish the last" {
  var state = with_open_case()
  for i in 1..999 {
    file_new_route(edit state, "tondo", "{i}")
    docket.withdraw(edit state, "{i}", on_day(0))
  }

  expect broken_by("ana", state, next => file_new_route(edit next, "tondo", "last")) == ""
  file_new_route(edit state, "tondo", "last")
  expect broken_by("ana", state, next => file_new_route(edit next, "tondo", "one more"))
    == "An association can have 10 open cases, and 1,000 in all."
  expect broken_by("ben", state, next => file_new_route(edit next, "paco", "one more")) == ""
  expect broken_by("judge", state, next => docket.approve(edit next, "last", 1, trial_from(0, [])))
    == ""
}

// Every proposal is kept in memory for good, as a case or as a past revision.
test "in any order of steps, an association has room for just 1,000 cases and 1,000 revisions" (
  seed: u64,
) {
  var rng = random.new(seed), state = State {}
  state.seats.put("ana", :representative("tondo"))
  add_history(edit state, edit rng, "paco", 3, 20)
  (others_cases, others_revisions) = (state.cases.size(), state.past_revisions.size())
  add_history(edit state, edit rng, "tondo", 990 + rng.below(10), 985 + rng.below(16))

  var open = List<Text>()
  for step in 0..40 {
    var next = copy state
    if open.is_empty() or rng.below(4) == 0 {
      file_new_route(edit next, "tondo", "{step}")
    } else if rng.below(4) == 0 {
      docket.withdraw(edit next, open[0], on_day(0))
    } else {
      id = open[rng.below(open.size)]

      // That's all that a case may have.
      if state.past_revisions.count_under(id) == 19 { continue }
      docket.revise(edit next, id, "ana", proposal([1, 2]), on_day(0))
    }

    has_room = next.cases.size() - others_cases <= 1_000
      and next.past_revisions.size() - others_revisions <= 1_000
      and next.open_cases().size <= 10
    expect (broken_by("ana", state, after => after = copy next) == "") == has_room
    if has_room { state = next }
    open = state.open_cases().map(((id, _)) => id)
  }
}
