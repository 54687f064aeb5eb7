// These tests break each rule on purpose. The handlers never do, so nothing else
// would notice if a rule were weakened or removed.
import ./docket
import ./hearing { Answer, Conditions, NamedStops, Trial }
import ./samples { application, on_day, route }
import ./state { Association }
import ./streets { Road, Stop }
import ./terms { Terms }

// Returns the rule that `user` breaks by making this edit, or "" if it's allowed.
fn broken_by(user: Str, before: State, make_edit: fn(edit State), day: Int = 0) -> Text {
  role = if user == "clerk" { clerk_role } else { 0 }
  var after = copy before, tx = saved_state.fake_tx(user, on_day(day), role)
  make_edit(edit after)
  saved_state.run_rules(before, after, edit tx)
  if tx.broken_rule is some(rule) { "{rule.text()}" } else { "" }
}

fn add_associations(edit state: State, count: Int) {
  for i in 0..count {
    state.associations.put("{i}", Association { name: "Association {i}" })
  }
}

test "only the clerk registers associations, up to the quota" {
  expect broken_by("clerk", State {}, state => add_associations(edit state, 1_000)) == ""
  expect broken_by("clerk", State {}, state => add_associations(edit state, 1_001))
    == "The register holds at most 1,000 associations."
  expect broken_by("ana", State {}, state => add_associations(edit state, 1))
    == "only the clerk keeps the register"
}

test "a member may leave their seat, but not take one" {
  var before = State {}
  before.seats.put("ana", :representative("tondo"))
  rule = "only the clerk seats a member"
  expect broken_by("ana", before, state => state.seats.remove("ana")) == ""
  expect broken_by("ana", before, state => state.seats.put("ana", :panel)) == rule
  expect broken_by("ben", before, state => state.seats.remove("ana")) == rule
}

fn add_stops(edit state: State, count: Int) {
  for i in 0..count {
    state.stops.put(i, Stop { name: "Stop", neighborhood: "Tondo", capacity: 1 })
  }
}

test "only the clerk enters the network, up to the quota, and nobody removes a stop" {
  rule = "only the clerk keeps the register"
  expect broken_by("ana", State {}, state => add_stops(edit state, 1)) == rule
  expect broken_by("ana", State {}, state => state.roads.put(Road { from: 1, to: 2 }, 5)) == rule
  expect broken_by("clerk", State {}, state => add_stops(edit state, 20_001))
    == "The network holds at most 200,000 roads and 20,000 stops."

  var before = State {}
  add_stops(edit before, 1)
  expect broken_by("clerk", before, state => state.stops.remove(0)) == "a stop is never removed"
}

// Tondo asks to move its route from 1-2 to Paco's 3-4. Ana speaks for Tondo, and Ben for Paco.
fn with_open_case() -> State {
  var state = State {}
  add_stops(edit state, 5)
  state.seats.put("ana", :representative("tondo"))
  state.seats.put("ben", :representative("paco"))
  state.seats.put("judge", :panel)
  state.routes.put("tondo's", route("tondo", [1, 2]))
  state.routes.put("paco's", route("paco", [3, 4]))
  asked = application("tondo", "tondo's", [3, 4])
  state.cases.put("case", Case.file(asked, Terms {}, state.routes.all().values(), Moment.epoch()))
  state
}

test "an association answers for itself, on the latest revision" {
  rule = "an association answers for itself, on the latest revision"
  before = with_open_case()
  consent = Answer { stance: :consent, reason: none, member: "ben", at: Moment.epoch() }
  expect broken_by("ben", before, state => state.answers.put(("case", 1, "paco"), consent)) == ""
  expect broken_by("ana", before, state => state.answers.put(("case", 1, "paco"), consent)) == rule
  expect broken_by("ben", before, state => state.answers.put(("case", 2, "paco"), consent)) == rule
}

test "a past revision stays as it was" {
  var before = with_open_case()
  before.past_revisions.put(("case", 1), (before.cases.get("case") else panic("filed")).revision)
  expect broken_by("ana", before, state => state.past_revisions.remove(("case", 1)))
    == "a past revision stays as it was"
}

fn ruling_on(day: Int, unserved_stops: NamedStops = []) -> Ruling {
  Ruling { panelist: "judge", at: on_day(day), reason: "Heard", unserved_stops }
}

test "only the panel rules, and only after every period" {
  before = with_open_case()
  for (user, day, rule) in [
    ("judge", 15, ""),
    ("ben", 15, "only the panel rules"),
    ("judge", 14, "every affected association gets its full period"),
  ] {
    expect broken_by(
      user,
      before,
      state => docket.reject(edit state, "case", 1, ruling_on(15)),
      day,
    ) == rule
  }
}

test "a route is registered by the clerk, or changed by a ruling" {
  rule = "a route is registered by the clerk, or changed by a ruling"
  (before, longer) = (with_open_case(), route("tondo", [1, 2, 3]))
  expect broken_by("clerk", before, state => state.routes.put("new", longer)) == ""
  expect broken_by("judge", before, state => state.routes.put("new", longer)) == rule
  for user in ["clerk", "judge", "ana"] {
    expect broken_by(user, before, state => state.routes.put("tondo's", longer)) == rule
  }
}

// Approves the case as a handler might that forgot about the stops.
fn approve_unchecked(edit state: State, named: NamedStops) {
  var case = state.cases.get("case") else panic("it was filed")
  conditions = Conditions { vehicles: 10, trial_days: 30 }
  _ = case.approve(1, Trial { approval: ruling_on(15, named), conditions }, [])
  state.cases.put("case", case)
  state.routes.put("tondo's", route("tondo", [3, 4]))
}

test "a stop loses its service only if the panel names it" {
  before = with_open_case()
  expect broken_by("judge", before, state => approve_unchecked(edit state, [1, 2]), 15) == ""
  expect broken_by("judge", before, state => approve_unchecked(edit state, [1]), 15)
    == "a stop loses its service only if the panel names it"
}
