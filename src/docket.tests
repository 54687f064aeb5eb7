// Random histories of a small federation, each played on the real State and on a plain model that's
// written from the rules and calls none of the code.
import random
import ./complaints { Status }
import ./hearing { Conditions }
import ./paths { Junctions }
import ./samples { application, on_day, proposal, route, stops }
import ./state { Association }
import ./streets { Junction }
import ./terms { Days }

const parties: List<Text> = ["tondo", "paco", "cubao"]
const stop_junctions: List<Junction> = [0, 1, 2, 3, 4, 5]  // Junction 6 has no stop.
const test_terms = Terms { threshold: 50, response_days: 2 }
const trial_days = 3

// A route that isn't running has an empty `path`, as a route that isn't on trial has no `former`.
data PlainRoute {
  party: Text,
  path: List<Junction> = [],
  former: List<Junction> = [],
  is_confirmed: Bool = false,
}

type PlainStage = open | trial(ends: Int) | closed

// `wants_amendment` is true from the finding that upholds it until the next amendment.
data PlainComplaint {
  party: Text,
  day: Int,
  status: Status = :pending,
  has_reply: Bool = false,
  wants_amendment: Bool = false,
}

// `notice_days` has the day of each party's notice, and then those of its renewals.
data PlainCase {
  route: Int,
  path: Junctions,
  stage: PlainStage,
  notice_days: Map<Text, List<Int>>,
  amendments: Int = 0,
  complaints: List<PlainComplaint> = [],
}

// A route's or a case's id is its position.
type Model { day: Int = 0, routes: List<PlainRoute> = [], cases: List<PlainCase> = [] }

// Every road in the samples is as long as any other, so the model just counts them.
fn hops(path: [Junction]) -> Set<(Int, Int)> {
  var found = Set<(Int, Int)>()
  for i in 1..path.size { found.add((path[i - 1], path[i])) }
  found
}

fn Model.is_affected(self, party: Str, case: PlainCase) -> Bool {
  proposed = hops(case.path)
  var shared = Set<(Int, Int)>()
  for line in @routes.filter(line => line.party == party) {
    for held in [hops(line.path), hops(line.former)] {
      common = held.intersection(proposed)
      if common.size > 0 and 2 * common.size >= held.size { return true }
      shared.add_all(common)
    }
  }

  2 * shared.size >= proposed.size
}

fn Model.give_notices(edit self) {
  for i in 0..@cases.size {
    case = copy @cases[i]
    for party in parties {
      if case.stage is :open and party != @routes[case.route].party and @is_affected(party, case) {
        _ = @cases[i].notice_days.get_or_insert(party, [@day])
      }
    }
  }
}

fn Model.has_case(self, line: Int) -> Bool {
  @cases.any(case => case.route == line and case.stage is not :closed)
}

fn Model.is_ready(self, case: PlainCase) -> Bool {
  case.stage is :open and case.notice_days.all((_, days) => @day >= days[days.size - 1] + 2)
}

fn Model.has_standing(self, party: Str, case: PlainCase) -> Bool {
  party != @routes[case.route].party and (case.notice_days.has(party) or @is_affected(party, case))
}

fn Model.served_stops(self) -> List<Junction> {
  stop_junctions.filter(at => @routes.any(line => line.path.has(at)))
}

// The stops that some route goes on from.
fn Model.boarding_stops(self) -> List<Junction> {
  stop_junctions.filter(at => @routes.any(line => hops(line.path).any(hop => hop.0 == at)))
}

// Every trip between two stops that's possible, with any number of transfers.
fn Model.trips(self) -> List<(Junction, Junction)> {
  var trips = Set<(Junction, Junction)>()
  for line in @routes {
    calls = if line.path.first() == line.path.last() { line.path + line.path } else { line.path }
    for i, from in calls {
      for to in calls[i + 1..] { trips.add((from, to)) }
    }
  }

  for via in stop_junctions {
    for from in stop_junctions.filter(from => trips.has((from, via))) {
      for to in stop_junctions.filter(to => trips.has((via, to))) { trips.add((from, to)) }
    }
  }

  trips.keys().filter(((from, to)) => {
    from != to and stop_junctions.has(from) and stop_junctions.has(to)
  })
}

// The stops that are left unserved on the way to `next`.
fn Model.unserved_by(self, next: Model) -> List<Junction> {
  (before, after) = (@trips(), next.trips())
  stop_junctions.filter(at => {
    (@served_stops().has(at) and not next.served_stops().has(at))
      or (@boarding_stops().has(at) and not next.boarding_stops().has(at))
      or (before.any(trip => trip.0 == at) and not after.any(trip => trip.0 == at))
      or (before.any(trip => trip.1 == at) and not after.any(trip => trip.1 == at))
  })
}

type Step =
  | register(party: Text, path: Junctions)
  | strike_off(route: Int)
  | file(route: Int, party: Text, path: Junctions)
  | revise(case: Int, path: Junctions)
  | withdraw(case: Int)
  | renew(case: Int, party: Text)
  | reject(case: Int)
  | approve(case: Int)
  | complain(case: Int, party: Text)
  | reply(case: Int, complaint: Int)
  | find(case: Int, complaint: Int, upheld: Bool)
  | amend(case: Int, days: Days)
  | confirm(case: Int)
  | reverse(case: Int)

// Returns the model after a step, or none if the step isn't allowed.
fn Model.after(self, step: Step) -> Model? {
  var next = copy self
  match step {
    :register(party, path) => next.routes.push(PlainRoute { party, path })
    :strike_off(line) => {
      if @routes[line].path.is_empty() or @routes[line].is_confirmed or @has_case(line) {
        return none
      }

      next.routes[line].path = []
      if not @unserved_by(next).is_empty() { return none }
    }
    :file(line, party, path) => {
      if @has_case(line) { return none }
      if line == @routes.size { next.routes.push(PlainRoute { party }) }
      next.cases.push(PlainCase { route: line, path, stage: :open, notice_days: Map() })
    }
    :revise(i, path) => {
      if @cases[i].stage is not :open { return none }
      next.cases[i] = PlainCase { ..@cases[i], path, notice_days: Map() }
    }
    :withdraw(i) => if @cases[i].stage is :open {
      next.cases[i].stage = :closed
    } else {
      return none
    }
    :renew(i, party) => {
      edit days = next.cases[i].notice_days.get(party) else return none
      if @cases[i].stage is not :open or days.size == 4 { return none }
      days.push(@day)
    }
    :reject(i) => if @is_ready(@cases[i]) { next.cases[i].stage = :closed } else { return none }
    :approve(i) => {
      if not @is_ready(@cases[i]) { return none }
      next.cases[i].stage = :trial(@day + trial_days)
      edit line = next.routes[@cases[i].route]
      line.former = replace(edit line.path, @cases[i].path)
    }
    :complain(i, party) => {
      :trial(ends) = @cases[i].stage else return none
      pending = @cases[i].complaints.count(made => made.party == party and made.status is :pending)
      if not @has_standing(party, @cases[i]) or @day >= ends or pending == 3 { return none }
      next.cases[i].complaints.push(PlainComplaint { party, day: @day })
    }
    :reply(i, n) => {
      edit made = next.cases[i].complaints[n]
      if made.status is not :pending or made.has_reply or @day >= made.day + 2 { return none }
      made.has_reply = true
    }
    :find(i, n, upheld) => {
      edit made = next.cases[i].complaints[n]
      if made.status is not :pending or not (made.has_reply or @day >= made.day + 2) { return none }
      made.status = if upheld { :upheld } else { :dismissed }
      made.wants_amendment = upheld
    }
    :amend(i, days) => {
      :trial(ends) = @cases[i].stage else return none
      if @cases[i].amendments == 5 { return none }
      next.cases[i].stage = :trial(max(ends, @day + days))
      next.cases[i].amendments += 1
      for edit made in next.cases[i].complaints { made.wants_amendment = false }
    }
    :confirm(i) | :reverse(i) => {
      :trial(ends) = @cases[i].stage else return none
      is_held_up = @cases[i].complaints.any(made => made.status is :pending or made.wants_amendment)
      if step is :confirm(_) and (@day < ends or is_held_up) { return none }
      for edit made in next.cases[i].complaints {
        if made.status is :pending { made.status = :lapsed }
      }

      next.cases[i].stage = :closed
      edit line = next.routes[@cases[i].route]
      former = replace(edit line.former, [])
      if step is :reverse(_) { line.path = former } else { line.is_confirmed = true }
    }
  }

  next.give_notices()
  next
}

fn Model.random_step(self, edit rng: random.Rng) -> Step {
  var path = List<Junction>()
  for _ in 0..2 + rng.below(4) { path.push(Junction(rng.below(7))) }
  (party, line) = (parties[rng.below(3)], rng.below(@routes.size + 1))
  kind = rng.below(20)
  if kind == 0 { return :register(party, path) }
  if kind < 4 or @cases.is_empty() {
    return :file(line, @routes.get(line)?.party else party, path)
  }

  case = @cases.size - 1 - rng.below(min(@cases.size, 4))
  match kind {
    4 | 5 => :revise(case, path)
    6 => :withdraw(case)
    7 => :reject(case)
    8 | 9 => :confirm(case)
    10 | 11 => :reverse(case)
    12..=15 => :approve(case)
    else => :renew(case, party)
  }
}

// Returns a step in a trial, mostly one that's under way.
fn Model.random_trial_step(self, edit rng: random.Rng) -> Step? {
  tried = List.filled_by(@cases.size, i => i).filter(i => {
    @cases[i].stage is :trial(_) or (not @cases[i].complaints.is_empty() and rng.below(8) == 0)
  })

  case = try rng.choice(tried)
  (kind, made) = (rng.below(10), @cases[case].complaints.size)
  if kind == 0 { return :amend(case, Days(1 + rng.below(4))) }
  if kind == 1 and made > 0 { return :confirm(case) }
  if kind < 6 or made == 0 { return :complain(case, parties[rng.below(3)]) }
  complaint = made - 1 - rng.below(min(made, 4))
  if kind < 8 { :reply(case, complaint) } else { :find(case, complaint, rng.below(2) == 0) }
}

fn take_step(edit state: State, model: Model, step: Step, named: List<Junction>) {
  now = on_day(model.day)
  ruling = Ruling { panelist: "judge", at: now, reason: "Heard", unserved_stops: named }
  match step {
    :register(party, path) =>
      register.add_route(edit state, "{model.routes.size}", route(party, path), now)
    :strike_off(line) => register.strike_off(edit state, "{line}")
    :file(line, party, path) => file(
      edit state,
      "{model.cases.size}",
      "ana",
      application(party, "{line}", path),
      test_terms,
      now,
    )
    :revise(i, path) => revise(edit state, "{i}", "ana", proposal(path), now)
    :withdraw(i) => withdraw(edit state, "{i}", now)
    :renew(i, party) => {
      renewal = Renewal { panelist: "judge", at: now, reason: "Unheard" }
      renew(edit state, "{i}", stored_case(state, i).revision.number, party, renewal)
    }
    :reject(i) => reject(edit state, "{i}", stored_case(state, i).revision.number, ruling)
    :approve(i) => {
      trial = Trial { approval: ruling, first_conditions: Conditions { vehicles: 10, trial_days } }
      approve(edit state, "{i}", stored_case(state, i).revision.number, trial)
    }
    :complain(i, party) => {
      submission = Submission { association: party, member: "ben", at: now, reason: "Blocked" }
      number = complain(edit state, "{i}", submission)
      expect number == model.cases[i].complaints.size + 1
    }
    :reply(i, n) =>
      reply(edit state, ("{i}", n + 1), Reply { member: "ana", at: now, reason: "Once" })
    :find(i, n, upheld) => make_finding(edit state, ("{i}", n + 1), upheld, ruling)
    :amend(i, days) => {
      conditions = Conditions { vehicles: 5, trial_days: days }
      amend(edit state, "{i}", Amendment { ruling, conditions })
    }
    :confirm(i) => confirm(edit state, "{i}", ruling)
    :reverse(i) => reverse(edit state, "{i}", ruling)
  }
}

fn stored_case(state: State, i: Int) -> Case { state.cases.get("{i}") else panic("it was filed") }

// Returns the State after a step, or none if the step is refused.
fn try_step(state: State, model: Model, step: Step, named: List<Junction>) -> State? {
  var next = copy state
  is_stranger = step is :complain(i, party) and not model.has_standing(party, model.cases[i])
  is_missing = step is :strike_off(line) and model.routes[line].path.is_empty()
  take_step(edit next, model, step, named) catch error.Error(refusal) {
    expect refusal.status == if is_stranger { 403 } else if is_missing { 404 } else { 409 }
    return none
  }

  next
}

fn expect_same(state: State, model: Model) {
  for i, line in model.routes {
    expect (state.routes.get("{i}")?.service.path.junctions else []) == line.path
  }

  for i, case in model.cases {
    stored = stored_case(state, i)
    if case.stage is :trial(ends) { expect stored.running_trial().ends_at() == on_day(ends) }
    for n, made in case.complaints {
      expect state.dispute(("{i}", n + 1)).status(stored) == made.status
    }

    notices = stored.revision.notices
    expect notices.size == case.notice_days.size
    for party, days in case.notice_days {
      notice = notices[party]
      expect notice.served_at == on_day(days[0])
      expect notice.renewals.map(renewal => renewal.at) == days[1..].map(day => on_day(day))
      expect notice.closes_at(test_terms) == on_day(days[days.size - 1] + 2)
    }
  }
}

// Takes a step in both, unless the model refuses it.
fn play(edit state: State, edit model: Model, step: Step) {
  next = model.after(step) else {
    expect try_step(state, model, step, []) is none
    return
  }

  unserved = model.unserved_by(next)
  if not unserved.is_empty() {
    expect try_step(state, model, step, copy unserved[1..]) is none
  }

  state = try_step(state, model, step, unserved) else panic("a fair step was refused")
  model = next
  expect_same(state, model)
}

test "notices, rulings, complaints and routes agree with a plain model" (seed: u64) {
  var rng = random.new(seed), model = Model {}, state = State {}
  for at, stop in stops(stop_junctions) { state.stops.put(at, stop) }
  for party in parties { state.associations.put(party, Association { name: party }) }

  trial_steps = rng.below(5)
  for _ in 0..100 {
    model.day += rng.below(2)
    play(edit state, edit model, model.random_step(edit rng))
    if not model.routes.is_empty() and rng.below(5) == 0 {
      play(edit state, edit model, :strike_off(rng.below(model.routes.size)))
    }

    for _ in 0..trial_steps {
      play(edit state, edit model, model.random_trial_step(edit rng) else break)
    }
  }
}
