// Random histories of a small federation, each played on the real State and on a plain model that's
// written from the rules and calls none of the code.
import random
import ./hearing { Conditions }
import ./paths { Junctions }
import ./samples { application, on_day, proposal, route, stops }
import ./state { Association }
import ./streets { Junction }

const parties: List<Text> = ["tondo", "paco", "cubao"]
const stop_junctions: List<Junction> = [0, 1, 2, 3, 4, 5]  // Junction 6 has no stop.
const test_terms = Terms { threshold: 50, response_days: 2 }
const trial_days = 3

// A route that isn't running has an empty `path`, as a route that isn't on trial has no `former`.
data PlainRoute { party: Text, path: List<Junction> = [], former: List<Junction> = [] }

type PlainStage = open | trial(since: Int) | closed

// `notice_days` has the day of each party's notice, and then those of its renewals.
data PlainCase { route: Int, path: Junctions, stage: PlainStage, notice_days: Map<Text, List<Int>> }

// A route's or a case's id is its position.
type Model { day: Int = 0, routes: List<PlainRoute> = [], cases: List<PlainCase> = [] }

// Every road in the samples is as long as any other, so the model just counts them.
fn hops(path: [Junction]) -> Set<(Int, Int)> {
  var found = Set<(Int, Int)>()
  for i in 1..path.size { found.add((path[i - 1], path[i])) }
  found
}

fn Model.is_affected(self, party: Str, case: PlainCase) -> Bool {
  proposed = hops(case.path)
  var shared = Set<(Int, Int)>()
  for line in @routes.filter(line => line.party == party) {
    for held in [hops(line.path), hops(line.former)] {
      common = held.intersection(proposed)
      if common.size > 0 and 2 * common.size >= held.size { return true }
      shared.add_all(common)
    }
  }

  2 * shared.size >= proposed.size
}

fn Model.give_notices(edit self) {
  for i in 0..@cases.size {
    case = copy @cases[i]
    for party in parties {
      if case.stage is :open and party != @routes[case.route].party and @is_affected(party, case) {
        _ = @cases[i].notice_days.get_or_insert(party, [@day])
      }
    }
  }
}

fn Model.is_ready(self, case: PlainCase) -> Bool {
  case.stage is :open and case.notice_days.all((_, days) => @day >= days[days.size - 1] + 2)
}

fn Model.served_stops(self) -> List<Junction> {
  stop_junctions.filter(at => @routes.any(line => line.path.has(at)))
}

// The stops that some route goes on from.
fn Model.boarding_stops(self) -> List<Junction> {
  stop_junctions.filter(at => @routes.any(line => hops(line.path).any(hop => hop.0 == at)))
}

type Step =
  | register(party: Text, path: Junctions)
  | file(route: Int, party: Text, path: Junctions)
  | revise(case: Int, path: Junctions)
  | withdraw(case: Int)
  | renew(case: Int, party: Text)
  | reject(case: Int)
  | approve(case: Int)
  | confirm(case: Int)
  | reverse(case: Int)

// Returns the model after a step, or none if the step isn't allowed.
fn Model.after(self, step: Step) -> Model? {
  var next = copy self
  match step {
    :register(party, path) => next.routes.push(PlainRoute { party, path })
    :file(line, party, path) => {
      if @cases.any(case => case.route == line and case.stage is not :closed) { return none }
      if line == @routes.size { next.routes.push(PlainRoute { party }) }
      next.cases.push(PlainCase { route: line, path, stage: :open, notice_days: Map() })
    }
    :revise(i, path) => {
      if @cases[i].stage is not :open { return none }
      next.cases[i] = PlainCase { ..@cases[i], path, notice_days: Map() }
    }
    :withdraw(i) => if @cases[i].stage is :open {
      next.cases[i].stage = :closed
    } else {
      return none
    }
    :renew(i, party) => {
      edit days = next.cases[i].notice_days.get(party) else return none
      if @cases[i].stage is not :open or days.size == 4 { return none }
      days.push(@day)
    }
    :reject(i) => if @is_ready(@cases[i]) { next.cases[i].stage = :closed } else { return none }
    :approve(i) => {
      if not @is_ready(@cases[i]) { return none }
      next.cases[i].stage = :trial(@day)
      edit line = next.routes[@cases[i].route]
      line.former = replace(edit line.path, @cases[i].path)
    }
    :confirm(i) | :reverse(i) => {
      :trial(since) = @cases[i].stage else return none
      if step is :confirm(_) and @day < since + trial_days { return none }
      next.cases[i].stage = :closed
      edit line = next.routes[@cases[i].route]
      former = replace(edit line.former, [])
      if step is :reverse(_) { line.path = former }
    }
  }

  next.give_notices()
  next
}

fn Model.random_step(self, edit rng: random.Rng) -> Step {
  var path = List<Junction>()
  for _ in 0..2 + rng.below(4) { path.push(Junction(rng.below(7))) }
  (party, line) = (parties[rng.below(3)], rng.below(@routes.size + 1))
  kind = rng.below(20)
  if kind == 0 { return :register(party, path) }
  if kind < 4 or @cases.is_empty() {
    return :file(line, @routes.get(line)?.party else party, path)
  }

  case = @cases.size - 1 - rng.below(min(@cases.size, 4))
  match kind {
    4 | 5 => :revise(case, path)
    6 => :withdraw(case)
    7 => :reject(case)
    8 | 9 => :confirm(case)
    10 | 11 => :reverse(case)
    12..=15 => :approve(case)
    else => :renew(case, party)
  }
}

fn take_step(edit state: State, model: Model, step: Step, named: List<Junction>) {
  now = on_day(model.day)
  ruling = Ruling { panelist: "judge", at: now, reason: "Heard", unserved_stops: named }
  match step {
    :register(party, path) =>
      register.add_route(edit state, "{model.routes.size}", route(party, path), now)
    :file(line, party, path) => file(
      edit state,
      "{model.cases.size}",
      "ana",
      application(party, "{line}", path),
      test_terms,
      now,
    )
    :revise(i, path) => revise(edit state, "{i}", "ana", proposal(path), now)
    :withdraw(i) => withdraw(edit state, "{i}", now)
    :renew(i, party) => {
      renewal = Renewal { panelist: "judge", at: now, reason: "Unheard" }
      renew(edit state, "{i}", stored_case(state, i).revision.number, party, renewal)
    }
    :reject(i) => reject(edit state, "{i}", stored_case(state, i).revision.number, ruling)
    :approve(i) => {
      trial = Trial { approval: ruling, first_conditions: Conditions { vehicles: 10, trial_days } }
      approve(edit state, "{i}", stored_case(state, i).revision.number, trial)
    }
    :confirm(i) => confirm(edit state, "{i}", ruling)
    :reverse(i) => reverse(edit state, "{i}", ruling)
  }
}

fn stored_case(state: State, i: Int) -> Case { state.cases.get("{i}") else panic("it was filed") }

// Returns the State after a step, or none if the step is refused.
fn try_step(state: State, model: Model, step: Step, named: List<Junction>) -> State? {
  var next = copy state
  take_step(edit next, model, step, named) catch error.Error { status: 409, .. } { return none }
  next
}

fn expect_same(state: State, model: Model) {
  for i, line in model.routes {
    expect (state.routes.get("{i}")?.service.path.junctions else []) == line.path
  }

  for i, case in model.cases {
    notices = stored_case(state, i).revision.notices
    expect notices.size == case.notice_days.size
    for party, days in case.notice_days {
      notice = notices[party]
      expect notice.served_at == on_day(days[0])
      expect notice.renewals.map(renewal => renewal.at) == days[1..].map(day => on_day(day))
      expect notice.closes_at(test_terms) == on_day(days[days.size - 1] + 2)
    }
  }
}

test "notices, rulings and routes agree with a plain model" (seed: u64) {
  var rng = random.new(seed), model = Model {}, state = State {}
  for at, stop in stops(stop_junctions) { state.stops.put(at, stop) }
  for party in parties { state.associations.put(party, Association { name: party }) }

  for _ in 0..100 {
    model.day += rng.below(2)
    step = model.random_step(edit rng)
    next = model.after(step) else {
      expect try_step(state, model, step, []) is none
      continue
    }

    stranded = stop_junctions.filter(at => {
      (model.served_stops().has(at) and not next.served_stops().has(at))
        or (model.boarding_stops().has(at) and not next.boarding_stops().has(at))
    })

    if not stranded.is_empty() {
      expect try_step(state, model, step, copy stranded[1..]) is none
    }

    state = try_step(state, model, step, stranded) else panic("a fair step was refused")
    model = next
    expect_same(state, model)
  }
}
