// The rules that every change to the stored data has to follow, whichever handler made it. If one
// is broken, nothing is saved. Handlers give their own refusals first, so apart from a quota, a
// broken rule means a bug, and each `proved require` has the prover rule that bug out.
import server/saved_state { ChangeTime, Tx }
import ./coverage_spec
import ./hearing { Case, Notice, Revision, Ruling, Status, Trial }
import ./overlap
import ./paths { Offer, Path }
import ./routes { Route, Service }
import ./state { ComplaintKey, State, clerk_role }
import ./streets { Junction, Stop }
import ./terms { Terms }
import ./validity

pub fn guard_register(before: State, after: State, edit tx: Tx) {
  is_clerk = tx.role >= clerk_role
  by_clerk = after.associations.all_changes(before.associations, (_, _, _) => is_clerk)
    and after.roads.all_changes(before.roads, (_, _, _) => is_clerk)
    and after.stops.all_changes(before.stops, (_, _, _) => is_clerk)
  kept_by_clerk = tx.keeps_rule("only the clerk keeps the register", by_clerk)
  proved require kept_by_clerk

  // Otherwise the clerk could take a stop out of the panel's hands.
  stops_stay = after.stops.all_changes(before.stops, (_, _, stop) => stop is not none)
  kept_stops_stay = tx.keeps_rule("a stop is never removed", stops_stay)
  proved require kept_stops_stay

  seated_by_clerk = after.seats.all_changes(before.seats, (member, _, seat) => {
    is_clerk or (seat is none and member == tx.user_id)
  })

  kept_seated_by_clerk = tx.keeps_rule("only the clerk seats a member", seated_by_clerk)
  proved require kept_seated_by_clerk
}

pub fn guard_cases(before: State, after: State, edit tx: Tx) {
  cases_stay = after.cases.all_changes(before.cases, (_, was, case) => {
    saved = case else return false
    earlier = was else return true
    saved.applicant == earlier.applicant
      and saved.route == earlier.route
      and saved.title == earlier.title
      and saved.terms == earlier.terms
  })

  kept_cases_stay = tx.keeps_rule("a case stays on the record, as it was filed", cases_stay)
  proved require kept_cases_stay

  in_order = after.cases.all_changes(before.cases, (_, was, case) => {
    match (was?.stage, case?.stage) {
      (none, stage) => stage is some(:open)
      (some(:open), some(:on_trial(trial))) => trial.amendments.is_empty()
      (some(:open), stage) => stage is some(:open | :withdrawn(_) | :rejected(_))
      (some(:on_trial(trial)), some(:on_trial(next))) => was == case or is_amendment(trial, next)
      (some(:on_trial(trial)), some(:confirmed(same, _) | :reversed(same, _))) => same == trial
      else => was == case
    }
  })

  kept_in_order =
    tx.keeps_rule("a case only moves forward, and a closed one stays closed", in_order)
  proved require kept_in_order

  by_applicant = after.cases.all_changes(before.cases, (_, was, case) => {
    saved = case else return true
    is_applicants_step = was?.revision.number != saved.revision.number
      or (saved.stage is :withdrawn(_) and was?.stage != saved.stage)
    not is_applicants_step or before.seats.get(tx.user_id) == :representative(saved.applicant)
  })

  kept_by_applicant = tx.keeps_rule("only the applicant files, revises or withdraws", by_applicant)
  proved require kept_by_applicant
}

// Whether a trial differs from what it was by just one more amendment.
fn is_amendment(was: Trial, trial: Trial) -> Bool {
  amendment = trial.amendments.last() else return false
  trial.approval == was.approval
    and trial.first_conditions == was.first_conditions
    and trial.amendments == was.amendments + [amendment]
}

// An answer is saved under a revision's number, so a number has to stand for one proposal for good.
pub fn guard_revisions(before: State, after: State, edit tx: Tx) {
  numbered = after.cases.all_changes(before.cases, (id, was, case) => {
    saved = case else return true
    earlier = was?.revision else return saved.revision.number == 1
    if saved.revision.number == earlier.number {
      saved.revision.proposal == earlier.proposal
    } else {
      saved.stage is :open
        and saved.revision.number - 1 == earlier.number
        and after.past_revisions.get((id, earlier.number)) == earlier
    }
  })

  kept_numbered =
    tx.keeps_rule("a new proposal is the next revision, and the last one is kept", numbered)
  proved require kept_numbered

  record_stays = after.past_revisions.all_old_rows(before.past_revisions, _ => false)
  kept_record_stays = tx.keeps_rule("a past revision stays as it was", record_stays)
  proved require kept_record_stays
}

// The rules on answers and rulings count a period from its notice's dates, so those have to be
// true.
pub fn guard_notices(before: State, after: State, edit tx: Tx) {
  truly_dated = after.cases.all_changes(before.cases, (_, was, case) => {
    saved = case else return true
    if was is some(earlier) and earlier.revision.number == saved.revision.number {
      keeps_notices(earlier.revision, saved.revision, tx)
    } else {
      saved.revision.notices.all((_, notice) => notice == Notice { served_at: tx.now })
    }
  })

  kept_truly_dated =
    tx.keeps_rule("a notice is dated when it's served, and then stands", truly_dated)
  proved require kept_truly_dated

  by_panel = after.cases.all_changes(before.cases, (_, was, case) => {
    not has_new_renewal(was, case)
      or (before.seats.get(tx.user_id) == :panel and case?.stage is some(:open))
  })

  kept_by_panel = tx.keeps_rule("only the panel renews a period, in an open case", by_panel)
  proved require kept_by_panel
}

// Whether each notice that a revision had stands or is renewed, and each other is served now.
fn keeps_notices(was: Revision, revision: Revision, tx: Tx) -> Bool {
  claim if identical(revision, was) or revision.only_adds_notices(was, tx.now) { result }

  (served, notices) = (was.notices, revision.notices)
  served.all((association, notice) => {
    notices.get(association) is some(kept) and (kept == notice or is_renewal(notice, kept, tx))
  })
    and notices.all((association, notice) => {
      served.has(association) or notice == Notice { served_at: tx.now }
    })
}

// Whether a notice differs from what it was by just one more renewal, which the caller makes now.
fn is_renewal(was: Notice, notice: Notice, tx: Tx) -> Bool {
  renewal = notice.renewals.last() else return false
  notice.served_at == was.served_at
    and notice.renewals == was.renewals + [renewal]
    and renewal.panelist == tx.user_id
    and renewal.at == tx.now
}

fn has_new_renewal(was: Case?, case: Case?) -> Bool {
  (earlier, latest) = (was?.revision else return false, case?.revision else return false)
  earlier.number == latest.number
    and earlier.notices.any((association, notice) => latest.notices.get(association) != notice)
}

pub fn guard_answers(before: State, after: State, edit tx: Tx) {
  own_answers = after.answers.all_changes(before.answers, ((id, revision, association), _, _) => {
    before.seats.get(tx.user_id) == :representative(association)
      and before.cases.get(id)?.revision.number == revision
  })

  kept_own_answers =
    tx.keeps_rule("an association answers for itself, on the latest revision", own_answers)
  proved require kept_own_answers

  in_time = after.answers.all_changes(before.answers, ((id, _, association), _, _) => {
    case = before.cases.get(id) else return false
    case.stage is :open
      and case.revision.notices.get(association) is some(notice)
      and is_running(notice, case.terms, tx.now)
  })

  kept_in_time =
    tx.keeps_rule("an association answers on an open case, while its period runs", in_time)
  proved require kept_in_time

  signed = after.answers.all_changes(before.answers, (_, _, answer) => {
    answer is some(given) and given.member == tx.user_id and given.at == tx.now
  })

  kept_signed = tx.keeps_rule("an answer says who gave it and when, and is never removed", signed)
  proved require kept_signed
}

pub fn guard_complaints(before: State, after: State, edit tx: Tx) {
  signed = after.complaints.all_changes(before.complaints, (_, was, complaint) => {
    was is none and complaint is some(made) and made.member == tx.user_id and made.at == tx.now
  })

  kept_signed = tx.keeps_rule("a complaint says who made it and when, and then stands", signed)
  proved require kept_signed

  with_standing = after.complaints.all_changes(before.complaints, ((id, _), _, complaint) => {
    association = complaint?.association else return true
    before.seats.get(tx.user_id) == :representative(association)
      and before.cases.get(id) is some(case)
      and before.has_standing(association, case)
  })

  kept_with_standing =
    tx.keeps_rule("an association complains for itself, where it has standing", with_standing)
  proved require kept_with_standing

  in_time = after.complaints.all_changes(before.complaints, ((id, _), _, _) => {
    after.cases.get(id)?.stage is some(:on_trial(trial)) and not is_time_up(trial, tx.now)
  })

  kept_in_time = tx.keeps_rule("a complaint comes while its trial's time runs", in_time)
  proved require kept_in_time
}

pub fn guard_replies(before: State, after: State, edit tx: Tx) {
  signed = after.replies.all_changes(before.replies, (_, was, reply) => {
    was is none and reply is some(given) and given.member == tx.user_id and given.at == tx.now
  })

  kept_signed = tx.keeps_rule("a reply says who gave it and when, and then stands", signed)
  proved require kept_signed

  by_applicant = after.replies.all_changes(before.replies, ((id, _), _, _) => {
    case = before.cases.get(id) else return false
    before.seats.get(tx.user_id) == :representative(case.applicant)
  })

  kept_by_applicant = tx.keeps_rule("only the applicant replies", by_applicant)
  proved require kept_by_applicant

  in_time = after.replies.all_changes(before.replies, (key, _, _) => {
    is_pending(before, key) and is_reply_period(before, key, tx.now)
  })

  kept_in_time = tx.keeps_rule("a reply is to a pending complaint, within the period", in_time)
  proved require kept_in_time
}

pub fn guard_findings(before: State, after: State, edit tx: Tx) {
  signed = after.findings.all_changes(before.findings, ((id, _), was, finding) => {
    was is none
      and finding is some(made)
      and made.ruling.panelist == tx.user_id
      and made.ruling.at == tx.now
      and after.cases.get(id)?.stage is some(:on_trial(trial))
      and made.amendments_before == trial.amendments.size
  })

  kept_signed =
    tx.keeps_rule("a finding says who made it and when in the trial, and then stands", signed)
  proved require kept_signed

  impartial = after.findings.all_changes(before.findings, ((id, _), _, _) => {
    before.seats.get(tx.user_id) == :panel and not before.has_spoken(id, tx.user_id)
  })

  kept_impartial =
    tx.keeps_rule("a finding is by a panelist who hasn't spoken in the case", impartial)
  proved require kept_impartial

  heard = after.findings.all_changes(before.findings, (key, _, _) => {
    is_pending(before, key)
      and (before.replies.has(key) or not is_reply_period(before, key, tx.now))
  })

  kept_heard = tx.keeps_rule("a finding waits for the reply, or its whole period", heard)
  proved require kept_heard
}

// These two don't call complaints.stet, so that they would catch a mistake there.
fn is_pending(state: State, key: ComplaintKey) -> Bool {
  state.complaints.has(key)
    and not state.findings.has(key)
    and state.cases.get(key.0)?.stage is some(:on_trial(_))
}

fn is_reply_period(state: State, key: ComplaintKey, now: ChangeTime) -> Bool {
  state.complaints.get(key) is some(complaint)
    and state.cases.get(key.0) is some(case)
    and now - complaint.at < case.terms.response_days * 24h
}

pub fn guard_confirmations(before: State, after: State, edit tx: Tx) {
  run_in_full = after.cases.all_changes(before.cases, (_, _, case) => {
    :confirmed(trial, _) = case?.stage else return true
    is_time_up(trial, tx.now)
  })

  kept_run_in_full = tx.keeps_rule("a trial runs its course before it's confirmed", run_in_full)
  proved require kept_run_in_full

  settled = after.cases.all_changes(before.cases, (id, _, case) => {
    :confirmed(trial, _) = case?.stage else return true
    are_settled(after, id, trial)
  })

  kept_settled =
    tx.keeps_rule("a confirmation waits for each finding, and an amendment if it upholds", settled)
  proved require kept_settled
}

// This doesn't call `Trial.ends_at`, so that it would catch a mistake there.
fn is_time_up(trial: Trial, now: ChangeTime) -> Bool {
  claim result == trial.has_run_its_course(now)

  now - trial.approval.at >= trial.first_conditions.trial_days * 24h
    and trial.amendments.all(each => now - each.ruling.at >= each.conditions.trial_days * 24h)
}

// This doesn't call complaints.stet, so that it would catch a mistake there.
fn are_settled(state: State, id: Str, trial: Trial) -> Bool {
  claim result == validity.are_settled(state.complaints, state.findings, id, trial)

  state.complaints.all().under(id).keys().all(key => {
    state.findings.get(key) is some(finding)
      and (not finding.upheld or trial.amendments.size > finding.amendments_before)
  })
}

// An answer names its own member, so these keep everyone who has spoken in a case on the record.
pub fn guard_speakers(before: State, after: State, edit tx: Tx) {
  proposers_named = after.cases.all_changes(before.cases, (id, was, case) => {
    was?.revision.number == case?.revision.number or after.speakers.has((id, tx.user_id))
  })

  kept_proposers_named = tx.keeps_rule("the record says who filed or revised", proposers_named)
  proved require kept_proposers_named

  replaced_named = after.answers.all_changes(before.answers, ((id, _, _), was, _) => {
    replaced = was else return true
    after.speakers.has((id, replaced.member))
  })

  kept_replaced_named = tx.keeps_rule("the record says whose answer was replaced", replaced_named)
  proved require kept_replaced_named

  complainants_named = after.complaints.all_changes(before.complaints, ((id, _), _, _) => {
    after.speakers.has((id, tx.user_id))
  })

  kept_complainants_named = tx.keeps_rule("the record says who complained", complainants_named)
  proved require kept_complainants_named

  repliers_named = after.replies.all_changes(before.replies, ((id, _), _, _) => {
    after.speakers.has((id, tx.user_id))
  })

  kept_repliers_named = tx.keeps_rule("the record says who replied", repliers_named)
  proved require kept_repliers_named

  speakers_stay = after.speakers.all_old_rows(before.speakers, _ => false)
  kept_speakers_stay = tx.keeps_rule("a speaker stays on the record", speakers_stay)
  proved require kept_speakers_stay
}

pub fn guard_rulings(before: State, after: State, edit tx: Tx) {
  by_panel = after.cases.all_changes(before.cases, (_, was, case) => {
    new_ruling(was, case) is none or before.seats.get(tx.user_id) == :panel
  })

  kept_by_panel = tx.keeps_rule("only the panel rules", by_panel)
  proved require kept_by_panel

  impartial = after.cases.all_changes(before.cases, (id, was, case) => {
    (new_ruling(was, case) is none and not has_new_renewal(was, case))
      or not before.has_spoken(id, tx.user_id)
  })

  kept_impartial = tx.keeps_rule("nobody rules or renews in a case in which they spoke", impartial)
  proved require kept_impartial

  all_heard = after.cases.all_changes(before.cases, (_, was, case) => {
    if was is some(open) and open.stage is :open and new_ruling(was, case) is not none {
      has_heard_everyone(before, open, tx.now)
    } else {
      true
    }
  })

  kept_all_heard = tx.keeps_rule("every affected association gets its full period", all_heard)
  proved require kept_all_heard

  signed = after.cases.all_changes(before.cases, (_, was, case) => {
    ruling = new_ruling(was, case) else return true
    ruling.panelist == tx.user_id and ruling.at == tx.now
  })

  kept_signed = tx.keeps_rule("a ruling says who made it and when", signed)
  proved require kept_signed
}

// Returns the ruling that took a case from one stage to another or amended it, if one did.
fn new_ruling(was: Case?, case: Case?) -> Ruling? {
  stage = try case?.stage
  if was?.stage == stage { return none }
  match stage {
    :open | :withdrawn(_) => none
    :rejected(ruling) | :confirmed(_, ruling) | :reversed(_, ruling) => ruling
    :on_trial(trial) => trial.amendments.last()?.ruling else trial.approval
  }
}

fn has_heard_everyone(state: State, case: Case, now: ChangeTime) -> Bool {
  claim if case.stage is :open and case.has_heard_everyone(validity.all_routes(state), now) {
    result
  }

  (path, routes) = (case.revision.proposal.service.path, state.routes.all().values())
  affected = overlap.affected(path, case.applicant, routes, case.terms.threshold)
  affected.all(association => case.revision.notices.has(association))
    and case.revision.notices.all((_, notice) => not is_running(notice, case.terms, now))
}

// This doesn't call `Notice.closes_at`, so that it would catch a mistake there.
fn is_running(notice: Notice, terms: Terms, now: ChangeTime) -> Bool {
  claim result == not notice.has_ended(terms, now)

  period = terms.response_days * 24h
  now - notice.served_at < period or notice.renewals.any(renewal => now - renewal.at < period)
}

pub fn guard_routes(before: State, after: State, edit tx: Tx) {
  by_ruling = after.routes.all_changes(before.routes, (id, was, route) => {
    is_clerks_step = route is none or (was is none and route?.tenure == :settled)
    (is_clerks_step and tx.role >= clerk_role) or ruling_on_route(before, after, id) is not none
  })

  kept_by_ruling =
    tx.keeps_rule("the clerk registers or strikes off a route, or a ruling changes it", by_ruling)
  proved require kept_by_ruling

  held_stay = after.routes.all_changes(before.routes, (id, _, route) => {
    route is not none
      or ruling_on_route(before, after, id) is not none
      or not (is_held_by_case(before, id) or is_held_by_case(after, id))
  })

  kept_held_stay =
    tx.keeps_rule("a route isn't struck off if its case is under way or confirmed", held_stay)
  proved require kept_held_stay

  unserved_named = after.routes.all_changes(before.routes, (id, was, _) => {
    old_route = was else return true
    named = ruling_on_route(before, after, id)?.unserved_stops else []
    unserved_are_named(after, old_route.service.path, named)
  })

  kept_unserved_named =
    tx.keeps_rule("a stop loses its service only if the panel names it", unserved_named)
  proved require kept_unserved_named

  as_ruled = after.cases.all_changes(before.cases, (_, was, case) => {
    ruled = case else return true
    new_ruling(was, case) is none
      or is_carried_out(ruled, before.routes.get(ruled.route), after.routes.get(ruled.route))
  })

  kept_as_ruled = tx.keeps_rule("a ruling does to its route just what it says", as_ruled)
  proved require kept_as_ruled

  own_route = after.cases.all_new_values(
    before.cases,
    case => (case.route, case.applicant),
    ((id, applicant)) => {
      route = after.routes.get(id) else return true
      route.association == applicant
    },
  )

  kept_own_route = tx.keeps_rule("a case is about its applicant's own route", own_route)
  proved require kept_own_route
}

// Whether a route went from `was` to `route` as its case's latest ruling says. This doesn't call
// `Route.reversed` or docket.stet, so that it would catch a mistake there.
fn is_carried_out(case: Case, was: Route?, route: Route?) -> Bool {
  match case.stage {
    :open | :withdrawn(_) | :rejected(_) => route == was
    :on_trial(trial) if trial.amendments.last() is some(amendment) => {
      (tried, allowed) = (was else return false, amendment.conditions.vehicles)
      allowed <= case.revision.proposal.service.vehicles
        and route == Route { ..tried, service: Service { ..tried.service, vehicles: allowed } }
    }
    :on_trial(trial) => {
      (asked, allowed) = (case.revision.proposal.service, trial.first_conditions.vehicles)
      allowed <= asked.vehicles
        and route == Route {
          association: was?.association else case.applicant,
          name: was?.name else case.title,
          service: Service { path: asked.path, vehicles: allowed },
          tenure: :on_trial(was?.service),
        }
    }
    :confirmed(_, _) => was is some(tried) and route == Route { ..tried, tenure: :settled }
    :reversed(_, _) => {
      tried = was else return false
      match tried.tenure {
        :on_trial(some(former)) => route == Route { ..tried, service: former, tenure: :settled }
        :on_trial(none) => route is none
        :settled => false
      }
    }
  }
}

fn ruling_on_route(before: State, after: State, route: Str) -> Ruling? {
  claim every id: Text {
    if before.cases.row(id) is some(was)
        and was.route == route
        and was.stage is :open | :on_trial(_) {
      result == new_ruling(was, after.cases.row(id))
    }
  }

  (id, was) = try before.cases.find(it => it.route_under_way, route)
  new_ruling(was, after.cases.get(id))
}

fn is_held_by_case(state: State, route: Str) -> Bool {
  claim result == validity.is_held_by_case(state.cases, route)

  state.cases.count_by(it => it.route_under_way, route) > 0
    or state.cases.count_by(it => it.route_confirmed, route) > 0
}

// This doesn't call coverage.stet, so that it would catch a mistake there.
fn unserved_are_named(state: State, old_path: Path, named: [Junction]) -> Bool {
  claim result == coverage_spec.unserved_are_named(state, old_path, named)

  stops = state.stops.all().to_map()
  Offer.all.all(offer => keeps_offer(state, stops, offer, old_path, named))
}

fn keeps_offer(
  state: State,
  stops: Map<Junction, Stop>,
  offer: Offer,
  old_path: Path,
  named: [Junction],
) -> Bool {
  proved require every at: Junction { stops.has(at) == coverage_spec.is_stop(state, at) }
  claim result == coverage_spec.keeps_offer(state, old_path, named, offer)

  served = junctions_offered(state, stops, offer)
  old_path.stretch_with(offer, stops)
    .all(at => served.has(at) or named.has(at) or not stops.has(at))
}

fn junctions_offered(state: State, stops: Map<Junction, Stop>, offer: Offer) -> Set<Junction> {
  proved require every at: Junction { stops.has(at) == coverage_spec.is_stop(state, at) }
  claim every at, _ in stops { result.has(at) == coverage_spec.is_offered(state, offer, at) }

  var served = Set<Junction>()
  routes = state.routes.all().values()
  for route in routes { served.extend(route.service.path.stretch_with(offer, stops)) }
  prove every at, _ in stops {
    served.has(at)
      == routes.any(route => coverage_spec.path_offers(state.stops, route.service.path, offer, at))
  }

  served
}

// A request may go over a quota. With a message, that gets 409 and not 500.
pub fn guard_quotas(before: State, after: State, edit tx: Tx) {
  State { associations, roads, stops, routes, cases, past_revisions, .. } = after
  tx.guard_rule(
    "the associations' quota",
    associations.size() <= 1_000,
    message: "The register holds at most 1,000 associations.",
  )
  tx.guard_rule(
    "the network's quota",
    roads.size() <= 200_000 and stops.size() <= 20_000,
    message: "The network holds at most 200,000 roads and 20,000 stops.",
  )
  tx.guard_rule(
    "the routes' quota",
    routes.size() <= 2_000
      and routes.all_new_values(
        before.routes,
        route => route.association,
        id => routes.count_by(it => it.association, id) <= 30,
      ),
    message: "The register holds at most 2,000 routes, and 30 for one association.",
  )
  tx.guard_rule(
    "the docket's quota",
    cases.count_by(it => it.status, Status.open.name) <= 200,
    message: "At most 200 cases can be open at once.",
  )
  tx.guard_rule(
    "an applicant's quota",
    cases.all_new_values(
      before.cases,
      case => case.applicant,
      id => {
        cases.count_by(it => it.open_applicant, id) <= 10
          and cases.count_by(it => it.applicant, id) <= 1_000
      },
    ),
    message: "An association can have 10 open cases, and 1,000 in all.",
  )
  tx.guard_rule(
    "an applicant's quota of revisions",
    past_revisions.all_changes(before.past_revisions, ((id, _), _, _) => {
      case = cases.get(id) else return false
      theirs = cases.all_with_key(it => it.applicant, case.applicant).keys()
      theirs.sum(each => past_revisions.count_under(each)) <= 1_000
    }),
    message: "An association can revise its cases 1,000 times in all.",
  )
}
