// One case, from its filing to its end. Nothing here reads the store or the clock.
import error
import json { Json }
import server/store
import ./names { Name, Remarks }
import ./overlap
import ./routes { Route, Service, Vehicles }
import ./streets { Junction, Road }
import ./terms { Days, Terms }

const max_revisions = 20
const max_renewals = 3
const max_amendments = 5

pub data Proposal { service: Service, reason: Remarks }

// What the applicant hands in. `route` is the id of the route to change, or a new one.
pub data Application { applicant: Text, route: Text, title: Name, proposal: Proposal }

// The panel gave an association a whole period again.
pub data Renewal { panelist: Text, at: Moment, reason: Remarks }
pub Renewal is Json

// An association was told of a revision, and its period began.
pub data Notice { served_at: Moment, renewals: List<Renewal> = [] }

pub Notice is store.Row {
  version = 2
  fn upgrade(take served_at: Moment) -> Notice { Notice { served_at } }
}

// The period includes the moment that it began, and not this one. It counts from the latest date
// and not from the last renewal, or a clock that was set back could shorten it.
pub fn Notice.closes_at(self, terms: Terms) -> Moment {
  claim every now: Moment { (now >= result) == @has_ended(terms, now) }

  var began = @served_at
  for renewal in @renewals { began = max(began, renewal.at) }
  began + terms.response_days * 24h
}

// `notices` has each affected association's.
pub data Revision { number: Int, proposal: Proposal, filed_at: Moment, notices: Map<Text, Notice> }

pub type Stance = consent | object

pub data Answer { stance: Stance, reason: Remarks?, member: Text, at: Moment }
pub Answer is Json

pub type NamedStops = List<Junction> where it.size <= 1_000, "can name at most 1,000 stops"

// `unserved_stops` are those that the panel agrees to leave with no service.
pub data Ruling { panelist: Text, at: Moment, reason: Remarks, unserved_stops: NamedStops = [] }
pub Ruling is Json

pub type Requirements = List<Remarks> where it.size <= 20, "can have at most 20 requirements"

// `requirements` are in the panel's own words, for it to judge the trial by.
pub data Conditions { vehicles: Vehicles, trial_days: Days, requirements: Requirements = [] }
pub Conditions is Json

// The panel replaced a trial's conditions.
pub data Amendment { ruling: Ruling, conditions: Conditions }

pub data Trial { approval: Ruling, first_conditions: Conditions, amendments: List<Amendment> = [] }
pub Trial is store.Row { first_conditions as "conditions" }

// The conditions in force.
pub fn Trial.conditions(self) -> Conditions {
  @amendments.last()?.conditions else @first_conditions
}

pub fn Trial.ends_at(self) -> Moment {
  claim every now: Moment { (now >= result) == @has_run_its_course(now) }

  var end = @approval.at + @first_conditions.trial_days * 24h
  for amendment in @amendments {
    end = max(end, amendment.ruling.at + amendment.conditions.trial_days * 24h)
  }

  end
}

pub type Stage =
  | open
  | withdrawn(at: Moment)
  | rejected(Ruling)
  | on_trial(Trial)
  | confirmed(trial: Trial, ruling: Ruling)
  | reversed(trial: Trial, ruling: Ruling)

// A stage without its details.
pub type Status = open | withdrawn | rejected | on_trial | confirmed | reversed

pub table status_of(stage: Stage) -> Status {
  :open            => :open
  :withdrawn(_)    => :withdrawn
  :rejected(_)     => :rejected
  :on_trial(_)     => :on_trial
  :confirmed(_, _) => :confirmed
  :reversed(_, _)  => :reversed
}

// A case keeps the terms that it was filed under, whatever the operator sets later.
pub type Case {
  pub readonly applicant: Text,
  pub readonly route: Text,
  pub readonly title: Name,
  pub readonly terms: Terms,
  pub readonly revision: Revision,
  pub readonly stage: Stage,
}
  // A closed case stays closed, and a trial can only be amended or end.
  claim every method {
    match old @stage {
      :open => @stage is not (:confirmed(_, _) | :reversed(_, _))
      :on_trial(trial) => (@stage is (:on_trial(same) | :confirmed(same, _) | :reversed(same, _))
          and same == trial)
        or (@stage is :on_trial(next)
          and next.amendments.last() is some(last)
          and next.is_amended(trial, last))
      :withdrawn(_) | :rejected(_) | :confirmed(_, _) | :reversed(_, _) => identical(self, old self)
    }
  }

  // Nothing cuts a period short, or changes a proposal without making it a new revision.
  claim every method {
    @terms == old @terms
      and if @revision.number == old @revision.number {
        @revision.proposal == old @revision.proposal
          and every association, notice in old @revision.notices {
            @revision.notices.get(association) is some(kept)
              and kept.served_at == notice.served_at
              and every renewal in notice.renewals { kept.renewals.has(renewal) }
          }
      }
  }

pub Case is store.Row

pub fn Case.file(application: Application, terms: Terms, routes: [Route], now: Moment) -> Case {
  claim result.stage is :open and result.terms == terms
  claim result.applicant == application.applicant
    and result.revision.proposal == application.proposal
  claim result.has_new_notices(routes, now)

  Application { applicant, route, title, proposal } = application
  revision = Revision { number: 1, proposal, filed_at: now, notices: Map() }
  var case = Case { applicant, route, title, terms, revision, stage: :open }
  _ = case.serve_notices(routes, now)
  case
}

// Replaces the proposal. Everyone whom the new one affects starts a new period, since an earlier
// notice was of something else.
pub fn Case.revise(edit self, proposal: Proposal, routes: [Route], now: Moment) {
  claim succeeds == (old @stage is :open and old @revision.number < max_revisions)
  claim if succeeds {
    @revision.proposal == proposal and @revision.number == old @revision.number + 1
  }

  claim if succeeds { @has_new_notices(routes, now) }

  @check_open()
  if @revision.number >= max_revisions {
    fail error.conflict("a case has at most {max_revisions} revisions", code: "too_many_revisions")
  }

  @revision = Revision { number: @revision.number + 1, proposal, filed_at: now, notices: Map() }
  _ = @serve_notices(routes, now)
}

pub fn Case.withdraw(edit self, now: Moment) {
  @check_open()
  @stage = :withdrawn(now)
}

// Gives an association a whole period from the renewal, whether its own is running or has ended.
pub fn Case.renew(edit self, revision: Int, association: Str, renewal: Renewal) {
  claim succeeds
    == (@stage is :open
      and revision == @revision.number
      and (old @revision.notices).get(association) is some(was)
      and was.renewals.size < 3)
  claim if succeeds {
    every each: Text, now: Moment {
      @may_answer(each, now)
        == ((old self).may_answer(each, now)
          or (each == association and now < renewal.at + @terms.response_days * 24h))
    }
  }

  @check_open()
  @check_revision(revision)
  edit notice = @revision.notices.get(association)
    else fail error.conflict("that association has no notice of this revision", code: "no_notice")
  if notice.renewals.size >= max_renewals {
    fail error.conflict("a notice has at most {max_renewals} renewals", code: "too_many_renewals")
  }

  notice.renewals.push(renewal)
}

pub fn Case.reject(edit self, revision: Int, ruling: Ruling, routes: [Route]) {
  claim succeeds == (old self).is_ready(revision, ruling.at)
  claim if succeeds { (old self).has_heard_everyone(routes, ruling.at) }

  @check_ready_for_ruling(revision, routes, ruling.at)
  @stage = :rejected(ruling)
}

// Starts the trial, and returns the service that's to run during it.
pub fn Case.approve(edit self, revision: Int, trial: Trial, routes: [Route]) -> Service {
  claim succeeds
    == ((old self).is_ready(revision, trial.approval.at)
      and trial.first_conditions.vehicles <= @revision.proposal.service.vehicles)
  claim if succeeds { (old self).has_heard_everyone(routes, trial.approval.at) }

  // The harm: what goes on the road is more than the associations were told of, or the panel
  // allows.
  claim if succeeds {
    revision == @revision.number
      and result.path == @revision.proposal.service.path
      and result.vehicles
        <= min(@revision.proposal.service.vehicles, trial.first_conditions.vehicles)
  }

  @check_ready_for_ruling(revision, routes, trial.approval.at)
  @check_vehicles(trial.first_conditions)
  @stage = :on_trial(trial)
  Service { path: @revision.proposal.service.path, vehicles: trial.first_conditions.vehicles }
}

// Replaces a trial's conditions, even if its time is up.
pub fn Case.amend(edit self, amendment: Amendment) {
  claim succeeds
    == (old @stage is :on_trial(was)
      and was.amendments.size < 5
      and amendment.conditions.vehicles <= @revision.proposal.service.vehicles)
  claim if succeeds {
    old @stage is :on_trial(was) and @stage is :on_trial(next) and next.is_amended(was, amendment)
  }

  // The harm: the trial ends sooner than it would have, or than the amendment says.
  claim if succeeds and old @stage is :on_trial(was) and @stage is :on_trial(next) {
    every now: Moment {
      next.has_run_its_course(now)
        == (was.has_run_its_course(now)
          and now >= amendment.ruling.at + amendment.conditions.trial_days * 24h)
    }
  }

  var trial = @running_trial()
  if trial.amendments.size >= max_amendments {
    fail error.conflict(
      "a trial has at most {max_amendments} amendments",
      code: "too_many_amendments",
    )
  }

  @check_vehicles(amendment.conditions)
  trial.amendments.push(amendment)
  @stage = :on_trial(trial)
}

fn Case.check_vehicles(self, conditions: Conditions) {
  asked = @revision.proposal.service.vehicles
  if conditions.vehicles > asked {
    fail error.conflict("only {asked} vehicles were asked for", code: "too_many_vehicles")
  }
}

pub fn Case.confirm(edit self, ruling: Ruling) {
  claim succeeds == (old @stage is :on_trial(was) and was.has_run_its_course(ruling.at))

  trial = @running_trial()
  if ruling.at < trial.ends_at() {
    fail error.conflict("the trial runs until {trial.ends_at()}", code: "trial_running")
  }

  @stage = :confirmed(trial, ruling)
}

// A trial that's doing harm needn't run its course.
pub fn Case.reverse(edit self, ruling: Ruling) { @stage = :reversed(@running_trial(), ruling) }

// Whether an association may complain about the trial. `routes` has to have all of its own, and
// `State.has_standing` looks those up.
pub fn Case.gives_standing(self, association: Str, routes: [Route]) -> Bool {
  claim result == @standing_spec(association, routes)

  association != @applicant
    and (@revision.notices.has(association) or @affected(routes).has(association))
}

// A shortcut past `gives_standing` that measures nothing, given the association's `roads_held`. If
// it's false, the association may still have no standing.
pub fn Case.rules_out_standing(self, association: Str, their_roads: Set<Road>) -> Bool {
  not @revision.notices.has(association)
    and not @revision.proposal.service.path.legs.any(leg => their_roads.has(leg.road))
}

// The case's trial, whether it's under way or over.
pub fn Case.trial(self) -> read Trial? {
  match @stage {
    :open | :withdrawn(_) | :rejected(_) => none
    :on_trial(trial) | :confirmed(trial, _) | :reversed(trial, _) => trial
  }
}

pub fn Case.running_trial(self) -> Trial {
  :on_trial(trial) =
    @stage else fail error.conflict("the case isn't on trial", code: "not_on_trial")
  trial
}

fn Case.check_ready_for_ruling(self, revision: Int, routes: [Route], now: Moment) {
  claim succeeds == @is_ready(revision, now)
  claim if succeeds { @has_heard_everyone(routes, now) }

  @check_open()
  @check_revision(revision)
  if not @affected(routes).all(association => @revision.notices.has(association)) {
    panic("notices are served whenever a route changes")
  }

  from = @hearing_from()
  if now < from {
    fail error.conflict("associations may answer until {from}", code: "period_running")
  }
}

// Starts a response period for each association that's affected and has had no notice of this
// revision. `routes` has to have all of an association's routes or none. Returns whether any began.
pub fn Case.serve_notices(edit self, routes: [Route], now: Moment) -> Bool {
  require @stage is :open
  claim every association: Text {
    earlier = (old @revision.notices).get(association)
    @revision.notices.get(association)
      == if earlier is none and @affects(association, routes) { new_notice(now) } else { earlier }
  }

  claim if not result { identical(self, old self) }

  unaware = @affected(routes).filter(association => not @revision.notices.has(association))

  edit notices = @revision.notices
  spec before = notices
  for done, association in unaware {
    invariant every each: Text {
      notices.get(each)
        == if unaware[..done].has(each) { new_notice(now) } else { before.get(each) }
    }

    notices[association] = Notice { served_at: now }
  }

  not unaware.is_empty()
}

fn Case.affected(self, routes: [Route]) -> List<Text> {
  claim every association: Text { result.has(association) == @affects(association, routes) }

  overlap.affected(@revision.proposal.service.path, @applicant, routes, @terms.threshold)
}

// The moment when the last response period ends, and the panel may rule.
pub fn Case.hearing_from(self) -> Moment {
  claim every now: Moment {
    (now >= result) == (now >= @revision.filed_at and @have_periods_ended(now))
  }

  var last = @revision.filed_at
  for _, notice in @revision.notices { last = max(last, notice.closes_at(@terms)) }
  last
}

// Fails unless an association may answer this revision now.
pub fn Case.check_answer(self, revision: Int, association: Str, now: Moment) {
  claim succeeds == (revision == @revision.number and @may_answer(association, now))

  @check_open()
  @check_revision(revision)
  notice = @revision.notices.get(association)
    else fail error.forbidden("your association isn't affected by this revision", code: "no_notice")
  ends = notice.closes_at(@terms)
  if now >= ends {
    fail error.conflict("the period to answer ended at {ends}", code: "period_over")
  }
}

fn Case.check_open(self) {
  if @stage is not :open {
    fail error.conflict("the case is no longer open", code: "not_open")
  }
}

fn Case.check_revision(self, number: Int) {
  if number != @revision.number {
    fail error.conflict("the latest revision is {@revision.number}", code: "wrong_revision")
  }
}

// The rest of this file is the terms that the claims use.
pub spec fn Notice.has_ended(self, terms: Terms, now: Moment) -> Bool {
  period = terms.response_days * 24h
  now >= @served_at + period and every renewal in @renewals { now >= renewal.at + period }
}

pub spec fn Trial.has_run_its_course(self, now: Moment) -> Bool {
  now >= @approval.at + @first_conditions.trial_days * 24h
    and every each in @amendments { now >= each.ruling.at + each.conditions.trial_days * 24h }
}

spec fn Trial.is_amended(self, was: Trial, amendment: Amendment) -> Bool {
  @approval == was.approval
    and @first_conditions == was.first_conditions
    and @amendments == was.amendments + [amendment]
}

spec fn Case.have_periods_ended(self, now: Moment) -> Bool {
  every _, notice in @revision.notices { notice.has_ended(@terms, now) }
}

spec fn new_notice(now: Moment) -> Notice? { Notice { served_at: now } }

pub spec fn Case.affects(self, association: Text, routes: [Route]) -> Bool {
  path = @revision.proposal.service.path
  overlap.is_affected(association, path, @applicant, routes, @terms.threshold)
}

// Who may complain about a trial. `Case.gives_standing` is the code that works it out.
pub spec fn Case.standing_spec(self, association: Text, routes: [Route]) -> Bool {
  association != @applicant
    and (@revision.notices.has(association) or @affects(association, routes))
}

// It's the same revision, with the notices that it had and perhaps others that are served now.
pub spec fn Revision.only_adds_notices(self, was: Revision, now: Moment) -> Bool {
  @number == was.number and every association: Text {
    (earlier, notice) = (was.notices.get(association), @notices.get(association))
    notice == earlier or (earlier is none and notice == new_notice(now))
  }
}

// Just the affected associations have notice, and their periods all start now.
spec fn Case.has_new_notices(self, routes: [Route], now: Moment) -> Bool {
  every association: Text {
    @revision.notices.get(association)
      == if @affects(association, routes) { new_notice(now) } else { none }
  }
}

spec fn Case.is_ready(self, revision: Int, now: Moment) -> Bool {
  @stage is :open
    and revision == @revision.number
    and now >= @revision.filed_at
    and @have_periods_ended(now)
}

// Everyone affected has had a whole period, and nobody, affected or not, could still object.
pub spec fn Case.has_heard_everyone(self, routes: [Route], now: Moment) -> Bool {
  every association: Text {
    not @may_answer(association, now)
      and if @affects(association, routes) {
        @revision.notices.get(association) is some(notice) and notice.has_ended(@terms, now)
      }
  }
}

spec fn Case.may_answer(self, association: Str, now: Moment) -> Bool {
  @stage is :open
    and @revision.notices.get(association) is some(notice)
    and not notice.has_ended(@terms, now)
}
