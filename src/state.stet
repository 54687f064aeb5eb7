// The stored data.
import error
import unicode
import server/saved_state { Tx }
import server/store
import ./complaints { Complaint, Dispute, Finding, Reply }
import ./data_rules
import ./hearing { Answer, Case, Revision, Status, status_of }
import ./names { Name }
import ./routes { Route }
import ./streets { Junction, Metres, Road, Stop }
import ./validity

// The library's role for the federation's clerk, who keeps the register.
pub const clerk_role = 1

pub data Association { name: Name }

pub data AssociationIndexes { name: store.Index<Text> }

pub AssociationIndexes is store.Indexes<Text, Association> {
  fn add_keys(edit self, _id: Text, association: Association) {
    @name.add_unique(unicode.name_key(association.name))
  }
}

pub data RouteIndexes { association: store.Index<Text> }

pub RouteIndexes is store.Indexes<Text, Route> {
  fn add_keys(edit self, _id: Text, route: Route) { @association.add(route.association) }
}

pub data CaseIndexes {
  status: store.Index<Text>,
  applicant: store.Index<Text>,
  open_applicant: store.Index<Text>,
  route_under_way: store.Index<Text>,
  route_confirmed: store.Index<Text>,
}

pub CaseIndexes is store.Indexes<Text, Case> {
  fn add_keys(edit self, _id: Text, case: Case) {
    @status.add(status_of(case.stage).name)
    @applicant.add(case.applicant)
    if case.stage is :open { @open_applicant.add(case.applicant) }
    if case.stage is :open | :on_trial(_) { @route_under_way.add_unique(case.route) }
    if case.stage is :confirmed(_, _) { @route_confirmed.add(case.route) }
  }
}

// A member has one seat at most, so nobody sits on the panel while they speak for an association.
pub type Seat = panel | representative(association: Text)

// A case, a revision's number and an association.
pub type AnswerKey = (Text, Int, Text)

pub data AnswerIndexes { case_and_member: store.Index<(Text, Text)> }

pub AnswerIndexes is store.Indexes<AnswerKey, Answer> {
  fn add_keys(edit self, key: AnswerKey, answer: Answer) {
    @case_and_member.add((key.0, answer.member))
  }
}

// A case and a complaint's number.
pub type ComplaintKey = (Text, Int)

pub type State {
  pub associations: store.Table<Text, Association, store.InMemory, AssociationIndexes> =
    store.Table(),
  pub seats: store.Table<Text, Seat> = store.Table(),  // by member
  pub roads: store.Table<Road, Metres> = store.Table(),
  pub stops: store.Table<Junction, Stop> = store.Table(),
  pub routes: store.Table<Text, Route, store.InMemory, RouteIndexes> = store.Table(),
  pub cases: store.Table<Text, Case, store.InMemory, CaseIndexes> = store.Table(),
  pub past_revisions: store.Table<(Text, Int), Revision> = store.Table(),  // by case and number
  pub answers: store.Table<AnswerKey, Answer, store.InMemory, AnswerIndexes> = store.Table(),

  // By case and member: those who filed, revised, complained or replied, or gave an answer that was
  // replaced. It's apart from the case so that an answer stays a small change, which a full server
  // still takes.
  pub speakers: store.Table<(Text, Text), ()> = store.Table(),

  // A reply is apart from its complaint, so that it's a small change however long that was.
  pub complaints: store.Table<ComplaintKey, Complaint> = store.Table(),
  pub replies: store.Table<ComplaintKey, Reply> = store.Table(),
  pub findings: store.Table<ComplaintKey, Finding> = store.Table(),
}

pub State is store.Tables

pub const database = saved_state.Database<State>.new()

pub fn State.open_cases(self) -> List<(Text, Case)> {
  @cases.all_with_key(it => it.status, Status.open.name).to_list()
}

pub fn State.route_on_trial(self, case: Case) -> Route {
  @routes.get(case.route) else panic("an approved case's route is on the register")
}

pub fn State.has_standing(self, association: Str, case: Case) -> Bool {
  claim result == case.standing_spec(association, validity.all_routes(self))

  // Only its own routes decide that, so the rest of the register isn't measured.
  theirs = @routes.all_with_key(it => it.association, association).values()
  spec all = validity.all_routes(self)
  prove every route in theirs { all.has(route) }
  proof validity.still_affected(case, association, all, theirs)
  case.gives_standing(association, theirs)
}

// Fails with 404 if there's no such complaint.
pub fn State.dispute(self, key: ComplaintKey) -> Dispute {
  Dispute {
    complaint: error.found(@complaints.get(key)),
    reply: @replies.get(key),
    finding: @findings.get(key),
  }
}

// Those of a trial that's under way, oldest first.
pub fn State.pending_complaints(self, case: Str) -> List<ComplaintKey> {
  @complaints.all().under(case).keys().filter(key => not @findings.has(key))
}

// Whether a member has filed, revised, answered, complained or replied in a case.
pub fn State.has_spoken(self, case: Str, member: Str) -> Bool {
  claim result
    == (@speakers.row((case, member)) is not none
      or any key: AnswerKey { key.0 == case and @answers.row(key)?.member == member })

  @speakers.has((case, member)) or @answers.count_by(it => it.case_and_member, (case, member)) > 0
}

// Refuses an id that came in a request's body, unless it's an association's.
pub fn State.check_association(self, id: Str) {
  error.check(@associations.has(id), "there's no such association", code: "unknown_association")
}

// The library calls this once a member has closed their account.
pub fn State.remove_member(edit self, edit tx: Tx, _member_id: Str) { @seats.remove(tx.user_id) }

pub State is saved_state.Stored {
  keeps_members = true

  fn rules(before: State, after: State, edit tx: Tx) {
    // A new table won't compile until it's listed here. Give it a rule in data_rules.stet.
    State {
      associations: _,
      seats: _,
      roads: _,
      stops: _,
      routes: _,
      cases: _,
      past_revisions: _,
      answers: _,
      speakers: _,
      complaints: _,
      replies: _,
      findings: _,
    } = after

    data_rules.guard_register(before, after, edit tx)
    data_rules.guard_cases(before, after, edit tx)
    data_rules.guard_revisions(before, after, edit tx)
    data_rules.guard_notices(before, after, edit tx)
    data_rules.guard_answers(before, after, edit tx)
    data_rules.guard_complaints(before, after, edit tx)
    data_rules.guard_replies(before, after, edit tx)
    data_rules.guard_findings(before, after, edit tx)
    data_rules.guard_confirmations(before, after, edit tx)
    data_rules.guard_speakers(before, after, edit tx)
    data_rules.guard_rulings(before, after, edit tx)
    data_rules.guard_routes(before, after, edit tx)
    data_rules.guard_quotas(before, after, edit tx)

    if not tx.skips_proof {
      proved require if validity.trials_match_routes(before) { validity.trials_match_routes(after) }
      proved require if validity.everyone_has_notice(before) { validity.everyone_has_notice(after) }
      proved require if validity.paths_follow_network(before) {
        validity.paths_follow_network(after)
      }
    }
  }
}
