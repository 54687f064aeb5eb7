// The stored data, and the rules that every change to it has to follow.
import error
import unicode
import server/saved_state { Tx }
import server/store
import ./hearing { Answer, Case, Revision, Status, status_of }
import ./names { Name }
import ./routes { Route }
import ./streets { Junction, Metres, Road, Stop }

// The library's role for the federation's clerk, who keeps the register.
pub const clerk_role = 1

pub data Association { name: Name }

pub data AssociationIndexes { name: store.Index<Text> }

pub AssociationIndexes is store.Indexes<Text, Association> {
  fn add_keys(edit self, _id: Text, association: Association) {
    @name.add_unique(unicode.name_key(association.name))
  }
}

pub data RouteIndexes { association: store.Index<Text> }

pub RouteIndexes is store.Indexes<Text, Route> {
  fn add_keys(edit self, _id: Text, route: Route) { @association.add(route.association) }
}

pub data CaseIndexes {
  status: store.Index<Text>,
  applicant: store.Index<Text>,
  open_applicant: store.Index<Text>,
  route_under_way: store.Index<Text>,
}

pub CaseIndexes is store.Indexes<Text, Case> {
  fn add_keys(edit self, _id: Text, case: Case) {
    @status.add(status_of(case.stage).name)
    @applicant.add(case.applicant)
    if case.stage is :open {
      @open_applicant.add(case.applicant)
      @route_under_way.add_unique(case.route)
    }
  }
}

// A member has one seat at most, so nobody sits on the panel while they speak for an association.
pub type Seat = panel | representative(association: Text)

// A case, a revision's number and an association.
pub type AnswerKey = (Text, Int, Text)

pub type State {
  pub associations: store.Table<Text, Association, store.InMemory, AssociationIndexes> =
    store.Table(),
  pub seats: store.Table<Text, Seat> = store.Table(),  // by member
  pub roads: store.Table<Road, Metres> = store.Table(),
  pub stops: store.Table<Junction, Stop> = store.Table(),
  pub routes: store.Table<Text, Route, store.InMemory, RouteIndexes> = store.Table(),
  pub cases: store.Table<Text, Case, store.InMemory, CaseIndexes> = store.Table(),
  pub past_revisions: store.Table<(Text, Int), Revision> = store.Table(),  // by case and number
  pub answers: store.Table<AnswerKey, Answer> = store.Table(),
}

pub State is store.Tables

pub const database = saved_state.Database<State>.new()

pub fn State.open_cases(self) -> List<(Text, Case)> {
  @cases.all_with_key(it => it.status, Status.open.name).to_list()
}

// Refuses an id that came in a request's body, unless it's an association's.
pub fn State.check_association(self, id: Str) {
  error.check(@associations.has(id), "there's no such association", code: "unknown_association")
}

// The library calls this once a member has closed their account.
pub fn State.remove_member(edit self, edit tx: Tx, _member_id: Str) { @seats.remove(tx.user_id) }

pub State is saved_state.Stored {
  keeps_members = true

  // This runs after every change, whichever handler made it. If a rule is broken, nothing is saved.
  fn rules(before: State, after: State, edit tx: Tx) {
    // A new table won't compile until it's listed here.
    State { associations, seats, roads, stops, routes, cases, past_revisions, answers } = after
    is_clerk = tx.role >= clerk_role

    by_clerk = associations.all_changes(before.associations, (_, _, _) => is_clerk)
      and roads.all_changes(before.roads, (_, _, _) => is_clerk)
      and stops.all_changes(before.stops, (_, _, _) => is_clerk)
      and routes.all_changes(before.routes, (_, _, _) => is_clerk)
    tx.guard_rule("only the clerk keeps the register", by_clerk)

    // Otherwise the clerk could take a stop out of the panel's hands.
    stops_stay = stops.all_changes(before.stops, (_, _, stop) => stop is not none)
    tx.guard_rule("a stop is never removed", stops_stay)

    seated_by_clerk = seats.all_changes(before.seats, (member, _, seat) => {
      is_clerk or (seat is none and member == tx.user_id)
    })

    tx.guard_rule("only the clerk seats a member", seated_by_clerk)

    own_answers = answers.all_changes(before.answers, ((id, revision, association), _, _) => {
      before.seats.get(tx.user_id) == :representative(association)
        and before.cases.get(id)?.revision.number == revision
    })

    tx.guard_rule("an association answers for itself, on the latest revision", own_answers)

    record_stays = past_revisions.all_old_rows(before.past_revisions, _ => false)
    tx.guard_rule("a past revision stays as it was", record_stays)

    // A request may go over a quota. With a message, that gets 409 and not 500.
    tx.guard_rule(
      "the associations' quota",
      associations.size() <= 1_000,
      message: "The register holds at most 1,000 associations.",
    )
    tx.guard_rule(
      "the network's quota",
      roads.size() <= 200_000 and stops.size() <= 20_000,
      message: "The network holds at most 200,000 roads and 20,000 stops.",
    )
    tx.guard_rule(
      "the routes' quota",
      routes.size() <= 2_000
        and routes.all_new_values(
          before.routes,
          route => route.association,
          id => routes.count_by(it => it.association, id) <= 30,
        ),
      message: "The register holds at most 2,000 routes, and 30 for one association.",
    )
    tx.guard_rule(
      "the docket's quota",
      cases.count_by(it => it.status, Status.open.name) <= 200,
      message: "At most 200 cases can be open at once.",
    )
    tx.guard_rule(
      "an applicant's quota",
      cases.all_new_values(
        before.cases,
        case => case.applicant,
        id => {
          cases.count_by(it => it.open_applicant, id) <= 10
            and cases.count_by(it => it.applicant, id) <= 1_000
        },
      ),
      message: "An association can have 10 open cases, and 1,000 in all.",
    )
  }
}
