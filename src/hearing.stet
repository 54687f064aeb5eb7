// One case, from its filing to its end. Nothing here reads the store or the clock.
import server/store
import ./names { Name, Remarks }
import ./overlap
import ./routes { Route, Service }
import ./terms { Terms }

pub data Proposal { service: Service, reason: Remarks }

// What the applicant hands in. `route` is the id of the route to change, or a new one.
pub data Application { applicant: Text, route: Text, title: Name, proposal: Proposal }

// `notices` says when each affected association was told of this revision.
pub data Revision { number: Int, proposal: Proposal, filed_at: Moment, notices: Map<Text, Moment> }

// A case keeps the terms that it was filed under, whatever the operator sets later.
pub type Case {
  pub readonly applicant: Text,
  pub readonly route: Text,
  pub readonly title: Name,
  pub readonly terms: Terms,
  pub readonly revision: Revision,
}

pub Case is store.Row

pub fn Case.file(application: Application, terms: Terms, routes: [Route], now: Moment) -> Case {
  Application { applicant, route, title, proposal } = application
  revision = Revision { number: 1, proposal, filed_at: now, notices: Map() }
  var case = Case { applicant, route, title, terms, revision }
  _ = case.serve_notices(routes, now)
  case
}

// Starts a response period for each association that's affected and has had no notice of this
// revision. `routes` has to have all of an association's routes or none. Returns whether any began.
pub fn Case.serve_notices(edit self, routes: [Route], now: Moment) -> Bool {
  unaware = @affected(routes).filter(association => not @revision.notices.has(association))
  for association in unaware { @revision.notices[association] = now }
  not unaware.is_empty()
}

fn Case.affected(self, routes: [Route]) -> List<Text> {
  overlap.affected(@revision.proposal.service.path, @applicant, routes, @terms.threshold)
}

// The moment when the last response period ends, and the panel may rule.
pub fn Case.hearing_from(self) -> Moment {
  var last = @revision.filed_at
  for _, served_at in @revision.notices { last = max(last, @terms.period_end(served_at)) }
  last
}
