// A case, as clients see it.
import error
import json { Json }
import /src/hearing { Case, Revision }
import /src/paths { Junctions }
import /src/state { State }

pub data NoticeView { association: Text, served_at: Moment, closes_at: Moment }

pub data RevisionView {
  number: Int,
  path: Junctions,
  vehicles: Int,
  reason: Text,
  filed_at: Moment,
  notices: List<NoticeView>,
}

pub RevisionView is Json

pub fn of_revision(case: Case, revision: Revision) -> RevisionView {
  RevisionView {
    number: revision.number,
    path: revision.proposal.service.path.junctions,
    vehicles: revision.proposal.service.vehicles,
    reason: revision.proposal.reason,
    filed_at: revision.filed_at,
    notices: revision.notices.map((association, served_at) => NoticeView {
      association,
      served_at,
      closes_at: case.terms.period_end(served_at),
    }),
  }
}

pub data CaseView {
  id: Text,
  title: Text,
  applicant: Text,
  route: Text,
  threshold_percent: Int,
  hearing_from: Moment,
  revision: RevisionView,
}

pub CaseView is Json

pub fn of_case(state: State, id: Str) -> CaseView {
  case = error.found(state.cases.get(id))
  CaseView {
    id,
    title: case.title,
    applicant: case.applicant,
    route: case.route,
    threshold_percent: case.terms.threshold,
    hearing_from: case.hearing_from(),
    revision: of_revision(case, case.revision),
  }
}
