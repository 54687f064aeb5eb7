// A case, as clients see it.
import error
import json { Json }
import /src/complaints { Reply }
import /src/hearing {
  Answer, Case, Conditions, Notice, Renewal, Revision, Ruling, Stage, Status, Trial, status_of,
}
import /src/paths { Junctions }
import /src/state { AnswerKey, ComplaintKey, State }
import /src/terms { Terms }

pub data NoticeView {
  association: Text,
  served_at: Moment,
  closes_at: Moment,
  renewals: List<Renewal>,
  answer: Answer?,
}

pub fn of_notice(state: State, key: AnswerKey, terms: Terms, notice: Notice) -> NoticeView {
  NoticeView {
    association: key.2,
    served_at: notice.served_at,
    closes_at: notice.closes_at(terms),
    renewals: notice.renewals,
    answer: state.answers.get(key),
  }
}

pub data RevisionView {
  number: Int,
  path: Junctions,
  vehicles: Int,
  reason: Text,
  filed_at: Moment,
  notices: List<NoticeView>,
}

pub RevisionView is Json

pub fn of_revision(state: State, id: Str, terms: Terms, revision: Revision) -> RevisionView {
  RevisionView {
    number: revision.number,
    path: revision.proposal.service.path.junctions,
    vehicles: revision.proposal.service.vehicles,
    reason: revision.proposal.reason,
    filed_at: revision.filed_at,
    notices: revision.notices.map((association, notice) => {
      of_notice(state, (id, revision.number, association), terms, notice)
    }),
  }
}

pub data AmendmentView { panelist: Text, at: Moment, reason: Text, conditions: Conditions }

pub data TrialView {
  approval: Ruling,
  conditions: Conditions,
  ends_at: Moment,
  first_conditions: Conditions,
  amendments: List<AmendmentView>,
  outcome: Ruling?,
}

fn of_trial(stage: Stage) -> TrialView? {
  match stage {
    :open | :withdrawn(_) | :rejected(_) => none
    :on_trial(trial) => trial_view(trial, none)
    :confirmed(trial, ruling) | :reversed(trial, ruling) => trial_view(trial, ruling)
  }
}

fn trial_view(trial: Trial, outcome: Ruling?) -> TrialView {
  TrialView {
    approval: trial.approval,
    conditions: trial.conditions(),
    ends_at: trial.ends_at(),
    first_conditions: trial.first_conditions,
    amendments: trial.amendments.map(amendment => {
      Ruling { panelist, at, reason, .. } = amendment.ruling
      AmendmentView { panelist, at, reason, conditions: amendment.conditions }
    }),
    outcome,
  }
}

pub data FindingView { upheld: Bool, panelist: Text, at: Moment, reason: Text }

pub data ComplaintView {
  number: Int,
  association: Text,
  member: Text,
  at: Moment,
  reason: Text,
  requirement_text: Text?,
  reply_by: Moment,
  status: complaints.Status,
  reply: Reply?,
  finding: FindingView?,
}

pub ComplaintView is Json

pub fn of_complaint(state: State, key: ComplaintKey) -> ComplaintView {
  of_complaint_in(state, key, error.found(state.cases.get(key.0)))
}

// For a list, which reads the case just once.
pub fn of_complaint_in(state: State, key: ComplaintKey, case: Case) -> ComplaintView {
  dispute = state.dispute(key)
  complaint = dispute.complaint
  ComplaintView {
    number: key.1,
    association: complaint.association,
    member: complaint.member,
    at: complaint.at,
    reason: complaint.reason,
    requirement_text: complaint.citation.map(
      citation => citation.text_in(case.trial() else panic("a complaint is about a trial"))
    ),
    reply_by: complaint.reply_by(case.terms),
    status: dispute.status(case),
    reply: dispute.reply,
    finding: dispute.finding.map(finding => {
      Ruling { panelist, at, reason, .. } = finding.ruling
      FindingView { upheld: finding.upheld, panelist, at, reason }
    }),
  }
}

pub data CaseView {
  id: Text,
  title: Text,
  applicant: Text,
  route: Text,
  status: Status,
  threshold_percent: Int,
  hearing_from: Moment?,
  withdrawn_at: Moment?,
  rejection: Ruling?,
  trial: TrialView?,
  revision: RevisionView,
}

pub CaseView is Json

pub fn of_case(state: State, id: Str) -> CaseView {
  case = error.found(state.cases.get(id))
  CaseView {
    id,
    title: case.title,
    applicant: case.applicant,
    route: case.route,
    status: status_of(case.stage),
    threshold_percent: case.terms.threshold,
    hearing_from: if case.stage is :open { case.hearing_from() } else { none },
    withdrawn_at: if case.stage is :withdrawn(at) { at } else { none },
    rejection: if case.stage is :rejected(ruling) { ruling } else { none },
    trial: of_trial(case.stage),
    revision: of_revision(state, id, case.terms, case.revision),
  }
}
