// Complaints about a trial, and what comes of them. Nothing here reads the store or the clock.
import error
import json { Json }
import ./hearing { Case, Ruling, Trial }
import ./names { Remarks }
import ./terms { Terms }

const max_pending = 3

// The requirement at a position from 1, among those in force once a trial had this many amendments.
// A copy of its text could make a short complaint too large for a full server.
pub data Citation { amendments: Size, position: Int }

pub data Complaint {
  association: Text,
  member: Text,
  at: Moment,
  reason: Remarks,
  citation: Citation? = none,
}

// The applicant's period includes the moment of the complaint, and not this one.
pub fn Complaint.reply_by(self, terms: Terms) -> Moment { @at + terms.response_days * 24h }

// What an association hands in. `requirement` is a position from 1, among those in force.
pub data Submission {
  association: Text,
  member: Text,
  at: Moment,
  reason: Remarks,
  requirement: Int? = none,
}

// Returns the complaint to save. Fails unless its association has standing, the trial's time is
// running, and any requirement that it cites is in force.
pub fn Submission.admit(self, case: Case, has_standing: Bool) -> Complaint {
  if not has_standing {
    fail error.forbidden("your association can't complain in that case", code: "no_standing")
  }

  trial = case.running_trial()
  if @at >= trial.ends_at() {
    fail error.conflict("the trial's time ended at {trial.ends_at()}", code: "trial_over")
  }

  citation = @requirement.map(position => cite(trial, position))
  Complaint { association: @association, member: @member, at: @at, reason: @reason, citation }
}

// Fails unless an association that has this many complaints pending in a case may make another.
pub fn check_limit(pending: Int) {
  if pending >= max_pending {
    fail error.conflict(
      "an association has at most {max_pending} pending complaints in a case",
      code: "too_many_complaints",
    )
  }
}

// Fails with 400 unless the trial has a requirement in force at this position.
fn cite(trial: Trial, position: Int) -> Citation {
  claim succeeds == (1 <= position <= trial.conditions().requirements.size)
  claim if succeeds {
    result.text_in(trial) == trial.conditions().requirements[position - 1]
  }

  count = trial.conditions().requirements.size
  if position < 1 or position > count {
    fail error.bad_request("the trial has {count} requirements in force", code: "no_requirement")
  }

  Citation { amendments: trial.amendments.size, position }
}

pub fn Citation.text_in(self, trial: Trial) -> Text {
  conditions = if @amendments == 0 {
    trial.first_conditions
  } else {
    trial.amendments[@amendments - 1].conditions
  }

  conditions.requirements[@position - 1]
}

pub data Reply { member: Text, at: Moment, reason: Remarks }
pub Reply is Json

// `amendments_before` is how many amendments the trial had then. Their dates couldn't say which
// came later, since two changes can share a moment, and a clock can be set back.
pub data Finding { upheld: Bool, ruling: Ruling, amendments_before: Size }

// A complaint, with what has come of it so far.
pub data Dispute { complaint: Complaint, reply: Reply?, finding: Finding? }

pub type Status = pending | upheld | dismissed | lapsed

// A lapse isn't saved, so a reversal takes no longer however many complaints are pending.
pub fn Dispute.status(self, case: Case) -> Status {
  if @finding is some(finding) {
    return if finding.upheld { :upheld } else { :dismissed }
  }

  if case.stage is :on_trial(_) { :pending } else { :lapsed }
}

// Fails unless the applicant may reply now. The trial's own end makes no difference.
pub fn Dispute.check_reply(self, case: Case, now: Moment) {
  claim succeeds == (@is_pending(case) and @awaits_reply(case.terms, now))

  @check_pending(case)
  if @reply is not none {
    fail error.conflict("the complaint already has a reply", code: "already_replied")
  }

  ends = @complaint.reply_by(case.terms)
  if now >= ends {
    fail error.conflict("the period to reply ended at {ends}", code: "period_over")
  }
}

// Fails unless the panel may make a finding now.
pub fn Dispute.check_finding(self, case: Case, now: Moment) {
  claim succeeds == (@is_pending(case) and not @awaits_reply(case.terms, now))

  @check_pending(case)
  ends = @complaint.reply_by(case.terms)
  if @reply is none and now < ends {
    fail error.conflict("the applicant may reply until {ends}", code: "period_running")
  }
}

fn Dispute.check_pending(self, case: Case) {
  if @status(case) is not :pending {
    fail error.conflict("the complaint is no longer pending", code: "not_pending")
  }
}

// Fails if the complaint with this number and finding is in the way of the trial's confirmation.
pub fn check_settled(number: Int, finding: Finding?, trial: Trial) {
  claim succeeds == is_settled(finding, trial)

  found =
    finding else fail error.conflict("complaint {number} is pending", code: "complaint_pending")
  if found.upheld and trial.amendments.size <= found.amendments_before {
    fail error.conflict(
      "complaint {number} was upheld, and no amendment has followed",
      code: "complaint_upheld",
    )
  }
}

// The rest of this file is the terms that the claims use.
spec fn Dispute.is_pending(self, case: Case) -> Bool {
  @finding is none and case.stage is :on_trial(_)
}

spec fn Dispute.awaits_reply(self, terms: Terms, now: Moment) -> Bool {
  @reply is none and now < @complaint.at + terms.response_days * 24h
}

pub spec fn is_settled(finding: Finding?, trial: Trial) -> Bool {
  finding is some(found) and (not found.upheld or trial.amendments.size > found.amendments_before)
}
