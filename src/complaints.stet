// Complaints about a trial, and what comes of them. Nothing here reads the store or the clock.
import error
import ./hearing { Trial }
import ./names { Remarks }
import ./terms { Terms }

// The requirement at a position from 1, among those in force once a trial had this many amendments.
// A copy of its text could make a short complaint too large for a full server.
pub data Citation { amendments: Size, position: Int }

pub data Complaint {
  association: Text,
  member: Text,
  at: Moment,
  reason: Remarks,
  citation: Citation? = none,
}

// The applicant's period includes the moment of the complaint, and not this one.
pub fn Complaint.reply_by(self, terms: Terms) -> Moment { @at + terms.response_days * 24h }

// Fails with 400 unless the trial has a requirement in force at this position.
pub fn cite(trial: Trial, position: Int) -> Citation {
  claim succeeds == (1 <= position <= trial.conditions().requirements.size)
  claim if succeeds {
    result.text_in(trial) == trial.conditions().requirements[position - 1]
  }

  count = trial.conditions().requirements.size
  if position < 1 or position > count {
    fail error.bad_request("the trial has {count} requirements in force", code: "no_requirement")
  }

  Citation { amendments: trial.amendments.size, position }
}

pub fn Citation.text_in(self, trial: Trial) -> Text {
  conditions = if @amendments == 0 {
    trial.first_conditions
  } else {
    trial.amendments[@amendments - 1].conditions
  }

  conditions.requirements[@position - 1]
}
