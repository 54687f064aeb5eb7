// Who may act in a case. Any member may read one, since hearings are a public record.
import error
import ./state { State }

// Returns the association that a member speaks for, or fails with 403.
pub fn association_of(state: State, member: Str) -> Text {
  :representative(association) = state.seats.get(member)
    else fail error.forbidden("only an association's representative may do that", code: "no_seat")

  association
}

pub fn check_applicant(state: State, member: Str, case_id: Str) {
  association = association_of(state, member)
  if error.found(state.cases.get(case_id)).applicant != association {
    fail error.forbidden("another association filed that case", code: "not_your_case")
  }
}

pub fn check_panelist(state: State, member: Str, case_id: Str) {
  if state.seats.get(member) != :panel {
    fail error.forbidden("only the panel may do that", code: "no_seat")
  }

  if state.has_spoken(case_id, member) {
    fail error.forbidden("you spoke for a party to that case", code: "party_to_case")
  }
}
