// Keeps memory back for short answers, complaints and replies, since their time runs on while a
// server is full. Filings, revisions and longer reasons have to leave that room.
// api/short_writes.stet is how the short ones get in.
import error
import runtime
import ./hearing { Status }
import ./state { State, database }

const max_short_reason_bytes = 1_000

// A short answer takes about 1,250 bytes, and its idempotency key 450.
const bytes_per_notice = 2_000

// The most that a filing or a revision takes, with 999 notices and the response to its key.
const bytes_per_proposal = 500_000

// The store refuses writes from 75%. What's between is for complaints, replies and changed answers.
const percent_for_record = 60

// How many `bytes` the record could still grow by, once it had this many `proposals`. They're none
// if memory has no limit.
pub data Room { bytes: Int?, proposals: Int }

// A change can't ask the runtime, so call this just before one.
pub fn measure() -> Room {
  proposals = proposals_in(database.state())
  limit = runtime.read(:memory_limit) else return Room { bytes: none, proposals }
  in_use = runtime.read(:memory_long_lived) else panic("a runtime with a limit counts its memory")
  Room { bytes: limit / 100 * percent_for_record - in_use, proposals }
}

fn proposals_in(state: State) -> Int { state.cases.size() + state.past_revisions.size() }

// Fails with 507 unless each notice in an open case could get a short answer. One that has an
// answer counts too, since that can be replaced. So do the proposals that came after the measuring,
// since hundreds can be waiting for their turn.
pub fn Room.check(self, state: State) {
  bytes = @bytes else return
  open = state.cases.all_with_key(it => it.status, Status.open.name)
  notices = open.map(row => row.read(case => case.revision.notices.size)).sum()
  unmeasured = proposals_in(state) - @proposals
  if notices * bytes_per_notice + unmeasured * bytes_per_proposal > bytes {
    fail error.new_with_cause(507, "the memory that's left is for short reasons", :no_memory)
  }
}

// The same, but a short reason always passes.
pub fn Room.check_reason(self, state: State, reason: Str) {
  if reason.size > max_short_reason_bytes { @check(state) }
}
