import ./docket
import ./samples { application, on_day, proposal, route }
import ./terms { Terms }

// Each of two cases gives notice to Paco and Cubao.
fn with_four_notices() -> State {
  var state = State {}
  for name in ["paco", "cubao"] { state.routes.put(name, route(name, [1, 2])) }
  for id in ["first", "second"] {
    docket.file(edit state, id, "ana", application("tondo", id, [1, 2]), Terms {}, on_day(0))
  }

  state
}

test "room is kept for each notice of an open case's latest revision" {
  var state = with_four_notices()
  Room { bytes: 8_000, proposals: 2 }.check(state)
  Room { bytes: none, proposals: 2 }.check(state)
  expect Room { bytes: 7_999, proposals: 2 }.check(state) fails error.Error { status: 507, .. }

  docket.revise(edit state, "first", "ana", proposal([1, 2, 3]), on_day(1))
  docket.withdraw(edit state, "second", on_day(1))
  Room { bytes: 4_000, proposals: 3 }.check(state)
  expect Room { bytes: 3_999, proposals: 3 }.check(state) fails error.Error { status: 507, .. }
}

test "a proposal that came after the measuring counts as the largest" {
  state = with_four_notices()
  Room { bytes: 508_000, proposals: 1 }.check(state)
  expect Room { bytes: 507_999, proposals: 1 }.check(state) fails error.Error { status: 507, .. }
}

test "a reason of up to 1,000 bytes needs no room" {
  (state, room) = (with_four_notices(), Room { bytes: -1, proposals: 2 })
  room.check_reason(state, "ñ".repeat(500))
  expect room.check_reason(state, "ñ".repeat(500) + "n") fails error.Error { status: 507, .. }
}
