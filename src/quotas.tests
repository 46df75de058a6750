import server/private_rows { Private }
import ./report { Report }
import ./state { Replay, RuleSet }

fn log_of(bytes: Int) -> FrameLog {
  FrameLog { name: "Day", frames: 1, bytes, first_at: Moment.epoch(), last_at: Moment.epoch() }
}

// The club "hill" has this many of everything, and each log and replay takes `bytes`.
fn holding(count: Int, bytes: Int) -> State {
  var state = State {}
  replay = Replay { rule_set: "0", log: "0", frames: 1, bytes, report: Report([]) }
  for id in 0..count {
    state.rule_sets.insert(("hill", "{id}"), Private("hill", RuleSet { name: "Usual", relays: [] }))
    state.logs.insert(("hill", "{id}"), Private("hill", log_of(bytes)))
    state.replays.insert(("hill", "{id}"), Private("hill", replay))
  }

  state
}

test "a club keeps up to 200 rule sets, 1,000 logs and 1,000 replays" {
  hill = access.runner_for("hill")
  require_room_for_rule_set(holding(199, 1), hill)
  expect require_room_for_rule_set(holding(200, 1), hill) fails error.Error { status: 409, .. }

  (nearly_full, full) = (holding(999, 1), holding(1_000, 1))
  require_room_for_log(nearly_full, hill, log_of(1))
  require_room_for_replay(nearly_full, hill, 1)
  expect require_room_for_log(full, hill, log_of(1)) fails error.Error { status: 409, .. }
  expect require_room_for_replay(full, hill, 1) fails error.Error { status: 409, .. }
}

test "a club's logs and replays share 10 GB, which no other club uses up" {
  (state, hill) = (holding(1, 4_999_999_000), access.runner_for("hill"))
  require_room_for_log(state, hill, log_of(2_000))
  require_room_for_replay(state, hill, 2_000)
  expect require_room_for_log(state, hill, log_of(2_001)) fails error.Error { status: 409, .. }
  expect require_room_for_replay(state, hill, 2_001) fails error.Error { status: 409, .. }
  require_room_for_replay(state, access.runner_for("dale"), 2_001)
}
