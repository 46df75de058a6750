// How much one club may keep. At a limit, a write is refused with 409 until something is removed.
import error
import ./access { Viewer }
import ./state { FrameLog, State }

const max_rule_sets = 200
const max_logs = 1_000
const max_replays = 1_000
const max_gigabytes = 10

// About what a saved `flood.Repeat` takes.
const bytes_per_repeat = 4

pub fn require_room_for_rule_set(state: State, viewer: Viewer) {
  if state.rule_sets.count_under(viewer.club()) >= max_rule_sets {
    fail refusal("a club can keep at most {max_rule_sets} rule sets")
  }
}

pub fn require_room_for_log(state: State, viewer: Viewer, log: FrameLog) {
  if state.logs.count_under(viewer.club()) >= max_logs {
    fail refusal("a club can keep at most {max_logs} logs")
  }

  require_bytes(state, viewer, log.bytes)
}

pub fn require_room_for_replay(state: State, viewer: Viewer, bytes: Int) {
  if state.replays.count_under(viewer.club()) >= max_replays {
    fail refusal("a club can keep at most {max_replays} replays")
  }

  require_bytes(state, viewer, bytes)
}

// The room that's set aside for a replay as it starts, so that none is stopped partway. Its results
// have each frame again, and every relay may repeat each one.
pub fn replay_bytes(log: FrameLog, relays: Int) -> Int {
  log.bytes + log.frames * relays * bytes_per_repeat
}

fn require_bytes(state: State, viewer: Viewer, bytes: Int) {
  logs = state.logs.all().under(viewer.club()).map(row => viewer.open(row.value()).bytes)
  replays = state.replays.all().under(viewer.club()).map(row => viewer.open(row.value()).bytes)
  if logs.sum() + replays.sum() + bytes > max_gigabytes * 1_000_000_000 {
    fail refusal("a club's logs and replays can take at most {max_gigabytes} GB")
  }
}

fn refusal(take reason: error.Sentence) -> error.Error { error.conflict(reason, code: "quota") }
