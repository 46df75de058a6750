// Who may do what. Handlers look inside rows only through these functions, and don't test the
// caller themselves.
import error
import server/http { SignedIn }
import server/private_rows { Private, Reader }
import server/saved_state { Tx }
import ./frames { Frame }
import ./replayer { Replayed }
import ./shares { Share }
import ./state { BatchKey, FrameLog, Key, Replay, RuleSet, State }

// The right to work with one club's rows, which each of its members has.
pub check Viewer { reader: Reader }

// Someone who isn't a member gets 404, as if the club didn't exist.
pub fn viewer_for(state: State, caller: SignedIn<Text>, club: Str) -> Viewer {
  claim succeeds == state.roles.has((caller.id, club))
  claim if succeeds { result.reader.owner == club }

  if not state.roles.has((caller.id, club)) { fail error.not_found() }
  Viewer { reader: private_rows.read_as(club) }
}

// The same inside a change, where `State.rules` knows the caller as `tx.user_id`.
pub fn writer_for(state: State, tx: Tx, club: Str) -> Viewer {
  claim succeeds == state.roles.has((tx.user_id, club))
  claim if succeeds { result.reader.owner == club }

  if not state.roles.has((tx.user_id, club)) { fail error.not_found() }
  Viewer { reader: private_rows.read_as(club) }
}

// For the background work on a club's replay. package.stet keeps this from the routes.
pub fn runner_for(club: Str) -> Viewer { Viewer { reader: private_rows.read_as(club) } }

pub fn Viewer.club(self) -> Str { @reader.owner }

pub fn Viewer.key(self, id: Str) -> Key { (@club(), id) }

pub fn Viewer.batch_key(self, id: Str, batch: Int) -> BatchKey { (@club(), id, batch) }

// Looks inside a row that was stored under the viewer's club.
pub fn Viewer.open<T>(self, stored: Private<T>) -> read T {
  from stored

  stored.read(@reader) else panic("a row is stored under the club that it belongs to")
}

pub fn Viewer.rule_set(self, state: State, id: Str) -> RuleSet {
  claim if succeeds { state.relays_at(@club(), id) == result.relays }

  @open(error.found(state.rule_sets.get(@key(id))))
}

pub fn Viewer.log(self, state: State, id: Str) -> FrameLog {
  claim if succeeds { state.log_at(@club(), id) == result }

  @open(error.found(state.logs.get(@key(id))))
}

pub fn Viewer.replay(self, state: State, id: Str) -> Replay {
  claim if succeeds { state.replay_at(@club(), id) == result }

  @open(error.found(state.replays.get(@key(id))))
}

pub fn Viewer.frames(self, state: State, log: Str, batch: Int) -> List<Frame> {
  claim result == state.frames_at(@club(), log, batch)

  @open(state.frames.get(@batch_key(log, batch)) else panic("a log has all of its batches"))
}

pub fn Viewer.results(self, state: State, replay: Str, batch: Int) -> List<Replayed> {
  claim result == state.results_at(@club(), replay, batch)

  @open(state.results.get(@batch_key(replay, batch)) else panic("a batch that's done is saved"))
}

// Returns none for a replay that was started before shares were kept.
pub fn Viewer.shares(self, state: State, replay: Str) -> List<Share>? {
  claim result == state.shares_at(@club(), replay)

  @open(try state.shares.get(@key(replay)))
}

pub fn require_owner(state: State, tx: Tx, club: Str) {
  if error.found(state.roles.get((tx.user_id, club))) is not :owner {
    fail error.forbidden("only the club's owner may do that", code: "not_owner")
  }
}

// Anyone may leave a club, but only its owner may remove someone else.
pub fn require_may_remove(state: State, tx: Tx, club: Str, member: Str) {
  if member != tx.user_id { require_owner(state, tx, club) }
}
