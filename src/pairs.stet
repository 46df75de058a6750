// The two replays that a comparison is of. All four of its routes read them through this module.
import backoff
import error
import server/http { SignedIn }
import server/marks
import server/saved_state { Database }
import server/store
import ./access { Viewer }
import ./network { Relay }
import ./replayer { Replayed }
import ./results
import ./state { Replay, State, database }
import ./turns { carries_on }

// One page of a comparison may look through both replays from end to end. How long that takes
// depends on what else shares its core, so it goes on for as long as its caller waits.
pub const limits = http.Options { cpu: 20s, time_limit: forever }

// One of the two replays. `summary` is what the comparison shows of it as a whole: its report, or
// its figures by relay.
pub data Side<T> { id: Text, replay: Replay, relays: List<Relay>, summary: T }

// Two finished replays of one log. `state` is the store as it was when they were found.
pub type Pair<T> {
  pub readonly state: ProofOnly<State>,
  pub readonly club: Text,
  pub readonly first: Side<T>,
  pub readonly second: Side<T>,
}
  claim @first.is_finished_in(@state, @club) and @second.is_finished_in(@state, @club)
  claim @first.replay.log == @second.replay.log

spec fn Side.is_finished_in(self, state: State, club: Str) -> Bool {
  state.replay_at(club, @id) == @replay
    and @replay.is_finished()
    and state.relays_at(club, @replay.rule_set) == @relays
}

pub spec fn Pair.is_of(self, club: Str, first_id: Str, second_id: Str) -> Bool {
  @club == club and @first.id == first_id and @second.id == second_id
}

// Both replays' results for the same frames.
pub data Batch { first: List<Replayed>, second: List<Replayed> }

// Finds both replays and summarizes each. It fails if they can't be compared.
pub fn Pair.new(
  state: State,
  viewer: Viewer,
  first_id: Str,
  second_id: Str,
  summarize: pure fn(State, Viewer, Str) -> T fails error.Error allowing marks.Rows,
) -> Pair<T> {
  claim if succeeds {
    result.is_of(viewer.club(), first_id, second_id) and identical(result.state, state)
  }

  (first, second) = comparable_replays(state, viewer, first_id, second_id)
  Pair {
    state: proof_only(state),
    club: viewer.club(),
    first: side(state, viewer, first_id, first, summarize(state, viewer, first_id)),
    second: side(state, viewer, second_id, second, summarize(state, viewer, second_id)),
  }
}

fn side<T>(state: State, viewer: Viewer, id: Str, take replay: Replay, take summary: T) -> Side<T> {
  Side { id, relays: viewer.rule_set(state, replay.rule_set).relays, replay, summary }
}

pub fn Pair.frames(self) -> Int { @first.replay.frames }

// Each batch has a read of its own. A finished replay's results never change, so the batches fit
// together. If either replay has been removed, or the caller has left, this fails with 404.
pub fn Pair.read_batch(self, caller: SignedIn<Text>, batch: Int) -> Frozen<Batch> {
  claim if succeeds {
    any Database<State>.state(_) returned later {
      are_saved_results(result.first, later, @club, @first.id, batch)
        and are_saved_results(result.second, later, @club, @second.id, batch)
    }
  }

  (first_id, second_id) = (@first.id, @second.id)
  read_as_member(caller, @club, (state, viewer) => {
    _ = comparable_replays(state, viewer, first_id, second_id)
    Frozen.of(Batch {
      first: viewer.results(state, first_id, batch),
      second: viewer.results(state, second_id, batch),
    })
  })
}

spec fn are_saved_results(found: [Replayed], state: State, club: Str, id: Str, batch: Int) -> Bool {
  state.replay_at(club, id) is not none and found == state.results_at(club, id, batch)
}

// Whether the store has kept what both replays had saved, in each later state that still has them.
// That's all that a claim about several reads supposes. By `turns.other_changes_keep_it`, no change
// to the store breaks it, unless a removed replay's id comes back.
pub spec fn Pair.is_kept(self) -> Bool {
  every Database<State>.state(_) returned later {
    if later.replay_at(@club, @first.id) is not none
        and later.replay_at(@club, @second.id) is not none {
      carries_on(later, @state, @club, @first.id) and carries_on(later, @state, @club, @second.id)
    }
  }
}

// Returns the two replays, unless they can't be compared.
fn comparable_replays(
  state: State,
  viewer: Viewer,
  first_id: Str,
  second_id: Str,
) -> (Replay, Replay) {
  claim if succeeds {
    state.replay_at(viewer.club(), first_id) == result.0
      and state.replay_at(viewer.club(), second_id) == result.1
      and result.0.is_finished()
      and result.1.is_finished()
      and result.0.log == result.1.log
  }

  first = results.finished_replay(state, viewer, first_id)
  second = results.finished_replay(state, viewer, second_id)
  if first.log != second.log {
    fail error.conflict("the replays are of different logs", code: "different_logs")
  }

  (first, second)
}

// Makes one of a comparison's many short reads. A busy store may end even one of those, so it's
// tried again. Under `database.read`, that would end the whole request.
pub fn read_as_member<T: Copy + Owned>(
  caller: SignedIn<Text>,
  club: Str,
  look: pure fn(State, Viewer) -> T fails error.Error allowing marks.Rows,
) -> T {
  backoff.retry(
    () => store.read_state(
      database.state(),
      state => look(state, access.viewer_for(state, caller, club)),
    ),
    should_retry: failure => failure.status == 503,
  )
}

// Whether this is the state that the store last gave.
pub spec fn is_latest(state: State) -> Bool {
  last Database<State>.state returned found and identical(state, found.value)
}
