// The route that compares two replays of one log.
import backoff
import error
import format { Flat }
import json { Json }
import server/http { SignedIn }
import server/marks
import server/store
import server/verbs { Verbs }
import ./access { Viewer }
import ./flood { Outcome }
import ./frames { Frame, FrameView }
import ./network { Relay }
import ./paging { Listing, Wanted }
import ./replayer { Replayed }
import ./replays { ReplayView }
import ./results
import ./state { Replay, State, batch_size, database }

// One page of a comparison may look through both replays from end to end. How long that takes
// depends on what else shares its core, so it goes on for as long as its caller waits.
pub const limits = http.Options { cpu: 20s, time_limit: forever }

pub fn add_routes(edit router: http.Router<Text>) {
  router.with(limits, group => {
    group.read("GET /clubs/:club/replays/:id/compare/:other", compare)
  })
}

// What one rule set did with a frame. Relays are matched by name, and listed in order of it.
data Side is Json { reach: Int, duplicates: Int, repeated_by: List<Text> }

data Difference is Json { frame: Flat<FrameView>, first: Side, second: Side }

data Comparison is Json { first: ReplayView, second: ReplayView, differences: Listing<Difference> }

fn compare(caller: SignedIn<Text>, club: Str, id: Str, other: Str, wanted: Wanted) -> Comparison {
  (first, second, first_relays, second_relays) = read_as_member(caller, club, (state, viewer) => {
    (one, another) = finished_pair(state, viewer, id, other)
    (
      replays.view(state, viewer, id),
      replays.view(state, viewer, other),
      viewer.rule_set(state, one.rule_set).relays,
      viewer.rule_set(state, another.rule_set).relays,
    )
  })

  differences = wanted.page_of_batches(first.summary.value.frames, batch_size, batch => {
    (firsts, seconds) = read_batch(caller, club, id, other, batch)
    List.filled_by(firsts.size, at => {
      (was, now) = (firsts[at].outcome, seconds[at].outcome)
      if is_plainly_same(first_relays, was, second_relays, now) { return none }
      difference(firsts[at].frame, side(first_relays, was), side(second_relays, now))
    })
  })

  Comparison { first, second, differences }
}

// Makes one of a comparison's many short reads. A busy store may end even one of those, so it's
// tried again. Under `database.read`, that would end the whole request.
pub fn read_as_member<T: Copy + Owned>(
  caller: SignedIn<Text>,
  club: Str,
  look: pure fn(State, Viewer) -> T fails error.Error allowing marks.Rows,
) -> T {
  backoff.retry(
    () => store.read_state(
      database.state(),
      state => look(state, access.viewer_for(state, caller, club)),
    ),
    should_retry: failure => failure.status == 503,
  )
}

// Returns one batch of each replay's results, in a read of its own. A finished replay's results
// never change, so the batches fit together. If either has been removed, this fails with 404.
pub fn read_batch(
  caller: SignedIn<Text>,
  club: Str,
  id: Str,
  other: Str,
  batch: Int,
) -> Frozen<(List<Replayed>, List<Replayed>)> {
  read_as_member(caller, club, (state, viewer) => {
    _ = finished_pair(state, viewer, id, other)
    Frozen.of((viewer.results(state, id, batch), viewer.results(state, other, batch)))
  })
}

// Returns the two replays, unless they can't be compared.
pub fn finished_pair(state: State, viewer: Viewer, id: Str, other: Str) -> (Replay, Replay) {
  claim if succeeds {
    state.replay_at(viewer.club(), id) == result.0
      and state.replay_at(viewer.club(), other) == result.1
      and result.0.is_finished()
      and result.1.is_finished()
      and result.0.log == result.1.log
  }

  first = results.finished_replay(state, viewer, id)
  second = results.finished_replay(state, viewer, other)
  if first.log != second.log {
    fail error.conflict("the replays are of different logs", code: "different_logs")
  }

  (first, second)
}

// Whether the same relays repeated a frame in the same order, with as many duplicates. That's true
// of most frames in a long search, and is far quicker to tell than listing their names.
fn is_plainly_same(
  first_relays: [Relay],
  first: Outcome,
  second_relays: [Relay],
  second: Outcome,
) -> Bool {
  first.duplicates == second.duplicates
    and first.reach() == second.reach()
    and every at, sent in first.repeats {
      first_relays[sent.relay].name == second_relays[second.repeats[at].relay].name
    }
}

fn side(relays: [Relay], outcome: Outcome) -> Side {
  claim result.reach == outcome.repeats.size == result.repeated_by.size
  claim result.duplicates == outcome.duplicates

  repeated_by = outcome.repeats.map(it => it.relay).sorted().map(id => relays[id].name)
  Side { reach: outcome.reach(), duplicates: outcome.duplicates, repeated_by }
}

fn difference(frame: Frame, take first: Side, take second: Side) -> Difference? {
  if first == second { return none }

  Difference { frame: Flat(frame.view()), first, second }
}
