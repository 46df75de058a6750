// The route that compares two replays of one log.
import error
import json { Json }
import server/http { Request, SignedIn }
import server/verbs { Verbs }
import ./access { Viewer }
import ./aliases
import ./flood { Outcome }
import ./frames { Frame }
import ./network { Relay }
import ./paging { Listing, Wanted }
import ./replayer { Replayed }
import ./replays { ReplayView }
import ./results
import ./state { Replay, State, batch_size, database }

pub fn add_routes(edit router: http.Router<Text>) {
  // If few frames differ, one page has to look through the whole log.
  router.with(http.Options { cpu: 20s }, group => {
    group.read("GET /clubs/:club/replays/:id/compare/:other", compare)
  })
}

// What one rule set did with a frame. Relays are matched by name, and listed in order of it.
data Side is Json { reach: Int, duplicates: Int, repeated_by: List<Text> }

data Difference is Json {
  frame: Int,
  time: Moment,
  source: Text,
  path: Text,
  content: Text,
  first: Side,
  second: Side,
}

data Comparison is Json { first: ReplayView, second: ReplayView, differences: Listing<Difference> }

fn compare(
  caller: SignedIn<Text>,
  request: Request,
  club: Str,
  id: Str,
  other: Str,
  wanted: Wanted,
) -> Comparison {
  database.read(request, state => {
    viewer = access.viewer_for(state, caller, club)
    (first, second) = finished_pair(state, viewer, id, other)
    first_relays = viewer.rule_set(state, first.rule_set).relays
    second_relays = viewer.rule_set(state, second.rule_set).relays
    differences = wanted.page_of_batches(first.frames, batch_size, batch => {
      (firsts, seconds) = (viewer.results(state, id, batch), viewer.results(state, other, batch))
      List.filled_by(firsts.size, at => {
        difference(
          firsts[at].frame,
          side(first_relays, firsts[at].outcome),
          side(second_relays, seconds[at].outcome),
        )
      })
    })

    Comparison {
      first: replays.view(state, viewer, id),
      second: replays.view(state, viewer, other),
      differences,
    }
  })
}

// Returns one batch of each replay's results, in a read of its own. A finished replay's results
// never change, so the batches fit together. If either has been removed, this fails with 404.
pub fn read_batch(
  caller: SignedIn<Text>,
  request: Request,
  club: Str,
  id: Str,
  other: Str,
  batch: Int,
) -> (List<Replayed>, List<Replayed>) {
  database.read(request, state => {
    viewer = access.viewer_for(state, caller, club)
    _ = finished_pair(state, viewer, id, other)
    (viewer.results(state, id, batch), viewer.results(state, other, batch))
  })
}

// Returns the two replays, unless they can't be compared.
pub fn finished_pair(state: State, viewer: Viewer, id: Str, other: Str) -> (Replay, Replay) {
  claim if succeeds {
    state.replay_at(viewer.club(), id) == result.0
      and state.replay_at(viewer.club(), other) == result.1
      and result.0.is_finished()
      and result.1.is_finished()
      and result.0.log == result.1.log
  }

  first = results.finished_replay(state, viewer, id)
  second = results.finished_replay(state, viewer, other)
  if first.log != second.log {
    fail error.conflict("the replays are of different logs", code: "different_logs")
  }

  (first, second)
}

fn side(relays: [Relay], outcome: Outcome) -> Side {
  claim result.reach == outcome.repeats.size == result.repeated_by.size
  claim result.duplicates == outcome.duplicates

  repeated_by = outcome.repeats.map(it => it.relay).sorted().map(id => relays[id].name)
  Side { reach: outcome.reach(), duplicates: outcome.duplicates, repeated_by }
}

fn difference(frame: Frame, take first: Side, take second: Side) -> Difference? {
  if first == second { return none }

  Difference {
    frame: frame.number,
    time: frame.at,
    source: frame.message.source,
    path: aliases.path_text(frame.path),
    content: frame.message.content,
    first,
    second,
  }
}
