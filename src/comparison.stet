// The route that compares two replays of one log frame by frame.
import format { Flat }
import json { Json }
import server/http { SignedIn }
import server/verbs { Verbs }
import ./flood { Outcome }
import ./frames { Frame, FrameView }
import ./network { Relay }
import ./paging { Listing, Wanted }
import ./pairs { Pair }
import ./replays { ReplayView }
import ./state { batch_size }

pub fn add_routes(edit router: http.Router<Text>) {
  router.with(pairs.limits, group => {
    group.read("GET /clubs/:club/replays/:id/compare/:other", compare)
  })
}

// What one rule set did with a frame. Relays are matched by name, and listed in order of it.
data OutcomeView is Json { reach: Int, duplicates: Int, repeated_by: List<Text> }

data Difference is Json { frame: Flat<FrameView>, first: OutcomeView, second: OutcomeView }

data Comparison is Json { first: ReplayView, second: ReplayView, differences: Listing<Difference> }

fn compare(caller: SignedIn<Text>, club: Str, id: Str, other: Str, wanted: Wanted) -> Comparison {
  pair = read_reports(caller, club, id, other)
  differences = wanted.page_of_batches(pair.frames(), batch_size, batch => {
    results = pair.read_batch(caller, batch)
    List.filled_by(results.first.size, at => {
      (first, second) = (results.first[at].outcome, results.second[at].outcome)
      if is_plainly_same(pair.first.relays, first, pair.second.relays, second) { return none }
      difference(
        results.first[at].frame,
        view(pair.first.relays, first),
        view(pair.second.relays, second),
      )
    })
  })

  Comparison { first: pair.first.summary, second: pair.second.summary, differences }
}

fn read_reports(
  caller: SignedIn<Text>,
  club: Str,
  first_id: Str,
  second_id: Str,
) -> Pair<ReplayView> {
  claim if succeeds { result.is_of(club, first_id, second_id) }
  claim before Pair<ReplayView>.new(state) { pairs.is_latest(state) }

  pairs.read_as_member(caller, club, (state, viewer) => {
    Pair(state, viewer, first_id, second_id, replays.view)
  })
}

// Whether the same relays repeated a frame in the same order, with as many duplicates. That's true
// of most frames in a long search, and is far quicker to tell than listing their names.
fn is_plainly_same(
  first_relays: [Relay],
  first: Outcome,
  second_relays: [Relay],
  second: Outcome,
) -> Bool {
  first.duplicates == second.duplicates
    and first.reach() == second.reach()
    and every at, sent in first.repeats {
      first_relays[sent.relay].name == second_relays[second.repeats[at].relay].name
    }
}

fn view(relays: [Relay], outcome: Outcome) -> OutcomeView {
  claim result.reach == outcome.repeats.size == result.repeated_by.size
  claim result.duplicates == outcome.duplicates

  repeated_by = outcome.repeats.map(it => it.relay).sorted().map(id => relays[id].name)
  OutcomeView { reach: outcome.reach(), duplicates: outcome.duplicates, repeated_by }
}

fn difference(frame: Frame, take first: OutcomeView, take second: OutcomeView) -> Difference? {
  if first == second { return none }

  Difference { frame: Flat(frame.view()), first, second }
}
