// The routes that compare two replays of one log by what each relay heard.
part proofs/relay_comparison

import error
import format { Flat }
import json { Json }
import server/http { Response, SignedIn }
import server/sheets
import server/verbs { Verbs }
import ./access { Viewer }
import ./comparison
import ./frames { Frame, FrameView }
import ./hearing { Hearing }
import ./losses { only_in_first }
import ./network { Relay, id_of }
import ./paging { Listing, Wanted }
import ./relay_report { Count, RelayRow, are_rows_of }
import ./replayer { Replayed, hears }
import ./state { Replay, State, batch_size, batches_of, database }
import ./turns { has_right_shares }

pub fn add_routes(edit router: http.Router<Text>) {
  router.with(comparison.limits, group => {
    group.read("GET /clubs/:club/replays/:id/compare/:other/relays", list)
    group.read("GET /clubs/:club/replays/:id/compare/:other/relays.csv", download)
    group.read("GET /clubs/:club/replays/:id/compare/:other/heard", list_frames)
  })
}

// `first` or `second` is null if that replay's rule set lacks the relay.
data RelayChange { relay: Text, first: RelayRow?, second: RelayRow?, lost: Int, gained: Int }
RelayChange is Json { writes_null = true }

// How many frames this relay heard in the replay `id` and not in `other`, in their first batches.
spec fn lost_by(state: State, club: Str, id: Str, other: Str, name: Str, batches: Int) -> Int {
  if batches <= 0 { return 0 }
  (firsts, seconds) =
    (state.results_at(club, id, batches - 1), state.results_at(club, other, batches - 1))
  lost_by(state, club, id, other, name, batches - 1) + only_in_first(
    relays_of(state, club, id),
    firsts,
    relays_of(state, club, other),
    seconds,
    name,
    firsts.size,
  )
}

spec fn relays_of(state: State, club: Str, id: Str) -> [Relay] {
  replay = state.replay_at(club, id) else return []
  state.relays_at(club, replay.rule_set) else []
}

// What a comparison by relay reads first. `state` is the store as it was then.
type Sides {
  state: ProofOnly<State>,
  club: Text,
  id: Text,
  other: Text,
  first: Replay,
  second: Replay,
  firsts: List<RelayRow>,
  seconds: List<RelayRow>,
  first_relays: List<Relay>,
  second_relays: List<Relay>,
}
  claim @state.replay_at(@club, @id) == @first and @state.replay_at(@club, @other) == @second
  claim @first.is_finished() and @second.is_finished() and @first.log == @second.log
  claim are_rows_of(@firsts, @state, @club, @id) and are_rows_of(@seconds, @state, @club, @other)
  claim @state.relays_at(@club, @first.rule_set) == @first_relays
  claim @state.relays_at(@club, @second.rule_set) == @second_relays

fn Sides.new(state: State, viewer: Viewer, id: Str, other: Str) -> Sides {
  claim if succeeds {
    identical(result.state, state)
      and (result.club, result.id, result.other) == (viewer.club(), id, other)
  }

  (first, second) = comparison.finished_pair(state, viewer, id, other)
  Sides {
    state: proof_only(state),
    club: viewer.club(),
    id,
    other,
    first,
    second,
    firsts: relay_report.rows(state, viewer, id),
    seconds: relay_report.rows(state, viewer, other),
    first_relays: viewer.rule_set(state, first.rule_set).relays,
    second_relays: viewer.rule_set(state, second.rule_set).relays,
  }
}

fn read_sides(caller: SignedIn<Text>, club: Str, id: Str, other: Str) -> Sides {
  comparison.read_as_member(caller, club, (state, viewer) => Sides(state, viewer, id, other))
}

// Whether each batch that has been read since was as it is in `state`. No change to the store makes
// it otherwise, by `State.follows`.
spec fn has_read_from(state: State) -> Bool {
  every comparison.read_batch(_, club, id, other, batch) returned found {
    found.0 == state.results_at(club, id, batch) and found.1 == state.results_at(club, other, batch)
  }
}

// Every relay of either rule set, in order of name.
fn changes(caller: SignedIn<Text>, sides: Sides) -> List<RelayChange> {
  spec state = sides.state
  spec batches = batches_of(sides.first.frames)
  claim if succeeds and state.is_valid() and has_read_from(state) {
    every it in result {
      it.lost == lost_by(state, sides.club, sides.id, sides.other, it.relay, batches)
        and it.gained == lost_by(state, sides.club, sides.other, sides.id, it.relay, batches)
    }
  }

  // No frame goes missing between the two sides.
  claim if succeeds
      and state.is_valid()
      and has_read_from(state)
      and has_right_shares(state, sides.club, sides.id)
      and has_right_shares(state, sides.club, sides.other) {
    every it in result {
      (it.first?.heard else 0) - it.lost + it.gained == (it.second?.heard else 0)
    }
  }

  Sides { club, id, other, first, second, firsts, seconds, .. } = sides
  names = Set.of((firsts + seconds).map(row => row.relay)).keys().sorted()
  (before, after) = (Hearing(sides.first_relays, names), Hearing(sides.second_relays, names))

  var lost = List.filled(names.size, 0), gained = List.filled(names.size, 0)
  for batch in 0..first.batches_done() {
    invariant lost.size == gained.size == names.size
    invariant if state.is_valid() and has_read_from(state) {
      every at, name in names {
        lost[at] == lost_by(state, club, id, other, name, batch)
          and gained[at] == lost_by(state, club, other, id, name, batch)
      }
    }

    (olds, news) = comparison.read_batch(caller, club, id, other, batch)
    proof if state.is_valid() { line_up(state, club, id, other, first, second) }
    losses.count_batch(edit lost, edit gained, before, olds, after, news)
  }

  proof if state.is_valid() { line_up(state, club, id, other, first, second) }
  prove every name in names {
    if state.is_valid() { is_balanced(state, club, id, other, name, batches) }
  } by {
    if state.is_valid() { balancing(state, club, id, other, name, batches) }
  }

  proof rows_count_hearing(state, club, id, first, firsts)
  proof rows_count_hearing(state, club, other, second, seconds)
  List.filled_by(names.size, at => RelayChange {
    relay: names[at],
    first: before.followed[at].map(found => firsts[found]),
    second: after.followed[at].map(found => seconds[found]),
    lost: lost[at],
    gained: gained[at],
  })
}

fn list(
  caller: SignedIn<Text>,
  club: Str,
  id: Str,
  other: Str,
  wanted: Wanted,
) -> Listing<RelayChange> {
  wanted.page_of(changes(caller, read_sides(caller, club, id, other)))
}

fn download(caller: SignedIn<Text>, club: Str, id: Str, other: Str) -> Response {
  found = changes(caller, read_sides(caller, club, id, other))
  var columns: List<Text> = ["lost", "gained"]
  for side in ["first", "second"] {
    for count in Count.all { columns.push("{side}_{count.name}") }
  }

  var sheet = relay_report.sheet_with_header(columns)
  for it in found {
    var cells: List<Text> = [it.relay, "{it.lost}", "{it.gained}"]
    for side in [it.first, it.second] {
      for count in Count.all {
        cells.push(if side is some(row) { "{row.count(count)}" } else { "" })
      }
    }

    sheet.write_row(cells)
  }

  sheets.download("relay-changes.csv", sheet)
}

// Any other text is just a name that neither rule set has.
type GivenName = Text where not it.is_empty(), "is needed"

data WhichRelay is http.Query { relay: GivenName }

type Change = lost | gained

data FrameChange is Json { frame: Flat<FrameView>, change: Change }

fn list_frames(
  caller: SignedIn<Text>,
  club: Str,
  id: Str,
  other: Str,
  which: http.Later<WhichRelay>,  // So that an outsider gets 404 with or without it.
  wanted: Wanted,
) -> Listing<FrameChange> {
  sides = read_sides(caller, club, id, other)
  name = which.read().relay.upper_ascii()
  if not (sides.firsts + sides.seconds).any(row => row.relay == name) { fail error.not_found() }

  (before, after) = (Hearing(sides.first_relays, [name]), Hearing(sides.second_relays, [name]))
  wanted.page_of_batches(sides.first.frames, batch_size, batch => {
    (olds, news) = comparison.read_batch(caller, club, id, other, batch)
    List.filled_by(olds.size, at => {
      frame_change(olds[at].frame, before.hearers(olds[at])[0], after.hearers(news[at])[0])
    })
  })
}

fn frame_change(frame: Frame, heard_before: Bool, heard_after: Bool) -> FrameChange? {
  if heard_before == heard_after { return none }

  FrameChange { frame: Flat(frame.view()), change: if heard_before { :lost } else { :gained } }
}
