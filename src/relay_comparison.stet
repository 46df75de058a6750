// The routes that compare two replays of one log by what each relay heard.
part proofs/relay_comparison

import error
import format { Flat }
import json { Json }
import server/http { Response, SignedIn }
import server/sheets
import server/verbs { Verbs }
import ./access { Viewer }
import ./frames { Frame, FrameView }
import ./hearing { Hearing }
import ./losses { only_in_first }
import ./network { Relay, id_of }
import ./paging { Listing, Wanted }
import ./pairs { Pair }
import ./relay_report { Count, RelayRow, are_rows_of }
import ./replayer { Replayed, hears }
import ./state { Replay, State, batch_size, batches_of }
import ./turns { has_right_shares }

pub fn add_routes(edit router: http.Router<Text>) {
  router.with(pairs.limits, group => {
    group.read("GET /clubs/:club/replays/:id/compare/:other/relays", list)
    group.read("GET /clubs/:club/replays/:id/compare/:other/relays.csv", download)
    group.read("GET /clubs/:club/replays/:id/compare/:other/heard", list_frames)
  })
}

// `first` or `second` is null if that replay's rule set lacks the relay.
data RelayChange { relay: Text, first: RelayRow?, second: RelayRow?, lost: Int, gained: Int }
RelayChange is Json { writes_null = true }

// How many frames this relay heard in the replay `first` and not in `second`, in this many batches.
spec fn lost_by(state: State, club: Str, first: Str, second: Str, name: Str, batches: Int) -> Int {
  if batches <= 0 { return 0 }
  first_results = state.results_at(club, first, batches - 1)
  lost_by(state, club, first, second, name, batches - 1) + only_in_first(
    relays_of(state, club, first),
    first_results,
    relays_of(state, club, second),
    state.results_at(club, second, batches - 1),
    name,
    first_results.size,
  )
}

spec fn relays_of(state: State, club: Str, id: Str) -> [Relay] {
  replay = state.replay_at(club, id) else return []
  state.relays_at(club, replay.rule_set) else []
}

// A pair whose summaries are its replays' figures by relay.
type RelayPair = Pair<List<RelayRow>>

spec fn has_saved_rows(pair: RelayPair) -> Bool {
  are_rows_of(pair.first.summary, pair.state, pair.club, pair.first.id)
    and are_rows_of(pair.second.summary, pair.state, pair.club, pair.second.id)
}

fn read_figures(caller: SignedIn<Text>, club: Str, first_id: Str, second_id: Str) -> RelayPair {
  claim if succeeds {
    result.is_of(club, first_id, second_id) and has_saved_rows(result)
  }

  claim before Pair<List<RelayRow>>.new(state) { pairs.is_latest(state) }

  pairs.read_as_member(caller, club, (state, viewer) => {
    find_figures(state, viewer, first_id, second_id)
  })
}

fn find_figures(state: State, viewer: Viewer, first_id: Str, second_id: Str) -> RelayPair {
  claim if succeeds {
    result.is_of(viewer.club(), first_id, second_id) and has_saved_rows(result)
  }

  Pair(state, viewer, first_id, second_id, relay_report.rows)
}

// Every relay of either rule set, in order of name.
fn relay_names(pair: RelayPair) -> List<Text> {
  Set.of((pair.first.summary + pair.second.summary).map(row => row.relay)).keys().sorted()
}

fn changes(caller: SignedIn<Text>, pair: RelayPair) -> List<RelayChange> {
  proved require has_saved_rows(pair)
  spec state = pair.state
  spec club = pair.club
  spec first = pair.first
  spec second = pair.second
  spec batches = batches_of(pair.frames())
  claim if succeeds and state.is_valid() and pair.is_kept() {
    every it in result {
      it.lost == lost_by(state, club, first.id, second.id, it.relay, batches)
        and it.gained == lost_by(state, club, second.id, first.id, it.relay, batches)
    }
  }

  // No frame goes missing between the two sides.
  claim if succeeds
      and state.is_valid()
      and pair.is_kept()
      and has_right_shares(state, club, first.id)
      and has_right_shares(state, club, second.id) {
    every it in result {
      (it.first?.heard else 0) - it.lost + it.gained == (it.second?.heard else 0)
    }
  }

  names = relay_names(pair)
  (in_first, in_second) = (Hearing(pair.first.relays, names), Hearing(pair.second.relays, names))

  var lost = List.filled(names.size, 0), gained = List.filled(names.size, 0)
  for batch in 0..pair.first.replay.batches_done() {
    invariant lost.size == gained.size == names.size
    invariant if state.is_valid() and pair.is_kept() {
      every at, name in names {
        lost[at] == lost_by(state, club, first.id, second.id, name, batch)
          and gained[at] == lost_by(state, club, second.id, first.id, name, batch)
      }
    }

    results = pair.read_batch(caller, batch)
    proof if state.is_valid() { line_up(pair) }
    losses.count_batch(edit lost, edit gained, in_first, results.first, in_second, results.second)
  }

  proof if state.is_valid() { line_up(pair) }
  prove every name in names {
    if state.is_valid() { is_balanced(state, club, first.id, second.id, name, batches) }
  } by {
    if state.is_valid() { balancing(state, club, first.id, second.id, name, batches) }
  }

  proof rows_count_hearing(state, club, first.id, first.replay, first.summary)
  proof rows_count_hearing(state, club, second.id, second.replay, second.summary)
  List.filled_by(names.size, at => RelayChange {
    relay: names[at],
    first: in_first.followed[at].map(found => pair.first.summary[found]),
    second: in_second.followed[at].map(found => pair.second.summary[found]),
    lost: lost[at],
    gained: gained[at],
  })
}

fn list(
  caller: SignedIn<Text>,
  club: Str,
  id: Str,
  other: Str,
  wanted: Wanted,
) -> Listing<RelayChange> {
  wanted.page_of(changes(caller, read_figures(caller, club, id, other)))
}

fn download(caller: SignedIn<Text>, club: Str, id: Str, other: Str) -> Response {
  found = changes(caller, read_figures(caller, club, id, other))
  var columns: List<Text> = ["lost", "gained"]
  for side in ["first", "second"] {
    for count in Count.all { columns.push("{side}_{count.name}") }
  }

  var sheet = relay_report.sheet_with_header(columns)
  for it in found {
    var cells: List<Text> = [it.relay, "{it.lost}", "{it.gained}"]
    for side in [it.first, it.second] {
      for count in Count.all {
        cells.push(if side is some(row) { "{row.count(count)}" } else { "" })
      }
    }

    sheet.write_row(cells)
  }

  sheets.download("relay-changes.csv", sheet)
}

// Any other text is just a name that neither rule set has.
type GivenName = Text where not it.is_empty(), "is needed"

data WhichRelay is http.Query { relay: GivenName }

type Change = lost | gained

data FrameChange is Json { frame: Flat<FrameView>, change: Change }

fn list_frames(
  caller: SignedIn<Text>,
  club: Str,
  id: Str,
  other: Str,
  which: http.Later<WhichRelay>,  // So that an outsider gets 404 with or without it.
  wanted: Wanted,
) -> Listing<FrameChange> {
  pair = read_figures(caller, club, id, other)
  name = which.read().relay.upper_ascii()
  if not relay_names(pair).has(name) { fail error.not_found() }

  (in_first, in_second) = (Hearing(pair.first.relays, [name]), Hearing(pair.second.relays, [name]))
  wanted.page_of_batches(pair.frames(), batch_size, batch => {
    results = pair.read_batch(caller, batch)
    List.filled_by(results.first.size, at => {
      (first, second) = (results.first[at], results.second[at])
      frame_change(first.frame, in_first.hearers(first)[0], in_second.hearers(second)[0])
    })
  })
}

fn frame_change(frame: Frame, heard_in_first: Bool, heard_in_second: Bool) -> FrameChange? {
  if heard_in_first == heard_in_second { return none }

  FrameChange { frame: Flat(frame.view()), change: if heard_in_first { :lost } else { :gained } }
}
