// The routes that compare two replays of one log by what each relay heard.
import error
import json { Json }
import server/http { Request, Response, SignedIn }
import server/sheets
import server/verbs { Verbs }
import ./access { Viewer }
import ./aliases
import ./comparison
import ./frames { Frame }
import ./hearing { Hearing }
import ./paging { Listing, Wanted }
import ./relay_report { Count, RelayRow }
import ./replayer { Replayed }
import ./state { State, batch_size, database }

pub fn add_routes(edit router: http.Router<Text>) {
  // Each of these may look through both replays from end to end. That takes seconds for the
  // largest, and several at once may have to share one core.
  router.with(http.Options { cpu: 20s, time_limit: 5m }, group => {
    group.read("GET /clubs/:club/replays/:id/compare/:other/relays", list)
    group.read("GET /clubs/:club/replays/:id/compare/:other/relays.csv", download)
    group.read("GET /clubs/:club/replays/:id/compare/:other/heard", list_frames)
  })
}

// `first` or `second` is null if that replay's rule set lacks the relay.
data RelayChange { relay: Text, first: RelayRow?, second: RelayRow?, lost: Int, gained: Int }
RelayChange is Json { writes_null = true }

// Every relay of either rule set, in order of name.
fn changes(state: State, viewer: Viewer, id: Str, other: Str) -> List<RelayChange> {
  (first, second) = comparison.finished_pair(state, viewer, id, other)
  firsts = relay_report.rows(state, viewer, id)
  seconds = relay_report.rows(state, viewer, other)
  names = Set.of((firsts + seconds).map(row => row.relay)).keys().sorted()
  before = Hearing(viewer.rule_set(state, first.rule_set).relays, names)
  after = Hearing(viewer.rule_set(state, second.rule_set).relays, names)

  var lost = List.filled(names.size, 0), gained = List.filled(names.size, 0)
  for batch in 0..first.batches_done() {
    (olds, news) = (viewer.results(state, id, batch), viewer.results(state, other, batch))
    for at in 0..olds.size {
      count_changes(edit lost, edit gained, before.hearers(olds[at]), after.hearers(news[at]))
    }
  }

  List.filled_by(names.size, at => RelayChange {
    relay: names[at],
    first: firsts.last_where(row => row.relay == names[at]),
    second: seconds.last_where(row => row.relay == names[at]),
    lost: lost[at],
    gained: gained[at],
  })
}

fn count_changes(edit lost: [Int], edit gained: [Int], before: [Bool], after: [Bool]) {
  require lost.size == gained.size == before.size == after.size

  for at in 0..lost.size {
    lost[at] += Int(before[at] and not after[at])
    gained[at] += Int(after[at] and not before[at])
  }
}

fn list(
  caller: SignedIn<Text>,
  request: Request,
  club: Str,
  id: Str,
  other: Str,
  wanted: Wanted,
) -> Listing<RelayChange> {
  database.read(request, state => {
    wanted.page_of(changes(state, access.viewer_for(state, caller, club), id, other))
  })
}

fn download(caller: SignedIn<Text>, request: Request, club: Str, id: Str, other: Str) -> Response {
  found = database.read(request, state => {
    changes(state, access.viewer_for(state, caller, club), id, other)
  })

  var columns: List<Text> = ["lost", "gained"]
  for side in ["first", "second"] {
    for count in Count.all { columns.push("{side}_{count.name}") }
  }

  var sheet = relay_report.new_sheet(columns)
  for it in found {
    var cells: List<Text> = [it.relay, "{it.lost}", "{it.gained}"]
    for side in [it.first, it.second] {
      for count in Count.all {
        cells.push(if side is some(row) { "{row.count(count)}" } else { "" })
      }
    }

    sheet.write_row(cells)
  }

  sheets.download("relay-changes.csv", sheet)
}

// Any other text is just a name that neither rule set has.
type GivenName = Text where not it.is_empty(), "is needed"

data WhichRelay is http.Query { relay: GivenName }

type Change = lost | gained

data FrameChange is Json {
  frame: Int,
  time: Moment,
  source: Text,
  path: Text,
  content: Text,
  change: Change,
}

fn list_frames(
  caller: SignedIn<Text>,
  request: Request,
  club: Str,
  id: Str,
  other: Str,
  which: http.Later<WhichRelay>,  // So that an outsider gets 404 with or without it.
  wanted: Wanted,
) -> Listing<FrameChange> {
  database.read(request, state => {
    viewer = access.viewer_for(state, caller, club)
    (first, second) = comparison.finished_pair(state, viewer, id, other)
    rows = relay_report.rows(state, viewer, id) + relay_report.rows(state, viewer, other)
    name = which.read().relay.upper_ascii()
    if not rows.any(row => row.relay == name) { fail error.not_found() }

    before = Hearing(viewer.rule_set(state, first.rule_set).relays, [name])
    after = Hearing(viewer.rule_set(state, second.rule_set).relays, [name])
    wanted.page_of_batches(first.frames, batch_size, batch => {
      (olds, news) = (viewer.results(state, id, batch), viewer.results(state, other, batch))
      List.filled_by(olds.size, at => {
        frame_change(olds[at].frame, before.hearers(olds[at])[0], after.hearers(news[at])[0])
      })
    })
  })
}

fn frame_change(frame: Frame, heard_before: Bool, heard_after: Bool) -> FrameChange? {
  if heard_before == heard_after { return none }

  FrameChange {
    frame: frame.number,
    time: frame.at,
    source: frame.message.source,
    path: aliases.path_text(frame.path),
    content: frame.message.content,
    change: if heard_before { :lost } else { :gained },
  }
}
