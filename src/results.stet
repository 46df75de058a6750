// The routes for a finished replay's results, frame by frame, in order of time.
import csv
import error
import format { Flat }
import json { Json }
import server/http { Request, SignedIn }
import server/sheets
import server/verbs { Verbs }
import ./access { Viewer }
import ./frames { FrameView }
import ./network { Relay }
import ./paging { Listing, Wanted }
import ./replayer { Replayed }
import ./state { Replay, State, batch_size, batches_of, database }

pub fn add_routes(edit router: http.Router<Text>) {
  router.read("GET /clubs/:club/replays/:id/frames", list)
  router.stream("GET /clubs/:club/replays/:id/frames.csv", download)
}

// Part of the results would pass for all of them, so none are shown before the end.
pub fn finished_replay(state: State, viewer: Viewer, id: Str) -> Replay {
  claim if succeeds {
    state.replay_at(viewer.club(), id) == result and result.is_finished()
  }

  replay = viewer.replay(state, id)
  if not replay.is_finished() {
    fail error.conflict("the replay hasn't finished", code: "not_finished")
  }

  replay
}

data RepeatView is Json { relay: Text, hops_left: Int }

data FrameResult is Json {
  frame: Flat<FrameView>,
  reach: Int,
  duplicates: Int,
  heard: Int,
  suppressed: Int,
  repeats: List<RepeatView>,
}

// Whether this row gives that result's counts and repeats, with a reach of at most the relays.
spec fn FrameResult.shows(self, relays: [Relay], replayed: Replayed) -> Bool {
  Replayed { frame, outcome } = replayed
  @frame.value.number == frame.number
    and @reach == outcome.repeats.size == @repeats.size
    and @reach <= relays.size
    and (@duplicates, @heard, @suppressed)
      == (outcome.duplicates, outcome.heard, outcome.suppressed)
    and every at, sent in outcome.repeats {
      relays.get(sent.relay)?.name == @repeats[at].relay
        and @repeats[at].hops_left == sent.hops_left
    }
}

// The rows for one batch of a replay, from which both its JSON and its sheet are made.
fn batch_rows(state: State, viewer: Viewer, id: Str, batch: Int) -> List<FrameResult> {
  spec saved = state.results_at(viewer.club(), id, batch)
  claim if succeeds and state.is_valid() {
    state.replay_at(viewer.club(), id) is some(replay)
      and state.relays_at(viewer.club(), replay.rule_set) is some(relays)
      and if 0 <= batch < batches_of(replay.report.totals.frames) {
        result.size == saved.size and every at, row in result { row.shows(relays, saved[at]) }
      }
  }

  relays = viewer.rule_set(state, viewer.replay(state, id).rule_set).relays
  viewer.results(state, id, batch).map(replayed => view(relays, replayed))
}

fn view(relays: [Relay], replayed: Replayed) -> FrameResult {
  claim if replayed.outcome.repeats.size <= relays.size { result.shows(relays, replayed) }

  Replayed { frame, outcome } = replayed
  FrameResult {
    frame: Flat(frame.view()),
    reach: outcome.reach(),
    duplicates: outcome.duplicates,
    heard: outcome.heard,
    suppressed: outcome.suppressed,
    repeats: outcome.repeats.map(it => RepeatView {
      relay: relays[it.relay].name,
      hops_left: it.hops_left,
    }),
  }
}

fn list(
  caller: SignedIn<Text>,
  request: Request,
  club: Str,
  id: Str,
  wanted: Wanted,
) -> Listing<FrameResult> {
  database.read(request, state => page(state, access.viewer_for(state, caller, club), id, wanted))
}

fn page(state: State, viewer: Viewer, id: Str, wanted: Wanted) -> Listing<FrameResult> {
  claim if succeeds and state.is_valid() {
    state.replay_at(viewer.club(), id) is some(replay)
      and state.relays_at(viewer.club(), replay.rule_set) is some(relays)
      and every row in result.items { row.reach <= relays.size }
  }

  wanted.page_of_batches(finished_replay(state, viewer, id).frames, batch_size, batch => {
    batch_rows(state, viewer, id, batch).map(row => some(row))
  })
}

// The largest sheet is most of a gigabyte, so it's sent a batch at a time. If the replay is removed
// meanwhile, or the caller leaves the club, the response breaks off.
fn download(caller: SignedIn<Text>, edit out: http.Stream, club: Str, id: Str, request: Request) {
  batches = database.read(request, state => {
    finished_replay(state, access.viewer_for(state, caller, club), id).batches_done()
  })

  out.send_with(http.bytes(200, sheets.content_type, []).as_attachment("replay.csv"), to => {
    var header = blank_sheet()
    header.write_row(Column.all.map(column => "{column.name}"))
    to.add("\u{feff}{header.take_text()}")  // Without the mark, Excel misreads all but ASCII.
    for batch in 0..batches {
      to.add_now(database.read(request, state => {
        sheet_rows(state, access.viewer_for(state, caller, club), id, batch)
      }))
    }
  })
}

fn sheet_rows(state: State, viewer: Viewer, id: Str, batch: Int) -> Text {
  var sheet = blank_sheet()
  for row in batch_rows(state, viewer, id, batch) { sheet.write_row(cells(row)) }
  sheet.take_text()
}

table Column  | format: csv.ColumnFormat {
  frame       | :general
  time        | :general
  source      | :words
  path        | :words
  content     | :words
  reach       | :general
  duplicates  | :general
  heard       | :general
  suppressed  | :general
  repeated_by | :words
}

fn blank_sheet() -> csv.Writer {
  csv.Writer.for_people(',', Column.all.map(column => column.format))
}

fn cells(row: FrameResult) -> List<Text> {
  claim result.size == Column.all.size
  claim result[Int(Column.reach)] == "{row.reach}"
  claim result[Int(Column.duplicates)] == "{row.duplicates}"

  frame = row.frame.value
  Column.all.map(column => match column {
    :frame => "{frame.number}"
    :time => "{frame.time}"
    :source => frame.source
    :path => frame.path
    :content => frame.content
    :reach => "{row.reach}"
    :duplicates => "{row.duplicates}"
    :heard => "{row.heard}"
    :suppressed => "{row.suppressed}"
    :repeated_by => row.repeats.map(it => it.relay).join(" ")
  })
}
