// The routes for a finished replay's results, frame by frame, in order of time.
import csv
import error
import json { Json }
import server/http { Request, SignedIn }
import server/sheets
import server/verbs { Verbs }
import ./access { Viewer }
import ./aliases
import ./network { Relay }
import ./paging { Listing, Wanted }
import ./replayer { Replayed }
import ./state { Replay, State, batch_size, database }

pub fn add_routes(edit router: http.Router<Text>) {
  router.read("GET /clubs/:club/replays/:id/frames", list)
  router.stream("GET /clubs/:club/replays/:id/frames.csv", download)
}

// Part of the results would pass for all of them, so none are shown before the end.
pub fn finished_replay(state: State, viewer: Viewer, id: Str) -> Replay {
  replay = viewer.replay(state, id)
  if not replay.is_finished() {
    fail error.conflict("the replay hasn't finished", code: "not_finished")
  }

  replay
}

data RepeatView is Json { relay: Text, hops_left: Int }

data FrameResult is Json {
  frame: Int,
  time: Moment,
  source: Text,
  path: Text,
  content: Text,
  reach: Int,
  duplicates: Int,
  heard: Int,
  suppressed: Int,
  repeats: List<RepeatView>,
}

fn view(relays: [Relay], replayed: Replayed) -> FrameResult {
  Replayed { frame, outcome } = replayed
  FrameResult {
    frame: frame.number,
    time: frame.at,
    source: frame.message.source,
    path: aliases.path_text(frame.path),
    content: frame.message.content,
    reach: outcome.reach(),
    duplicates: outcome.duplicates,
    heard: outcome.heard,
    suppressed: outcome.suppressed,
    repeats: outcome.repeats.map(it => RepeatView {
      relay: relays[it.relay].name,
      hops_left: it.hops_left,
    }),
  }
}

fn list(
  caller: SignedIn<Text>,
  request: Request,
  club: Str,
  id: Str,
  wanted: Wanted,
) -> Listing<FrameResult> {
  database.read(request, state => {
    viewer = access.viewer_for(state, caller, club)
    replay = finished_replay(state, viewer, id)
    relays = viewer.rule_set(state, replay.rule_set).relays
    wanted.page_of_batches(replay.frames, batch_size, batch => {
      viewer.results(state, id, batch).map(replayed => some(view(relays, replayed)))
    })
  })
}

// The largest sheet is most of a gigabyte, so it's sent a batch at a time. If the replay is removed
// meanwhile, or the caller leaves the club, the response breaks off.
fn download(caller: SignedIn<Text>, edit out: http.Stream, club: Str, id: Str, request: Request) {
  batches = database.read(request, state => {
    finished_replay(state, access.viewer_for(state, caller, club), id).batches_done()
  })

  out.send_with(http.bytes(200, sheets.content_type, []).as_attachment("replay.csv"), to => {
    var header = new_sheet()
    header.write_row(Column.all.map(column => "{column.name}"))
    to.add("\u{feff}{header.take_text()}")  // Without the mark, Excel misreads all but ASCII.
    for batch in 0..batches {
      to.add_now(database.read(request, state => {
        sheet_rows(state, access.viewer_for(state, caller, club), id, batch)
      }))
    }
  })
}

fn sheet_rows(state: State, viewer: Viewer, id: Str, batch: Int) -> Text {
  relays = viewer.rule_set(state, viewer.replay(state, id).rule_set).relays
  var sheet = new_sheet()
  for replayed in viewer.results(state, id, batch) {
    sheet.write_row(cells(view(relays, replayed)))
  }

  sheet.take_text()
}

table Column  | format: csv.ColumnFormat {
  frame       | :general
  time        | :general
  source      | :words
  path        | :words
  content     | :words
  reach       | :general
  duplicates  | :general
  heard       | :general
  suppressed  | :general
  repeated_by | :words
}

fn new_sheet() -> csv.Writer {
  csv.Writer.for_people(',', Column.all.map(column => column.format))
}

fn cells(row: FrameResult) -> List<Text> {
  Column.all.map(column => match column {
    :frame => "{row.frame}"
    :time => "{row.time}"
    :source => row.source
    :path => row.path
    :content => row.content
    :reach => "{row.reach}"
    :duplicates => "{row.duplicates}"
    :heard => "{row.heard}"
    :suppressed => "{row.suppressed}"
    :repeated_by => row.repeats.map(it => it.relay).join(" ")
  })
}
