// The routes for a club's frame logs. One can't be edited, so a replay's frames never change.
import error
import json { Json }
import tasks
import server/http { Created, Reply, Request, Response, SignedIn }
import server/private_rows { Private }
import server/slots
import server/verbs { Verbs }
import ./access
import ./frames { Frame, Timeline }
import ./paging { Listing, Wanted }
import ./quotas
import ./replays
import ./state { BatchKey, FrameLog, Leftovers, Name, State, batch_size, batches_of, database }

const max_bytes = 32 << 20

// Parsing takes many times an upload's size in memory, so only this much is parsed at once. It
// leaves room for small uploads beside two of the largest, and one person gets `max_bytes` of it.
const max_bytes_parsing = 80 << 20

// Long enough for a month of the largest logs to go first.
const max_wait = 4m

pub fn add_routes(edit router: http.Router<Text>) {
  limits = http.Options { max_body: max_bytes, memory: 1 << 30, cpu: 10s, time_limit: 10m }
  router.with(limits, group => group.write("POST /clubs/:club/logs", create))

  router.read("GET /clubs/:club/logs", list)
  router.read("GET /clubs/:club/logs/:id", show)
  router.write("DELETE /clubs/:club/logs/:id", delete)
}

data NewLog is http.Query { name: Name }
data LogView is Json { id: Text, name: Text, frames: Int, first_at: Moment, last_at: Moment }

fn view(id: Str, log: FrameLog) -> LogView {
  LogView { id, name: log.name, frames: log.frames, first_at: log.first_at, last_at: log.last_at }
}

fn create(
  caller: SignedIn<Text>,
  request: Request,
  club: Str,
  new: NewLog,
  body: http.Body,
) -> Response {
  _ = access.viewer_for(database.state(), caller, club)  // Don't parse a stranger's upload.
  size = body.bytes.size
  with_room_to_parse(size, () => {
    parsed = request.compute(() => Frozen.of(frames.parse_log(body.bytes)))
    paced(() => save(caller, request, club, new.name, size, parsed))
  })
}

fn with_room_to_parse(size: Size, upload: fn() -> Response fails error.Error) -> Response {
  slots.run_when_free_by_size("logs", size, max_bytes_parsing, max_wait, max_bytes, () => {
    refuse_at_shutdown()
    upload()
  }) else fail too_many_uploads()
}

// Every other writer waits while a log is saved, and a replay has to write at each turn. So logs
// are saved one at a time, and each then leaves the store to others for as long as it took.
fn paced(save_log: fn() -> Response fails error.Error) -> Response {
  slots.run_when_free("saving a log", () => 1, max_wait, () => {
    refuse_at_shutdown()
    began = Clock.monotonic()
    response = save_log()
    _ = tasks.sleep(Clock.monotonic() - began)
    response
  }) else fail too_many_uploads()
}

// A shutdown wouldn't wait for a long queue, and would cut off the upload that was being saved.
fn refuse_at_shutdown() {
  if http.is_draining() { fail error.new(503, "the server is shutting down") }
}

fn too_many_uploads() -> error.Error { error.new(503, "too many logs are being uploaded") }

fn save(
  caller: SignedIn<Text>,
  request: Request,
  club: Str,
  name: Name,
  bytes: Int,
  parsed: Frozen<Timeline>,
) -> Response {
  database.write(request, caller, (state, tx) => {
    viewer = access.writer_for(state, tx, club)
    log = FrameLog {
      name,
      frames: parsed.frames.size,
      bytes,
      first_at: parsed.frames[0].at,
      last_at: parsed.frames[parsed.frames.size - 1].at,
    }

    quotas.require_room_for_log(state, viewer, log)
    id = state.new_id(edit tx, viewer.club())
    state.logs.insert(viewer.key(id), Private(viewer.club(), log))
    insert_frames(edit state, viewer.club(), id, parsed)
    Created(view(id, log)).respond()
  })
}

fn insert_frames(edit state: State, club: Str, id: Str, log: Timeline) {
  claim differs_only_in_frames(state, old state, club, id)
  claim state.has_whole_log(club, id, log.frames.size)
  claim every batch in 0..batches_of(log.frames.size) {
    state.frames_at(club, id, batch) == batch_of(log.frames, batch)
  }

  for at in 0..log.frames.size.ceil_div(batch_size) {
    invariant differs_only_in_frames(state, old state, club, id)
    invariant every batch in 0..at {
      state.frames_at(club, id, batch) == batch_of(log.frames, batch)
    }

    batch = log.frames[at * batch_size..].first_items(batch_size)
    state.frames.insert((club, id, at), Private<List<Frame>>(club, batch))
  }
}

spec fn batch_of(frames: [Frame], batch: Int) -> [Frame] {
  frames[(batch * batch_size).clamp(0, frames.size)..].first_items(batch_size)
}

spec fn differs_only_in_frames(state: State, was: State, club: Str, id: Str) -> Bool {
  identical(state, State { ..was, frames: state.frames }) and every key: BatchKey {
    (key.0 == club and key.1 == id) or state.frames.row(key) == was.frames.row(key)
  }
}

fn list(caller: SignedIn<Text>, request: Request, club: Str, wanted: Wanted) -> Listing<LogView> {
  database.read(request, state => {
    viewer = access.viewer_for(state, caller, club)
    rows = state.logs.all().under(viewer.club())
    paging.listing(rows.page(wanted.from, wanted.limit, ((_, id), stored) => {
      view(id, viewer.open(stored))
    }))
  })
}

fn show(caller: SignedIn<Text>, request: Request, club: Str, id: Str) -> LogView {
  database.read(request, state => view(id, access.viewer_for(state, caller, club).log(state, id)))
}

fn delete(caller: SignedIn<Text>, request: Request, club: Str, id: Str) -> Response {
  database.write(request, caller, (state, tx) => {
    viewer = access.writer_for(state, tx, club)
    batches = viewer.log(state, id).batches()
    if state.replays.count_by(it => it.log, viewer.key(id)) > 0 { fail replays.in_use() }
    state.logs.remove(viewer.key(id))
    state.leftovers.insert(viewer.key(id), Leftovers { kind: :frames, batches, due: tx.now })
    http.empty(204)
  })
}
