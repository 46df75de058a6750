// The routes that start a replay, report on it and remove it.
import error
import format
import json { Json }
import server/http { Accepted, Reply, Request, Response, SignedIn }
import server/private_rows { Private }
import server/verbs { Verbs }
import ./access { Viewer }
import ./network { Relay }
import ./paging { Listing, Wanted }
import ./quotas
import ./replayer { Replayed }
import ./report { Report, Totals, UnfiredRule, is_fired_in }
import ./shares
import ./state { Leftovers, Replay, State, Status, database }
import ./unknowns

pub fn add_routes(edit router: http.Router<Text>) {
  router.write("POST /clubs/:club/replays", create)
  router.read("GET /clubs/:club/replays", list)
  router.read("GET /clubs/:club/replays/:id", show)
  router.write("DELETE /clubs/:club/replays/:id", delete)
}

data NewReplay is Json { rule_set: Text, log: Text }

pub data ReplaySummary {
  id: Text,
  rule_set: Text,
  log: Text,
  status: Status,
  frames: Int,
  frames_done: Int,
}

pub ReplaySummary is Json

fn summary(id: Str, replay: Replay) -> ReplaySummary {
  ReplaySummary {
    id,
    rule_set: replay.rule_set,
    log: replay.log,
    status: replay.status(),
    frames: replay.frames,
    frames_done: replay.frames_done(),
  }
}

// Both lists are null until the replay has finished, since any frame may yet change them.
// `unknown_relays` stays so for a replay that was started before it was kept.
pub data ReplayView {
  summary: format.Flat<ReplaySummary>,
  rule_set_name: Text,
  log_name: Text,
  totals: Totals,
  unfired_rules: List<UnfiredRule>?,
  unknown_relays: List<Text>?,
}

pub ReplayView is Json { writes_null = true }

// Whether this adds up just these results, and once all of the log's frames have one, lists just
// the rules that none of them fired and the relays that only the log has.
spec fn ReplayView.reports(self, relays: [Relay], frames: Int, results: [Replayed]) -> Bool {
  @totals.is_sum(Totals {}, results)
    and @summary.value.frames_done == results.size
    and (@summary.value.status is :finished) == (results.size == frames)
    and (@unfired_rules is not none) == (results.size == frames)
    and (if @unknown_relays is some(names) {
      results.size == frames and unknowns.are_first(names, relays, results)
    })
    and if @unfired_rules is some(listed) {
      every it: UnfiredRule {
        listed.has(it) == any id, relay in relays {
          any at in 0..relay.rules.size {
            it.is_for(relay, at) and not is_fired_in(results, id, at)
          }
        }
      }
    }
}

pub fn view(state: State, viewer: Viewer, id: Str) -> ReplayView {
  claim if succeeds and state.is_valid() {
    state.replay_at(viewer.club(), id) is some(replay)
      and state.relays_at(viewer.club(), replay.rule_set) is some(relays)
      and result.reports(relays, replay.frames, state.results_of(viewer.club(), id, replay))
      and if replay.is_finished() { result.unknown_relays == replay.unknown_relays }
  }

  replay = viewer.replay(state, id)
  rule_set = viewer.rule_set(state, replay.rule_set)
  ReplayView {
    summary: format.Flat(summary(id, replay)),
    rule_set_name: rule_set.name,
    log_name: viewer.log(state, replay.log).name,
    totals: replay.report.totals,
    unfired_rules: if replay.is_finished() {
      replay.report.unfired_rules(rule_set.relays)
    } else {
      none
    },
    unknown_relays: if replay.is_finished() { replay.unknown_relays } else { none },
  }
}

fn create(caller: SignedIn<Text>, request: Request, club: Str, new: NewReplay) -> Response {
  database.write(request, caller, (state, tx) => {
    viewer = access.writer_for(state, tx, club)
    relays = viewer.rule_set(state, new.rule_set).relays
    log = viewer.log(state, new.log)
    bytes = quotas.replay_bytes(log, relays.size)
    quotas.require_room_for_replay(state, viewer, bytes)

    id = state.new_id(edit tx, viewer.club())
    replay = Replay {
      rule_set: new.rule_set,
      log: new.log,
      frames: log.frames,
      bytes,
      report: Report(relays),
      unknown_relays: some([]),
    }

    state.replays.insert(viewer.key(id), Private(viewer.club(), replay))
    state.shares.insert(viewer.key(id), Private(viewer.club(), shares.blank(relays)))
    Accepted(summary(id, replay)).respond()
  })
}

fn list(
  caller: SignedIn<Text>,
  request: Request,
  club: Str,
  wanted: Wanted,
) -> Listing<ReplaySummary> {
  database.read(request, state => {
    viewer = access.viewer_for(state, caller, club)
    rows = state.replays.all().under(viewer.club())
    paging.listing(rows.page(wanted.from, wanted.limit, ((_, id), stored) => {
      summary(id, viewer.open(stored))
    }))
  })
}

fn show(caller: SignedIn<Text>, request: Request, club: Str, id: Str) -> ReplayView {
  database.read(request, state => view(state, access.viewer_for(state, caller, club), id))
}

// This also stops a replay that's running.
fn delete(caller: SignedIn<Text>, request: Request, club: Str, id: Str) -> Response {
  database.write(request, caller, (state, tx) => {
    viewer = access.writer_for(state, tx, club)
    batches = viewer.replay(state, id).batches_done()
    state.replays.remove(viewer.key(id))
    state.shares.remove(viewer.key(id))
    state.leftovers.insert(viewer.key(id), Leftovers { kind: :results, batches, due: tx.now })
    http.empty(204)
  })
}

// The refusal to remove a replay's rule set or log.
pub fn in_use() -> error.Error { error.conflict("A replay uses it, so remove that first.") }
