// A service that replays a radio club's frame logs against its relays' alias rules.
//
// What must never happen, and what stops it:
// - A relay repeats a message twice within its dupe window, a spent frame is repeated, or a reach
//   is more than the relays. `replayer.keeps_the_rules` says that a right replay does none of
//   those, and whole_replay.stet that a saved one is right, across all of its turns.
// - A hop is lost or gained, or a relay ignores its rules. `aliases.rewrite` and `flood.spread`
//   have claims against those.
// - A station's rule fires on another station's frame, or the source matters where there's no such
//   rule. `replayer.carries_only_its_station` and `Relay.rule_for` have claims against those, and
//   test/upgrade_before_stations.py has the results from before there were stations' rules.
// - A report doesn't match its results, or the same log and rules give another. `State.rules` keeps
//   the tables as consistency.stet says, and `turns.same_report` allows only one report.
// - A misspelled relay goes unreported, or a report names one that isn't unknown. `State.rules`
//   keeps each replay's list as `unknowns.are_first` says.
// - A relay is counted for what another did, or the figures by relay, which the code calls shares,
//   don't add up. `turns.has_right_shares` holds across all of a replay's turns, and
//   `shares.add_up` follows.
// - A relay's figures leave out some turns. Only a new replay is given shares, by `State.follows`.
// - A comparison reads the wrong replay or batch, or loses track of a frame that a relay heard.
//   pairs.stet and `relay_comparison.changes` have claims against those.
// - A comparison fails because another club is replaying, or is of part of a replay. It reads a
//   batch at a time, by a claim below, and `pairs.Pair.read_batch` refuses a replay that has gone.
// - One club's work holds up another's. runner.stet gives clubs turns and keeps a worker for each,
//   and logs.stet spaces out the saving of uploads.
// - Someone signs up with a name that no owner can add. accounts.stet refuses an @, and a test in
//   scenes/accounts.tests adds whoever gets in.
// - An outsider reads or changes a club's data. The claims below and `State.rules` refuse that.

import cores
import settings
import system
import server/auth
import server/config
import server/http
import server/members
import server/private_rows
import server/saved_state
import server/saved_state_disk
import ./access
import ./accounts
import ./clubs
import ./comparison
import ./logs
import ./pairs
import ./relay_comparison
import ./relay_report
import ./replay_page
import ./replays
import ./results
import ./rule_sets
import ./runner
import ./state { database }
import ./sweeper
import ./turns

// A club's rows can only be read by one of its members, or by the runner.
claim never uses private_rows.read_as except [
  access.viewer_for,
  access.writer_for,
  access.runner_for,
]

// An index is the other way into a row.
claim never uses private_rows.Private.read_for_index except [state.ReplayIndexes.add_keys]

// `State.rules` would take any results that add up. So only the runner's own turns are saved.
claim never uses turns.save except [runner.take_turn]

// The store ends a long read when it has to make room for others' writes. So a route gets results
// only from functions that read a batch or a page of them at a time.
claim never uses access.Viewer.results except [
  pairs.Pair.read_batch,
  results.batch_rows,
  turns.next,
]

fn add_routes(edit router: http.Router<Text>) {
  accounts.add_routes(edit router)
  clubs.add_routes(edit router)
  rule_sets.add_routes(edit router)
  logs.add_routes(edit router)
  replays.add_routes(edit router)
  results.add_routes(edit router)
  comparison.add_routes(edit router)
  relay_report.add_routes(edit router)
  relay_comparison.add_routes(edit router)
  replay_page.add_routes(edit router)
  runner.add_tasks(edit router)
  sweeper.add_tasks(edit router)
  router.health("/healthz", () => true)
}

fn sign_in(request: http.SignInRequest) -> auth.SignIn<Text> {
  members.identify_caller(request, database.members())
}

// HOSTS lists the names that the server answers to, and DATA is the folder for its data.
fn main() {
  system.private_file_modes()  // so that this machine's other users can't read what it saves
  host = settings.host("HOST") else "127.0.0.1"
  port = settings.port("PORT") else 8080
  http_config = http.Config { max_body: 65_536 }

  // Check the settings first, since opening the data may upgrade it, and that can't be undone.
  http_config.validate(host)

  // A session is a cookie, so that a browser can follow a replay and download its sheet.
  options = saved_state.Options { members: members.Options { token_transport: :cookie } }
  with saved_state.Store = saved_state_disk.open(database, options),
      runner.Turns = runner.new_queue() {
    cores.each(config.core_count(port), _ => {
      http.serve(
        host,
        port,
        http_config,
        sign_in,
        replay_page.errors,
        add_routes,
        store: database.upkeep(),
      )
    })
  }
}
