// The steps that the server's tests share. Those run it whole, on a simulated network, disk and
// clock.
import csv
import json
import server/scenarios {
  Reply, TestClient, anonymous, as_user, becomes_true, kill, power_loss, set_disk_fault, start,
}
import ../main
import ./samples { line_of_relays, morning_log }

// ## The server

pub fn with_server(scenario: fn()) { scenarios.run(main.main, scenario) }

pub type Crash = no_crash | killed | power_cut

// Leaves the server running, on a disk that's quick again.
pub fn go_on_after(crash: Crash) {
  match crash {
    :no_crash => return set_disk_fault(:ok)
    :killed => kill()
    :power_cut => power_loss()
  }

  set_disk_fault(:ok)
  start([])
}

// ## People and clubs

fn credentials(name: Str, password: Str) -> Text {
  json.object().put("name", name).put("password", password).finish()
}

pub fn ask_to_join(name: Str, password: Str = "a long password") -> Reply {
  anonymous().post("/join", credentials(name, password))
}

pub fn ask_to_log_in(name: Str, password: Str = "a long password") -> Reply {
  anonymous().post("/login", credentials(name, password))
}

pub fn sign_up(name: Str) -> TestClient {
  as_user(name).with_login(ask_to_join(name, "{name} password"))
}

// A club's owner, and the path that its routes begin with.
pub data TestClub { owner: TestClient, path: Text }

pub fn found_club(name: Str) -> TestClub {
  owner = sign_up(name)
  id = owner.post("/clubs", json.object().put("name", "{name}'s club").finish()).text_at("id")
  TestClub { owner, path: "/clubs/{id}" }
}

pub fn TestClub.ask_to_add(self, name: Str) -> Reply {
  @owner.post("{@path}/members", json.object().put("name", name).finish())
}

// Returns the new member, and the path of their membership.
pub fn TestClub.add_member(self, name: Str) -> (TestClient, Text) {
  member = sign_up(name)
  (member, "{@path}/members/{@ask_to_add(name).text_at("id")}")
}

// ## Uploads and replays

pub fn TestClub.add_rules(self, rule_set: Str = line_of_relays()) -> Text {
  @owner.post("{@path}/rule-sets", rule_set).text_at("id")
}

pub fn TestClub.add_log(self, log: Str = morning_log, name: Str = "morning") -> Text {
  @owner.post("{@path}/logs?name={name}", log, :text).text_at("id")
}

pub fn TestClub.ask_for_replay(self, rule_set: Str, log: Str) -> Reply {
  @owner.post("{@path}/replays", json.object().put("rule_set", rule_set).put("log", log).finish())
}

// Returns the replay's path.
pub fn TestClub.start_replay(self, rule_set: Str, log: Str) -> Text {
  "{@path}/replays/{@ask_for_replay(rule_set, log).text_at("id")}"
}

fn TestClub.has_finished(self, replay: Str) -> Bool {
  @owner.get(replay).text_at("status") == "finished"
}

// Waits for the replay, and returns its report.
pub fn TestClub.report(self, replay: Str) -> Reply {
  expect becomes_true(10m, () => @has_finished(replay))
  @owner.get(replay)
}

// Uploads the rules, replays the log with them to its end, and returns the replay's path.
pub fn TestClub.replay(self, rule_set: Str, log: Str) -> Text {
  replay = @start_replay(@add_rules(rule_set), log)
  _ = @report(replay)
  replay
}

// Starts a replay on a slow disk, and returns its path once it has done just its first turn.
pub fn TestClub.replay_one_turn(self, rule_set: Str, log: Str) -> Text {
  set_disk_fault(:slow(1s))
  replay = @start_replay(rule_set, log)
  expect becomes_true(1m, () => @owner.get(replay).int_at("frames_done") == 500)
  replay
}

// The path that the comparison of two replays begins with.
pub fn versus(first: Str, second: Str) -> Text {
  "{first}/compare/{second.cut_last('/').1 else ""}"
}

// Waits for both replays, and compares them.
pub fn TestClub.compare(self, first: Str, second: Str, query: Str = "") -> Reply {
  _ = @report(first)
  @owner.get("{first}/compare/{@report(second).text_at("id")}{query}")
}

// ## Reading replies

pub fn sheet_rows(sheet: Reply) -> List<Text> {
  csv.rows(sheet.body, ',').map(row => row.join("|"))
}

// Each item of a list, as these of its fields.
pub fn listed(page: Reply, fields: [Str]) -> List<Text> {
  List.filled_by(page.int_at("items.size"), at => {
    fields.map(field => page.json_at("items.{at}.{field}").replace(`"`, "")).join(" ")
  })
}

pub fn relay_counts(page: Reply) -> List<Text> {
  listed(page, ["relay", "heard", "repeats", "duplicates", "suppressed"])
}

pub fn relay_changes(page: Reply) -> List<Text> { listed(page, ["relay", "lost", "gained"]) }

pub fn frame_changes(page: Reply) -> List<Text> { listed(page, ["frame", "change"]) }
