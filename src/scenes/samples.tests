// The rule sets and logs that the tests of more than one subject upload.
import json

// ## Rule sets

pub const wide = `{"alias": "WIDE"}`

pub fn relay_json(name: Str, heard_by: [Text], rules: [Text], window: Int = 30) -> Text {
  """
    \{"name": "{name}", "dupe_window_seconds": {window}, "heard_by": {json.encode(heard_by)},
      "rules": [{rules.join(", ")}]}
    """
}

pub fn rule_set_json(name: Str, relays: [Text]) -> Text {
  """
    \{"name": "{name}", "relays": [{relays.join(", ")}]}
    """
}

pub const wide_and_spare: List<Text> = [`{"alias": "WIDE", "max_hops": 3}`, `{"alias": "SPARE"}`]

// HILL, MILL and TOWN are in a line, and each hears only the next.
pub fn line_of_relays(
  name: Str = "line",
  window: Int = 30,
  hill_rules: [Text] = wide_and_spare,
  more_relays: [Text] = [],
) -> Text {
  rule_set_json(
    name,
    more_relays + [
      relay_json("hill", ["MILL"], hill_rules, window),
      relay_json("MILL", ["HILL", "TOWN"], [wide], window),
      relay_json("TOWN", ["MILL"], [wide], window),
    ],
  )
}

// HILL, MILL and TOWN hear one another, and FARM hears only TOWN.
pub fn usual_rules(town_rules: [Text] = [wide]) -> Text {
  rule_set_json("Usual", [
    relay_json("HILL", ["MILL", "TOWN"], [wide, `{"alias": "LOCAL"}`]),
    relay_json("MILL", ["HILL", "TOWN"], [`{"alias": "WIDE", "max_hops": 1}`, wide]),
    relay_json("TOWN", ["HILL", "MILL", "FARM"], town_rules),
    relay_json("FARM", ["TOWN"], []),
  ])
}

pub fn quiet_rules() -> Text { usual_rules(town_rules: []) }

// A is heard by B, and B by C.
pub fn forward_rules(a_rules: [Text] = [wide], more_relays: [Text] = []) -> Text {
  rule_set_json(
    "Forward",
    more_relays + [
      relay_json("A", ["B"], a_rules),
      relay_json("B", ["C"], [wide]),
      relay_json("C", [], [wide]),
    ],
  )
}

// ## Logs

pub fn log_csv(rows: [Text]) -> Text { "time,source,path,heard_by,content\n" + rows.join("\n") }

pub const morning_log = """
  time,source,path,heard_by,content
  2027-01-07T09:00:00Z,N0CALL,WIDE-3,HILL,Good morning
  2027-01-07T09:00:20Z,N0CALL,WIDE-1,TOWN,Good morning
  2027-01-07T09:05:00Z,N0CALL,WIDE-0,HILL,Spent
  2027-01-07T09:01:00Z,K1ABC,WIDE-2,HILL,=1+1
  2027-01-07T09:06:00Z,K1ABC,WIDE-2,FARM,Out of range
  """

pub const five_frames = """
  time,source,path,heard_by,content
  2027-01-07T09:00:00Z,K1,WIDE-2,HILL,a
  2027-01-07T09:00:10Z,K1,WIDE-1,HILL MILL,a
  2027-01-07T09:01:00Z,K2,WIDE-2,MILL MILL PIER,b
  2027-01-07T09:01:10Z,K3,WIDE-0,FARM,c
  2027-01-07T09:01:20Z,K4,WIDE-1,HILL,d
  """

// The same beacon once a second. With a window of 30 s, every 31st is repeated.
pub fn beacon_log(frames: Int) -> Text {
  rows = List.filled_by(frames, second => "{Moment.from_seconds(second)},N0CALL,WIDE-3,HILL,beacon")
  log_csv(rows)
}

pub fn steady_log() -> Text {
  beacon_log(1_200).replace("N0CALL,WIDE-3,HILL,beacon", "K1,WIDE-2,HILL,a")
}
