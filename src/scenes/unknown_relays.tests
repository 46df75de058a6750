// The relays that a log names and a rule set lacks.
import json
import random
import server/scenarios
import ./helpers { Crash, found_club, go_on_after, listed, versus, with_server }
import ./samples { log_csv }

const pair_rules = """
  \{"name": "Pair", "relays": [
    \{"name": "HILL", "dupe_window_seconds": 30, "rules": [\{"alias": "WIDE"}]},
    \{"name": "MILL", "dupe_window_seconds": 30, "rules": [\{"alias": "WIDE"}]}]}
  """

const misspelled_log = """
  time,source,path,heard_by,content
  2027-01-07T09:00:00Z,N0CALL,WIDE-1,HILL MIL,a
  2027-01-07T09:01:00Z,N0CALL,WIDE-1,town mil,b
  2027-01-07T09:02:00Z,N0CALL,WIDE-0,hill BARN,c
  """

// A frame a minute, each heard by the next of these.
fn log_heard_by(hearers: [Text]) -> Text {
  rows = List.filled_by(
    hearers.size,
    at => "{Moment.from_seconds(60 * at)},N0CALL,WIDE-1,{hearers[at]},a",
  )
  log_csv(rows)
}

const unknown_heading = "<h2>Relays in the log that the rule set lacks</h2>"

test "a report and its page name the log's relays that the rule set lacks" with scenarios {
  with_server(() => {
    club = found_club("ann")
    replay = club.replay(pair_rules, club.add_log(misspelled_log))
    report = club.report(replay)
    expect report.json_at("unknown_relays") == `["BARN","MIL","TOWN"]`
    expect club.owner.get(versus(replay, replay)).json_at("second") == report.body
    expect club.owner.get("{replay}/page").body.contains(
      "{unknown_heading}<ul><li>BARN</li><li>MIL</li><li>TOWN</li></ul>\n<h2>Rules that never fired"
    )

    // They're still ignored.
    expect listed(club.owner.get("{replay}/frames"), ["reach"]) == ["1", "0", "0"]
    expect report.int_at("totals.unheard_frames") == 1
    expect report.json_at("unfired_rules") == `[{"relay":"MILL","rule":1,"alias":"WIDE"}]`

    all_known = club.replay(pair_rules, club.add_log(log_heard_by(["hill"])))
    expect club.report(all_known).json_at("unknown_relays") == "[]"
    expect not club.owner.get("{all_known}/page").contains("rule set lacks")
  })
}

test "the first 20 unknown relays wait for the end, and are the same after a crash" with scenarios {
  with_server(() => {
    club = found_club("ann")
    log = club.add_log(
      log_heard_by(List.filled_by(1_200, at => "HILL X{(1_200 - at).zero_pad(4)}"))
    )
    rules = club.add_rules(pair_rules)
    replay = club.replay_one_turn(rules, log)
    expect club.owner.get(replay).json_at("unknown_relays") == "null"
    expect not club.owner.get("{replay}/page").contains("rule set lacks")

    go_on_after(each(Crash.all))
    expect club.report(replay).json_at("unknown_relays")
      == json.encode(List.filled_by(20, at => "X{(at + 1).zero_pad(4)}"))
  })
}

// In their order of name, "-", "/" and digits come before letters, and a name before a longer one.
const odd_relays: List<Text> = [
  "hill", "Mill", "HIL", "HILLS", "hill-1", "HILL/2", "9", "10", "-", "z",
]

test "a report names just the first 20 unknown relays, wherever they are in the log" (seed: Int)
    with scenarios {
  with_server(() => {
    club = found_club("ann")
    var rng = random.new(seed)
    for extra in [0, 11, 12, 13, 60] {
      names = odd_relays + List.filled_by(extra, n => "{if n % 2 == 0 { "a" } else { "X" }}{n}")

      // Each name comes twice in the three turns, in either case.
      var hearers: List<Text> = List.filled(1_001, "HILL")
      for name in names + names.map(it => it.upper_ascii()) {
        hearers[rng.below(hearers.size)].add(" {name}")
      }

      unknown = names.map(it => it.upper_ascii()).filter(it => it != "HILL" and it != "MILL")
      replay = club.replay(pair_rules, club.add_log(log_heard_by(hearers)))
      expect club.report(replay).json_at("unknown_relays")
        == json.encode(unknown.sorted().first_items(20))
    }
  })
}
