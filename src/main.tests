// These tests run the real server on a simulated network, disk and clock.
import json
import random
import server/access_test { Customer }
import server/request_search
import server/scenarios { kill, start }
import server/two_worlds
import ./scenes/helpers {
  Crash, found_club, frame_changes, go_on_after, listed, relay_changes, relay_counts, versus,
  with_server,
}
import ./scenes/samples { beacon_log, line_of_relays, morning_log, wide_and_spare }

const net_rules = """
  \{"name": "Net", "relays": [
    \{"name": "HILL", "dupe_window_seconds": 30, "heard_by": ["MILL"],
      "rules": [\{"alias": "WIDE", "max_hops": 2}, \{"source": "n0net"}]},
    \{"name": "MILL", "dupe_window_seconds": 30, "heard_by": ["HILL", "TOWN"],
      "rules": [\{"source": "N0NET"}, \{"alias": "WIDE"}]},
    \{"name": "TOWN", "dupe_window_seconds": 30, "heard_by": ["MILL"],
      "rules": [\{"alias": "WIDE"}, \{"source": "K9WX"}]}]}
  """

const evening_log = """
  time,source,path,heard_by,content
  2027-01-07T19:00:00Z,N0NET,AREA-3,HILL,a
  2027-01-07T19:01:00Z,K1,AREA-3,HILL,b
  2027-01-07T19:02:00Z,N0NET-7,AREA-3,HILL,c
  2027-01-07T19:03:00Z,n0net,WIDE-2,HILL,d
  2027-01-07T19:04:00Z,N0NET,WIDE-5,HILL,e
  2027-01-07T19:05:00Z,N0NET,AREA-1 WIDE-2,MILL,f
  """

test "a station's rule is read back with just its source, and carries just that station"
    with scenarios {
  with_server(() => {
    club = found_club("ann")
    path = "{club.path}/rule-sets/{club.add_rules(net_rules)}"
    kill()
    start([])

    saved = club.owner.get(path)
    expect saved.json_at("relays.0.rules") == `[{"alias":"WIDE","max_hops":2},{"source":"N0NET"}]`
    expect saved.json_at("relays.1.rules") == `[{"source":"N0NET"},{"alias":"WIDE","max_hops":255}]`

    replay = club.replay(each(net_rules, saved.body[..]), club.add_log(evening_log))
    report = club.report(replay)
    expect report.int_at("totals.repeats") == 10 and report.int_at("totals.duplicates") == 3
    expect listed(club.owner.get("{replay}/frames"), ["reach", "repeats"]) == [
      `2 [{relay:HILL,hops_left:2},{relay:MILL,hops_left:1}]`,
      `0 []`,
      `0 []`,
      `2 [{relay:HILL,hops_left:1},{relay:MILL,hops_left:0}]`,
      `3 [{relay:HILL,hops_left:4},{relay:MILL,hops_left:3},{relay:TOWN,hops_left:2}]`,
      `3 [{relay:MILL,hops_left:2},{relay:HILL,hops_left:1},{relay:TOWN,hops_left:1}]`,
    ]
  })
}

test "a station's rule is reported by its source" with scenarios {
  with_server(() => {
    club = found_club("ann")
    replay = club.replay(net_rules, club.add_log(evening_log))
    expect listed(club.owner.get("{replay}/relays"), ["relay", "rules"]) == [
      `HILL [{rule:1,alias:WIDE,fired:2},{rule:2,source:N0NET,fired:2}]`,
      `MILL [{rule:1,source:N0NET,fired:4},{rule:2,alias:WIDE,fired:0}]`,
      `TOWN [{rule:1,alias:WIDE,fired:2},{rule:2,source:K9WX,fired:0}]`,
    ]

    expect club.report(replay).json_at("unfired_rules")
      == `[{"relay":"MILL","rule":2,"alias":"WIDE"},{"relay":"TOWN","rule":2,"source":"K9WX"}]`
    expect club.owner.get("{replay}/page").body
      .contains("<ul><li>MILL, rule 2: WIDE</li><li>TOWN, rule 2: from K9WX</li></ul>")
  })
}

// Net without its stations' rules.
const plain_rules = """
  \{"name": "Plain", "relays": [
    \{"name": "HILL", "dupe_window_seconds": 30, "heard_by": ["MILL"],
      "rules": [\{"alias": "WIDE", "max_hops": 2}]},
    \{"name": "MILL", "dupe_window_seconds": 30, "heard_by": ["HILL", "TOWN"],
      "rules": [\{"alias": "WIDE"}]},
    \{"name": "TOWN", "dupe_window_seconds": 30, "heard_by": ["MILL"],
      "rules": [\{"alias": "WIDE"}]}]}
  """

test "a comparison shows what stations' rules gain, and names them" with scenarios {
  with_server(() => {
    club = found_club("ann")
    log = club.add_log(evening_log)
    (plain, net) = (club.replay(plain_rules, log), club.replay(net_rules, log))
    expect club.report(plain).int_at("totals.repeats") == 2
    expect listed(club.owner.get("{plain}/frames"), ["reach"]) == ["0", "0", "0", "2", "0", "0"]

    pair = versus(plain, net)
    compared = club.owner.get("{pair}/relays")
    expect relay_changes(compared) == ["HILL 0 1", "MILL 0 2", "TOWN 0 3"]
    expect compared.json_at("items.0.first.rules") == `[{"rule":1,"alias":"WIDE","fired":1}]`
    expect compared.json_at("items.0.second.rules")
      == `[{"rule":1,"alias":"WIDE","fired":2},{"rule":2,"source":"N0NET","fired":2}]`
    expect frame_changes(club.owner.get("{pair}/heard?relay=TOWN"))
      == ["1 gained", "5 gained", "6 gained"]
    expect club.owner.get(pair).json_at("second.unfired_rules.1")
      == `{"relay":"TOWN","rule":2,"source":"K9WX"}`
  })
}

test "a station's rule keeps to the dupe window from one turn to the next" with scenarios {
  with_server(() => {
    club = found_club("ann")
    replay =
      club.replay(net_rules, club.add_log(beacon_log(520).replace("N0CALL,WIDE", "N0NET,AREA")))
    expect relay_counts(club.owner.get("{replay}/relays"))
      == ["HILL 520 17 0 503", "MILL 17 17 0 0", "TOWN 17 0 0 0"]
  })
}

const pair_rules = """
  \{"name": "Pair", "relays": [
    \{"name": "HILL", "dupe_window_seconds": 30, "rules": [\{"alias": "WIDE"}]},
    \{"name": "MILL", "dupe_window_seconds": 30, "rules": [\{"alias": "WIDE"}]}]}
  """

const misspelled_log = """
  time,source,path,heard_by,content
  2027-01-07T09:00:00Z,N0CALL,WIDE-1,HILL MIL,a
  2027-01-07T09:01:00Z,N0CALL,WIDE-1,town mil,b
  2027-01-07T09:02:00Z,N0CALL,WIDE-0,hill BARN,c
  """

// A frame a minute, each heard by the next of these.
fn log_heard_by(hearers: [Text]) -> Text {
  rows = List.filled_by(
    hearers.size,
    at => "{Moment.from_seconds(60 * at)},N0CALL,WIDE-1,{hearers[at]},a",
  )
  "time,source,path,heard_by,content\n" + rows.join("\n")
}

const unknown_heading = "<h2>Relays in the log that the rule set lacks</h2>"

test "a report and its page name the log's relays that the rule set lacks" with scenarios {
  with_server(() => {
    club = found_club("ann")
    replay = club.replay(pair_rules, club.add_log(misspelled_log))
    report = club.report(replay)
    expect report.json_at("unknown_relays") == `["BARN","MIL","TOWN"]`
    expect club.owner.get(versus(replay, replay)).json_at("second") == report.body
    expect club.owner.get("{replay}/page").body.contains(
      "{unknown_heading}<ul><li>BARN</li><li>MIL</li><li>TOWN</li></ul>\n<h2>Rules that never fired"
    )

    // They're still ignored.
    expect listed(club.owner.get("{replay}/frames"), ["reach"]) == ["1", "0", "0"]
    expect report.int_at("totals.unheard_frames") == 1
    expect report.json_at("unfired_rules") == `[{"relay":"MILL","rule":1,"alias":"WIDE"}]`

    all_known = club.replay(pair_rules, club.add_log(log_heard_by(["hill"])))
    expect club.report(all_known).json_at("unknown_relays") == "[]"
    expect not club.owner.get("{all_known}/page").contains("rule set lacks")
  })
}

test "the first 20 unknown relays wait for the end, and are the same after a crash" with scenarios {
  with_server(() => {
    club = found_club("ann")
    log = club.add_log(
      log_heard_by(List.filled_by(1_200, at => "HILL X{(1_200 - at).zero_pad(4)}"))
    )
    rules = club.add_rules(pair_rules)
    replay = club.replay_one_turn(rules, log)
    expect club.owner.get(replay).json_at("unknown_relays") == "null"
    expect not club.owner.get("{replay}/page").contains("rule set lacks")

    go_on_after(each(Crash.all))
    expect club.report(replay).json_at("unknown_relays")
      == json.encode(List.filled_by(20, at => "X{(at + 1).zero_pad(4)}"))
  })
}

// In their order of name, "-", "/" and digits come before letters, and a name before a longer one.
const odd_relays: List<Text> = [
  "hill", "Mill", "HIL", "HILLS", "hill-1", "HILL/2", "9", "10", "-", "z",
]

test "a report names just the first 20 unknown relays, wherever they are in the log" (seed: Int)
    with scenarios {
  with_server(() => {
    club = found_club("ann")
    var rng = random.new(seed)
    for extra in [0, 11, 12, 13, 60] {
      names = odd_relays + List.filled_by(extra, n => "{if n % 2 == 0 { "a" } else { "X" }}{n}")

      // Each name comes twice in the three turns, in either case.
      var hearers: List<Text> = List.filled(1_001, "HILL")
      for name in names + names.map(it => it.upper_ascii()) {
        hearers[rng.below(hearers.size)].add(" {name}")
      }

      unknown = names.map(it => it.upper_ascii()).filter(it => it != "HILL" and it != "MILL")
      replay = club.replay(pair_rules, club.add_log(log_heard_by(hearers)))
      expect club.report(replay).json_at("unknown_relays")
        == json.encode(unknown.sorted().first_items(20))
    }
  })
}

// The test tries each of the scene's words in each part of each path, and a comparison's path has
// three. So these have very few, and the people are named with words that the server sends anyway.
const tiny_rules = `{"name":"A","relays":[{"name":"A","dupe_window_seconds":1,"rules":[{"alias":"A","max_hops":1}]}]}`

const tiny_log = "time,source,path,heard_by,content\n2027-01-07T09:00:00Z,A,A-1,A,A"

test "another club can't tell what a club has uploaded or replayed" with scenarios {
  set_time_limit(5m)
  two_worlds.run(with_server, worlds => {
    (club, other) = (found_club("owner"), found_club("guest"))
    (rules, log) = (club.add_rules(tiny_rules), club.add_log(tiny_log, "A"))

    // The secret has each kind of row, and puts the uploads above in use.
    _ = worlds.secretly(owner: club.owner, outsiders: [other.owner], () => {
      _ = (club.add_rules(tiny_rules), club.add_log(tiny_log, "A"))
      club.report(club.start_replay(rules, log))
    })

    owner_id = club.owner.get("{club.path}/members").text_at("items.0.id")
    expect other.owner.delete("{club.path}/members/{owner_id}").status() == 404

    // The other club replays the same frame, which no repeat of the first club's may hold back.
    _ = other.report(other.start_replay(other.add_rules(tiny_rules), other.add_log(tiny_log, "A")))
  })
}

// The next two tests find each route by themselves. If one of them can't make a request work, send
// that route one here.
fn set_up_customer(name: Str) -> Customer {
  club = found_club(name)
  (member, _) = club.add_member("{name}_member")
  (spare, spares_seat) = club.add_member("{name}_spare")
  hill_rules = wide_and_spare + [json.object().put("source", name).finish()]
  rules =
    club.add_rules(line_of_relays("{name}'s rules", hill_rules: hill_rules).replace("TOWN", name))
  log = club.add_log(morning_log.replace("Good morning", name), name)
  replay = club.start_replay(rules, log)
  expect club.compare(replay, club.start_replay(rules, log), "?from=1").status() == 200
  for route in ["frames", "relays"] { expect member.get("{replay}/{route}?from=1").status() == 200 }
  pair = versus(replay, club.replay(line_of_relays(), log))
  for route in ["relays?from=1", "heard?relay=TOWN&from=1"] {
    expect member.get("{pair}/{route}").status() == 200
  }

  Customer {
    people: [club.owner, member],
    leavers: [(spare, club.owner.new_request("DELETE", spares_seat, ""))],
  }
}

test "each route keeps clubs apart" with scenarios {
  set_time_limit(5m)

  // An owner may add anyone by name, including someone who is in another club.
  access_test.run(with_server, set_up_customer, [
    :shared_input("POST /clubs/:club/members", "name"),
  ])
}

// This fails if a generated request breaks a rule in state.stet, causes a panic or gets a 500.
test "no sequence of requests breaks a rule" (seed: request_search.Seed) with scenarios {
  set_time_limit(5m)
  request_search.run(with_server, seed, set_up_customer)
}
