// A finished replay's results by frame, and its figures by relay.
import csv
import server/scenarios
import ./helpers {
  Crash, found_club, go_on_after, listed, relay_counts, sheet_rows, versus, with_server,
}
import ./samples { beacon_log, five_frames, steady_log, usual_rules }

test "each frame's results can be read, or downloaded as a spreadsheet" with scenarios {
  with_server(() => {
    club = found_club("ann")
    replay = club.start_replay(club.add_rules(), club.add_log())
    _ = club.report(replay)

    first = club.owner.get("{replay}/frames?limit=2")
    expect first.int_at("items.0.reach") == 3 and first.int_at("items.0.duplicates") == 1
    expect first.json_at("items.0.repeats")
      == `[{"relay":"HILL","hops_left":2},{"relay":"MILL","hops_left":1},{"relay":"TOWN","hops_left":0}]`
    rest = club.owner.get("{replay}/frames?from={first.text_at("next")}")
    expect rest.int_at("items.size") == 3 and rest.text_at("items.0.content") == "=1+1"

    // What came over the air can't run as a formula.
    sheet = club.owner.get("{replay}/frames.csv")
    expect sheet.header("content-disposition").contains("replay.csv")
    expect sheet.body.starts_with("\u{feff}")
    expect sheet_rows(sheet) == [
      "frame|time|source|path|content|reach|duplicates|heard|suppressed|repeated_by",
      "1|2027-01-07T09:00:00.000Z|N0CALL|WIDE-3|Good morning|3|1|3|0|HILL MILL TOWN",
      "2|2027-01-07T09:00:20.000Z|N0CALL|WIDE-1|Good morning|0|0|1|1|",
      "4|2027-01-07T09:01:00.000Z|K1ABC|WIDE-2|'=1+1|2|0|3|0|HILL MILL",
      "3|2027-01-07T09:05:00.000Z|N0CALL|WIDE-0|Spent|0|0|1|0|",
      "5|2027-01-07T09:06:00.000Z|K1ABC|WIDE-2|Out of range|0|0|0|0|",
    ]
  })
}

test "results wait for the end, and are the same after a power cut" with scenarios {
  with_server(() => {
    club = found_club("ann")
    (rules, log) = (club.add_rules(), club.add_log(beacon_log(2_001)))
    unbroken = club.start_replay(rules, log)
    _ = club.report(unbroken)

    broken = club.replay_one_turn(rules, log)
    expect club.owner.get(broken).text_at("status") == "running"
    for route in ["frames", "frames.csv"] {
      expect club.owner.get("{broken}/{route}").text_at("error") == "not_finished"
    }

    go_on_after(:power_cut)
    _ = club.report(broken)
    rows = sheet_rows(club.owner.get("{broken}/frames.csv"))
    expect rows.size == 2_002 and rows == sheet_rows(club.owner.get("{unbroken}/frames.csv"))
  })
}

test "each relay's share can be read, or downloaded as a spreadsheet" with scenarios {
  with_server(() => {
    club = found_club("ann")
    replay = club.replay(usual_rules(), club.add_log(five_frames))
    all = club.owner.get("{replay}/relays")
    expect relay_counts(all) == ["FARM 3 0 0 0", "HILL 4 3 1 1", "MILL 4 2 1 1", "TOWN 3 2 0 0"]
    expect listed(all, ["rules"]) == [
      `[]`,
      `[{rule:1,alias:WIDE,fired:3},{rule:2,alias:LOCAL,fired:0}]`,
      `[{rule:1,alias:WIDE,fired:1},{rule:2,alias:WIDE,fired:1}]`,
      `[{rule:1,alias:WIDE,fired:2}]`,
    ]

    first = club.owner.get("{replay}/relays?limit=3")
    rest = club.owner.get("{replay}/relays?from={first.text_at("next")}")
    expect relay_counts(first) + relay_counts(rest) == relay_counts(all)
    expect rest.int_at("items.size") == 1 and rest.json_at("next") == "null"
    expect club.owner.get("{replay}/relays?from=4").status() == 400

    sheet = club.owner.get("{replay}/relays.csv")
    expect sheet.header("content-disposition").contains("relays.csv")
    expect sheet.body.starts_with("\u{feff}")
    expect sheet_rows(sheet) == [
      "relay|heard|repeats|duplicates|suppressed",
      "FARM|3|0|0|0",
      "HILL|4|3|1|1",
      "MILL|4|2|1|1",
      "TOWN|3|2|0|0",
    ]
  })
}

test "the relays' shares wait for the end, and are the same after a crash" with scenarios {
  with_server(() => {
    club = found_club("ann")
    (rules, log) = (club.add_rules(usual_rules()), club.add_log(steady_log()))
    replay = club.replay_one_turn(rules, log)
    for route in ["relays", "relays.csv"] {
      expect club.owner.get("{replay}/{route}").text_at("error") == "not_finished"
    }

    go_on_after(each(Crash.all))
    _ = club.report(replay)
    expect relay_counts(club.owner.get("{replay}/relays"))
      == ["FARM 39 0 0 0", "HILL 1200 39 0 1161", "MILL 39 39 39 0", "TOWN 39 39 0 0"]
  })
}

// A spreadsheet would run the first name as a formula, and turn the second into a number.
const odd_names = """
  \{"name": "Odd", "relays": [
    \{"name": "-A1-B1", "dupe_window_seconds": 0, "rules": []},
    \{"name": "007", "dupe_window_seconds": 0, "rules": []}]}
  """

test "a relay's name opens in a spreadsheet as it's written" with scenarios {
  with_server(() => {
    club = found_club("ann")
    replay = club.replay(odd_names, club.add_log())
    for path in [replay, versus(replay, replay)] {
      rows = csv.rows(club.owner.get("{path}/relays.csv").body, ',')
      expect rows.map(row => row[0]) == ["relay", "'-A1-B1", "'007"]
    }
  })
}
