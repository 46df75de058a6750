// Rules that name a station in place of an alias.
import server/scenarios { kill, start }
import ./helpers {
  found_club, frame_changes, listed, relay_changes, relay_counts, versus, with_server,
}
import ./samples { beacon_log }

const net_rules = """
  \{"name": "Net", "relays": [
    \{"name": "HILL", "dupe_window_seconds": 30, "heard_by": ["MILL"],
      "rules": [\{"alias": "WIDE", "max_hops": 2}, \{"source": "n0net"}]},
    \{"name": "MILL", "dupe_window_seconds": 30, "heard_by": ["HILL", "TOWN"],
      "rules": [\{"source": "N0NET"}, \{"alias": "WIDE"}]},
    \{"name": "TOWN", "dupe_window_seconds": 30, "heard_by": ["MILL"],
      "rules": [\{"alias": "WIDE"}, \{"source": "K9WX"}]}]}
  """

// Net without its stations' rules.
const plain_rules = """
  \{"name": "Plain", "relays": [
    \{"name": "HILL", "dupe_window_seconds": 30, "heard_by": ["MILL"],
      "rules": [\{"alias": "WIDE", "max_hops": 2}]},
    \{"name": "MILL", "dupe_window_seconds": 30, "heard_by": ["HILL", "TOWN"],
      "rules": [\{"alias": "WIDE"}]},
    \{"name": "TOWN", "dupe_window_seconds": 30, "heard_by": ["MILL"],
      "rules": [\{"alias": "WIDE"}]}]}
  """

const evening_log = """
  time,source,path,heard_by,content
  2027-01-07T19:00:00Z,N0NET,AREA-3,HILL,a
  2027-01-07T19:01:00Z,K1,AREA-3,HILL,b
  2027-01-07T19:02:00Z,N0NET-7,AREA-3,HILL,c
  2027-01-07T19:03:00Z,n0net,WIDE-2,HILL,d
  2027-01-07T19:04:00Z,N0NET,WIDE-5,HILL,e
  2027-01-07T19:05:00Z,N0NET,AREA-1 WIDE-2,MILL,f
  """

test "a station's rule is read back with just its source, and carries just that station"
    with scenarios {
  with_server(() => {
    club = found_club("ann")
    path = "{club.path}/rule-sets/{club.add_rules(net_rules)}"
    kill()
    start([])

    saved = club.owner.get(path)
    expect saved.json_at("relays.0.rules") == `[{"alias":"WIDE","max_hops":2},{"source":"N0NET"}]`
    expect saved.json_at("relays.1.rules") == `[{"source":"N0NET"},{"alias":"WIDE","max_hops":255}]`

    replay = club.replay(each(net_rules, saved.body[..]), club.add_log(evening_log))
    report = club.report(replay)
    expect report.int_at("totals.repeats") == 10 and report.int_at("totals.duplicates") == 3
    expect listed(club.owner.get("{replay}/frames"), ["reach", "repeats"]) == [
      `2 [{relay:HILL,hops_left:2},{relay:MILL,hops_left:1}]`,
      `0 []`,
      `0 []`,
      `2 [{relay:HILL,hops_left:1},{relay:MILL,hops_left:0}]`,
      `3 [{relay:HILL,hops_left:4},{relay:MILL,hops_left:3},{relay:TOWN,hops_left:2}]`,
      `3 [{relay:MILL,hops_left:2},{relay:HILL,hops_left:1},{relay:TOWN,hops_left:1}]`,
    ]
  })
}

test "a station's rule is reported by its source" with scenarios {
  with_server(() => {
    club = found_club("ann")
    replay = club.replay(net_rules, club.add_log(evening_log))
    expect listed(club.owner.get("{replay}/relays"), ["relay", "rules"]) == [
      `HILL [{rule:1,alias:WIDE,fired:2},{rule:2,source:N0NET,fired:2}]`,
      `MILL [{rule:1,source:N0NET,fired:4},{rule:2,alias:WIDE,fired:0}]`,
      `TOWN [{rule:1,alias:WIDE,fired:2},{rule:2,source:K9WX,fired:0}]`,
    ]

    expect club.report(replay).json_at("unfired_rules")
      == `[{"relay":"MILL","rule":2,"alias":"WIDE"},{"relay":"TOWN","rule":2,"source":"K9WX"}]`
    expect club.owner.get("{replay}/page").body
      .contains("<ul><li>MILL, rule 2: WIDE</li><li>TOWN, rule 2: from K9WX</li></ul>")
  })
}

test "a comparison shows what stations' rules gain, and names them" with scenarios {
  with_server(() => {
    club = found_club("ann")
    log = club.add_log(evening_log)
    (plain, net) = (club.replay(plain_rules, log), club.replay(net_rules, log))
    expect club.report(plain).int_at("totals.repeats") == 2
    expect listed(club.owner.get("{plain}/frames"), ["reach"]) == ["0", "0", "0", "2", "0", "0"]

    pair = versus(plain, net)
    compared = club.owner.get("{pair}/relays")
    expect relay_changes(compared) == ["HILL 0 1", "MILL 0 2", "TOWN 0 3"]
    expect compared.json_at("items.0.first.rules") == `[{"rule":1,"alias":"WIDE","fired":1}]`
    expect compared.json_at("items.0.second.rules")
      == `[{"rule":1,"alias":"WIDE","fired":2},{"rule":2,"source":"N0NET","fired":2}]`
    expect frame_changes(club.owner.get("{pair}/heard?relay=TOWN"))
      == ["1 gained", "5 gained", "6 gained"]
    expect club.owner.get(pair).json_at("second.unfired_rules.1")
      == `{"relay":"TOWN","rule":2,"source":"K9WX"}`
  })
}

test "a station's rule keeps to the dupe window from one turn to the next" with scenarios {
  with_server(() => {
    club = found_club("ann")
    replay =
      club.replay(net_rules, club.add_log(beacon_log(520).replace("N0CALL,WIDE", "N0NET,AREA")))
    expect relay_counts(club.owner.get("{replay}/relays"))
      == ["HILL 520 17 0 503", "MILL 17 17 0 0", "TOWN 17 0 0 0"]
  })
}
