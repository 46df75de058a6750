// Comparing two replays of one log.
import tasks
import server/scenarios { Reply, main_host, set_disk_fault, wait }
import ./helpers {
  TestClub, found_club, frame_changes, listed, relay_changes, relay_counts, sheet_rows, versus,
  with_server,
}
import ./samples {
  beacon_log, five_frames, forward_rules, line_of_relays, log_csv, quiet_rules, relay_json,
  rule_set_json, steady_log, usual_rules, wide,
}

fn mute_rules() -> Text { forward_rules(a_rules: []) }

// ## By frame

test "a comparison gives both reports, and the frames that fared differently" with scenarios {
  with_server(() => {
    club = found_club("ann")
    (rules, log) = (club.add_rules(), club.add_log())
    usual = club.start_replay(rules, log)
    short = club.start_replay(club.add_rules(line_of_relays("short", window: 10)), log)

    compared = club.compare(usual, short)
    expect compared.int_at("first.totals.repeats") == 5
      and compared.int_at("second.totals.repeats") == 6
    expect compared.int_at("differences.items.size") == 1
    expect compared.int_at("differences.items.0.frame") == 2
    expect compared.json_at("differences.items.0.first")
      == `{"reach":0,"duplicates":0,"repeated_by":[]}`
    expect compared.json_at("differences.items.0.second")
      == `{"reach":1,"duplicates":0,"repeated_by":["TOWN"]}`

    elsewhere = club.start_replay(rules, club.add_log())
    expect club.compare(usual, elsewhere).text_at("error") == "different_logs"
  })
}

test "a comparison matches relays by name" with scenarios {
  with_server(() => {
    club = found_club("ann")
    log = club.add_log()
    usual = club.start_replay(club.add_rules(), log)

    // This relay hears nothing, but its name comes before all the others.
    idle = relay_json("A", [], [], window: 0)
    extended = club.start_replay(club.add_rules(line_of_relays(more_relays: [idle])), log)
    expect club.compare(usual, extended).int_at("differences.items.size") == 0

    // Here the reach is the same, but it's another relay's.
    renamed = club.start_replay(club.add_rules(line_of_relays().replace("MILL", "ZOO")), log)
    page = club.compare(usual, renamed, "?limit=1")
    expect page.json_at("differences.items.0.second.repeated_by") == `["HILL","TOWN","ZOO"]`
    rest = club.compare(usual, renamed, "?from={page.text_at("differences.next")}")
    expect rest.int_at("differences.items.0.frame") == 4
      and rest.json_at("differences.next") == "null"
  })
}

// A is heard by C, and C by B.
fn backward_rules() -> Text {
  rule_set_json("Backward", [
    relay_json("A", ["C"], [wide]),
    relay_json("B", [], [wide]),
    relay_json("C", ["B"], [wide]),
  ])
}

test "a frame that the same relays repeat in another order is no difference" with scenarios {
  with_server(() => {
    club = found_club("ann")
    log = club.add_log(log_csv(["2027-01-07T09:00:00Z,K1,WIDE-3,A,a"]))
    (forward, backward) = (club.replay(forward_rules(), log), club.replay(backward_rules(), log))
    for (replay, repeated_by) in [(forward, "A B C"), (backward, "A C B")] {
      expect sheet_rows(club.owner.get("{replay}/frames.csv"))[1..]
        == ["1|2027-01-07T09:00:00.000Z|K1|WIDE-3|a|3|0|3|0|{repeated_by}"]
    }

    expect club.compare(forward, backward).json_at("differences") == `{"items":[],"next":null}`
    expect club.report(forward).json_at("unfired_rules") == "[]"
    expect club.owner.get("{forward}/page").body.contains("<p>Every rule fired.</p>")
  })
}

// ## By relay

// Usual with FARM renamed.
fn moved_rules() -> Text { usual_rules().replace("FARM", "PIER") }

// A and B repeat WIDE, and C hears only `sender`.
fn rules_where_c_hears(sender: Str) -> Text {
  senders =
    ["A", "B"].map(name => relay_json(name, if name == sender { ["C"] } else { [] }, [wide]))
  rule_set_json(sender, senders + [relay_json("C", [], [])])
}

const heard_by_a_then_b = """
  time,source,path,heard_by,content
  2027-01-07T09:00:00Z,K1,WIDE-1,A,a
  2027-01-07T09:00:01Z,K1,WIDE-1,B,b
  """

test "a comparison by relay gives both of each relay's items, and what it lost and gained"
    with scenarios {
  with_server(() => {
    club = found_club("ann")
    log = club.add_log(five_frames)
    (usual, quiet) = (club.replay(usual_rules(), log), club.replay(quiet_rules(), log))
    compared = club.owner.get("{versus(usual, quiet)}/relays")
    expect relay_changes(compared) == ["FARM 2 0", "HILL 0 0", "MILL 0 0", "TOWN 0 0"]
    expect relay_changes(club.owner.get("{versus(quiet, usual)}/relays"))
      == ["FARM 0 2", "HILL 0 0", "MILL 0 0", "TOWN 0 0"]

    (firsts, seconds) = (club.owner.get("{usual}/relays"), club.owner.get("{quiet}/relays"))
    expect relay_counts(seconds)[0] == "FARM 1 0 0 0" and relay_counts(seconds)[3] == "TOWN 3 0 0 0"
    for at in 0..4 {
      expect compared.json_at("items.{at}.first") == firsts.json_at("items.{at}")
      expect compared.json_at("items.{at}.second") == seconds.json_at("items.{at}")
    }
  })
}

test "a relay that a rule set lacks heard nothing there" with scenarios {
  with_server(() => {
    club = found_club("ann")
    log = club.add_log(five_frames)
    pair = versus(club.replay(usual_rules(), log), club.replay(moved_rules(), log))
    first = club.owner.get("{pair}/relays?limit=3")
    rest = club.owner.get("{pair}/relays?from={first.text_at("next")}")
    expect relay_changes(first) == ["FARM 3 0", "HILL 0 0", "MILL 0 0"]
    expect relay_changes(rest) == ["PIER 0 2", "TOWN 0 0"] and rest.json_at("next") == "null"
    expect first.json_at("items.0.second") == "null" and rest.json_at("items.0.first") == "null"

    sheet = club.owner.get("{pair}/relays.csv")
    expect sheet.body.starts_with("\u{feff}")
    expect sheet_rows(sheet) == [
      "relay|lost|gained|first_heard|first_repeats|first_duplicates|first_suppressed"
        + "|second_heard|second_repeats|second_duplicates|second_suppressed",
      "FARM|3|0|3|0|0|0||||",
      "HILL|0|0|4|3|1|1|4|3|1|1",
      "MILL|0|0|4|2|1|1|4|2|1|1",
      "PIER|0|2|||||2|0|0|0",
      "TOWN|0|0|3|2|0|0|3|2|1|0",
    ]
  })
}

test "a relay that hears as many frames may still lose one and gain another" with scenarios {
  with_server(() => {
    club = found_club("ann")
    log = club.add_log(heard_by_a_then_b)
    pair =
      versus(club.replay(rules_where_c_hears("A"), log), club.replay(rules_where_c_hears("B"), log))
    compared = club.owner.get("{pair}/relays")
    expect listed(compared, ["relay", "first.heard", "lost", "gained", "second.heard"])
      == ["A 1 0 0 1", "B 1 0 0 1", "C 1 1 1 1"]

    first = club.owner.get("{pair}/heard?relay=C&limit=1")
    rest = club.owner.get("{pair}/heard?relay=C&limit=1&from={first.text_at("next")}")
    expect frame_changes(first) == ["1 lost"] and frame_changes(rest) == ["2 gained"]
    expect rest.json_at("next") == "null"
  })
}

test "the frames that a relay lost or gained can be listed" with scenarios {
  with_server(() => {
    club = found_club("ann")
    log = club.add_log(five_frames)
    (usual, quiet) = (club.replay(usual_rules(), log), club.replay(quiet_rules(), log))
    heard = "{versus(usual, quiet)}/heard"
    lost = club.owner.get("{heard}?relay=farm")
    expect frame_changes(lost) == ["1 lost", "3 lost"]
    expect lost.json_at("items.1")
      == `{"frame":3,"time":"2027-01-07T09:01:00.000Z","source":"K2","path":"WIDE-2","content":"b","change":"lost"}`
    expect frame_changes(club.owner.get("{versus(quiet, usual)}/heard?relay=farm"))
      == ["1 gained", "3 gained"]

    expect club.owner.get("{heard}?relay=HILL").body == `{"items":[],"next":null}`
    expect club.owner.get("{heard}?relay=PIER").status() == 404  // Only the log names it.
    for query in ["", "?relay="] { expect club.owner.get("{heard}{query}").status() == 400 }

    // The comparison by frame leaves out those that the same relays repeated in both.
    moved = versus(usual, club.replay(moved_rules(), log))
    expect frame_changes(club.owner.get("{moved}/heard?relay=FARM"))
      == ["1 lost", "3 lost", "4 lost"]
    expect frame_changes(club.owner.get("{moved}/heard?relay=PIER")) == ["1 gained", "3 gained"]
    by_frame = club.owner.get(moved)
    expect by_frame.int_at("differences.items.size") == 1
      and by_frame.int_at("differences.items.0.frame") == 3
  })
}

test "the frames that a relay lost are in the replay's order, and not the upload's" with scenarios {
  with_server(() => {
    club = found_club("ann")
    log = club.add_log(five_frames.replace("09:01:10", "08:00:00"))
    pair = versus(club.replay(usual_rules(), log), club.replay(moved_rules(), log))
    expect frame_changes(club.owner.get("{pair}/heard?relay=FARM"))
      == ["4 lost", "1 lost", "3 lost"]
  })
}

test "a relay that only one rule set has is unknown to the other, and loses what it heard"
    with scenarios {
  with_server(() => {
    club = found_club("ann")
    log = club.add_log(log_csv(["2027-01-07T09:00:00Z,K1,WIDE-1,d/2,a"]))
    extended = forward_rules(more_relays: [relay_json("D/2", [], [wide])])
    pair = versus(club.replay(extended, log), club.replay(forward_rules(), log))
    compared = club.owner.get(pair)
    expect compared.json_at("first.unknown_relays") == "[]"
    expect compared.int_at("first.totals.unheard_frames") == 0
    expect compared.json_at("second.unknown_relays") == `["D/2"]`
    expect compared.int_at("second.totals.unheard_frames") == 1
    expect frame_changes(club.owner.get("{pair}/heard?relay=d%2F2")) == ["1 lost"]
  })
}

// ## Both kinds

test "every list shows a frame with the same five fields first" with scenarios {
  with_server(() => {
    club = found_club("ann")
    log = club.add_log(log_csv([
      `2027-01-07T10:00:00.5+01:00,k1-7,local-0 wide-2,a,"Hi, ""José"""`,
    ]))
    forward = club.replay(forward_rules(), log)
    pair = versus(forward, club.replay(mute_rules(), log))
    fields = `"frame":1,"time":"2027-01-07T09:00:00.500Z","source":"K1-7",`
      + `"path":"LOCAL-0 WIDE-2","content":"Hi, \"José\"",`
    for (path, items) in [
      ("{forward}/frames", "items"),
      ("{pair}", "differences.items"),
      ("{pair}/heard?relay=c", "items"),
    ] {
      page = club.owner.get(path)
      expect page.int_at("{items}.size") == 1 and page.body.contains(`"items":[{` + fields)
    }
  })
}

test "a comparison's pages go on across the ends of its batches" with scenarios {
  with_server(() => {
    club = found_club("ann")
    log = club.add_log(log_csv(List.filled_by(1_200, at => {
      hops = if at + 1 is 500 | 501 | 1_001 { 1 } else { 0 }
      "{Moment.from_seconds(60 * at)},K1,WIDE-{hops},A,a"
    })))

    pair = versus(club.replay(forward_rules(), log), club.replay(mute_rules(), log))
    for (route, list) in [("?limit=1", "differences."), ("/heard?relay=B&limit=1", "")] {
      var cursor = ""
      for frame in [500, 501, 1_001] {
        page = club.owner.get("{pair}{route}&from={cursor}")
        expect page.int_at("{list}items.size") == 1 and page.int_at("{list}items.0.frame") == frame
        if frame == 1_001 {
          expect page.json_at("{list}next") == "null"
        } else {
          cursor = page.text_at("{list}next")
        }
      }
    }

    expect relay_changes(club.owner.get("{pair}/relays")) == ["A 0 0", "B 3 0", "C 0 0"]
  })
}

const comparison_routes: List<Text> = ["", "/relays", "/relays.csv", "/heard?relay=FARM"]

test "the routes by relay are for members, and compare only finished replays of one log"
    with scenarios {
  with_server(() => {
    (club, other) = (found_club("ann"), found_club("bo"))
    log = club.add_log(steady_log())
    (done, elsewhere) =
      (club.replay(usual_rules(), log), club.replay(usual_rules(), club.add_log(five_frames)))
    set_disk_fault(:slow(1s))
    running = club.start_replay(club.add_rules(quiet_rules()), log)
    for route in ["relays", "relays.csv"] {
      expect other.owner.get("{done}/{route}").status() == 404
    }

    // These refusals come before the one for leaving out `relay`.
    for route in comparison_routes + ["/heard"] {
      expect other.owner.get(versus(done, done) + route).status() == 404
      for (pair, code) in [
        (versus(done, running), "not_finished"),
        (versus(running, done), "not_finished"),
        (versus(elsewhere, done), "different_logs"),
      ] {
        refusal = club.owner.get(pair + route)
        expect refusal.status() == 409 and refusal.text_at("error") == code
      }
    }

    // Each of the three turns has some of what FARM loses.
    _ = club.report(running)
    expect relay_changes(club.owner.get("{versus(done, running)}/relays"))[0] == "FARM 39 0"
    expect frame_changes(club.owner.get("{versus(done, running)}/heard?relay=FARM"))
      == List.filled_by(39, n => "{1 + 31 * n} lost")
  })
}

// Two finished replays of six turns, each of which has frames that differ. After a day they're in
// the store's files, so reading them takes simulated time.
fn TestClub.long_pair(self) -> (Text, Text) {
  log = @add_log(beacon_log(3_000))
  pair = (@replay(usual_rules(), log), @replay(quiet_rules(), log))
  wait(25h)
  pair
}

// Gets a path twice, and the second time, calls `interrupt` halfway through. Returns both replies.
fn TestClub.get_with_and_without(self, path: Str, interrupt: concurrent fn()) -> (Reply, Reply) {
  began = Clock.now()
  alone = @owner.get(path)
  half = (Clock.now() - began) / 2
  (interrupted, _) = tasks.all(
    () => @owner.get(path),
    () => {
      _ = tasks.sleep(half)
      interrupt()
    },
  )

  (interrupted, alone)
}

// Work takes no simulated time, so a pause stands in for the wait that other clubs' turns cause.
test "a comparison that's kept waiting gives the answer that it gives alone" with scenarios {
  with_server(() => {
    club = found_club("ann")
    (first, second) = club.long_pair()
    for route in comparison_routes {
      began = Clock.now()
      (delayed, alone) =
        club.get_with_and_without(versus(first, second) + route, () => main_host().pause(1m))
      expect Clock.now() - began > 1m
      expect delayed.status() == 200 and delayed.body == alone.body
    }
  })
}

test "a comparison whose replay is removed meanwhile gives its whole answer or 404" with scenarios {
  (route, is_first) = (each(comparison_routes), each(true, false))
  with_server(() => {
    club = found_club("ann")
    (first, second) = club.long_pair()
    (overtaken, alone) = club.get_with_and_without(versus(first, second) + route, () => {
      expect club.owner.delete(if is_first { first } else { second }).status() == 204
    })

    expect overtaken.status() == 404 or (overtaken.status() == 200 and overtaken.body == alone.body)
  })
}
