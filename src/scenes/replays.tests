// Starting, running and removing a replay.
import tasks
import server/scenarios { becomes_true, checkpoint, set_disk_fault, wait }
import ./helpers { TestClub, found_club, relay_counts, with_server }
import ./samples { beacon_log, line_of_relays }

test "a replay needs the club's own rule set and log, and keeps them while it exists"
    with scenarios {
  with_server(() => {
    (club, other) = (found_club("ann"), found_club("bo"))
    (rules, log) = (club.add_rules(), club.add_log())
    expect club.ask_for_replay(other.add_rules(), log).status() == 404
    expect club.ask_for_replay(rules, other.add_log()).status() == 404

    started = club.ask_for_replay(rules, log)
    expect started.status() == 202 and started.text_at("status") == "queued"
    inputs = ["{club.path}/rule-sets/{rules}", "{club.path}/logs/{log}"]
    for path in inputs { expect club.owner.delete(path).status() == 409 }

    expect club.owner.delete("{club.path}/replays/{started.text_at("id")}").status() == 204
    for path in inputs { expect club.owner.delete(path).status() == 204 }
  })
}

test "a replay reports its totals, and the rules that never fired" with scenarios {
  with_server(() => {
    club = found_club("ann")
    report = club.report(club.start_replay(club.add_rules(), club.add_log()))
    expect report.int_at("frames_done") == 5
    expect report.json_at("totals")
      == `{"frames":5,"unheard_frames":1,"unrepeated_frames":3,"repeats":5,"duplicates":1,"suppressed":1}`
    expect report.json_at("unfired_rules") == `[{"relay":"HILL","rule":2,"alias":"SPARE"}]`
  })
}

test "a relay remembers a repeat from one turn to the next, however many come between"
    with scenarios {
  with_server(() => {
    club = found_club("ann")
    log = club.add_log(beacon_log(1_600))

    // A turn is 500 frames, so these windows end just before, at and after the start of one.
    for (window, repeated) in [(30, 52), (499, 4), (500, 4), (999, 2), (1_000, 2), (1_599, 1)] {
      report = club.report(club.start_replay(club.add_rules(line_of_relays(window: window)), log))
      expect report.int_at("totals.repeats") == repeated * 3
    }
  })
}

test "whatever fails, a replay that was accepted finishes once, with the same report"
    with scenarios {
  set_time_limit(5m)
  with_server(() => {
    club = found_club("ann")
    (rules, log) = (club.add_rules(), club.add_log(beacon_log(520)))
    keyed = TestClub { ..club, owner: club.owner.with_header("idempotency-key", "once") }
    first_try = simulate(() => {
      reply = keyed.ask_for_replay(rules, log)
      wait(1s)
      reply
    })

    id = keyed.ask_for_replay(rules, log).text_at("id")
    if first_try.end is :status(202) { expect first_try.text_at("id") == id }
    expect club.owner.get("{club.path}/replays").int_at("items.size") == 1
    expect club.report("{club.path}/replays/{id}").json_at("totals")
      == `{"frames":520,"unheard_frames":0,"unrepeated_frames":503,"repeats":51,"duplicates":17,"suppressed":503}`
    expect relay_counts(club.owner.get("{club.path}/replays/{id}/relays"))
      == ["HILL 520 17 0 503", "MILL 17 17 0 0", "TOWN 17 17 17 0"]
  })
}

// Work takes no simulated time, so a slow disk is what makes each turn last in these tests.
test "one club's backlog doesn't hold up another's quick check" with scenarios {
  set_time_limit(2m)
  with_server(() => {
    (busy, quick) = (found_club("ann"), found_club("bo"))
    (rules, log) = (busy.add_rules(), busy.add_log(beacon_log(1_001)))
    (quick_rules, quick_log) = (quick.add_rules(), quick.add_log(beacon_log(1_001)))
    set_disk_fault(:slow(1s))
    backlog = tasks.map_index(40, _ => busy.start_replay(rules, log))

    // The check is as long as each of the others, and began after them all.
    _ = quick.report(quick.start_replay(quick_rules, quick_log))
    expect not busy.owner.get("{busy.path}/replays").body.contains(`"finished"`)

    set_disk_fault(:ok)
    for replay in backlog {
      expect busy.report(replay).int_at("totals.repeats") == 33 * 3
    }
  })
}

test "a replay can be removed as it runs, and others go on" with scenarios {
  with_server(() => {
    club = found_club("ann")
    (rules, log) = (club.add_rules(), club.add_log(beacon_log(2_001)))
    set_disk_fault(:slow(1s))
    (removed, kept) = (club.start_replay(rules, log), club.start_replay(rules, log))
    expect club.owner.get(removed).json_at("unfired_rules") == "null"

    statuses = tasks.map_index(2, _ => club.owner.delete(removed).status())
    expect statuses.sorted() == [204, 404]
    expect club.report(kept).int_at("totals.frames") == 2_001
    expect club.owner.get("{club.path}/replays").int_at("items.size") == 1
  })
}

test "a removed log's frames and a removed replay's results are swept away" with scenarios {
  with_server(() => {
    club = found_club("ann")
    log = club.add_log(beacon_log(5_001))
    replay = club.start_replay(club.add_rules(), log)
    _ = club.report(replay)
    for (path, kind) in [(replay, "results"), ("{club.path}/logs/{log}", "frames")] {
      since = checkpoint()
      expect club.owner.delete(path).status() == 204
      expect becomes_true(10s, () => since.was_logged("from 1 batches down to 0"))
      expect since.was_logged("swept {kind} of {path.last_bytes(32)}, from 11 batches")
    }
  })
}
