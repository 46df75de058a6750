// A replay's web page, and its events.
import server/scenarios { anonymous, set_disk_fault }
import ./helpers { found_club, with_server }
import ./samples { beacon_log, five_frames, forward_rules, line_of_relays, usual_rules }

test "a member watches a replay's page move on to its end" with scenarios {
  with_server(() => {
    club = found_club("ann")
    (bo, _) = club.add_member("bo")
    (rules, log) = (club.add_rules(line_of_relays("<b>")), club.add_log(beacon_log(1_001)))
    set_disk_fault(:slow(2s))
    replay = club.start_replay(rules, log)
    events = bo.stream("{replay}/events")
    for progress in [
      "0 of 1,001 frames, queued",
      "500 of 1,001 frames, running",
      "1,000 of",
      "1,001 of",
    ] {
      expect events.next(30s).contains("changed")
      shown = bo.get("{replay}/page").body
      expect shown.contains("<p>{progress}") and shown.contains("with &lt;b&gt;")
      for ending in ["frames.csv", "By relay", `<a href="relays.csv">`] {
        expect shown.contains(ending) == (progress == "1,001 of")
      }
    }

    expect bo.get("{replay}/page").contains("HILL, rule 2: SPARE")
    expect bo.get("{replay}/page").body.contains(`data-status="finished"`)
    expect anonymous().get("/replay.js").contains("EventSource")
  })
}

test "a replay's page has each total beside its own heading" with scenarios {
  with_server(() => {
    club = found_club("ann")
    log = club.add_log("""
      time,source,path,heard_by,content
      2027-01-07T09:00:00Z,K1,WIDE-3,A B,a
      2027-01-07T09:00:01Z,K1,WIDE-3,A B,a
      2027-01-07T09:00:02Z,K1,WIDE-3,A,b
      2027-01-07T09:00:03Z,K1,WIDE-1,X,c
      2027-01-07T09:00:04Z,K1,WIDE-1,X,c
      2027-01-07T09:00:05Z,K1,WIDE-1,X,c
      """)
    shown = club.owner.get("{club.replay(forward_rules(), log)}/page").body
    for (heading, total) in [
      ("Repeats", 6),
      ("Duplicate transmissions", 1),
      ("Stopped by a dupe window", 2),
      ("Frames that no relay repeated", 4),
      ("Frames that no relay heard", 3),
    ] {
      expect shown.contains("<tr><th>{heading}</th><td>{total}</td></tr>")
    }
  })
}

test "a finished replay's page has the relays, with the most duplicates first and ties by name"
    with scenarios {
  with_server(() => {
    club = found_club("ann")
    shown = club.owner.get("{club.replay(usual_rules(), club.add_log(five_frames))}/page").body
    expect shown.contains("<th>Heard</th><th>Repeats</th><th>Duplicates</th><th>Suppressed</th>")
    expect shown.contains(
      [
        "<tbody>",
        "<tr><th>HILL</th><td>4</td><td>3</td><td>1</td><td>1</td></tr>",
        "<tr><th>MILL</th><td>4</td><td>2</td><td>1</td><td>1</td></tr>",
        "<tr><th>FARM</th><td>3</td><td>0</td><td>0</td><td>0</td></tr>",
        "<tr><th>TOWN</th><td>3</td><td>2</td><td>0</td><td>0</td></tr>",
        "</tbody>",
      ].join("")
    )
    expect not shown.contains("Replay it again")
  })
}

test "a replay's page and events are only for the club's members" with scenarios {
  with_server(() => {
    club = found_club("ann")
    (bo, bos_seat) = club.add_member("bo")
    replay = club.start_replay(club.add_rules(), club.add_log())
    _ = club.report(replay)
    login_form = anonymous().get("{replay}/page")
    expect login_form.status() == 401 and login_form.contains(`action="/login"`)

    events = bo.stream("{replay}/events")
    expect events.next(1s).contains("changed")
    expect club.owner.delete(bos_seat).status() == 204
    expect events.wait_for_close(5s) == 1000
    for route in ["page", "events"] { expect bo.get("{replay}/{route}").status() == 404 }
  })
}
