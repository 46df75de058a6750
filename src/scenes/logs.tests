// Uploading a log, and why one is refused.
import tasks
import server/scenarios { kill, send_sigterm, set_disk_fault, start, wait }
import ./helpers { found_club, with_server }
import ./samples { morning_log }

test "a log is kept until it's removed" with scenarios {
  with_server(() => {
    club = found_club("ann")
    path = "{club.path}/logs/{club.add_log()}"
    kill()
    start([])

    expect club.owner.get("{club.path}/logs").text_at("items.0.name") == "morning"
    saved = club.owner.get(path)
    expect saved.int_at("frames") == 5 and saved.text_at("last_at") == "2027-01-07T09:06:00.000Z"
    expect club.owner.delete(path).status() == 204
    expect club.owner.get(path).status() == 404
  })
}

test "none of a bad log is kept" with scenarios {
  with_server(() => {
    club = found_club("ann")
    refusal = club.owner.post("{club.path}/logs?name=x", morning_log.replace("-0,", ","), :text)
    expect refusal.status() == 400 and refusal.text_at("message").starts_with("line 4: path")
    expect club.owner.get("{club.path}/logs").int_at("items.size") == 0
  })
}

test "at a shutdown, a log that's waiting its turn is refused, and isn't kept" with scenarios {
  with_server(() => {
    club = found_club("ann")
    set_disk_fault(:slow(1s))
    (statuses, _) = tasks.all(
      () => tasks.map_index(
        20,
        _ => club.owner.post("{club.path}/logs?name=x", morning_log, :text).status(),
      ),
      () => {
        wait(3s)
        send_sigterm()
      },
    )

    set_disk_fault(:ok)
    start([])
    expect Set.of(statuses) == Set.of([201, 503])
    expect club.owner.get("{club.path}/logs").int_at("items.size")
      == statuses.count(it => it == 201)
  })
}
