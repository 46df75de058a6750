// Stands in for turns that have a whole day's results to search, in every club but "quick".
fn pretend_turn(key: Key) -> Bool {
  if key.0 != "quick" { _ = tasks.sleep(1m) }
  false
}

test "a club's turn starts at once, however long the turns of three other clubs are"
    with Turns = new_queue(), slots.Slots = slots.SlotTable.new() {
  began = Clock.now()
  _ = tasks.race(
    () => tasks.each_index(workers, _ => work_queue.worker(Turns, pretend_turn)),
    () => tasks.each_index(90, at => run_to_end(("busy {at % 3}", "{at}"))),
    () => {
      _ = tasks.sleep(1s)
      for at in 0..10 { run_to_end(("quick", "{at}")) }
    },
  )

  expect Clock.now() - began < 2s
}

test "four clubs' long turns don't hold up a fifth club's"
    with Turns = new_queue(), slots.Slots = slots.SlotTable.new() {
  began = Clock.now()
  _ = tasks.race(
    () => tasks.each_index(workers, _ => work_queue.worker(Turns, pretend_turn)),
    () => tasks.each_index(16, at => run_to_end(("busy {at % 4}", "{at}"))),
    () => {
      _ = tasks.sleep(1s)
      run_to_end(("quick", "0"))
    },
  )

  expect Clock.now() - began < 2s
}
