// Stands in for turns that have a whole day's results to search, in every club but "quick".
fn pretend_turn(key: Key) -> Bool {
  if key.0 != "quick" { _ = tasks.sleep(1m) }
  false
}

with Turns = new_queue(), slots.Slots = slots.SlotTable.new()

// Returns how long ten turns take, when `clubs` others each have this many long replays.
fn time_of_quick_check(clubs: Int, replays: Int) -> Duration {
  began = Clock.now() + 1s
  _ = tasks.race(
    () => tasks.each_index(workers, _ => work_queue.worker(Turns, pretend_turn)),
    () => {
      tasks.each_index(clubs * replays, at => run_to_end(("busy {at % clubs}", "{at}")))
      _ = tasks.sleep(1h)
    },
    () => {
      _ = tasks.sleep(1s)
      for at in 0..10 { run_to_end(("quick", "{at}")) }
    },
  )

  Clock.now() - began
}

test "a club's turn starts at once, however long the turns of three other clubs are" {
  expect time_of_quick_check(clubs: 3, replays: 30) < 1s
}

test "four clubs' long turns don't hold up a fifth club's" {
  expect time_of_quick_check(clubs: 4, replays: 4) < 1s
}

type OtherClubs = Int where 1 <= it <= 99
type Backlog = Int where 1 <= it <= 8

test "no backlog of up to 99 other clubs holds up a turn" (clubs: OtherClubs, replays: Backlog) {
  expect time_of_quick_check(clubs, replays) < 1s
}

test "a club that has the service to itself runs four turns at once" {
  began = Clock.now()
  _ = tasks.race(
    () => tasks.each_index(workers, _ => work_queue.worker(Turns, pretend_turn)),
    () => tasks.each_index(20, at => run_to_end(("busy", "{at}"))),
  )

  expect 5m <= Clock.now() - began < 6m
}
