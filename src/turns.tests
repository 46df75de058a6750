import random
import server/private_rows
import ./aliases { Leg }
import ./frames { Message }
import ./network { Relay, Rule }
import ./report { Report }
import ./state { RuleSet }

// Three relays in a ring, each with its own window.
fn ring(windows: [network.WindowSeconds; 3]) -> List<Relay> {
  List.filled_by(3, id => Relay {
    name: "R{id}",
    dupe_window_seconds: windows[id],
    heard_by: [u8((id + 1) % 3)],
    rules: [:alias("WIDE", 255)],
  })
}

// Four batches, in which some messages come often and others seldom, and many frames are tied.
fn random_log(seed: Int) -> List<Frame> {
  var rng = random.new(seed), log = List<Frame>(), at = Moment.epoch()
  for number in 1..=1_700 {
    at += Duration.from_seconds(rng.below(2))
    kinds = 1 + rng.below(300)
    message = Message { source: "N0CALL", content: "{rng.below(kinds)}" }
    path: List<Leg> = [Leg { alias: "WIDE", hops: u8(rng.below(4)) }]
    log.push(Frame { number, at, message, path, heard_by: "R{rng.below(3)}" })
  }

  log
}

// The club "hill" has a replay called "run" that hasn't begun.
fn queued(relays: [Relay], log: [Frame]) -> State {
  var state = State {}
  state.rule_sets.insert(("hill", "ring"), Private("hill", RuleSet { name: "Ring", relays }))
  for at, batch in log.chunks(batch_size) {
    state.frames.insert(("hill", "day", at), Private<List<Frame>>("hill", batch))
  }

  replay = Replay {
    rule_set: "ring",
    log: "day",
    frames: log.size,
    bytes: 1,
    report: Report(relays),
  }

  state.replays.insert(("hill", "run"), Private("hill", replay))
  state.shares.insert(("hill", "run"), Private("hill", shares.blank(relays)))
  state
}

test "a replay in turns gives the same results and shares as one that never stops" {
  relays = ring([0, each(0, 30), each(1, 250, 500, 86_400)])
  log = random_log(each(1, 2))
  var unbroken = Replayer(relays), state = queued(relays, log), in_turns = List<Replayed>()
  viewer = access.runner_for("hill")
  while next(state, viewer, "run") is some(turn) {
    save(edit state, viewer, turn.play())
    in_turns.extend(viewer.results(state, "run", turn.batch))
  }

  var results = List<Replayed>(), counted = shares.blank(relays)
  for frame in log {
    (replayed, marks) = unbroken.replay(frame)
    shares.add_frame(edit counted, replayed.outcome.repeats, marks)
    results.push(replayed)
  }

  expect in_turns == results and viewer.shares(state, "run") == counted
}

test "a replay that has no shares finishes, and gets none for its last turns" {
  var state = queued(ring([30, 30, 30]), random_log(1))
  viewer = access.runner_for("hill")
  first_without = each(0, 1)
  while next(state, viewer, "run") is some(turn) {
    if turn.batch == first_without { state.shares.remove(("hill", "run")) }
    save(edit state, viewer, turn.play())
  }

  expect viewer.replay(state, "run").is_finished() and viewer.shares(state, "run") is none
}

test "a turn isn't saved twice, or for a replay that has been removed" {
  var state = queued(ring([30, 30, 30]), random_log(1))
  viewer = access.runner_for("hill")
  first = next(state, viewer, "run") else panic("it hasn't finished")
  for _ in 0..2 { save(edit state, viewer, first.play()) }
  expect viewer.replay(state, "run").frames_done() == batch_size
  expect viewer.shares(state, "run") == first.play().shares

  second = next(state, viewer, "run") else panic("it hasn't finished")
  state.replays.remove(("hill", "run"))
  state.shares.remove(("hill", "run"))
  save(edit state, viewer, second.play())
  expect state.replays.size() == 0 and not state.results.has(("hill", "run", 1))
  expect state.shares.size() == 0
  expect next(state, viewer, "run") is none
}

// Each batch that a turn rereads makes it longer. Reading one that has been removed would panic.
test "a turn rereads only the batches that its longest window reaches" {
  (window, batches_reread) = each((0, 1), (499, 1), (500, 2), (999, 2), (1_000, 3))
  beacon = random_log(1)[0]
  log = List.filled_by(5 * batch_size, second => Frame {
    ..beacon,
    at: Moment.from_seconds(second),
  })

  var state = queued(ring([0, window, 0]), log)
  viewer = access.runner_for("hill")
  while next(state, viewer, "run") is some(turn) {
    save(edit state, viewer, turn.play())
    state.results.remove(("hill", "run", turn.batch - batches_reread))
  }

  expect viewer.replay(state, "run").is_finished()
}
