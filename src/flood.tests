import ./frames { Message }
import ./network { Rule }

// Relays that repeat WIDE. Each is given as the relays that hear it.
fn wide_relays(audiences: [List<RelayId>]) -> List<Relay> {
  audiences.map(heard_by => Relay {
    name: "R",
    dupe_window_seconds: 30,
    heard_by,
    rules: [:alias("WIDE", 255)],
  })
}

// Sends a frame that only relay 0 hears.
fn send(relays: [Relay], path: Str, recent: [RelayId] = []) -> Outcome {
  frame = Frame {
    number: 1,
    at: Moment.epoch(),
    message: Message { source: "N0CALL", content: "hi" },
    path: aliases.parse_path(path) else panic("that's a path"),
    heard_by: "R",
  }

  spread(relays, frame, [0], marked(relays.size, recent)).0
}

fn Outcome.sent(self) -> List<(Int, Int)> { @repeats.map(it => (Int(it.relay), Int(it.hops_left))) }

fn line() -> List<Relay> { wide_relays([[1], [0, 2], [1]]) }

test "a frame goes as far as its count allows" {
  expect send(line(), "WIDE-0") == Outcome { repeats: [], heard: 1, duplicates: 0, suppressed: 0 }

  two_hops = send(line(), "WIDE-2")
  expect two_hops.sent() == [(0, 1), (1, 0)] and two_hops.heard == 3 and two_hops.duplicates == 0

  // The last relay is only heard by the one that it got the frame from.
  too_many = send(line(), "WIDE-7")
  expect too_many.sent() == [(0, 6), (1, 5), (2, 4)] and too_many.duplicates == 1
}

test "a frame doesn't go round a loop, however many hops it has" {
  outcome = send(wide_relays([[1], [2], [0]]), "WIDE-255 WIDE-255")
  expect outcome.sent() == [(0, 509), (1, 508), (2, 507)] and outcome.duplicates == 1
}

test "of two relays that bring a frame to the same place, the second is a duplicate" {
  outcome = send(wide_relays([[1, 2], [3], [3], []]), "WIDE-3")
  expect outcome.sent() == [(0, 2), (1, 1), (2, 1), (3, 0)] and outcome.duplicates == 1
}

test "a relay that has repeated the frame lately stops it" {
  outcome = send(line(), "WIDE-3", recent: [1])
  expect outcome.sent() == [(0, 2)]
  expect outcome.heard == 2 and outcome.suppressed == 1 and outcome.duplicates == 1
}

test "a relay that turns down one copy may take a later one" {
  var relays = wide_relays([[1, 2], [2], []])
  relays[2].rules = [:alias("LOCAL", 255), :alias("WIDE", 1)]
  expect send(relays, "WIDE-3").repeats.last() == Repeat { relay: 2, rule: 1, hops_left: 0 }
}

test "each alias of a path needs a rule of its own" {
  var relays = line()
  expect send(relays, "LOCAL-1 WIDE-1").reach() == 0
  relays[0].rules = [:alias("LOCAL", 255)]
  expect send(relays, "LOCAL-1 WIDE-1").sent() == [(0, 1), (1, 0)]
}

fn line_for_station() -> List<Relay> {
  line().map(relay => Relay { ..relay, rules: [:source("N0CALL")] })
}

test "a station's rule takes a copy from its source or from a relay, and spends a hop as usual" {
  var relays = line_for_station()
  expect send(relays, "AREA-1 WIDE-3").sent() == [(0, 3), (1, 2), (2, 1)]

  // The hop came off AREA, so the next relay is asked for WIDE.
  relays[1].rules = [:alias("AREA", 255)]
  expect send(relays, "AREA-1 WIDE-3").sent() == [(0, 3)]
}

test "a station's rule needs a hop left, and keeps to the dupe window" {
  relays = line_for_station()
  expect send(relays, each("", "AREA-0", "AREA-0 WIDE-0"))
    == Outcome { repeats: [], heard: 1, duplicates: 0, suppressed: 0 }
  expect send(relays, "AREA-2").sent() == [(0, 1), (1, 0)]

  held = send(relays, "AREA-3", recent: [1])
  expect held.sent() == [(0, 2)] and held.suppressed == 1
}
