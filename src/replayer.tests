import ./aliases { Leg }
import ./hearing { Hearing }
import ./network { Rule }
import ./shares { Share }

fn relay(name: Str, window: network.WindowSeconds) -> Relay {
  Relay {
    name,
    dupe_window_seconds: window,
    heard_by: [],
    rules: [:alias("WIDE", 255), :alias("AREA", 255)],
  }
}

// Returns the reach of each row of a log, when A's window is 30 s and B's is 0.
fn reaches(rows: [Str]) -> List<Int> {
  log = "time,source,path,heard_by,content\n" + rows.map(row => "2027-01-07T09:{row}").join("\n")
  var replayer = Replayer([relay("A", 30), relay("B", 0)])
  frames.parse_log(log).frames.map(frame => replayer.replay(frame).0.outcome.reach())
}

test "a frame within the window isn't repeated, however its path differs" {
  expect reaches(["00:00Z,K1,WIDE-2,A,hi", "00:10Z,k1,AREA-1 WIDE-1,A,hi"]) == [1, 0]
}

test "a frame with another source or other content is repeated" {
  expect reaches(["00:00Z,K1,WIDE-2,A,2hi", "00:00Z,K12,WIDE-2,A,hi", "00:00Z,K1,WIDE-2,A,2Hi"])
    == [1, 1, 1]
}

test "the window includes its last instant, and a suppressed frame doesn't extend it" {
  rows = ["00:00Z", "00:30Z", "00:30.000001Z", "01:00Z"].map(at => "{at},K1,WIDE-2,A,hi")
  expect reaches(rows.map(row => row[..])) == [1, 0, 1, 0]
}

test "each relay has its own window, and remembers only what it repeated" {
  expect reaches(["00:00Z,K1,WIDE-2,A B,hi", "00:00Z,K1,WIDE-2,A B,hi", "00:01Z,K1,WIDE-2,A B,hi"])
    == [2, 0, 1]
  expect reaches(["00:00Z,K1,WIDE-0,A,hi", "00:01Z,K1,WIDE-1,B,hi", "00:02Z,K1,WIDE-1,A,hi"])
    == [0, 1, 1]
}

test "a relay that isn't in the rule set hears nothing" {
  expect reaches(["00:00Z,K1,WIDE-2,FARM,hi", "00:00Z,K1,WIDE-2,FARM A A,hi"]) == [0, 1]
}

// The rest compares the replayer with a plain model, on small networks where frames often match.

type Five = u8 where it < 5
type Few = u8 where it < 4

// A relay may have a rule for K1 ahead of those for aliases, and one for K1-7 after them.
data DrawnRelay {
  window: Few,
  heard_by: [Bool; 5],
  carries_k1: Bool,
  wide_up_to: Few,
  area_up_to: Few,
  carries_k1_7: Bool,
}

data DrawnFrame {
  gap: Few,
  is_from_k1: Bool,
  says_hi: Bool,
  area: Few,
  wide: Few,
  heard_by: [Five; 2],
}

fn DrawnRelay.relay(self, id: Int) -> Relay {
  var rules = List<Rule>()
  if @carries_k1 { rules.push(:source("K1")) }
  if @wide_up_to > 0 { rules.push(:alias("WIDE", @wide_up_to)) }
  if @area_up_to > 0 { rules.push(:alias("AREA", @area_up_to)) }
  if @carries_k1_7 { rules.push(:source("K1-7")) }
  everyone: List<RelayId> = [0, 1, 2, 3, 4]
  heard_by = everyone.filter(other => other != id and @heard_by[other])
  Relay { name: "R{id}", dupe_window_seconds: @window * 2, heard_by, rules }
}

fn DrawnFrame.frame(self, second: Int) -> Frame {
  Frame {
    number: 1,
    at: Moment.from_seconds(second),
    message: Message { source: if @is_from_k1 { "K1" } else { "K1-7" }, content: "{@says_hi}" },
    path: [Leg { alias: "AREA", hops: @area }, Leg { alias: "WIDE", hops: @wide }],
    heard_by: "R{@heard_by[0]} R{@heard_by[1]}",
  }
}

data Transmission { relay: Int, second: Int, is_from_k1: Bool, says_hi: Bool }
data InFlight { to: Int, area: Int, wide: Int }

// Follows each copy of the frame, and searches all that was ever sent for a dupe. It counts what
// each relay does as it happens.
fn model(
  relays: [DrawnRelay],
  frame: DrawnFrame,
  second: Int,
  edit air: List<Transmission>,
  edit counts: [Share],
) -> Outcome {
  var copies = frame.heard_by.map(to => InFlight { to, area: frame.area, wide: frame.wide })
  var heard = Set.of(copies.map(it => it.to)), held = Set<Int>()
  var repeats = List<flood.Repeat>(), duplicates = 0
  while not copies.is_empty() {
    // The copy that has come the fewest hops is next, and then the one for the first relay.
    InFlight { to, area, wide } =
      copies.remove(copies.find_min_by(it => (-it.area - it.wide, it.to)) else break)
    relay = relays[to]
    if area + wide == 0 { continue }
    rule = u8(model_rule(relay, frame.is_from_k1, area, wide) else continue)
    if has_sent_lately(air, relays, to, frame, second) {
      if not repeats.any(it => it.relay == to) { held.add(to) }
      continue
    }

    air.push(Transmission {
      relay: to,
      second,
      is_from_k1: frame.is_from_k1,
      says_hi: frame.says_hi,
    })

    repeats.push(flood.Repeat { relay: u8(to), rule, hops_left: u16(area + wide - 1) })
    counts[to].repeats += 1
    counts[to].fired[rule] += 1

    var listeners = 0, newcomers = 0
    for other in 0..5 {
      if other == to or not relay.heard_by[other] { continue }
      listeners += 1
      if not heard.has(other) and not has_sent_lately(air, relays, other, frame, second) {
        newcomers += 1
      }

      heard.add(other)
      copies.push(
        if area > 0 {
          InFlight { to: other, area: area - 1, wide }
        } else {
          InFlight { to: other, area, wide: wide - 1 }
        }
      )
    }

    if listeners > 0 and newcomers == 0 {
      duplicates += 1
      counts[to].duplicates += 1
    }
  }

  for id in heard { counts[id].heard += 1 }
  for id in held { counts[id].suppressed += 1 }
  Outcome { repeats, heard: heard.size, duplicates, suppressed: held.size }
}

// The position of the first rule that the relay has, and that accepts this copy.
fn model_rule(relay: DrawnRelay, is_from_k1: Bool, area: Int, wide: Int) -> Int? {
  [
    (relay.carries_k1, is_from_k1),
    (relay.wide_up_to > 0, area == 0 and wide <= relay.wide_up_to),
    (relay.area_up_to > 0, 0 < area <= relay.area_up_to),
    (relay.carries_k1_7, not is_from_k1),
  ]
    .filter(((has_rule, _)) => has_rule)
    .find_where(((_, accepts)) => accepts)
}

fn has_sent_lately(
  air: [Transmission],
  relays: [DrawnRelay],
  id: Int,
  frame: DrawnFrame,
  second: Int,
) -> Bool {
  air.any(sent => {
    sent.relay == id
      and sent.is_from_k1 == frame.is_from_k1
      and sent.says_hi == frame.says_hi
      and second - sent.second <= Int(relays[id].window) * 2
  })
}

test "every outcome, and each relay's share, matches a plain model" (
  relays: [DrawnRelay; 5],
  log: List<DrawnFrame>,
) {
  var replayer = Replayer(List.filled_by(5, id => relays[id].relay(id)))
  hearing = Hearing(replayer.relays, replayer.relays.map(relay => relay.name))
  var air = List<Transmission>(), second = 0
  var found = shares.blank(replayer.relays), expected = shares.blank(replayer.relays)
  for drawn in log {
    second += drawn.gap
    (replayed, marks) = replayer.replay(drawn.frame(second))
    shares.add_frame(edit found, replayed.outcome.repeats, marks)
    heard_before = expected.map(share => share.heard)
    expect replayed.outcome == model(relays, drawn, second, edit air, edit expected)
    expect found == expected
    expect hearing.hearers(replayed)
      == List.filled_by(5, id => expected[id].heard > heard_before[id])
  }
}

test "a station's rule changes nothing for another station's frames" (
  relays: [DrawnRelay; 5],
  log: List<DrawnFrame>,
) {
  var with_rule = Replayer(List.filled_by(5, id => relays[id].relay(id)))
  var without =
    Replayer(List.filled_by(5, id => DrawnRelay { ..relays[id], carries_k1_7: false }.relay(id)))
  var second = 0
  for drawn in log {
    second += drawn.gap
    (found, expected) = (with_rule.replay(drawn.frame(second)), without.replay(drawn.frame(second)))
    if drawn.is_from_k1 { expect found == expected }
  }
}
