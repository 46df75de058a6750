// How one frame spreads from relay to relay.
//
// It goes in waves. The relays that heard the source decide first, then those that hear their
// repeats, and so on. Each wave spends one hop, and none takes any time.
part proofs/flood

import ./aliases { Leg, asked_for, hops_left }
import ./frames { Frame }
import ./network { Relay, RelayId, first_rule }

// One relay's transmission. `rule` is the position of the rule that fired, and `hops_left` is the
// count that the frame was sent on with.
pub data Repeat { relay: RelayId, rule: u8, hops_left: u16 }

pub data Outcome {
  repeats: List<Repeat>,  // In the order that they were sent.
  heard: Int,             // The relays that heard it, from its source or from each other.
  duplicates: Int,        // The repeats that were heard, but only by relays that already had it.
  suppressed: Int,        // The relays that would have repeated it, but for their dupe window.
}

pub fn Outcome.reach(self) -> Size { @repeats.size }

// The relays that are behind an outcome's counts. Each list has a place for every relay.
pub data Marks { heard: List<Bool>, duplicated: List<Bool>, suppressed: List<Bool> }

// `first` is the relays that heard the source. `is_recent` says, for each relay, whether it has
// repeated this frame's source and content within its dupe window.
pub fn spread(
  relays: [Relay],
  frame: Frame,
  first: [RelayId],
  is_recent: [Bool],
) -> (Outcome, Marks) {
  require is_recent.size == relays.size
  claim result.0.reach() <= relays.size
  claim if hops_left(frame.path) == 0 { result.0.repeats.is_empty() }
  claim is_spread(relays, frame, first, is_recent, result.0)
  claim result.1.describes(relays, frame, first, is_recent, result.0.repeats)

  var path = copy frame.path, repeats = List<Repeat>()
  var hears = marked(relays.size, first)
  var has_repeated = List.filled(relays.size, false)
  var is_suppressed = List.filled(relays.size, false)
  while aliases.rewrite(edit path) is some(leg) {
    invariant has_repeated.size == is_suppressed.size == hears.size == relays.size
    invariant is_marked_once(has_repeated, repeats) and is_in_order(repeats)
    invariant every repeat in repeats {
      not is_recent[repeat.relay] and repeat.hops_left >= hops_left(path)
    }

    invariant is_traceable(relays, frame, first, repeats)
    invariant is_by_rule(relays, frame, repeats)
    invariant is_complete_above(relays, frame, first, is_recent, repeats, hops_left(path))
    invariant hops_left(path) <= hops_left(frame.path)
    invariant every count in 0..hops_left(path) + 1 {
      asked_for(path, count) == asked_for(frame.path, count)
    }

    invariant every id in 0..relays.size {
      hears[id] == heard_with(relays, frame, first, repeats, id, hops_left(path))
    }

    invariant every id in 0..relays.size {
      is_suppressed[id]
        == (is_recent[id] and wants_above(relays, frame, first, repeats, id, hops_left(path)))
    }

    count = hops_left(path)
    wave = decide(
      relays,
      frame.message.source,
      leg,
      count,
      hears,
      is_recent,
      edit has_repeated,
      edit is_suppressed,
    )
    if wave.is_empty() { break }
    hears = listeners(relays, wave)
    repeats.extend(wave)
  }

  prove every id in 0..relays.size {
    is_suppressed[id] == (is_recent[id] and wants_above(relays, frame, first, repeats, id, 0))
  }

  (heard, duplicated, duplicates) = follow_copies(relays, first, is_recent, repeats)
  outcome = Outcome {
    repeats,
    heard: heard.count(it => it),
    duplicates,
    suppressed: is_suppressed.count(it => it),
  }

  (outcome, Marks { heard, duplicated, suppressed: is_suppressed })
}

// Has each relay that hears a copy decide what to do with it, and returns their repeats. The copy
// is from `source`, asks for `leg`, and is sent on with `count` hops left.
fn decide(
  relays: [Relay],
  source: Str,
  leg: Leg,
  count: Int,
  hears: [Bool],
  is_recent: [Bool],
  edit has_repeated: [Bool],
  edit is_suppressed: [Bool],
) -> List<Repeat> {
  require hears.size == is_recent.size == has_repeated.size == is_suppressed.size == relays.size
  claim is_each_relay_once(result) and is_in_order(result)
  claim has_repeated.count(it => it) == (old has_repeated).count(it => it) + result.size
  claim every sent in result {
    sent.relay < relays.size
      and sent.hops_left == count
      and first_rule(relays[sent.relay], source, leg) == Int(sent.rule)
      and hears[sent.relay]
      and not is_recent[sent.relay]
      and not (old has_repeated)[sent.relay]
  }

  claim every id in 0..relays.size {
    has_repeated[id] == ((old has_repeated)[id] or result.any(sent => sent.relay == id))
  }

  claim every id in 0..relays.size {
    is_wanted =
      hears[id] and not (old has_repeated)[id] and first_rule(relays[id], source, leg) is not none
    has_repeated[id] == ((old has_repeated)[id] or (is_wanted and not is_recent[id]))
      and is_suppressed[id] == ((old is_suppressed)[id] or (is_wanted and is_recent[id]))
  }

  var wave = List<Repeat>()
  for id, relay in relays {
    invariant every sent in wave { sent.relay < id }

    if not hears[id] or has_repeated[id] { continue }
    rule = relay.rule_for(source, leg) else continue
    if is_recent[id] {
      is_suppressed[id] = true
    } else {
      has_repeated[id] = true
      wave.push(Repeat { relay: RelayId(id), rule: u8(rule), hops_left: u16(count) })
    }
  }

  wave
}

// All that has to be true of a frame's outcome.
pub spec fn is_spread(
  relays: [Relay],
  frame: Frame,
  first: [RelayId],
  is_recent: [Bool],
  outcome: Outcome,
) -> Bool {
  Outcome { repeats, heard, duplicates, suppressed } = outcome
  ids = range_list(0, relays.size)
  is_recent.size == relays.size
    and (every repeat in repeats { repeat.relay < relays.size and not is_recent[repeat.relay] })
    and is_each_relay_once(repeats)
    and is_in_order(repeats)
    and is_traceable(relays, frame, first, repeats)
    and is_by_rule(relays, frame, repeats)
    and is_complete_above(relays, frame, first, is_recent, repeats, 0)
    and heard == ids.count(id => has_heard(relays, first, repeats, id))
    and duplicates == range_list(0, repeats.size)
      .count(at => is_duplicate(relays, first, is_recent, repeats, at))
    and suppressed
      == ids.count(id => is_recent[id] and wants_above(relays, frame, first, repeats, id, 0))
}

// Whether each relay is marked for just what it did.
pub spec fn Marks.describes(
  self,
  relays: [Relay],
  frame: Frame,
  first: [RelayId],
  is_recent: [Bool],
  repeats: [Repeat],
) -> Bool {
  @heard.size == @duplicated.size == @suppressed.size == relays.size
    and every id in 0..relays.size {
      @heard[id] == has_heard(relays, first, repeats, id)
        and @duplicated[id] == has_duplicated(relays, first, is_recent, repeats, id)
        and @suppressed[id] == is_held_back(relays, frame, first, is_recent, repeats, id)
    }
}

pub spec fn has_duplicated(
  relays: [Relay],
  first: [RelayId],
  is_recent: [Bool],
  repeats: [Repeat],
  id: Int,
) -> Bool {
  any at in 0..repeats.size {
    repeats[at].relay == id and is_duplicate(relays, first, is_recent, repeats, at)
  }
}

// Whether this relay would have repeated the frame, but for its dupe window.
pub spec fn is_held_back(
  relays: [Relay],
  frame: Frame,
  first: [RelayId],
  is_recent: [Bool],
  repeats: [Repeat],
  id: Int,
) -> Bool {
  is_recent.get(id) == true and wants_above(relays, frame, first, repeats, id, 0)
}

// Copies that have come fewer hops go first, and then relays act in order of name.
spec fn is_in_order(repeats: [Repeat]) -> Bool {
  every j in 0..repeats.size {
    every i in 0..j {
      repeats[i].hops_left > repeats[j].hops_left
        or (repeats[i].hops_left == repeats[j].hops_left and repeats[i].relay < repeats[j].relay)
    }
  }
}

pub spec fn is_each_relay_once(repeats: [Repeat]) -> Bool {
  every j in 0..repeats.size {
    every i in 0..j { repeats[i].relay != repeats[j].relay }
  }
}

spec fn is_marked_once(marks: [Bool], repeats: [Repeat]) -> Bool {
  repeats.size == marks.count(it => it)
    and is_each_relay_once(repeats)
    and (every repeat in repeats { repeat.relay < marks.size })
    and every id in 0..marks.size { marks[id] == repeats.any(sent => sent.relay == id) }
}

// Whether each repeat has exactly one hop less than a copy that its relay heard.
spec fn is_traceable(relays: [Relay], frame: Frame, first: [RelayId], repeats: [Repeat]) -> Bool {
  every repeat in repeats {
    heard_with(relays, frame, first, repeats, repeat.relay, repeat.hops_left + 1)
  }
}

// Whether each repeat names the first of its relay's rules that accepts the copy that it heard.
spec fn is_by_rule(relays: [Relay], frame: Frame, repeats: [Repeat]) -> Bool {
  every repeat in repeats {
    rule_for_copy(relays, frame, repeat.relay, repeat.hops_left + 1) == Int(repeat.rule)
  }
}

// Whether each relay that wanted a copy with more than `floor` hops left has repeated that copy or
// an earlier one, unless its dupe window stopped it.
spec fn is_complete_above(
  relays: [Relay],
  frame: Frame,
  first: [RelayId],
  is_recent: [Bool],
  repeats: [Repeat],
  floor: Int,
) -> Bool {
  every id in 0..is_recent.size {
    every count: Int {
      if count > floor and wants(relays, frame, first, repeats, id, count) and not is_recent[id] {
        repeats.any(sent => sent.relay == id and sent.hops_left + 1 >= count)
      }
    }
  }
}

// Whether this relay wanted some copy with more than `floor` hops left.
spec fn wants_above(
  relays: [Relay],
  frame: Frame,
  first: [RelayId],
  repeats: [Repeat],
  id: Int,
  floor: Int,
) -> Bool {
  any count: Int {
    count > floor and wants(relays, frame, first, repeats, id, count)
  }
}

// Whether this relay heard a copy with `count` hops left, and has a rule that accepts it.
spec fn wants(
  relays: [Relay],
  frame: Frame,
  first: [RelayId],
  repeats: [Repeat],
  id: Int,
  count: Int,
) -> Bool {
  heard_with(relays, frame, first, repeats, id, count)
    and rule_for_copy(relays, frame, id, count) is not none
}

// The rule by which this relay would repeat a copy that has `count` hops left.
spec fn rule_for_copy(relays: [Relay], frame: Frame, id: Int, count: Int) -> Int? {
  first_rule(try relays.get(id), frame.message.source, try asked_for(frame.path, count))
}

// Whether a copy with `count` hops left came to this relay, from the source or from a repeat.
spec fn heard_with(
  relays: [Relay],
  frame: Frame,
  first: [RelayId],
  repeats: [Repeat],
  id: Int,
  count: Int,
) -> Bool {
  (first.any(it => it == id) and count == frame.path.sum(leg => Int(leg.hops)))
    or repeats.any(sent => sent.hops_left == count and is_heard_by(relays, sent, id))
}

spec fn is_heard_by(relays: [Relay], sent: Repeat, id: Int) -> Bool {
  sent.relay < relays.size and relays[sent.relay].heard_by.any(it => it == id)
}

pub spec fn has_heard(relays: [Relay], first: [RelayId], repeats: [Repeat], id: Int) -> Bool {
  first.any(it => it == id) or repeats.any(sent => is_heard_by(relays, sent, id))
}

// Whether some relay heard the repeat at this position, and all that did had the frame already.
spec fn is_duplicate(
  relays: [Relay],
  first: [RelayId],
  is_recent: [Bool],
  repeats: [Repeat],
  at: Int,
) -> Bool {
  repeats.get(at) is some(sent)
    and relays.get(sent.relay) is some(sender)
    and sender.heard_by.size > 0
    and every id in sender.heard_by {
      is_recent.get(id) == true or has_heard(relays, first, repeats[..at], id)
    }
}

pub fn marked(size: Size, ids: [RelayId]) -> List<Bool> {
  claim result.size == size
  claim every id in 0..size { result[id] == ids.any(it => it == id) }

  var marks = List.filled(size, false)
  network.mark(edit marks, ids)
  marks
}

// Says, for each relay, whether it hears any of these repeats.
fn listeners(relays: [Relay], wave: [Repeat]) -> List<Bool> {
  claim result.size == relays.size
  claim every id in 0..relays.size {
    result[id] == wave.any(sent => is_heard_by(relays, sent, id))
  }

  var hears = List.filled(relays.size, false)
  for sent in wave {
    for id in relays[sent.relay].heard_by { hears[id] = true }
  }

  hears
}

// Returns which relays heard the frame, which made a duplicate, and how many duplicates there were.
fn follow_copies(
  relays: [Relay],
  first: [RelayId],
  is_recent: [Bool],
  repeats: [Repeat],
) -> (List<Bool>, List<Bool>, Int) {
  require is_recent.size == relays.size
  claim result.0.size == result.1.size == relays.size
  claim every id in 0..relays.size { result.0[id] == has_heard(relays, first, repeats, id) }
  claim every id in 0..relays.size {
    result.1[id] == has_duplicated(relays, first, is_recent, repeats, id)
  }

  claim result.2
    == range_list(0, repeats.size).count(at => is_duplicate(relays, first, is_recent, repeats, at))

  var heard = marked(relays.size, first), duplicates = 0
  var duplicated = List.filled(relays.size, false)
  for done, sent in repeats {
    invariant every id in 0..relays.size {
      heard[id] == has_heard(relays, first, repeats[..done], id)
    }

    audience = relays[sent.relay].heard_by
    if not audience.is_empty() and audience.all(id => heard[id] or is_recent[id]) {
      duplicated[sent.relay] = true
      duplicates += 1
    }

    for id in audience { heard[id] = true }
  }

  (heard, duplicated, duplicates)
}
