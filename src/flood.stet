// How one frame spreads from relay to relay.
//
// It goes in waves. The relays that heard the source decide first, then those that hear their
// repeats, and so on. Each wave spends one hop, and none takes any time.
import ./aliases { hops_left }
import ./frames { Frame }
import ./network { Relay, RelayId }

// One relay's transmission. `rule` is the position of the rule that fired, and `hops_left` is the
// count that the frame was sent on with.
pub data Repeat { relay: RelayId, rule: u8, hops_left: u16 }

pub data Outcome {
  repeats: List<Repeat>,  // In the order that they were sent.
  heard: Int,             // The relays that heard it, from its source or from each other.
  duplicates: Int,        // The repeats that were heard, but only by relays that already had it.
  suppressed: Int,        // The relays that would have repeated it, but for their dupe window.
}

pub fn Outcome.reach(self) -> Size { @repeats.size }

// `first` is the relays that heard the source. `is_recent` says, for each relay, whether it has
// repeated this frame's source and content within its dupe window.
pub fn spread(relays: [Relay], frame: Frame, first: [RelayId], is_recent: [Bool]) -> Outcome {
  require is_recent.size == relays.size
  claim result.reach() <= relays.size
  claim if hops_left(frame.path) == 0 { result.repeats.is_empty() }
  claim every repeat in result.repeats {
    repeat.relay < relays.size and not is_recent[repeat.relay]
  }

  claim is_each_relay_once(result.repeats)
  claim is_traceable(relays, frame, first, result.repeats)

  var path = copy frame.path, repeats = List<Repeat>()
  var hears = marked(relays.size, first)
  var has_repeated = List.filled(relays.size, false)
  var is_suppressed = List.filled(relays.size, false)
  while aliases.rewrite(edit path) is some(leg) {
    invariant is_marked_once(has_repeated, repeats)
    invariant is_traceable(relays, frame, first, repeats)
    invariant every id in 0..relays.size {
      if hears[id] {
        heard_with(relays, frame, first, repeats, id, hops_left(path))
      }
    }

    (wave_start, count) = (repeats.size, hops_left(path))
    for id, relay in relays {
      invariant is_marked_once(has_repeated, repeats)
      invariant is_traceable(relays, frame, first, repeats)
      invariant every other in 0..relays.size {
        if hears[other] { heard_with(relays, frame, first, repeats, other, count + 1) }
      }

      invariant wave_start <= repeats.size
        and every at in wave_start..repeats.size { repeats[at].hops_left == count }

      if not hears[id] or has_repeated[id] { continue }
      rule = relay.rule_for(leg) else continue
      if is_recent[id] {
        is_suppressed[id] = true
      } else {
        has_repeated[id] = true
        repeats.push(Repeat { relay: RelayId(id), rule: u8(rule), hops_left: u16(count) })
      }
    }

    if repeats.size == wave_start { break }
    hears = listeners(relays, repeats[wave_start..])
  }

  (heard, duplicates) = count_copies(relays, first, is_recent, repeats)
  Outcome { repeats, heard, duplicates, suppressed: is_suppressed.count(it => it) }
}

pub spec fn is_each_relay_once(repeats: [Repeat]) -> Bool {
  every j in 0..repeats.size {
    every i in 0..j { repeats[i].relay != repeats[j].relay }
  }
}

spec fn is_marked_once(marks: [Bool], repeats: [Repeat]) -> Bool {
  repeats.size == marks.count(it => it)
    and is_each_relay_once(repeats)
    and every repeat in repeats { repeat.relay < marks.size and marks[repeat.relay] }
}

// Whether each repeat has exactly one hop less than a copy that its relay heard.
spec fn is_traceable(relays: [Relay], frame: Frame, first: [RelayId], repeats: [Repeat]) -> Bool {
  every repeat in repeats {
    heard_with(relays, frame, first, repeats, repeat.relay, repeat.hops_left + 1)
  }
}

// Whether a copy with `count` hops left came to this relay, from the source or from a repeat.
spec fn heard_with(
  relays: [Relay],
  frame: Frame,
  first: [RelayId],
  repeats: [Repeat],
  id: Int,
  count: Int,
) -> Bool {
  (first.any(it => it == id) and count == frame.path.sum(leg => Int(leg.hops)))
    or repeats.any(sent => sent.hops_left == count and is_heard_by(relays, sent, id))
}

spec fn is_heard_by(relays: [Relay], sent: Repeat, id: Int) -> Bool {
  sent.relay < relays.size and relays[sent.relay].heard_by.any(it => it == id)
}

fn marked(size: Size, ids: [RelayId]) -> List<Bool> {
  claim result.size == size
  claim every id in 0..size { result[id] == ids.any(it => it == id) }

  var marks = List.filled(size, false)
  for id in ids { marks[id] = true }
  marks
}

// Says, for each relay, whether it hears any of these repeats.
fn listeners(relays: [Relay], wave: [Repeat]) -> List<Bool> {
  claim result.size == relays.size
  claim every id in 0..relays.size {
    result[id] == wave.any(sent => is_heard_by(relays, sent, id))
  }

  var hears = List.filled(relays.size, false)
  for sent in wave {
    for id in relays[sent.relay].heard_by { hears[id] = true }
  }

  hears
}

// Returns how many relays heard the frame, and how many of its repeats were duplicates.
fn count_copies(
  relays: [Relay],
  first: [RelayId],
  is_recent: [Bool],
  repeats: [Repeat],
) -> (Int, Int) {
  var has_heard = marked(relays.size, first), duplicates = 0
  for sent in repeats {
    audience = relays[sent.relay].heard_by
    if not audience.is_empty() and audience.all(id => has_heard[id] or is_recent[id]) {
      duplicates += 1
    }

    for id in audience { has_heard[id] = true }
  }

  (has_heard.count(it => it), duplicates)
}
