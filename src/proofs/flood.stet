// What follows from `is_spread`.
part of flood

// `is_spread` leaves nothing open.
pub proof fn has_one_outcome(
  relays: [Relay],
  frame: Frame,
  first: [RelayId],
  is_recent: [Bool],
  a: Outcome,
  b: Outcome,
) {
  require is_spread(relays, frame, first, is_recent, a),
    is_spread(relays, frame, first, is_recent, b)
  claim a == b

  agree_from(relays, frame, first, is_recent, a, b, 0)
  same_members_in_order(a.repeats, b.repeats)
}

proof fn agree_from(
  relays: [Relay],
  frame: Frame,
  first: [RelayId],
  is_recent: [Bool],
  a: Outcome,
  b: Outcome,
  count: Int,
) {
  require is_spread(relays, frame, first, is_recent, a),
    is_spread(relays, frame, first, is_recent, b)
  require count >= 0
  decreases 65_536 - count
  claim every sent in a.repeats {
    if sent.hops_left >= count { b.repeats.has(sent) }
  }

  claim every sent in b.repeats {
    if sent.hops_left >= count { a.repeats.has(sent) }
  }

  if count < 65_536 {
    agree_from(relays, frame, first, is_recent, a, b, count + 1)
    prove every sent in a.repeats {
      if sent.hops_left == count {
        wants(relays, frame, first, b.repeats, sent.relay, count + 1)
      }
    }
  }
}

proof fn same_members_in_order(a: [Repeat], b: [Repeat]) {
  require is_in_order(a), is_in_order(b)
  require (every sent in a { b.has(sent) }), every sent in b { a.has(sent) }
  decreases a.size
  claim a == b

  if a.size > 0 { same_members_in_order(a[1..], b[1..]) }
}

// What `spread` claims of its reach follows from `is_spread` alone.
pub proof fn reach_is_bounded(
  relays: [Relay],
  frame: Frame,
  first: [RelayId],
  is_recent: [Bool],
  outcome: Outcome,
) {
  require is_spread(relays, frame, first, is_recent, outcome)
  claim outcome.repeats.size <= relays.size
  claim if frame.path.all(leg => leg.hops == 0) { outcome.repeats.size == 0 }

  pigeonhole_in_range(outcome.repeats, sent => Int(sent.relay), 0, relays.size)
}
