// What follows from `is_spread`.
part of flood

// `is_spread` leaves nothing open.
pub proof fn has_one_outcome(
  relays: [Relay],
  frame: Frame,
  first: [RelayId],
  is_recent: [Bool],
  a: Outcome,
  b: Outcome,
) {
  require is_spread(relays, frame, first, is_recent, a),
    is_spread(relays, frame, first, is_recent, b)
  claim a == b

  agree_from(relays, frame, first, is_recent, a, b, 0)
  same_members_in_order(a.repeats, b.repeats)
}

proof fn agree_from(
  relays: [Relay],
  frame: Frame,
  first: [RelayId],
  is_recent: [Bool],
  a: Outcome,
  b: Outcome,
  count: Int,
) {
  require is_spread(relays, frame, first, is_recent, a),
    is_spread(relays, frame, first, is_recent, b)
  require count >= 0
  decreases 65_536 - count
  claim every sent in a.repeats {
    if sent.hops_left >= count { b.repeats.has(sent) }
  }

  claim every sent in b.repeats {
    if sent.hops_left >= count { a.repeats.has(sent) }
  }

  if count < 65_536 {
    agree_from(relays, frame, first, is_recent, a, b, count + 1)
    prove every sent in a.repeats {
      if sent.hops_left == count {
        wants(relays, frame, first, b.repeats, sent.relay, count + 1)
      }
    }
  }
}

proof fn same_members_in_order(a: [Repeat], b: [Repeat]) {
  require is_in_order(a), is_in_order(b)
  require (every sent in a { b.has(sent) }), every sent in b { a.has(sent) }
  decreases a.size
  claim a == b

  if a.size > 0 { same_members_in_order(a[1..], b[1..]) }
}

// What `spread` claims of its reach follows from `is_spread` alone.
pub proof fn reach_is_bounded(
  relays: [Relay],
  frame: Frame,
  first: [RelayId],
  is_recent: [Bool],
  outcome: Outcome,
) {
  require is_spread(relays, frame, first, is_recent, outcome)
  claim outcome.repeats.size <= relays.size
  claim if frame.path.all(leg => leg.hops == 0) { outcome.repeats.size == 0 }

  pigeonhole_in_range(outcome.repeats, sent => Int(sent.relay), 0, relays.size)
}

// Each of an outcome's counts is the number of relays that did that.
pub proof fn counts_are_of_relays(
  relays: [Relay],
  frame: Frame,
  first: [RelayId],
  is_recent: [Bool],
  outcome: Outcome,
) {
  require is_spread(relays, frame, first, is_recent, outcome)

  spec ids = range_list(0, relays.size)
  spec repeats = outcome.repeats
  claim outcome.heard == ids.count(id => has_heard(relays, first, repeats, id))
  claim repeats.size == ids.count(id => repeats.any(sent => sent.relay == id))
  claim outcome.duplicates == ids.count(id => has_duplicated(relays, first, is_recent, repeats, id))
  claim outcome.suppressed
    == ids.count(id => is_held_back(relays, frame, first, is_recent, repeats, id))
  claim every sent in repeats {
    sent.relay < relays.size and sent.rule < relays[sent.relay].rules.size
  }

  spec all = repeats.map(_ => true)
  spec duplicated =
    range_list(0, repeats.size).map(at => is_duplicate(relays, first, is_recent, repeats, at))
  counting_senders(repeats, relays.size, repeats.size, all)
  counting_senders(repeats, relays.size, repeats.size, duplicated)
  count_same(
    ids,
    id => has_sent_one(repeats, repeats.size, all, id),
    id => repeats.any(sent => sent.relay == id),
  )
  count_same(
    ids,
    id => has_sent_one(repeats, repeats.size, duplicated, id),
    id => has_duplicated(relays, first, is_recent, repeats, id),
  )
}

// Since no relay repeats twice, counting some of the first repeats is counting their relays.
proof fn counting_senders(repeats: [Repeat], relay_count: Int, done: Int, is_counted: [Bool]) {
  require is_each_relay_once(repeats), every sent in repeats { sent.relay < relay_count }
  require 0 <= done <= repeats.size == is_counted.size
  decreases done
  claim is_counted[..done].count(it => it)
    == range_list(0, relay_count).count(id => has_sent_one(repeats, done, is_counted, id))

  if done > 0 {
    counting_senders(repeats, relay_count, done - 1, is_counted)
    count_differs_at(
      range_list(0, relay_count),
      repeats[done - 1].relay,
      id => has_sent_one(repeats, done, is_counted, id),
      id => has_sent_one(repeats, done - 1, is_counted, id),
    )
  }
}

spec fn has_sent_one(repeats: [Repeat], done: Int, is_counted: [Bool], id: Int) -> Bool {
  any at in 0..done { repeats.get(at)?.relay == id and is_counted.get(at) == true }
}
