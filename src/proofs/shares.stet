// Why shares that are counted a frame at a time, and added up a turn at a time, are a replay's.
part of shares

pub proof fn one_more_frame(
  was: [Share],
  now: [Share],
  relays: [Relay],
  earlier: [Replayed],
  results: [Replayed],
  next: Replayed,
  marks: Marks,
) {
  require are_shares_of(was, relays, earlier, results)
  require are_marks_of(marks, relays, earlier + results, next)
  require has_frame_added(now, was, next.outcome.repeats, marks)
  claim are_shares_of(now, relays, earlier, results + [next])
}

// A turn knows only what it `recalled` of the `earlier` results.
pub spec fn recalls_enough(
  relays: [Relay],
  recalled: [Replayed],
  earlier: [Replayed],
  results: [Replayed],
) -> Bool {
  every at, it in results {
    recent(relays, recalled + results[..at], it.frame)
      == recent(relays, earlier + results[..at], it.frame)
  }
}

pub proof fn one_more_turn(
  was: [Share],
  more: [Share],
  now: [Share],
  relays: [Relay],
  recalled: [Replayed],
  earlier: [Replayed],
  results: [Replayed],
) {
  require are_shares_of(was, relays, [], earlier), are_shares_of(more, relays, recalled, results)
  require are_sums(now, was, more), recalls_enough(relays, recalled, earlier, results)
  claim are_shares_of(now, relays, [], earlier + results)

  prove every id in 0..relays.size { counts_join(relays, recalled, earlier, results, id) } by {
    joining_counts(relays, recalled, earlier, results, id)
  }
}

spec fn counts_join(
  relays: [Relay],
  recalled: [Replayed],
  earlier: [Replayed],
  results: [Replayed],
  id: Int,
) -> Bool {
  duplicates_by(relays, [], earlier + results, id)
      == duplicates_by(relays, [], earlier, id) + duplicates_by(relays, recalled, results, id)
    and suppressed_by(relays, [], earlier + results, id)
      == suppressed_by(relays, [], earlier, id) + suppressed_by(relays, recalled, results, id)
}

proof fn joining_counts(
  relays: [Relay],
  recalled: [Replayed],
  earlier: [Replayed],
  results: [Replayed],
  id: Int,
) {
  require recalls_enough(relays, recalled, earlier, results)
  decreases results.size
  claim counts_join(relays, recalled, earlier, results, id)

  if results.size > 0 {
    rest = results[..results.size - 1]
    joining_counts(relays, recalled, earlier, rest, id)
    prove (earlier + results)[..earlier.size + rest.size] == earlier + rest
  }
}
