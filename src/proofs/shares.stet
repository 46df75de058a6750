// Why shares that are counted a frame at a time, and added up a turn at a time, are a replay's.
part of shares

pub proof fn one_more_frame(
  was: [Share],
  now: [Share],
  relays: [Relay],
  earlier: [Replayed],
  results: [Replayed],
  next: Replayed,
  marks: Marks,
) {
  require are_shares_of(was, relays, earlier, results)
  require are_marks_of(marks, relays, earlier + results, next)
  require has_frame_added(now, was, next.outcome.repeats, marks)
  claim are_shares_of(now, relays, earlier, results + [next])
}

// A turn knows only what it `recalled` of the `earlier` results.
pub spec fn recalls_enough(
  relays: [Relay],
  recalled: [Replayed],
  earlier: [Replayed],
  results: [Replayed],
) -> Bool {
  every at, it in results {
    recent(relays, recalled + results[..at], it.frame)
      == recent(relays, earlier + results[..at], it.frame)
  }
}

pub proof fn one_more_turn(
  was: [Share],
  more: [Share],
  now: [Share],
  relays: [Relay],
  recalled: [Replayed],
  earlier: [Replayed],
  results: [Replayed],
) {
  require are_shares_of(was, relays, [], earlier), are_shares_of(more, relays, recalled, results)
  require are_sums(now, was, more), recalls_enough(relays, recalled, earlier, results)
  claim are_shares_of(now, relays, [], earlier + results)

  prove every id in 0..relays.size { counts_join(relays, recalled, earlier, results, id) } by {
    joining_counts(relays, recalled, earlier, results, id)
  }
}

spec fn counts_join(
  relays: [Relay],
  recalled: [Replayed],
  earlier: [Replayed],
  results: [Replayed],
  id: Int,
) -> Bool {
  duplicates_by(relays, [], earlier + results, id)
      == duplicates_by(relays, [], earlier, id) + duplicates_by(relays, recalled, results, id)
    and suppressed_by(relays, [], earlier + results, id)
      == suppressed_by(relays, [], earlier, id) + suppressed_by(relays, recalled, results, id)
}

proof fn joining_counts(
  relays: [Relay],
  recalled: [Replayed],
  earlier: [Replayed],
  results: [Replayed],
  id: Int,
) {
  require recalls_enough(relays, recalled, earlier, results)
  decreases results.size
  claim counts_join(relays, recalled, earlier, results, id)

  if results.size > 0 {
    rest = results[..results.size - 1]
    joining_counts(relays, recalled, earlier, rest, id)
  }
}

proof fn counts_add_up(relays: [Relay], results: [Replayed]) {
  require is_replay(relays, results)
  decreases results.size

  spec ids = range_list(0, relays.size)
  claim ids.sum(id => results.count(it => hears(relays, it, id)))
    == results.sum(it => it.outcome.heard)
  claim ids.sum(id => results.count(it => has_repeated(it.outcome.repeats, id)))
    == results.sum(it => it.outcome.repeats.size)
  claim ids.sum(id => duplicates_by(relays, [], results, id))
    == results.sum(it => it.outcome.duplicates)
  claim ids.sum(id => suppressed_by(relays, [], results, id))
    == results.sum(it => it.outcome.suppressed)

  if results.last() is some(last) {
    rest = results[..results.size - 1]
    counts_add_up(relays, rest)
    flood.counts_are_of_relays(
      relays,
      last.frame,
      first_hearers(relays, last.frame),
      recent(relays, rest, last.frame),
      last.outcome,
    )
    sum_of_steps(
      relays.size,
      id => results.count(it => hears(relays, it, id)),
      id => rest.count(it => hears(relays, it, id)),
      id => hears(relays, last, id),
    )
    sum_of_steps(
      relays.size,
      id => results.count(it => has_repeated(it.outcome.repeats, id)),
      id => rest.count(it => has_repeated(it.outcome.repeats, id)),
      id => has_repeated(last.outcome.repeats, id),
    )
    sum_of_steps(
      relays.size,
      id => duplicates_by(relays, [], results, id),
      id => duplicates_by(relays, [], rest, id),
      id => duplicates(relays, rest, last, id),
    )
    sum_of_steps(
      relays.size,
      id => suppressed_by(relays, [], results, id),
      id => suppressed_by(relays, [], rest, id),
      id => suppresses(relays, rest, last, id),
    )
  }
}

proof fn rules_add_up(relays: [Relay], results: [Replayed], id: Int) {
  require is_replay(relays, results), 0 <= id < relays.size
  decreases results.size
  claim range_list(0, relays[id].rules.size)
      .sum(rule => results.count(it => has_rule(it.outcome.repeats, id, rule)))
    == results.count(it => has_repeated(it.outcome.repeats, id))

  if results.last() is some(last) {
    rest = results[..results.size - 1]
    rules_add_up(relays, rest, id)
    flood.counts_are_of_relays(
      relays,
      last.frame,
      first_hearers(relays, last.frame),
      recent(relays, rest, last.frame),
      last.outcome,
    )
    one_rule_fires(last.outcome.repeats, id, relays[id].rules.size)
    sum_of_steps(
      relays[id].rules.size,
      rule => results.count(it => has_rule(it.outcome.repeats, id, rule)),
      rule => rest.count(it => has_rule(it.outcome.repeats, id, rule)),
      rule => has_rule(last.outcome.repeats, id, rule),
    )
  }
}

proof fn one_rule_fires(repeats: [Repeat], id: Int, rules: Int) {
  require is_each_relay_once(repeats)
  claim range_list(0, rules).count(rule => has_rule(repeats, id, rule))
    == Int(repeats.any(sent => sent.relay == id and sent.rule < rules))

  if rules > 0 { one_rule_fires(repeats, id, rules - 1) }
}

proof fn sum_of_steps(
  size: Int,
  now: fn(Int) -> Int,
  was: fn(Int) -> Int,
  is_step: fn(Int) -> Bool,
) {
  require every at in 0..size { now(at) == was(at) + Int(is_step(at)) }
  claim range_list(0, size).sum(now)
    == range_list(0, size).sum(was) + range_list(0, size).count(is_step)
}
