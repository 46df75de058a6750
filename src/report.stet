// What a replay has found, added up over the frames that it has done.
import format { Flat }
import json { Json }
import ./flood { Outcome, Repeat }
import ./network { Relay, Subject }
import ./replayer { Replayed }

pub data Totals {
  frames: Int = 0,
  unheard_frames: Int = 0,     // No relay of the rule set heard these.
  unrepeated_frames: Int = 0,  // No relay repeated these, whether or not one heard them.
  repeats: Int = 0,
  duplicates: Int = 0,
  suppressed: Int = 0,
}

pub Totals is Json

// `has_fired` is by relay, and then by rule.
pub data Report { totals: Totals, has_fired: List<List<Bool>> }

// Whether this is the report of exactly these results.
pub spec fn Report.describes(self, relays: [Relay], results: [Replayed]) -> Bool {
  @totals.is_sum(Totals {}, results)
    and @has_fired.size == relays.size
    and every id, rules in @has_fired {
      rules.size == relays[id].rules.size
        and every rule, has_fired in rules { has_fired == is_fired_in(results, id, rule) }
    }
}

// Whether this is the report `was`, with these results added.
pub spec fn Report.is_sum(self, was: Report, results: [Replayed]) -> Bool {
  @totals.is_sum(was.totals, results)
    and @has_fired.size == was.has_fired.size
    and every id, rules in @has_fired {
      rules.size == was.has_fired[id].size and every rule, has_fired in rules {
        has_fired == (was.has_fired[id][rule] or is_fired_in(results, id, rule))
      }
    }
}

pub spec fn Totals.is_sum(self, was: Totals, results: [Replayed]) -> Bool {
  @frames == was.frames + results.size
    and @unheard_frames == was.unheard_frames + results.count(it => it.outcome.heard == 0)
    and @unrepeated_frames
      == was.unrepeated_frames + results.count(it => it.outcome.repeats.size == 0)
    and @repeats == was.repeats + results.sum(it => it.outcome.repeats.size)
    and @duplicates == was.duplicates + results.sum(it => it.outcome.duplicates)
    and @suppressed == was.suppressed + results.sum(it => it.outcome.suppressed)
}

pub spec fn is_fired_in(results: [Replayed], id: Int, rule: Int) -> Bool {
  results.any(it => has_rule(it.outcome.repeats, id, rule))
}

pub spec fn has_rule(repeats: [Repeat], id: Int, rule: Int) -> Bool {
  repeats.any(sent => sent.relay == id and sent.rule == rule)
}

pub fn Report.new(relays: [Relay]) -> Report {
  claim result.describes(relays, [])

  Report { totals: Totals {}, has_fired: relays.map(relay => List.filled(relay.rules.size, false)) }
}

pub fn Report.add_all(edit self, results: [Replayed]) {
  claim @is_sum(old self, results)
  claim every it in results {
    every sent in it.outcome.repeats { sent.relay < @has_fired.size }
  }

  for replayed in results { @add(replayed.outcome) }
}

fn Report.add(edit self, outcome: Outcome) {
  @totals.frames += 1
  if outcome.heard == 0 { @totals.unheard_frames += 1 }
  if outcome.reach() == 0 { @totals.unrepeated_frames += 1 }
  @totals.repeats += outcome.reach()
  @totals.duplicates += outcome.duplicates
  @totals.suppressed += outcome.suppressed
  mark_fired(edit @has_fired, outcome.repeats)
}

fn mark_fired(edit has_fired: List<List<Bool>>, repeats: [Repeat]) {
  claim is_marked(has_fired, old has_fired, repeats)
  claim every sent in repeats { sent.relay < has_fired.size }

  for sent in repeats { has_fired[sent.relay][sent.rule] = true }
}

spec fn is_marked(now: [List<Bool>], was: [List<Bool>], repeats: [Repeat]) -> Bool {
  now.size == was.size and every id, rules in now {
    rules.size == was[id].size and every rule, has_fired in rules {
      has_fired == (was[id][rule] or has_rule(repeats, id, rule))
    }
  }
}

// `rule` is its position among the relay's rules, from 1.
pub data UnfiredRule { relay: Text, rule: Int, subject: Flat<Subject> }
pub UnfiredRule is Json

pub fn Report.unfired_rules(self, relays: [Relay]) -> List<UnfiredRule> {
  claim every it: UnfiredRule {
    result.has(it) == any id, relay in relays {
      any at in 0..relay.rules.size {
        it.is_for(relay, at) and @has_fired.get(id)?.get(at) == false
      }
    }
  }

  var unfired = List<UnfiredRule>()
  for id, relay in relays {
    for at, rule in relay.rules {
      if not @has_fired[id][at] {
        unfired.push(UnfiredRule { relay: relay.name, rule: at + 1, subject: Flat(rule.subject()) })
      }
    }
  }

  unfired
}

// Whether this names the relay's rule at position `at`, from 0.
pub spec fn UnfiredRule.is_for(self, relay: Relay, at: Int) -> Bool {
  relay.rules.get(at) is some(rule)
    and @relay == relay.name
    and @rule == at + 1
    and @subject.value.is_of(rule)
}

pub proof fn still_describes(
  was: Report,
  now: Report,
  relays: [Relay],
  earlier: [Replayed],
  results: [Replayed],
) {
  require was.describes(relays, earlier), now.is_sum(was, results)
  claim now.describes(relays, earlier + results)
}
