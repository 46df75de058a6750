// The relays that a log names and a rule set lacks. A replay ignores them, but lists the first few,
// since one may be a misspelling.
import ./network { Relay }
import ./replayer { Replayed }

const max_listed = 20

// Whether this lists just the unknown relays that heard these frames, up to the first 20.
pub spec fn are_first(listed: [Text], relays: [Relay], results: [Replayed]) -> Bool {
  is_short_and_in_order(listed)
    and (every name in listed { is_unknown(relays, results, name) })
    and every name: Text {
      if is_unknown(relays, results, name) { accounts_for(listed, name) }
    }
}

spec fn is_unknown(relays: [Relay], results: [Replayed], name: Str) -> Bool {
  results.any(it => it.frame.heard_by.word_list().has(name))
    and not relays.any(relay => relay.name == name)
}

spec fn is_short_and_in_order(listed: [Text]) -> Bool {
  listed.size <= 20 and every j in 0..listed.size {
    every i in 0..j { listed[i] < listed[j] }
  }
}

// Whether the name is listed, or comes after 20 that are.
spec fn accounts_for(listed: [Text], name: Str) -> Bool {
  listed.has(name) or (listed.size == 20 and listed[19] < name)
}

// Whether `now` is the list `was`, with these results' unknown relays added.
pub spec fn has_names_added(
  now: [Text],
  was: [Text],
  relays: [Relay],
  results: [Replayed],
) -> Bool {
  if is_short_and_in_order(was) {
    is_short_and_in_order(now)
      and (every name in now { was.has(name) or is_unknown(relays, results, name) })
      and every name: Text {
        if accounts_for(was, name) or is_unknown(relays, results, name) { accounts_for(now, name) }
      }
  }
}

pub fn add_all(edit listed: List<Text>, relays: [Relay], results: [Replayed]) {
  claim has_names_added(listed, old listed, relays, results)

  known = Set.of(relays.map(relay => relay.name))
  for done, it in results {
    for name in it.frame.heard_by.words() {
      invariant if is_short_and_in_order(old listed) {
        is_short_and_in_order(listed)
          and (every kept in listed {
            (old listed).has(kept) or is_unknown(relays, results[..done + 1], kept)
          })
          and every other: Text {
            if accounts_for(old listed, other)
                or is_unknown(relays, results[..done], other)
                or (is_unknown(relays, [it], other) and not _rest.remaining().has(other)) {
              accounts_for(listed, other)
            }
          }
      }

      if not known.has(name) { add(edit listed, name) }
    }
  }
}

fn add(edit listed: List<Text>, name: Str) {
  claim if is_short_and_in_order(old listed) {
    is_short_and_in_order(listed)
      and (every it in listed { it == name or (old listed).has(it) })
      and accounts_for(listed, name)
      and every other: Text {
        if accounts_for(old listed, other) { accounts_for(listed, other) }
      }
  }

  at = listed.partition_point(it => it < name)
  if at == max_listed or listed.get(at) == name { return }

  listed.insert(at, name)
  listed.truncate(max_listed)
}

pub proof fn are_still_first(
  was: [Text],
  now: [Text],
  relays: [Relay],
  earlier: [Replayed],
  results: [Replayed],
) {
  require are_first(was, relays, earlier), has_names_added(now, was, relays, results)
  claim are_first(now, relays, earlier + results)
}

// The same results and relays give the same list.
pub proof fn has_one_list(a: [Text], b: [Text], relays: [Relay], results: [Replayed]) {
  require are_first(a, relays, results), are_first(b, relays, results)
  claim a == b
}
