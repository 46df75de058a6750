// Each relay's share of a replay. Shares are what README.md, NOTES.md and the replies call "figures
// by relay". A list of them has one for every relay of the rule set.
part proofs/shares

import ./flood { Marks, Repeat, is_each_relay_once }
import ./network { Relay }
import ./replayer { Replayed, are_marks_of, duplicates, hears, is_replay, recent, suppresses }
import ./report { Report, has_rule }
import ./roster { first_hearers }

pub data Share {
  heard: Int,        // The frames that it heard, from their source or from a repeat.
  repeats: Int,      // The frames that it repeated.
  duplicates: Int,   // Its repeats that were heard, but only by relays that already had the frame.
  suppressed: Int,   // The frames that it would have repeated, but for its dupe window.
  fired: List<Int>,  // The repeats that each of its rules made.
}

// Whether each share counts just what its relay did in `results`, which came after `earlier`.
pub spec fn are_shares_of(
  shares: [Share],
  relays: [Relay],
  earlier: [Replayed],
  results: [Replayed],
) -> Bool {
  shares.size == relays.size and every id, share in shares {
    share.heard == results.count(it => hears(relays, it, id))
      and share.repeats == results.count(it => has_repeated(it.outcome.repeats, id))
      and share.duplicates == duplicates_by(relays, earlier, results, id)
      and share.suppressed == suppressed_by(relays, earlier, results, id)
      and share.fired.size == relays[id].rules.size
      and every rule, fired in share.fired {
        fired == results.count(it => has_rule(it.outcome.repeats, id, rule))
      }
  }
}

spec fn has_repeated(repeats: [Repeat], id: Int) -> Bool { repeats.any(sent => sent.relay == id) }

spec fn duplicates_by(relays: [Relay], earlier: [Replayed], results: [Replayed], id: Int) -> Int {
  last = results.last() else return 0
  rest = results[..results.size - 1]
  duplicates_by(relays, earlier, rest, id) + Int(duplicates(relays, earlier + rest, last, id))
}

spec fn suppressed_by(relays: [Relay], earlier: [Replayed], results: [Replayed], id: Int) -> Int {
  last = results.last() else return 0
  rest = results[..results.size - 1]
  suppressed_by(relays, earlier, rest, id) + Int(suppresses(relays, earlier + rest, last, id))
}

// The relays' counts add up to the frames', and each relay's rules account for all of its repeats.
pub proof fn add_up(shares: [Share], relays: [Relay], results: [Replayed], report: Report) {
  require is_replay(relays, results), are_shares_of(shares, relays, [], results)
  require report.describes(relays, results)
  claim shares.sum(share => share.heard) == results.sum(it => it.outcome.heard)
  claim shares.sum(share => share.repeats) == report.totals.repeats
  claim shares.sum(share => share.duplicates) == report.totals.duplicates
  claim shares.sum(share => share.suppressed) == report.totals.suppressed
  claim every share in shares { share.fired.sum() == share.repeats }
  claim every id, share in shares {
    every rule, fired in share.fired { (fired == 0) == not report.has_fired[id][rule] }
  }

  counts_add_up(relays, results)
  prove every id, share in shares { share.fired.sum() == share.repeats } by {
    rules_add_up(relays, results, id)
  }
}

pub fn blank(relays: [Relay]) -> List<Share> {
  claim are_blank(result, relays)

  relays.map(relay => Share {
    heard: 0,
    repeats: 0,
    duplicates: 0,
    suppressed: 0,
    fired: List.filled(relay.rules.size, 0),
  })
}

pub spec fn are_blank(shares: [Share], relays: [Relay]) -> Bool {
  shares.size == relays.size and every id, share in shares {
    share.heard == share.repeats == share.duplicates == share.suppressed == 0
      and share.fired.size == relays[id].rules.size
      and every fired in share.fired { fired == 0 }
  }
}

pub fn add_frame(edit shares: List<Share>, repeats: [Repeat], marks: Marks) {
  claim if is_each_relay_once(repeats) { has_frame_added(shares, old shares, repeats, marks) }

  for id in 0..shares.size {
    shares[id].heard += Int(marks.heard[id])
    shares[id].duplicates += Int(marks.duplicated[id])
    shares[id].suppressed += Int(marks.suppressed[id])
  }

  for sent in repeats {
    shares[sent.relay].repeats += 1
    shares[sent.relay].fired[sent.rule] += 1
  }
}

pub spec fn has_frame_added(now: [Share], was: [Share], repeats: [Repeat], marks: Marks) -> Bool {
  now.size == was.size and every id, share in now {
    share.heard == was[id].heard + Int(marks.heard.get(id) == true)
      and share.repeats == was[id].repeats + Int(has_repeated(repeats, id))
      and share.duplicates == was[id].duplicates + Int(marks.duplicated.get(id) == true)
      and share.suppressed == was[id].suppressed + Int(marks.suppressed.get(id) == true)
      and share.fired.size == was[id].fired.size
      and every rule, fired in share.fired {
        fired == was[id].fired[rule] + Int(has_rule(repeats, id, rule))
      }
  }
}

pub fn add_all(edit shares: List<Share>, more: [Share]) {
  claim are_sums(shares, old shares, more)

  for id in 0..shares.size { shares[id].add(more[id]) }
}

pub spec fn are_sums(now: [Share], was: [Share], more: [Share]) -> Bool {
  now.size == was.size <= more.size and every id, share in now { share.is_sum(was[id], more[id]) }
}

spec fn Share.is_sum(self, was: Share, more: Share) -> Bool {
  @heard == was.heard + more.heard
    and @repeats == was.repeats + more.repeats
    and @duplicates == was.duplicates + more.duplicates
    and @suppressed == was.suppressed + more.suppressed
    and @fired.size == was.fired.size <= more.fired.size
    and every rule, fired in @fired { fired == was.fired[rule] + more.fired[rule] }
}

fn Share.add(edit self, more: Share) {
  claim @is_sum(old self, more)

  @heard += more.heard
  @repeats += more.repeats
  @duplicates += more.duplicates
  @suppressed += more.suppressed
  for rule in 0..@fired.size { @fired[rule] += more.fired[rule] }
}
