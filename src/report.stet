// What a replay has found, added up over the frames that it has done.
import json { Json }
import ./flood { Outcome }
import ./network { Relay }

pub data Totals {
  frames: Int = 0,
  unheard_frames: Int = 0,     // No relay of the rule set heard these.
  unrepeated_frames: Int = 0,  // No relay repeated these, whether or not one heard them.
  repeats: Int = 0,
  duplicates: Int = 0,
  suppressed: Int = 0,
}

pub Totals is Json

// `has_fired` is by relay, and then by rule.
pub data Report { totals: Totals, has_fired: List<List<Bool>> }

pub fn Report.new(relays: [Relay]) -> Report {
  Report { totals: Totals {}, has_fired: relays.map(relay => List.filled(relay.rules.size, false)) }
}

pub fn Report.add(edit self, outcome: Outcome) {
  @totals.frames += 1
  if outcome.heard == 0 { @totals.unheard_frames += 1 }
  if outcome.reach() == 0 { @totals.unrepeated_frames += 1 }
  @totals.repeats += outcome.reach()
  @totals.duplicates += outcome.duplicates
  @totals.suppressed += outcome.suppressed
  for repeat in outcome.repeats { @has_fired[repeat.relay][repeat.rule] = true }
}

// `rule` is its position among the relay's rules, from 1.
pub data UnfiredRule { relay: Text, rule: Int, alias: Text }
pub UnfiredRule is Json

pub fn Report.unfired_rules(self, relays: [Relay]) -> List<UnfiredRule> {
  var unfired = List<UnfiredRule>()
  for id, relay in relays {
    for at, rule in relay.rules {
      if not @has_fired[id][at] {
        unfired.push(UnfiredRule { relay: relay.name, rule: at + 1, alias: rule.alias })
      }
    }
  }

  unfired
}
