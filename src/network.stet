// A rule set's relays: who hears each one, which aliases it repeats, and its dupe window.
import error
import json { Json }
import ./aliases { Alias, Leg }

pub const max_relays = 200
const max_rules_per_relay = 32

pub fn is_call_sign(text: Str) -> Bool {
  1 <= text.size <= 16
    and text.bytes.all(byte => byte.is_letter() or byte.is_digit() or byte is '-' | '/')
}

pub type CallSign = Text where is_call_sign(it), "must be 1 to 16 letters, digits, - or /"
pub type WindowSeconds = Int where 0 <= it <= 86_400
pub type MaxHops = u8 where it >= 1

// Repeats a frame that asks for this alias, unless it has more than `max_hops` left.
pub data Rule { alias: Alias, max_hops: MaxHops = 255 }
pub Rule is Json

// A relay as a club uploads it. `heard_by` names the relays that hear it transmit.
pub data Description {
  name: CallSign,
  dupe_window_seconds: WindowSeconds,
  heard_by: List<CallSign> = [],
  rules: List<Rule>,
}

pub Description is Json

// A relay's position among its rule set's relays, which are in order of name. So a replay doesn't
// depend on the order in which they were uploaded.
pub type RelayId = u8

// Names and aliases are in capitals here.
pub data Relay {
  name: Text,
  dupe_window_seconds: WindowSeconds,
  heard_by: List<RelayId>,
  rules: List<Rule>,
}

pub fn Relay.dupe_window(self) -> Duration { Duration.from_seconds(@dupe_window_seconds) }

// Returns the position of the first rule that accepts this leg.
pub fn Relay.rule_for(self, leg: Leg) -> Size? {
  claim result == first_rule(self, leg)

  @rules.find_where(rule => rule.alias == leg.alias and leg.hops <= rule.max_hops)
}

pub spec fn first_rule(relay: Relay, leg: Leg) -> Int? {
  relay.rules.find_where(rule => leg.alias == rule.alias and not leg.hops > rule.max_hops)
}

pub fn ids_by_name(relays: [Relay]) -> Map<Text, RelayId> {
  claim every name: Text { result.get(name) == id_of(relays, name) }

  var ids = Map<Text, RelayId>()
  for id, relay in relays { ids[relay.name] = RelayId(id) }

  ids
}

// `build` gives no two relays the same name, but if it did, the last would have it.
pub spec fn id_of(relays: [Relay], name: [u8]) -> RelayId? {
  RelayId.of(try relays.find_last_where(relay => relay.name.bytes == name))
}

// Checks an upload, and fails with a 400 that names the field at fault.
pub fn build(described: [Description]) -> List<Relay> {
  claim if succeeds { result.size == described.size }

  if not 1 <= described.size <= max_relays {
    fail invalid("relays", "must have 1 to {max_relays} relays")
  }

  names = described.map(relay => relay.name.upper_ascii()).sorted()
  var relays = List<Relay>()
  for at, relay in described {
    name = relay.name.upper_ascii()
    if relays.any(earlier => earlier.name == name) {
      fail invalid("relays[{at}].name", "another relay has that name")
    }

    if relay.rules.size > max_rules_per_relay {
      fail invalid("relays[{at}].rules", "must have at most {max_rules_per_relay} rules")
    }

    heard_by = listeners(relay, names)
      else fail invalid("relays[{at}].heard_by", "must name other relays of this rule set")

    // allow(slow-guard): an alias is at most 16 bytes.
    rules = relay.rules.map(rule => Rule { ..rule, alias: rule.alias.upper_ascii() })
    relays.push(Relay { name, dupe_window_seconds: relay.dupe_window_seconds, heard_by, rules })
  }

  relays.sorted_by(relay => relay.name[..])
}

// Returns none if the relay lists itself, or a name that isn't one of `names`.
fn listeners(relay: Description, names: [Text]) -> List<RelayId>? {
  var ids = List<RelayId>()
  for listener in relay.heard_by {
    if listener.equals_no_case_ascii(relay.name) { return none }
    ids.push_unique(RelayId(try names.find(listener.upper_ascii())))
  }

  ids.sorted()
}

fn invalid(field: Str, take reason: error.Sentence) -> error.Error {
  error.with_field(error.bad_request(reason), field)
}

pub fn describe(relays: [Relay]) -> List<Description> {
  relays.map(relay => Description {
    name: relay.name,
    dupe_window_seconds: relay.dupe_window_seconds,
    heard_by: relay.heard_by.map(id => relays[id].name),
    rules: relay.rules,
  })
}
