// A rule set's relays: who hears each one, which aliases and stations it repeats, and its dupe
// window.
import error
import format
import json { Json }
import server/store
import ./aliases { Alias, Leg }

pub const max_relays = 200
const max_rules_per_relay = 32

pub fn is_call_sign(text: Str) -> Bool {
  1 <= text.size <= 16
    and text.bytes.all(byte => byte.is_letter() or byte.is_digit() or byte is '-' | '/')
}

pub type CallSign = Text where is_call_sign(it), "must be 1 to 16 letters, digits, - or /"
pub type WindowSeconds = Int where 0 <= it <= 86_400
pub type MaxHops = u8 where it >= 1

pub type Rule =
  // Repeats a frame that asks for this alias, unless it has more than `max_hops` left.
  | alias(name: Alias, max_hops: MaxHops)
  // Repeats a frame from this station, whichever alias it asks for.
  | source(CallSign)

// A rule as it's uploaded, read back and saved.
pub data RuleFields { alias: Alias? = none, max_hops: HopsField? = none, source: CallSign? = none }
pub RuleFields is Json { null_is_none = false }

// It's saved as a byte, but JSON's reader for those would give their range of 0 to 255.
pub data HopsField { hops: MaxHops }

pub HopsField is StandIn {
  fn stand_in(self) -> u8 { @hops }
  fn from_stand_in(take hops: u8) -> HopsField? { HopsField { hops: try MaxHops.of(hops) } }
}

pub HopsField is Json {
  fn put_to(self, edit out: json.Out, _: format.Levels) { out.put_int(@hops) }

  fn get_from<I: format.Reader of json.In>(edit input: I, _: format.Levels) -> HopsField? {
    HopsField { hops: MaxHops(try input.within(1, 255)) }
  }
}

pub Rule is StandIn {
  rejection = "must have alias, with or without max_hops, or else source alone"

  fn stand_in(self) -> RuleFields {
    match self {
      :alias(alias, max_hops) => RuleFields { alias, max_hops: HopsField { hops: max_hops } }
      :source(source) => RuleFields { source }
    }
  }

  fn from_stand_in(take fields: RuleFields) -> Rule? {
    match (fields.alias, fields.max_hops, fields.source) {
      (some(alias), max_hops, none) => :alias(alias, max_hops?.hops else 255)
      (none, none, some(source)) => :source(source)
      else => none
    }
  }
}

// A rule comes back from its fields as it was, so neither kind is saved as the other.
pub proof fn fields_keep_a_rule(rule: Rule) { claim Rule.from_stand_in(rule.stand_in()) == rule }

// What a report calls a rule. It has one of these, and JSON leaves out the other.
pub data Subject { alias: Text? = none, source: Text? = none }

pub spec fn Subject.is_of(self, rule: Rule) -> Bool {
  match rule {
    :alias(name, _) => @alias == name and @source is none
    :source(station) => @source == station and @alias is none
  }
}

pub fn Rule.subject(self) -> Subject {
  claim result.is_of(self)

  match self {
    :alias(alias, _) => Subject { alias }
    :source(source) => Subject { source }
  }
}

fn Rule.in_capitals(self) -> Rule {
  match self {
    :alias(name, max_hops) => :alias(name.upper_ascii(), max_hops)
    :source(station) => :source(station.upper_ascii())
  }
}

// A relay as a club uploads it. `heard_by` names the relays that hear it transmit.
pub data Description {
  name: CallSign,
  dupe_window_seconds: WindowSeconds,
  heard_by: List<CallSign> = [],
  rules: List<Rule>,
}

pub Description is Json

// A relay's position among its rule set's relays, which are in order of name. So a replay doesn't
// depend on the order in which they were uploaded.
pub type RelayId = u8

// Names, aliases and call signs are in capitals here.
pub data Relay {
  name: Text,
  dupe_window_seconds: WindowSeconds,
  heard_by: List<RelayId>,
  rules: List<Rule>,
}

pub Relay is store.Row {
  version = 2

  fn upgrade(take old: RelayV1) -> Relay {
    Relay {
      name: old.name,
      dupe_window_seconds: old.dupe_window_seconds,
      heard_by: old.heard_by,
      rules: old.rules.map(rule => Rule.alias(rule.alias, rule.max_hops)),
    }
  }
}

// A relay as it was saved before a rule could name a station.
data RelayV1 {
  name: Text,
  dupe_window_seconds: WindowSeconds,
  heard_by: List<RelayId>,
  rules: List<RuleV1>,
}

pub RelayV1 is store.Row
data RuleV1 { alias: Alias, max_hops: MaxHops = 255 }

pub fn Relay.dupe_window(self) -> Duration { Duration.from_seconds(@dupe_window_seconds) }

// Returns the position of the first rule that accepts a frame from `source` that asks for `leg`.
pub fn Relay.rule_for(self, source: Str, leg: Leg) -> Size? {
  claim result == first_rule(self, source, leg)

  // With no station's rule, only the alias and its count matter, whoever sent the frame.
  claim if @rules.all(rule => rule is :alias(_, _)) {
    result == @rules.find_where(rule => {
      rule is :alias(name, max_hops) and name == leg.alias and leg.hops <= max_hops
    })
  }

  @rules.find_where(rule => match rule {
    :alias(name, max_hops) => name == leg.alias and leg.hops <= max_hops
    :source(station) => station == source
  })
}

pub spec fn first_rule(relay: Relay, source: Str, leg: Leg) -> Int? {
  relay.rules.find_where(rule => {
    (rule is :alias(name, max_hops) and leg.alias == name and not leg.hops > max_hops)
      or (rule is :source(station) and source == station)
  })
}

// Marks these relays, in a row that has a place for each one.
pub fn mark(edit row: [Bool], ids: [RelayId]) {
  claim every id in 0..row.size { row[id] == ((old row)[id] or ids.any(it => it == id)) }

  for id in ids { row[id] = true }
}

// `build` gives no two relays the same name, but if it did, the last would have it.
pub spec fn id_of(relays: [Relay], name: [u8]) -> RelayId? {
  RelayId.of(try relays.find_last_where(relay => relay.name.bytes == name))
}

// Checks an upload, and fails with a 400 that names the field at fault.
pub fn build(described: [Description]) -> List<Relay> {
  claim if succeeds { result.size == described.size }

  if not 1 <= described.size <= max_relays {
    fail invalid("relays", "must have 1 to {max_relays} relays")
  }

  names = described.map(relay => relay.name.upper_ascii()).sorted()
  var relays = List<Relay>()
  for at, relay in described {
    name = relay.name.upper_ascii()
    if relays.any(earlier => earlier.name == name) {
      fail invalid("relays[{at}].name", "another relay has that name")
    }

    if relay.rules.size > max_rules_per_relay {
      fail invalid("relays[{at}].rules", "must have at most {max_rules_per_relay} rules")
    }

    heard_by = listeners(relay, names)
      else fail invalid("relays[{at}].heard_by", "must name other relays of this rule set")

    rules = relay.rules.map(rule => rule.in_capitals())
    relays.push(Relay { name, dupe_window_seconds: relay.dupe_window_seconds, heard_by, rules })
  }

  relays.sorted_by(relay => relay.name[..])
}

// Returns none if the relay lists itself, or a name that isn't one of `names`.
fn listeners(relay: Description, names: [Text]) -> List<RelayId>? {
  var ids = List<RelayId>()
  for listener in relay.heard_by {
    if listener.equals_no_case_ascii(relay.name) { return none }
    ids.push_unique(RelayId(try names.find(listener.upper_ascii())))
  }

  ids.sorted()
}

fn invalid(field: Str, take reason: error.Sentence) -> error.Error {
  error.with_field(error.bad_request(reason), field)
}

pub fn describe(relays: [Relay]) -> List<Description> {
  relays.map(relay => Description {
    name: relay.name,
    dupe_window_seconds: relay.dupe_window_seconds,
    heard_by: relay.heard_by.map(id => relays[id].name),
    rules: relay.rules,
  })
}
