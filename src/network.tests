fn relay(
  name: CallSign,
  take heard_by: List<CallSign> = [],
  take rules: List<Rule> = [],
) -> Description {
  Description { name, dupe_window_seconds: 30, heard_by, rules }
}

test "relays are put in order of name, whatever their case" {
  relays = build([relay("b", ["C", "a", "c"], [:alias("wide", 255)]), relay("C"), relay("a")])
  expect describe(relays) == [relay("A"), relay("B", ["A", "C"], [:alias("WIDE", 255)]), relay("C")]
}

test "a rule set that makes no sense is refused" {
  expect build([]) fails error.Error { status: 400, .. }
  expect build([relay("A"), relay("a")]) fails error.Error { status: 400, .. }
  expect build([relay("A", [each("a", "B")])]) fails error.Error { status: 400, .. }
}

test "a rule set may have 200 relays, each with 32 rules" {
  rules = List.filled(32, Rule.alias("WIDE", 255))
  expect build(List.filled_by(200, i => relay("R{i}", [], rules))).size == 200
  expect build(List.filled_by(201, i => relay("R{i}"))) fails error.Error { status: 400, .. }
  expect build([relay("A", [], rules + rules[..1])]) fails error.Error { status: 400, .. }
}

test "the first rule that accepts an alias and its count is the one that fires" {
  rules: List<Rule> = [:alias("WIDE", 2), :alias("WIDE", 3)]
  hill = build([relay("HILL", [], rules)])[0]
  expect hill.rule_for("K1", Leg { alias: "WIDE", hops: 2 }) == 0
  expect hill.rule_for("K1", Leg { alias: "WIDE", hops: 3 }) == 1
  expect hill.rule_for("K1", Leg { alias: "WIDE", hops: 4 }) is none
  expect hill.rule_for("K1", Leg { alias: "WIDE2", hops: 1 }) is none
}

test "a station's rule takes that whole call sign, whichever alias and count it asks for" {
  hill = build([relay("HILL", [], [:source("n0net")])])[0]
  leg = Leg { alias: each("WIDE", "N0NET"), hops: each(1, 255) }
  expect hill.rule_for("N0NET", leg) == 0
  expect hill.rule_for(each("N0NET-7", "N0NE", "K1"), leg) is none
}

test "both kinds of rule share one list, and its limit" {
  rules: List<Rule> = [:alias("WIDE", 2), :source("N0NET"), :alias("WIDE", 255)]
  hill = build([relay("HILL", [], rules)])[0]
  expect hill.rule_for("N0NET", Leg { alias: "WIDE", hops: 2 }) == 0
  expect hill.rule_for("N0NET", Leg { alias: "WIDE", hops: 3 }) == 1
  expect hill.rule_for("K1", Leg { alias: "WIDE", hops: 3 }) == 2
  expect hill.rule_for("WIDE", Leg { alias: "AREA", hops: 1 }) is none

  many = rules + List.filled(30, Rule.source("K1"))
  expect build([relay("A", [], many[..32])])[0].rules == many[..32]
  expect build([relay("A", [], many)]) fails error.Error { status: 400, .. }
}

// Uploaded in this order, the names sort differently with and without their case.
const drawn_names: List<Text> = ["b", "C-1", "a", "C", "B/2"]

data DrawnRelay { window: WindowSeconds, heard_by: [Bool; 5], max_hops: [MaxHops; 2] }

// The proofs start from what `build` returns, so they can't see it mix two relays up.
test "each relay keeps its own window, rules and listeners" (drawn: [DrawnRelay; 5], shift: u8) {
  order = List.filled_by(5, at => (at + shift) % 5)
  uploaded = order.map(at => Description {
    name: drawn_names[at],
    dupe_window_seconds: drawn[at].window,
    heard_by: order.filter(to => to != at and drawn[at].heard_by[to]).map(to => drawn_names[to]),
    rules: drawn[at].max_hops.map(max_hops => Rule.alias("wide{at}", max_hops)),
  })

  // A, B, B/2, C and C-1, as positions in `drawn_names`.
  by_name: List<Int> = [2, 0, 4, 3, 1]
  ids: List<RelayId> = [0, 1, 2, 3, 4]
  expect build(uploaded) == by_name.map(at => Relay {
    name: drawn_names[at].upper_ascii(),
    dupe_window_seconds: drawn[at].window,
    heard_by: ids.filter(id => by_name[id] != at and drawn[at].heard_by[by_name[id]]),
    rules: drawn[at].max_hops.map(max_hops => Rule.alias("WIDE{at}", max_hops)),
  })
}
