import ./flood { Repeat }
import ./network { Rule }

test "a report adds up its frames, and lists the rules that caused no repeat" {
  rules: List<Rule> = [:alias("WIDE", 255), :alias("AREA", 255)]
  relays = ["A", "B"].map(name => Relay { name, dupe_window_seconds: 30, heard_by: [], rules })
  repeats: List<Repeat> = [
    Repeat { relay: 0, rule: 1, hops_left: 1 },
    Repeat { relay: 1, rule: 0, hops_left: 0 },
  ]

  var report = Report(relays)
  report.add(Outcome { repeats, heard: 2, duplicates: 1, suppressed: 0 })
  report.add(Outcome { repeats: [], heard: 2, duplicates: 0, suppressed: 2 })
  report.add(Outcome { repeats: [], heard: 0, duplicates: 0, suppressed: 0 })
  expect report.totals == Totals {
    frames: 3,
    unheard_frames: 1,
    unrepeated_frames: 2,
    repeats: 2,
    duplicates: 1,
    suppressed: 2,
  }

  expect report.unfired_rules(relays) == [
    UnfiredRule { relay: "A", rule: 1, subject: Flat(Subject { alias: "WIDE" }) },
    UnfiredRule { relay: "B", rule: 2, subject: Flat(Subject { alias: "AREA" }) },
  ]
}
