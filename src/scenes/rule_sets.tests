// Uploading a rule set, and why one is refused.
import server/scenarios { Reply, kill, start }
import ./helpers { TestClub, found_club, with_server }
import ./samples { line_of_relays, wide }

test "a rule set is kept until it's removed" with scenarios {
  with_server(() => {
    club = found_club("ann")
    path = "{club.path}/rule-sets/{club.add_rules()}"
    kill()
    start([])

    expect club.owner.get("{club.path}/rule-sets").int_at("items.0.relays") == 3
    saved = club.owner.get(path)
    expect saved.text_at("relays.0.name") == "HILL"
    expect saved.json_at("relays.1.heard_by") == `["HILL","TOWN"]`
    expect club.owner.delete(path).status() == 204
    expect club.owner.get(path).status() == 404
  })
}

test "a bad rule set is refused, with the field at fault" with scenarios {
  with_server(() => {
    club = found_club("ann")
    for (rule_set, field) in [
      (line_of_relays(window: -1), "relays[0].dupe_window_seconds"),
      (line_of_relays().replace("HILL", "HULL"), "relays[1].heard_by"),
      (line_of_relays().replace("SPARE", "WIDE-2"), "relays[0].rules[1].alias"),
    ] {
      refusal = club.owner.post("{club.path}/rule-sets", rule_set)
      expect refusal.status() == 400 and refusal.text_at("field") == field
    }
  })
}

test "a rule is refused unless it names just an alias or just a station" with scenarios {
  with_server(() => {
    club = found_club("ann")
    for (rule, member) in [
      (`{"alias": "WIDE", "source": "N0NET"}`, ""),
      (`{}`, ""),
      (`{"max_hops": 2}`, ""),
      (`{"source": "N0NET", "max_hops": 255}`, ""),
      (`{"source": ""}`, ".source"),
      (`{"source": "N0 NET"}`, ".source"),
      (`{"source": "N0NET-0123456789A"}`, ".source"),
      (`{"source": "N0NET", "alias": null}`, ".alias"),
      (`{"alias": "WIDE", "max_hops": null}`, ".max_hops"),
    ] {
      refusal = club.owner.post("{club.path}/rule-sets", line_of_relays(hill_rules: [wide, rule]))
      expect refusal.status() == 400 and refusal.text_at("field") == "relays[0].rules[1]{member}"
    }

    expect club.owner.get("{club.path}/rule-sets").int_at("items.size") == 0
  })
}

fn TestClub.send_max_hops(self, number: Str) -> Reply {
  rule = `{"alias": "WIDE", "max_hops": ` + number + "}"
  @owner.post("{@path}/rule-sets", line_of_relays(hill_rules: [rule]))
}

test "max_hops is 1 to 255, and a refusal says so" with scenarios {
  with_server(() => {
    club = found_club("ann")
    for number in ["1", "255"] { expect club.send_max_hops(number).status() == 201 }
    for number in ["-1", "0", "256", "9".repeat(30), "-" + "9".repeat(30)] {
      refusal = club.send_max_hops(number)
      expect refusal.status() == 400
      expect refusal.text_at("message") == "relays[0].rules[0].max_hops: must be 1 to 255"
    }
  })
}

// The numbers that a caller gives by name.
type NumberField = max_hops | dupe_window_seconds | limit

fn TestClub.send_number(self, field: NumberField, number: Int) -> Reply {
  match field {
    :max_hops => @send_max_hops("{number}")
    :dupe_window_seconds => @owner.post("{@path}/rule-sets", line_of_relays(window: number))
    :limit => @owner.get("{@path}/rule-sets?limit={number}")
  }
}

test "a number's refusal gives just the range that's accepted" (drawn: [Int; 8]) with scenarios {
  with_server(() => {
    club = found_club("ann")
    for field in NumberField.all {
      for number in [Int.min_value(), 0, Int.max_value()][..] + drawn[..] {
        refusal = club.send_number(field, number)
        if refusal.status() < 300 { continue }

        message = refusal.text_at("message")
        ends = message.words().filter_map(word => word.to_int())
        expect ends.size == 2 and message.ends_with("must be {ends[0]} to {ends[1]}")
        for end in ends { expect club.send_number(field, end).status() < 300 }
        for outside in [ends[0] - 1, ends[1] + 1] {
          expect club.send_number(field, outside).text_at("message") == message
        }
      }
    }
  })
}
