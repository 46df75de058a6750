// The tests that try every route of the server. Those of one subject are in scenes/.
import json
import server/access_test { Customer }
import server/request_search
import server/scenarios
import server/two_worlds
import ./scenes/helpers { found_club, versus, with_server }
import ./scenes/samples { line_of_relays, morning_log, wide_and_spare }

// The test tries each of the scene's words in each part of each path, and a comparison's path has
// three. So these have very few, and the people are named with words that the server sends anyway.
const tiny_rules = `{"name":"A","relays":[{"name":"A","dupe_window_seconds":1,"rules":[{"alias":"A","max_hops":1}]}]}`

const tiny_log = "time,source,path,heard_by,content\n2027-01-07T09:00:00Z,A,A-1,A,A"

test "another club can't tell what a club has uploaded or replayed" with scenarios {
  set_time_limit(5m)
  two_worlds.run(with_server, worlds => {
    (club, other) = (found_club("owner"), found_club("guest"))
    (rules, log) = (club.add_rules(tiny_rules), club.add_log(tiny_log, "A"))

    // The secret has each kind of row, and puts the uploads above in use.
    _ = worlds.secretly(owner: club.owner, outsiders: [other.owner], () => {
      _ = (club.add_rules(tiny_rules), club.add_log(tiny_log, "A"))
      club.report(club.start_replay(rules, log))
    })

    owner_id = club.owner.get("{club.path}/members").text_at("items.0.id")
    expect other.owner.delete("{club.path}/members/{owner_id}").status() == 404

    // The other club replays the same frame, which no repeat of the first club's may hold back.
    _ = other.report(other.start_replay(other.add_rules(tiny_rules), other.add_log(tiny_log, "A")))
  })
}

// The next two tests find each route by themselves. If one of them can't make a request work, send
// that route one here.
fn set_up_customer(name: Str) -> Customer {
  club = found_club(name)
  (member, _) = club.add_member("{name}_member")
  (spare, spares_seat) = club.add_member("{name}_spare")
  hill_rules = wide_and_spare + [json.object().put("source", name).finish()]
  rules =
    club.add_rules(line_of_relays("{name}'s rules", hill_rules: hill_rules).replace("TOWN", name))
  log = club.add_log(morning_log.replace("Good morning", name), name)
  replay = club.start_replay(rules, log)
  expect club.compare(replay, club.start_replay(rules, log), "?from=1").status() == 200
  for route in ["frames", "relays"] { expect member.get("{replay}/{route}?from=1").status() == 200 }
  pair = versus(replay, club.replay(line_of_relays(), log))
  for route in ["relays?from=1", "heard?relay=TOWN&from=1"] {
    expect member.get("{pair}/{route}").status() == 200
  }

  Customer {
    people: [club.owner, member],
    leavers: [(spare, club.owner.new_request("DELETE", spares_seat, ""))],
  }
}

test "each route keeps clubs apart" with scenarios {
  set_time_limit(5m)

  // An owner may add anyone by name, including someone who is in another club.
  access_test.run(with_server, set_up_customer, [
    :shared_input("POST /clubs/:club/members", "name"),
  ])
}

// This fails if a generated request breaks a rule in state.stet, causes a panic or gets a 500.
test "no sequence of requests breaks a rule" (seed: request_search.Seed) with scenarios {
  set_time_limit(5m)
  request_search.run(with_server, seed, set_up_customer)
}
