// These tests break each rule in `State.rules` on purpose. The routes never do, so nothing else
// would notice if a rule were weakened or removed.

fn rule_set(club: Str, name: Name) -> Private<RuleSet> {
  Private(club, RuleSet { name, relays: [] })
}

fn day_log() -> Private<FrameLog> {
  at = Moment.epoch()
  Private("hill", FrameLog { name: "Day", frames: 900, bytes: 80, first_at: at, last_at: at })
}

fn replay(frames_done: Int) -> Private<Replay> {
  var report = Report([])
  report.totals.frames = frames_done
  Private("hill", Replay { rule_set: "used", log: "day", frames: 900, bytes: 1, report })
}

// Ann owns the club "hill", and Bo is a member of it.
fn hill_club() -> State {
  var state = State {}
  state.clubs.insert("hill", Private("hill", Club { name: "Hilltop" }))
  state.roles.insert(("ann", "hill"), :owner)
  state.roles.insert(("bo", "hill"), :member)
  state.rule_sets.insert(("hill", "old"), rule_set("hill", "Old"))
  state.rule_sets.insert(("hill", "used"), rule_set("hill", "Used"))
  state.logs.insert(("hill", "day"), day_log())
  state.replays.insert(("hill", "run"), replay(frames_done: 0))
  state.replays.insert(("hill", "done"), replay(frames_done: 900))
  state
}

// Returns whether the rules let `user_id` make this edit to `hill_club()`.
fn is_allowed(user_id: Str, make_edit: fn(edit State)) -> Bool {
  before = hill_club()
  var after = copy before, tx = saved_state.fake_tx(user_id, Moment.epoch())
  make_edit(edit after)
  saved_state.run_rules(before, after, edit tx)
  tx.broken_rule is none
}

test "a club is never replaced" {
  expect not is_allowed("cy", state => state.clubs.put("hill", Private("hill", Club { name: "X" })))
}

test "only its owner lets someone into a club, or puts them out" {
  expect is_allowed("ann", state => state.roles.insert(("cy", "hill"), :member))
  expect not is_allowed("bo", state => state.roles.insert(("cy", "hill"), :member))
  expect not is_allowed("cy", state => state.roles.insert(("cy", "hill"), each(Role.all)))
  expect not is_allowed("bo", state => state.roles.put(("bo", "hill"), :owner))
  expect is_allowed(each("ann", "bo"), state => state.roles.remove(("bo", "hill")))
  expect not is_allowed("cy", state => state.roles.remove(("bo", "hill")))
  expect not is_allowed("ann", state => state.roles.remove(("ann", "hill")))
}

test "only a member adds or removes an upload, and nobody edits one" {
  stored: Key = ("hill", "old")
  fresh: Key = ("hill", "new")
  expect is_allowed("bo", state => state.rule_sets.insert(fresh, rule_set("hill", "New")))
  expect is_allowed("bo", state => state.rule_sets.remove(stored))
  expect not is_allowed("bo", state => state.rule_sets.insert(fresh, rule_set("dale", "New")))
  expect not is_allowed("bo", state => state.rule_sets.put(stored, rule_set("hill", "New")))

  outsider = each("cy", "")
  expect not is_allowed(outsider, state => state.rule_sets.insert(fresh, rule_set("hill", "New")))
  expect not is_allowed(outsider, state => state.rule_sets.remove(stored))

  log = day_log()
  expect is_allowed("bo", state => state.logs.insert(fresh, log))
  expect not is_allowed(outsider, state => state.logs.insert(fresh, log))
}

test "only a member starts or removes a replay" {
  user = each("bo", "cy", "")
  expect is_allowed(user, state => state.replays.insert(("hill", "new"), replay(0)))
    == (user == "bo")
  expect is_allowed(user, state => state.replays.remove(("hill", "run"))) == (user == "bo")
}

test "only the runner edits a replay, and never one that has finished" {
  user = each("bo", "cy", "")
  expect is_allowed(user, state => state.replays.put(("hill", "run"), replay(500))) == (user == "")
  expect not is_allowed(user, state => state.replays.put(("hill", "done"), replay(500)))
}

test "a replay keeps its rule set and its log" {
  expect not is_allowed("bo", state => state.rule_sets.remove(("hill", "used")))
  expect not is_allowed("bo", state => state.logs.remove(("hill", "day")))
  expect is_allowed("bo", state => {
    for id in ["run", "done"] { state.replays.remove(("hill", id)) }
    state.rule_sets.remove(("hill", "used"))
    state.logs.remove(("hill", "day"))
  })
}

test "a replay's shares are removed with it" {
  key: Key = ("hill", "run")
  is_removed = each(true, false)
  expect is_removed == is_allowed("bo", state => {
    state.shares.insert(key, Private("hill", []))
    state.replays.remove(key)
    if is_removed { state.shares.remove(key) }
  })
}

test "only a removed log or replay has its batches swept" {
  leftovers = Leftovers { kind: :results, batches: 1, due: Moment.epoch() }
  expect is_allowed("bo", state => state.leftovers.insert(("hill", "gone"), leftovers))
  expect not is_allowed(
    "bo",
    state => state.leftovers.insert(("hill", each("run", "day")), leftovers),
  )
}
