// What holds of a saved replay from its first turn to its last.
//
// `replayer.keeps_the_rules` and `is_next` say what being right means for each frame.
part of turns

// Whether this replay's saved results are those of one run that never stopped.
pub spec fn is_right(state: State, club: Str, id: Str) -> Bool {
  replay = state.replay_at(club, id) else return true
  state.relays_at(club, replay.rule_set) is some(relays)
    and is_replay(relays, state.results_of(club, id, replay))
}

// Whether its shares, if it has any, count just what each relay did in all of those results.
pub spec fn has_right_shares(state: State, club: Str, id: Str) -> Bool {
  replay = state.replay_at(club, id) else return true
  counted = state.shares_at(club, id) else return true
  state.relays_at(club, replay.rule_set) is some(relays)
    and are_shares_of(counted, relays, [], state.results_of(club, id, replay))
}

// Whether `later` has the same replay as `earlier`, with all that it had done by then.
pub spec fn carries_on(later: State, earlier: State, club: Str, id: Str) -> Bool {
  later.replay_at(club, id) is some(now)
    and earlier.replay_at(club, id) is some(was)
    and later.relays_at(club, now.rule_set) == earlier.relays_at(club, was.rule_set)
    and was.report.totals.frames <= now.report.totals.frames
    and every batch in 0..batches_of(was.report.totals.frames) {
      later.results_at(club, id, batch) == earlier.results_at(club, id, batch)
    }
}

// A turn keeps a replay right, whatever has happened since it was read from `snapshot`. These are
// the steps of `runner.take_turn`, which makes each in a task of its own, so nothing calls this.
pub fn read_play_and_save(snapshot: State, edit state: State, viewer: Viewer, id: Str) {
  claim if snapshot.is_valid()
      and (old state).is_valid()
      and carries_on(old state, snapshot, viewer.club(), id)
      and is_right(old state, viewer.club(), id) {
    is_right(state, viewer.club(), id)
      and if has_right_shares(old state, viewer.club(), id) {
        has_right_shares(state, viewer.club(), id)
      }
  }

  spec before = state
  turn = next(snapshot, viewer, id) else return
  played = turn.play()
  save(edit state, viewer, played)
  proof if snapshot.is_valid()
      and before.is_valid()
      and carries_on(before, snapshot, viewer.club(), id)
      and is_right(before, viewer.club(), id) {
    turn_is_right(snapshot, before, state, viewer.club(), id, turn, played)
  }
}

// A replay starts out right, and a change that isn't one of its turns leaves it so. As long as it
// exists, it carries on from any snapshot.
pub proof fn other_changes_keep_it(
  snapshot: State,
  before: State,
  after: State,
  club: Text,
  id: Text,
) {
  require before.is_valid(), after.follows(before), after.replay_at(club, id) is not none
  claim if before.replay_at(club, id) is none { is_right(after, club, id) }
  claim if after.replay_at(club, id) == before.replay_at(club, id) and is_right(before, club, id) {
    is_right(after, club, id)
  }

  claim if before.replay_at(club, id) is none { has_right_shares(after, club, id) }
  claim if after.replay_at(club, id) == before.replay_at(club, id)
      and has_right_shares(before, club, id) {
    has_right_shares(after, club, id)
  }

  claim if carries_on(before, snapshot, club, id) { carries_on(after, snapshot, club, id) }

  prove after.replay_follows(before, club, id)
}

// Two finished replays of one log with the same relays have the same results and the same report.
pub proof fn same_report(
  state: State,
  club: Text,
  a: Text,
  b: Text,
  first: Replay,
  second: Replay,
) {
  require state.is_valid(), is_right(state, club, a), is_right(state, club, b)
  require state.replay_at(club, a) == first, state.replay_at(club, b) == second
  require first.is_finished(), second.is_finished(), first.log == second.log
  require state.relays_at(club, first.rule_set) == state.relays_at(club, second.rule_set)
  claim state.results_of(club, a, first) == state.results_of(club, b, second)
  claim first.report == second.report
  claim if first.unknown_relays is some(names) and second.unknown_relays is some(others) {
    names == others
  }

  prove state.is_valid_replay(club, a, first) and state.is_valid_replay(club, b, second)

  if state.relays_at(club, first.rule_set) is some(relays) {
    same_frames(state, club, a, b, batches_of(first.frames))
    has_one_result(relays, state.results_of(club, a, first), state.results_of(club, b, second))
    if first.unknown_relays is some(names) and second.unknown_relays is some(others) {
      unknowns.has_one_list(names, others, relays, state.results_of(club, a, first))
    }
  }
}
