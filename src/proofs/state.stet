// Why a change that `follows` a valid state leaves a valid one.
part of state

proof fn stays_valid(before: State, after: State) {
  require before.is_valid(), after.has_distinct_keys(), after.follows(before)
  claim after.is_valid()

  prove every club: Text {
    every id: Text {
      if after.log_at(club, id) is some(log) { after.has_whole_log(club, id, log.frames) }
    }
  }

  prove every club: Text {
    every id: Text {
      if after.replay_at(club, id) is some(replay) { after.is_valid_replay(club, id, replay) }
    }
  } by {
    if after.replay_at(club, id) is some(now) { replay_stays_valid(before, after, club, id, now) }
  }
}

proof fn replay_stays_valid(before: State, after: State, club: Text, id: Text, replay: Replay) {
  require after.replay_at(club, id) == replay
  require if before.replay_at(club, id) is some(was) { before.is_valid_replay(club, id, was) }
  require after.replay_follows(before, club, id), after.log_follows(before, club, replay.log)
  require if after.log_at(club, replay.log) is some(log) {
    after.has_whole_log(club, replay.log, log.frames)
  }

  claim after.is_valid_replay(club, id, replay)

  if before.replay_at(club, id) is some(was)
      and before.relays_at(club, was.rule_set) is some(relays) {
    batch = batches_of(was.report.totals.frames)
    same_results_before(before, after, club, id, batch)
    prove after.is_valid_replay(club, id, was)
    if replay != was {
      earlier = after.results_before(club, id, batch)
      results = after.results_at(club, id, batch)
      report.still_describes(was.report, replay.report, relays, earlier, results)
      if was.unknown_relays is some(old_names) and replay.unknown_relays is some(names) {
        unknowns.are_still_first(old_names, names, relays, earlier, results)
      }
    }
  }
}

pub proof fn same_results_before(before: State, after: State, club: Str, id: Str, batch: Int) {
  require every done in 0..batch {
    after.results_at(club, id, done) == before.results_at(club, id, done)
  }

  decreases max(batch, 0)
  claim after.results_before(club, id, batch) == before.results_before(club, id, batch)

  if batch > 0 { same_results_before(before, after, club, id, batch - 1) }
}
