// Why what a relay lost and gained accounts for the difference in what it heard.
part of relay_comparison

spec fn are_lined_up(state: State, club: Str, first: Str, second: Str, batches: Int) -> Bool {
  every batch in 0..batches {
    state.results_at(club, first, batch).size == state.results_at(club, second, batch).size
  }
}

proof fn line_up(pair: RelayPair) {
  require pair.state.is_valid()
  claim pair.first.replay.frames == pair.second.replay.frames
    and are_lined_up(
      pair.state,
      pair.club,
      pair.first.id,
      pair.second.id,
      batches_of(pair.frames()),
    )
}

spec fn heard_by(relays: [Relay], results: [Replayed], name: Str) -> Int {
  id = id_of(relays, name) else return 0
  results.count(it => hears(relays, it, id))
}

// A relay's row says how many of the saved results it heard.
proof fn rows_count_hearing(state: State, club: Str, id: Str, replay: Replay, rows: [RelayRow]) {
  require state.replay_at(club, id) == replay, are_rows_of(rows, state, club, id)
  claim if has_right_shares(state, club, id) {
    every at, row in rows {
      row.heard == state.results_before(club, id, batches_of(replay.frames))
        .count(it => hears(relays_of(state, club, id), it, at))
    }
  }
}

spec fn is_balanced(
  state: State,
  club: Str,
  first: Str,
  second: Str,
  name: Str,
  batches: Int,
) -> Bool {
  heard_by(relays_of(state, club, first), state.results_before(club, first, batches), name)
      - lost_by(state, club, first, second, name, batches)
      + lost_by(state, club, second, first, name, batches)
    == heard_by(relays_of(state, club, second), state.results_before(club, second, batches), name)
}

proof fn balancing(state: State, club: Str, first: Str, second: Str, name: Str, batches: Int) {
  require are_lined_up(state, club, first, second, batches)
  decreases max(batches, 0)
  claim is_balanced(state, club, first, second, name, batches)

  if batches > 0 {
    balancing(state, club, first, second, name, batches - 1)
    (first_results, second_results) =
      (state.results_at(club, first, batches - 1), state.results_at(club, second, batches - 1))
    balancing_a_batch(
      relays_of(state, club, first),
      first_results,
      relays_of(state, club, second),
      second_results,
      name,
      first_results.size,
    )
  }
}

proof fn balancing_a_batch(
  first_relays: [Relay],
  first_results: [Replayed],
  second_relays: [Relay],
  second_results: [Replayed],
  name: Str,
  frames: Int,
) {
  require 0 <= frames <= first_results.size == second_results.size
  decreases frames
  claim heard_by(first_relays, first_results[..frames], name)
      - only_in_first(first_relays, first_results, second_relays, second_results, name, frames)
      + only_in_first(second_relays, second_results, first_relays, first_results, name, frames)
    == heard_by(second_relays, second_results[..frames], name)

  if frames > 0 {
    balancing_a_batch(first_relays, first_results, second_relays, second_results, name, frames - 1)
  }
}
