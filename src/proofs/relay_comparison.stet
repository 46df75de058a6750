// Why what a relay lost and gained accounts for the difference in what it heard.
part of relay_comparison

spec fn are_lined_up(state: State, club: Str, id: Str, other: Str, batches: Int) -> Bool {
  every batch in 0..batches {
    state.results_at(club, id, batch).size == state.results_at(club, other, batch).size
  }
}

proof fn line_up(state: State, club: Str, id: Str, other: Str, first: Replay, second: Replay) {
  require state.is_valid(),
    state.replay_at(club, id) == first,
    state.replay_at(club, other) == second
  require first.is_finished(), second.is_finished(), first.log == second.log
  claim first.frames == second.frames
    and are_lined_up(state, club, id, other, batches_of(first.frames))
}

spec fn heard_by(relays: [Relay], results: [Replayed], name: Str) -> Int {
  id = id_of(relays, name) else return 0
  results.count(it => hears(relays, it, id))
}

// A relay's row says how many of the saved results it heard.
proof fn rows_count_hearing(state: State, club: Str, id: Str, replay: Replay, rows: [RelayRow]) {
  require state.replay_at(club, id) == replay, are_rows_of(rows, state, club, id)
  claim if has_right_shares(state, club, id) {
    every at, row in rows {
      row.heard == state.results_before(club, id, batches_of(replay.frames))
        .count(it => hears(relays_of(state, club, id), it, at))
    }
  }
}

spec fn is_balanced(state: State, club: Str, id: Str, other: Str, name: Str, batches: Int) -> Bool {
  heard_by(relays_of(state, club, id), state.results_before(club, id, batches), name)
      - lost_by(state, club, id, other, name, batches)
      + lost_by(state, club, other, id, name, batches)
    == heard_by(relays_of(state, club, other), state.results_before(club, other, batches), name)
}

proof fn balancing(state: State, club: Str, id: Str, other: Str, name: Str, batches: Int) {
  require are_lined_up(state, club, id, other, batches)
  decreases max(batches, 0)
  claim is_balanced(state, club, id, other, name, batches)

  if batches > 0 {
    balancing(state, club, id, other, name, batches - 1)
    (olds, news) =
      (state.results_at(club, id, batches - 1), state.results_at(club, other, batches - 1))
    balancing_a_batch(
      relays_of(state, club, id),
      olds,
      relays_of(state, club, other),
      news,
      name,
      olds.size,
    )
  }
}

proof fn balancing_a_batch(
  before: [Relay],
  olds: [Replayed],
  after: [Relay],
  news: [Replayed],
  name: Str,
  frames: Int,
) {
  require 0 <= frames <= olds.size == news.size
  decreases frames
  claim heard_by(before, olds[..frames], name)
      - only_in_first(before, olds, after, news, name, frames)
      + only_in_first(after, news, before, olds, name, frames)
    == heard_by(after, news[..frames], name)

  if frames > 0 {
    balancing_a_batch(before, olds, after, news, name, frames - 1)
  }
}
