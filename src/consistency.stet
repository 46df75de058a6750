// How the tables fit together, and how their batches may change. None of this runs: `State.rules`
// has it proved for every route and job, so no change has to read a whole log.
part of state

// ## What's stored

pub spec fn State.relays_at(self, club: Str, id: Str) -> List<Relay>? {
  (try (try @rule_sets.row((club, id))).read(private_rows.read_as(club))).relays
}

pub spec fn State.log_at(self, club: Str, id: Str) -> FrameLog? {
  (try @logs.row((club, id))).read(private_rows.read_as(club))
}

pub spec fn State.replay_at(self, club: Str, id: Str) -> Replay? {
  (try @replays.row((club, id))).read(private_rows.read_as(club))
}

pub spec fn State.frames_at(self, club: Str, log: Str, batch: Int) -> [Frame] {
  at = Int.of(batch) else return []
  stored = @frames.row((club, log, at)) else return []
  stored.read(private_rows.read_as(club)) else []
}

pub spec fn State.results_at(self, club: Str, id: Str, batch: Int) -> [Replayed] {
  at = Int.of(batch) else return []
  stored = @results.row((club, id, at)) else return []
  stored.read(private_rows.read_as(club)) else []
}

pub spec fn State.shares_at(self, club: Str, id: Str) -> List<Share>? {
  (try @shares.row((club, id))).read(private_rows.read_as(club))
}

// All that a replay has done so far.
pub spec fn State.results_of(self, club: Str, id: Str, replay: Replay) -> [Replayed] {
  @results_before(club, id, batches_of(replay.report.totals.frames))
}

// The results in a replay's first batches, in one list.
pub spec fn State.results_before(self, club: Str, id: Str, batch: Int) -> [Replayed] {
  if batch <= 0 { return [] }
  @results_before(club, id, batch - 1) + @results_at(club, id, batch - 1)
}

// ## How it may change

// Whether a change from `before` leaves alone what each remaining log and replay has saved, and
// adds only whole logs, blank replays and a replay's next turn.
pub spec fn State.follows(self, before: State) -> Bool {
  (every club: Text {
    every id: Text { @log_follows(before, club, id) }
  })
    and every club: Text {
      every id: Text { @replay_follows(before, club, id) }
    }
}

spec fn State.log_follows(self, before: State, club: Str, id: Str) -> Bool {
  log = @log_at(club, id) else return true
  was = before.log_at(club, id) else return @has_whole_log(club, id, log.frames)
  log == was and every batch in 0..batches_of(log.frames) {
    @frames_at(club, id, batch) == before.frames_at(club, id, batch)
  }
}

pub spec fn State.replay_follows(self, before: State, club: Str, id: Str) -> Bool {
  replay = @replay_at(club, id) else return true
  was = before.replay_at(club, id) else return @is_blank_replay(club, id, replay)
  batch = batches_of(was.report.totals.frames)
  (if before.relays_at(club, was.rule_set) is some(relays) {
    @relays_at(club, was.rule_set) == relays
  })
    and (if before.log_at(club, was.log) is some(log) { @log_at(club, was.log) == log })
    and (every done in 0..batch {
      @results_at(club, id, done) == before.results_at(club, id, done)
    })
    and (@shares_at(club, id) is none) == (before.shares_at(club, id) is none)
    and (if replay == was { @shares_at(club, id) == before.shares_at(club, id) })
    and (replay == was
      or (@relays_at(club, was.rule_set) is some(relays)
        and is_turn(
          was,
          replay,
          relays,
          @frames_at(club, was.log, batch),
          @results_at(club, id, batch),
        )))
}

// Whether a log has all of its frames, in full batches and in order of time.
pub spec fn State.has_whole_log(self, club: Str, id: Str, size: Int) -> Bool {
  size >= 0 and every batch in 0..batches_of(size) {
    frames = @frames_at(club, id, batch)
    frames.size == min(batch_size, size - batch * batch_size)
      and is_in_order(frames)
      and every earlier_batch in 0..batch {
        every earlier in @frames_at(club, id, earlier_batch) { earlier.at <= frames[0].at }
      }
  }
}

// Whether a new replay has its rule set and its log, and has counted nothing.
spec fn State.is_blank_replay(self, club: Str, id: Str, replay: Replay) -> Bool {
  @log_at(club, replay.log)?.frames == replay.frames
    and @relays_at(club, replay.rule_set) is some(relays)
    and replay.report.describes(relays, [])
    and replay.unknown_relays?.size == 0
    and @shares_at(club, id) is some(counted)
    and are_blank(counted, relays)
}

// Whether `now` is an unfinished replay with these frames' results added, and nothing else changed.
// Whether those are the right results is for whole_replay.stet.
pub spec fn is_turn(
  was: Replay,
  now: Replay,
  relays: [Relay],
  frames: [Frame],
  results: [Replayed],
) -> Bool {
  was.report.totals.frames != was.frames
    and now == Replay { ..was, report: now.report, unknown_relays: now.unknown_relays }
    and now.report.is_sum(was.report, results)
    and are_results_for(frames, was.report.has_fired.size, results)
    and match (was.unknown_relays, now.unknown_relays) {
      (some(old_names), some(names)) => unknowns.has_names_added(names, old_names, relays, results)
      (none, none) => true
      else => false
    }
}

// Whether there's a result for each frame, with a reach of at most `relay_count`.
pub spec fn are_results_for(frames: [Frame], relay_count: Int, results: [Replayed]) -> Bool {
  results.size == frames.size and every at, it in results {
    it.frame == frames[at] and it.outcome.repeats.size <= relay_count
  }
}

pub spec fn batches_of(frames: Int) -> Int { frames.ceil_div(batch_size) }

// ## What's always true

// Nothing checks this of the rows that a server finds on its disk.
pub spec fn State.is_valid(self) -> Bool {
  @has_distinct_keys()
    and (every club: Text {
      every id: Text {
        if @log_at(club, id) is some(log) { @has_whole_log(club, id, log.frames) }
      }
    })
    and every club: Text {
      every id: Text {
        if @replay_at(club, id) is some(replay) { @is_valid_replay(club, id, replay) }
      }
    }
}

// Whether a replay has its rule set and its log, a result for each frame that it has done, and the
// report and the unknown relays of just those results.
pub spec fn State.is_valid_replay(self, club: Str, id: Str, replay: Replay) -> Bool {
  relays = @relays_at(club, replay.rule_set) else return false
  done = replay.report.totals.frames
  @log_at(club, replay.log)?.frames == replay.frames
    and 0 <= done == min(batches_of(done) * batch_size, replay.frames)
    and replay.report.describes(relays, @results_of(club, id, replay))
    and (if replay.unknown_relays is some(listed) {
      unknowns.are_first(listed, relays, @results_of(club, id, replay))
    })
    and every batch in 0..batches_of(done) {
      are_results_for(
        @frames_at(club, replay.log, batch),
        relays.size,
        @results_at(club, id, batch),
      )
    }
}

pub proof fn new_state_is_valid() { claim State {}.is_valid() }
