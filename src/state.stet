// The stored data, and the rules that it follows.
part change_rules, consistency, proofs/state

import server/private_rows { Private }
import server/saved_state { Tx }
import server/store
import ./frames { Frame, is_in_order }
import ./network { Relay }
import ./replayer { Replayed }
import ./report { Report }
import ./shares { Share, are_blank }
import ./unknowns

// What a club calls itself, or something that it uploads.
pub type Name = Text where not it.is_blank() and it.size <= 200, "must be 1 to 200 bytes of text"

pub data Club { name: Name }

// A club has one owner, who founded it and says who its members are.
pub type Role = owner | member

pub data RoleIndexes { club: store.Index<Text>, owner: store.Index<Text> }

pub RoleIndexes is store.Indexes<(Text, Text), Role> {
  fn add_keys(edit self, key: (Text, Text), role: Role) {
    (member, club) = key
    @club.add(club)
    if role is :owner { @owner.add(member) }
  }
}

pub data RuleSet { name: Name, relays: List<Relay> }

// A log's frames are stored in batches of this many, and a replay does one batch at each turn.
pub const batch_size = 500

// `bytes` is the size of the upload.
pub data FrameLog { name: Name, frames: Int, bytes: Int, first_at: Moment, last_at: Moment }

pub fn FrameLog.batches(self) -> Int { @frames.ceil_div(batch_size) }

// `rule_set` and `log` are ids in the same club, and `frames` is how many the log has. `bytes`
// is what it counts for in the club's quota.
pub data Replay {
  rule_set: Text,
  log: Text,
  frames: Int,
  bytes: Int,
  report: Report,

  // For the frames that it has done. One that was started before these were kept has none.
  unknown_relays: List<Text>? = none,
}

pub type Status = queued | running | finished

pub fn Replay.frames_done(self) -> Int { @report.totals.frames }

pub fn Replay.batches_done(self) -> Int { @frames_done().ceil_div(batch_size) }

pub fn Replay.is_finished(self) -> Bool { @frames_done() == @frames }

pub fn Replay.status(self) -> Status {
  if @is_finished() { :finished } else if @frames_done() == 0 { :queued } else { :running }
}

// `unfinished` has the replays' ids, which sort in the order that they were started.
pub data ReplayIndexes {
  rule_set: store.Index<Key>,
  log: store.Index<Key>,
  unfinished: store.Index<Text>,
}

pub ReplayIndexes is store.Indexes<Key, Private<Replay>> {
  fn add_keys(edit self, key: Key, stored: Private<Replay>) {
    (club, id) = key
    replay = stored.read_for_index(@log)
    @rule_set.add((club, replay.rule_set))
    @log.add((club, replay.log))
    if not replay.is_finished() { @unfinished.add(id) }
  }
}

pub type BatchKind = frames | results

// The batches of a removed log or replay that sweeper.stet has yet to clear away.
pub data Leftovers { kind: BatchKind, batches: Int, due: Moment }

pub data LeftoverIndexes { due: store.Due }

pub LeftoverIndexes is store.Indexes<Key, Leftovers> {
  fn add_keys(edit self, _key: Key, leftovers: Leftovers) { @due.add(leftovers.due) }
}

// The club that something belongs to, and its id.
pub type Key = (Text, Text)

// The same, and then the batch's position, from 0.
pub type BatchKey = (Text, Text, Int)

// A `Private` row belongs to its club, and can only be read through access.stet. What a club
// uploads is on disk, so that it can't fill the memory that all clubs share.
pub type State {
  pub clubs: store.Table<Text, Private<Club>> = store.Table(),

  // By member and club.
  pub roles: store.Table<(Text, Text), Role, store.InMemory, RoleIndexes> = store.Table(),

  pub rule_sets: store.Table<Key, Private<RuleSet>, store.OnDisk> = store.Table(),
  pub logs: store.Table<Key, Private<FrameLog>> = store.Table(),
  pub frames: store.Table<BatchKey, Private<List<Frame>>, store.OnDisk> = store.Table(),
  pub replays: store.Table<Key, Private<Replay>, store.InMemory, ReplayIndexes> = store.Table(),
  pub results: store.Table<BatchKey, Private<List<Replayed>>, store.OnDisk> = store.Table(),
  pub leftovers: store.Table<Key, Leftovers, store.InMemory, LeftoverIndexes> = store.Table(),

  // Each replay's figures by relay, for the frames that it has done. One that was started before
  // these were kept has none. They're apart from its report, which is in memory, since they're many
  // times its size.
  pub shares: store.Table<Key, Private<List<Share>>, store.OnDisk> = store.Table(),
}

pub State is store.Tables

pub const database = saved_state.Database<State>.new()

pub State is saved_state.Stored {
  keeps_members = true

  // These are proved for every route and job. They also run after every change, and if one is
  // broken, nothing is saved.
  fn rules(before: State, after: State, edit tx: Tx) {
    // A new table won't compile until it's listed here, so give it a rule. The batches' rule is
    // `follows`, which never runs, since it would read a whole log while other writers wait.
    State {
      clubs: _,
      roles: _,
      rule_sets: _,
      logs: _,
      frames: _,
      replays: _,
      results: _,
      leftovers: _,
      shares: _,
    } = after

    kept_clubs = tx.keeps_rule("a club is never replaced", keeps_clubs(before, after))
    proved require kept_clubs

    kept_roles = tx.keeps_rule(
      "only its owner lets someone into a club, or puts them out",
      may_change_roles(before, after, tx.user_id),
    )
    proved require kept_roles

    kept_uploads = tx.keeps_rule(
      "only a member adds or removes an upload, and nobody edits one",
      may_change_uploads(before, after, tx.user_id),
    )
    proved require kept_uploads

    kept_replays = tx.keeps_rule(
      "members start and remove replays, and the runner only edits unfinished ones",
      may_change_replays(before, after, tx.user_id),
    )
    proved require kept_replays

    kept_in_use =
      tx.keeps_rule("a replay keeps its rule set and its log", keeps_uploads_in_use(before, after))
    proved require kept_in_use

    kept_shares = tx.keeps_rule(
      "a replay's shares are removed with it",
      removes_shares_with_replays(before, after),
    )
    proved require kept_shares

    only_removed = sweeps_only_removed(before, after)
    tx.guard_rule("only a removed log or replay has its batches swept", only_removed)
    if not tx.skips_proof {
      proved require if before.has_distinct_keys() { after.has_distinct_keys() and only_removed }
      proved require if before.has_distinct_keys() { after.follows(before) }

      // This follows from the two above, and is what claims about reading the state rely on.
      proof if before.is_valid() { stays_valid(before, after) }
      proved require if before.is_valid() { after.is_valid() }
    }
  }
}

// Whether each key names one log, one replay or one lot of leftovers, at most.
pub spec fn State.has_distinct_keys(self) -> Bool {
  every key: Key {
    (is_log, is_replay) = (@logs.has(key), @replays.has(key))
    not (is_log and is_replay) and not ((is_log or is_replay) and @leftovers.has(key))
  }
}

// Returns an id for a log or a replay. A proof can't tell that `tx.new_id` never repeats itself.
pub fn State.new_id(self, edit tx: Tx, club: Str) -> Text {
  id = tx.new_id()
  key: Key = (club, id)
  if @logs.has(key) or @replays.has(key) or @leftovers.has(key) { panic("an id is never reused") }
  id
}
