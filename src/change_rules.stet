// The rules that `State.rules` runs after every change, with a function for each.
part of state

fn keeps_clubs(before: State, after: State) -> Bool {
  after.clubs.all_old_rows(before.clubs, _ => false)
}

fn may_change_roles(before: State, after: State, user: Str) -> Bool {
  after.roles.all_changes(before.roles, ((member, club), was, now) => {
    is_owner = before.roles.get((user, club)) == :owner
    match (was, now) {
      (none, some(:owner)) => member == user and not before.clubs.has(club)
      (none, some(:member)) => is_owner
      (some(:member), none) => is_owner or member == user
      else => was == now
    }
  })
}

fn may_change_uploads(before: State, after: State, user: Str) -> Bool {
  after.rule_sets.all_changes(before.rule_sets, ((club, _), was, now) => {
    before.is_members_change(user, club, was, now)
  })
    and after.logs.all_changes(before.logs, ((club, _), was, now) => {
      before.is_members_change(user, club, was, now)
    })
}

// The runner is no user, so its `user` is empty.
fn may_change_replays(before: State, after: State, user: Str) -> Bool {
  after.replays.all_changes(before.replays, ((club, id), was, now) => {
    is_runners_change =
      user == "" and now?.owner == club and before.replays.count_by(it => it.unfinished, id) > 0
    is_runners_change or before.is_members_change(user, club, was, now)
  })
}

// Whether a member of `club` is adding a row that belongs to it, or removing one.
fn State.is_members_change<T>(
  self,
  user: Str,
  club: Str,
  was: Private<T>?,
  now: Private<T>?,
) -> Bool {
  @roles.has((user, club)) and (now is none or (was is none and now?.owner == club))
}

fn keeps_uploads_in_use(before: State, after: State) -> Bool {
  after.rule_sets.all_changes(before.rule_sets, (key, _, now) => {
    now is not none or after.replays.count_by(it => it.rule_set, key) == 0
  })
    and after.logs.all_changes(before.logs, (key, _, now) => {
      now is not none or after.replays.count_by(it => it.log, key) == 0
    })
}

fn removes_shares_with_replays(before: State, after: State) -> Bool {
  after.replays.all_changes(before.replays, (key, _, now) => {
    now is not none or not after.shares.has(key)
  })
}

fn sweeps_only_removed(before: State, after: State) -> Bool {
  after.leftovers.all_changes(before.leftovers, (key, _, _) => {
    not after.logs.has(key) and not after.replays.has(key)
  })
}
