// Clears away the batches of a log or a replay that has been removed. Removing a batch reads it,
// so doing them all in the member's request would keep every other writer waiting.
import server/http
import server/jobs
import server/saved_state { Tx }
import ./state { Key, Leftovers, State, database }

const batches_per_step = 10

pub fn add_tasks(edit router: http.Router<Text>) {
  router.background(
    () => jobs.when_due(database, state => state.leftovers.times(it => it.due), sweep)
  )
}

fn sweep(edit state: State, edit tx: Tx, key: Key) {
  (club, id) = key
  leftovers = state.leftovers.get(key) else panic("a row that's due is there")
  remaining = max(leftovers.batches - batches_per_step, 0)
  for batch in remaining..leftovers.batches {
    match leftovers.kind {
      :frames => state.frames.remove((club, id, batch))
      :results => state.results.remove((club, id, batch))
    }
  }

  tx.log_after_commit(
    "swept {leftovers.kind} of {id}, from {leftovers.batches} batches down to {remaining}"
  )
  if remaining == 0 {
    state.leftovers.remove(key)
  } else {
    state.leftovers.put(key, Leftovers {
      ..leftovers,
      batches: remaining,
      due: max(tx.now, leftovers.due) + 1ms,
    })
  }
}
