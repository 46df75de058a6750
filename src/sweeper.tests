import server/private_rows { Private }
import ./state { BatchKind }

test "a sweep removes all of one thing's batches, a few at a time, and no others" {
  (kind, batches) = (each(BatchKind.all), each(0, 1, 10, 11, 25))
  var state = State {}, tx = saved_state.fake_tx("", Moment.epoch())
  for id in ["gone", "kept"] {
    for batch in 0..batches {
      match kind {
        :frames => state.frames.insert(("hill", id, batch), Private("hill", []))
        :results => state.results.insert(("hill", id, batch), Private("hill", []))
      }
    }
  }

  state.leftovers.insert(("hill", "gone"), Leftovers { kind, batches, due: tx.now })
  for _ in 0..max(batches.ceil_div(batches_per_step), 1) {
    sweep(edit state, edit tx, ("hill", "gone"))
  }

  expect state.leftovers.size() == 0
  left = state.frames.all().keys() + state.results.all().keys()
  expect left.size == batches and left.all(key => key.1 == "kept")
}
