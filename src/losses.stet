// Counts the frames that each relay lost or gained, from one replay of a log to another.
import ./hearing { Hearing, name_hears }
import ./network { Relay }
import ./replayer { Replayed }

// Adds to `lost` and `gained`, by name, what changed between two replays' results for one batch.
pub fn count_batch(
  edit lost: [Int],
  edit gained: [Int],
  first: Hearing,
  first_results: [Replayed],
  second: Hearing,
  second_results: [Replayed],
) {
  proved require first.names == second.names and lost.size == gained.size == first.names.size
  spec frames = first_results.size
  claim every at, name in first.names {
    lost[at]
        == (old lost)[at]
          + only_in_first(first.relays, first_results, second.relays, second_results, name, frames)
      and gained[at]
        == (old gained)[at]
          + only_in_first(second.relays, second_results, first.relays, first_results, name, frames)
  }

  for done in 0..first_results.size {
    invariant every at, name in first.names {
      lost[at]
          == (old lost)[at]
            + only_in_first(first.relays, first_results, second.relays, second_results, name, done)
        and gained[at]
          == (old gained)[at]
            + only_in_first(second.relays, second_results, first.relays, first_results, name, done)
    }

    count_frame(
      edit lost,
      edit gained,
      first.hearers(first_results[done]),
      second.hearers(second_results[done]),
    )
  }
}

fn count_frame(edit lost: [Int], edit gained: [Int], in_first: [Bool], in_second: [Bool]) {
  require lost.size == gained.size == in_first.size == in_second.size
  claim every at in 0..lost.size {
    lost[at] == (old lost)[at] + Int(in_first[at] and not in_second[at])
      and gained[at] == (old gained)[at] + Int(in_second[at] and not in_first[at])
  }

  for at in 0..lost.size {
    lost[at] += Int(in_first[at] and not in_second[at])
    gained[at] += Int(in_second[at] and not in_first[at])
  }
}

// How many of the first `frames` this relay heard in `first_results`, and not in `second_results`.
pub spec fn only_in_first(
  first_relays: [Relay],
  first_results: [Replayed],
  second_relays: [Relay],
  second_results: [Replayed],
  name: Str,
  frames: Int,
) -> Int {
  range_list(0, frames).count(at => {
    first_results.get(at) is some(first)
      and second_results.get(at) is some(second)
      and name_hears(first_relays, first, name)
      and not name_hears(second_relays, second, name)
  })
}
