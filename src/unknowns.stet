// The relays that a log names and a rule set lacks. A replay ignores them, but lists the first few,
// since one may be a misspelling.
import ./network { Relay }
import ./replayer { Replayed }

const max_listed = 20

// Adds the unknown relays that heard these frames, and keeps the first 20 in order of name.
pub fn add_all(edit listed: List<Text>, relays: [Relay], results: [Replayed]) {
  ids = network.ids_by_name(relays)
  for it in results {
    for name in it.frame.heard_by.words() {
      if not ids.has(name) { add(edit listed, name) }
    }
  }
}

fn add(edit listed: List<Text>, name: Str) {
  at = listed.partition_point(it => it < name)
  if at == max_listed or listed.get(at) == name { return }

  listed.insert(at, name)
  listed.truncate(max_listed)
}
