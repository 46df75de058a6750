// Each relay's share of a replay. A list of shares has one for every relay of the rule set.
import ./flood { Marks, Repeat }
import ./network { Relay }

pub data Share {
  heard: Int,        // The frames that it heard, from their source or from a repeat.
  repeats: Int,      // The frames that it repeated.
  duplicates: Int,   // Its repeats that were heard, but only by relays that already had the frame.
  suppressed: Int,   // The frames that it would have repeated, but for its dupe window.
  fired: List<Int>,  // The repeats that each of its rules made.
}

pub fn blank(relays: [Relay]) -> List<Share> {
  relays.map(relay => Share {
    heard: 0,
    repeats: 0,
    duplicates: 0,
    suppressed: 0,
    fired: List.filled(relay.rules.size, 0),
  })
}

pub fn add_frame(edit shares: List<Share>, repeats: [Repeat], marks: Marks) {
  for id in 0..shares.size {
    shares[id].heard += Int(marks.heard[id])
    shares[id].duplicates += Int(marks.duplicated[id])
    shares[id].suppressed += Int(marks.suppressed[id])
  }

  for sent in repeats {
    shares[sent.relay].repeats += 1
    shares[sent.relay].fired[sent.rule] += 1
  }
}

pub fn add_all(edit shares: List<Share>, more: [Share]) {
  for id in 0..shares.size { shares[id].add(more[id]) }
}

fn Share.add(edit self, more: Share) {
  @heard += more.heard
  @repeats += more.repeats
  @duplicates += more.duplicates
  @suppressed += more.suppressed
  for rule in 0..@fired.size { @fired[rule] += more.fired[rule] }
}
