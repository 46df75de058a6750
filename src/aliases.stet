// A frame's path, which is a list of aliases that each carry a count of hops left.
part proofs/aliases

pub const max_legs = 8

pub fn is_alias(text: Str) -> Bool {
  1 <= text.size <= 16 and text.bytes.all(byte => byte.is_letter() or byte.is_digit())
}

pub type Alias = Text where is_alias(it), "must be 1 to 16 letters or digits"

// One part of a path, written as WIDE-2. Its alias is in capitals.
pub data Leg { alias: Text, hops: u8 }

// A frame's count: how many more times it may be repeated.
pub fn hops_left(path: [Leg]) -> Int { path.sum(leg => Int(leg.hops)) }

// What a copy of this path asks for when its count is down to `count`: its first alias with hops
// left, and how many that has. The last alias keeps its hops the longest.
pub spec fn asked_for(path: [Leg], count: Int) -> Leg? {
  claim if result is not none { path.any(leg => leg.hops > 0) }

  last = path.last() else return none
  if count <= 0 { return none }
  if count <= last.hops { return Leg { alias: last.alias, hops: u8(count) } }
  asked_for(path[..path.size - 1], count - last.hops)
}

// Makes the path that a relay would send on, by spending a hop of the first alias that has one.
// Returns that leg as it was heard, or none if the count is already zero.
pub fn rewrite(edit path: List<Leg>) -> Leg? {
  claim (result is none) == (hops_left(old path) == 0)
  claim if result is none { path == old path } else { hops_left(path) == hops_left(old path) - 1 }

  // The hop comes off one alias, and nothing else changes.
  claim path.size == (old path).size
  claim every at, was in old path {
    is_first_with_hops = was.hops > 0 and (old path)[..at].all(earlier => earlier.hops == 0)
    path[at].alias == was.alias
      and if is_first_with_hops {
        path[at].hops == was.hops - 1 and result == was
      } else {
        path[at].hops == was.hops
      }
  }

  claim result == asked_for(old path, hops_left(old path))
  claim every count in 0..hops_left(old path) {
    asked_for(path, count) == asked_for(old path, count)
  }

  at = try path.find_where(leg => leg.hops > 0)
  heard = path[at]
  spec before = path
  path[at].hops -= 1
  proof spending_a_hop(before, path, at)
  heard
}

// Reads a path such as "LOCAL-1 WIDE-2". A frame that asks for no repeats has an empty one.
pub fn parse_path(text: Str) -> List<Leg>? {
  var path = List<Leg>()
  for word in text.words() {
    (alias, count) = word.cut('-')
    hops = try u8.of(try (try count).to_u64())
    if not is_alias(alias) or path.size == max_legs { return none }
    path.push(Leg { alias: alias.upper_ascii(), hops })
  }

  path
}

pub fn path_text(path: [Leg]) -> Text { path.map(leg => "{leg.alias}-{leg.hops}").join(" ") }
