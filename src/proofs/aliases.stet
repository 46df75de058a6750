// The induction behind `rewrite`'s claims about `asked_for`.
part of aliases

proof fn spending_a_hop(before: [Leg], after: [Leg], at: Int) {
  require 0 <= at < before.size == after.size
  require every i in 0..at { before[i].hops == 0 }
  require after[at].alias == before[at].alias and after[at].hops == before[at].hops - 1
  require every i in 0..before.size { i == at or after[i] == before[i] }
  decreases before.size
  claim asked_for(before, before.sum(leg => Int(leg.hops))) == before[at]
  claim before.sum(leg => Int(leg.hops)) >= before[at].hops
  claim every count in 0..before.sum(leg => Int(leg.hops)) {
    asked_for(after, count) == asked_for(before, count)
  }

  if at < before.size - 1 {
    spending_a_hop(before[..before.size - 1], after[..after.size - 1], at)
  }
}
