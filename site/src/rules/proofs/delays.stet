part of delays

proof fn few_are_below(shares: [Share], rank: Int) {
  require 0 <= rank < shares.size

  spec ranked = shares.sorted()
  spec limit = ranked[rank]
  claim shares.count(it => it < limit) <= rank

  prove ranked[rank..].count(it => it < limit) == 0
  prove ranked == ranked[..rank] + ranked[rank..]
  prove ranked.count(it => it < limit) <= rank
  prove is_permutation(ranked, shares)
  permutation_filter(ranked, shares, it => it < limit)
  permutation_size(ranked.filter(it => it < limit), shares.filter(it => it < limit))
}
