// Why the search picks the cheapest of a group's parts.

part of verdict

spec fn picks_cheapest(picks: [Bool], prices: [Price?], count: Int) -> Bool {
  picks.size == prices.size
    and picks.count(pick => pick) == count
    and (every i, pick in picks {
      if pick { prices[i] is not none }
    })
    and every i in 0..picks.size {
      every j in 0..picks.size {
        if picks[i] and not picks[j] and prices[i] is some(picked) and prices[j] is some(passed) {
          picked <= passed
        }
      }
    }
}

proof fn cutoff_splits(ranked: [Price], count: Int) {
  require 1 <= count <= ranked.size
  require every i in 0..ranked.size {
    every j in 0..i { not (ranked[i] < ranked[j]) }
  }

  spec cutoff = ranked[count - 1]
  claim ranked.count(price => price < cutoff) < count
  claim ranked.count(price => price < cutoff) + ranked.count(price => price == cutoff) >= count
}

proof fn ranked_counts(prices: [Price?], ranked: [Price], cutoff: Price) {
  require is_permutation(ranked, prices.filter_map(price => price))
  claim ranked.count(price => price < cutoff)
    == prices.count(each => each is some(price) and price < cutoff)
  claim ranked.count(price => price == cutoff) == prices.count(each => each == cutoff)

  present_counts(prices, cutoff)
}

proof fn present_counts(prices: [Price?], cutoff: Price) {
  spec present = prices.filter_map(price => price)
  claim present.count(price => price < cutoff)
    == prices.count(each => each is some(price) and price < cutoff)
  claim present.count(price => price == cutoff) == prices.count(each => each == cutoff)

  if prices.size > 0 { present_counts(prices[..prices.size - 1], cutoff) }
}
