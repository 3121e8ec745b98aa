import random { Rng }

import ./census { Census }
import ./fern { Allowance, Fern, Unfurlings }
import ./words { Word }

// A fern that's grown at random from a stock of words. Each word goes to a letter that appears
// early, so that it has time to make a difference.
pub fn fern(stock: [Word], allowance: Allowance, unfurlings: Unfurlings, edit rng: Rng) -> Fern {
  seeds = stock.filter(word => word.letters.size >= 4)
  var grown = Fern(seeds[rng.below(seeds.size)], 2, allowance)
  for _ in 0..allowance {
    census = Census.of(grown)
    word = rng.choice(stock.filter(it => census.leaves(it.initial()) > 0)) else break
    grown.assign(word)
  }

  grown.after(unfurlings)
}
