// A collector's order, which carries the fern that it was derived from.
import ./census { Census }
import ./fern { Fern }
import ./wish { Wish }

pub type Order { pub readonly source: Fern, pub readonly wishes: List<Wish> }
  claim are_all_met(@wishes, Census.of(@source))

pub fn Order.new(source: Fern, wishes: List<Wish>) -> Order {
  proved require are_all_met(wishes, Census.of(source))

  Order { source, wishes }
}

pub fn are_all_met(wishes: [Wish], census: Census) -> Bool {
  wishes.all(wish => wish.is_met_by(census))
}

pub fn Order.is_filled_by(self, fern: Fern) -> Bool {
  // Neither another seed, more growth nor an extra word can fill an order.
  claim if result {
    fern.seed == @source.seed and fern.unfurlings == @source.unfurlings
  }

  claim if result { fern.words.size <= @source.allowance }

  fern.seed == @source.seed
    and fern.unfurlings == @source.unfurlings
    and fern.words.size <= @source.allowance
    and are_all_met(@wishes, Census.of(fern))
}

// Nobody is ever sent an order that can't be filled with the words that it allows.
pub proof fn can_be_filled(order: Order) { claim order.is_filled_by(order.source) }
