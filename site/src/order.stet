// A collector's order, which carries the fern that it was derived from.
import ./census { Census }
import ./fern { Fern }
import ./spelling { leaves_of }
import ./wish { Wish }

pub type Order { pub readonly source: Fern, pub readonly wishes: List<Wish> }
  claim are_all_met(@wishes, Census.of(@source))

pub fn Order.new(source: Fern, wishes: List<Wish>) -> Order {
  proved require are_all_met(wishes, Census.of(source))

  Order { source, wishes }
}

pub fn are_all_met(wishes: [Wish], census: Census) -> Bool {
  wishes.all(wish => wish.is_met_by(census))
}

// Whether a fern keeps to an order's terms, and has all that's wished for once it's spelled out.
pub spec fn Order.asks_for(self, fern: Fern) -> Bool {
  fern.seed == @source.seed
    and fern.unfurlings == @source.unfurlings
    and fern.words.size <= @source.allowance
    and every asked in @wishes { asked.is_true_of(leaves_of(fern)) }
}

pub fn Order.is_filled_by(self, fern: Fern) -> Bool {
  claim result == @asks_for(fern)
  claim never panics
  claim terminates

  keeps_terms = fern.seed == @source.seed
    and fern.unfurlings == @source.unfurlings
    and fern.words.size <= @source.allowance
  if not keeps_terms { return false }

  census = Census.of(fern)
  prove every asked in @wishes { asked.is_met_by(census) == asked.is_true_of(leaves_of(fern)) } by {
    wish.is_judged_truly(asked, census, leaves_of(fern))
  }

  are_all_met(@wishes, census)
}

// Nobody is ever sent an order that can't be filled with the words that it allows.
pub proof fn can_be_filled(order: Order) { claim order.is_filled_by(order.source) }
