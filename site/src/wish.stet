// The things that a collector can ask of a fern's leaves.
import ./census { Census }
import ./words { Letter }

pub type Percent = Int where 0 <= it <= 100

pub type Wish =
  | share_at_least(letter: Letter, percent: Percent)
  | share_between(letter: Letter, low: Percent, high: Percent)
  | none_of(letter: Letter)
  | exactly(letter: Letter, count: Int)
  | twice_as_many(letter: Letter, other: Letter)
  | leaves_at_least(count: Int)

// What each wish means, for a heap of leaves that are counted one by one. A share is within a whole
// percentage's limit if it still is when it's rounded toward the wrong side.
pub spec fn Wish.is_true_of(self, leaves: [Letter]) -> Bool {
  match self {
    :share_at_least(letter, percent) =>
      not leaves.is_empty() and (100 * tally(leaves, letter)).floor_div(leaves.size) >= percent
    :share_between(letter, low, high) => not leaves.is_empty()
      and (100 * tally(leaves, letter)).floor_div(leaves.size) >= low
      and (100 * tally(leaves, letter)).ceil_div(leaves.size) <= high
    :none_of(letter) => not leaves.has(letter)
    :exactly(letter, count) => tally(leaves, letter) == count
    :twice_as_many(letter, other) =>
      leaves.has(other) and tally(leaves, letter) / 2 >= tally(leaves, other)
    :leaves_at_least(count) => leaves.size >= count
  }
}

pub spec fn tally(leaves: [Letter], letter: Letter) -> Int { leaves.count(it => it == letter) }

// A wish is judged from the counts just as it would be from the leaves themselves.
pub proof fn is_judged_truly(asked: Wish, census: Census, leaves: [Letter]) {
  require census.counts(leaves)
  claim asked.is_met_by(census) == asked.is_true_of(leaves)
}

// Shares are compared in whole numbers, so nothing is rounded. A fern that has no leaves has no
// share of any letter.
pub fn Wish.is_met_by(self, census: Census) -> Bool {
  claim never panics

  total = census.all_leaves()
  match self {
    :share_at_least(letter, percent) => total > 0 and census.leaves(letter) * 100 >= percent * total
    :share_between(letter, low, high) =>
      total > 0 and low * total <= census.leaves(letter) * 100 <= high * total
    :none_of(letter) => census.leaves(letter) == 0
    :exactly(letter, count) => census.leaves(letter) == count
    :twice_as_many(letter, other) =>
      census.leaves(other) > 0 and census.leaves(letter) >= 2 * census.leaves(other)
    :leaves_at_least(count) => total >= count
  }
}

// The letters that a wish needs some leaves of.
pub fn Wish.wanted(self) -> List<Letter> {
  match self {
    :share_at_least(letter, least) | :share_between(letter, least, _) => if least > 0 {
      [letter]
    } else {
      []
    }
    :exactly(letter, count) => if count > 0 { [letter] } else { [] }
    :twice_as_many(letter, other) => [letter, other]
    :none_of(_) | :leaves_at_least(_) => []
  }
}

pub proof fn wants_only_what_it_needs(asked: Wish, leaves: [Letter]) {
  require asked.is_true_of(leaves)
  claim every letter in asked.wanted() { leaves.has(letter) }
}

// What a collector might say after looking at a fern with these leaves.
pub fn read_from(census: Census) -> List<Wish> {
  claim every wish in result { wish.is_met_by(census) }

  total = census.all_leaves()
  if total == 0 { return [] }
  Letter.all.flat_map(letter => about_letter(census, letter))
    + [Wish.leaves_at_least(round_down(total))]
}

fn about_letter(census: Census, letter: Letter) -> List<Wish> {
  require census.all_leaves() > 0
  claim every wish in result { wish.is_met_by(census) }

  count = census.leaves(letter)
  if count == 0 { return [:none_of(letter)] }

  var wishes = List<Wish>()
  percent = count * 20 / census.all_leaves() * 5
  if percent >= 25 { wishes.push(:share_at_least(letter, percent)) }
  if 5 <= percent <= 45 { wishes.push(:share_between(letter, percent, percent + 5)) }
  if 2 <= count <= 40 { wishes.push(:exactly(letter, count)) }
  for other in Letter.all {
    if census.leaves(other) >= 2 and count >= 2 * census.leaves(other) {
      wishes.push(:twice_as_many(letter, other))
    }
  }

  wishes
}

// Keeps just the first digit, so that 368 becomes 300.
fn round_down(count: Int) -> Int {
  require count > 0
  claim 0 < result <= count

  if count < 10 { count } else { round_down(count / 10) * 10 }
}
