// Why counting a letter at a time gives the same answer as spelling the whole fern out.
import ./fern { Fern, Unfurlings, are_for_different_letters }
import ./spelling { most_tips, spelled_out, sprout, unfurled }
import ./words { Letter, Word }

// Whether `counts` has the number of As in `tips`, then the number of Bs, and so on.
pub spec fn are_counts_of(counts: [Int], tips: [Letter]) -> Bool {
  counts.size == 26
    and every letter: Letter { counts[Int(letter)] == tips.count(it => it == letter) }
}

// How many of a letter a word has, not counting its initial.
spec fn in_rest(word: Word, letter: Letter) -> Int { word.letters[1..].count(it => it == letter) }

// How many more of a letter there are once these tips have unfurled.
spec fn gained(chosen: [Word], tips: [Letter], letter: Letter) -> Int {
  chosen.sum(word => tips.count(it => it == word.initial()) * in_rest(word, letter))
}

spec fn gained_from(chosen: [Word], tip: Letter, letter: Letter) -> Int {
  chosen.sum(word => if word.initial() == tip { in_rest(word, letter) } else { 0 })
}

pub spec fn gained_by_counts(chosen: [Word], counts: [Int], letter: Letter) -> Int {
  require counts.size == 26

  chosen.sum(word => counts[Int(word.initial())] * in_rest(word, letter))
}

pub proof fn counts_follow_unfurling(fern: Fern, tips: [Letter], counts: [Int]) {
  require are_counts_of(counts, tips)
  claim every letter: Letter {
    unfurled(fern, tips).count(it => it == letter)
      == counts[Int(letter)] + gained_by_counts(fern.words, counts, letter)
  } by {
    unfurling_adds_gains(fern, tips, letter)
    counts_give_gains(fern.words, tips, counts, letter)
  }
}

pub proof fn counts_are_small(fern: Fern, unfurlings: Unfurlings, counts: [Int]) {
  require are_counts_of(counts, spelled_out(fern, unfurlings))
  claim counts.all(count => 0 <= count <= most_tips)

  spelling.has_few_enough_tips(fern, unfurlings)
}

proof fn counts_give_gains(chosen: [Word], tips: [Letter], counts: [Int], letter: Letter) {
  require are_counts_of(counts, tips)
  claim gained_by_counts(chosen, counts, letter) == gained(chosen, tips, letter)

  if chosen.size > 0 {
    counts_give_gains(chosen[1..], tips, counts, letter)
    prove counts[Int(chosen[0].initial())] == tips.count(it => it == chosen[0].initial())
  }
}

proof fn unfurling_adds_gains(fern: Fern, tips: [Letter], letter: Letter) {
  claim unfurled(fern, tips).count(it => it == letter)
    == tips.count(it => it == letter) + gained(fern.words, tips, letter)

  if tips.size > 0 {
    unfurling_adds_gains(fern, tips[1..], letter)
    one_tip_sprouts(fern, tips[0], letter)
    gains_split(fern.words, tips, letter)
    prove unfurled(fern, tips) == sprout(fern, tips[0]) + unfurled(fern, tips[1..])
  }
}

proof fn gains_split(chosen: [Word], tips: [Letter], letter: Letter) {
  require tips.size > 0
  claim gained(chosen, tips, letter)
    == gained_from(chosen, tips[0], letter) + gained(chosen, tips[1..], letter)

  if chosen.size > 0 { gains_split(chosen[1..], tips, letter) }
}

// This is where it matters that a letter has at most one word.
proof fn one_tip_sprouts(fern: Fern, tip: Letter, letter: Letter) {
  claim sprout(fern, tip).count(it => it == letter)
    == (if tip == letter { 1 } else { 0 }) + gained_from(fern.words, tip, letter)
}

// Counting the buds, or the leaves, letter by letter gives the same total as counting them at once.
pub proof fn letters_add_up(fern: Fern, tips: [Letter], are_buds: Bool, subtotals: [Int]) {
  require subtotals.size == 26
  require every i, letter in Letter.all {
    subtotals[i]
      == if fern.has_word_for(letter) == are_buds { tips.count(it => it == letter) } else { 0 }
  }

  claim subtotals.sum() == tips.count(it => fern.has_word_for(it) == are_buds)

  if tips.size > 0 {
    at = Int(tips[0])
    step = if fern.has_word_for(tips[0]) == are_buds { 1 } else { 0 }
    letters_add_up(fern, tips[1..], are_buds, subtotals.with_item_at(at, subtotals[at] - step))
  }
}
