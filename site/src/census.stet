// Counts a fern's leaves without growing it, since it may have billions of them.
import ./census_lemmas { are_counts_of }
import ./fern { Fern, most_words }
import ./spelling { leaves_of, most_tips, spelled_out }
import ./words { Letter, Word, longest_word }

type Count = Int where 0 <= it <= most_tips

// A letter that has no word is a leaf. One that has a word is a bud, which would open at the next
// unfurling.
pub type Census { leaves_by_letter: List<Count>, total: Count, pub readonly buds: Count }
  claim @leaves_by_letter.size == 26

pub fn Census.leaves(self, letter: Letter) -> Count { @leaves_by_letter[Int(letter)] }

pub fn Census.all_leaves(self) -> Count { @total }

// Whether these are the very leaves that were counted.
pub spec fn Census.counts(self, leaves: [Letter]) -> Bool {
  @all_leaves() == leaves.size
    and every letter: Letter { @leaves(letter) == leaves.count(it => it == letter) }
}

pub fn Census.of(fern: Fern) -> Census {
  spec tips = spelled_out(fern, fern.unfurlings)
  claim every letter: Letter {
    result.leaves(letter)
      == if fern.has_word_for(letter) { 0 } else { tips.count(it => it == letter) }
  }

  claim result.all_leaves() == tips.count(it => not fern.has_word_for(it))
  claim result.buds == tips.count(it => fern.has_word_for(it))
  claim result.counts(leaves_of(fern))
  claim never panics
  claim terminates

  proof spelling.has_few_enough_tips(fern, fern.unfurlings)
  counts = count_tips(fern)
  leaves_by_letter = keep_kind(fern, counts, are_buds: false)
  buds_by_letter = keep_kind(fern, counts, are_buds: true)
  proof census_lemmas.letters_add_up(fern, tips, false, leaves_by_letter)
  proof census_lemmas.letters_add_up(fern, tips, true, buds_by_letter)
  Census { leaves_by_letter, total: add_up(leaves_by_letter), buds: add_up(buds_by_letter) }
}

// This is `sum`, written out so that the prover can see that no running total overflows.
fn add_up(counts: [Count]) -> Int {
  proved require counts.size == 26
  claim result == counts.sum() and result >= 0
  claim never panics

  var total = 0
  for count in counts { total += count }

  total
}

// The counts of just the buds or just the leaves, with 0 for every other letter.
fn keep_kind(fern: Fern, counts: [Int], are_buds: Bool) -> List<Count> {
  proved require counts.size == 26 and counts.all(count => 0 <= count <= most_tips)
  claim result.size == 26 and every i, letter in Letter.all {
    result[i] == if fern.has_word_for(letter) == are_buds { counts[i] } else { 0 }
  }

  claim never panics

  var kept: List<Count> = counts.map(count => if are_buds { 0 } else { count })
  for done, word in fern.words {
    invariant kept.size == 26 and every i, letter in Letter.all {
      kept[i]
        == if fern.words[..done].any(it => it.initial() == letter) == are_buds {
          counts[i]
        } else {
          0
        }
    }

    at = Int(word.initial())
    kept[at] = if are_buds { counts[at] } else { 0 }
  }

  kept
}

fn count_tips(fern: Fern) -> List<Int> {
  claim are_counts_of(result, spelled_out(fern, fern.unfurlings))
  claim result.all(count => 0 <= count <= most_tips)
  claim never panics

  var counts = Letter.all.map(letter => fern.seed.letters.count(it => it == letter))
  for done in 0..fern.unfurlings {
    invariant are_counts_of(counts, spelled_out(fern, done))

    proof census_lemmas.counts_are_small(fern, done, counts)
    proof census_lemmas.counts_follow_unfurling(fern, spelled_out(fern, done), counts)
    counts = unfurl(fern.words, counts)
  }

  proof census_lemmas.counts_are_small(fern, fern.unfurlings, counts)
  counts
}

// A word begins with its own letter, so an unfurling keeps every tip and adds the rest of its word.
fn unfurl(chosen: [Word], counts: List<Int>) -> List<Int> {
  require counts.size == 26
  proved require chosen.size <= most_words and counts.all(count => 0 <= count <= most_tips)
  claim result.size == 26 and every letter: Letter {
    result[Int(letter)]
      == counts[Int(letter)] + census_lemmas.gained_by_counts(chosen, counts, letter)
  }

  claim never panics

  var grown = copy counts
  for done, word in chosen {
    invariant grown.size == 26 and every letter: Letter {
      grown[Int(letter)]
        == counts[Int(letter)] + census_lemmas.gained_by_counts(chosen[..done], counts, letter)
    }

    sprouting = counts[Int(word.initial())]
    spec before = grown
    for at in 1..word.letters.size {
      invariant grown.size == 26 and every letter: Letter {
        grown[Int(letter)]
          == before[Int(letter)] + sprouting * word.letters[1..at].count(it => it == letter)
      }

      invariant grown.all(count => 0 <= count <= (at + done * longest_word) * most_tips)

      grown[Int(word.letters[at])] += sprouting
    }
  }

  grown
}
