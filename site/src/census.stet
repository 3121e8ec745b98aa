// Counts a fern's leaves without growing it, since it may have billions of them.
import ./census_lemmas { are_counts_of }
import ./fern { Fern }
import ./spelling { spelled_out }
import ./words { Letter, Word }

// A letter that has no word is a leaf. One that has a word is a bud, which would open at the next
// unfurling.
pub type Census { leaves_by_letter: List<Int>, pub readonly buds: Int }
  claim @leaves_by_letter.size == 26

pub fn Census.leaves(self, letter: Letter) -> Int { @leaves_by_letter[Int(letter)] }

pub fn Census.all_leaves(self) -> Int { @leaves_by_letter.sum() }

pub fn Census.of(fern: Fern) -> Census {
  spec tips = spelled_out(fern, fern.unfurlings)
  claim every letter: Letter {
    result.leaves(letter)
      == if fern.has_word_for(letter) { 0 } else { tips.count(it => it == letter) }
  }

  claim result.all_leaves() == tips.count(it => not fern.has_word_for(it))
  claim result.buds == tips.count(it => fern.has_word_for(it))

  counts = count_tips(fern)
  leaves_by_letter = keep_kind(fern, counts, are_buds: false)
  buds_by_letter = keep_kind(fern, counts, are_buds: true)
  proof census_lemmas.letters_add_up(fern, tips, false, leaves_by_letter)
  proof census_lemmas.letters_add_up(fern, tips, true, buds_by_letter)
  Census { leaves_by_letter, buds: buds_by_letter.sum() }
}

// The counts of just the buds or just the leaves, with 0 for every other letter.
fn keep_kind(fern: Fern, counts: [Int], are_buds: Bool) -> List<Int> {
  Letter.all.map(letter => if fern.has_word_for(letter) == are_buds {
    counts[Int(letter)]
  } else {
    0
  })
}

fn count_tips(fern: Fern) -> List<Int> {
  claim are_counts_of(result, spelled_out(fern, fern.unfurlings))

  var counts = Letter.all.map(letter => fern.seed.letters.count(it => it == letter))
  for done in 0..fern.unfurlings {
    invariant are_counts_of(counts, spelled_out(fern, done))

    proof census_lemmas.counts_follow_unfurling(fern, spelled_out(fern, done), counts)
    counts = Letter.all.map(letter => counts[Int(letter)] + gain(fern.words, counts, letter))
  }

  counts
}

// A word begins with its own letter, so an unfurling keeps every tip and adds the rest of its word.
fn gain(chosen: [Word], counts: [Int], letter: Letter) -> Int {
  require counts.size == 26
  claim result == census_lemmas.gained_by_counts(chosen, counts, letter)

  chosen.sum(word => counts[Int(word.initial())] * word.letters[1..].count(it => it == letter))
}
