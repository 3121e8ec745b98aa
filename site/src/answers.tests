import ./postbag { order_numbered }

fn spellings(fern: Fern) -> Text { fern.words.map(word => word.spelling()).sorted().join(" ") }

test "an order of two words has just the answers that trying every pair finds" {
  sent = order_numbered(each(1..=6))
  var expected = List<Text>()
  for i, first in words.all {
    for second in words.all[i..] {
      tried = sent.source.with_words([first, second])
      if sent.is_filled_by(tried) { expected.push(spellings(tried)) }
    }
  }

  expect all_for(sent).map(it => spellings(it)).sorted() == expected.sorted()
}

test "an answer may have a word to spare, or one whose letter never sprouts" {
  found = all_for(order_numbered(29)).map(it => spellings(it))
  expect found.has("EARTH PEPPER") and found.has("EARTH PEPPER ZINC")
}

// These were counted by a separate program, which ruled no fern out by the letters that it spells.
const answer_counts = [
  1, 1, 6, 1, 1, 1, 1, 15, 2, 1, 1, 23, 13, 11, 2, 1, 1, 1, 2, 14, 18, 1, 11, 2, 48, 5, 1, 1,
  363, 113, 65111, 159, 128, 286, 169, 17, 338, 1205, 150, 1, 58, 618, 1578, 4, 11, 6, 1, 4, 2,
  7, 440, 92, 1, 20, 10, 6, 6, 120, 136, 1, 8158, 359, 2, 2, 249, 8832, 135, 1, 3, 1, 15003, 894,
  778, 5, 3, 686, 1, 2, 136, 1, 1539, 7, 11102, 7511, 8, 4, 99, 1131, 5321, 29, 5, 2, 10, 1,
  8761, 25, 632, 4, 178, 132,
]

test "each order has as many answers as were counted another way" {
  set_time_limit(120s)
  number = each(1..=100)
  expect all_for(order_numbered(number)).size == answer_counts[number - 1]
}
