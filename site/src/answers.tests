import ./helpers { sorted_words }
import ./postbag { order_numbered }

test "an order of two words has just the answers that trying every pair finds" {
  sent = order_numbered(each(1..=6))
  var expected = List<Text>()
  for i, first in words.all {
    for second in words.all[i..] {
      tried = sent.source.with_words([first, second])
      if sent.is_filled_by(tried) { expected.push(sorted_words(tried)) }
    }
  }

  expect all_for(sent).map(it => sorted_words(it)).sorted() == expected.sorted()
}

test "an answer may have a word to spare, or one whose letter never sprouts" {
  found = all_for(order_numbered(29)).map(it => sorted_words(it))
  expect found.has("EARTH PEPPER") and found.has("EARTH PEPPER ZINC")
}

// These were counted by a separate program, which ruled no fern out by the letters that it spells.
const answer_counts = [
  1, 1, 6, 1, 1, 1, 1, 16, 3, 1, 1, 25, 19, 11, 3, 1, 1, 1, 2, 14, 20, 1, 11, 2, 76, 7, 1, 1, 390,
  117, 72077, 164, 236, 306, 279, 19, 368, 2168, 202, 1, 74, 746, 2029, 16, 120, 6, 1, 4, 3, 10,
  460, 96, 1, 24, 10, 6, 6, 123, 140, 1, 8563, 381, 2, 2, 260, 9363, 139, 1, 3, 1, 16888, 922,
  934, 6, 3, 717, 1, 3, 143, 1, 1769, 14, 12051, 7862, 8, 4, 107, 1314, 5914, 30, 5, 2, 12, 1,
  10327, 36, 651, 4, 188, 139,
]

test "each order has as many answers as were counted another way" {
  set_time_limit(120s)
  number = each(1..=100)
  expect all_for(order_numbered(number)).size == answer_counts[number - 1]
}
