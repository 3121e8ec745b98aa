import ./helpers { fern_of }

// This has 37 L, 4 D, 1 F and 1 N leaves, so L's share is 86.05%.
const reedy = Census.of(fern_of("FERN EEL REED"))

// This has one leaf each of F, E, R and N.
const bare = Census.of(fern_of("FERN"))

expect Wish.share_at_least(:l, 86).is_met_by(reedy)
  and not Wish.share_at_least(:l, 87).is_met_by(reedy)

expect Wish.share_between(:l, 86, 87).is_met_by(reedy)
expect not Wish.share_between(:l, 80, 86).is_met_by(reedy)
expect not Wish.share_between(:l, 87, 90).is_met_by(reedy)
expect Wish.exactly(:d, 4).is_met_by(reedy)
expect not Wish.exactly(:d, 3).is_met_by(reedy) and not Wish.exactly(:d, 5).is_met_by(reedy)
expect Wish.leaves_at_least(43).is_met_by(reedy) and not Wish.leaves_at_least(44).is_met_by(reedy)

test "a share that's exactly on a limit meets it" {
  expect Wish.share_at_least(:f, 25).is_met_by(bare)
  expect Wish.share_between(:f, 20, 25).is_met_by(bare)
  expect Wish.share_between(:f, 25, 30).is_met_by(bare)
}

test "a letter that has a word has no leaves" {
  expect Wish.none_of(:e).is_met_by(reedy) and not Wish.none_of(:f).is_met_by(reedy)
}

test "twice as many needs some of each" {
  // After one unfurling, this has 2 O leaves, and one each of F, E, T and N.
  census = Census.of(fern_of("FERN ROOT", unfurlings: 1))
  expect Wish.twice_as_many(:o, :t).is_met_by(census)
  expect not Wish.twice_as_many(:t, :n).is_met_by(census)
  expect not Wish.twice_as_many(:o, :z).is_met_by(census)
}

test "a fern that's all buds has no share of anything" {
  census = Census.of(fern_of("DODO DODO ONION NOON INDIGO GINKGO KIWI", unfurlings: 1))
  expect census.all_leaves() == 0
  expect not Wish.share_at_least(:l, 50).is_met_by(census)
  expect not Wish.share_between(:l, 10, 20).is_met_by(census)
  expect read_from(census).is_empty()
}

expect [7, 10, 368, 1999].map(count => round_down(count)) == [7, 10, 300, 1000]
