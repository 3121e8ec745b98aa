import ./helpers { fern_of }

expect share(0, 0) == "0%" and share(1, 4) == "25%" and share(7, 7) == "100%"
expect share(2, 3) == "66.6%" and share(37, 43) == "86.0%"
expect share(89_999, 100_000) == "89.9%"
expect share(30_001, 100_000) == "over 30%"
expect share(1, 5000) == "under 0.1%"

fn told(asked: Wish) -> Text {
  "{request(asked)}: {standing(asked, Census.of(fern_of("FERN EEL REED")))}"
}

expect told(:share_between(:d, 5, 10)) == "From 5% to 10% D leaves: 9.3%"
expect told(:exactly(:l, 12)) == "Exactly 12 L leaves: 37"
expect told(:twice_as_many(:l, :d)) == "Some D leaves, and at least twice as many L: 4 D and 37 L"
expect told(:leaves_at_least(2000)) == "At least 2,000 leaves in all: 43"
