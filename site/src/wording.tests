import ./helpers { fern_of, joined }

expect share(0, 0) == "0%" and share(1, 4) == "25%" and share(7, 7) == "100%"
expect share(2, 3) == "66.6%" and share(37, 43) == "86.0%"
expect share(89_999, 100_000) == "89.9%"
expect share(30_001, 100_000) == "over 30%"
expect share(1, 5000) == "under 0.1%"

fn worded(asked: Wish) -> Text {
  "{joined(pieces(asked))}: {standing(asked, Census.of(fern_of("FERN EEL REED")))}"
}

expect worded(:share_between(:d, 5, 10)) == "From 5% to 10% D leaves: 9.3%"
expect worded(:exactly(:l, 12)) == "Exactly 12 L leaves: 37"
expect worded(:twice_as_many(:l, :d)) == "Some D leaves, and at least twice as many L: 4 D and 37 L"
expect worded(:leaves_at_least(2000)) == "At least 2,000 leaves in all: 43"

// What a player would take a shown share to be, in hundredths of a percent.
fn as_read(shown: Str) -> Int {
  figure = shown.replace("over ", "").replace("under ", "").replace("%", "")
  hundredths =
    ((figure.to_float() else panic("that isn't a share")) * 100.0).round().to_int_clamped()
  if shown.starts_with("over") {
    hundredths + 1
  } else if shown.starts_with("under") {
    hundredths - 1
  } else {
    hundredths
  }
}

test "a share is shown on the side of each limit that it's really on" {
  total = each(1, 3, 20, 43, 1999, 2001, 20_000, 20_001, 13_060_694_016, 96_889_010_407)
  for limit in 0..=100 by 5 {
    nearest = total * limit / 100
    for count in max(nearest - 1, 0)..=min(nearest + 1, total) {
      shown = as_read(share(count, total))
      expect (shown < limit * 100) == (count * 100 < limit * total)
      expect (shown > limit * 100) == (count * 100 > limit * total)
    }
  }
}
