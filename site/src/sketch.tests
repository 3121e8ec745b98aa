import ./helpers { fern_from, fern_of, largest, largest_with_crozier }

type Shallow = Int where 0 <= it <= 4

const frame = Rect.sized(600.0, 500.0)

const everything = Lens {
  window: Rect { left: -1e6, top: -1e6, right: 1e6, bottom: 1e6 },
  detail: 0.0,
}

fn in_full(fern: Fern) -> Sketch { of(fern, F64(fern.unfurlings), fit(fern, frame), everything) }

test "the sketch has just the leaves and buds that are counted" (
  seed: u8,
  picks: List<u8>,
  unfurlings: Shallow,
) {
  fern = fern_from(seed, picks, unfurlings)
  (marks, census) = (in_full(fern).marks, Census.of(fern))
  for letter in Letter.all {
    expect marks.count(mark => mark.kind == :leaf and mark.letter == letter)
      == census.leaves(letter)
  }

  expect marks.count(mark => mark.kind == :bud) == census.buds
}

test "a fitted fern is inside its frame" (seed: u8, picks: List<u8>, unfurlings: Shallow) {
  for mark in in_full(fern_from(seed, picks, unfurlings)).marks {
    expect frame.is_within(3.0, mark.middle())
  }
}

test "looking through a small window loses nothing that's in it" (
  seed: u8,
  picks: List<u8>,
  x: u8,
  y: u8,
) {
  fern = fern_from(seed, picks, 3)
  (left, top) = (F64(x) * 2.0, F64(y) * 2.0)
  window = Rect { left, top, right: left + 40.0, bottom: top + 40.0 }
  seen = of(fern, 3.0, fit(fern, frame), Lens { window, detail: 0.0 }).marks
  expect seen.count(mark => window.is_within(0.0, mark.middle()))
    == in_full(fern).marks.count(mark => window.is_within(0.0, mark.middle()))
}

test "the seed reads from left to right" {
  marks = in_full(fern_of("FERN EEL REED", unfurlings: 0)).marks
  expect words.spell(marks.sorted_by(mark => mark.pose.at.x).map(mark => mark.letter)) == "FERN"
}

test "a frond's word reads downward from its tip" {
  marks = in_full(fern_of("OAK ACORN", unfurlings: 1)).marks
  tips = marks.filter(mark => mark.kind != :foot).sorted_by(mark => mark.pose.ahead(0.1).y)
  expect words.spell(tips.map(mark => mark.letter)).starts_with("ACORN")
}

test "a fern with billions of tips is sketched with a few thousand marks" {
  fern = fern_of(each(largest, largest_with_crozier), unfurlings: 12)
  marks = of(fern, 12.0, fit(fern, frame), Lens { window: frame, detail: fine_detail }).marks
  expect 1000 < marks.size < 30_000 and marks.any(mark => mark.kind == :tuft)
}

// The letters in whose colors a fern is drawn, in alphabetical order.
fn colors_of(fern: Fern, age: F64) -> Text {
  marks = of(fern, age, fit(fern, frame), Lens { window: frame, detail: fine_detail }).marks
  words.spell(Letter.all.filter(letter => marks.any(mark => mark.letter == letter)))
}

test "a fern with few leaves or none is drawn in the colors of its own letters" {
  age = each(6.0, 9.0)
  expect colors_of(fern_of("DEER DEER EIDER REED IRIS SEED", unfurlings: 9), age) == "DEIRS"
  expect colors_of(fern_of("FERN DEER EIDER REED IRIS SEED", unfurlings: 9), age) == "DEFINRS"
}
