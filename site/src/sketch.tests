import ./fern { Unfurlings }
import ./helpers { Shallow, fern_from, fern_of, largest, largest_with_crozier }

const frame = Rect.sized(600.0, 500.0)

const everything = Lens {
  window: Rect { left: -1e6, top: -1e6, right: 1e6, bottom: 1e6 },
  detail: 0.0,
}

fn in_full(fern: Fern) -> Sketch { of(fern, F64(fern.unfurlings), fit(fern, frame), everything) }

fn place_of(mark: Mark) -> Point {
  if mark.kind == :tag { mark.tag_center() } else { mark.middle() }
}

test "the sketch has just the leaves and buds that are counted" (
  seed: u8,
  picks: List<u8>,
  unfurlings: Shallow,
) {
  fern = fern_from(seed, picks, unfurlings)
  (marks, census) = (in_full(fern).marks, Census.of(fern))
  for letter in Letter.all {
    expect marks.count(mark => mark.kind == :leaf and mark.letter == letter)
      == census.leaves(letter)
  }

  expect marks.count(mark => mark.kind == :bud) == census.buds
}

test "a fitted fern is inside its frame" (seed: u8, picks: List<u8>, unfurlings: Shallow) {
  for mark in in_full(fern_from(seed, picks, unfurlings)).marks {
    expect frame.is_within(3.0, place_of(mark))
  }
}

test "looking through a small window loses nothing that's in it" (
  seed: u8,
  picks: List<u8>,
  x: u8,
  y: u8,
) {
  fern = fern_from(seed, picks, 3)
  (left, top) = (F64(x) * 2.0, F64(y) * 2.0)
  window = Rect { left, top, right: left + 40.0, bottom: top + 40.0 }
  seen = of(fern, 3.0, fit(fern, frame), Lens { window, detail: 0.0 }).marks
  expect seen.count(mark => window.is_within(0.0, place_of(mark)))
    == in_full(fern).marks.count(mark => window.is_within(0.0, place_of(mark)))
}

test "the seed reads from left to right" {
  marks = in_full(fern_of("FERN EEL REED", unfurlings: 0)).marks
  expect words.spell(marks.sorted_by(mark => mark.pose.at.x).map(mark => mark.letter)) == "FERN"
}

test "a frond's word reads downward from its tip" {
  marks = in_full(fern_of("OAK ACORN", unfurlings: 1)).marks
  tips = marks.filter(mark => mark.kind != :tag).sorted_by(mark => mark.pose.ahead(0.1).y)
  expect words.spell(tips.map(mark => mark.letter)).starts_with("ACORN")
}

test "a fern with billions of tips is sketched with a few thousand marks" {
  fern = fern_of(each(largest, largest_with_crozier), unfurlings: 12)
  marks = of(fern, 12.0, fit(fern, frame), Lens { window: frame, detail: fine_detail }).marks
  expect 1000 < marks.size < 30_000 and marks.any(mark => mark.kind == :tuft)
}

// The letters in whose colors a fern is drawn, in alphabetical order.
fn colors_of(fern: Fern, age: F64) -> Text {
  marks = of(fern, age, fit(fern, frame), Lens { window: frame, detail: fine_detail }).marks
  words.spell(Letter.all.filter(letter => marks.any(mark => mark.letter == letter)))
}

test "a fern with few leaves or none is drawn in the colors of its own letters" {
  age = each(6.0, 9.0)
  expect colors_of(fern_of("DEER DEER EIDER REED IRIS SEED", unfurlings: 9), age) == "DEIRS"
  expect colors_of(fern_of("FERN DEER EIDER REED IRIS SEED", unfurlings: 9), age) == "DEFINRS"
}

// The letters at the tips of the frond that a letter grows into, found without any counting.
fn tips_of(fern: Fern, letter: Letter, unfurlings: Int) -> List<Letter> {
  var tips: List<Letter> = [letter]
  for _ in 0..unfurlings {
    sprouted = tips.flat_map(tip => fern.word_for(tip)?.letters else [tip])
    tips = Letter.all.filter(it => sprouted.has(it))
  }

  tips
}

// Follows one letter's growth through the marks, which begin at `next`, and moves that past them.
fn expect_own_colors(fern: Fern, letter: Letter, unfurlings: Int, marks: [Mark], edit next: Int) {
  if fern.word_for(letter) is some(word) and unfurlings > 0 {
    expect marks[next].kind == :tag and marks[next].letter == letter
    next += 1
    for left in reverse 1..=unfurlings {
      if marks[next].kind == :tuft {
        tips = tips_of(fern, letter, left)
        leaves = tips.filter(tip => not fern.has_word_for(tip))
        expect (if leaves.is_empty() { tips } else { leaves }).has(marks[next].letter)
        next += 1
        return
      }

      for branch in reverse word.letters[1..] {
        expect_own_colors(fern, branch, left - 1, marks, edit next)
      }
    }
  }

  expect marks[next].letter == letter
  next += 1
}

type Coarse = Int where 15 <= it <= 120

test "a frond that's too small to draw has the color of one of its leaves, or else of its buds" (
  seed: u8,
  picks: List<u8>,
  unfurlings: Unfurlings,
  shown: Unfurlings,
  detail: Coarse,
) {
  fern = fern_from(seed, picks, unfurlings)
  marks = of(fern, F64(shown), fit(fern, frame), Lens { ..everything, detail: F64(detail) }).marks
  var next = 0
  for letter in fern.seed.letters { expect_own_colors(fern, letter, shown, marks, edit next) }
  expect next == marks.size
}

test "while a fern unfurls, nothing has the color of a letter that's still to come" (
  seed: u8,
  picks: List<u8>,
  progress: u8,
  detail: Coarse,
) {
  (fern, age) = (fern_from(seed, picks, 4), F64(progress) / 64.0)
  sprouted = fern.after(age.ceil().to_int_clamped(0, 4)).letters()
  for mark in of(fern, age, fit(fern, frame), Lens { window: frame, detail: F64(detail) }).marks {
    expect sprouted.has(mark.letter)
  }
}
