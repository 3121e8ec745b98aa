// Works out where every stem, leaf and bud of a fern goes.
//
// A word's first letter is the growing tip of its frond, and the other letters branch off below it.
// The tip sprouts the same word again at each unfurling, so a frond is one stem with a tier of
// branches for every unfurling, and each tier reads downward like an acrostic.
import ./census { Census }
import ./fern { Fern }
import ./geometry { Point, Pose, Rect }
import ./words { Letter, Word }

// How large each tier is, beside the one below it.
const taper = 0.8
const branch_angle = 1.15
const arch_per_tier = 0.13

// How much of a stem a leaf takes up, beside a frond.
const leaf_room = 0.6

// No part of a frond is further from its foot than this many times its size.
const reach = 2.0

// Branches smaller than this many pixels are left out of a still picture.
pub const fine_detail = 4.0

pub type Kind =
  | leaf
  | bud
  | tag   // The letter that a frond wears where it begins. Its length is the frond's.
  | tuft  // A frond that's too small to draw, in the color of its commonest leaf, or else its tip.

// `hand` is 1 for something that curls clockwise, and -1 for the other way.
pub data Mark { kind: Kind, letter: Letter, pose: Pose, length: F64, hand: F64 }
pub data Stem { from: Pose, to: Pose, width: F64 }
pub data Sketch { stems: List<Stem> = [], marks: List<Mark> = [] }

// Where a fern is rooted, and how many pixels long a full-grown frond is.
pub data Planting { root: Point, size: F64 }

// What's worth sketching: whatever is in the window, down to branches of `detail` pixels.
pub data Lens { window: Rect, detail: F64 }

// A letter that's about to be sketched. Its `age` is how many unfurlings it has had, which is a
// fraction while it's opening. `quirk` varies it a little, in the same way every time.
data Shoot { letter: Letter, pose: Pose, size: F64, age: F64, hand: F64, quirk: F64 }

// What all the fronds of one word have in common.
data Habit { branches: List<Letter>, rooms: List<F64>, spread: F64 }

// `tufts` has a list for each letter, as `tufts_of` gives it.
data Sketcher {
  habits: List<Habit?>,
  tufts: List<List<Letter>>,
  lens: Lens,
  sketch: Sketch = Sketch {},
}

pub fn of(fern: Fern, age: F64, planting: Planting, lens: Lens) -> Sketch {
  habits = Letter.all.map(letter => fern.word_for(letter).map(word => habit_of(fern, word)))
  tufts = Letter.all.map(letter => tufts_of(fern, letter, unfurlings_begun(age)))
  var sketcher = Sketcher { habits, tufts, lens }
  sketcher.crown(fern, age, planting)
  sketcher.sketch
}

fn habit_of(fern: Fern, word: Word) -> Habit {
  branches = word.letters[1..].reversed()
  rooms = branches.map(letter => if fern.has_word_for(letter) { 1.0 } else { leaf_room })
  Habit {
    branches,
    rooms: paired(rooms.map(room => room / rooms.sum())),
    // The more branches share a tier, the shorter each has to be to stay clear of the next.
    spread: 0.5 / max(rooms.sum(), 1.4).sqrt(),
  }
}

// Whose color a letter's frond takes if it's too small to draw, after one unfurling, two and so on.
// After one, the frond is just the letter's word.
fn tufts_of(fern: Fern, letter: Letter, unfurlings: Int) -> List<Letter> {
  frond = fern.sown_from(fern.word_for(letter) else return [])
  List.filled_by(unfurlings, more => {
    census = Census.of(frond.after(more))
    leaves = Letter.all.filter(it => census.leaves(it) > 0)

    // With no leaves, there's still the bud at its tip.
    leaves.max_by(it => census.leaves(it)) else letter
  })
}

fn unfurlings_begun(age: F64) -> Int { age.ceil().to_int() else panic("an age is always finite") }

// An odd number of branches alternate up the stem. An even number would crowd one side where two
// tiers meet, so they're drawn together into opposite pairs.
fn paired(rooms: List<F64>) -> List<F64> {
  if rooms.size % 2 == 1 { return rooms }
  pair_room = 2.0 / F64(rooms.size)
  List.filled_by(rooms.size, i => pair_room * if i % 2 == 0 { 0.82 } else { 0.18 })
}

// The seed's letters fan out from the root, and read from left to right.
fn Sketcher.crown(edit self, fern: Fern, age: F64, planting: Planting) {
  for i, lean in leans(fern) {
    letter = fern.seed.letters[i]
    (stalk, girth, size) = if fern.has_word_for(letter) {
      (0.2, 1.0, 1.0 - 0.22 * lean.abs())
    } else {
      // Leaves that stand side by side are set at different heights.
      is_raised = i % 2 == 1 and not fern.has_word_for(fern.seed.letters[i - 1])
      (if is_raised { 0.18 } else { 0.11 }, 0.5, 0.34)
    }

    root = Pose { at: planting.root, angle: lean * 0.8 }
    pose = root.curved(planting.size * stalk, lean * 0.05)
    @stem(root, pose, planting.size * girth)
    hand = if lean < 0.0 { -1.0 } else { 1.0 }
    @grow(Shoot {
      letter,
      pose,
      size: planting.size * size,
      age,
      hand,
      quirk: F64(i) + F64(Int(letter)),
    })
  }
}

// How far from upright each of the seed's letters stands. A frond gets a wider wedge than a leaf,
// and the whole fan tilts so that the fronds stand nearly upright.
fn leans(fern: Fern) -> List<F64> {
  wedges = fern.seed.letters.map(letter => if fern.has_word_for(letter) { 0.62 } else { 0.38 })
  squeeze = min(1.0, 2.3 / wedges.sum())
  even =
    List.filled_by(wedges.size, i => (wedges[..i].sum() - wedges[i + 1..].sum()) * squeeze / 2.0)
  var tilt = 0.0, fronds = 0.5
  for i, letter in fern.seed.letters {
    if not fern.has_word_for(letter) { continue }
    tilt += even[i]
    fronds += 1.0
  }

  even.map(lean => lean - 0.7 * tilt / fronds)
}

fn Sketcher.grow(edit self, shoot: Shoot) {
  if not @lens.window.is_within(shoot.size * reach, shoot.pose.at) { return }
  if @habits[Int(shoot.letter)] is some(habit) {
    @frond(shoot, copy habit)
  } else {
    @mark(:leaf, shoot, shoot.size * 0.52)
  }
}

fn Sketcher.frond(edit self, shoot: Shoot, habit: Habit) {
  // A young frond has few tiers, so they're drawn larger to keep it in proportion.
  var tip = Shoot { ..shoot, size: shoot.size / (1.0 - taper.pow(shoot.age + 2.5)) }
  if shoot.age > 0.0 { @mark(:tag, shoot, shoot.size) }

  var side = shoot.hand
  while tip.age > 0.0 {
    if tip.size * habit.spread < @lens.detail {
      length = tip.size * (1.0 - taper.pow(tip.age + 1.0))
      letter = @tufts[Int(tip.letter)][unfurlings_begun(tip.age) - 1]
      @mark(:tuft, Shoot { ..tip, letter }, length)
      return
    }

    @tier(edit tip, habit, side)
    side = -side
  }

  @mark(:bud, tip, tip.size * 0.12)
}

// Sketches one unfurling's branches, and moves the tip on past them.
fn Sketcher.tier(edit self, edit tip: Shoot, habit: Habit, first_side: F64) {
  var side = first_side
  for i, letter in habit.branches {
    room = habit.rooms[i]
    opened = openness(tip.age, F64(i) / F64(habit.branches.size))
    if opened == 0.0 { break }

    // A stem that's still opening is short and tightly curled.
    turn = tip.hand * room * (arch_per_tier + 9.0 * opened * (1.0 - opened).powi(2))
    from = tip.pose
    tip.pose = from.curved(tip.size * (1.0 - taper) * room * opened, turn)
    @stem(from, tip.pose, tip.size)
    tip.quirk = (tip.quirk * 7.31 + 1.7).floor_mod(97.0)
    wobble = tip.quirk.sin()
    @grow(Shoot {
      letter,
      pose: tip.pose.turned(side * (branch_angle + 0.07 * wobble) * opened),
      size: tip.size * habit.spread * (1.0 + 0.05 * wobble) * opened,
      age: max(tip.age - 1.0, 0.0),
      hand: -side,
      quirk: tip.quirk + 0.37,
    })

    tip.size *= taper.pow(room * opened)
    side = -side
  }

  tip.age = max(tip.age - 1.0, 0.0)
}

// How far a branch has opened, from 0 to 1. Those that are higher up a tier start later.
fn openness(age: F64, height: F64) -> F64 {
  progress = ((age - 0.4 * height) / 0.65).clamp(0.0, 1.0)
  progress * progress * (3.0 - 2.0 * progress)
}

fn Sketcher.stem(edit self, from: Pose, to: Pose, size: F64) {
  @sketch.stems.push(Stem { from, to, width: size * 0.007 })
}

fn Sketcher.mark(edit self, kind: Kind, shoot: Shoot, length: F64) {
  @sketch.marks.push(Mark {
    kind,
    letter: shoot.letter,
    pose: shoot.pose,
    length,
    hand: shoot.hand,
  })
}

// Plants a fern so that it just fills a frame when it's fully grown.
pub fn fit(fern: Fern, frame: Rect) -> Planting {
  trial = Planting { root: Point { x: 0.0, y: 0.0 }, size: 100.0 }
  lens = Lens { window: Rect { left: -1e3, top: -1e3, right: 1e3, bottom: 1e3 }, detail: 2.5 }

  // A fern of bare leaves is small, and would look absurd if it were enlarged to fill the frame.
  var bounds = Rect { left: -20.0, top: -55.0, right: 20.0, bottom: 7.0 }
  for mark in of(fern, F64(fern.unfurlings), trial, lens).marks {
    if mark.kind != :tag { bounds.include(mark.middle(), mark.length * 0.55) }
  }

  scale = min(frame.width() / bounds.width(), frame.height() / bounds.height())
  Planting {
    root: Point {
      x: frame.middle().x - bounds.middle().x * scale,
      y: frame.middle().y - bounds.middle().y * scale,
    },
    size: trial.size * scale,
  }
}

// The thick of a leaf, a bud or a tuft.
pub fn Mark.middle(self) -> Point { @pose.ahead(@length * 0.55) }

// A tag sits on its frond's stem, just above where that branches off.
pub fn Mark.tag_center(self) -> Point { @pose.ahead(@length * 0.07) }
