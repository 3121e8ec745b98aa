// A pressed fern, and what's written on its label.
import locale
import time { Date }

import ./census { Census }
import ./collectors
import ./fern { Fern }
import ./postbag { OrderNumber }
import ./words { Word }

// One that wasn't grown to order has no `order_number`, and one that came in a link has no `day`.
// `hints` is how many had been asked for its order when it was pressed, if that's known.
pub data Specimen {
  fern: Fern,
  order_number: OrderNumber? = none,
  day: Date? = none,
  hints: Int? = none,
}

// Whether two specimens are the same plant, with the same label.
pub spec fn Specimen.is_like(self, other: Specimen) -> Bool {
  @fern.is_like(other.fern)
    and @order_number == other.order_number
    and @day == other.day
    and @hints == other.hints
}

// The herbarium has one place for each order, and one for each fern that was grown for pleasure.
pub fn Specimen.shares_place_with(self, other: Specimen) -> Bool {
  claim if @order_number is some(number) {
    result == (other.order_number == number)
  } else {
    result == (other.order_number is none and @fern == other.fern)
  }

  @order_number == other.order_number and (@order_number is not none or @fern == other.fern)
}

// A botanical name, made from the seed and the first two words.
pub fn Specimen.name(self) -> Text {
  seed = root_of(@fern.seed)
  genus = "{seed.first_bytes(1).upper_ascii()}{seed[1..]}opteris"
  match @fern.words {
    [] => "{genus} simplex"
    [only] => "{genus} {root_of(only)}ifolia"
    [first, second, ..] => "{genus} {root_of(first)}ifolia var. {root_of(second)}ata"
  }
}

// A word without its last vowel, so that it can take a Latin ending.
fn root_of(word: Word) -> Text {
  spelling = word.spelling().lower_ascii()
  ends_in_vowel = "aeiouy".has(spelling[spelling.size - 1])
  spelling.first_bytes(if ends_in_vowel { spelling.size - 1 } else { spelling.size })
}

// The lines of the label that go under the name.
pub fn Specimen.particulars(self) -> List<Text> { [@parentage()] + @history() }

// Such as "FERN, with EEL and REED".
pub fn Specimen.parentage(self) -> Text {
  spellings = @fern.words.map(word => word.spelling())
  match spellings {
    [] => "{@fern.seed.spelling()}, with no words"
    [only] => "{@fern.seed.spelling()}, with {only}"
    else => {
      last = spellings.size - 1
      "{@fern.seed.spelling()}, with {spellings[..last].join(", ")} and {spellings[last]}"
    }
  }
}

// How it grew, for whom, and with how many hints if that's known.
pub fn Specimen.history(self) -> List<Text> {
  leaves = Census.of(@fern).all_leaves().with_noun("leaf", "leaves")
  occasion = match @order_number {
    some(number) => "Grown for {collectors.behind(number).name}"
    none => "Grown for pleasure"
  }

  var lines: List<Text> = [
    "{leaves} after {@fern.unfurlings.with_noun("unfurling")}",
    if @day is some(day) { "{occasion}, {locale.date(day)}" } else { occasion },
  ]
  match @hints {
    some(0) => lines.push("Grown unaided")
    some(hints) => lines.push("Grown with {hints.with_noun("hint")}")
    none => {}
  }

  lines
}
