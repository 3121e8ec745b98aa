// The numbered orders. Each is made by growing a fern in secret and describing its leaves, and the
// same number always gives the same order.
import random { Rng }

import ./census { Census }
import ./fern { Allowance, Fern, Unfurlings }
import ./order { Order }
import ./wild
import ./wish { Wish }
import ./words { Word }

pub const last_number = 100
pub type OrderNumber = Int where 1 <= it <= last_number

// With fewer leaves than this, a specimen looks bare.
const fewest_leaves = 60

// Saved work refers to orders by number, and one more word to draw from would change them all. So
// they're derived without the words that joined the list later, though any word can fill them.
const later_words = ["AZOLLA", "BRACKEN", "CROZIER", "PINNA", "RACHIS", "SORUS"]
const stock: List<Word> = words.all.filter(word => not later_words.has(word.spelling()))

data Difficulty { allowance: Allowance, unfurlings: Unfurlings }

table difficulty(number: OrderNumber) -> Difficulty {
  1..=3   => Difficulty { allowance: 2, unfurlings: 4 }
  4..=6   => Difficulty { allowance: 2, unfurlings: 5 }
  7..=15  => Difficulty { allowance: 3, unfurlings: 5 }
  16..=30 => Difficulty { allowance: 3, unfurlings: 6 }
  31..=60 => Difficulty { allowance: 4, unfurlings: 6 }
  else    => Difficulty { allowance: 4, unfurlings: 7 }
}

// The parts of an order. A constant can't hold an Order, whose claim couldn't be proved there.
data Paper { source: Fern, wishes: List<Wish> }

// The build works these out, since the page would take most of a second to derive them all, and it
// needs them all to check a full herbarium.
const papers: List<Paper> = List.filled_by(last_number, i => {
  derived = derive(i + 1)
  Paper { source: derived.source, wishes: derived.wishes }
})

pub fn order_numbered(number: OrderNumber) -> Order {
  claim never panics

  paper = papers[number - 1]
  census = Census.of(paper.source)

  // This drops nothing, but it shows the prover that the source still meets every wish.
  Order(paper.source, paper.wishes.filter(it => it.is_met_by(census)))
}

fn derive(number: OrderNumber) -> Order {
  if number == 1 { return first_order() }

  level = difficulty(number)
  var rng = random.new(number)
  loop {
    source = wild.fern(stock, level.allowance, level.unfurlings, edit rng)
    if Census.of(source).all_leaves() < fewest_leaves { continue }
    candidate = describe(source, edit rng)
    if is_worth_sending(candidate) { return candidate }
  }
}

// The words that are already growing when an order is opened. The first order starts one word away
// from being filled, so that there's a fern to look at and something to mend.
pub fn starting_words(number: OrderNumber) -> List<Word> {
  if number == 1 { [words.named("EEL"), words.named("REED")] } else { [] }
}

fn first_order() -> Order {
  source = Fern(words.named("FERN"), 4, 2).with_words([words.named("EEL"), words.named("REEL")])
  asked = [Wish.share_at_least(:l, 90), Wish.none_of(:d)]
  census = Census.of(source)
  Order(source, asked.filter(it => it.is_met_by(census)))
}

fn is_worth_sending(candidate: Order) -> Bool {
  source = candidate.source
  source.words.size == source.allowance
    and candidate.wishes.size >= 3
    and not shortcuts(source).any(it => candidate.is_filled_by(it))
}

// The ferns that would make an order too easy: those of one word or none, and the source without
// one of its words.
fn shortcuts(source: Fern) -> List<Fern> {
  usable = stock.filter(word => source.seed.letters.has(word.initial()))
  [source.with_words([])]
    + usable.map(word => source.with_words([word]))
    + source.words.map(left_out => source.with_words(source.words.filter(it => it != left_out)))
}

// The source with one of its words swapped for another.
fn near_misses(source: Fern) -> List<Fern> {
  swaps = stock.filter(word => source.has_word_for(word.initial()) and not source.words.has(word))
  swaps.map(word => (copy source).toggled(word))
}

type Topic = main_share | absence | second_share | exact_count | comparison | size

table topic_of(asked: Wish) -> Topic {
  :share_at_least(_, _)   => :main_share
  :none_of(_)             => :absence
  :share_between(_, _, _) => :second_share
  :exactly(_, _)          => :exact_count
  :twice_as_many(_, _)    => :comparison
  :leaves_at_least(_)     => :size
}

// Picks one wish on each of a few topics, each time the one that most rival ferns would miss.
fn describe(source: Fern, edit rng: Rng) -> Order {
  census = Census.of(source)
  granted = wish.read_from(census)
  rivals = (shortcuts(source) + near_misses(source)).map(it => Census.of(it))
  var chosen = List<Wish>()
  for topic in pick_topics(source.allowance, edit rng) {
    invariant order.are_all_met(chosen, census)

    options = granted.filter(it => topic_of(it) == topic and is_news(it, chosen))
    best = options.max_by(it => sharpness(it, chosen, rivals)) else continue
    if sharpness(best, chosen, rivals).1 > 0 { chosen.push(best) }
  }

  Order(source, chosen)
}

fn pick_topics(allowance: Allowance, edit rng: Rng) -> List<Topic> {
  var others = [Topic.second_share, :exact_count, :comparison, :size]
  rng.shuffle(edit others)
  [Topic.main_share, :absence] + others[..if allowance <= 2 { 1 } else { 2 }]
}

fn is_news(asked: Wish, chosen: [Wish]) -> Bool {
  mentioned = chosen.flat_map(it => it.wanted())
  not asked.wanted().any(letter => mentioned.has(letter))
}

// How many rivals a wish rules out that the chosen wishes let through, and how many in all.
fn sharpness(asked: Wish, chosen: [Wish], rivals: [Census]) -> (Int, Int) {
  missing = rivals.filter(it => not asked.is_met_by(it))
  (missing.count(it => order.are_all_met(chosen, it)), missing.size)
}
