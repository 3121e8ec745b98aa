import random

import ./helpers { joined, sorted_words }
import ./postbag { OrderNumber, order_numbered }
import ./wording

fn draft_of(number: OrderNumber, spellings: Str) -> Fern {
  order_numbered(number).source.with_words(spellings.words().list().map(it => words.named(it)))
}

fn told(number: OrderNumber, spellings: Str) -> Text? {
  lines = wording.telling(try find(order_numbered(number), draft_of(number, spellings)))
  lines.map(line => joined(line)).join(" ")
}

// Each hint that's given on the way, such as "2 +EARTH", and then the words that are left.
fn followed(number: OrderNumber, spellings: Str) -> Text {
  var draft = draft_of(number, spellings), trail = ""
  while find(order_numbered(number), draft) is some(hint) {
    trail.add("{hint.changes_left} {if hint.is_taking_back { "-" } else { "+" }}")
    trail.add("{hint.word.spelling()}, ")
    draft = draft.toggled(hint.word)
  }

  trail + sorted_words(draft)
}

expect told(3, "NOON")
  == "1 change from filling this order. Look at the letter O. Give O the word ONION."

expect told(3, "")
  == "2 changes from filling this order. Look at the letter E. Give E the word EIDER."

expect told(2, "COCOA RAIN")
  == "2 changes from filling this order. Look at the letter R. Take back RAIN."

expect told(3, "NOON ONION") is none

// ACACIA is first in the alphabet, but there's no A in the fern until NECTAR has been chosen.
expect followed(3, "") == "2 +EIDER, 1 +NECTAR, EIDER NECTAR"
expect followed(1, "EEL REED") == "1 +REEL, EEL REEL"
expect followed(29, "ZINC") == "2 +EARTH, 1 +PEPPER, EARTH PEPPER ZINC"

expect followed(40, "ZINC QUAIL JAY KELP")
  == "8 -JAY, 7 -KELP, 6 -QUAIL, 5 -ZINC, 4 +ARUM, 3 +BEE, 2 +IVY, 1 +ROOT, ARUM BEE IVY ROOT"

// Without SORUS, this order would take four words.
expect followed(45, "LOTUS OWL") == "1 +SORUS, LOTUS OWL SORUS"

// The slow model: how many changes each possible draft is from filling an order, found by making
// changes one at a time. Any change can be undone by another, so it can start from the full ones.
fn walk_back(sent: Order, drafts: [Fern]) -> Map<Text, Int> {
  var reached = drafts.filter(it => sent.is_filled_by(it))
  var distances = Map.of(reached, it => (sorted_words(it), 0))
  var next = 0
  while reached.get(next) is not none {
    from = copy reached[next]
    further = distances[sorted_words(from)] + 1
    for word in words.all.filter(it => from.has_room_for(it.initial())) {
      changed = (copy from).toggled(word)
      if distances.has(sorted_words(changed)) { continue }
      distances[sorted_words(changed)] = further
      reached.push(changed)
    }

    next += 1
  }

  distances
}

test "from any draft of a two-word order, the hint is the one that trying every change gives" {
  set_time_limit(120s)
  sent = order_numbered(each(1..=6))
  var drafts = [sent.source.with_words([])] + words.all.map(it => sent.source.with_words([it]))
  for i, first in words.all {
    for second in words.all[..i].filter(it => it.initial() != first.initial()) {
      drafts.push(sent.source.with_words([first, second]))
    }
  }

  distances = walk_back(sent, drafts)
  alphabetical = words.all.sorted_by(word => word.spelling())
  for draft in drafts {
    changes_left = distances[sorted_words(draft)]
    if changes_left == 0 {
      expect find(sent, draft) is none
      continue
    }

    helpful = alphabetical
      .filter(it => draft.has_room_for(it.initial()))
      .filter(it => distances[sorted_words((copy draft).toggled(it))] == changes_left - 1)
    taken_back = helpful.filter(it => draft.words.has(it))
    in_fern = helpful.filter(it => draft.letters().has(it.initial()))
    word = (taken_back + in_fern + helpful)[0]
    expect find(sent, draft) == Hint { changes_left, word, is_taking_back: taken_back.size > 0 }
  }
}

test "following the hints fills any order, and the number falls by one each time" {
  set_time_limit(120s)
  number = each(1..=100)
  sent = order_numbered(number)
  var rng = random.new(number)
  scattered = List.filled_by(number % 5, _ => words.all[rng.below(words.all.size)])
  var draft = sent.source.with_words(scattered)
  for changes_left in reverse 1..=(try find(sent, draft)).changes_left {
    hint = try find(sent, draft)
    expect hint.changes_left == changes_left and draft.has_room_for(hint.word.initial())
    draft = draft.toggled(hint.word)
  }

  expect sent.is_filled_by(draft)
}
