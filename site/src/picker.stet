// The controls for choosing a fern's words.
import icons { Icon }
import widgets/tabs

import ./fern { Fern }
import ./finder
import ./lettering { Letters }
import ./postbag { OrderNumber }
import ./words { Letter, Word }

table Way    | title: Str {
  by_initial | "Pick a letter"
  by_finder  | "Word finder"
}

// The words on offer begin with `initial`, or in the finder they hold `sought`. The initial stays
// picked while the finder is open, to come back to.
data Offer { way: Way, initial: Letter, sought: Letter }

// The page has one picker at a time. Its tasks set this afresh before it's first drawn.
var offer = Offer { way: :by_initial, initial: :a, sought: :a }

pub fn show_words_for(letter: Letter) {
  @offer = Offer { ..@offer, way: :by_initial, initial: letter }
}

fn find_words_holding(letter: Letter) {
  @offer = Offer { ..@offer, way: :by_finder, sought: letter }
}

// The finder opens at the initial, wherever it was when it last closed.
fn turn_to(way: Way) {
  if way != @offer.way { @offer = Offer { ..@offer, way, sought: @offer.initial } }
}

// A letter's own words may be far down a small screen, or scrolled out of their panel. They're few
// enough to be brought into view together.
pub fn go_to_words_for(letter: Letter) {
  show_words_for(letter)
  Window.focus("sprouts-title")
  Window.scroll_to("your-words")
  Window.scroll_into_view("sprouts")
}

// The finder may be out of sight too.
pub fn go_to_words_holding(letter: Letter) {
  find_words_holding(letter)
  Window.focus("finds")
  Window.scroll_to("your-words")
  Window.scroll_into_view("finds")
}

// The greenhouse's fern has no `order_number`.
pub view Picker(fern: Fern, order_number: OrderNumber?, on.toggle: Word) {
  task pick_latest_letter {
    restart on fern.seed

    @offer.initial = (fern.words.last() else fern.seed).initial()
  }

  task close_finder {
    restart on order_number

    turn_to(:by_initial)
  }

  <section id="your-words">
    <h2>"Your words " <small>"{fern.words.size} of {fern.allowance}"</small></h2>
    <Chosen fern={fern} on.remove={on.toggle(value)}/>
  </section>
  <section class="ways">
    <tabs.Tabs
      id="ways"
      aria-label="Ways to choose a word"
      items={Way.all}
      selected={@offer.way}
      on.select={turn_to(value)}
    >
      view label(it) { {it.title} }
    </tabs.Tabs>
    <tabs.Panel id="ways" class="way">
      match @offer.way {
        :by_initial => {
          <Tiles
            fern={fern}
            picked={@offer.initial}
            label="Letter"
            on.select={show_words_for(value)}
          />
          <Sprouts fern={fern} letter={@offer.initial} on.toggle={on.toggle(value)}/>
        }
        :by_finder => {
          <Tiles
            fern={fern}
            picked={@offer.sought}
            label="Words that hold"
            on.select={find_words_holding(value)}
          />
          <Finds fern={fern} letter={@offer.sought} on.toggle={on.toggle(value)}/>
        }
      }
    </tabs.Panel>
  </section>
}

view Tiles(fern: Fern, picked: Letter, label: Str, on.select: Letter) {
  live sprouted = fern.letters()

  <div class="tiles" role="group" aria-label="Letters">
    for tile in Letter.all {
      <button
        class="plain tile"
        class.absent={not @sprouted.has(tile)}
        class.has-word={fern.has_word_for(tile)}
        aria-label="{label} {tile.capital()}"
        aria-pressed={tile == picked}
        on.click={on.select(tile)}
      >
        <Letters letters={[tile]}/>
      </button>
    }
  </div>
}

view Sprouts(fern: Fern, letter: Letter, on.toggle: Word) {
  <section id="sprouts">
    <h2 id="sprouts-title" tabindex="-1">"{letter.capital()} grows into…"</h2>
    <Choices
      fern={fern}
      offered={words.starting_with(letter)}
      aria-label="Words for {letter.capital()}"
      on.choose={on.toggle(value)}
    />
    if not fern.has_room_for(letter) {
      <p class="aside">"No words to spare. Take one back first."</p>
    } else if not fern.letters().has(letter) {
      <p class="aside">"There’s no {letter.capital()} in this fern yet."</p>
    }
  </section>
}

view Finds(fern: Fern, letter: Letter, on.toggle: Word) {
  live found = finder.words_holding(letter, fern)
  live listed = @found.near + @found.far

  <section class="finds">
    <h2 id="finds" tabindex="-1" aria-live="polite">
      match @listed.size {
        0 => "No words hold {letter.capital()} "
        1 => "1 word holds {letter.capital()} "
        else => "{@listed.size} words hold {letter.capital()} "
      }
      <small>"after the first letter"</small>
    </h2>
    if @listed.any(word => not fern.has_room_for(word.initial())) {
      <p class="aside">"No words to spare. Swap one, or take one back."</p>
    }
    if not @found.near.is_empty() {
      <h3 id="near">"First letter is in your fern"</h3>
      <Choices
        fern={fern}
        offered={@found.near}
        class="near"
        aria-labelledby="near"
        on.choose={on.toggle(value)}
      />
    }
    if not @found.far.is_empty() {
      <h3 id="far">"First letter isn’t in your fern yet"</h3>
      <Choices
        fern={fern}
        offered={@found.far}
        class="far"
        aria-labelledby="far"
        on.choose={on.toggle(value)}
      />
    }
  </section>
}

view Choices(fern: Fern, offered: [Word], on.choose: Word, ...div) {
  <div class="choices" role="group" ...>
    for word in offered key word.spelling() {
      <button
        class="plain choice"
        aria-label={word.spelling()}
        aria-pressed={fern.words.has(word)}
        disabled={not fern.has_room_for(word.initial())}
        on.click={on.choose(word)}
      >
        <Letters letters={word.letters}/>
      </button>
    }
  </div>
}

view Chosen(fern: Fern, on.remove: Word) {
  <ul class="chosen" tabindex="-1">
    for word in fern.words key word.initial() {
      is_idle = not fern.letters().has(word.initial())
      <li
        class.idle={is_idle}
        data-tip={if is_idle { "Its letter isn’t in the fern" } else { none }}
      >
        <Letters letters={[word.initial()]}/>
        <span class="arrow">" → "</span>
        <Letters letters={word.letters}/>
        <button class="plain" aria-label="Take back {word.spelling()}" on.click={on.remove(word)}>
          <Icon name={icons.x}/>
        </button>
      </li>
    }
    for _ in fern.words.size..fern.allowance { <li class="vacant" aria-hidden="true"></li> }
  </ul>
}
