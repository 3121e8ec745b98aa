// The controls for choosing a fern's words.
import icons { Icon }
import widgets/tabs

import ./fern { Fern }
import ./finder
import ./lettering { Letters }
import ./words { Letter, Word }

table Way    | title: Str {
  by_initial | "Pick a letter"
  by_finder  | "Word finder"
}

// The finder is open while a letter is `sought`.
pub view Picker(
  fern: Fern,
  letter: Letter,
  edit sought: Letter?,
  on.select: Letter,
  on.toggle: Word,
) {
  <section id="your-words">
    <h2>"Your words " <small>"{fern.words.size} of {fern.allowance}"</small></h2>
    <Chosen fern={fern} on.remove={on.toggle(value)}/>
  </section>
  <section class="ways">
    <tabs.Tabs
      id="ways"
      aria-label="Ways to choose a word"
      items={Way.all}
      selected={if @sought is none { Way.by_initial } else { Way.by_finder }}
      on.select={@sought = if value == :by_finder { @sought else letter } else { none }}
    >
      view label(it) { {it.title} }
    </tabs.Tabs>
    <tabs.Panel id="ways" class="way">
      if @sought is some(sought) {
        <Tiles fern={fern} picked={sought} label="Words that hold" on.select={@sought = value}/>
        <Finds fern={fern} letter={sought} on.toggle={on.toggle(value)}/>
      } else {
        <Tiles fern={fern} picked={letter} label="Letter" on.select={on.select(value)}/>
        <Sprouts fern={fern} letter={letter} on.toggle={on.toggle(value)}/>
      }
    </tabs.Panel>
  </section>
}

// The finder may be far down a small screen, or scrolled out of its panel.
pub fn go_to_finder() {
  Window.focus("finds")
  Window.scroll_to("your-words")
  Window.scroll_into_view("finds")
}

// So may a letter's own words, which are few enough to be brought into view together.
pub fn go_to_sprouts() {
  Window.focus("sprouts-title")
  Window.scroll_to("your-words")
  Window.scroll_into_view("sprouts")
}

view Tiles(fern: Fern, picked: Letter, label: Str, on.select: Letter) {
  live sprouted = fern.letters()

  <div class="tiles" role="group" aria-label="Letters">
    for tile in Letter.all {
      <button
        class="plain tile"
        class.absent={not @sprouted.has(tile)}
        class.has-word={fern.has_word_for(tile)}
        aria-label="{label} {tile.capital()}"
        aria-pressed={tile == picked}
        on.click={on.select(tile)}
      >
        <Letters letters={[tile]}/>
      </button>
    }
  </div>
}

view Sprouts(fern: Fern, letter: Letter, on.toggle: Word) {
  <section id="sprouts">
    <h2 id="sprouts-title" tabindex="-1">"{letter.capital()} grows into…"</h2>
    <Choices
      fern={fern}
      offered={words.starting_with(letter)}
      aria-label="Words for {letter.capital()}"
      on.choose={on.toggle(value)}
    />
    if not fern.has_room_for(letter) {
      <p class="aside">"No words to spare. Take one back first."</p>
    } else if not fern.letters().has(letter) {
      <p class="aside">"There’s no {letter.capital()} in this fern yet."</p>
    }
  </section>
}

view Finds(fern: Fern, letter: Letter, on.toggle: Word) {
  live found = finder.words_holding(letter, fern)
  live listed = @found.near + @found.far

  <section class="finds">
    <h2 id="finds" tabindex="-1" aria-live="polite">
      match @listed.size {
        0 => "No words hold {letter.capital()} "
        1 => "1 word holds {letter.capital()} "
        else => "{@listed.size} words hold {letter.capital()} "
      }
      <small>"after the first letter"</small>
    </h2>
    if @listed.any(word => not fern.has_room_for(word.initial())) {
      <p class="aside">"No words to spare. Swap one, or take one back."</p>
    }
    if not @found.near.is_empty() {
      <h3 id="near">"First letter is in your fern"</h3>
      <Choices
        fern={fern}
        offered={@found.near}
        class="near"
        aria-labelledby="near"
        on.choose={on.toggle(value)}
      />
    }
    if not @found.far.is_empty() {
      <h3 id="far">"First letter isn’t in your fern yet"</h3>
      <Choices
        fern={fern}
        offered={@found.far}
        class="far"
        aria-labelledby="far"
        on.choose={on.toggle(value)}
      />
    }
  </section>
}

view Choices(fern: Fern, offered: [Word], on.choose: Word, ...div) {
  <div class="choices" role="group" ...>
    for word in offered key word.spelling() {
      <button
        class="plain choice"
        aria-label={word.spelling()}
        aria-pressed={fern.words.has(word)}
        disabled={not fern.has_room_for(word.initial())}
        on.click={on.choose(word)}
      >
        <Letters letters={word.letters}/>
      </button>
    }
  </div>
}

view Chosen(fern: Fern, on.remove: Word) {
  <ul class="chosen" tabindex="-1">
    for word in fern.words key word.initial() {
      is_idle = not fern.letters().has(word.initial())
      <li
        class.idle={is_idle}
        data-tip={if is_idle { "Its letter isn’t in the fern" } else { none }}
      >
        <Letters letters={[word.initial()]}/>
        <span class="arrow">" → "</span>
        <Letters letters={word.letters}/>
        <button class="plain" aria-label="Take back {word.spelling()}" on.click={on.remove(word)}>
          <Icon name={icons.x}/>
        </button>
      </li>
    }
    for _ in fern.words.size..fern.allowance { <li class="vacant" aria-hidden="true"></li> }
  </ul>
}
