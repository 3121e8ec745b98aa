// The controls for choosing a fern's words.
import icons { Icon }

import ./fern { Fern }
import ./lettering { Letters }
import ./words { Letter, Word }

pub view Picker(fern: Fern, letter: Letter, on.select: Letter, on.toggle: Word) {
  live sprouted = fern.letters()

  <section>
    <h2>"Your words " <small>"{fern.words.size} of {fern.allowance}"</small></h2>
    <Chosen fern={fern} on.remove={on.toggle(value)}/>
  </section>
  <section>
    <h2>"Pick a letter"</h2>
    <div class="tiles" role="group" aria-label="Letters">
      for tile in Letter.all {
        <button
          class="plain tile"
          class.absent={not @sprouted.has(tile)}
          class.has-word={fern.has_word_for(tile)}
          aria-label="Letter {tile.capital()}"
          aria-pressed={tile == letter}
          on.click={on.select(tile)}
        >
          <Letters letters={[tile]}/>
        </button>
      }
    </div>
  </section>
  <section>
    <h2>"{letter.capital()} grows into…"</h2>
    <div class="choices" role="group" aria-label="Words for {letter.capital()}">
      for word in words.starting_with(letter) key word.spelling() {
        <button
          class="plain choice"
          aria-label={word.spelling()}
          aria-pressed={fern.words.has(word)}
          disabled={not fern.has_room_for(letter)}
          on.click={on.toggle(word)}
        >
          <Letters letters={word.letters}/>
        </button>
      }
    </div>
    if not fern.has_room_for(letter) {
      <p class="aside">"No words to spare. Take one back first."</p>
    } else if not @sprouted.has(letter) {
      <p class="aside">"There’s no {letter.capital()} in this fern yet."</p>
    }
  </section>
}

view Chosen(fern: Fern, on.remove: Word) {
  <ul class="chosen" tabindex="-1">
    for word in fern.words key word.initial() {
      is_idle = not fern.letters().has(word.initial())
      <li
        class.idle={is_idle}
        data-tip={if is_idle { "Its letter isn’t in the fern" } else { none }}
      >
        <Letters letters={[word.initial()]}/>
        <span class="arrow">" → "</span>
        <Letters letters={word.letters}/>
        <button class="plain" aria-label="Take back {word.spelling()}" on.click={on.remove(word)}>
          <Icon name={icons.x}/>
        </button>
      </li>
    }
    for _ in fern.words.size..fern.allowance { <li class="vacant" aria-hidden="true"></li> }
  </ul>
}
