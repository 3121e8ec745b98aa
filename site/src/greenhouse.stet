// The screen where any fern can be grown, with no order to fill.
import icons { Icon }
import random
import widgets/combobox

import ./bench { Bench }
import ./fern { Fern, Unfurlings, most_unfurlings, most_words }
import ./saved
import ./showcase { Showcase }
import ./specimen { Specimen }
import ./wild
import ./words { Word }

pub view Greenhouse() {
  live growing = saved.book.greenhouse_fern()
  var pressed: Specimen? = none

  fn plant(next: Fern) {
    if next != @growing { saved.plant_in_greenhouse(next) }
  }

  fn surprise() {
    var rng = random.new(Random.below(1_000_000_000))
    plant(wild.fern(words.all, 4, @growing.unfurlings, edit rng))
  }

  <Bench fern={@growing} on.change={plant(value)}>
    <section>
      <h2>"The greenhouse"</h2>
      <p>"Nobody is waiting for this one. Use up to {most_words} words, and let it run wild."</p>
    </section>
    <SeedField seed={@growing.seed} on.pick={plant(@growing.sown_from(value))}/>
    <label>
      <span>"Unfurlings: " <b>"{@growing.unfurlings}"</b></span>
      <input
        type="range"
        aria-label="Unfurlings"
        min="0"
        max={most_unfurlings}
        value={@growing.unfurlings}
        on.input={plant(@growing.after(value))}
      />
    </label>
    <div class="tools">
      <button on.click={surprise()}><Icon name={icons.dices}/>"Surprise me"</button>
      <button disabled={@growing.words.is_empty()} on.click={plant(@growing.with_words([]))}>
        "Clear words"
      </button>
      <button disabled={not saved.book.can_go_back()} on.click={saved.go_back_in_greenhouse()}>
        "Go back"
      </button>
    </div>
    <button class="primary press" on.click={@pressed = saved.keep(@growing)}>
      "Press this fern"
    </button>
  </Bench>
  if @pressed is some(shown) {
    <Showcase specimen={shown} on.close={@pressed = none}></Showcase>
  }
}

view SeedField(seed: Word, on.pick: Word) {
  // What's typed only narrows the list. Until a word is picked from it, the seed stays as it was.
  var typed: Text? = none
  live start = (@typed else "").trim().upper_ascii()
  live matches = words.all.map(word => word.spelling()).filter(it => it.starts_with(@start))

  // Enter picks the highlighted word, so the first is only highlighted once a letter is typed.
  live mode: combobox.Mode = if @start.is_empty() { :suggest } else { :auto_highlight }

  <label on.focusout={@typed = none}>
    "Seed"
    <combobox.Combobox
      aria-label="Seed"
      mode={@mode}
      text={@typed else seed.spelling()}
      options={@matches}
      no_options="No word in the list starts like that."
      on.input={@typed = value}
      on.pick={
        @typed = none
        on.pick(words.named(value))
      }
    >
      view row(spelling) { {spelling} }
    </combobox.Combobox>
  </label>
}
