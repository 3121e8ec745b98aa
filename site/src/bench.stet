// The workbench, where a fern is shown beside the words that it's made of.
import ./fern { Fern }
import ./picker { Picker }
import ./sheet { Sheet }
import ./tally { Tally }
import ./words { Letter }

// The children say what the fern is for. The word finder is open while a letter is `sought`, and
// otherwise the words for `letter` are.
pub view Bench(
  fern: Fern,
  edit letter: Letter,
  edit sought: Letter?,
  children: view(),
  on.change: Fern,
) {
  task follow_seed {
    restart on fern.seed

    @letter = first_letter(fern)
  }

  <div class="bench">
    <div class="panel brief">
      children()
      <p class="how">
        "Pick a letter and give it a word, which it sprouts as a smaller frond at each unfurling. "
        "Letters with no word end as leaves. The rest stay curled as buds, which don’t count as leaves."
      </p>
    </div>
    <Sheet
      fern={fern}
      on.pick={
        @letter = value
        @sought = none
      }
    />
    <div class="panel words">
      <Picker
        fern={fern}
        letter={@letter}
        sought={edit @sought}
        on.select={@letter = value}
        on.toggle={on.change(fern.toggled(value))}
      />
      <section>
        <h2>"Leaves " <small>"after {fern.unfurlings.with_noun("unfurling")}"</small></h2>
        <Tally fern={fern}/>
      </section>
    </div>
  </div>
}

pub fn first_letter(fern: Fern) -> Letter { (fern.words.last() else fern.seed).initial() }
