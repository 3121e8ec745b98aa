// The workbench, where a fern is shown beside the words that it's made of.
import ./fern { Fern }
import ./picker { Picker }
import ./postbag { OrderNumber }
import ./sheet { Sheet }
import ./tally { Tally }

// The children say what the fern is for.
pub view Bench(fern: Fern, order_number: OrderNumber? = none, children: view(), on.change: Fern) {
  <div class="bench">
    <div class="panel brief">
      children()
      <p class="how">
        "Pick a letter and give it a word, which it sprouts as a smaller frond at each unfurling. "
        "Letters with no word end as leaves. The rest stay curled as buds, which don’t count as leaves."
      </p>
    </div>
    <Sheet fern={fern} on.pick={picker.show_words_for(value)}/>
    <div class="panel words">
      <Picker fern={fern} order_number={order_number} on.toggle={on.change(fern.toggled(value))}/>
      <section>
        <h2>"Leaves " <small>"after {fern.unfurlings.with_noun("unfurling")}"</small></h2>
        <Tally fern={fern}/>
      </section>
    </div>
  </div>
}
