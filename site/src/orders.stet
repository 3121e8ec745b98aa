// The screen where a collector's order is read and filled.
import icons { Icon }

import ./advice { Advice }
import ./bench { Bench }
import ./census { Census }
import ./collectors
import ./fern { Fern }
import ./lettering { Letters }
import ./order { Order }
import ./phrase { Phrase }
import ./picker
import ./postbag { OrderNumber }
import ./saved
import ./showcase { Showcase }
import ./specimen { Specimen }
import ./wish { Wish }
import ./wording
import ./words { Letter }

pub view Orders() {
  live number: OrderNumber = saved.book.open_order
  live sent = postbag.order_numbered(@number)
  live draft = saved.book.draft(@number)
  var pressed: Specimen? = none

  fn press() { @pressed = saved.fill(@number, @draft) }

  action move_on(next: OrderNumber) {
    restart if running

    @pressed = none
    saved.open_order(next)
    await next_draw()
    Window.focus("order-title")
  }

  <Bench fern={@draft} order_number={@number} on.change={saved.keep_draft(@number, value)}>
    <Pager number={@number}/>
    <Request number={@number} sent={@sent}/>
    <Wishes sent={@sent} draft={@draft} on.pick={picker.go_to_words_holding(value)}/>
    <button class="primary press" disabled={not @sent.is_filled_by(@draft)} on.click={press()}>
      "Press this fern"
    </button>
    <Advice on.pick={picker.go_to_words_for(value)}/>
  </Bench>
  <Reminder
    sent={@sent}
    draft={@draft}
    on.pick={picker.go_to_words_holding(value)}
    on.pick_hinted={picker.go_to_words_for(value)}
    on.press={press()}
  />
  if @pressed is some(shown) {
    <Showcase specimen={shown} on.close={@pressed = none}>
      if saved.book.next_unfilled(@number) is some(next) {
        <button class="primary" on.click={move_on(next)}>"On to order {next}"</button>
      } else {
        <p>"That’s every order filled. No collector could ask for more."</p>
      }
    </Showcase>
  }
}

view Pager(number: OrderNumber) {
  fn turn(by: Int) { saved.open_order(OrderNumber.of(number + by) else return) }

  <header>
    <button
      class="icon ghost small"
      aria-label="Previous order"
      disabled={number == 1}
      on.click={turn(-1)}
    >
      <Icon name={icons.chevron_left}/>
    </button>
    <h2 id="order-title" tabindex="-1">
      "Order {number} " <small>"of {postbag.last_number}"</small>
      if saved.book.has_filled(number) { " " <span class="stamp">"Filled"</span> }
    </h2>
    <button
      class="icon ghost small"
      aria-label="Next order"
      disabled={number == postbag.last_number}
      on.click={turn(1)}
    >
      <Icon name={icons.chevron_right}/>
    </button>
  </header>
}

view Request(number: OrderNumber, sent: Order) {
  collector = collectors.behind(number)

  <blockquote>
    <p>"“{collector.note}”"</p>
    <cite>{collector.name}</cite>
  </blockquote>
  <p class="terms">
    "Grow " <Letters letters={sent.source.seed.letters}/> " with up to "
    <b>{sent.source.allowance.with_noun("word")}</b> ". After "
    <b>{sent.source.unfurlings.with_noun("unfurling")}</b> " it must have:"
  </p>
}

view Wishes(sent: Order, draft: Fern, on.pick: Letter) {
  live census = Census.of(draft)

  <ul class="wishes" aria-live="polite">
    for i, asked in sent.wishes key i {
      is_met = asked.is_met_by(@census)
      <li class.met={is_met}>
        <span class="mark" role="img" aria-label={if is_met { "Met" } else { "Not met" }}>
          <Icon name={if is_met { icons.check } else { icons.x }}/>
        </span>
        <Wording asked={asked} on.pick={on.pick(value)}/>
        <small>"Yours has {wording.standing(asked, @census)}"</small>
      </li>
    }
  </ul>
}

view Wording(asked: Wish, on.pick: Letter) {
  <b>
    <Phrase pieces={wording.pieces(asked)} tip="Find words that hold" on.pick={on.pick(value)}/>
  </b>
}

// On a small screen the order scrolls out of sight, so the hint and the first wish that's missed
// stay in view.
view Reminder(sent: Order, draft: Fern, on.pick: Letter, on.pick_hinted: Letter, on.press) {
  live census = Census.of(draft)
  live missed = sent.wishes.filter(it => not it.is_met_by(@census))

  <div class="reminder">
    if not advice.told.is_empty() {
      <p class="hint">
        for i, line in advice.told key i {
          <span><advice.Line pieces={line} on.pick={on.pick_hinted(value)}/></span> " "
        }
      </p>
    }
    if @missed.first() is some(asked) {
      <span>
        <Wording asked={asked} on.pick={on.pick(value)}/> " "
        <i>"Yours has {wording.standing(asked, @census)}"</i>
      </span>
      <span>"{sent.wishes.size - @missed.size} of {sent.wishes.size} met"</span>
    } else {
      <b>"Every wish is met."</b>
      <button class="primary" on.click={on.press()}>"Press it"</button>
    }
  </div>
}
