// The sheet of paper on which a fern unfurls.
import icons { Icon }

import ./census { Census }
import ./drawing { Drawing }
import ./fern { Fern, Unfurlings }
import ./lettering { Letters }
import ./spelling
import ./words { Letter }

const spelled_letters = 120

pub view Sheet(fern: Fern, on.pick: Letter) {
  // The fern's `age` glides toward the unfurling that was asked for.
  var wanted_stage: Unfurlings = fern.unfurlings
  var age = 0.0
  live stage: Unfurlings = min(@wanted_stage, fern.unfurlings)
  live is_moving = @age != F64(@stage)

  fn replay() {
    @wanted_stage = fern.unfurlings
    @age = 0.0
  }

  task regrow {
    restart on fern.seed, fern.words

    replay()
  }

  task keep_up {
    restart on fern.unfurlings

    @wanted_stage = fern.unfurlings
  }

  task unfurl {
    run while @is_moving

    if Window.matches_media("(prefers-reduced-motion: reduce)") {
      @age = F64(@stage)
      return
    }

    var last_frame = await Window.next_frame()
    while @is_moving {
      now = await Window.next_frame()
      step = (now - last_frame) / 1000.0 * max(1.6, F64(fern.unfurlings) / 2.8)
      last_frame = now
      @age = F64(@stage).clamp(@age - step, @age + step)
    }
  }

  <section class="sheet" aria-label="Your fern">
    <Caption fern={fern.after(@stage)}/>
    <Drawing fern={fern} age={@age} is_growing={@is_moving} on.pick={on.pick(value)}/>
    <footer>
      <div class="stages" role="group" aria-label="Unfurlings shown">
        <button
          class="icon ghost small"
          aria-label="Unfurl again"
          data-tip="Unfurl again"
          on.click={replay()}
        >
          <Icon name={icons.play}/>
        </button>
        for count in 0..=fern.unfurlings {
          <button
            class="plain stage"
            aria-label="Show {count.with_noun("unfurling", "unfurlings")}"
            aria-pressed={count == @stage}
            on.click={@wanted_stage = count}
          >
            "{count}"
          </button>
        }
      </div>
      <p class="spelled" aria-hidden="true">
        <Letters letters={spelling.opening(fern.after(@stage), spelled_letters)}/>
      </p>
    </footer>
  </section>
}

view Caption(fern: Fern) {
  census = Census.of(fern)

  <p class="caption">
    "After {fern.unfurlings.with_noun("unfurling", "unfurlings")}: "
    "{census.all_leaves().with_noun("leaf", "leaves")} and {census.buds.with_noun("bud", "buds")}"
  </p>
}
