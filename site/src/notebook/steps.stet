// The greenhouse's fern, and the steps that Go back takes.
part of notebook

const most_steps_back = 1000

pub fn Notebook.plant(edit self, fern: Fern) {
  claim recipe.describes(@greenhouse, fern)
  claim identical(self, Notebook { ..old self, greenhouse: @greenhouse, uprooted: @uprooted })

  // Only the oldest step is ever forgotten, and only once there are a thousand.
  claim if @greenhouse != old @greenhouse {
    @uprooted
      == (old @uprooted)[if (old @uprooted).size < 1000 { 0 } else { 1 }..] + [old @greenhouse]
  }

  written = recipe.write(fern)
  if written == @greenhouse { return }
  if @uprooted.size >= most_steps_back { _ = @uprooted.remove(0) }
  @uprooted.push(replace(edit @greenhouse, written))
}

pub fn Notebook.can_go_back(self) -> Bool { not @uprooted.is_empty() }

// Takes back the latest change to the greenhouse, whichever tab or visit made it.
pub fn Notebook.go_back(edit self) {
  claim if old @can_go_back() {
    @uprooted + [@greenhouse] == old @uprooted
  } else {
    identical(self, old self)
  }

  claim identical(self, Notebook { ..old self, greenhouse: @greenhouse, uprooted: @uprooted })

  @greenhouse = @uprooted.pop() else return
}

pub fn Notebook.greenhouse_fern(self) -> Fern {
  claim result.allowance == most_words
  claim every fern: Fern {
    if recipe.describes(@greenhouse, fern) { result.is_like(fern) }
  }

  recipe.read(@greenhouse) else Fern(words.named("FROND"), 8, most_words)
    .with_words(["ROOT", "OTTER", "EEL"].map(spelling => words.named(spelling)))
}
