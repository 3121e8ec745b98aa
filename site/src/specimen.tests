import ./helpers { fern_of }

fn label(spellings: Str) -> Text {
  pressed = Specimen { fern: fern_of(spellings) }
  "{pressed.name()}: {pressed.parentage()}"
}

expect label("MAPLE") == "Maplopteris simplex: MAPLE, with no words"
expect label("OAK ACACIA") == "Oakopteris acaciifolia: OAK, with ACACIA"

expect label("FERN EEL REED DODO")
  == "Fernopteris eelifolia var. reedata: FERN, with EEL, REED and DODO"
