import ./helpers { fern_of }

expect halves("BRACKEN, with CROZIER, RACHIS, AZOLLA, PINNA, SORUS, MEADOW and WILLOW")
  == ["BRACKEN, with CROZIER, RACHIS, AZOLLA,", "PINNA, SORUS, MEADOW and WILLOW"]

// Each line of a label, after how far down it is, when the list of words is this wide.
fn laid_out(hints: Int?, width: F64) -> List<Text> {
  pressed = Specimen { fern: fern_of("FERN EEL REEL"), order_number: 1, hints }
  layout = lay_out(pressed, _ => width)
  ([layout.name] + layout.particulars).map(
    line => "{(line.middle.y - frame.top).to_fixed(0)} {line.text}"
  )
}

test "a label of three lines is set loosely, if its list of words just fits" {
  expect laid_out(hints: none, width: 358.0) == [
    "24 Fernopteris eelifolia var. reelata",
    "49 FERN, with EEL and REEL",
    "66 43 leaves after 4 unfurlings",
    "83 Grown for Lady Lavinia Loam",
  ]
}

test "a list of words that's too wide is broken, and the label is set tightly" {
  expect laid_out(hints: none, width: 359.0) == [
    "20 Fernopteris eelifolia var. reelata",
    "41 FERN, with EEL",
    "56 and REEL",
    "71 43 leaves after 4 unfurlings",
    "86 Grown for Lady Lavinia Loam",
  ]
}

test "a label that tells of hints is set tightly, and keeps its list on one line" {
  expect laid_out(hints: 2, width: each(358.0, 359.0)) == [
    "20 Fernopteris eelifolia var. reelata",
    "41 FERN, with EEL and REEL",
    "56 43 leaves after 4 unfurlings",
    "71 Grown for Lady Lavinia Loam",
    "86 Grown with 2 hints",
  ]
}
