import ../helpers { fern_of }

test "the greenhouse goes back a thousand changes, and planting the same fern again isn't one" {
  var book = Notebook {}
  for step in 0..1001 {
    for _ in 0..2 { book.plant(fern_of("OAK", unfurlings: step % 13)) }
  }

  for step in reverse 0..1000 {
    expect book.can_go_back()
    book.go_back()
    expect book.greenhouse_fern() == fern_of("OAK", unfurlings: step % 13)
  }

  expect not book.can_go_back()
}
