test "a collector who comes round again doesn't repeat the first order's wishes" {
  expect behind(10).name == behind(1).name and behind(10).note != behind(1).note
}
