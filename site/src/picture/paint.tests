test "each drum has its own color" {
  expect Set.of(Drum.all.map(drum => "{color_of(drum)}")).size == 12
}
