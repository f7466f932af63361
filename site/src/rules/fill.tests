test "only the hits beyond steady time are a fill" {
  // Six beats of 500 ms hold twelve hits, or thirteen with one at each end.
  expect [0, 12, 13, 14, 30].map(hits => extra_hits(hits, 3_000, 500)) == [0, 0, 0, 1, 17]
}

test "a fill pays only if it lands on the beat" {
  expect fill_points(:on_beat, 12, 3) == 360
  expect fill_points(each(Mark.early, Mark.late), 12, 3) == 0
}
