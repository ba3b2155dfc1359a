import ./helpers { css }

test "suitable candidates keep their order, and repeats are dropped" {
  candidates = ["navy", "yellow", "black", "navy", "maroon"].map(css)
  expect suitable(candidates, css("white"), 4.5) == ["navy", "black", "maroon"].map(css)
}

test "contrast is never rounded up" {
  // On white, these have 4.54 and 4.48.
  expect suitable([css("#767676"), css("#777777")], css("white"), 4.5) == [css("#767676")]
}

test "a contrast that's met exactly is enough" {
  expect suitable([css("#010000"), css("black")], css("white"), 21.0) == [css("black")]
  expect suitable([css("white")], css("white"), 1.0) == [css("white")]
}
