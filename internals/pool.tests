import ./helpers { css }

test "suitable candidates keep their order, and repeats are dropped" {
  candidates = ["navy", "yellow", "black", "navy", "maroon"].map(css)
  expect suitable(candidates, css("white"), 4.5) == ["navy", "black", "maroon"].map(css)
}

test "contrast is never rounded up" {
  // On white, these have 4.54 and 4.48.
  expect suitable([css("#767676"), css("#777777")], css("white"), 4.5) == [css("#767676")]
}

test "a contrast that's met exactly is enough" {
  expect suitable([css("#010000"), css("black")], css("white"), 21.0) == [css("black")]
  expect suitable([css("white")], css("white"), 1.0) == [css("white")]
}

test "a ratio that isn't from 1 to 21 is refused" {
  ratio = each(0.99, 21.01, -3.0, F64.nan(), F64.infinity())
  expect suitable([], css("white"), ratio) fails :contrast_out_of_range(_)
}

test "translucent colours are refused" {
  glass = css("#000000fe")
  expect suitable([], glass, 3.0) fails :translucent_background(_)
  expect suitable([css("red"), glass], css("white"), 3.0) fails :translucent_candidate(_)
}

test "a refusal holds the value at fault, which is the first if there are several" {
  white = css("white")
  mist = css("#ffffff80")
  glass = css("#00000080")
  expect suitable([], white, 0.5) fails :contrast_out_of_range(ratio) and ratio == 0.5
  expect suitable([], mist, 3.0) fails :translucent_background(mist)

  // mist is refused even though it's too faint to be picked.
  expect suitable([white, mist, glass], white, 3.0) fails :translucent_candidate(mist)
}

test "each refusal names the value at fault" {
  glass = css("#00000080")
  expect "{SetupError.translucent_background(glass)}" == "the background #00000080 isn't opaque"
  expect "{SetupError.translucent_candidate(glass)}" == "the candidate #00000080 isn't opaque"
  expect "{SetupError.contrast_out_of_range(0.5)}"
    == "a contrast ratio goes from 1 to 21, so it can't be 0.5"
}
