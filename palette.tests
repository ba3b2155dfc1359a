import ./internals/helpers { Rgb, css }

test "black and white have a contrast of exactly 21" {
  expect contrast_ratio(css("black"), css("white")) == 21.0
}

test "contrast agrees with the figures that WCAG checkers give" {
  on_white = [("#767676", 4.54), ("#777", 4.48), ("red", 4.0), ("lime", 1.37), ("blue", 8.59)]
  for (name, ratio) in on_white {
    expect contrast_ratio(css(name), css("white")).is_near(ratio, 0.005)
  }
}

test "contrast is from 1 to 21, in either order" (a: Rgb, b: Rgb) {
  ratio = contrast_ratio(a.color(), b.color())
  expect 1.0 <= ratio <= 21.0
  expect ratio == contrast_ratio(b.color(), a.color())
  expect contrast_ratio(a.color(), a.color()) == 1.0
}
