import ./internals/helpers { Rgb, css }
import ./tests/fixtures { on_white, red_difference, white }

test "black and white have a contrast of exactly 21" {
  expect contrast_ratio(css("black"), css("white")) == 21.0
}

test "contrast agrees with the figures that WCAG checkers give" {
  against_white = [("#767676", 4.54), ("#777", 4.48), ("red", 4.0), ("lime", 1.37), ("blue", 8.59)]
  for (name, ratio) in against_white {
    expect contrast_ratio(css(name), css("white")).is_near(ratio, 0.005)
  }
}

test "contrast is from 1 to 21, in either order" (a: Rgb, b: Rgb) {
  ratio = contrast_ratio(a.color(), b.color())
  expect 1.0 <= ratio <= 21.0
  expect ratio == contrast_ratio(b.color(), a.color())
  expect contrast_ratio(a.color(), a.color()) == 1.0
}

test "contrast ignores alpha" (a: Rgb, b: Rgb, alpha: u8) {
  opaque = contrast_ratio(a.color(), b.color())
  expect contrast_ratio(a.color().with_alpha(alpha), b.color()) == opaque
  expect contrast_ratio(a.color(), b.color().with_alpha(alpha)) == opaque
}

fn from_pool(min_contrast: F64, deficiencies: [Vision], names: [Str]) -> Palette {
  Palette.new(white, min_contrast, deficiencies, names.map(css))
}

test "the first colour is the first with enough contrast, and the next is the farthest from it" {
  var palette = from_pool(3.0, [], ["yellow", "#333", "#444", "#888", "#666"])
  expect palette.add() == css("#333")
  expect palette.add() == css("#888")
  expect palette.colors() == ["#333", "#888"].map(css)
}

test "a deficiency changes which colour is farthest" {
  names = ["#d62728", "#2ca02c", "#1f5f8b"]
  var ordinary = from_pool(3.0, [], names), cautious = from_pool(3.0, [:deuteranopia], names)
  ordinary.grow(2)
  cautious.grow(2)
  expect ordinary.colors()[1] == css("#2ca02c")
  expect cautious.colors()[1] == css("#1f5f8b")
}

test "a caller's distance decides, and the earlier candidate wins a tie" {
  candidates = ["#400000", "#40ffff", "#600000", "#200000"].map(css)
  var palette = Palette.new(white, 1.0, [], candidates, red_difference)
  palette.grow(4)
  expect palette.colors() == ["#400000", "#600000", "#200000", "#40ffff"].map(css)
}

test "running out is reported, and changes nothing" {
  var palette = from_pool(3.0, [], ["black", "yellow", "blue", "black", "red"])
  palette.grow(1)
  expect palette.grow(3) fails RanOut { wanted: 3, remaining: 2 }
  huge = 1 << 56
  expect palette.grow(huge) fails RanOut { wanted: huge, remaining: 2 }
  expect palette.colors() == [css("black")]

  palette.grow(2)
  palette.grow(0)
  expect palette.add() fails RanOut { wanted: 1, remaining: 0 }
  expect "{RanOut { wanted: 3, remaining: 2 }}"
    == "the palette ran out of suitable candidates: 3 wanted, 2 left"
}

test "a pool with nothing suitable runs out at once" {
  var empty = from_pool(3.0, [], []), pale = from_pool(3.0, [], ["yellow", "white"])
  expect empty.add() fails RanOut { wanted: 1, remaining: 0 }
  expect pale.add() fails RanOut { wanted: 1, remaining: 0 }
}

test "the closest pair names its colours and the vision that confuses them" {
  var palette = from_pool(3.0, [:protanopia, :deuteranopia], ["#d62728", "#2ca02c", "navy"])
  expect palette.closest_pair() is none
  palette.grow(1)
  expect palette.closest_pair() is none

  palette.grow(2)
  expect palette.colors() == ["#d62728", "navy", "#2ca02c"].map(css)
  expect palette.closest_pair()
    is some(ClosestPair { earlier: 0, later: 2, vision: :deuteranopia, .. })
}

test "colours that someone can't tell apart come last, and are reported at a distance of 0" {
  var palette = from_pool(3.0, [:achromatopsia], ["red", "#7f7f7f", "#808080"])
  palette.grow(3)
  expect palette.colors() == ["red", "#808080", "#7f7f7f"].map(css)
  expect palette.closest_pair()
    == ClosestPair { earlier: 0, later: 2, distance: 0.0, vision: :achromatopsia }
}

test "the default candidates have a colour whenever any colour has the contrast" (rgb: Rgb) {
  background = rgb.color()
  best = max(contrast_ratio(css("black"), background), contrast_ratio(css("white"), background))
  expect default_candidates.any(color => contrast_ratio(color, background) >= best)
}

test "five colours and then three more are the same as eight" {
  var stepwise = on_white()
  var at_once = copy stepwise
  stepwise.grow(5)
  first_five = stepwise.colors()
  stepwise.grow(3)
  at_once.grow(8)
  expect stepwise.colors() == at_once.colors() and first_five == at_once.colors()[..5]
}
