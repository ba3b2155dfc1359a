// Checks what the README says of very dark colours.

import colors { Color }
import palette { Palette, RanOut, Vision, contrast_ratio, default_candidates }
import ../internals/helpers { css, short_hex_colors }
import ./fixtures { closest_in_words, dichromacies, list_of, on_white, white }

const black = colors.rgb(0, 0, 0)

fn web_safe() -> List<Color> {
  short_hex_colors().filter(color => {
    [color.red(), color.green(), color.blue()].all(channel => channel % 51 == 0)
  })
}

test "the web-safe pool gives three colours that are nearly black, despite the least distance" {
  expect web_safe().size == 216

  var palette = Palette.new(white, 3.0, dichromacies, web_safe(), min_distance: 0.1)
  expect palette.remaining() == 9
  palette.grow(9)
  expect palette.colors()
    == list_of("#000000 #999933 #333366 #3366cc #993300 #330000 #3399cc #000033 #996666")
}

test "asking for a contrast of 1.5 against black keeps nearly black web-safe colours out" {
  pool = web_safe().filter(color => color == black or contrast_ratio(color, black) >= 1.5)
  expect pool.size == 209

  var palette = Palette.new(white, 3.0, dichromacies, pool, min_distance: 0.1)
  expect palette.remaining() == 8
  palette.grow(8)
  expect palette.colors()
    == list_of("#000000 #999933 #333366 #3366cc #993300 #660000 #3399cc #996666")
}

test "a colour with hardly any contrast against black counts as far from it" {
  expect contrast_ratio(css("#000033"), black).to_fixed(2) == "1.05"
  expect closest_in_words(on_white("#000000 #000033")) == "0 and 1 at 0.1529 with tritanopia"
}

test "a default candidate that's only very dark with protanopia counts as far from black" {
  dark_red = css("#660000")
  expect default_candidates.has(dark_red) and contrast_ratio(dark_red, black) >= 1.5

  seen = Vision.protanopia.simulate(dark_red)
  expect seen == css("#261f02") and contrast_ratio(seen, black).to_fixed(2) == "1.28"
  expect closest_in_words(on_white("#000000 #660000")) == "0 and 1 at 0.2450 with protanopia"
}

test "a mid-tone background at 4.5 leaves just black of the default candidates" {
  var palette = Palette.new(css("#808080"), 4.5, dichromacies)
  expect palette.add() == black
  expect palette.add() fails RanOut { wanted: 1, remaining: 0 }
}
