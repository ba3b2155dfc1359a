// Tests the settings that fit a palette around the colours already in use.

import colors { Color }
import palette { Appearance, ClosestPair, Distance, Palette, RanOut }
import ../internals/helpers { css }
import ./fixtures {
  always_zero, brand, closest_in_words, dichromacies, list_of, on_white, red_difference,
  rise_in_red, white,
}

test "starting colours come first, and picks are measured from them" {
  var palette = on_white(starting: brand)
  expect palette.colors() == list_of(brand)
  expect palette.remaining() == 2172
  expect closest_in_words(palette) == "0 and 2 at 0.0545 with tritanopia"

  palette.grow(3)
  expect palette.colors() == list_of("{brand} #000000 #440066 #aa88aa")
}

test "a starting colour that's also a candidate isn't picked again" {
  var palette = Palette.new(white, 3.0, [], list_of("red navy red"), starting: list_of("red"))
  expect palette.remaining() == 1
  palette.grow(1)
  expect palette.colors() == list_of("red navy")
}

test "picks keep away from reserved colours, which aren't in the palette or its closest pair" {
  var palette = on_white(reserved: "#000000 #cc0000")
  expect palette.colors().is_empty() and palette.closest_pair() is none
  expect palette.remaining() == 2170

  palette.grow(3)
  expect palette.colors() == list_of("#0077ff #220088 #660022")
  expect closest_in_words(palette) == "1 and 2 at 0.1821 with tritanopia"
}

test "a reserved colour is never picked, whatever its distance, and may repeat" {
  reserved = list_of("#000000 #000000")
  var palette = Palette.new(
    white,
    1.0,
    dichromacies,
    list_of("#000000 #ff0000"),
    always_zero,
    reserved: reserved,
  )
  expect palette.remaining() == 1
  expect palette.add() == css("#ff0000")
}

test "the background is only kept away by distance if it's reserved" {
  pool = list_of("#eee #333")
  var plain = Palette.new(white, 1.0, [], pool)
  var fitted = Palette.new(white, 1.0, [], pool, reserved: [white])
  expect plain.add() == css("#eee")
  expect fitted.add() == css("#333")
}

test "at a ratio of 1, the background can be picked unless it's reserved" {
  var plain = Palette.new(white, 1.0, dichromacies)
  plain.grow(3)
  expect plain.colors() == list_of("#0066cc #000000 #ffffff")

  var fitted = Palette.new(white, 1.0, dichromacies, reserved: [white])
  fitted.grow(3)
  expect fitted.colors() == list_of("#000000 #1166aa #ee8800")
}

test "a reserved colour needs no contrast" {
  expect on_white(reserved: "white yellow").remaining() == on_white().remaining()
}

test "a caller's distance gets the reserved colour first" {
  var palette =
    Palette.new(white, 1.0, [], list_of("#000 #f00"), rise_in_red, reserved: list_of("#800"))
  expect palette.add() == css("#f00")
}

test "a least distance limits how many remain, and growing by more adds nothing" {
  var palette = on_white(min_distance: 0.1)
  expect palette.remaining() == 10
  expect palette.grow(11) fails RanOut { wanted: 11, remaining: 10 }
  huge = 1 << 56
  expect palette.grow(huge) fails RanOut { wanted: huge, remaining: 10 }
  expect palette.colors().is_empty() and palette.closest_pair() is none

  palette.grow(10)
  expect palette.colors()
    == list_of("#0066cc #000000 #ee6600 #771100 #002277 #995566 #aa88bb #6688ff #664488 #cc3300")
  expect palette.add() fails RanOut { wanted: 1, remaining: 0 }
}

test "a smaller least distance leaves room for more colours, and achromatopsia for fewer" {
  expect on_white(min_distance: 0.05).remaining() == 25

  all_four = dichromacies + [:achromatopsia]
  expect Palette.new(white, 3.0, all_four, min_distance: 0.05).remaining() == 8

  var palette = Palette.new(white, 3.0, all_four, min_distance: 0.1)
  expect palette.remaining() == 5
  palette.grow(5)
  expect palette.colors() == list_of("#0066cc #000000 #550044 #bb8888 #663377")
  expect closest_in_words(palette) == "0 and 4 at 0.1156 with achromatopsia"
}

// Adds colours one at a time until they run out, and returns those that it added.
fn Palette.add_the_rest(edit self) -> List<Color> {
  var added = List<Color>()
  loop {
    color = @add() catch _ { return added }
    added.push(color)
  }
}

test "the three settings work together, and starting colours may be closer than the least distance" {
  var palette = on_white(starting: brand, reserved: "#000000", min_distance: 0.1)
  expect palette.remaining() == 5
  expect palette.add_the_rest() == list_of("#440066 #aa88aa #0022bb #770000 #774477")

  var resumed =
    on_white(starting: "{brand} #440066 #aa88aa", reserved: "#000000", min_distance: 0.1)
  expect resumed.remaining() == 3
  expect resumed.add_the_rest() == list_of("#0022bb #770000 #774477")

  expect on_white(starting: "#010101", reserved: "#000000", min_distance: 0.1).colors()
    == list_of("#010101")
}

test "exactly the least distance is far enough" {
  pool = list_of("#000000 #320000 #640000 #c80000 #960000 #310000")
  var at_50 = Palette.new(white, 1.0, [], pool, red_difference, min_distance: 50.0)
  expect at_50.remaining() == 5
  expect at_50.add_the_rest() == list_of("#000000 #c80000 #640000 #320000 #960000")

  var at_51 = Palette.new(white, 1.0, [], pool, red_difference, min_distance: 51.0)
  expect at_51.remaining() == 3
  expect at_51.add_the_rest() == list_of("#000000 #c80000 #640000")
}

test "colours that look alike only count as running out under a least distance" {
  pool = list_of("#ff0000 #7f7f7f")
  expect Palette.new(white, 3.0, [:achromatopsia], pool).remaining() == 2
  expect Palette.new(white, 3.0, [:achromatopsia], pool, min_distance: -0.0).remaining() == 2

  var palette = Palette.new(white, 3.0, [:achromatopsia], pool, min_distance: 0.01)
  expect palette.remaining() == 1
  expect palette.add_the_rest() == list_of("#ff0000")

  var without_red = Palette.new(
    white,
    3.0,
    [:achromatopsia],
    pool,
    reserved: list_of("#ff0000"),
    min_distance: 0.01,
  )
  expect without_red.remaining() == 0
  expect without_red.add() fails RanOut { wanted: 1, remaining: 0 }
}

test "an infinite least distance leaves room for one colour, unless another is in use" {
  expect on_white(min_distance: F64.infinity()).remaining() == 1
  expect on_white(reserved: "white", min_distance: F64.infinity()).remaining() == 0
}

fn always_infinite(_a: Appearance, _b: Appearance) -> Distance { F64.infinity() }

test "only an infinite distance meets an infinite least distance" {
  var finite = on_white(min_distance: F64.infinity())
  expect finite.add() == css("#0066cc")
  expect finite.put_in(css("#000000")) fails :too_close(css("#000000"))

  pool = list_of("#000000 #0066cc #cc0000")
  var infinite =
    Palette.new(white, 3.0, dichromacies, pool, always_infinite, min_distance: F64.infinity())
  expect infinite.remaining() == 3
  infinite.grow(3)
  expect infinite.colors() == pool

  infinite.put_in(css("#188038"))
  expect infinite.closest_pair()
    == ClosestPair { earlier: 0, later: 1, distance: F64.infinity(), vision: :ordinary }
}

// Picking all of these would compare some 8 billion pairs, which is far past a test's time limit.
test "starting and growing by a few doesn't work out how many remain" {
  pool = List.filled_by(1 << 17, n => colors.rgb(u8(n >> 16), u8.wrap(n >> 8), u8.wrap(n)))
  var palette = Palette.new(white, 1.0, [], pool, min_distance: 1e-9)
  palette.grow(2)
  _ = palette.add()
  expect palette.colors().size == 3
}
