// Tests putting a colour of one's own into a palette that's under way.

import palette { Palette, RanOut, Refusal }
import ../internals/helpers { css }
import ./fixtures {
  closest_in_words, dichromacies, list_of, on_white, red_difference, rise_in_red, white,
}

test "a colour from outside the pool goes last, and counts for the closest pair and later picks" {
  var palette = on_white()
  palette.grow(3)
  expect palette.remaining() == 2169

  palette.put_in(css("#188038"))
  expect palette.colors() == list_of("#0066cc #000000 #ee6600 #188038")
  expect palette.remaining() == 2169
  expect closest_in_words(palette) == "0 and 3 at 0.0341 with tritanopia"

  palette.grow(2)
  expect palette.colors()[4..] == list_of("#332255 #aa88bb")
}

test "putting in what would have been the next pick is the same as picking it" {
  var palette = on_white(), grown = on_white()
  palette.grow(3)
  palette.put_in(css("#771100"))
  expect palette.remaining() == 2168
  expect palette.add() == css("#002277")

  grown.grow(5)
  expect palette.colors() == grown.colors()
  expect palette.closest_pair() == grown.closest_pair()
  expect palette.remaining() == grown.remaining()
}

test "colours can be put into an empty palette, and between picks" {
  var palette = on_white()
  palette.put_in(css("#d93025"))
  expect palette.remaining() == 2172 and palette.closest_pair() is none
  expect palette.add() == css("#000000")

  palette.put_in(css("#1a73e8"))
  expect palette.add() == css("#440066")
  expect palette.colors() == list_of("#d93025 #000000 #1a73e8 #440066")
  expect palette.remaining() == 2170
}

test "later picks keep the least distance from a colour that was put in" {
  var palette = on_white(min_distance: 0.1)
  palette.grow(3)
  expect palette.remaining() == 7

  palette.put_in(css("#800020"))
  expect palette.remaining() == 6
  expect palette.grow(7) fails RanOut { wanted: 7, remaining: 6 }

  palette.grow(2)
  expect palette.colors()[3..] == list_of("#800020 #220088 #9988aa")
}

test "a colour can be put into a palette that has run out" {
  var palette = Palette.new(white, 3.0, dichromacies, list_of("#000000 #0066cc"))
  palette.grow(2)
  expect palette.remaining() == 0

  palette.put_in(css("#d93025"))
  expect palette.colors() == list_of("#000000 #0066cc #d93025")
  expect closest_in_words(palette) == "1 and 2 at 0.2498 with protanopia"
  expect palette.add() fails RanOut { wanted: 1, remaining: 0 }
}

test "a refusal gives the first reason that fits, and changes nothing" {
  var palette = on_white(reserved: "#000000 #cc0000 #ffffff")
  expect palette.add() == css("#0077ff")

  expect palette.put_in(css("#fbbc0480")) fails :translucent(css("#fbbc0480"))
  expect palette.put_in(css("#fbbc04")) fails :faint(css("#fbbc04"))
  expect palette.put_in(css("#0077ff")) fails :repeated(css("#0077ff"))
  expect palette.put_in(css("#cc0000")) fails :reserved(css("#cc0000"))
  expect palette.put_in(css("#ffffff")) fails :faint(css("#ffffff"))

  expect palette.colors() == list_of("#0077ff")
  expect palette.remaining() == 2169
  expect palette.add() == css("#220088")
}

test "one's own colours can't be put in again" {
  var palette = on_white(starting: "#1a73e8")
  palette.put_in(css("#d93025"))
  color = css(each("#1a73e8", "#d93025"))
  expect palette.put_in(color) fails :repeated(color)
}

test "a colour that meets the contrast exactly can be put in" {
  var palette = Palette.new(white, 21.0, [], [])
  expect palette.put_in(css("#010000")) fails :faint(_)
  palette.put_in(css("black"))
  expect palette.colors() == list_of("black")
}

test "a colour that was put in is never picked, even if it's in the pool twice" {
  var palette = Palette.new(white, 3.0, [], list_of("red navy red"))
  palette.put_in(css("red"))
  expect palette.add() == css("navy")
  expect palette.add() fails RanOut { wanted: 1, remaining: 0 }
}

test "a caller's distance gets the earlier colour first, whichever was put in" {
  var palette = Palette.new(white, 1.0, [], list_of("#100000 #000000 #ff0000"), rise_in_red)
  palette.grow(1)
  palette.put_in(css("#800000"))
  expect closest_in_words(palette) == "0 and 1 at 112.0000 with ordinary"
  expect palette.add() == css("#ff0000")
}

test "a colour that's too close to a pick for any viewer is refused, and changes nothing" {
  var palette = on_white(min_distance: 0.1)
  palette.grow(3)

  // This green is far from all three for ordinary vision, but not with a deficiency.
  expect palette.put_in(css("#188038")) fails :too_close(css("#188038"))
  expect palette.colors() == list_of("#0066cc #000000 #ee6600")
  expect palette.remaining() == 7
  expect palette.add() == css("#771100")
}

test "a colour that's refused as too close is accepted by starting again with it at the end" {
  var palette = on_white(min_distance: 0.1)
  palette.grow(3)
  expect palette.put_in(css("#188038")) fails :too_close(css("#188038"))
  expect palette.colors() == list_of("#0066cc #000000 #ee6600")

  var again = on_white(starting: "#0066cc #000000 #ee6600 #188038", min_distance: 0.1)
  expect again.remaining() == 7
  expect closest_in_words(again) == "0 and 3 at 0.0341 with tritanopia"

  again.grow(2)
  expect again.colors()[4..] == list_of("#332255 #aa88bb")
}

test "being too close to a pick is the last reason" {
  // The pick is far from the reserved colour, but not the other way round.
  var palette = Palette.new(
    white,
    3.0,
    [],
    list_of("#800000"),
    rise_in_red,
    reserved: list_of("#000000"),
    min_distance: 1.0,
  )

  palette.grow(1)
  expect palette.put_in(css("#80000080")) fails :translucent(_)
  expect palette.put_in(css("#00ff00")) fails :faint(_)
  expect palette.put_in(css("#800000")) fails :repeated(_)
  expect palette.put_in(css("#000000")) fails :reserved(_)
  expect palette.put_in(css("#0000ff")) fails :too_close(_)
}

test "a colour may be close to starting, reserved and put-in colours, even those in the pool" {
  var palette = on_white(starting: "#cc3300", reserved: "#000000", min_distance: 0.1)
  own = list_of("#cc3301 #010101 #7744aa #7744ab")
  for color in own { palette.put_in(color) }
  expect palette.colors() == list_of("#cc3300") + own
}

test "exactly the least distance from a pick is far enough, with the pick measured first" {
  var palette = Palette.new(white, 1.0, [], list_of("#640000"), rise_in_red, min_distance: 50.0)
  palette.grow(1)
  expect palette.put_in(css("#950000")) fails :too_close(_)
  expect palette.put_in(css("#000000")) fails :too_close(_)
  palette.put_in(css("#960000"))
}

test "a palette that's started from another's colours keeps the same distance from its picks" {
  var original = on_white(starting: "#cc3300", min_distance: 0.1)
  expect original.add() == css("#000000")

  var resumed = on_white(starting: "#cc3300 #000000", min_distance: 0.1)
  expect original.put_in(css("#000001")) fails :too_close(_)
  expect resumed.put_in(css("#000001")) fails :too_close(_)

  original.put_in(css("#cc3301"))
  resumed.put_in(css("#cc3301"))
  expect resumed.add() == original.add()
}

test "a colour that's put in just where it would have been picked is protected like a pick" {
  var palette = on_white(min_distance: 0.1)
  palette.put_in(css("#0066cc"))
  expect palette.put_in(css("#0066cd")) fails :too_close(_)
}

test "a starting colour that would have been picked is protected, and :repeated comes first" {
  var palette = on_white(starting: "#0066cc #0066cd", min_distance: 0.1)
  expect palette.remaining() == 9
  expect closest_in_words(palette) == "0 and 1 at 0.0016 with protanopia"

  expect palette.put_in(css("#0066ce")) fails :too_close(css("#0066ce"))
  expect palette.put_in(css("#0066cd")) fails :repeated(css("#0066cd"))
  expect palette.colors() == list_of("#0066cc #0066cd")
}

test "of two close colours, the second is only refused if the first would have been picked" {
  var refusing = on_white(starting: "#0066cc", min_distance: 0.1)
  expect refusing.put_in(css("#1a73e8")) fails :too_close(css("#1a73e8"))
  expect refusing.remaining() == 9

  var accepting = on_white(starting: "#1a73e8", min_distance: 0.1)
  accepting.put_in(css("#0066cc"))
  expect accepting.remaining() == 8
  expect closest_in_words(accepting) == "0 and 1 at 0.0484 with tritanopia"
}

test "of two candidates that tie, only the earlier is protected when it's put in" {
  pool = list_of("#640000 #000000 #c80000")
  var earlier = Palette.new(white, 1.0, [], pool, red_difference, min_distance: 50.0)
  expect earlier.add() == css("#640000")
  var later = copy earlier

  earlier.put_in(css("#000000"))
  expect earlier.put_in(css("#010000")) fails :too_close(css("#010000"))

  later.put_in(css("#c80000"))
  later.put_in(css("#c90000"))
  expect later.add() == css("#000000")
}

test "a colour can be put in next to a reserved one, and the closest pair doesn't show it" {
  var palette = on_white(reserved: "#cc0000", min_distance: 0.1)
  palette.grow(2)
  palette.put_in(css("#cc0001"))
  expect palette.colors() == list_of("#000000 #0077ff #cc0001")
  expect palette.remaining() == 7
  expect closest_in_words(palette) == "1 and 2 at 0.3268 with tritanopia"
}

test "of pairs that tie, the closest is the first completed, and then has the earliest colour" {
  var palette = Palette.new(
    white,
    1.0,
    [],
    distance: red_difference,
    starting: list_of("#000000 #640000 #c80000"),
  )
  expect closest_in_words(palette) == "0 and 1 at 100.0000 with ordinary"

  palette.put_in(css("#320000"))
  expect closest_in_words(palette) == "0 and 3 at 50.0000 with ordinary"

  palette.put_in(css("#960000"))
  expect closest_in_words(palette) == "0 and 3 at 50.0000 with ordinary"
}

test "each refusal of a colour names it" {
  expect "{Refusal.translucent(css("#fbbc0480"))}" == "the colour #fbbc0480 isn't opaque"
  expect "{Refusal.faint(css("#fbbc04"))}" == "the colour #fbbc04 lacks the contrast"
  expect "{Refusal.repeated(css("#0077ff"))}" == "the colour #0077ff is in the palette already"
  expect "{Refusal.reserved(css("#cc0000"))}" == "the colour #cc0000 is reserved"
  expect "{Refusal.too_close(css("#188038"))}"
    == "the colour #188038 is closer to a pick than the least distance"
}
