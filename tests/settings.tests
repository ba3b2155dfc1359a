// Tests the settings that fit a palette around the colours already in use.

import colors { Color }
import palette { ClosestPair, Palette, SetupError, Vision }
import ../internals/helpers { css }

const dichromacies: List<Vision> = [:protanopia, :deuteranopia, :tritanopia]
const white = colors.rgb(255, 255, 255)
const brand = "#1a73e8 #d93025 #188038"

fn list_of(names: Str) -> List<Color> { names.words().map(css) }

fn on_white(starting: Str = "") -> Palette {
  Palette.new(white, 3.0, dichromacies, starting: list_of(starting))
}

fn Palette.closest_in_words(self) -> Text {
  pair = @closest_pair() else return "none"
  "{pair.earlier} and {pair.later} at {pair.distance.to_fixed(4)} with {pair.vision.name}"
}

test "starting colours come first, and picks are measured from them" {
  var palette = on_white(starting: brand)
  expect palette.colors() == list_of(brand)
  expect palette.remaining() == 2172
  expect palette.closest_in_words() == "0 and 2 at 0.0545 with tritanopia"

  palette.grow(3)
  expect palette.colors() == list_of("{brand} #000000 #440066 #aa88aa")
}

test "a starting colour that's also a candidate isn't picked again" {
  var palette = Palette.new(white, 3.0, [], list_of("red navy red"), starting: list_of("red"))
  expect palette.remaining() == 1
  palette.grow(1)
  expect palette.colors() == list_of("red navy")
}

test "the first starting colour that's at fault is refused, for the first reason that fits" {
  expect on_white(starting: "#1a73e8 #fbbc04") fails :faint_starting_color(css("#fbbc04"))
  expect on_white(starting: "#1a73e8 #1a73e8 #fbbc04") fails :repeated_starting_color(
    css("#1a73e8")
  )

  expect on_white(starting: "#fbbc04 #00000080") fails :faint_starting_color(css("#fbbc04"))
  expect on_white(starting: "#fbbc04fe") fails :translucent_starting_color(css("#fbbc04fe"))
}

test "a starting colour that meets the contrast exactly is accepted" {
  expect Palette.new(white, 21.0, [], [], starting: list_of("black")).colors() == list_of("black")
}

test "each refusal of a setting names the value at fault" {
  expect "{SetupError.translucent_starting_color(css("#00000080"))}"
    == "the starting colour #00000080 isn't opaque"
  expect "{SetupError.faint_starting_color(css("#fbbc04"))}"
    == "the starting colour #fbbc04 lacks the contrast"
  expect "{SetupError.repeated_starting_color(css("#1a73e8"))}"
    == "the starting colour #1a73e8 is repeated"
}
