// Tests the settings that fit a palette around the colours already in use.

import colors { Color }
import palette { Appearance, Distance, Palette, SetupError, Vision }
import ../internals/helpers { css }

const dichromacies: List<Vision> = [:protanopia, :deuteranopia, :tritanopia]
const white = colors.rgb(255, 255, 255)
const brand = "#1a73e8 #d93025 #188038"

fn list_of(names: Str) -> List<Color> { names.words().map(css) }

fn on_white(starting: Str = "", reserved: Str = "") -> Palette {
  Palette.new(white, 3.0, dichromacies, starting: list_of(starting), reserved: list_of(reserved))
}

fn Palette.closest_in_words(self) -> Text {
  pair = @closest_pair() else return "none"
  "{pair.earlier} and {pair.later} at {pair.distance.to_fixed(4)} with {pair.vision.name}"
}

test "starting colours come first, and picks are measured from them" {
  var palette = on_white(starting: brand)
  expect palette.colors() == list_of(brand)
  expect palette.remaining() == 2172
  expect palette.closest_in_words() == "0 and 2 at 0.0545 with tritanopia"

  palette.grow(3)
  expect palette.colors() == list_of("{brand} #000000 #440066 #aa88aa")
}

test "a starting colour that's also a candidate isn't picked again" {
  var palette = Palette.new(white, 3.0, [], list_of("red navy red"), starting: list_of("red"))
  expect palette.remaining() == 1
  palette.grow(1)
  expect palette.colors() == list_of("red navy")
}

test "picks keep away from reserved colours, which aren't in the palette or its closest pair" {
  var palette = on_white(reserved: "#000000 #cc0000")
  expect palette.colors().is_empty() and palette.closest_pair() is none
  expect palette.remaining() == 2170

  palette.grow(3)
  expect palette.colors() == list_of("#0077ff #220088 #660022")
  expect palette.closest_in_words() == "1 and 2 at 0.1821 with tritanopia"
}

fn always_zero(_a: Appearance, _b: Appearance) -> Distance { 0.0 }

test "a reserved colour is never picked, whatever its distance, and may repeat" {
  reserved = list_of("#000000 #000000")
  var palette = Palette.new(
    white,
    1.0,
    dichromacies,
    list_of("#000000 #ff0000"),
    always_zero,
    reserved: reserved,
  )
  expect palette.remaining() == 1
  expect palette.add() == css("#ff0000")
}

test "the background is only kept away by distance if it's reserved" {
  pool = list_of("#eee #333")
  var plain = Palette.new(white, 1.0, [], pool)
  var fitted = Palette.new(white, 1.0, [], pool, reserved: [white])
  expect plain.add() == css("#eee")
  expect fitted.add() == css("#333")
}

test "a reserved colour needs no contrast" {
  expect on_white(reserved: "white yellow").remaining() == on_white().remaining()
}

fn rise_in_red(a: Appearance, b: Appearance) -> Distance {
  F64(max(Int(b.color.red()) - a.color.red(), 0))
}

test "a caller's distance gets the reserved colour first" {
  var palette =
    Palette.new(white, 1.0, [], list_of("#000 #f00"), rise_in_red, reserved: list_of("#800"))
  expect palette.add() == css("#f00")
}

test "the first translucent reserved colour is refused, before any starting colour" {
  expect on_white(
    starting: "#fbbc04",
    reserved: "red #00000080 #ffffff80",
  ) fails :translucent_reserved_color(css("#00000080"))
}

test "the first starting colour that's at fault is refused, for the first reason that fits" {
  expect on_white(starting: "#1a73e8 #fbbc04") fails :faint_starting_color(css("#fbbc04"))
  expect on_white(starting: "#1a73e8 #1a73e8 #fbbc04") fails :repeated_starting_color(
    css("#1a73e8")
  )

  expect on_white(starting: "#fbbc04 #00000080") fails :faint_starting_color(css("#fbbc04"))
  expect on_white(starting: "#fbbc04fe") fails :translucent_starting_color(css("#fbbc04fe"))

  expect on_white(starting: brand, reserved: "#d93025") fails :reserved_starting_color(
    css("#d93025")
  )
  expect on_white(starting: "red red", reserved: "red") fails :reserved_starting_color(css("red"))
  expect on_white(starting: "yellow", reserved: "yellow") fails :faint_starting_color(css("yellow"))
}

test "a starting colour that meets the contrast exactly is accepted" {
  expect Palette.new(white, 21.0, [], [], starting: list_of("black")).colors() == list_of("black")
}

test "each refusal of a setting names the value at fault" {
  expect "{SetupError.translucent_starting_color(css("#00000080"))}"
    == "the starting colour #00000080 isn't opaque"
  expect "{SetupError.faint_starting_color(css("#fbbc04"))}"
    == "the starting colour #fbbc04 lacks the contrast"
  expect "{SetupError.repeated_starting_color(css("#1a73e8"))}"
    == "the starting colour #1a73e8 is repeated"
  expect "{SetupError.reserved_starting_color(css("#d93025"))}"
    == "the starting colour #d93025 is reserved"
  expect "{SetupError.translucent_reserved_color(css("#00000080"))}"
    == "the reserved colour #00000080 isn't opaque"
}
