// Tests what `Palette.new` refuses, and which error it gives.

import palette { Palette, SetupError }
import ../internals/helpers { css }
import ./fixtures { always_zero, brand, list_of, on_white, white }

test "a ratio that isn't from 1 to 21 is refused" {
  ratio = each(0.99, 21.01, -3.0, F64.nan(), F64.infinity())
  expect Palette.new(white, ratio, [], []) fails :contrast_out_of_range(_)
}

test "translucent colours are refused" {
  glass = css("#000000fe")
  expect Palette.new(glass, 3.0, [], []) fails :translucent_background(_)
  expect Palette.new(white, 3.0, [], [css("red"), glass]) fails :translucent_candidate(_)
}

test "a refusal holds the value at fault, which is the first if there are several" {
  mist = css("#ffffff80")
  glass = css("#00000080")
  expect Palette.new(white, 0.5, [], []) fails :contrast_out_of_range(ratio) and ratio == 0.5
  expect Palette.new(mist, 3.0, [], []) fails :translucent_background(mist)

  // mist is refused even though it's too faint to be picked.
  expect Palette.new(white, 3.0, [], [white, mist, glass]) fails :translucent_candidate(mist)
}

test "the ratio, the background and the candidates are refused before any setting" {
  glass = css("#00000080")
  expect Palette.new(
    glass,
    0.5,
    [],
    [glass],
    always_zero,
    [glass],
    [glass],
    -1.0,
  ) fails :contrast_out_of_range(_)
  expect Palette.new(
    glass,
    3.0,
    [],
    [glass],
    always_zero,
    [glass],
    [glass],
    -1.0,
  ) fails :translucent_background(_)
  expect Palette.new(
    white,
    3.0,
    [],
    [glass],
    always_zero,
    [glass],
    [glass],
    -1.0,
  ) fails :translucent_candidate(_)
}

test "a least distance that's negative or not a number is refused, before any reserved colour" {
  wrong = each(-0.1, -F64.infinity(), F64.nan())
  expect on_white(
    starting: "#fbbc04",
    reserved: "#00000080",
    min_distance: wrong,
  ) fails :distance_out_of_range(value) and value.bits() == wrong.bits()
}

test "the first translucent reserved colour is refused, before any starting colour" {
  expect on_white(
    starting: "#fbbc04",
    reserved: "red #00000080 #ffffff80",
  ) fails :translucent_reserved_color(css("#00000080"))
}

test "the first starting colour that's at fault is refused, for the first reason that fits" {
  expect on_white(starting: "#1a73e8 #fbbc04") fails :faint_starting_color(css("#fbbc04"))
  expect on_white(starting: "#1a73e8 #1a73e8 #fbbc04") fails :repeated_starting_color(
    css("#1a73e8")
  )

  expect on_white(starting: "#fbbc04 #00000080") fails :faint_starting_color(css("#fbbc04"))
  expect on_white(starting: "#fbbc04fe") fails :translucent_starting_color(css("#fbbc04fe"))

  expect on_white(starting: brand, reserved: "#d93025") fails :reserved_starting_color(
    css("#d93025")
  )
  expect on_white(starting: "red red", reserved: "red") fails :reserved_starting_color(css("red"))
  expect on_white(starting: "yellow", reserved: "yellow") fails :faint_starting_color(css("yellow"))
}

test "a starting colour that meets the contrast exactly is accepted" {
  expect Palette.new(white, 21.0, [], [], starting: list_of("black")).colors() == list_of("black")
}

test "each refusal names the value at fault" {
  glass = css("#00000080")
  expect "{SetupError.translucent_background(glass)}" == "the background #00000080 isn't opaque"
  expect "{SetupError.translucent_candidate(glass)}" == "the candidate #00000080 isn't opaque"
  expect "{SetupError.contrast_out_of_range(0.5)}"
    == "a contrast ratio goes from 1 to 21, so it can't be 0.5"
}

test "each refusal of a setting names the value at fault" {
  expect "{SetupError.translucent_starting_color(css("#00000080"))}"
    == "the starting colour #00000080 isn't opaque"
  expect "{SetupError.faint_starting_color(css("#fbbc04"))}"
    == "the starting colour #fbbc04 lacks the contrast"
  expect "{SetupError.repeated_starting_color(css("#1a73e8"))}"
    == "the starting colour #1a73e8 is repeated"
  expect "{SetupError.reserved_starting_color(css("#d93025"))}"
    == "the starting colour #d93025 is reserved"
  expect "{SetupError.translucent_reserved_color(css("#00000080"))}"
    == "the reserved colour #00000080 isn't opaque"
  expect "{SetupError.distance_out_of_range(-0.1)}"
    == "a least distance is 0 or more, so it can't be -0.1"
}
