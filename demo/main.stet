// Colours a chart's series, and then makes room for three more.

import colors
import palette { Palette }

fn main() {
  white = colors.rgb(255, 255, 255)
  var series = Palette.new(white, 3.0, [:protanopia, :deuteranopia, :tritanopia])
  series.grow(5)
  Console.print("Five:  {series.colors()}")

  series.grow(3)
  Console.print("Eight: {series.colors()}")

  if series.closest_pair() is some(pair) {
    chosen = series.colors()
    Console.print("Closest: {chosen[pair.earlier]} and {chosen[pair.later]}")
    Console.print("They're {pair.distance.to_fixed(3)} apart with {pair.vision.name}.")
  }

  // Very little has this much contrast.
  var teams = Palette.new(white, 15.0, [:deuteranopia])
  teams.grow(4) catch e { Console.print("No teams: {e}") }
}
