#!/bin/sh
# A program can make a palette at build time, and release.
set -eu
. test/support/caller.sh

new_program constant_colors <<'END'
import colors { Color }
import local/palette { Appearance, Distance, Palette }

const white = colors.rgb(255, 255, 255)
const built_in: List<Color> = first_eight()

fn first_eight() -> List<Color> {
  var series = Palette.new(white, 3.0, [:protanopia, :deuteranopia, :tritanopia])
  series.grow(8)
  series.colors()
}

fn lightness_only(a: Appearance, b: Appearance) -> Distance { (a.lightness - b.lightness).abs() }

fn main() {
  Console.print("{built_in}")
  // [#0066cc, #000000, #ee6600, #771100, #002277, #995566, #aa88bb, #6688ff]
  Console.print("{first_eight()}")
  // [#0066cc, #000000, #ee6600, #771100, #002277, #995566, #aa88bb, #6688ff]

  kits = [colors.rgb(0xc8, 0, 0), colors.rgb(0, 0x78, 0), colors.rgb(0, 0, 0x5a)]
  var teams = Palette.new(white, 4.5, [:deuteranopia], kits, lightness_only)
  teams.grow(2)
  teams.put_in(colors.rgb(0, 0, 0))
  Console.print("{teams.colors()}")  // [#c80000, #00005a, #000000]
  Console.print("{teams.remaining()}")  // 1
}
END
builds_and_releases

new_program constant_palette <<'END'
import colors
import local/palette { Palette }

const started: Palette = first_three()

fn first_three() -> Palette {
  var series = Palette.new(colors.rgb(255, 255, 255), 3.0, [:protanopia, :deuteranopia, :tritanopia])
  series.grow(3)
  series
}

fn main() {
  var series = copy started
  series.grow(2)
  Console.print("{series.colors()}")  // [#0066cc, #000000, #ee6600, #771100, #002277]
}
END
builds_and_releases
