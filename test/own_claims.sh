#!/bin/sh
# Once a program has any claim of its own, its release proves the claims on Palette again, for its
# own distance functions and without proofs/found/. So those proofs mustn't only just pass.
set -eu
. test/support/caller.sh

# Its distance function has a loop, holds a value and may panic.
new_program own_claims <<'END'
import colors { Color }
import local/palette { Appearance, Distance, Palette, contrast_ratio }

const white = colors.rgb(255, 255, 255)

fn around(own: Color, count: Size) -> List<Color> {
  claim if succeeds { result.size == count + 1 and result[count] == own }
  claim if succeeds { every color in result { contrast_ratio(color, white) >= 3.0 } }

  var series = Palette.new(white, 3.0, [:protanopia, :deuteranopia, :tritanopia])
  series.grow(count)
  series.put_in(own)
  series.colors()
}

fn fill(edit palette: Palette) {
  claim succeeds

  palette.grow(palette.remaining())
}

fn weighted(weights: List<F64>, a: Appearance, b: Appearance) -> Distance {
  var total = 0.0
  for weight in weights { total += weight * (a.lightness - b.lightness).abs() }
  total
}

fn main() {
  Console.print("{around(colors.rgb(0x18, 0x80, 0x38), 3)}")
  // [#0066cc, #000000, #ee6600, #188038]

  kits = [colors.rgb(0xc8, 0, 0), colors.rgb(0, 0x78, 0), colors.rgb(0, 0, 0x5a)]
  var teams = Palette.new(
    white, 4.5, [:deuteranopia], kits, weighted([0.5, 0.5], _, _), reserved: [white], min_distance: 0.1,
  )
  fill(edit teams)
  Console.print("{teams.colors()}")  // [#00005a, #c80000]
}
END

# This machine's cache may hold proofs that a caller's wouldn't find.
export STET_CACHE="$work/cache"

# A release searches longer than this does, so passing here leaves a margin.
quietly stet prove --time-limit none
builds_and_releases
