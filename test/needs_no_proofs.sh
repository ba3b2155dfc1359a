#!/bin/sh
# A program that has no claims of its own never waits on a proof of the package's. Such a proof is
# made again for the caller's distance functions, so it can fail there though it passes here.
set -eu
. test/support/caller.sh

# This covers every guard, even in code that the program below doesn't reach.
guards=$(stet check -v palette.stet 2>&1)
echo "$guards" | grep -q 'proved, 0 remain; [0-9]* panics* on purpose$' || fail "$guards
palette.stet has a guard that only a claim can prove"

new_program every_call <<'END'
must only panic explicitly

import colors
import local/palette { Appearance, Distance, Palette, Vision, contrast_ratio, default_candidates }

const white = colors.rgb(255, 255, 255)
const black = colors.rgb(0, 0, 0)

fn scaled(scale: F64, a: Appearance, b: Appearance) -> Distance {
  Distance.of(scale * a.oklab_distance(b)) else panic("the scale isn't negative")
}

fn use(take palette: Palette) {
  palette.put_in(colors.rgb(0x18, 0x80, 0x38)) catch refusal { Console.print("{refusal}") }
  palette.grow(1) catch ran_out { Console.print("{ran_out}") }
  added = palette.add()
  closest = palette.closest_pair() else return
  Console.print("{palette.colors()} {added} {palette.remaining()} {closest.vision.name}")
}

fn main() {
  use(Palette.new(white, 3.0, [:protanopia, :deuteranopia, :tritanopia]))
  use(Palette.new(white, 3.0, Vision.all, default_candidates, scaled(2.0, _, _), [black], [white], 0.1))

  _ = Palette.new(white, 0.0, []) catch error { Console.print("{error}") }
  Console.print("{contrast_ratio(Vision.protanopia.simulate(black), white)}")
}
END
quietly stet prove --json
grep -q '"all_claims":\[\]' log || fail "$(tail -n 8 log | cut -c 1-300)
every_call: its release has to prove some of the package's claims"
quietly stet release
