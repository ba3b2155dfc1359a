// Laws about several calls. This file is only here for its proofs, and users can't import it.

import colors { Color }
import ./palette { Appearance, Distance, Palette, Vision, contrast_ratio }

// Asking for some colours and then more gives the same palette as asking for them all at once.
pub fn grow_in_two_steps(start: Palette, first: Size, second: Size) -> Bool {
  require first + second <= start.remaining()
  claim succeeds and result

  var stepwise = copy start, at_once = copy start
  stepwise.grow(first)
  stepwise.grow(second)
  at_once.grow(first + second)
  proof counts_add_up(start, first, second)
  stepwise.colors() == at_once.colors()
}

proof fn counts_add_up(start: Palette, first: Int, second: Int) {
  require first >= 0, second >= 0
  claim if start.after_adding(first) is some(middle) {
    identical(middle.after_adding(second), start.after_adding(first + second))
  }

  if second > 0 { counts_add_up(start, first, second - 1) }
}

// The laws below say what a user is safe from, using only the calls that a user makes.

// A table can stand for any distance function, so they hold for a caller's own too.
pub data Request {
  background: Color,
  min_contrast: F64,
  deficiencies: List<Vision>,
  candidates: List<Color>,
  distances: Map<(Color, Color), Distance>,
  count: Size,
}

fn look_up(distances: Map<(Color, Color), Distance>, a: Appearance, b: Appearance) -> Distance {
  distances.get((a.color, b.color)) else 0.0
}

spec fn Request.has_viewer(self, viewer: Vision) -> Bool {
  viewer == :ordinary or @deficiencies.has(viewer)
}

spec fn Request.distance(self, earlier: Color, later: Color, viewer: Vision) -> F64 {
  look_up(
    @distances,
    Appearance.of(viewer.simulate(earlier)),
    Appearance.of(viewer.simulate(later)),
  )
}

fn Request.build(self) -> Palette {
  claim if succeeds {
    every earlier: Color {
      every later: Color {
        every viewer: Vision {
          result.distance(earlier, later, viewer) == @distance(earlier, later, viewer)
        }
      }
    }
  }

  distance = look_up(@distances, _, _)
  var built = Palette.new(@background, @min_contrast, @deficiencies, @candidates, distance)
  built.grow(@count)
  built
}

// Nobody gets too few colours, one that they didn't offer, or one that's too faint.
pub proof fn colors_are_as_requested(request: Request) {
  claim if request.build() returns built {
    built.colors().size == request.count and every color in built.colors() {
      request.candidates.has(color)
        and contrast_ratio(color, request.background) >= request.min_contrast
    }
  }
}

// No viewer finds two colours more alike than the report says.
pub proof fn no_pair_is_closer(request: Request, earlier: Size, later: Size, viewer: Vision) {
  require earlier < later < request.count
  require request.has_viewer(viewer)
  claim if request.build() returns built {
    built.closest_pair() is some(pair)
      and pair.distance <= request.distance(built.colors()[earlier], built.colors()[later], viewer)
  }

  prove if request.build() returns built {
    built.closest_pair() is some(pair)
      and built.are_apart(built.colors()[earlier], built.colors()[later], pair.distance)
  }
}
