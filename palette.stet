// Chooses colours for things that people must tell apart, such as a chart's series or a game's
// teams.
//
// This file has the public calls. Its parts have the machinery of choosing, the definitions that
// the claims use, and the lemmas that prove them.

pub module

part parts/choosing, parts/definitions, parts/lemmas

// A caller's release checks this too, and may reject a guard that rests on the longer claims. So
// each guard has to follow from a plain `require` or a short claim (test/needs_no_proofs.sh).
must only panic explicitly

import colors { Color }
import ./internals/defaults
import ./internals/judge { Judge, Swatch }
import ./internals/light
import ./internals/pool
import ./internals/refusals
import ./internals/vision

// Ordinary vision, or a deficiency. `vision.simulate(color)` shows how a colour looks with it.
pub type Vision = vision.Vision

// What a distance function compares: a colour as one kind of vision sees it. It has that `color`,
// and its `lightness`, `a` and `b` in Oklab.
pub type Appearance = judge.Appearance

// What a distance function returns: a float that isn't negative or NaN.
pub type Distance = judge.Distance

// Why `Palette.new` refused its arguments.
pub type SetupError = refusals.SetupError

// The colours that can be written as #rgb, apart from those that are nearly black. They start at a
// medium blue, and include black and white.
pub const default_candidates: List<Color> = defaults.default_candidates()

// More colours were wanted than there were suitable candidates left.
pub data RanOut { wanted: Size, remaining: Size }

RanOut is Shown {
  fn text(self) -> Text {
    "the palette ran out of suitable candidates: {@wanted} wanted, {@remaining} left"
  }
}

// Why `put_in` refused a colour.
pub type Refusal = refusals.Refusal

// The two colours that are most alike, as positions in `colors()`, and the vision that sees them
// so.
pub data ClosestPair { earlier: Size, later: Size, distance: Distance, vision: Vision }

// The colours chosen so far, and the candidates for the next.
//
// A chosen colour is any that's in the palette. It's either a pick, which the package chose, or one
// of the caller's own, which was a starting colour or was put in.
pub type Palette {
  pub readonly background: Color,
  pub readonly min_contrast: F64,
  pub readonly min_distance: Distance,
  // The caller's pool, exactly as it was given. It's only for the claims, and takes no memory.
  pub readonly candidates: ProofOnly<List<Color>>,
  pub readonly reserved: List<Color>,
  judge: Judge,
  chosen: List<Swatch>,
  // The chosen colours that put_in keeps the least distance from (see would_protect).
  protected: List<Swatch>,
  waiting: List<Candidate>,
  closest: ClosestPair?,
}
  // Each suitable candidate and each of the caller's own colours is there once, and no other colour
  // is.
  claim every color: Color {
    @copies_of(color) == if @is_suitable(color) or @has_chosen(color) { 1 } else { 0 }
  }

  claim every swatch in @chosen { @may_hold(swatch.color) }

  // The waiting candidates are in the caller's order, which decides ties.
  claim are_in_order(@candidates, @waiting)

  // Neither the saved distances nor the saved pair is ever out of date.
  claim every candidate in @waiting {
    is_nearest(@judge, @in_use(), candidate.swatch.color, candidate.nearest)
  }

  claim is_closest(@judge, @chosen, @closest)
  claim every swatch in @protected { @has_chosen(swatch.color) }

// Starts a palette. Ordinary vision is always allowed for, as well as the deficiencies.
//
// Of candidates that tie, the earlier is picked. With no starting or reserved colours they all tie
// for the first pick, so that's the first one with enough contrast.
//
// distance is given two colours as one kind of vision sees them, with the earlier chosen first.
//
// starting is the palette's first colours, which needn't be candidates. They count as chosen.
//
// reserved is colours that mean something else. They're never picked and aren't among the palette's
// colours, but picks are measured from them as if they'd been chosen before all the others.
//
// min_distance is the least that a pick may be from any chosen or reserved colour, with any vision
// that's allowed for. It doesn't apply to the starting colours.
pub fn Palette.new(
  background: Color,
  min_contrast: F64,
  deficiencies: [Vision],
  candidates: [Color] = default_candidates,
  take distance: fn(Appearance, Appearance) -> Distance = Appearance.oklab_distance,
  starting: [Color] = [],
  reserved: [Color] = [],
  min_distance: F64 = 0.0,
) -> Palette fails SetupError {
  claim never panics except [judge.outside_oklab]
  claim terminates
  claim succeeds == refusals.is_valid_setup(
    background, min_contrast, candidates, starting, reserved, min_distance,
  )

  claim if succeeds {
    identical(result.judge, Judge.new(deficiencies, old distance))
  }

  claim if succeeds {
    result.colors() == starting
      and result.background == background
      and result.min_contrast == min_contrast
      and result.min_distance == min_distance
      and result.candidates == candidates
      and result.reserved == reserved
  }

  // Besides the starting colours, exactly the unreserved candidates with enough contrast are there.
  claim if succeeds {
    every color: Color {
      (result.copies_of(color) > 0)
        == (starting.has(color)
          or (candidates.has(color)
            and contrast_ratio(color, background) >= min_contrast
            and not reserved.has(color)))
    }
  }

  // The state follows from the other settings and the colours alone. A proof that uses this also
  // has to know that the empty palette can be made, which is the first of the two claims.
  claim if succeeds {
    Palette.empty(
      background,
      min_contrast,
      deficiencies,
      candidates,
      old distance,
      reserved,
      min_distance,
    ) returns _
  }

  claim if succeeds {
    base = Palette.empty(
      background,
      min_contrast,
      deficiencies,
      candidates,
      old distance,
      reserved,
      min_distance,
    )
    result.follows_from(base)
  }

  least =
    refusals.check_setup(background, min_contrast, candidates, starting, reserved, min_distance)
  var palette =
    Palette.empty(background, min_contrast, deficiencies, candidates, distance, reserved, least)

  spec empty = palette
  for done, color in starting {
    // Only the colours change from here on.
    invariant palette.has_settings_of(empty)
    invariant palette.chosen.size == done
      and every i in 0..done { palette.chosen[i].color == starting[i] }

    // This is what lets a saved palette carry on.
    invariant palette.follows_from(empty)

    spec before = palette
    palette.choose_own(color)
    proof still_follows(empty, before, color, palette)
  }

  palette
}

// Returns the starting colours, and then the others in the order that they were picked or put in.
pub fn Palette.colors(self) -> List<Color> {
  claim never panics
  claim result.size == @chosen.size and every i, color in result { color == @chosen[i].color }
  claim every color in result { contrast_ratio(color, @background) >= @min_contrast }
  claim every color in result { result.count(other => other == color) == 1 }

  @chosen.map(swatch => swatch.color)
}

// Returns how many more colours can be added. With a least distance, each pick can rule out other
// candidates, so this takes as long as making all of those picks.
pub fn Palette.remaining(self) -> Size {
  claim never panics except [judge.outside_oklab]
  claim terminates
  claim result == @room()

  if @min_distance == 0.0 { return @waiting.size }

  var trial = copy self
  trial.add_up_to(@waiting.size)
}

// Returns none until there are two colours. Of pairs that tie, it's the one that was completed
// first, and then the one with the earliest colour.
pub fn Palette.closest_pair(self) -> ClosestPair? {
  claim never panics
  claim is_closest(@judge, @chosen, result)

  @closest
}

// Adds one colour, and returns it.
pub fn Palette.add(edit self) -> Color fails RanOut {
  claim never panics except [judge.outside_oklab]
  claim terminates
  claim fails == ((old self).room() == 0)
  claim if fails RanOut(e) { e.wanted == 1 and e.remaining == 0 }
  claim if fails { identical(self, old self) and (old self).has_run_out() }
  claim if succeeds {
    (old self).is_next(result)
      and (old self).is_far_enough(result)
      and (old self).would_pick(result)
      and @colors() == (old self).colors() + [result]
      and @has_grown_from(old self, 1)
      and @has_spaced_picks(old @chosen.size)
      and @protects_as_due(old self, result)
      and identical(some(self), (old self).with_one_more())
  }

  at = @find_next() else fail RanOut { wanted: 1, remaining: 0 }
  color = @waiting[at].swatch.color
  prove every other in @reserved { @are_apart(other, color, @min_distance) }
  prove every i, swatch in @chosen { @in_use()[@reserved.size + i] == swatch.color }
  prove every swatch in @chosen { @are_apart(swatch.color, color, @min_distance) }

  @pick(at)
  color
}

// Adds count more colours. If fewer than that remain, it fails and adds none.
pub fn Palette.grow(edit self, count: Size) fails RanOut {
  claim never panics except [judge.outside_oklab]
  claim terminates
  claim fails == (count > (old self).room())
  claim if fails RanOut(e) { e.wanted == count and e.remaining == (old self).room() }
  claim if fails { identical(self, old self) } else { @has_grown_from(old self, count) }
  claim if succeeds { @has_spaced_picks(old @chosen.size) }
  claim if succeeds { identical(some(self), (old self).after_adding(count)) }

  if @min_distance == 0.0 {
    if count > @waiting.size { fail RanOut { wanted: count, remaining: @waiting.size } }
    _ = @add_up_to(count)
  } else {
    // Only making the picks shows whether there are enough, so they're made on a copy.
    var trial = copy self
    added = trial.add_up_to(count)
    if added < count { fail RanOut { wanted: count, remaining: added } }
    self = trial
  }
}

// Puts one of the caller's own colours at the end of the palette. It needn't be a candidate, and
// from then on it counts as chosen. If it's refused, nothing changes.
//
// No pick may be closer than the least distance to another of the palette's colours, so a colour is
// refused if it's too close to a pick. The same goes for one of the caller's own that add would
// have picked in its place. It may be close to the caller's other colours, and to reserved ones.
pub fn Palette.put_in(edit self, color: Color) fails Refusal {
  claim never panics except [judge.outside_oklab]
  claim terminates
  claim succeeds
    == (color.alpha() == 255
      and (old self).may_hold(color)
      and not (old self).has_chosen(color)
      and (old self).is_far_from_protected(color))

  claim if fails { identical(self, old self) } else { @colors() == (old self).colors() + [color] }
  claim @has_settings_of(old self)
  claim if succeeds {
    @protects_as_due(old self, color) and identical(self, (old self).with_color(color))
  }

  fault = refusals.find_fault(color, @background, @min_contrast, @reserved, () => {
    @chosen.any(swatch => swatch.color == color)
  })

  if fault is some(found) { fail found.as_refusal(color) }
  if @is_too_close(color) { fail :too_close(color) }

  @choose_own(color)
}

// Returns the WCAG 2 contrast ratio of two colours, in either order. It goes from 1, for equal
// luminance, to 21, for black and white. Alpha is ignored.
pub fn contrast_ratio(a: Color, b: Color) -> F64 {
  claim never panics

  light.contrast_ratio(a, b)
}
