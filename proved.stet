// Laws about several calls. This file is only here for its proofs, and users can't import it.

import colors { Color }
import ./internals/judge
import ./palette { Appearance, Distance, Palette, RanOut, SetupError, Vision, contrast_ratio }

// Growing.

// Asking for some colours and then more gives the same palette as asking for them all at once.
pub fn grow_in_two_steps(start: Palette, first: Size, second: Size) -> Bool {
  require first + second <= start.remaining()
  claim succeeds and result

  var stepwise = copy start, at_once = copy start
  stepwise.grow(first)
  stepwise.grow(second)
  at_once.grow(first + second)
  proof counts_add_up(start, first, second)
  stepwise.colors() == at_once.colors()
}

proof fn counts_add_up(start: Palette, first: Int, second: Int) {
  require first >= 0, second >= 0
  claim if start.after_adding(first) is some(middle) {
    identical(middle.after_adding(second), start.after_adding(first + second))
  }

  if second > 0 { counts_add_up(start, first, second - 1) }
}

// Growing by one picks the same colour as add. With the law above, that makes each colour of any
// palette the one that add would have picked.
pub fn grow_picks_as_add_does(start: Palette) -> Bool {
  require start.remaining() > 0
  claim succeeds and result

  var grown = copy start, added = copy start
  grown.grow(1)
  pick = added.add()
  grown.colors() == start.colors() + [pick]
}

// The number remaining is exactly how many more single additions succeed: one succeeds unless that
// number is 0, and takes 1 from it.
pub fn remaining_counts_additions(start: Palette) -> Bool {
  claim result

  before = start.remaining()
  var next = copy start
  _ = next.add() catch _ { return before == 0 }
  before > 0 and next.remaining() == before - 1
}

// Picking and putting in, in any order.

// One call that can change a palette. Growing is the same as adding several times.
pub type Step = add | put_in(Color)

// Makes each call in turn, and carries on past those that fail.
//
// empty is the palette that this one began as, before it had any colours. Only the law on resuming
// needs to know that, so the others give none.
fn take_steps(edit palette: Palette, steps: [Step], empty: ProofOnly<Palette?>) {
  claim has_carried_on(old palette, palette)
  claim can_still_resume(old palette, palette, empty)

  for step in steps { take_step(edit palette, step, empty) }
}

fn take_step(edit palette: Palette, step: Step, empty: ProofOnly<Palette?>) {
  claim has_carried_on(old palette, palette)
  claim can_still_resume(old palette, palette, empty)

  spec before = palette
  match step {
    :add => {
      pick = palette.add() catch _ { return }

      // A new pick keeps away from every colour in use, and the protected ones are among those.
      prove every other: Color {
        if before.is_protected(other) { before.are_apart(other, pick, before.min_distance) }
      } by {
        prove before.in_use().has(other)
      }

      prove if empty is some(base) and before.follows_from(base) { palette.follows_from(base) } by {
        if empty is some(base) { before.follows_after_adding(base, 1) }
      }
    }
    :put_in(color) => palette.put_in(color) catch _ {}
  }
}

// Whether the earlier colours are all still there, those that were protected still are, and each
// new colour keeps the least distance from those.
spec fn has_carried_on(before: Palette, after: Palette) -> Bool {
  after.has_settings_of(before)
    and before.colors().size <= after.colors().size
    and (every at, color in before.colors() { after.colors()[at] == color })
    and every color: Color {
      if before.is_protected(color) {
        after.is_protected(color) and every later in before.colors().size..after.colors().size {
          after.are_apart(color, after.colors()[later], after.min_distance)
        }
      }
    }
}

// Whether the state still follows from the colours alone, and they could all be starting colours.
spec fn can_still_resume(before: Palette, after: Palette, empty: Palette?) -> Bool {
  (if empty is some(base) and before.follows_from(base) { after.follows_from(base) })
    and every color in after.colors() {
      color.alpha() == 255 or before.candidates.has(color) or before.colors().has(color)
    }
}

// A colour that's been put in keeps its place and is never picked, whatever calls come next.
pub fn own_color_is_never_picked(start: Palette, own: Color, steps: [Step]) -> Bool {
  claim result

  var palette = copy start
  palette.put_in(own) catch _ { return true }
  take_steps(edit palette, steps, proof_only(none))
  if palette.colors()[start.colors().size] != own { return false }

  pick = palette.add() catch _ { return true }
  pick != own
}

// No colour that comes after a pick is closer to it than the least distance, whether it's picked or
// put in. add claims the same of the earlier and reserved colours. With a least distance of 0,
// there's nothing to prove.
pub fn nothing_comes_near_a_pick(start: Palette, steps: [Step], later: Size) -> ProofOnly<Bool> {
  require start.min_distance > 0.0, later > start.colors().size
  claim result

  var palette = copy start
  pick = palette.add() catch _ { return proof_only(true) }
  prove palette.colors().size == start.colors().size + 1 and palette.is_protected(pick)
  take_steps(edit palette, steps, proof_only(none))

  color = palette.colors().get(later) else return proof_only(true)
  proof_only(palette.are_apart(pick, color, start.min_distance))
}

// The laws below say what a user is safe from, using only the calls that a user makes.

// A table can stand for any distance function that returns, so they hold for a caller's own too.
pub data Request {
  background: Color,
  min_contrast: F64,
  deficiencies: List<Vision>,
  candidates: List<Color>,
  distances: Map<(Color, Color), Distance>,
  starting: List<Color>,
  reserved: List<Color>,
  min_distance: F64,
  count: Size,
}

fn look_up(distances: Map<(Color, Color), Distance>, a: Appearance, b: Appearance) -> Distance {
  distances.get((a.color, b.color)) else 0.0
}

spec fn Request.has_viewer(self, viewer: Vision) -> Bool {
  viewer == :ordinary or @deficiencies.has(viewer)
}

spec fn Request.distance(self, earlier: Color, later: Color, viewer: Vision) -> F64 {
  look_up(
    @distances,
    Appearance.of(viewer.simulate(earlier)),
    Appearance.of(viewer.simulate(later)),
  )
}

// Whether a palette has this request's settings.
spec fn Request.describes(self, built: Palette) -> Bool {
  built.background == @background
    and built.min_contrast == @min_contrast
    and built.min_distance == @min_distance
    and built.candidates == @candidates
    and built.reserved == @reserved
    and (every viewer: Vision { built.allows_for(viewer) == @has_viewer(viewer) })
    and every earlier: Color {
      every later: Color {
        every viewer: Vision {
          built.distance(earlier, later, viewer) == @distance(earlier, later, viewer)
        }
      }
    }
}

spec fn Request.is_valid(self) -> Bool {
  1.0 <= @min_contrast <= 21.0
    and @background.alpha() == 255
    and (every color in @candidates { color.alpha() == 255 })
    and @min_distance >= 0.0
    and (every color in @reserved { color.alpha() == 255 })
    and (every color in @starting { color.alpha() == 255 and @may_hold(color) })
    and @starting.all_distinct(color => color)
}

spec fn Request.may_hold(self, color: Color) -> Bool {
  contrast_ratio(color, @background) >= @min_contrast and not @reserved.has(color)
}

spec fn Request.is_suitable(self, color: Color) -> Bool {
  @candidates.has(color) and @may_hold(color)
}

fn Request.start(self) -> Palette {
  Palette.new(
    @background,
    @min_contrast,
    @deficiencies,
    @candidates,
    look_up(@distances, _, _),
    @starting,
    @reserved,
    @min_distance,
  )
}

// Every request gets its colours or a refusal, and a valid one can only be refused with RanOut.
pub fn Request.build(self) -> Palette {
  claim never panics except [judge.outside_oklab]
  claim terminates
  claim if @is_valid() { succeeds or fails RanOut(_) } else { fails SetupError(_) }
  claim if succeeds {
    @describes(result) and result.has_spaced_picks(@starting.size)
  }

  var built = @start()
  built.grow(@count)
  built
}

// Which colours a user gets.

// Nobody gets too few colours, the same one twice, one that they didn't offer, one that they
// reserved, or one that's too faint. Their starting colours come first, in their order.
pub proof fn colors_are_as_requested(request: Request) {
  claim if request.build() returns built {
    built.colors().size == request.starting.size + request.count
      and (every at, color in request.starting { built.colors()[at] == color })
      and every color in built.colors() {
        (request.candidates.has(color) or request.starting.has(color))
          and request.may_hold(color)
          and built.colors().count(other => other == color) == 1
      }
  }
}

// No candidate that could have been picked is farther than the pick from its nearest reserved or
// chosen colour, and none that's as far comes before it in the pool.
pub proof fn no_better_candidate_is_passed_over(request: Request, at: Size) {
  require at < request.candidates.size

  spec rival = request.candidates[at]

  require request.may_hold(rival)

  claim if request.build() returns built
      and next_color(built) returns pick
      and not built.colors().has(rival)
      and rival != pick {
    any far: F64 {
      any near: F64 {
        request.is_nearest(built.colors(), pick, far)
          and request.is_nearest(built.colors(), rival, near)
          and (near < far or (near == far and request.candidates[..at].has(pick)))
      }
    }
  }

  if request.build() returns built
      and next_color(built) returns pick
      and not built.colors().has(rival)
      and rival != pick {
    prove built.is_available(rival)
    prove built.beats(pick, rival)
    prove every least: F64 {
      if built.is_nearest(pick, least) { request.is_nearest(built.colors(), pick, least) }
    } by {
      nearest_agrees(request, built, pick, least)
    }

    prove every least: F64 {
      if built.is_nearest(rival, least) { request.is_nearest(built.colors(), rival, least) }
    } by {
      // The same reason holds for the rival as for the pick.
      nearest_agrees(request, built, rival, least)
    }

    unfold built.beats(pick, rival)
  }
}

// Whether a distance is the least from any reserved or chosen colour to another, for any viewer.
spec fn Request.is_nearest(self, chosen: [Color], color: Color, least: F64) -> Bool {
  opaque
  others = @reserved + chosen
  if others.is_empty() { return least == F64.infinity() }
  (every other in others {
    every viewer: Vision {
      if @has_viewer(viewer) { least <= @distance(other, color, viewer) }
    }
  })
    and any other in others {
      any viewer: Vision {
        @has_viewer(viewer) and least == @distance(other, color, viewer)
      }
    }
}

fn next_color(palette: Palette) -> Color {
  claim if succeeds { palette.is_next(result) }

  var next = copy palette
  next.add()
}

proof fn nearest_agrees(request: Request, built: Palette, color: Color, least: F64) {
  require request.describes(built), built.is_nearest(color, least)
  claim request.is_nearest(built.colors(), color, least)

  prove identical(request.reserved + built.colors(), built.in_use())
  prove every other in built.in_use() { built.are_apart(other, color, least) }
  prove built.in_use().is_empty() or any other in built.in_use() {
    any viewer: Vision {
      built.allows_for(viewer) and least == built.distance(other, color, viewer)
    }
  }
}

// The least distance.

// No viewer finds a pick closer than the least distance to an earlier colour, whether that's a
// starting colour or another pick.
pub proof fn no_pick_is_near_another_color(
  request: Request,
  earlier: Size,
  pick: Size,
  viewer: Vision,
) {
  require earlier < pick, request.starting.size <= pick < request.starting.size + request.count
  require request.has_viewer(viewer)
  claim if request.build() returns built {
    request.distance(built.colors()[earlier], built.colors()[pick], viewer) >= request.min_distance
  }

  prove if request.build() returns built {
    built.are_apart(built.colors()[earlier], built.colors()[pick], built.min_distance)
  }
}

// Nor to a reserved colour.
pub proof fn no_pick_is_near_a_reserved_color(
  request: Request,
  reserved: Color,
  pick: Size,
  viewer: Vision,
) {
  require request.starting.size <= pick < request.starting.size + request.count
  require request.reserved.has(reserved), request.has_viewer(viewer)
  claim if request.build() returns built {
    request.distance(reserved, built.colors()[pick], viewer) >= request.min_distance
  }

  prove if request.build() returns built {
    built.colors().size == request.starting.size + request.count
  }

  prove if request.build() returns built {
    built.are_apart(reserved, built.colors()[pick], built.min_distance)
  }
}

// Running out.

// With no least distance, nobody is told that the candidates ran out, if their pool has enough
// different suitable colours besides those that they start from.
pub fn enough_candidates_are_enough(request: Request, offered: [Color]) {
  proved require request.is_valid() and request.count <= offered.size
  proved require request.min_distance == 0.0
  proved require offered.all_distinct(color => color)
  proved require every color in offered {
    request.is_suitable(color) and not request.starting.has(color)
  }

  claim succeeds

  var built = request.start()
  proof built.has_room_for(offered)
  built.grow(request.count)
}

// Nobody is told that the candidates ran out while one that they haven't had is far enough, for
// every viewer, from all of their colours and the reserved ones.
pub fn one_far_candidate_is_enough(request: Request, built: Palette, offered: Color) {
  proved require request.describes(built)
  proved require request.is_suitable(offered) and not built.colors().has(offered)
  proved require every other in request.reserved + built.colors() {
    every viewer: Vision {
      if request.has_viewer(viewer) {
        request.distance(other, offered, viewer) >= request.min_distance
      }
    }
  }

  claim succeeds

  prove identical(request.reserved + built.colors(), built.in_use())
  prove built.is_available(offered)
  prove built.is_far_enough(offered)

  var next = copy built
  _ = next.add()
}

// The closest pair.

// The report is of two real colours, as one of the viewers sees them.
pub proof fn closest_pair_is_real(request: Request) {
  claim if request.build() returns built and built.closest_pair() is some(pair) {
    chosen = built.colors()
    pair.earlier < pair.later < chosen.size
      and request.has_viewer(pair.vision)
      and pair.distance == request.distance(chosen[pair.earlier], chosen[pair.later], pair.vision)
  }
}

// No viewer finds two colours more alike than the report says.
pub proof fn no_pair_is_closer(request: Request, earlier: Size, later: Size, viewer: Vision) {
  require earlier < later < request.starting.size + request.count
  require request.has_viewer(viewer)
  claim if request.build() returns built {
    built.closest_pair() is some(pair)
      and pair.distance <= request.distance(built.colors()[earlier], built.colors()[later], viewer)
  }

  prove if request.build() returns built {
    built.colors().size == request.starting.size + request.count
  }

  prove if request.build() returns built {
    built.closest_pair() is some(pair)
      and built.are_apart(built.colors()[earlier], built.colors()[later], pair.distance)
  }
}

// Resuming from saved colours.

// Starting from a palette's colours, with the other settings the same, is never refused, and gives
// that very palette, whatever was picked or put in. So every later call has the same answer.
pub fn resuming_restores_the_palette(request: Request, steps: [Step]) -> ProofOnly<Bool> {
  claim succeeds and result

  start = request.start() catch _ { return proof_only(true) }
  empty = Request { ..request, starting: [] }.start()

  // The palettes here have the same settings, so they all begin as that empty one.
  prove every base: Palette {
    if empty.follows_from(base) { identical(empty, base) }
  }

  // Each call keeps this true, and the resumed palette has it too.
  prove start.follows_from(empty)

  var original = copy start
  original.grow(request.count) catch _ { return proof_only(true) }
  proof start.follows_after_adding(empty, request.count)
  prove every color in original.colors() { color.alpha() == 255 }
  take_steps(edit original, steps, proof_only(some(empty)))

  saved = Request { ..request, starting: original.colors() }
  prove saved.is_valid()
  resumed = saved.start()

  proof resumed.is_decided_by_colors(original, empty)

  proof_only(identical(resumed, original))
}
