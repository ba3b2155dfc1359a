// Chooses colours for things that people must tell apart, such as a chart's series or a game's
// teams.

pub module

// A caller's release checks this too, and may reject a guard that rests on the longer claims. So
// each guard has to follow from a plain `require` or a short claim (test/needs_no_proofs.sh).
must only panic explicitly

import colors { Color }
import ./internals/judge { Judge, Swatch }
import ./internals/light
import ./internals/pool
import ./internals/vision

// Ordinary vision, or a deficiency. `vision.simulate(color)` shows how a colour looks with it.
pub type Vision = vision.Vision

// What a distance function compares: a colour as one kind of vision sees it. It has that `color`,
// and its `lightness`, `a` and `b` in Oklab.
pub type Appearance = judge.Appearance

// What a distance function returns: a float that isn't negative or NaN.
pub type Distance = judge.Distance

// Why `Palette.new` refused its arguments.
pub type SetupError = pool.SetupError

// The colours that can be written as #rgb, apart from those that are nearly black. They start at a
// medium blue, and include black and white.
pub const default_candidates: List<Color> = pool.standard_candidates()

// More colours were wanted than there were suitable candidates left.
pub data RanOut { wanted: Size, remaining: Size }

RanOut is Shown {
  fn text(self) -> Text {
    "the palette ran out of suitable candidates: {@wanted} wanted, {@remaining} left"
  }
}

// Why `put_in` refused a colour.
pub type Refusal =
  | translucent(Color)
  | faint(Color)
  | repeated(Color)
  | reserved(Color)
  | too_close(Color)

Refusal is Shown {
  fn text(self) -> Text {
    match self {
      :translucent(color) => "the colour {color} isn't opaque"
      :faint(color) => "the colour {color} lacks the contrast"
      :repeated(color) => "the colour {color} is in the palette already"
      :reserved(color) => "the colour {color} is reserved"
      :too_close(color) => "the colour {color} is closer to a pick than the least distance"
    }
  }
}

// The two colours that are most alike, as positions in `colors()`, and the vision that sees them
// so.
pub data ClosestPair { earlier: Size, later: Size, distance: Distance, vision: Vision }

// The colours chosen so far, and the candidates for the next.
pub type Palette {
  pub readonly background: Color,
  pub readonly min_contrast: F64,
  pub readonly min_distance: Distance,
  // The caller's pool, exactly as it was given. It's only for the claims, and takes no memory.
  pub readonly candidates: ProofOnly<List<Color>>,
  pub readonly reserved: List<Color>,
  judge: Judge,
  chosen: List<Swatch>,
  // The chosen colours that put_in keeps the least distance from. It's empty if that distance is 0.
  picks: List<Swatch>,
  waiting: List<Candidate>,
  closest: ClosestPair?,
}
  // Each suitable candidate and each of the caller's own colours is there once, and no other colour
  // is.
  claim every color: Color {
    @copies_of(color) == if @is_suitable(color) or @has_chosen(color) { 1 } else { 0 }
  }

  claim every swatch in @chosen { @may_hold(swatch.color) }

  // The waiting candidates are in the caller's order, which decides ties.
  claim are_in_order(@candidates, @waiting)

  // Neither the saved distances nor the saved pair is ever out of date.
  claim every candidate in @waiting {
    is_nearest(@judge, @in_use(), candidate.swatch.color, candidate.nearest)
  }

  claim is_closest(@judge, @chosen, @closest)
  claim every pick in @picks { @has_chosen(pick.color) }

// nearest is the distance to the nearest reserved or chosen colour. It's kept so that a pick only
// has to compare each candidate with one new colour.
type Candidate { swatch: Swatch, nearest: Distance }

// The prover can't see by itself that infinity is a Distance, but the build checks a constant.
const infinitely_far: Distance = F64.infinity()

// Starts a palette. Ordinary vision is always allowed for, as well as the deficiencies.
//
// Of candidates that tie, the earlier is picked. With no starting or reserved colours they all tie
// for the first pick, so that's the first one with enough contrast.
//
// distance is given two colours as one kind of vision sees them, with the earlier chosen first.
//
// starting is the palette's first colours, which needn't be candidates. They count as chosen.
//
// reserved is colours that mean something else. They're never picked and aren't among the palette's
// colours, but picks are measured from them as if they'd been chosen before all the others.
//
// min_distance is the least that a pick may be from any chosen or reserved colour, with any vision
// that's allowed for. It doesn't apply to the starting colours.
pub fn Palette.new(
  background: Color,
  min_contrast: F64,
  deficiencies: [Vision],
  candidates: [Color] = default_candidates,
  take distance: fn(Appearance, Appearance) -> Distance = Appearance.oklab_distance,
  starting: [Color] = [],
  reserved: [Color] = [],
  min_distance: F64 = 0.0,
) -> Palette fails SetupError {
  claim never panics except [judge.outside_oklab]
  claim terminates
  claim succeeds
    == (pool.is_valid_setup(candidates, background, min_contrast)
      and min_distance >= 0.0
      and (every color in reserved { color.alpha() == 255 })
      and pool.is_valid_start(starting, reserved, background, min_contrast))

  claim if succeeds {
    identical(result.judge, Judge.new(deficiencies, old distance))
  }

  claim if succeeds {
    result.colors() == starting
      and result.background == background
      and result.min_contrast == min_contrast
      and result.min_distance == min_distance
      and result.candidates == candidates
      and result.reserved == reserved
  }

  // Besides the starting colours, exactly the unreserved candidates with enough contrast are there.
  claim if succeeds {
    every color: Color {
      (result.copies_of(color) > 0)
        == (starting.has(color)
          or (candidates.has(color)
            and contrast_ratio(color, background) >= min_contrast
            and not reserved.has(color)))
    }
  }

  // The state follows from the other settings and the colours alone.
  claim if succeeds {
    Palette.empty(
      background,
      min_contrast,
      deficiencies,
      candidates,
      old distance,
      reserved,
      min_distance,
    ) returns base and result.follows_from(base)
  }

  var palette = Palette.empty(
    background, min_contrast, deficiencies, candidates, distance, reserved, min_distance,
  )
  pool.check_starting(starting, reserved, background, min_contrast)

  spec empty = palette
  for done, color in starting {
    // Only the colours change from here on.
    invariant palette.has_settings_of(empty) and palette.reserved == reserved
    invariant palette.chosen.size == done
      and every i in 0..done { palette.chosen[i].color == starting[i] }

    // This is what lets a saved palette carry on.
    invariant palette.follows_from(empty)

    spec before = palette
    palette.choose_own(color)
    proof still_follows(empty, before, color, palette)
  }

  palette
}

// Returns a palette that has every setting but its starting colours.
fn Palette.empty(
  background: Color,
  min_contrast: F64,
  deficiencies: [Vision],
  candidates: [Color],
  take distance: fn(Appearance, Appearance) -> Distance,
  reserved: [Color],
  min_distance: F64,
) -> Palette fails SetupError {
  claim succeeds
    == (pool.is_valid_setup(candidates, background, min_contrast)
      and min_distance >= 0.0
      and every color in reserved { color.alpha() == 255 })

  claim if succeeds {
    result.chosen.is_empty()
      and result.background == background
      and identical(result.min_contrast, min_contrast)
      and result.min_distance == min_distance
      and result.candidates == candidates
      and result.reserved == reserved
      and identical(result.judge, Judge.new(deficiencies, old distance))
  }

  suitable = pool.suitable(candidates, background, min_contrast)
  least = Distance.of(min_distance) else fail SetupError.distance_out_of_range(min_distance)
  pool.check_reserved(reserved)

  var palette = Palette {
    background,
    min_contrast,
    min_distance: least,
    candidates: proof_only(candidates),
    reserved: [],
    judge: Judge.new(deficiencies, distance),
    chosen: [],
    picks: [],
    waiting: suitable.map(color => Candidate { swatch: Swatch.of(color), nearest: infinitely_far }),
    closest: none,
  }

  for color in reserved { palette.reserve(color) }

  palette
}

// Returns the starting colours, and then the others in the order that they were picked or put in.
pub fn Palette.colors(self) -> List<Color> {
  claim never panics
  claim result.size == @chosen.size and every i, color in result { color == @chosen[i].color }
  claim every color in result { contrast_ratio(color, @background) >= @min_contrast }
  claim every color in result { result.count(other => other == color) == 1 }

  @chosen.map(swatch => swatch.color)
}

// Returns how many more colours can be added. With a least distance, each pick can rule out other
// candidates, so this takes as long as making all of those picks.
pub fn Palette.remaining(self) -> Size {
  claim never panics except [judge.outside_oklab]
  claim terminates
  claim result == @room()

  if @min_distance == 0.0 { return @waiting.size }

  var trial = copy self
  trial.add_up_to(@waiting.size)
}

// Returns none until there are two colours. Of pairs that tie, it's the one that was completed
// first, and then the one with the earliest colour.
pub fn Palette.closest_pair(self) -> ClosestPair? {
  claim never panics
  claim is_closest(@judge, @chosen, result)

  @closest
}

// Adds one colour, and returns it.
pub fn Palette.add(edit self) -> Color fails RanOut {
  claim never panics except [judge.outside_oklab]
  claim terminates
  claim fails == ((old self).room() == 0)
  claim if fails RanOut(e) { e.wanted == 1 and e.remaining == 0 }
  claim if fails { identical(self, old self) } else { @colors() == (old self).colors() + [result] }
  claim if succeeds {
    (old self).is_next(result) and (old self).is_far_enough(result)
  }

  claim if fails { (old self).has_run_out() }
  claim if succeeds {
    @has_grown_from(old self, 1) and @has_spaced_picks(old @chosen.size)
  }

  claim if succeeds { identical(some(self), (old self).with_one_more()) }
  claim if succeeds {
    @has_picks_of(old self, result) and (@min_distance == 0.0 or @is_pick(result))
  }

  at = @find_next() else fail RanOut { wanted: 1, remaining: 0 }
  color = @waiting[at].swatch.color
  prove every other in @reserved { @are_apart(other, color, @min_distance) }
  prove every i, swatch in @chosen { @in_use()[@reserved.size + i] == swatch.color }
  prove every swatch in @chosen { @are_apart(swatch.color, color, @min_distance) }

  @pick(at)
  color
}

// Adds count more colours. If fewer than that remain, it fails and adds none.
pub fn Palette.grow(edit self, count: Size) fails RanOut {
  claim never panics except [judge.outside_oklab]
  claim terminates
  claim fails == (count > (old self).room())
  claim if fails RanOut(e) { e.wanted == count and e.remaining == (old self).room() }
  claim if fails { identical(self, old self) } else { @has_grown_from(old self, count) }
  claim if succeeds { @has_spaced_picks(old @chosen.size) }
  claim if succeeds { identical(some(self), (old self).after_adding(count)) }

  if @min_distance == 0.0 {
    if count > @waiting.size { fail RanOut { wanted: count, remaining: @waiting.size } }
    _ = @add_up_to(count)
  } else {
    // Only making the picks shows whether there are enough, so they're made on a copy.
    var trial = copy self
    added = trial.add_up_to(count)
    if added < count { fail RanOut { wanted: count, remaining: added } }
    self = trial
  }
}

// Puts one of the caller's own colours at the end of the palette. It needn't be a candidate, and
// from then on it counts as chosen. If it's refused, nothing changes.
//
// No pick may be closer than the least distance to another of the palette's colours, so a colour is
// refused if it's too close to a pick. It may be close to reserved colours, or the caller's own.
pub fn Palette.put_in(edit self, color: Color) fails Refusal {
  claim never panics except [judge.outside_oklab]
  claim terminates
  claim succeeds
    == (color.alpha() == 255
      and (old self).may_hold(color)
      and not (old self).has_chosen(color)
      and (old self).is_far_from_picks(color))

  claim if fails { identical(self, old self) } else { @colors() == (old self).colors() + [color] }
  claim @has_settings_of(old self) and @reserved == old @reserved
  claim if succeeds { identical(some(self), (old self).with_color(color)) }
  claim @has_picks_of(old self, color)
  claim if @is_pick(color) { (old self).is_pick(color) or (old self).would_pick(color) }

  if color.alpha() != 255 { fail :translucent(color) }
  if not (contrast_ratio(color, @background) >= @min_contrast) { fail :faint(color) }
  if @chosen.any(swatch => swatch.color == color) { fail :repeated(color) }
  if @reserved.has(color) { fail :reserved(color) }

  own = Swatch.of(color)
  if @picks.any(pick => @judge.gap(pick, own).distance < @min_distance) { fail :too_close(color) }

  @choose_own(color)
}

// Adds colours until it reaches the limit or runs out, and returns how many it added.
fn Palette.add_up_to(edit self, limit: Size) -> Size {
  claim result == min(limit, (old self).room())
  claim @has_grown_from(old self, result) and @has_spaced_picks(old @chosen.size)
  claim identical(some(self), (old self).after_adding(result))

  for done in 0..limit {
    invariant @has_grown_from(old self, done)
    invariant @has_spaced_picks(old @chosen.size)
    invariant identical(some(self), (old self).after_adding(done))

    _ = @add() catch _ { return done }
  }

  limit
}

// Returns the next pick's place among the waiting candidates, or none if they've run out.
fn Palette.find_next(self) -> Size? {
  claim if result is some(at) { at < @waiting.size }
  claim if result is some(at) {
    @is_next(@waiting[at].swatch.color) and @is_far_enough(@waiting[at].swatch.color)
  }

  claim if result is none { @has_run_out() }
  claim if @min_distance == 0.0 { (result is none) == @waiting.is_empty() }

  // Every available colour is waiting, so the saved distances show whether any is far enough.
  proof runs_out_if_all_are_near(self)

  // Of candidates that tie, this finds the first.
  at = try @waiting.find_max_by(candidate => candidate.nearest)
  proof farthest_is_next(self, at)
  proof nearest_decides(self, @waiting[at].swatch.color, @waiting[at].nearest)

  // If even the farthest is too close, so are the rest.
  if @waiting[at].nearest < @min_distance { none } else { at }
}

// Makes a starting colour, or one that's put in, the palette's next.
//
// Saved colours don't say which were picks. So that they still carry on as the original would, a
// colour counts as a pick if it's the one that add would have picked.
fn Palette.choose_own(edit self, color: Color) {
  proved require @may_hold(color) and not @has_chosen(color)
  claim @has_settings_of(old self) and @reserved == old @reserved
  claim @chosen.size == old @chosen.size + 1 and @chosen[@chosen.size - 1].color == color
  claim every i, swatch in old @chosen { @chosen[i].color == swatch.color }
  claim @has_picks_of(old self, color)
  claim if @is_pick(color) { (old self).is_pick(color) or (old self).would_pick(color) }

  place = find_waiting(@waiting, color)
  if @min_distance > 0.0 and place is some(at) and @is_next_at(at) {
    @pick(at)
  } else {
    @choose(color, place)
  }
}

// Whether find_next would return this place. This is quicker, and stops at the first better rival.
fn Palette.is_next_at(self, at: Size) -> Bool {
  require at < @waiting.size
  claim result == (@find_next() == at)

  nearest = @waiting[at].nearest
  nearest >= @min_distance
    and @waiting[..at].all(other => other.nearest < nearest)
    and @waiting[at..].all(other => other.nearest <= nearest)
}

// Makes the waiting candidate at this place the palette's next colour, as a pick.
fn Palette.pick(edit self, at: Size) {
  require at < @waiting.size

  spec color = old @waiting[at].swatch.color

  claim @has_settings_of(old self) and @reserved == old @reserved
  claim @chosen.size == old @chosen.size + 1 and @chosen[@chosen.size - 1].color == color
  claim every i, swatch in old @chosen { @chosen[i].color == swatch.color }
  claim @waiting.size == old @waiting.size - 1
  claim @has_picks_of(old self, color) and (@min_distance == 0.0 or @is_pick(color))

  swatch = @waiting[at].swatch
  @choose(swatch.color, at)
  if @min_distance > 0.0 { @picks.push(swatch) }
}

// Makes a colour the palette's next. at is its place among the waiting candidates, if it has one.
//
// Picks and the caller's own colours all come through here, so a palette that's started from
// another's colours ends up in the same state.
fn Palette.choose(edit self, color: Color, at: Size?) {
  require if at is some(position) { position < @waiting.size }
  proved require @may_hold(color) and not @has_chosen(color)
  proved require is_place_of(@waiting, color, at)
  claim @has_settings_of(old self) and @reserved == old @reserved
  claim @chosen.size == old @chosen.size + 1 and @chosen[@chosen.size - 1].color == color
  claim every i, swatch in old @chosen { @chosen[i].color == swatch.color }
  claim @waiting.size == old @waiting.size - Int(at is not none)
  claim identical(@picks, old @picks)

  prove copies_waiting(@waiting, color) == Int(at is not none)

  swatch = Swatch.of(color)
  make_way(edit @waiting, @judge, swatch, at, proof_only(@in_use()))
  @chosen.push(swatch)
  prove identical(in_use(@reserved, @chosen), (old self).in_use() + [color])

  prove every other: Color {
    (any each in @chosen { each.color == other })
      == ((old self).has_chosen(other) or other == color)
  }

  prove every other: Color {
    @chosen.count(each => each.color == other)
      == (old @chosen).count(each => each.color == other) + Int(other == color)
  }

  @closest = closest_with_newest(@judge, @chosen, @closest)
}

fn Palette.reserve(edit self, color: Color) {
  proved require @chosen.is_empty()
  claim @has_settings_of(old self) and @chosen.is_empty()
  claim @reserved == old @reserved + [color]

  make_way(
    edit @waiting,
    @judge,
    Swatch.of(color),
    find_waiting(@waiting, color),
    proof_only(@in_use()),
  )
  @reserved.push(color)

  // Nothing is chosen yet, so this is the last colour in use, as make_way took it to be.
  prove identical(in_use(@reserved, @chosen), (old self).in_use() + [color])
}

// Takes a newly chosen or reserved colour out of the waiting candidates, if it's one of them, and
// measures the rest from it. others is the colours that they've been measured from so far.
fn make_way(
  edit waiting: List<Candidate>,
  judge: Judge,
  newest: Swatch,
  at: Size?,
  others: ProofOnly<List<Color>>,
) {
  require if at is some(position) { position < waiting.size }
  proved require is_place_of(waiting, newest.color, at)
  proved require every candidate in waiting {
    is_nearest(judge, others, candidate.swatch.color, candidate.nearest)
  }

  claim every candidate in waiting {
    is_nearest(judge, others + [newest.color], candidate.swatch.color, candidate.nearest)
  }

  claim waiting.size == old waiting.size - Int(at is not none)
  claim every i, candidate in waiting {
    candidate.swatch.color
      == (old waiting)[if at is some(gone) and gone <= i { i + 1 } else { i }].swatch.color
  }

  claim every color: Color {
    copies_waiting(waiting, color)
      == copies_waiting(old waiting, color) - Int(at is not none and color == newest.color)
  }

  if at is some(position) { _ = waiting.remove(position) }
  for edit candidate in waiting {
    candidate.nearest = nearest_with_newest(judge, newest, candidate, others)
  }
}

// Returns a candidate's distance from its nearest colour, once newest joins the others.
fn nearest_with_newest(
  judge: Judge,
  newest: Swatch,
  candidate: Candidate,
  others: ProofOnly<List<Color>>,
) -> Distance {
  proved require is_nearest(judge, others, candidate.swatch.color, candidate.nearest)
  claim is_nearest(judge, others + [newest.color], candidate.swatch.color, result)

  distance = judge.gap(newest, candidate.swatch).distance
  nearest = if distance < candidate.nearest { distance } else { candidate.nearest }

  // These spare a caller's release a long search.
  prove judge.are_apart(newest.color, candidate.swatch.color, nearest)
  prove every other in others { judge.are_apart(other, candidate.swatch.color, nearest) }

  nearest
}

// Returns the closest pair, given what it was before the last colour was chosen.
fn closest_with_newest(judge: Judge, chosen: [Swatch], before: ClosestPair?) -> ClosestPair? {
  proved require chosen.size > 0 and is_closest(judge, chosen[..chosen.size - 1], before)
  claim is_closest(judge, chosen, result)

  later = chosen.size - 1
  var closest = before
  for earlier in 0..later {
    invariant is_closest_so_far(judge, chosen, earlier, closest)

    gap = judge.gap(chosen[earlier], chosen[later])
    if closest is some(pair) and pair.distance <= gap.distance { continue }
    closest = ClosestPair { earlier, later, distance: gap.distance, vision: gap.vision }
  }

  closest
}

fn find_waiting(waiting: [Candidate], color: Color) -> Size? {
  claim if result is some(at) { at < waiting.size }

  waiting.find_where(candidate => candidate.swatch.color == color)
}

// Returns the WCAG 2 contrast ratio of two colours, in either order. It goes from 1, for equal
// luminance, to 21, for black and white. Alpha is ignored.
pub fn contrast_ratio(a: Color, b: Color) -> F64 {
  claim never panics

  light.contrast_ratio(a, b)
}

// The claims above are written in terms of these definitions, which are never compiled.

pub spec fn Palette.is_suitable(self, color: Color) -> Bool {
  @candidates.has(color) and @may_hold(color)
}

// What's asked of picks and the caller's own colours alike.
pub spec fn Palette.may_hold(self, color: Color) -> Bool {
  contrast_ratio(color, @background) >= @min_contrast and not @reserved.has(color)
}

pub spec fn Palette.has_chosen(self, color: Color) -> Bool {
  any swatch in @chosen { swatch.color == color }
}

// The colours that picks are measured from.
pub spec fn Palette.in_use(self) -> [Color] { in_use(@reserved, @chosen) }

spec fn in_use(reserved: [Color], chosen: [Swatch]) -> [Color] {
  reserved + chosen.map(swatch => swatch.color)
}

// Whether a colour keeps the least distance from every colour in use.
pub spec fn Palette.is_far_enough(self, color: Color) -> Bool {
  every other in @in_use() { @are_apart(other, color, @min_distance) }
}

// Whether add would return this colour.
pub spec fn Palette.would_pick(self, color: Color) -> Bool {
  @find_next() is some(at) and @waiting[at].swatch.color == color
}

pub spec fn Palette.is_pick(self, color: Color) -> Bool {
  any pick in @picks { pick.color == color }
}

// Whether the picks are the same as before, except that the newest colour may have joined them.
pub spec fn Palette.has_picks_of(self, before: Palette, newest: Color) -> Bool {
  every color: Color {
    if before.is_pick(color) { @is_pick(color) } else { color == newest or not @is_pick(color) }
  }
}

// Whether a colour keeps the least distance from every pick.
pub spec fn Palette.is_far_from_picks(self, color: Color) -> Bool {
  every pick in @picks { @are_apart(pick.color, color, @min_distance) }
}

pub spec fn Palette.has_run_out(self) -> Bool {
  every color: Color {
    if @is_available(color) { not @is_far_enough(color) }
  }
}

// Whether each colour from a position on keeps the least distance from the reserved colours and the
// earlier ones.
pub spec fn Palette.has_spaced_picks(self, first: Size) -> Bool {
  every later in first..@chosen.size {
    (every other in @reserved { @are_apart(other, @chosen[later].color, @min_distance) })
      and every earlier in 0..later {
        @are_apart(@chosen[earlier].color, @chosen[later].color, @min_distance)
      }
  }
}

spec fn is_place_of(waiting: [Candidate], color: Color, at: Size?) -> Bool {
  position = at else return every candidate in waiting { candidate.swatch.color != color }
  position < waiting.size and waiting[position].swatch.color == color
}

spec fn are_in_order(candidates: [Color], waiting: [Candidate]) -> Bool {
  every later in 0..waiting.size {
    every earlier in 0..later {
      pool.position(candidates, waiting[earlier].swatch.color)
        < pool.position(candidates, waiting[later].swatch.color)
    }
  }
}

// Counts a colour among both the chosen colours and the waiting candidates.
pub spec fn Palette.copies_of(self, color: Color) -> Int {
  @chosen.count(swatch => swatch.color == color) + copies_waiting(@waiting, color)
}

spec fn copies_waiting(waiting: [Candidate], color: Color) -> Int {
  waiting.count(candidate => candidate.swatch.color == color)
}

// This leaves out the reserved colours, which Palette.new adds one at a time.
pub spec fn Palette.has_settings_of(self, other: Palette) -> Bool {
  @background == other.background
    and identical(@min_contrast, other.min_contrast)
    and identical(@min_distance, other.min_distance)
    and @candidates == other.candidates
    and identical(@judge, other.judge)
}

// Whether count candidates have moved to the end of the chosen colours, with the settings the same.
pub spec fn Palette.has_grown_from(self, before: Palette, count: Int) -> Bool {
  @has_settings_of(before)
    and @reserved == before.reserved
    and @room() == before.room() - count
    and @waiting.size == before.waiting.size - count
    and @chosen.size == before.chosen.size + count
    and (every i, swatch in before.chosen { i < @chosen.size and @chosen[i].color == swatch.color })
    and every color: Color { @copies_of(color) == before.copies_of(color) }
}

// Whether a distance is the least from any of the others to this colour, with any vision that's
// allowed for.
spec fn is_nearest(judge: Judge, others: [Color], color: Color, distance: F64) -> Bool {
  opaque
  if others.is_empty() { return distance == F64.infinity() }
  (every other in others { judge.are_apart(other, color, distance) }) and any other in others {
    any vision: Vision {
      judge.allows_for(vision) and distance == judge.color_distance(other, color, vision)
    }
  }
}

// Whether a colour is a candidate with enough contrast that isn't reserved or chosen.
pub spec fn Palette.is_available(self, color: Color) -> Bool {
  @is_suitable(color) and every swatch in @chosen { swatch.color != color }
}

// With no least distance, every available colour counts toward remaining.
pub proof fn Palette.has_room_for(self, wanted: [Color]) {
  require @min_distance == 0.0
  require wanted.all_distinct(color => color), every color in wanted { @is_available(color) }
  claim wanted.size <= @room()

  waiting = @waiting.map(candidate => candidate.swatch.color)
  pigeonhole(wanted, color => color, waiting)
}

// Whether a colour beats every other that's available. This speaks only of the caller's pool and
// the colours in use, and not of the waiting list or its saved distances.
pub spec fn Palette.is_next(self, color: Color) -> Bool {
  @is_available(color) and every rival: Color {
    if @is_available(rival) and rival != color { @beats(color, rival) }
  }
}

// Whether winner is farther than rival from its nearest colour in use, or as far and earlier in the
// pool.
pub spec fn Palette.beats(self, winner: Color, rival: Color) -> Bool {
  opaque
  is_earlier = pool.position(@candidates, winner) < pool.position(@candidates, rival)
  any far: F64 {
    any near: F64 {
      @is_nearest(winner, far)
        and @is_nearest(rival, near)
        and (near < far or (near == far and is_earlier))
    }
  }
}

proof fn nearest_decides(palette: Palette, color: Color, nearest: F64) {
  require palette.is_nearest(color, nearest)
  claim palette.is_far_enough(color) == (nearest >= palette.min_distance)

  unfold is_nearest(palette.judge, palette.in_use(), color, nearest)
}

proof fn runs_out_if_all_are_near(palette: Palette) {
  claim if every candidate in palette.waiting { candidate.nearest < palette.min_distance } {
    palette.has_run_out()
  }

  if every candidate in palette.waiting { candidate.nearest < palette.min_distance } {
    prove every color: Color {
      if palette.is_available(color) { not palette.is_far_enough(color) }
    } by {
      i = palette.waiting.find_where(other => other.swatch.color == color) else never
      nearest_decides(palette, color, palette.waiting[i].nearest)
    }
  }
}

spec fn is_first_farthest(waiting: [Candidate], at: Int) -> Bool {
  0 <= at < waiting.size
    and (every other in waiting { other.nearest <= waiting[at].nearest })
    and every earlier in 0..at { waiting[earlier].nearest < waiting[at].nearest }
}

proof fn farthest_is_next(palette: Palette, at: Size) {
  require is_first_farthest(palette.waiting, at)
  claim palette.is_next(palette.waiting[at].swatch.color)

  winner = palette.waiting[at].swatch.color
  prove every rival: Color {
    if palette.is_available(rival) and rival != winner { palette.beats(winner, rival) }
  } by {
    farthest_beats(palette, at, rival)
  }
}

proof fn farthest_beats(palette: Palette, at: Size, rival: Color) {
  require is_first_farthest(palette.waiting, at)
  require palette.is_available(rival), rival != palette.waiting[at].swatch.color
  claim palette.beats(palette.waiting[at].swatch.color, rival)

  // The rival is there once, and isn't chosen, so it's waiting.
  prove palette.copies_of(rival) == 1

  i = palette.waiting.find_where(other => other.swatch.color == rival) else never
  prove is_nearest(palette.judge, palette.in_use(), rival, palette.waiting[i].nearest)
  prove is_nearest(
    palette.judge,
    palette.in_use(),
    palette.waiting[at].swatch.color,
    palette.waiting[at].nearest,
  )
}

// Whether a report is of a real pair, and no pair is closer with any vision that's allowed for.
spec fn is_closest(judge: Judge, chosen: [Swatch], report: ClosestPair?) -> Bool {
  pair = report else return chosen.size < 2
  pair.earlier < pair.later < chosen.size
    and judge.allows_for(pair.vision)
    and pair.distance
      == judge.color_distance(chosen[pair.earlier].color, chosen[pair.later].color, pair.vision)
    and every later in 0..chosen.size {
      every earlier in 0..later {
        judge.are_apart(chosen[earlier].color, chosen[later].color, pair.distance)
      }
    }
}

// The same, when the last colour has been compared with only some of the others.
spec fn is_closest_so_far(judge: Judge, chosen: [Swatch], done: Int, report: ClosestPair?) -> Bool {
  pair = report else return chosen.size <= 2 and done == 0
  pair.earlier < pair.later < chosen.size
    and judge.allows_for(pair.vision)
    and pair.distance
      == judge.color_distance(chosen[pair.earlier].color, chosen[pair.later].color, pair.vision)
    and every later in 0..chosen.size {
      every earlier in 0..later {
        if later < chosen.size - 1 or earlier < done {
          judge.are_apart(chosen[earlier].color, chosen[later].color, pair.distance)
        }
      }
    }
}

// The palette after count calls of add, or none if one of them fails.
pub spec fn Palette.after_adding(self, count: Int) -> Palette? {
  if count <= 0 { return self }
  (try @after_adding(count - 1)).with_one_more()
}

// How many more calls of add would succeed.
pub spec fn Palette.room(self) -> Int {
  decreases @waiting.size
  claim 0 <= result <= @waiting.size

  if @min_distance == 0.0 { return @waiting.size }
  next = @with_one_more() else return 0
  1 + next.room()
}

// A claim can't call add itself, since that edits the palette.
fn Palette.with_one_more(self) -> Palette? {
  claim if result is some(next) { next.waiting.size == @waiting.size - 1 }

  at = try @find_next()
  var next = copy self
  next.pick(at)
  next
}

// Whether this is exactly what an empty palette becomes when it's given these colours in turn.
pub spec fn Palette.follows_from(self, empty: Palette) -> Bool {
  identical(some(self), empty.after_choosing(@chosen.map(swatch => swatch.color)))
}

spec fn Palette.after_choosing(self, list: [Color]) -> Palette? {
  last = list.last() else return self
  before = try @after_choosing(list[..list.size - 1])
  if before.may_hold(last) and not before.has_chosen(last) { before.with_color(last) } else { none }
}

fn Palette.with_color(self, color: Color) -> Palette? {
  proved require @may_hold(color) and not @has_chosen(color)

  var next = copy self
  next.choose_own(color)
  next
}

proof fn still_follows(empty: Palette, before: Palette, color: Color, after: Palette) {
  require before.follows_from(empty), before.may_hold(color), not before.has_chosen(color)
  require identical(some(after), before.with_color(color))
  claim after.follows_from(empty)

  spec list = after.chosen.map(swatch => swatch.color)
  prove identical(list[..list.size - 1], before.chosen.map(swatch => swatch.color))
}

// A pick leaves the same state as the same colour would have as a starting colour.
pub proof fn Palette.follows_after_adding(self, empty: Palette, count: Int) {
  require @follows_from(empty)
  claim if @after_adding(count) is some(grown) { grown.follows_from(empty) }

  if count > 0 {
    @follows_after_adding(empty, count - 1)
    if @after_adding(count - 1) is some(before) and before.with_one_more() is some(after) {
      pick_follows(empty, before, after)
    }
  }
}

proof fn pick_follows(empty: Palette, before: Palette, after: Palette) {
  require before.follows_from(empty), identical(some(after), before.with_one_more())
  claim after.follows_from(empty)

  at = before.find_next() else never
  color = before.waiting[at].swatch.color
  prove find_waiting(before.waiting, color) == at
  still_follows(empty, before, color, after)
}

// Two palettes that follow from the same one, and have the same colours, are the same in every way.
pub proof fn Palette.is_decided_by_colors(self, other: Palette, empty: Palette) {
  require @follows_from(empty), other.follows_from(empty), @colors() == other.colors()
  claim identical(self, other)

  prove identical(@chosen.map(swatch => swatch.color), other.chosen.map(swatch => swatch.color))
}

// Whether two colours are at least this far apart with every vision that's allowed for.
pub spec fn Palette.are_apart(self, earlier: Color, later: Color, least: F64) -> Bool {
  @judge.are_apart(earlier, later, least)
}

pub spec fn Palette.distance(self, earlier: Color, later: Color, vision: Vision) -> F64 {
  @judge.color_distance(earlier, later, vision)
}

pub spec fn Palette.allows_for(self, vision: Vision) -> Bool { @judge.allows_for(vision) }

pub spec fn Palette.is_nearest(self, color: Color, distance: F64) -> Bool {
  is_nearest(@judge, @in_use(), color, distance)
}
