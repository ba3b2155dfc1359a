// The machinery behind the public calls: finding the next pick, and keeping a palette's saved
// distances and closest pair up to date.

part of palette

// nearest is the distance to the nearest reserved or chosen colour. It's kept so that a pick only
// has to compare each candidate with one new colour.
type Candidate { swatch: Swatch, nearest: Distance }

// The prover can't see by itself that infinity is a Distance, but the build checks a constant.
const infinitely_far: Distance = F64.infinity()

// Returns a palette that has every setting but its starting colours. They've been checked already.
fn Palette.empty(
  background: Color,
  min_contrast: F64,
  deficiencies: [Vision],
  candidates: [Color],
  take distance: fn(Appearance, Appearance) -> Distance,
  reserved: [Color],
  min_distance: Distance,
) -> Palette {
  claim result.chosen.is_empty()
    and result.background == background
    and identical(result.min_contrast, min_contrast)
    and result.min_distance == min_distance
    and result.candidates == candidates
    and result.reserved == reserved
    and identical(result.judge, Judge.new(deficiencies, old distance))

  suitable = pool.suitable(candidates, background, min_contrast)
  var palette = Palette {
    background,
    min_contrast,
    min_distance,
    candidates: proof_only(candidates),
    reserved: [],
    judge: Judge.new(deficiencies, distance),
    chosen: [],
    protected: [],
    waiting: suitable.map(color => Candidate { swatch: Swatch.of(color), nearest: infinitely_far }),
    closest: none,
  }

  for color in reserved { palette.reserve(color) }

  palette
}

fn Palette.reserve(edit self, color: Color) {
  proved require @chosen.is_empty()
  claim identical(self, Palette { ..old self, reserved: @reserved, waiting: @waiting })
  claim @reserved == old @reserved + [color]

  make_way(
    edit @waiting,
    @judge,
    Swatch.of(color),
    find_waiting(@waiting, color),
    proof_only(@in_use()),
  )
  @reserved.push(color)

  // Nothing is chosen yet, so this is the last colour in use, as make_way took it to be.
  prove identical(in_use(@reserved, @chosen), (old self).in_use() + [color])
}

// Adds colours until it reaches the limit or runs out, and returns how many it added.
fn Palette.add_up_to(edit self, limit: Size) -> Size {
  claim result == min(limit, (old self).room())
  claim @has_grown_from(old self, result) and @has_spaced_picks(old @chosen.size)
  claim identical(some(self), (old self).after_adding(result))

  for done in 0..limit {
    invariant @has_grown_from(old self, done)
    invariant @has_spaced_picks(old @chosen.size)
    invariant identical(some(self), (old self).after_adding(done))

    _ = @add() catch _ { return done }
  }

  limit
}

// Returns the next pick's place among the waiting candidates, or none if they've run out.
fn Palette.find_next(self) -> Size? {
  claim if result is some(at) { at < @waiting.size }
  claim if result is some(at) {
    @is_next(@waiting[at].swatch.color) and @is_far_enough(@waiting[at].swatch.color)
  }

  claim if result is none { @has_run_out() }
  claim if @min_distance == 0.0 { (result is none) == @waiting.is_empty() }

  // Every available colour is waiting, so the saved distances show whether any is far enough.
  proof runs_out_if_all_are_near(self)

  // Of candidates that tie, this finds the first.
  at = try @waiting.find_max_by(candidate => candidate.nearest)
  proof farthest_is_next(self, at)
  proof nearest_decides(self, @waiting[at].swatch.color, @waiting[at].nearest)

  // If even the farthest is too close, so are the rest.
  if @waiting[at].nearest < @min_distance { none } else { at }
}

// Whether find_next would return this place. This is quicker, and stops at the first better rival.
fn Palette.is_next_at(self, at: Size) -> Bool {
  require at < @waiting.size
  claim result == (@find_next() == at)

  nearest = @waiting[at].nearest
  nearest >= @min_distance
    and @waiting[..at].all(other => other.nearest < nearest)
    and @waiting[at..].all(other => other.nearest <= nearest)
}

// Makes the next pick, which is at this place among the waiting candidates.
fn Palette.pick(edit self, at: Size) {
  require at < @waiting.size
  proved require @find_next() == at

  spec color = old @waiting[at].swatch.color

  claim @has_gained(old self, color)
  claim @waiting.size == old @waiting.size - 1
  claim @protects_as_due(old self, color)

  @choose(@waiting[at].swatch.color, at, @needs_protection())
}

// Makes a starting colour, or one that's put in, the palette's next.
fn Palette.choose_own(edit self, color: Color) {
  proved require @may_hold(color) and not @has_chosen(color)
  claim @has_gained(old self, color)
  claim @protects_as_due(old self, color)

  place = find_waiting(@waiting, color)
  @choose(color, place, @needs_protection() and place is some(at) and @is_next_at(at))
}

// Whether a colour is closer than the least distance to a protected one.
fn Palette.is_too_close(self, color: Color) -> Bool {
  claim result == not @is_far_from_protected(color)

  own = Swatch.of(color)
  @protected.any(other => @judge.gap(other, own).distance < @min_distance)
}

// Nothing can be closer than a least distance of 0. So such a palette protects no colour, and
// spares itself the time of finding them and measuring from them.
fn Palette.needs_protection(self) -> Bool { @min_distance > 0.0 }

// Makes a colour the palette's next. at is its place among the waiting candidates, if it has one,
// and protects says whether put_in is to keep the least distance from it.
//
// Picks and the caller's own colours all come through here, so a palette that's started from
// another's colours ends up in the same state.
fn Palette.choose(edit self, color: Color, at: Size?, protects: Bool) {
  require if at is some(position) { position < @waiting.size }
  proved require @may_hold(color) and not @has_chosen(color)
  proved require is_place_of(@waiting, color, at)
  claim @has_gained(old self, color)
  claim @waiting.size == old @waiting.size - Int(at is not none)
  claim every other: Color {
    @is_protected(other) == ((old self).is_protected(other) or (protects and other == color))
  }

  prove copies_waiting(@waiting, color) == Int(at is not none)

  swatch = Swatch.of(color)
  make_way(edit @waiting, @judge, swatch, at, proof_only(@in_use()))
  if protects { @protected.push(swatch) }
  @chosen.push(swatch)
  prove identical(in_use(@reserved, @chosen), (old self).in_use() + [color])

  prove every other: Color {
    (any each in @chosen { each.color == other })
      == ((old self).has_chosen(other) or other == color)
  }

  prove every other: Color {
    @chosen.count(each => each.color == other)
      == (old @chosen).count(each => each.color == other) + Int(other == color)
  }

  @closest = closest_with_newest(@judge, @chosen, @closest)
}

fn find_waiting(waiting: [Candidate], color: Color) -> Size? {
  claim if result is some(at) { at < waiting.size }

  waiting.find_where(candidate => candidate.swatch.color == color)
}

// Takes a newly chosen or reserved colour out of the waiting candidates, if it's one of them, and
// measures the rest from it. others is the colours that they've been measured from so far.
fn make_way(
  edit waiting: List<Candidate>,
  judge: Judge,
  newest: Swatch,
  at: Size?,
  others: ProofOnly<List<Color>>,
) {
  require if at is some(position) { position < waiting.size }
  proved require is_place_of(waiting, newest.color, at)
  proved require every candidate in waiting {
    is_nearest(judge, others, candidate.swatch.color, candidate.nearest)
  }

  claim every candidate in waiting {
    is_nearest(judge, others + [newest.color], candidate.swatch.color, candidate.nearest)
  }

  claim waiting.size == old waiting.size - Int(at is not none)
  claim every i, candidate in waiting {
    candidate.swatch.color
      == (old waiting)[if at is some(gone) and gone <= i { i + 1 } else { i }].swatch.color
  }

  claim every color: Color {
    copies_waiting(waiting, color)
      == copies_waiting(old waiting, color) - Int(at is not none and color == newest.color)
  }

  if at is some(position) { _ = waiting.remove(position) }
  for edit candidate in waiting {
    candidate.nearest = nearest_with_newest(judge, newest, candidate, others)
  }
}

// Returns a candidate's distance from its nearest colour, once newest joins the others.
fn nearest_with_newest(
  judge: Judge,
  newest: Swatch,
  candidate: Candidate,
  others: ProofOnly<List<Color>>,
) -> Distance {
  proved require is_nearest(judge, others, candidate.swatch.color, candidate.nearest)
  claim is_nearest(judge, others + [newest.color], candidate.swatch.color, result)

  distance = judge.gap(newest, candidate.swatch).distance
  nearest = if distance < candidate.nearest { distance } else { candidate.nearest }

  // These spare a caller's release a long search.
  prove judge.are_apart(newest.color, candidate.swatch.color, nearest)
  prove every other in others { judge.are_apart(other, candidate.swatch.color, nearest) }

  nearest
}

// Returns the closest pair, given what it was before the last colour was chosen.
fn closest_with_newest(judge: Judge, chosen: [Swatch], before: ClosestPair?) -> ClosestPair? {
  proved require chosen.size > 0 and is_closest(judge, chosen[..chosen.size - 1], before)
  claim is_closest(judge, chosen, result)

  later = chosen.size - 1
  var closest = before
  for earlier in 0..later {
    invariant is_closest_so_far(judge, chosen, earlier, closest)

    gap = judge.gap(chosen[earlier], chosen[later])
    if closest is some(pair) and pair.distance <= gap.distance { continue }
    closest = ClosestPair { earlier, later, distance: gap.distance, vision: gap.vision }
  }

  closest
}

// Only claims call the two functions below. They're ordinary code, since a claim can't edit a
// palette and so can't call pick or choose_own itself.

// Returns the palette as add would leave it, or none if the candidates have run out.
fn Palette.with_one_more(self) -> Palette? {
  claim if result is some(next) { next.waiting.size == @waiting.size - 1 }

  at = try @find_next()
  var next = copy self
  next.pick(at)
  next
}

// Returns the palette with one of the caller's own colours at its end.
fn Palette.with_color(self, color: Color) -> Palette {
  proved require @may_hold(color) and not @has_chosen(color)

  var next = copy self
  next.choose_own(color)
  next
}
