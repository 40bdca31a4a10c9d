// Divides an edge into visible and hidden stretches, given the shadows that nearer faces cast on
// it.

// Places along an edge are whole numbers, from 0 at its start to `whole` at its end. That's as fine
// as an F64 fraction can be, and it converts to one exactly.
pub const whole = 1 << 52

pub type Place = Int where 0 <= it <= whole

pub type Visibility = visible | hidden

// A part of an edge.
pub data Span { from: Place, to: Place } where from < to

// The part of an edge that one face covers.
pub type Shadow = Span

pub data Stretch { from: Place, to: Place, visibility: Visibility }

pub fn Stretch.ends(self, is_reversed: Bool) -> (Place, Place) {
  if is_reversed { (@to, @from) } else { (@from, @to) }
}

pub fn place_at(fraction: F64) -> Place {
  (fraction * F64(whole)).to_int(0, whole) else panic("a fraction is from 0 to 1")
}

pub fn fraction_at(place: Place) -> F64 { F64(place) / F64(whole) }

// Returns the part of an edge that's between two fractions, which may be past its ends.
pub fn Span.between(from: F64, to: F64) -> Span? {
  (start, end) = (place_at(from.clamp(0.0, 1.0)), place_at(to.clamp(0.0, 1.0)))
  if start < end { Span { from: start, to: end } } else { none }
}

// `x` is a fraction of the edge, which is measured from its far end if `is_reversed`.
pub spec fn Span.has_fraction(self, x: F64, is_reversed: Bool) -> Bool {
  if is_reversed {
    return fraction_at(whole - @to) <= x < fraction_at(whole - @from)
  }

  fraction_at(@from) <= x < fraction_at(@to)
}

// Takes a place along the span, and returns it as a place along the whole edge.
pub fn Span.place_at(self, place: Place) -> Place {
  claim @from <= result <= @to and (place < whole or result == @to)

  @from + Int(i128(@to - @from) * place / whole)
}

// The stretches run from 0 to `end`, each beginning where the one before it ends.
pub spec fn tiles(stretches: [Stretch], end: Int) -> Bool {
  if stretches.size == 0 { return end == 0 }
  stretches[0].from == 0
    and stretches[stretches.size - 1].to == end
    and (every stretch in stretches { stretch.from < stretch.to })
    and every i in 1..stretches.size { stretches[i - 1].to == stretches[i].from }
}

pub spec fn alternates(stretches: [Stretch]) -> Bool {
  every i in 1..stretches.size { stretches[i - 1].visibility != stretches[i].visibility }
}

// How many of the stretches have the step from `place` to the next one.
pub spec fn times_covered(stretches: [Stretch], place: Int) -> Int {
  stretches.count(stretch => stretch.from <= place < stretch.to)
}

pub spec fn is_near_shadow(shadows: [Shadow], place: Int, slack: Int) -> Bool {
  any shadow in shadows { shadow.from - slack <= place < shadow.to + slack }
}

// Between them, the shadows cover all of the span.
spec fn fill(shadows: [Shadow], span: Span) -> Bool {
  every place in span.from..span.to { is_near_shadow(shadows, place, 0) }
}

// No visible stretch overlaps the span.
pub spec fn is_dark(stretches: [Stretch], span: Span) -> Bool {
  every stretch in stretches {
    stretch.visibility == :hidden or span.to <= stretch.from or stretch.to <= span.from
  }
}

spec fn is_hidden_only_near(stretches: [Stretch], shadows: [Shadow], slack: Int) -> Bool {
  every stretch in stretches {
    if stretch.visibility == :hidden {
      every place in stretch.from..stretch.to { is_near_shadow(shadows, place, slack) }
    }
  }
}

spec fn hides_only(stretches: [Stretch], runs: [Shadow], slack: Int) -> Bool {
  every stretch in stretches {
    if stretch.visibility == :hidden {
      any run in runs {
        run.from - slack <= stretch.from and stretch.to <= run.to + slack
      }
    }
  }
}

spec fn are_apart(runs: [Shadow], slack: Int) -> Bool {
  every i in 0..runs.size {
    every j in 0..i { runs[j].to + slack < runs[i].from }
  }
}

// Returns an edge's stretches in order. A gap or a shadow that's no longer than `slack` is put down
// to rounding, and takes on the visibility of what's around it.
pub fn divide(take shadows: List<Shadow>, slack: Place) -> List<Stretch> {
  claim tiles(result, whole) and alternates(result)
  claim every place in 0..whole { times_covered(result, place) == 1 }

  // Nothing shows through a shadow, and nothing is hidden without one.
  claim every shadow in old shadows { shadow.to - shadow.from <= slack or is_dark(result, shadow) }
  claim is_hidden_only_near(result, old shadows, slack)

  // Nor does anything show through the seam where shadows meet.
  claim every span: Span {
    if span.to - span.from > slack and fill(old shadows, span) { is_dark(result, span) }
  }

  shadows.sort_by_int(shadow => shadow.from)
  runs = merge(shadows, slack)
  prove every run in runs {
    every place in run.from - slack..run.to + slack { is_near_shadow(old shadows, place, slack) }
  }

  prove every span: Span {
    if fill(old shadows, span) {
      any run in runs { run.from <= span.from and span.to <= run.to }
    }
  } by {
    one_run_fills(runs, span, slack)
  }

  fill_between(runs, slack)
}

proof fn one_run_fills(runs: [Shadow], span: Span, slack: Place) {
  require are_apart(runs, slack), fill(runs, span)
  claim any run in runs { run.from <= span.from and span.to <= run.to }

  prove is_near_shadow(runs, span.from, 0)

  if runs.first_where(run => run.from <= span.from < run.to) is some(run) and run.to < span.to {
    prove is_near_shadow(runs, run.to, 0)
  }
}

// Makes a hidden stretch of each run of shadow that's longer than `slack`, and visible ones
// between.
fn fill_between(runs: [Shadow], slack: Place) -> List<Stretch> {
  proved require are_apart(runs, slack)
  claim tiles(result, whole) and alternates(result)
  claim every place in 0..whole { times_covered(result, place) == 1 }
  claim every run in runs { run.to - run.from <= slack or is_dark(result, run) }
  claim hides_only(result, runs, slack)

  var stretches = List<Stretch>(), done: Place = 0
  for at, run in runs {
    invariant tiles(stretches, done) and alternates(stretches)
    invariant every place in 0..whole { times_covered(stretches, place) == Int(place < done) }
    invariant done == 0 or every later in runs[at..] { done + slack < later.from }
    invariant done == 0 or stretches[stretches.size - 1].visibility == :hidden
    invariant every stretch in stretches { stretch.to <= done }
    invariant every past in runs[..at] {
      past.to - past.from <= slack or (past.to <= done and is_dark(stretches, past))
    }

    if run.to - run.from <= slack { continue }
    from = if run.from <= slack { 0 } else { run.from }
    if done < from {
      stretches.push(Stretch { from: done, to: from, visibility: :visible })
    }

    done = if whole - run.to <= slack { whole } else { run.to }
    stretches.push(Stretch { from, to: done, visibility: :hidden })
  }

  if done < whole {
    stretches.push(Stretch { from: done, to: whole, visibility: :visible })
  }

  stretches
}

// Joins the shadows that overlap or come within `slack` of each other.
fn merge(shadows: [Shadow], slack: Place) -> List<Shadow> {
  proved require every i in 0..shadows.size {
    every j in 0..i { shadows[j].from <= shadows[i].from }
  }

  claim are_apart(result, slack)
  claim every shadow in shadows {
    any run in result { run.from <= shadow.from and shadow.to <= run.to }
  }

  claim every run in result {
    every place in run.from - slack..run.to + slack { is_near_shadow(shadows, place, slack) }
  }

  var runs = List<Shadow>()
  for shadow in shadows {
    if runs.last() is some(run) and shadow.from - run.to <= slack {
      runs[runs.size - 1] = Shadow { from: run.from, to: max(run.to, shadow.to) }
    } else {
      runs.push(shadow)
    }
  }

  runs
}

// Takes the stretches of an edge's kept part, and returns them with places along the whole edge.
pub fn fit_into(kept: Span, take stretches: List<Stretch>) -> List<Stretch> {
  proved require tiles(stretches, whole)
  proved require every place in 0..whole { times_covered(stretches, place) == 1 }
  claim every stretch in result { stretch.from < stretch.to }
  claim every place in 0..whole {
    times_covered(result, place) == Int(kept.from <= place < kept.to)
  }

  // Each is one of those that were given, and they're unchanged if all of the edge is kept.
  claim if kept.from == 0 and kept.to == whole { result == old stretches }
  claim every moved in result {
    any given in old stretches {
      moved == Stretch { ..given, from: kept.place_at(given.from), to: kept.place_at(given.to) }
    }
  }

  if kept.from == 0 and kept.to == whole { return stretches }

  var fitted = List<Stretch>()
  for at, stretch in stretches {
    invariant every place in 0..whole {
      times_covered(fitted, place)
        == Int(at > 0 and kept.from <= place < kept.place_at(stretches[at - 1].to))
    }

    (from, to) = (kept.place_at(stretch.from), kept.place_at(stretch.to))
    if from < to { fitted.push(Stretch { ..stretch, from, to }) }
  }

  fitted
}
