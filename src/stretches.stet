// Divides an edge into visible and hidden stretches, given the shadows that nearer faces cast on
// it.

// Places along an edge are whole numbers, from 0 at its start to `whole` at its end. That's as fine
// as an F64 fraction can be, and it converts to one exactly.
pub const whole = 1 << 52

pub type Place = Int where 0 <= it <= whole

pub type Visibility = visible | hidden

// The part of an edge that one face covers.
pub data Shadow { from: Place, to: Place } where from < to

pub data Stretch { from: Place, to: Place, visibility: Visibility }

pub fn place_at(fraction: F64) -> Place {
  (fraction * F64(whole)).to_int(0, whole) else panic("a fraction is from 0 to 1")
}

pub fn fraction_at(place: Place) -> F64 { F64(place) / F64(whole) }

// Returns an edge's stretches in order. A gap or a shadow that's no longer than `slack` is put down
// to rounding, and takes on the visibility of what's around it. This sorts `shadows`.
pub fn divide(edit shadows: [Shadow], slack: Place) -> List<Stretch> {
  var stretches = List<Stretch>(), done: Place = 0
  for run in merge(edit shadows, slack) {
    if run.to - run.from <= slack { continue }
    from = if run.from <= slack { 0 } else { run.from }
    if done < from {
      stretches.push(Stretch { from: done, to: from, visibility: :visible })
    }

    done = if whole - run.to <= slack { whole } else { run.to }
    stretches.push(Stretch { from, to: done, visibility: :hidden })
  }

  if done < whole {
    stretches.push(Stretch { from: done, to: whole, visibility: :visible })
  }

  stretches
}

// Joins the shadows that overlap or come within `slack` of each other, and returns them in order.
fn merge(edit shadows: [Shadow], slack: Place) -> List<Shadow> {
  shadows.sort_by_int(shadow => shadow.from)
  var runs = List<Shadow>()
  for shadow in shadows {
    if runs.last() is some(run) and shadow.from - run.to <= slack {
      runs[runs.size - 1] = Shadow { from: run.from, to: max(run.to, shadow.to) }
    } else {
      runs.push(shadow)
    }
  }

  runs
}
