// Checks that no view of a scene takes far longer than an easy one.

import hiddenline { Mesh, View, draw }

fn time_of(meshes: [Mesh], view: View, tolerance: F64) -> Duration {
  start = Clock.monotonic()
  _ = draw(meshes, view, 30.0, tolerance)
  Clock.monotonic() - start
}

// Each view gets ten seconds. On a slow machine, it gets `factor` times as long as an easy one.
pub fn are_quick(
  meshes: [Mesh],
  easy: View,
  views: [View],
  factor: Int,
  tolerance: F64 = 0.0,
) -> Bool {
  limit = max(10s, time_of(meshes, easy, tolerance) * factor)
  for at, view in views {
    elapsed = time_of(meshes, view, tolerance)
    if elapsed > limit {
      Log.line("view {at} of {meshes.size} meshes took {elapsed}, and the limit is {limit}")
      return false
    }
  }

  true
}
