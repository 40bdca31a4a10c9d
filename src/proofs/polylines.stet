// Why chains that use each segment once draw each place as often as the segments do.

part of polylines

proof fn one_chain(chain: [Step], count: Int, counts: fn(Int) -> Bool) {
  require every step in chain { 0 <= step.piece < count }
  claim chain.count(step => counts(step.piece))
    == range_list(0, count).sum(piece => if counts(piece) { times_in(chain, piece) } else { 0 })
  decreases chain.size

  if chain.last() is some(last) {
    rest = chain[..chain.size - 1]
    one_chain(rest, count, counts)
    sum_differs_at(
      range_list(0, count),
      last.piece,
      piece => if counts(piece) { times_in(chain, piece) } else { 0 },
      piece => if counts(piece) { times_in(rest, piece) } else { 0 },
    )
  }
}

proof fn all_chains(found: [List<Step>], count: Int, counts: fn(Int) -> Bool) {
  require every chain in found {
    every step in chain { 0 <= step.piece < count }
  }

  require every piece in 0..count { times_used(found, piece) == 1 }
  claim found.sum(chain => chain.count(step => counts(step.piece)))
    == range_list(0, count).count(counts)

  prove every chain in found {
    chain.count(step => counts(step.piece))
      == range_list(0, count).sum(piece => if counts(piece) { times_in(chain, piece) } else { 0 })
  } by {
    one_chain(chain, count, counts)
  }

  sum_by_rows_or_columns(
    found,
    range_list(0, count),
    (chain, piece) => if counts(piece) { times_in(chain, piece) } else { 0 },
    chain => chain.count(step => counts(step.piece)),
    piece => Int(counts(piece)),
  )
}

spec fn piece_covers(segments: [Segment], piece: Int, mesh: Int, edge: (Int, Int), x: F64) -> Bool {
  segments.get(piece) is some(segment) and segment.source().covers(mesh, edge, x)
}

proof fn drawn_as_often(
  lines: [Polyline],
  found: [List<Step>],
  segments: [Segment],
  mesh: Int,
  edge: (Int, Int),
  x: F64,
) {
  require lines.size == found.size,
    every i in 0..found.size { follows(lines[i], found[i], segments) }
  require every piece in 0..segments.size { times_used(found, piece) == 1 }
  claim times_drawn(lines, mesh, edge, x)
    == segments.count(segment => segment.source().covers(mesh, edge, x))

  all_chains(found, segments.size, piece => piece_covers(segments, piece, mesh, edge, x))
  prove every i in 0..found.size {
    lines[i].sources.count(source => source.covers(mesh, edge, x))
      == found[i].count(step => piece_covers(segments, step.piece, mesh, edge, x))
  }
}

// A joint's number says which kind and visibility it's for. Each point has one joint for each
// pair of those.
spec fn has_own_joints(piece: Piece, segment: Segment) -> Bool {
  every end in [piece.start, piece.end] {
    if end is some(joint) {
      joint.floor_mod(Kind.all.size * Visibility.all.size)
        == Visibility.all.size * Int(segment.stroke.kind) + Int(segment.stretch.visibility)
    }
  }
}

spec fn are_alike(chain: [Step], segments: [Segment]) -> Bool {
  (every step in chain { 0 <= step.piece < segments.size }) and every step in chain {
    segments[step.piece].stroke.kind == segments[chain[0].piece].stroke.kind
      and segments[step.piece].stretch.visibility == segments[chain[0].piece].stretch.visibility
  }
}

proof fn joined_are_alike(chain: [Step], pieces: [Piece], segments: [Segment]) {
  require pieces.size == segments.size, is_unbroken(chain, pieces)
  require every i in 0..pieces.size { has_own_joints(pieces[i], segments[i]) }
  claim are_alike(chain, segments)
  decreases chain.size

  if chain.size > 1 { joined_are_alike(chain[..chain.size - 1], pieces, segments) }
}
