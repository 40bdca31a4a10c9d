// Strings pieces of line together, end to end.

// A piece runs from one numbered joint to another. An end without a joint joins nothing.
pub data Piece { start: Int?, end: Int? }

// A piece, and which way it's followed.
pub data Step { piece: Int, is_reversed: Bool }

fn Step.turned(self) -> Step { Step { piece: @piece, is_reversed: not @is_reversed } }

pub spec fn times_in(chain: [Step], piece: Int) -> Int { chain.count(step => step.piece == piece) }

pub spec fn times_used(found: [List<Step>], piece: Int) -> Int {
  found.sum(chain => times_in(chain, piece))
}

spec fn meet(pieces: [Piece], a: Int, b: Int) -> Bool {
  0 <= a < pieces.size and 0 <= b < pieces.size and any joint in [pieces[a].start, pieces[a].end] {
    joint is not none and (joint == pieces[b].start or joint == pieces[b].end)
  }
}

// Each step is a piece, and shares a joint with the one before it.
pub spec fn is_unbroken(chain: [Step], pieces: [Piece]) -> Bool {
  (every step in chain { 0 <= step.piece < pieces.size })
    and every i in 1..chain.size { meet(pieces, chain[i - 1].piece, chain[i].piece) }
}

spec fn are_links(onward: [Onward], pieces: [Piece]) -> Bool {
  onward.size == pieces.size and every piece, ways in onward {
    every way in ways {
      if way is some(step) { meet(pieces, piece, step.piece) }
    }
  }
}

spec fn is_at_joint(arrival: Arrival, pieces: [Piece]) -> Bool {
  pieces.get(arrival.step.piece) is some(piece)
    and (piece.start == arrival.joint or piece.end == arrival.joint)
}

// Puts each piece in one chain. A chain goes through each joint where just two pieces meet, and
// stops at any other, since no way on from a fork is better than another.
pub fn chains(pieces: [Piece]) -> List<List<Step>> {
  claim every piece in 0..pieces.size { times_used(result, piece) == 1 }
  claim every chain in result { is_unbroken(chain, pieces) }

  onward = link(pieces)
  var found = List<List<Step>>(), is_used = List.filled(pieces.size, false)

  // Open chains are followed from a loose end, so what's left after them is closed loops.
  for piece in 0..pieces.size {
    if not is_used[piece] and onward[piece].has(none) {
      first = Step { piece, is_reversed: onward[piece][1] is not none }
      found.push(follow(first, onward, edit is_used))
    }
  }

  for piece in 0..pieces.size {
    invariant every other in 0..pieces.size { times_used(found, other) == Int(is_used[other]) }

    if not is_used[piece] {
      found.push(follow(Step { piece, is_reversed: false }, onward, edit is_used))
    }
  }

  found
}

// For one piece, the step that comes after following it forward, and after following it reversed.
type Onward = [Step?; 2]

// A step that ends at a joint.
data Arrival { joint: Int, step: Step }

fn link(pieces: [Piece]) -> List<Onward> {
  claim are_links(result, pieces)

  var arrivals = List<Arrival>()
  for number, piece in pieces {
    invariant every arrival in arrivals { is_at_joint(arrival, pieces) }

    forward = Step { piece: number, is_reversed: false }
    if piece.end is some(joint) { arrivals.push(Arrival { joint, step: forward }) }
    if piece.start is some(joint) { arrivals.push(Arrival { joint, step: forward.turned() }) }
  }

  arrivals.sort_by_int(arrival => arrival.joint)
  var onward = List<Onward>.filled(pieces.size, [none, none])
  for meeting in arrivals.chunks_by(arrival => arrival.joint) {
    invariant are_links(onward, pieces)

    [a, b] = meeting else continue
    prove a.joint == b.joint and is_at_joint(a, pieces) and is_at_joint(b, pieces)
    onward[a.step.piece][Int(a.step.is_reversed)] = b.step.turned()
    onward[b.step.piece][Int(b.step.is_reversed)] = a.step.turned()
  }

  onward
}

fn follow(first: Step, onward: [Onward], edit is_used: [Bool]) -> List<Step> {
  claim is_used[first.piece]
  claim every step in result { 0 <= step.piece < onward.size }
  claim every i in 1..result.size { onward[result[i - 1].piece].has(result[i]) }
  claim every piece in 0..is_used.size {
    times_in(result, piece) == Int(is_used[piece]) - Int((old is_used)[piece])
  }

  var chain = List<Step>(), next: Step? = first
  while next is some(step) and not is_used[step.piece] {
    invariant next == first or is_used[first.piece]
    invariant chain.is_empty() or onward[chain[chain.size - 1].piece].has(next)

    is_used[step.piece] = true
    chain.push(step)
    next = onward[step.piece][Int(step.is_reversed)]
  }

  chain
}
