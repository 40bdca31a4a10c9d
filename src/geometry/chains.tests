// Writes each chain as its pieces' numbers, with a ' after one that's reversed.
fn written(joints: [(Int?, Int?)]) -> List<Text> {
  chains(joints.map(((start, end)) => Piece { start, end })).map(chain => {
    chain.map(step => "{step.piece}{if step.is_reversed { "'" } else { "" }}").join(" ")
  })
}

test "a chain starts from a loose end, whatever order its pieces are in" {
  expect written([(1, 2), (3, 2), (none, 1)]) == ["1 0' 2'"]
}

test "a loop is one chain" { expect written([(1, 2), (3, 1), (3, 2)]) == ["0 2' 1"] }

test "chains stop at a fork, and at an end without a joint" {
  expect written([(1, 2), (2, 3), (2, 4)]) == ["0", "1", "2"]
  expect written([(1, none), (none, 2)]) == ["0", "1"]
}

type Joint = Int where 0 <= it <= 7

fn entry(pieces: [Piece], step: Step) -> Int? {
  if step.is_reversed { pieces[step.piece].end } else { pieces[step.piece].start }
}

test "chains are unbroken, and as long as they can be" (joints: List<(Joint?, Joint?)>) {
  pieces = joints.map(((start, end)) => Piece { start, end })
  found = chains(pieces)
  used = found.flat_map(chain => chain.map(step => step.piece))
  expect used.sorted() == List.filled_by(pieces.size, i => i)

  for chain in found {
    for i in 1..chain.size {
      expect entry(pieces, chain[i]) is some(joint)
        and entry(pieces, chain[i - 1].turned()) == joint
    }

    ends = [entry(pieces, chain[0]), entry(pieces, chain[chain.size - 1].turned())]
    for end in ends {
      meeting = pieces.count(piece => piece.start == end) + pieces.count(piece => piece.end == end)
      expect end is none or ends[0] == ends[1] or meeting != 2
    }
  }
}
