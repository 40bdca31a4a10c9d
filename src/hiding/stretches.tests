const sixteenth = whole / 16

// Draws an edge in sixteenths, with a dash for each visible one and a dot for each hidden one.
fn sketch(covered: [(Int, Int)], slack: Int = 0) -> Text {
  shadows = covered.map(((from, to)) => Shadow { from: from * sixteenth, to: to * sixteenth })
  marks = divide(shadows, slack * sixteenth).map(stretch => {
    mark = if stretch.visibility == :visible { "-" } else { "." }
    mark.repeat((stretch.to - stretch.from) / sixteenth)
  })

  marks.join(" ")
}

test "shadows may overlap, touch, nest and come in any order" {
  expect sketch([]) == "----------------"
  expect sketch([(0, 16)]) == "................"
  expect sketch([(12, 16), (2, 5), (4, 7)]) == "-- ..... ----- ...."
  expect sketch([(4, 8), (0, 4)]) == "........ --------"
  expect sketch([(2, 14), (3, 4), (6, 7)]) == "-- ............ --"
}

test "a gap or a shadow within the slack disappears" {
  expect sketch([(1, 7), (8, 15)], slack: 1) == "................"
  expect sketch([(2, 7), (9, 14)], slack: 1) == "-- ..... -- ..... --"
  expect sketch([(0, 1), (7, 8), (15, 16)], slack: 1) == "----------------"
}

test "small shadows add up to a long one" {
  expect sketch([(4, 5), (5, 6), (6, 7)], slack: 1) == "---- ... ---------"
}

type Mark = Int where 0 <= it <= 16

test "a place is hidden exactly if a shadow covers it" (pairs: List<(Mark, Mark)>) {
  covered: List<(Int, Int)> = pairs.filter(((a, b)) => a < b).map(((a, b)) => (Int(a), Int(b)))
  marks = sketch(covered).replace(" ", "")
  expect marks.size == 16
  for at in 0..16 {
    expect (marks[at] == '.') == covered.any(((a, b)) => a <= at < b)
  }
}

test "the ends of an edge convert exactly" {
  expect place_at(0.0) == 0 and place_at(1.0) == whole
  expect fraction_at(0) == 0.0 and fraction_at(whole) == 1.0
}
