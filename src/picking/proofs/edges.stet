// Why each meeting of sides is all that there is of one edge.

part of edges

pub proof fn chunks_are_meetings(sides: [Side], scene: Scene) {
  require are_all_sides(sides, scene)

  spec meetings = sides.chunks_by(side => side.edge())
  claim every meeting in meetings { is_meeting(meeting, scene) }
  claim every i in 0..meetings.size {
    every j in 0..i { meetings[j][0].edge() < meetings[i][0].edge() }
  }

  meetings_are_complete(sides)
}

proof fn meetings_are_complete(sides: [Side]) {
  require are_sorted(sides)

  spec meetings = sides.chunks_by(side => side.edge())
  claim every meeting in meetings {
    every side in meeting { sides.has(side) and side.edge() == meeting[0].edge() }
  }

  claim every meeting in meetings {
    every side in sides {
      if side.edge() == meeting[0].edge() { meeting.has(side) }
    }
  }

  claim every i in 0..meetings.size {
    every j in 0..i { meetings[j][0].edge() < meetings[i][0].edge() }
  }

  decreases sides.size

  if sides.size > 0 { meetings_are_complete(sides[meetings[0].size..]) }
}
