# Reviews

## 2027-01-08, at 84289d8
One bug, of speed. No wrong line or panic turned up, outside the gaps that README.md and NOTES.md name.

### Bug: long thin parts take minutes when they run at a slant on the page
**Input.** One flat layer of n parallel rods, like a harp screen or a wire grid. Each is its own mesh: a closed prism of 32 sides with radius 0.25, whose axis runs from (i, 0, 0) to (i, n, 0), with fans for ends (124 triangles). Look along (0, 0, -1), with a crease angle of 30, no tolerance and no patches. Change only `up`.

| Rods | Triangles | Up is (0, 1, 0) | Up is (1, 1, 0) |
|-|-|-|-|
| 1,000 | 124,000 | 0.2 s | 2.3 s |
| 2,000 | 248,000 | 0.4 s | 8.6 s |
| 4,000 | 496,000 | 1.0 s | 52 s |
| 8,000 | 992,000 | 1.1 s | 184 s |

**The right answer** is a few seconds either way, since it's the same drawing turned by 45 degrees. README.md gives one or two seconds for a million triangles, and its slow case is large faces that overlap on the page and in depth. No two of these rods overlap on the page.

**What it did.** The count and length of the lines were the same, but the time grew as the square of n. The ordinary view along (-1, 1, -1), with z up, is as slow: 57 s for 4,000 rods.

### For the owner to decide
These are all as README.md or NOTES.md says, but each could mislead a user, and none gives a warning. The box is from (0, 0, 0) to (4, 4, 4). The sections remove what's above z = 2, with a spacing of 0.5, and are seen from above unless it says otherwise.

1. **One T-junction takes away a solid's whole cut face.** Split just one of the box's triangles at (2, 0, 0), far from the plane. All 11 hatch lines go, and along (-1, 1, -1) the box looks hollow, with its inside edges visible.
2. **Material is shown as a hole where one mesh has several bodies,** as an STL file may. Give the box a cavity from (1, 1, 1) to (3, 3, 3), and fill it with a core that has the same triangles. The section is that of the hollow box, with the core unhatched. Where two bodies of one mesh overlap, the overlap is unhatched too.
3. **A flat face that's split into patches gets no line, or a broken one.** Take a 10 by 20 sheet of 5 by 1 cells, in two patches that meet down its middle. Turn it and the view by 30 degrees about z, and then about x. In F64s there's no patch line. In F32s, with a tolerance of 0.00002, 15 of the 20 units are drawn, in three pieces that look like a dashed line. This is the open question in NOTES.md.
4. **A fillet that's finer than the tolerance loses its patch lines, and gains a crease.** Round one edge of the box with a radius of 0.2, in 64 facets that are one patch, and look along (-1, 1, -1). At a tolerance of 0.01, which is inside README.md's limit, there's no patch line, and the round is drawn as a sharp edge. With 16 facets, both patch lines are there.

### What I tried
All of it went through a caller that isn't committed.
- 5,000 scenes of touching blocks with random patches, against a model of my own for kinds, visibility and hatching. Most were sections, many with planes on faces and edges, and some were loose, turned or in F32s. They differed only in F32s, in 84 scenes. Those that I looked at had views along the grid, where NOTES.md lets a line right behind another go either way. I didn't trace each one.
- 1,600 filleted turned parts, 2,100 discs far from the origin with thin triangles in their ends, and 1,000 marching-tetrahedra surfaces full of slivers. Each was drawn in F64s, and again turned or rounded. Where I traced a difference, it was a tie within the tolerance, or among triangles narrower than it.
- 60,000 tangles of boxes and random triangles, at sizes from 1e-310 to 1e300, with odd tolerances and planes. None panicked or hung.
- Times for fine cylinders, cones and pipes, and for sections of 10,000 boxes.
