# Reviews

## 2027-01-08, at 84289d8
One bug, of speed. No wrong line or panic turned up, outside the gaps that README.md and NOTES.md name.

### Bug: long thin parts take minutes when they run at a slant on the page
**Input.** One flat layer of n parallel rods, like a harp screen or a wire grid. Each is its own mesh: a closed prism of 32 sides with radius 0.25, whose axis runs from (i, 0, 0) to (i, n, 0), with fans for ends (124 triangles). Look along (0, 0, -1), with a crease angle of 30, no tolerance and no patches. Change only `up`.

| Rods | Triangles | Up is (0, 1, 0) | Up is (1, 1, 0) |
|-|-|-|-|
| 1,000 | 124,000 | 0.2 s | 2.3 s |
| 2,000 | 248,000 | 0.4 s | 8.6 s |
| 4,000 | 496,000 | 1.0 s | 52 s |
| 8,000 | 992,000 | 1.1 s | 184 s |

**The right answer** is a few seconds either way, since it's the same drawing turned by 45 degrees. README.md gives one or two seconds for a million triangles, and its slow case is large faces that overlap on the page and in depth. No two of these rods overlap on the page.

**What it did.** The count and length of the lines were the same, but the time grew as the square of n. The ordinary view along (-1, 1, -1), with z up, is as slow: 57 s for 4,000 rods.

### For the owner to decide
These are all as README.md or NOTES.md says, but each could mislead a user, and none gives a warning. The box is from (0, 0, 0) to (4, 4, 4). The sections remove what's above z = 2, with a spacing of 0.5, and are seen from above unless it says otherwise.

1. **One T-junction takes away a solid's whole cut face.** Split just one of the box's triangles at (2, 0, 0), far from the plane. All 11 hatch lines go, and along (-1, 1, -1) the box looks hollow, with its inside edges visible.
2. **Material is shown as a hole where one mesh has several bodies,** as an STL file may. Give the box a cavity from (1, 1, 1) to (3, 3, 3), and fill it with a core that has the same triangles. The section is that of the hollow box, with the core unhatched. Where two bodies of one mesh overlap, the overlap is unhatched too.
3. **A flat face that's split into patches gets no line, or a broken one.** Take a 10 by 20 sheet of 5 by 1 cells, in two patches that meet down its middle. Turn it and the view by 30 degrees about z, and then about x. In F64s there's no patch line. In F32s, with a tolerance of 0.00002, 15 of the 20 units are drawn, in three pieces that look like a dashed line. This is the open question in NOTES.md.
4. **A fillet that's finer than the tolerance loses its patch lines, and gains a crease.** Round one edge of the box with a radius of 0.2, in 64 facets that are one patch, and look along (-1, 1, -1). At a tolerance of 0.01, which is inside README.md's limit, there's no patch line, and the round is drawn as a sharp edge. With 16 facets, both patch lines are there.

### What I tried
All of it went through a caller that isn't committed.
- 5,000 scenes of touching blocks with random patches, against a model of my own for kinds, visibility and hatching. Most were sections, many with planes on faces and edges, and some were loose, turned or in F32s. They differed only in F32s, in 84 scenes. Those that I looked at had views along the grid, where NOTES.md lets a line right behind another go either way. I didn't trace each one.
- 1,600 filleted turned parts, 2,100 discs far from the origin with thin triangles in their ends, and 1,000 marching-tetrahedra surfaces full of slivers. Each was drawn in F64s, and again turned or rounded. Where I traced a difference, it was a tie within the tolerance, or among triangles narrower than it.
- 60,000 tangles of boxes and random triangles, at sizes from 1e-310 to 1e300, with odd tolerances and planes. None panicked or hung.
- Times for fine cylinders, cones and pipes, and for sections of 10,000 boxes.

## 2027-01-08, a second review, at f25b6ad
Three more bugs: two wrong drawings, neither with a warning, and one of speed. The code is the same as above, so that review's findings still stand. The crease angle is 30 in each input.

### Bug 1: one feather edge takes away a closed solid's whole cut face
**Input.** A wing, as a closed prism from z = 0 to 4, in F32s. Its (x, y) profile is a Joukowski airfoil, about 4 long and 0.48 thick: the complex points w + 1/w, where w = -0.1 + 1.1 (cos a + i sin a) and a = 360k/200 degrees. Its ends are strips between the upper and lower points, which makes 796 triangles. The tolerance is 0.000004, the millionth of the largest coordinate that README.md suggests. Cut it through (0, 0, 2) with the normal (0, 0, 1) and a spacing of 0.1, and look along (0, 0, -1).

**The right answer** is 29 hatch lines on an opaque cut face, as it is with a tolerance of 0 or 0.000001. Every edge has just two faces, so it's a solid by README.md, and NOTES.md's rules 5 and 9 apply. The tolerance may blur the trailing edge, but the rest is far thicker than that.

**What it did.** There's no hatching at all, and the bottom rim is visible, as if the wing were hollow. These do the same, with that plane and view and a spacing of 0.5:
- A gusset from z = 0 to 4, whose profile is (0, 0) and then (4 - 4 sin a, 4 - 4 cos a), for a from 0 to 90 degrees in steps of 1. It has 11 hatch lines at a tolerance of 0.0001, and none at 0.001.
- The box from (0, 0, 0) to (4, 4, 4), with a slit through its height from x = 2 to 2.005 and y = 3 to 4. It has 12 hatch lines at a tolerance of 0.004, and none at 0.01. A fin that thin does it too. The plane needn't touch the slit: cut through (0, 1, 0) with the normal (0, -1, 0), look along (0, 1, 0), and all 11 hatch lines go, and the slit shows through 2 units of material.

### Bug 2: a finely cut bore vanishes, at a tolerance inside the limit
**Input.** A disc with a ring of 128 vertices around the z axis for each (radius, z) of the closed profile (2, 0), (50, 0), (50, 20), (2, 20). Look along (-1, 1, -1) with a tolerance of 0.1, which is half of README.md's limit.

**The right answer** has the bore's top rim as a visible line, and its bottom rim as a hidden one, as it does at a tolerance of 0.09. The bore is 40 tolerances across and its rims bend by 90 degrees, so NOTES.md's rule 4 applies. NOTES.md does count such narrow triangles as having no area, but says that a crease beside one is still drawn. README.md warns only of stray lines. If the owner accepts this, README.md's limit has to say that whole features can go.

**What it did.** No line of the bore is drawn, visible or hidden, so the disc seems to have no hole. With the same view, 1,024 vertices in each ring and a tolerance of 0.01:
- A pipe with the closed profile (0.6, 0), (1, 0), (1, 2), (0.6, 2) is only its outer outline, with no bore and no creases.
- An open tube with the profile (1, 0), (1, 2) loses both of its borders, and from above its drawing is empty.

### Bug 3: a stack of parts takes minutes when it's seen from just off its axis
**Input.** n washers that touch, each its own mesh. Washer j has rings of 64 vertices at radii 1 and 2, and runs from z = j/10 to (j + 1)/10. There's no tolerance, and up is (0, 1, 0). Change only the direction.

| Washers | Triangles | Along (0, 0, -1) | Along (0.1, 0, -1) | Along (0.001, 0, -1) |
|-|-|-|-|-|
| 500 | 256,000 | 0.3 s | 1.6 s | 9 s |
| 1,000 | 512,000 | 1.0 s | 3.5 s | 38 s |
| 2,000 | 1,024,000 | 1.7 s | 7.0 s | 116 s |

**The right answer** is seconds, as in the views on each side of it. README.md's slow case is large faces that overlap in depth too. These are small, and overlap only their neighbors in depth. Nor are they long on the page, as the rods above are.

**What it did.** The time grew as the square of n, though the count of polylines grew only as n. It's as slow along (4e-8, 0, -1), which is the axis as a camera in F32s may give it.

A milder case is a fine sheet in F32s that's seen edge on. Take 700 by 700 cells over the unit square, with z = 0.3 max(0, x - 0.8)². Turn it and the view by 30 degrees about z and then x, and give a tolerance of 0.000001. Along its own (-1, 1, -1) it takes 1 s, and along its own x axis 19 s, for two polylines. README.md says that walls seen edge on add up to a third.

### For the owner to decide
**An open sheet doesn't hide a part that touches it from behind.** Lay a sheet from (-1, -1, 4) to (5, 5, 4) on the box from (0, 0, 0) to (4, 4, 4), and look from above. The box's top square is visible through the sheet, as if the box stood on it. Under a plate 0.1 thick, it's hidden. This follows from the first of NOTES.md's other rules.

### What I tried
All of it went through a caller that isn't committed.
- 3,000 sections of assemblies, against a ray-casting model of my own. Their parts were a gear, a collar and a ring on a shaft, a hollow ball, an open bowl and a Möbius strip. They had random winding, up, hatch angles and meshes left whole, and many planes lay on faces and edges. I checked which edges are drawn, their cover, visibility, `sources`, `triangles`, the cut outline and the hatching.
- The 2,000 of those in F64s all agreed. Of the 1,000 in F32s, 155 had lines visible that the model hid. But all 1,000 had their visible lines in the same places on the page as in F64s, so those are lines right behind others, which NOTES.md allows.
- Tolerances from 0 up to the limit, on feather edges, slits, fins, fine pipes and a finely cut cube.
- Times by view and tolerance, for up to a million triangles of a ball, terrain, bellows, a grooved rod, sheets and stacks. Nothing panicked.
