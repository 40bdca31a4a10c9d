# Notes

## Open questions
- **Should a crack between fine faces keep its borders from one and a half tolerances up?** These notes used to say so, but the package has always needed four and a half. Two tubes of 1,024 sides and radius 1, end to end in one mesh, have no borders between them at a gap of 0.044 with a tolerance of 0.01. The rule below gives today's number.
- **Should rule 3 cover a face that's flat only to within the rounding of F64s, and is then bent by joining vertices?** The lid of `warped_tin` in tests/diagonals.tests, turned and moved 1e7 or more times its size from the origin, can get a crease along its diagonal at a crease angle of 0. That wasn't seen at 6e6.

## Rules that must always hold
1. The visible and hidden stretches of each drawn edge cover its kept part exactly once, and none of its removed part. With no section, all of it is kept.
2. An edge is never hidden by its own two faces.
3. The diagonal between two triangles that have area, and lie flat in one plane as given, is never drawn, whatever their patches, unless the cut outline runs along it. Nor is there a patch line between two that are flat to within the tolerance.
4. Every crease, open border, silhouette and patch line that's kept is drawn, unless it's seen end on. Inside README.md's limits, that goes for a sharp rim or an open border however finely it's cut. Cutting adds the cut outline and the hatching, and nothing else is drawn.
5. A stretch is hidden where a nearer cut face, or the kept part of a nearer triangle, covers it, and only there. Nothing shows through a cut face or the seam between two faces. So a part that's wholly covered, and well clear of what covers it, has no visible line, however steep the covering faces are.
6. Each segment of a polyline lies on the source edge that it names.
7. A convex solid that's alone in the scene has a visible outline all the way round, from any side, at any tolerance inside README.md's limit. Only a part that's seen end on is left out.
8. A cut solid has an opaque cut face wherever the plane passes through its material. Hatching lies only there, and fills all of it that can be seen. That holds however thin some other part of the solid is, at any tolerance inside README.md's limit.
9. Patch numbers add only patch lines, which run only where two patches of one mesh meet. Every other line is just as it is without them.

## Other rules

### Input and output
- A vertex is refused if it isn't finite, or has a coordinate over half of the largest F64. One that no triangle uses is ignored.
- The tolerance is never less than 1e-12 to 2e-12 of the scene's size, or 4e-15 of its distance from the origin. Anything smaller isn't drawn.
- A vertex is joined to the earliest one within the tolerance that wasn't itself joined to another, in the order that the triangles name them. Where vertices are about a tolerance apart, two copies of one that differ slightly may be joined to different neighbors, which draws a crack.
- Separate meshes are never joined, so each draws its own edges where they touch.
- A source edge is a side of one of the caller's triangles, in that triangle's numbering. The exception is along triangles without area that lie side by side, where it can run between any two of their vertices.
- A polyline has one mesh, kind and visibility. It goes on through a vertex where just two such stretches meet, and ends at a fork.

### Which edges are drawn
- A bend of exactly the crease angle is a crease. So is one that moving the faces' corners by the tolerance would bring to that angle.
- An edge where three or more faces part is always drawn. Faces that lie on top of each other count as one, so a two-sided sheet has a border.
- An edge is seen end on if it's no longer on the page than the tolerance, and within about half a degree of the viewing direction. A line that's cut into such edges isn't drawn, however long they are together. Any other edge that's so short is drawn, and is hidden if over half of it is covered.
- A face that's seen exactly edge on hides nothing. If it's no wider on the page than the tolerance, and within about half a degree of edge on, it counts as seen edge on: its near and far edges are both silhouettes, unless they're flat.
- A triangle that's under a hundred tolerances wide goes with the wider faces that it lies flattest with, for a crease or a patch line. So a crease beside it is still drawn, though if the triangle is tilted more like the far side, the line runs along its other edges.
- A triangle that's no wider than the tolerance, before or after that joining, counts as having no area, and is drawn only to complete an outline, a rim, a border or a silhouette. A crease beside it is still drawn, and may follow its two shorter sides, even if those are flat diagonals. If it fills the seam where a vertex lies partway along another triangle's side, the faces on its two sides count as joined.

### On curves that are finer than the tolerance
- On a curve that's finer than the tolerance, a whole outline comes first. It may run between faces that count as flat, along a diagonal that rounding has bent or along triangles without area. It may be doubled, or step sideways, so long as it stays within a few tolerances of the true outline on the page. Any visible line within two tolerances can stand for it, even a crease or another mesh's, but a patch line can't.
- Flat or thin faces can seem to turn away only because of the tolerance, or because they're joined across triangles without area. They get a line only if their mesh drops away within two tolerances of it, the surface goes back by two tolerances on the page both ways from it, or they bend enough for a crease.
- Among faces that are too narrow to show a bend, a rim is measured across 8 to 40 tolerances of the surface each way. So a bend of under 15 degrees needs more than README.md's twenty, and one of under 3 degrees may be lost at any size. One that's a little under the crease angle may be drawn, and a knife edge of under 15 degrees may be drawn as a border.
- Such a rim, border or silhouette gets no line of its own where its mesh has another within two and a half tolerances. Among such faces, a crack of up to four and a half tolerances may have no border.
- Where slivers cover a whole area of a curve, the faces around it are joined across it. That can draw a stray crease, border or silhouette, and a patch line may stray within that area.

### What's hidden
- A face doesn't hide an edge that lies on it, or is behind it by up to twice the tolerance. That's measured from the face itself, however steep it is, so being near its plane isn't enough. Both sides of a face hide things.
- A surface carries on across each edge that's flat, has no line or has only a patch line. An edge that touches one triangle also counts as touching any other of that surface that lies flat with it, if it's near that one's plane. So it isn't hidden where it crosses a seam. A triangle that's seen edge on makes this allowance only for its own surface's edges.
- A surface that fits between planes two tolerances apart never hides its own edges, however rough it is.
- An edge that lies exactly behind the outline of a nearer triangle or cut face is hidden, wherever the scene is and however long either is. So a cube seen face on has a visible front square and a hidden back one. In data that's coarser than F64s, such an edge has really moved to one side, and may be either.
- Intersecting meshes aren't refused. An edge is hidden from where it enters a face, and no line is drawn where two faces cross.
- A shadow, a gap between shadows or an uncovered end that's no longer on the page than the tolerance takes the visibility of what's around it.

### With patch numbers
- An edge between two patches that isn't flat has a line at any crease angle. A patch line is hidden, joined and trimmed like any other.
- A triangle without area is in no patch, so the faces on each side of it are compared. With a tolerance, that goes for any triangle that's no wider than it.
- Of faces that lie on top of each other along an edge, the first in the list gives the patch.

### Which meshes are solids
- Boxes of one mesh that share an edge or a face are a solid, and a box with a single wall across its inside isn't. If counting each repeated triangle once gives every edge an even number of faces, that's how they're counted.
- A triangle without area counts toward the faces at an edge, unless it fills no seam and each of its sides is over four tolerances long.
- A mesh that fits between planes two tolerances apart, and looks like a two-sided sheet, is open even if it's a solid with no tolerance.
- A mesh whose cracks take the tolerance to close is a solid too, unless it has a two-sided border with no tolerance. If its wall is also thinner than the tolerance all over, the two sides count as repeats, so its cavity is hatched.

### In a section
- A vertex within the tolerance of the plane is on it. A solid's face in the plane stays, unhatched, if its material is on the kept side, and otherwise goes. An open mesh's stays.
- A trimmed edge's sources have fractions of the whole edge.
- The cut outline is drawn at any crease angle, unless it's seen end on, and may be visible or hidden. Only it has `triangles`.
- An edge's kind is decided on the whole mesh, before it's cut. Whether it's seen end on is decided on its kept part.
- An edge that lies in the plane goes if all of its faces do. An open border there stays a border if its face stays.
- An edge that lies along its own mesh's cut outline is drawn only as that. One that does so for only part of its length is drawn whole, as rule 1 asks. That takes two shells that touch without sharing vertices.
- A groove or a bore that only touches the plane along an edge, with cut face on both sides, has no cut outline there, and the hatching runs across it. The edge is drawn as usual if its faces stay.
- Shells of one solid that touch face to face are each outlined where the plane crosses them. If they touch in the plane, their overlap is a cut face. If they intersect, their overlap counts as a cavity.
- On a curve that's finer than the tolerance, the outline is made whole for what the section shows, so it may follow edges that the plain drawing doesn't. The cut outline can stand for it.
- From the removed side, only a mesh that's left whole can hide the cut outline or the hatching, unless the plane is within about half a degree of edge on.
- Points of one mesh's cut outline that are within the tolerance of each other are joined, as vertices are.
- Hatch lines lie at whole multiples of the spacing from the page's origin. There are none along the outline, or on a cut face that's seen edge on.
- A corner of the outline that's within the tolerance of a hatch line is on it, so the line may end that far to the side of the outline.
- A hatch line carries on past a corner of the outline that it touches from inside. A piece that's no longer than the tolerance is left out.
- The million hatch lines are counted before anything hides them. A cut face that's seen edge on adds nothing to the count, and one that faces away does.
- A mesh that's left whole is drawn, and hides things, on both sides of the plane. It may be given a hatch angle, which is checked and not used.
- The scene's size, which sets the least tolerance, includes what's removed.
