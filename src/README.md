# A map of the source
`draw_scene` in hiddenline.stet has the steps of every drawing. The meshes become a `Scene`, which a section cuts. The edges to draw are picked, and then repaired where curves are finer than the tolerance. Last, each is divided into visible and hidden stretches, and those are joined into polylines.

| Where | Its job | Start at |
|-|-|-|
| mesh.stet, view.stet, section.stet | What the caller gives, and its checks | |
| scene.stet | Joins the vertices, and turns them to face the viewer | `Scene.new` |
| cutting/ | Cuts a scene, and draws the cut outline and the hatching | `Cut.new` in cut.stet |
| picking/ | Picks the borders, silhouettes, creases and patch lines | `pick_edges` in edges.stet |
| repair/ | Puts back the lines that fine curves lose. It does nothing without a tolerance | outlines.stet, then fine_lines.stet |
| hiding/ | Finds which stretches of a line are hidden | `stretches_of` in hiding.stet |
| drawing.stet, polylines.stet | Joins the stretches into the caller's polylines | `lines_of` |
| geometry/ | Boxes, planes, chains and contours, which several steps use | |

A module's own tests are beside it. tests/ has those of whole drawings, and tests/helpers/ has the shapes, random scenes, measures and checks that they share. test/ and slow/ run the largest scenes.

## Words
- A **face** is one of the scene's triangles. A **sliver** is a face that's no wider than the tolerance.
- A **side** belongs to one face, and a **meeting** is all of the sides along one edge.
- A plane's **wobble** is how far the tolerance could tilt it.
- A **rim** is a sharp edge, and a **fold** is where a surface turns away with nothing allowed for the tolerance.
- A **walk** follows the surface away from an edge, to measure a bend that its faces are too narrow to show.
- A **span** is any part of an edge. A **shadow** is a span that something covers, and a **stretch** is one that's known to be visible or hidden.
- The **blade** is a section's plane. A **remnant** is a triangle that it leaves, and a **screen** is a remnant in the search tree.
