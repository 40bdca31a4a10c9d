# Notes

## Open questions
- Is an edge that lies exactly behind the outline of a nearer triangle hidden? The spec doesn't say. It's hidden here, so a cube seen face on has a visible front square and a hidden back one.
- Does a bend of exactly the crease angle count as a crease? It does here, so a cube has creases at 90 degrees.

## Rules that must always hold
1. The visible and hidden stretches of each drawn edge cover it exactly once.
2. An edge is never hidden by its own two faces.
3. The diagonal between two triangles lying flat in one plane is never drawn.
4. Every crease, open border and silhouette is drawn, and nothing else is.
5. A stretch is hidden where a nearer triangle covers it, and only there. Nothing shows through the seam between two triangles.
6. Each segment of a polyline lies on the source edge that it names.
