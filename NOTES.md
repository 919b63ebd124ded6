# Notes

## Open questions about the spec
None.

## Rules that must always hold
The code's comments cite these by number, and the top of proved.stet has an index of them. With a table, a corner or a vertex number is the new one.

For a mesh and a scene alike:
1. Every triangle faces the way that its face did.
2. Every triangle has its face's color corner, in the place where my renderer looks for it.
3. No triangle or edge spans a restart marker.
4. I get every triangle that has three different corners and isn't half of a folded quadrilateral, in order, and no other.
5. I get the narrowest width that I allow which holds every vertex number, and none is that width's marker.
6. The map leads from each triangle to the shape and the face that it came from, and in a scene to its draw.
7. The wireframe outlines what's drawn, and doesn't show where a quadrilateral was cut.

For a mesh with a table:

8. Each number in the mesh is the table's entry for the index that it came from. A table that leaves every number as it is gives the same mesh as no table, unless rule 9 has it refused.
9. A mesh never depends on a deleted vertex, which is one whose entry is 4,294,967,295.

For a scene:

10. A draw's part is exactly what its own indices give, with its base added, whatever comes before or after it. Nothing joins two draws.
11. The draws' counts never total more than my limit. A scene that would is refused, and takes no memory.

## Other rules
These are the ones that neither SPEC.md nor README.md gives.

Faces and edges:
- Each three indices of a shape of plain triangles are one face, colored by its first or its last index. These faces share no sides, so the wireframe has all three sides of each.
- A quadrilateral is cut along the diagonal through its input color corner, so the two conventions cut separate quadrilaterals differently.
- A removed triangle hides no edge. If one half of a quadrilateral is removed, the wireframe has all three sides of the other, and a side of a folded quadrilateral is still listed if a neighbor that's drawn has it.
- An edge runs the way that it does in the first triangle that has it. It has no color corner.

The map:
- Shapes and faces that give no triangle still count, so a shape's number is the count of the markers before it in its list or its draw. Two markers in a row have an empty shape between them, but a marker at the very end doesn't start one.
- An unindexed draw is one shape, or none if its count is 0.
- Without a wireframe, each draw's range of edges is 0..0.

Draws:
- A stretch with a negative start or count doesn't lie within its list. An empty one does if it starts anywhere up to the list's end.
- An unindexed draw's first number can be any Int. Like a base, it only matters if a triangle is kept.
