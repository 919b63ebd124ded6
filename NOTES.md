# Notes

## Open questions about the spec
None.

## Rules that must always hold
They hold for a mesh and for a scene alike, apart from 8 and 12, which are about scenes, and 9 to 11, which are about meshes. With a table, a corner or a vertex number is the new one.
1. Every triangle faces the way that its face did.
2. Every triangle has its face's color corner, in the place where my renderer looks for it.
3. No triangle or edge spans a restart marker.
4. I get every triangle that has three different corners and isn't half of a folded quadrilateral, in order, and no other.
5. I get the narrowest width that I allow which holds every vertex number, and none is that width's marker.
6. The map leads from each triangle to the shape and the face that it came from, and in a scene to its draw.
7. The wireframe outlines what's drawn, and doesn't show where a quadrilateral was cut.
8. A draw's part of a scene is exactly what its own indices give, with its base added, whatever comes before or after it. Nothing joins two draws.
9. With a table, each number in the mesh is the table's entry for the index that it came from.
10. A table that leaves every number as it is gives the same mesh as no table, unless rule 11 has it refused.
11. A mesh never depends on a deleted vertex, which is one whose entry is 4,294,967,295.
12. A scene's counts never total more than my limit. One that would is refused, and takes no memory.

## Other rules
The owner has settled these six.
- The width goes by the output's numbers, after any base or table. A large number in a removed triangle, or in an unfinished face, doesn't widen it.
- The marker that the output avoids is the largest number of its own width (255, 65,535 or 4,294,967,295), whatever the input's marker is.
- The color corner is the one in OpenGL's table of provoking vertices, by its first-vertex or its last-vertex convention.
- Edges aren't merged by vertex number, within a draw or between draws. They're merged only within a shape, by where their ends are in the input. So the closed fan `0 1 2 3 1` and the turning strip `0 1 2 3 2 4` each list one twice.
- Empty shapes stay in the map, so a shape's number is the count of the markers before it in its draw. Two markers in a row have an empty shape between them, but a marker at the very end doesn't start one.
- Callers get no generic index type.

Faces and edges:
- Each three indices of a shape of plain triangles are one face, colored by its first or its last index. They share no sides, so the wireframe has all three of each.
- A quadrilateral is cut along the diagonal through its input color corner, so the two conventions cut separate quadrilaterals differently.
- A quadrilateral is folded if two opposite corners have the same vertex number. Its halves count as removed triangles, so a side that it shares with a neighbor that's drawn is still listed, as the neighbor's.
- Corners are repeated if they have the same vertex number. Vertices that are only in the same place aren't noticed.
- Indices at the end of a shape that don't complete a face are ignored, as in OpenGL.
- Shapes and faces that give no triangle still count in the map.
- A marker that's too large for the input's type matches nothing.
- An output with no triangles has the least width that was asked for.
- If one half of a quadrilateral is removed, the wireframe has all three sides of the other.
- An edge runs the way that it does in the first triangle that has it. It has no color corner.

Tables:
- Every index that isn't a marker needs an entry, even if no triangle uses it. The earliest position without one is refused, after too many indices and before a vertex that's too large. An empty table is still a table.
- A table can give two vertices the same number. A triangle that then has a repeated corner is removed, by rule 4, and the edges, the map and the width go by what's left.
- Markers are recognized before the table is applied. So a marker is never looked up, and an entry is never taken for one.
- A deleted vertex has no entry, even in a table that otherwise moves nothing. It does no harm if no index names it.
- A call takes no longer because its table is long.

Scenes:
- They take no table.
- Markers are recognized before the base is added, so a sum is never taken for one. An unindexed draw has none.
- A stretch with a negative start or count doesn't lie within its list. An empty one does if it starts anywhere up to the list's end.
- Counts are totaled as they're given, so markers count, and so do indices that draws share, once for each draw.
- An unindexed draw's first number can be any Int. Like a base, it only matters if a triangle is kept.
- An unindexed draw is one shape, or none if its count is 0.
- Without a wireframe, each draw's range of edges is 0..0.
