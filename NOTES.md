# Notes

## Open questions about the spec
- **Which vertex numbers decide the width?** Those in the output. A large number in a removed triangle, or in an unfinished face, doesn't widen it.
- **Which marker must the output avoid?** The largest number of its own width (255, 65,535 or 4,294,967,295), since some renderers can't turn restarting off. That holds whatever the input's marker is.
- **Which corner supplies the color?** The one in OpenGL's table of provoking vertices, by its first-vertex or its last-vertex convention. The caller names one convention for the input and one for the output.
- **Is each edge listed only once?** No. Edges are merged only within a shape, and by where their ends are in the input. So one that two shapes share is listed twice, and so is one that a shape comes back to, as in the closed fan `0 1 2 3 1` or the turning strip `0 1 2 3 2 4`. That shows if lines are blended. Merging by vertex number would take a hash table or a sort.
- **Does a run of markers belong in the map?** Yes. Each one after the first ends an empty shape, so a shape's number is the count of the markers before it. That takes 16 bytes for each, so 40 MB of 8-bit padding makes a map of 640 MB. Leaving empty shapes out would save that, but renumber the shapes after them.
- **May a caller write code that's generic over the index type?** No, it needs a call for each of u8, u16 and u32. Exporting `IndexType` would allow it, but would also let in types that the proofs don't cover.

## Rules that must always hold
1. Every triangle faces the way that its face did.
2. Every triangle has its face's color corner, in the place where my renderer looks for it.
3. No triangle or edge spans a restart marker.
4. I get every triangle that has three different corners, in order, and no other.
5. The output has the narrowest width that holds its vertex numbers, and none of them is that width's marker.
6. The map leads from each triangle to the shape and the face that it came from.
7. The wireframe outlines what's drawn, and doesn't show where a quadrilateral was cut.

## Other rules
- A quadrilateral is cut along the diagonal through its input color corner, so the two conventions cut separate quadrilaterals differently.
- A quadrilateral that's folded flat, such as `0 1 0 2`, gives nothing if it's cut between its equal corners, and otherwise two triangles back to back.
- Corners are repeated if they have the same vertex number. Vertices that are only in the same place aren't noticed.
- Indices at the end of a shape that don't complete a face are ignored, as in OpenGL.
- Shapes and faces that give no triangle still count in the map. Two markers in a row have an empty shape between them, but a marker at the very end doesn't start one.
- A marker that's too large for the input's type matches nothing.
- An output with no triangles has a width of 8 bits.
- If one half of a quadrilateral is removed, the wireframe has all three sides of the other.
- An edge runs the way that it does in the first triangle that has it. It has no color corner.
