# triangles
Older graphics code describes shapes as strips, fans and quadrilaterals, but newer renderers often want a plain list with three vertex numbers for each triangle. This Stet package turns the first into the second. Each triangle still faces the same way, and keeps the corner that supplies its color. You also get a map from the triangles back to the original shapes and, if you ask for one, a wireframe.

`translate` handles one list of indices, and `translate_scene` puts many draws into one buffer.

## Try it
Make a program, and add the package to it.

```sh
stet new viewer tool empty
cd viewer
stet add PATH/TO/THIS/FOLDER graphics/triangles
```

Replace src/main.stet with this.

```stet
import graphics/triangles { Options }

fn main() {
  // Two OpenGL strips with a restart marker between them, for a renderer that uses Vulkan.
  input: List<u16> = [0, 1, 2, 3, 0xffff, 4, 5, 6]
  options = Options {
    topology: :strip,
    input_color: :last,
    output_color: :first,
    least_width: :bits16,
  }

  mesh = triangles.translate(input, options)
  Console.print("triangles: {mesh.triangles.to_u32()}")
  Console.print("{mesh.triangles.le_bytes().size} bytes to upload")
  if mesh.origin(2) is some(origin) { Console.print("triangle 2 is from shape {origin.shape}") }
}
```

Then run `stet run`, which prints this.

```text
triangles: [2, 0, 1, 3, 2, 1, 6, 4, 5]
18 bytes to upload
triangle 2 is from shape 1
```

demo/main.stet shows more. You can run it in this folder with `stet run demo/main.stet`.

## Translating a list
`translate` takes indices of type u8, u16 or u32, and these options. The package exports no trait for those types, so your own code can't be generic over them.

| Option | Meaning |
|-|-|
| `topology` | This is `:strip`, `:fan`, `:quads`, `:quad_strip` or plain `:triangles`, as OpenGL defines them. |
| `input_color` | The `:first` or the `:last` corner colors each face of the input, as in OpenGL's table of provoking vertices. OpenGL's default is `:last`. A fan's `:first` is the corner after its hub. |
| `output_color` | This is where that corner goes in each triangle. Vulkan, Direct3D, Metal and WebGPU use `:first`. |
| `restart` | The marker that starts a new shape is `:all_ones` (the default), `:number(n)` or `:off`. A number that's too large for the input's type matches nothing, with no warning. |
| `wireframe` | Set this to true to get edges. |
| `least_width` | The narrowest output that you allow is `:bits8` (the default), `:bits16` or `:bits32`. Most renderers can't read 8-bit indices. |

It returns a mesh.

| Part | Meaning |
|-|-|
| `triangles` | This has three vertex numbers for each triangle, as `:bits8`, `:bits16` or `:bits32` of a list. Read it with `width()`, `le_bytes()` or `to_u32()`. |
| `edges` | With a wireframe, this has two vertex numbers for each edge, at the same width. |
| `origin(triangle)` | This gives the numbers of the shape and the face that a triangle came from. |
| `shapes`, `faces` | These hold each shape's ranges of indices and triangles, and each triangle's face number. |

**What's left out.** A triangle is removed if two of its corners have the same vertex number. A quadrilateral is *folded* if two opposite corners do, as where quad strips are joined by repeating indices, and then both of its halves are removed. Indices at the end of a shape that don't complete a face are ignored.

**The width.** The output has 8 bits if its numbers are all at most 254, 16 bits up to 65,534, and otherwise 32, so none can be taken for that width's marker. The input's marker, and numbers that were left out, make no difference. Even an empty output has at least `least_width`.

**The wireframe.** It lists each side of a shape once, and doesn't show where a quadrilateral was cut. Sides are told apart by where their ends are in the input, so an edge is listed again if another shape has it, or if its shape comes back to it, like the fan `0 1 2 3 1`.

**Refusals.** A call fails for the first of these that applies. Positions, shapes, faces and draws all count from 0.
1. `:too_many_indices` means that the input has more than 4,294,967,295.
2. `:missing_entry(position)` names the earliest index that has no entry in your table.
3. `:vertex_too_large` means that a triangle that's kept uses vertex 4,294,967,295. It only comes after the whole mesh has been built, and never with a table.

### Renumbering the vertices
If a tool has rearranged your vertex buffer, call `translate(input, options, table)`. The table is a list of u32s, in which entry 0 is the new number of vertex 0, and so on. demo/table.stet is an example.

- The triangles, the edges and the width all go by the new numbers, so a table that merges vertices can remove triangles.
- Markers are found first, so they need no entry, and an entry is never taken for one. Every other index needs an entry, even if no triangle uses it. An empty table is still a table.
- An entry of 4,294,967,295 marks a deleted vertex, and counts as no entry. It does no harm if no index names it.
- The table is borrowed, and a call takes no longer because it's long, so many calls can share one.

## Translating a scene
`translate_scene(draws, options)` translates each `Draw` by the same rules, and gives one buffer. It takes no table. demo/scene.stet is an example.

`SceneOptions` has the `output_color`, `wireframe` and `least_width` of the whole scene, and its limit, `max_indices`. Each draw has its own `topology` and `input_color`, and one of two kinds of `vertices`.
- `:indexed(Stretch { list, start, count, restart, base })` takes `count` indices from a `list`, which is `:bits8`, `:bits16` or `:bits32` of a slice. Draws can share a list and overlap in it, and it isn't copied. Markers are found first, and then `base`, an i32, is added to every other index. `start` and `base` are 0 by default.
- `:unindexed(Run { first, count })` takes `count` consecutive numbers, with no markers.

| Part of a scene | Meaning |
|-|-|
| `triangles`, `edges`, `faces` | These are as in a mesh, in the order of the draws. Their one width goes by the numbers with their bases added. |
| `draws` | This has the ranges of triangles, edges and shapes for each draw, even an empty one. Multiply by 3 or 2 for a place in `triangles` or `edges`. |
| `origin(triangle)` | This gives the numbers of the draw, the shape within it and the face. |
| `shapes_of(draw)` | This gives a draw's part of `shapes`. A shape's indices count from its draw's start, and its triangles from the scene's. |

A scene is refused whole, before any of it is written, for the first of these that applies. `draw` is the earliest such draw, and the first three refusals read no index.
1. `:stretch_outside_list(draw)` means that a stretch doesn't lie within its list.
2. `:negative_count(draw)` means that an unindexed draw's count is negative.
3. `:too_many_indices` means that the counts total more than `max_indices`, which is 100,000,000 unless you set another u32. Markers count, and shared indices count once for each draw.
4. `:vertex_out_of_range(draw)` means that a triangle that's kept would have a vertex below 0 or above 4,294,967,294.

## Limits
- Quadrilaterals have to be convex, as in OpenGL, or one half can face backward and overlap the other. The package never sees where a vertex is, so it doesn't notice two in the same place either.
- Running out of memory is a panic. A scene at the default limit can take about 2 GB, or 3.6 GB with a wireframe, so lower `max_indices` if you can't spare 20 or 36 bytes for each index. A result's lists can also reserve more than they fill.
- Each draw takes 48 bytes and each shape 16, even an empty one, so cut off any markers that pad a buffer. While a call runs, a table takes 4 more bytes for each index, and a scene 4 for each vertex of its longest unindexed draw.
- `translate` uses up to three cores for 262,144 or more indices, if they're u32s or have a table, and the output seems to need 32 bits. `STET_CORES=1` turns that off.
- The package adds 2 to 7 MB to a program, and about ten seconds to a fresh build. A program's `stet release` may prove some of its claims again, which can take up to a minute.
- It has only been run on x86-64, and hasn't been tried on arm64, macOS or Windows.

NOTES.md has the finer rules. SPEED.md has the timings, and says how the package works.

## What's proved and what's tested
**These are proved** for every input, table, list of draws and choice of options. The top of proved.stet says where each rule's proof is.
- Both calls always end, and never panic unless memory runs out. Making a draw or reading a result never panics either. The package has no unproved guards, so `stet release` says that 0 remain.
- A call is refused in just the cases above, in that order, and names the earliest position or draw. Otherwise it gives exactly what model.stet or scene_model.stet describes.
- Each triangle has three corners of its own face, keeps that face's facing, and has its color corner where you asked.
- No triangle spans a marker, and each edge is a side of a triangle.
- You get every triangle that isn't left out by the rules above, once and in order, and no other. A quadrilateral's halves have its four sides between them, and are never drawn on the same three vertices.
- The width and the wireframe are as described above, and `to_u32()` and `le_bytes()` keep every number.
- `origin` gives each triangle's own draw, shape and face, and none for any other number. `shapes_of` gives all of a draw's shapes.
- With a table, each number is its index's entry, and you never get a mesh if an index names a deleted vertex. Apart from that, a table that moves nothing changes nothing.
- A draw's part of a scene is what its own indices give, with its base added, whatever its neighbors are, and each triangle and edge is in just one part. A scene never has more triangles than `max_indices`, and checking its counts allocates nothing.

The proofs are about the source. They trust the compiler and std, and that several cores give what one would.

**These are only tested.**
- The proofs take OpenGL's definitions from faces.stet. Tests check those by comparing meshes, tables and scenes with a plain version that's written separately. Others look directly for flipped triangles, faces of two colors and anything that bridges two shapes.
- test/large.sh checks the real vector instructions against a second plain version, with and without AVX-512 and on several cores. It needs about 2.5 GB of memory.
- Tests check that a scene is refused before any of it is written, and that a long table doesn't slow a call. Nothing is proved about time or the amount of memory, and the figures here were measured.
- slow/limit.sh tries the largest input that's allowed. It needs about 17 GiB.

To check it all, run `stet prove --thorough`, `stet test --thorough --scripts` and `sh slow/limit.sh` in this folder.
