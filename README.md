# triangles
A Stet package that expands strips, fans and quadrilaterals into plain triangle lists. Each triangle keeps its facing and the corner that supplies its color, and those with a repeated corner are removed. So are both halves of a folded quadrilateral, which has the same vertex at two opposite corners, as where quad strips are joined by repeating indices. You also get a map back to the original shapes and, if you ask, a wireframe. One call translates one list, with new vertex numbers if you give it a table, and another translates a whole scene of draws into one buffer.

Add it to a program with `stet add PATH/TO/THIS/FOLDER graphics/triangles`.

```stet
import graphics/triangles { Options }

fn main() {
  // Two OpenGL strips with a restart marker between them, for a renderer that uses Vulkan.
  input: List<u16> = [0, 1, 2, 3, 0xffff, 4, 5, 6]
  options = Options { topology: :strip, input_color: :last, output_color: :first }
  mesh = triangles.translate(input, options)

  Console.print("{mesh.triangles.to_u32()}")  // [2, 0, 1, 3, 2, 1, 6, 4, 5]
  Console.print("{mesh.triangles.width().bytes} byte each")  // 1 byte each
  if mesh.origin(2) is some(origin) { Console.print("shape {origin.shape}") }  // shape 1
}
```
demo/main.stet shows more. Build and run it with `stet build demo/main.stet -o tmp/demo && tmp/demo`.

## Using it
`translate` takes indices of type u8, u16 or u32, these options, and optionally [a table](#renumbering-the-vertices) of new vertex numbers.

| Option | Meaning |
|-|-|
| `topology` | `:strip`, `:fan`, `:quads`, `:quad_strip` or plain `:triangles`, as OpenGL defines them |
| `input_color` | Whether the `:first` or the `:last` corner colors a face of the input (its provoking vertex). OpenGL's default is `:last`. A fan's `:first` is the corner after its hub |
| `output_color` | Where that corner goes in each triangle. Vulkan, Direct3D, Metal and WebGPU use `:first` |
| `restart` | The index that starts a new shape: `:all_ones` (the default), `:number(n)` or `:off` |
| `wireframe` | Whether to list edges. The default is false |
| `least_width` | The narrowest output that you allow: `:bits8` (the default), `:bits16` or `:bits32` |

A marker that's too large for the input's type matches nothing, and there's no warning. Indices at the end of a shape that don't complete a face are ignored, as in OpenGL. Corners are repeated if they have the same vertex number, so vertices that are only in the same place aren't noticed. The package exports no trait for the three index types, so your own code can't be generic over them.

| A mesh's | Holds |
|-|-|
| `triangles` | Three vertex numbers for each triangle, as `:bits8`, `:bits16` or `:bits32` of a list. It has `width()`, `le_bytes()` and `to_u32()` |
| `edges` | Two vertex numbers for each edge, at the same width, or none. The cut through a quadrilateral isn't an edge. An edge is listed again if another shape has it, or its shape comes back to it |
| `origin(triangle)` | The numbers of the shape and the face that a triangle came from |
| `shapes` | Each shape's range of indices and its range of triangles |
| `faces` | Each triangle's face number within its shape |

The width is 8 bits if the output's vertex numbers are all at most 254, 16 bits up to 65,534, and otherwise 32 bits, so none of them can be taken for a marker. That doesn't depend on the input's marker, and a large number in a removed triangle or an unfinished face doesn't widen it. It's never below `least_width`, even for an empty output. Most renderers can't read 8-bit indices, so ask for `:bits16`.

A call fails only for the first of these that applies.
1. `:too_many_indices`, if the input has more than 4,294,967,295
2. `:missing_entry(position)`, if there's a table and an index has no entry in it, or names a deleted vertex. `position` is that of the earliest such index in the input, counting from 0
3. `:vertex_too_large`, if a triangle that's kept uses vertex 4,294,967,295

## Renumbering the vertices
If a tool has rearranged your vertex buffer, pass its table as `translate`'s third argument, `table`. It's a list of u32s, in which entry 0 is the new number of vertex 0, and so on. This is demo/table.stet.

```stet
import graphics/triangles { Options }

fn main() {
  // The buffer was reversed, and its vertices 3 and 4 were merged.
  table: List<u32> = [3, 2, 1, 0, 0]
  input: List<u16> = [0, 1, 2, 3, 4]
  options = Options { topology: :strip, input_color: :last, output_color: :last }
  mesh = triangles.translate(input, options, table)
  Console.print("{mesh.triangles.to_u32()}")  // [3, 2, 1, 1, 2, 0]

  _ = triangles.translate(input, options, table[..3]) catch :missing_entry(position) {
    Console.print("no entry at position {position}")  // no entry at position 3
  }
}
```

- The triangles, the edges and the width all go by the new numbers. If two corners get the same one, their triangle is removed, like `2 3 4` above.
- Markers are found first, so they need no entry, and an entry is never taken for one. Every other index needs an entry, even if no triangle uses it.
- An entry of 4,294,967,295 marks a deleted vertex, and counts as no entry. It does no harm if no index names it.
- The table is borrowed, and only the entries that the input names are read. So it can be any length, and many calls can share it.
- The default is `none`, which isn't the same as an empty table. Scenes take no table.

## A whole scene
`translate_scene` takes a list of draws, and gives one buffer that's ready to upload. This is demo/scene.stet.

```stet
import graphics/triangles { Draw, Run, SceneOptions, Stretch }

fn main() {
  strips: List<u16> = [0, 1, 2, 3, 0xffff, 4, 5, 6]
  fan: List<u8> = [0, 1, 2, 3]
  draws = [
    Draw {
      topology: :strip,
      input_color: :last,
      vertices: :indexed(Stretch { list: :bits16(strips), count: 8 }),
    },
    Draw {
      topology: :quads,
      input_color: :last,
      vertices: :unindexed(Run { first: 10, count: 4 }),
    },
    Draw {
      topology: :fan,
      input_color: :first,
      vertices: :indexed(Stretch { list: :bits8(fan), count: 4, base: 300 }),
    },
  ]
  options = SceneOptions { output_color: :first, least_width: :bits16 }
  scene = triangles.translate_scene(draws, options)

  Console.print("{scene.triangles.le_bytes().size} bytes to upload")  // 42 bytes to upload
  for part in scene.draws {
    Console.print("{part.first_triangle}..{part.end_triangle}")  // 0..3, then 3..5, then 5..7
  }

  if scene.origin(6) is some(origin) { Console.print("draw {origin.draw}") }  // draw 2
}
```

Each `Draw` has its own `topology` and `input_color`. `SceneOptions` has the `output_color`, `wireframe` and `least_width` of the whole scene, and its limit, `max_indices`.

| A draw's `vertices` | Are |
|-|-|
| `:indexed(Stretch { … })` | `count` indices from `start` (0 by default) of a `list`, which is `:bits8`, `:bits16` or `:bits32` of a slice. Draws can share a list and overlap in it, and it isn't copied. Markers are found by the draw's own `restart`, and then its `base` (an i32, 0 by default) is added to every other index |
| `:unindexed(Run { … })` | `count` consecutive numbers from `first`, with no markers |

| A scene's | Holds |
|-|-|
| `triangles`, `edges`, `faces` | The same as a mesh's, in the order of the draws. There's one width, which goes by the numbers with their bases added |
| `draws` | For each draw, even an empty one, its ranges of triangles, edges and shapes. Multiply by 3 or 2 for a place in `triangles` or `edges` |
| `origin(triangle)` | The numbers of the draw, the shape within it and the face that a triangle came from |
| `shapes_of(draw)` | A draw's part of `shapes`. A shape's indices count from its draw's start, and its triangles from the scene's |

A scene is refused whole, for the first of these that applies. `draw` is the earliest such draw, counting from 0. The first three read no index, and none of them allocates.
1. `:stretch_outside_list(draw)`
2. `:negative_count(draw)`, if an unindexed draw's count is negative. A stretch with such a count is outside its list
3. `:too_many_indices`, if the counts total more than `max_indices`. Markers count, and indices that draws share count once for each draw
4. `:vertex_out_of_range(draw)`, if a triangle that's kept would have a vertex number below 0 or above 4,294,967,294

`max_indices` is 100,000,000 unless you set another, from 0 to 4,294,967,295. A scene at that default can take about 2 GB of memory, or 3.6 GB with a wireframe, which is 20 or 36 bytes for each index. Its lists can reserve more than they fill, and each draw takes 48 bytes too, even an empty one. Running out of memory is a panic, so lower the limit if you can't spare that.

## Speed
The input is read once, in windows of 32 indices. Fixed shuffles line up the corners of up to 30 triangles, and comparing them gives a mask of those to keep. If that's all of them, one more fixed shuffle expands the window. Otherwise each 8 bits of the mask (5 for plain triangles) pick a shuffle that packs the kept triangles. Edges are packed in the same way, and all the shuffles are worked out at build time.

- The output's width is guessed from four indices. If the guess was wrong, the input is read again, so the call takes two or three times as long. A guess that's too wide also takes the memory of that wider output for a while.
- A list of 262,144 or more 32-bit indices, with a 32-bit output, uses two cores, or three with a wireframe. That takes more CPU time, and `STET_CORES=1` turns it off.
- A mesh's lists may have spare capacity, usually of under half their size plus 256 items. A list that outgrew its room can have as much again as it holds. That's common for `shapes` if they average under 32 indices, and can happen to any list past 16 million indices.
- Each shape takes 16 bytes of the map, even an empty one. So cut off any markers that pad a buffer before you pass it.
- The code is specialized for each layout and width. That adds 2 to 4 MB to a program, or up to 7 MB if it uses both calls, and about ten seconds to a fresh build.

bench/meshes.stet translates an old program's scene of about 10 million indices, in 20,304 calls. These are typical times for one pass on a shared Xeon server with four cores, where they vary by a quarter or more.

| Part of the scene | AVX-512 | AVX2 |
|-|-|-|
| 20,000 lists of 4 to 100 indices | 2.5 ms | 3.5 ms |
| 300 models in short strips, 4.6 million indices | 4.5 ms | 8 ms |
| 4 terrain grids, 3.9 million indices | 4.5 ms | 7 ms |

To time it yourself, run `stet build bench/meshes.stet -o tmp/meshes && tmp/meshes`. bench/main.stet times each topology on a million indices, beside a scalar loop.

### Tables
With a table, `translate` first makes a 32-bit copy of the input with the new numbers, and then goes on as it would for any 32-bit list. That takes 4 more bytes for each index while the call runs. A program that never passes a table doesn't get the code for one.

bench/tables.stet times the same lists with a shuffled table, beside a plain loop that applies it first and doesn't look for missing entries or deleted vertices. These are from a shared AMD EPYC server with four cores and AVX-512.

| Lists | No table | A table | With 16 million spare entries | By hand |
|-|-|-|-|-|
| The 20,000 short lists | 1.5 ms | 2.5 ms | 2.5 ms | 2.9 ms |
| The 300 models | 2.7 ms | 8 ms | 5 ms | 8 ms |
| The 4 terrain grids | 2.5 ms | 8 ms | | 5.5 ms |

### Scenes
`translate_scene` first scans each draw for its smallest and largest index, which nearly always settles the width. Then it writes each draw straight to its place, adding the base as it goes, on one core.

bench/scenes.stet times it beside translating the same draws one by one and joining them by hand, with vector loops and exact reservations. These are from a shared AMD EPYC server with four cores, where times vary by a quarter or more.

| Scene | AVX-512 | By hand | AVX2 | By hand |
|-|-|-|-|-|
| The 20,000 short lists | 1.6 ms | 3.9 ms | 1.7 ms | 4.4 ms |
| 20,000 unindexed draws of 4 to 100 vertices | 1.2 ms | 3.3 ms | 1.7 ms | 4.2 ms |
| The 300 models | 2.8 ms | 6.5 ms | 4.2 ms | 8.0 ms |
| The 4 terrain grids | 4.7 ms | 8.7 ms | 6.9 ms | 11 ms |
| All of them | 16 ms | 35 ms | 21 ms | 36 ms |
| All of them, with a wireframe | 27 ms | 55 ms | 36 ms | 64 ms |

- A draw is walked twice if it widens the scene, which at most two do, or if it has a stray number that isn't kept and wouldn't fit. With a stray in each model, the scene is still 1.2 to 1.5 times as fast as by hand. But a scene of a single small draw that widens it can be slower: 3.0 µs against 2.5 µs for one model, or 4.6 µs against 3.4 µs with AVX2.
- Hand code that's told the width and the sizes beforehand does better. It takes 20 ms for all of them with AVX-512, about ties with the scene on the models' wireframe, and is up to a fifth faster if every draw has a stray.
- While it runs, a scene takes 4 more bytes for each vertex of its longest unindexed draw.

## What's proved and what's tested
**Proved,** for every list of u8, u16 or u32 indices, every table, every list of draws and all options, on one core or several.

Both calls always end, and never panic unless memory runs out. Making a draw never panics, whatever its count. Nor does reading a mesh or a scene, whatever number you give `origin` or `shapes_of`.

`translate` is refused in just [its three cases](#using-it), in that order, and `:missing_entry` names the earliest position. Otherwise it gives exactly the triangles, edges, width and map that model.stet describes. From that, proved.stet shows:
- Each triangle has three corners of its own face. It keeps the face's facing, and has OpenGL's provoking vertex in the place that you asked for.
- No triangle spans a marker, and each edge is a side of a triangle.
- You get a triangle just if its face is complete and isn't a folded quadrilateral, and its own three corners are different. Each comes once, in the order of the input. A quadrilateral's two halves are never drawn on the same three vertices.
- The width is the narrowest that you allow whose marker is above every vertex number in the output.
- `origin` gives each triangle's own shape and face, and none for any other number.
- There's a wireframe just if you asked for one. It lists each side of a shape's triangles once, apart from the cut between two halves of a quadrilateral that are both drawn. A side is known by where its ends are in the input, so the same two vertices can be joined more than once.
- With a table, each corner and each edge's end is the entry for the index that it came from, and the rules above hold of those new numbers. You never get a mesh if an index names a deleted vertex. Apart from that, a table that leaves every number as it is gives the same mesh as none, and adds no refusal.

`translate_scene` is refused in just [its four cases](#a-whole-scene), in that order, and a refusal that names a draw names the earliest. Checking its counts allocates nothing, and it never has more triangles than `max_indices`. If it isn't refused, it gives exactly what scene_model.stet describes. From that, proved_scenes.stet shows:
- A draw's triangles, edges and faces are those that its own indices give, with its base added, whatever comes before or after it. Each triangle and each edge is in the ranges of just one draw.
- The rules above for facing, color corners, markers and the wireframe hold of each draw, and the rule for the width holds of the whole scene.
- `origin` gives each triangle's own draw, shape and face, and none for any other number. `shapes_of` gives all of a draw's shapes, with the right ranges.

It's also proved that a quadrilateral's two halves have its four sides between them and meet along one cut (faces.stet), and that `to_u32()` and `le_bytes()` keep every number (indices.stet).

**Where the proofs stop**
- They're about the source. They take it that the compiler turns it into the right vector instructions and tables, that std keeps its claims, and that work on several cores gives what it would on one.
- They take OpenGL's definitions from faces.stet. Tests compare those with a plain version that's written separately.
- They're about the order of corners, since the package never sees where a vertex is. Quadrilaterals have to be convex, as in OpenGL. If one isn't, its cut can fall outside it, and then one half faces backward and overlaps the other.
- They say nothing about time, or about whether the first guess at the width is a good one. That a scene is refused before any of it is written, and that a long table doesn't slow a call, are only tested. `translate` builds the whole mesh before it gives `:vertex_too_large`.
- They don't say how much memory a call takes. The figures here were measured.

**Tested**
- The output is compared exactly with the plain version (tests/plain.tests), for every topology, color convention and width. Other tests look directly for flipped triangles, faces of two colors, faces that are drawn twice over, and anything that spans a marker or the join between two quad strips.
- So are random tables, which merge corners, lack entries, delete vertices, and have entries around each marker.
- Random scenes are compared with the plain version too, with bases that put a corner just inside or outside each limit, and a `max_indices` that they just meet or just exceed.
- test/large.sh compares all of a mesh or a scene with another plain version, in optimized builds with and without AVX-512. It tries every length up to 200, each kind of marker, wrong guesses at the width, several cores, tables, and 17 million indices, whose output outgrows the room that's reserved. It also makes a scene at the default limit, and needs about 2.5 GB of memory.
- slow/limit.sh tries the largest input that's allowed, in both calls and with a table, which needs about 17 GiB. Both scripts have only been run on x86-64.

**Checked at run time:** only the reasons for a refusal that are given above. The package has no unproved guards.

A program's `stet release` proves some of these claims again, which can take up to a minute.
