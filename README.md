# triangles
A Stet package that expands strips, fans and quadrilaterals into plain triangle lists. Each triangle keeps its facing and the corner that supplies its color, and those with a repeated corner are removed. You also get a map back to the original shapes and, if you ask, a wireframe.

Add it to a program with `stet add PATH/TO/THIS/FOLDER graphics/triangles`.

```stet
import graphics/triangles { Options }

fn main() {
  // Two OpenGL strips with a restart marker between them, for a renderer that uses Vulkan.
  input: List<u16> = [0, 1, 2, 3, 0xffff, 4, 5, 6]
  options = Options { topology: :strip, input_color: :last, output_color: :first }
  mesh = triangles.translate(input, options)

  Console.print("{mesh.triangles.to_u32()}")  // [2, 0, 1, 3, 2, 1, 6, 4, 5]
  Console.print("{mesh.triangles.width().bytes} byte each")  // 1 byte each
  if mesh.origin(2) is some(origin) { Console.print("shape {origin.shape}") }  // shape 1
}
```
demo/main.stet shows more. Build and run it with `stet build demo/main.stet -o tmp/demo && tmp/demo`.

## Using it
`translate` takes indices of type u8, u16 or u32, and these options.

| Option | Meaning |
|-|-|
| `topology` | `:strip`, `:fan`, `:quads`, `:quad_strip` or plain `:triangles`, as OpenGL defines them |
| `input_color` | Whether the `:first` or the `:last` corner colors a face of the input (its provoking vertex). OpenGL's default is `:last`. A fan's `:first` is the corner after its hub |
| `output_color` | Where that corner goes in each triangle. Vulkan, Direct3D, Metal and WebGPU use `:first` |
| `restart` | The index that starts a new shape: `:all_ones` (the default), `:number(n)` or `:off` |
| `wireframe` | Whether to list edges. The default is false |
| `least_width` | The narrowest output that you allow: `:bits8` (the default), `:bits16` or `:bits32` |

| A mesh's | Holds |
|-|-|
| `triangles` | Three vertex numbers for each triangle, as `:bits8`, `:bits16` or `:bits32` of a list. It has `width()`, `le_bytes()` and `to_u32()` |
| `edges` | Two vertex numbers for each edge, at the same width, or none. The cut through a quadrilateral isn't an edge. An edge is listed again if another shape has it, or its shape comes back to it |
| `origin(triangle)` | The numbers of the shape and the face that a triangle came from |
| `shapes` | Each shape's range of indices and its range of triangles |
| `faces` | Each triangle's face number within its shape |

The width is 8 bits if the output's vertex numbers are all at most 254, 16 bits up to 65,534, and otherwise 32 bits, so none of them can be taken for a marker. It's never below `least_width`, even for an empty output. Most renderers can't read 8-bit indices, so ask for `:bits16`.

A call fails only with `:vertex_too_large`, if a triangle uses vertex 4,294,967,295, or with `:too_many_indices`, if the input has more indices than that.

## Speed
The input is read once, in windows of 32 indices. Fixed shuffles line up the corners of up to 30 triangles, and comparing them gives a mask of those to keep. If that's all of them, one more fixed shuffle expands the window. Otherwise each byte of the mask picks a shuffle that packs the kept triangles. Edges are packed in the same way, and all the shuffles are worked out at build time.

- The output's width is guessed from four indices. If the guess was wrong, the input is read again, so the call takes two or three times as long. A guess that's too wide also takes the memory of that wider output for a while.
- A list of 262,144 or more 32-bit indices, with a 32-bit output, uses two cores, or three with a wireframe. That takes more CPU time, and `STET_CORES=1` turns it off.
- A mesh's lists may have spare capacity, usually of under half their size plus 256 items. A list that outgrew its room can have as much again as it holds. That's common for `shapes` if they average under 32 indices, and can happen to any list past 16 million indices.
- Each shape takes 16 bytes of the map, even an empty one. So cut off any markers that pad a buffer before you pass it.
- The code is specialized for each layout and width. That adds 2 to 3.5 MB to a program, and about ten seconds to a fresh build.

bench/scene.stet translates an old program's scene of about 10 million indices, in 20,304 calls. These are typical times for one pass on a shared Xeon server with four cores, where they vary by a quarter or more.

| Part of the scene | AVX-512 | AVX2 |
|-|-|-|
| 20,000 lists of 4 to 100 indices | 2.5 ms | 3.5 ms |
| 300 models in short strips, 4.6 million indices | 4.5 ms | 8 ms |
| 4 terrain grids, 3.9 million indices | 4.5 ms | 7 ms |

To time it yourself, run `stet build bench/scene.stet -o tmp/scene && tmp/scene`. bench/main.stet times each topology on a million indices, beside a scalar loop.

## What's proved and what's tested
**Proved,** for every list of u8, u16 or u32 indices and all options, on one core or several.

`translate` never panics and always ends. It fails in just the two cases above, and otherwise gives exactly the triangles, edges, width and map that model.stet describes. From that, proved.stet shows:
- Each triangle has three corners of its own face. It keeps the face's facing, and has OpenGL's provoking vertex in the place that you asked for.
- No triangle spans a marker, and each edge is a side of a triangle.
- You get each triangle of a complete face that has three different corners, once and in order, and no other.
- No vertex number reaches the marker of the output's width, and each narrower width would have one that did.
- `origin` gives each triangle's own shape and face, and none for any other number.
- There's a wireframe just if you asked for one. It lists each side of a shape's triangles once, apart from the cut between two halves of a quadrilateral that are both drawn. Sides are told apart by their places in the input.

Reading a mesh never panics either, whatever number you give `origin`.

It's also proved that a quadrilateral's two halves have its four sides between them and meet along one cut (faces.stet), and that `to_u32()` and `le_bytes()` keep every number (indices.stet).

**Where the proofs stop**
- They're about the source. They take it that the compiler turns it into the right vector instructions and tables, that std keeps its claims, and that work on several cores gives what it would on one.
- They take OpenGL's definitions from faces.stet. Tests compare those with a plain version that's written separately.
- They're about the order of corners, since the package never sees where a vertex is. Quadrilaterals have to be convex, as in OpenGL. If one isn't, its cut can fall outside it, and then one half faces backward and overlaps the other.
- They say nothing about time or memory, or about whether the first guess at the width is a good one. A call can still run out of memory.

**Tested**
- The output is compared exactly with the plain version (tests/plain.tests), for every topology, color convention and width. Other tests look directly for flipped triangles, faces of two colors, and anything that spans a marker.
- test/large.sh compares all of a mesh with another plain version, in optimized builds with and without AVX-512. It tries every length up to 200, each kind of marker, wrong guesses at the width, several cores, and 17 million indices, whose output outgrows the room that's reserved. It needs about 2 GB of memory.
- slow/limit.sh tries the largest input that's allowed. Both scripts have only been run on x86-64.

**Checked at run time:** only that an input isn't too long, and that no triangle uses vertex 4,294,967,295. The package has no unproved guards.

A program's `stet release` proves some of these claims again, which takes about 15 seconds.
