# triangles
A Stet package that expands strips, fans and quadrilaterals into plain triangle lists. Each triangle keeps its facing and the corner that supplies its color, and those with a repeated corner are removed. You also get a map back to the original shapes and, if you ask, a wireframe.

Add it to a program with `stet add PATH/TO/THIS/FOLDER graphics/triangles`.

```stet
import graphics/triangles { Options }

fn main() {
  // Two OpenGL strips with a restart marker between them, for a renderer that uses Vulkan.
  input: List<u16> = [0, 1, 2, 3, 0xffff, 4, 5, 6]
  options = Options { topology: :strip, input_color: :last, output_color: :first }
  mesh = triangles.translate(input, options)

  Console.print("{mesh.triangles.to_u32()}")  // [2, 0, 1, 3, 2, 1, 6, 4, 5]
  Console.print("{mesh.triangles.width().bytes} byte each")  // 1 byte each
  if mesh.origin(2) is some(origin) { Console.print("shape {origin.shape}") }  // shape 1
}
```
demo/main.stet shows more. Build and run it with `stet build demo/main.stet -o tmp/demo && tmp/demo`.

## Using it
`translate` takes indices of type u8, u16 or u32, and these options.

| Option | Meaning |
|-|-|
| `topology` | `:strip`, `:fan`, `:quads` or `:quad_strip`, as OpenGL defines them |
| `input_color` | Whether the `:first` or the `:last` corner colors a face of the input (its provoking vertex). OpenGL's default is `:last`. A fan's `:first` is the corner after its hub |
| `output_color` | Where that corner goes in each triangle. Vulkan, Direct3D, Metal and WebGPU use `:first` |
| `restart` | The index that starts a new shape: `:all_ones` (the default), `:number(n)` or `:off` |
| `wireframe` | Whether to list edges. The default is false |

| A mesh's | Holds |
|-|-|
| `triangles` | Three vertex numbers for each triangle, as `:bits8`, `:bits16` or `:bits32` of a list. It has `width()`, `le_bytes()` and `to_u32()` |
| `edges` | Two vertex numbers for each edge, at the same width, or none. The cut through a quadrilateral isn't an edge |
| `origin(triangle)` | The numbers of the shape and the face that a triangle came from |
| `shapes` | Each shape's range of indices and its range of triangles |
| `faces` | Each triangle's face number within its shape |

The width is 8 bits if the output's vertex numbers are all at most 254, 16 bits up to 65,534, and otherwise 32 bits, so none of them can be taken for a marker. Some renderers can't read 8-bit indices, and need `to_u32()`.

A call fails only with `:vertex_too_large`, if a triangle uses vertex 4,294,967,295, or with `:too_many_indices`, if the input has more indices than that.

## Speed
The input is read once, in windows of 32 indices. Fixed shuffles line up the corners of up to 30 triangles, and comparing them gives a mask of those to keep. If that's all of them, one more fixed shuffle expands the window. Otherwise each byte of the mask picks a shuffle that packs the kept triangles. Edges are packed in the same way, and all the shuffles are worked out at build time.

- The output's width is guessed from four indices. If the guess was wrong, the input is read again, so the call takes about twice as long.
- A list of 262,144 or more 32-bit indices, with a 32-bit output, uses two cores, or three with a wireframe. That takes more CPU time, and `STET_CORES=1` turns it off.
- A mesh's lists may have spare capacity, usually of under half their size plus 256 items.
- The code is specialized for each layout and width. That adds 2 to 3.5 MB to a program, and about ten seconds to a fresh build.

bench/scene.stet translates an old program's scene of about 10 million indices, in 20,304 calls. These are typical times for one pass on a shared Xeon server with four cores, where they vary by a quarter or more.

| Part of the scene | AVX-512 | AVX2 |
|-|-|-|
| 20,000 lists of 4 to 100 indices | 2.5 ms | 3.5 ms |
| 300 models in short strips, 4.6 million indices | 4.5 ms | 8 ms |
| 4 terrain grids, 3.9 million indices | 4.5 ms | 7 ms |

To time it yourself, run `stet build bench/scene.stet -o tmp/scene && tmp/scene`. bench/main.stet times each topology on a million indices, beside a scalar loop.

## What's proved and what's tested
**Proved**
- The rule that the shuffles are made from takes each triangle's corners from its own face, keeps the face's facing, and puts OpenGL's provoking vertex in the place that you asked for (faces.stet).
- Given the largest vertex number, the width that's chosen is the narrowest whose marker is above it. Only 4,294,967,295 has none (indices.stet).

**Only tested:** making the shuffles from that rule, and all the vector code. That covers finding markers, removing triangles, finding the largest vertex number, mending a wrong guess at the width, the map and the wireframe, and so the output as a whole.
- It's compared exactly with a plain version (tests/plain.tests), for every topology, color convention and width.
- Other tests look directly for flipped triangles, faces of two colors, and anything that spans a marker.
- test/large.sh checks optimized builds on up to ten million indices, which includes the use of several cores, and slow/limit.sh tries the largest input that's allowed. They've only been run on x86-64.

**Checked at run time:** the few indexes and conversions that the compiler couldn't prove to be in range.
