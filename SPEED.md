# How it works, and how fast it is
You don't need any of this to call the package.

The times are medians of several runs on a shared AMD EPYC server with four cores, where they vary by a quarter or more. They include the check for folded quadrilaterals. To take your own, build a benchmark and run it, as in `stet build bench/meshes.stet -o tmp/meshes && tmp/meshes`. Add `--no-avx512` to the build for AVX2.

## One list
The input is read once, in windows of 32 indices. Fixed shuffles line up the corners of up to 30 triangles, and comparing them gives a mask of those to keep. If that's all of them, one more fixed shuffle expands the window. Otherwise each 8 bits of the mask (5 for plain triangles) pick a shuffle that packs the kept triangles. Edges are packed in the same way, and all the shuffles are worked out at build time.

- The output's width is guessed from four indices. If the guess was wrong, the input is read again, so the call takes two or three times as long. A guess that's too wide also takes the memory of that wider output for a while.
- A list of 262,144 or more 32-bit indices, with a 32-bit output, uses two cores, or three with a wireframe. That takes more CPU time.
- A mesh's lists may have spare capacity, usually of under half their size plus 256 items. A list that outgrew its room can have as much again as it holds. That's common for `shapes` if they average under 32 indices, and can happen to any list past 16 million indices.
- The code is specialized for each layout and width. That adds 2 to 4 MB to a program, or up to 7 MB if it uses both calls.

bench/meshes.stet translates an old program's lists, which have about 10 million indices, in 20,304 calls. These are the times for one pass.

| Lists | AVX-512 | AVX2 |
|-|-|-|
| 20,000 lists of 4 to 100 indices | 1.3 ms | 1.4 ms |
| 300 models in short strips, 4.6 million indices | 2.4 ms | 3.3 ms |
| 4 terrain grids, 3.9 million indices | 1.8 ms | 3.0 ms |

bench/main.stet times each topology on a million indices, beside a scalar loop.

## Tables
With a table, `translate` first makes a 32-bit copy of the input with the new numbers, and then goes on as it would for any 32-bit list. It only reads the entries that the input names. A program that never passes a table doesn't get the code for one.

bench/tables.stet times the same lists with a shuffled table, beside a plain loop that applies it first and doesn't look for missing entries or deleted vertices. These times are with AVX-512.

| Lists | No table | A table | With 16 million spare entries | By hand |
|-|-|-|-|-|
| The 20,000 short lists | 1.3 ms | 2.2 ms | 2.2 ms | 2.9 ms |
| The 300 models | 2.1 ms | 6.7 ms | 4.1 ms | 6.5 ms |
| The 4 terrain grids | 1.6 ms | 5.5 ms | 5.0 ms | 3.1 ms |

## Scenes
`translate_scene` first scans each draw for its smallest and largest index, which nearly always settles the width. Then it writes each draw straight to its place, adding the base as it goes, on one core.

bench/scenes.stet times it beside translating the same draws one by one and joining them by hand, with vector loops and exact reservations.

| Scene | AVX-512 | By hand | AVX2 | By hand |
|-|-|-|-|-|
| The 20,000 short lists | 1.5 ms | 4.1 ms | 1.7 ms | 5.7 ms |
| 20,000 unindexed draws of 4 to 100 vertices | 1.3 ms | 3.5 ms | 1.6 ms | 4.1 ms |
| The 300 models | 3.0 ms | 6.4 ms | 3.9 ms | 7.4 ms |
| The 4 terrain grids | 5.1 ms | 9.8 ms | 6.3 ms | 9.3 ms |
| All of them | 16 ms | 36 ms | 19 ms | 34 ms |
| All of them, with a wireframe | 27 ms | 53 ms | 33 ms | 58 ms |

- A draw is walked twice if it widens the scene, which at most two do, or if it has a stray number that isn't kept and wouldn't fit. With a stray in each model, the scene is still 1.2 to 1.5 times as fast as by hand. But a scene of a single small draw that widens it can be slower: 2.8 µs against 2.5 µs for one model, or 4.3 µs against 3.2 µs with AVX2.
- Hand code that's told the width and the sizes beforehand does better. It takes 19 ms for all of them with AVX-512, ties with the scene on the models' wireframe, and is up to a fifth faster if every draw has a stray.
