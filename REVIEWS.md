# Reviews
Each describes the package at the commit that it names. Gaps 2, 3, 6 and 7 have since been closed, and gap 4 only arises without a table. The owner has decided that the others stay.

## 2027-01-09, at dd08369
**No bug found in the code.** README.md promised too much about refusals, and has been corrected.

### What I tried
All of it was on x86-64, from a separate program that added the package with `stet add`.
- 40,000 random calls, compared with a reference that I wrote in Python. They covered meshes, tables and scenes, every option, and numbers around each width's marker. The tables merged corners, lacked entries and held markers, and the scenes had overlapping stretches and extreme starts, counts and bases. Every triangle, edge, map and refusal agreed, with and without AVX-512 and in `--dev` and `--min` builds. So did 4,000 more in JavaScript.
- 120 lists of about 262,144 indices, where a call starts to use several cores. They agreed too, also in a release and with `STET_CORES=1`.
- 64 large calls that shared a table, on several threads, in tasks and in isolated tasks. Also a call in a canceled task, and one after others had been stopped by a memory or CPU limit. Each gave the same mesh.
- A table of 16 entries against one of 4 million, passed in seven ways, such as an optional field or a `Frozen`. The times were the same. Without a table, bench/scene.stet is as fast as it was before tables.
- Up to 40 million indices with wrong guesses at the width or nothing but markers, and a scene of 10 million draws. None took a second. I didn't run the largest input, which slow/limit.sh covers.
- `stet prove` says that it didn't prove renumber.stet:40 for some program. In a copy, I made that invariant false, and `stet prove` failed, so the gate does check it.

### Gaps, for the owner to decide
README.md or NOTES.md names each of these, so I don't count them as bugs.
1. **A quadrilateral that isn't convex can get a backward half.** Take `0 1 2 3` at (0, 0), (4, 0), (1, 1) and (0, 4), with both color corners last. It gives `0 1 3, 1 2 3`. The second faces backward, and the first covers the notch.
2. **A table can fold a quadrilateral.** `0 1 2 3` with the table `0 1 0 2` has no area. With both color corners last it gives `0 1 2, 1 0 2`, back to back, so one is drawn from either side. With the input colored first it gives nothing.
3. **One large count can end the caller.** An unindexed strip from 0 with a count of 4,294,967,295 isn't refused. It first asks for 16 GiB, and its scene would need 64 GiB more. Under an 8 GiB limit it ran out of memory, which is a panic. A count of 100 million took 1.9 GB. A caller that reads counts from a file needs a limit of its own.
4. **`:vertex_too_large` comes only after the whole mesh is built.** A strip of 100 million 8-bit indices, whose first has the entry 4,294,967,295, was refused after 0.6 s and 2 GB. README.md said that a refusal comes at once, which is only tested of scenes.
5. **A marker that's too large for the input matches nothing, with no warning.** The 16-bit strip `0 1 2 65535 3 4 5` with `:number(4294967295)` gives five 32-bit triangles, and three of them use vertex 65535.
6. **A negative count is a panic in one kind of draw, and a refusal in the other.** A `Stretch` with a count of -1 gives `:stretch_outside_list`. Making a `Run` with that count, read from input, panics in the caller.

## 2027-01-09, a second review, at aa020c9
**No bug found.** I looked where the review above didn't.

### What I tried
It was all on x86-64 or in Wasm, and apart from slow/limit.sh, from programs that added the package with `stet add`.
- **The largest input.** slow/limit.sh passes, but its outputs are tiny, so I also checked large ones: a strip of 2.2 billion triangles, a wireframe with 4.4 billion ends, a scene of 2.18 billion triangles, and 4.8 GB from `le_bytes()`. All were right. The slowest call took 12 s, and the peak was 16.4 GiB.
- **Stray reads and writes.** I called it from C, with read-only inputs that began or ended at a protected page, and with each allocation full of junk and ending at one. 60,000 random meshes, tables and scenes, and 30 lists that are long enough for several cores, agreed exactly with a new Python reference. Nothing faulted, memory didn't build up, and Valgrind found nothing in 3,000 more.
- **Other instructions.** Those cases agreed with AVX-512, with AVX2, in the code for processors older than AVX2, and in Wasm. I couldn't try arm64, macOS or Windows, whose runtimes aren't installed.
- **Known answers.** 192 flat grids, as strips with markers or stitches, fans, both kinds of quadrilateral and plain triangles, with sizes around each width's marker. Each had the right count, facing, width and grid lines, and came back the same through a shuffled table and its inverse.
- **Awkward patterns.** A marker after every 0 to 39 indices, random markers and many ties, in each topology, alone, with a table and in a scene. The worst took 22 ns an index, at 1 million indices and at 8 million.
- **As a new caller.** README.md's three examples print what it says, the refusals have readable messages, and a caller with `must not panic` passes `stet release`.
- README.md says that the package has no unproved guards, but its own `stet release` says that 12 remain. They're the six at shuffles.stet:221, counted twice. That line only runs at build time, so no call can reach them.

### More gaps, for the owner to decide
The documents name these too, so I don't count them as bugs.

7. **A table that marks deleted vertices with 4,294,967,295 can lose triangles with no warning.** Mesh tools often mark them that way. Take the plain triangles `0 1 2 2 3 4`. With the table `0 1 2 3 X`, where X is that number, the call is refused. With `0 1 2 X X` it gives just `0 1 2`, since the second triangle now has a repeated corner, and with five Xs it gives an empty mesh. So the refusal can't be relied on to catch a stale table.
8. **Markers that pad a buffer cost far more than the buffer.** The 16-bit triangle `0 1 2`, padded with markers to 64 MiB, gives one triangle and 33,554,429 shapes, which take 512 MiB.
