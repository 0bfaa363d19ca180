# Reviews

## 2027-01-08, at a71c710
I found one bug, in the cost of tail calls. I found no wrong value, lost object or panic.

### What I tried
All of it was from a program that added the package with `stet add`, and was optimized unless it's a README example.
- The README's three examples, which print what they say.
- 3,000 random programs of 200,000 steps, beside a model of my own. They mixed calls, tail calls, returns, stores, globals, byte objects and collections, with default and extreme options, frames of 0 to 199 locals, objects of up to 70,000 fields, and fields and ranges out to the ends of Int.
- A ring of a million objects that's handed to a tail call, returned and collected, and a tail call at each of 4 million depths.
- Loops of tail calls that pass a table or a list of 3 to 65,520 words, timed as its size and the callees' locals change. The stack stayed bounded in all of them.

### Bug: a loop of tail calls slows down with its argument's size, if its functions have more and more locals
**Input.** With the default options, a loop goes round several functions, each with one more local than the last, and passes a table that started in its frame. A compiler that turns each `let` into a continuation could give this shape.

```stet
var memory = Memory(2)
site = memory.new_site()
memory.enter(2, [])
memory.allocate(0, site, fields)
for turn in 0..10_000_000 {
  memory.allocate(1, site, 2)
  memory.enter_tail(2 + turn % functions, [0])
}
```

**The right answer.** The time shouldn't depend much on `fields`. The README says that the average cost is "fixed, however large the arguments are", and the ticket asks for about the cost of a return and a call.

**What it did.** The values are right, but it takes up to 60 times as long with a large table as with a small one. These are seconds. The table of 70,000 fields starts in the heap.

| `functions` | 10 fields | 10,000 | 58,000 | 70,000 |
|-:|-:|-:|-:|-:|
| 1 | 0.3 | 0.1 | 0.5 | 0.1 |
| 10 | 0.3 | 0.6 | 3.7 | 0.1 |
| 30 | 0.4 | 1.2 | 7.9 | 0.1 |
| 250 | 1.2 | 12 | 73 | 0.2 |

### For the owner to decide
The ticket says that a tail call frees its frame, and NOTES.md's open question lets the garbage wait. These are what that can cost, all with the default options.
1. **A recursion can keep a dead buffer at every depth.** At each of 2,000 depths, a function with 2 locals makes an object of 30,000 fields and passes it in a tail call. Its callee makes a pair and passes only that in another tail call, whose callee recurses. After a collection the stack has 60,012,002 words (480 MB). Freeing the frames would leave 10,002.
2. **A call that has returned can stop a later, unrelated one from freeing its frame.** A function with 2 locals makes 15,000 pairs and passes the last in a tail call, whose callee wraps it in 7,000 temporary pairs. The stack has 7 words after the tail call, and nothing is evicted. But suppose that an earlier call at that depth passed an object of 30,000 fields in a tail call, and returned. Then the stack has 45,004 words, 156 of the temporaries start in the heap, and the argument is evicted.
3. **Garbage can fill a loop's frame below the eight ninths that NOTES.md gives.** A loop that passes a table of 54,000 fields (82% of the frame) and makes 2,000 pairs a turn starts some in the heap on its third turn, though the table and a turn's pairs fit. With 57,000 fields and 1,000 pairs that hold the table, the table is evicted on the fourth.

I also tried three gaps that the owner has already settled, and each is as NOTES.md says. A global of another Memory silently overwrites this one's. A callee that wraps its argument in 32,768 temporaries evicts it. No collection frees the waiting frames' garbage, which took 480 MB at a depth of 2,000.

## 2027-01-08, at 70686dc
I found no new bug. The code hasn't changed since the review above, so its bug is still open. That one looked hardest at values and at tail calls, so I looked at the measurements, the other calls' speed, other builds and pretenuring.

### What I tried
All of it was from programs that added the package with `stet add`, apart from the demo and the benchmarks.
- **Measurements.** 800 random programs of 20,000 steps, beside a model of the rules in README.md and NOTES.md. After every step, `location`, `counts`, `is_pretenured`, `stack_words`, `heap_words` and `collection_count` agreed exactly, as they did for 60 more programs in each of a JavaScript, a WebAssembly and a development build. Where a tail call passes its frame's objects, the model let it either free the garbage or leave it.
- **Speed.** 6,000 random loops of 400,000 turns, each beside lists, tables, byte objects, globals, large frames or deep stacks, at four sizes from 20 to 2 million words. The slowest averaged 120 ns a call.
- **Misuse.** 28 ways to name a local that the frame doesn't have, with -1, the ends of Int, and the first past the end after a tail call had shrunk the frame. All panicked.
- **Large and odd uses.** Garbage beside the largest byte object, a table of 100 million fields, a string that's appended to until it has 2 MB, and a copy of a Memory in the middle of a call, which is independent of the first.
- **Importing.** `stet prove`, `stet prove deps` and `stet release` pass in a new project. The demo, bench/programs.stet and bench/tail_calls.stet run.

### For the owner to decide
These use the default options. The first two follow from rules that the owner has settled, and I list them for their size.
1. **One returned list can pretenure its site for 32 times its length, and other sites with it.** A loop of tail calls builds a list of 30,000 cells and returns it. Then a million calls each make a pair at another site and pass it to a callee, which wraps it in a temporary cell from the list's site. Neither outlives its frame, but 96% of the pairs are evicted or start in the heap. Without the first list, none does. After a list of a million cells that's passed down a recursion and returned, the site's next 32 million objects start in the heap.
2. **32 escapes can pretenure a site for good.** After them, 200,000 calls each build a temporary list of 96 cells by appending. 97% of the cells start in the heap, and there are 292 collections. With lists of 100 cells, or without the 32 escapes, there are none. It took about as long either way.
3. **A collection can double the memory of a table of references.** With 100 million fields, the process peaks at 775 MB if they're nil, and at 1,541 MB if all hold one empty object. `heap_words()` differs by 1, so a limit that watches it, as the README advises, doesn't see this.

Two figures were a little off, and I wouldn't call either a bug. An importer's first `stet prove` took 71 s on four cores, where the README says under a minute. Lists of 100 cells with one in ten returned put 68% of their cells in the heap as I wrote them, where NOTES.md says 77%.

A NaN's lost sign and payload, and a site of another Memory that silently gives this one's tag, are as NOTES.md says.
