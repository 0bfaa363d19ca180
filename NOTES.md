# Notes

## Open questions about the spec
- **May a full frame send objects to the heap, though none escapes?** The spec has no such exception, but a long loop's garbage would otherwise fill memory: the benchmark's takes 916 MB. So an object that would take its frame past 65,536 words (`frame_words`) starts in the heap, and evicts what's put in it. A callee that wraps its argument in 32,768 temporaries evicts the argument. The alternative that keeps both the spec and the bound is a second collector, which compacts the running frame when it's full.
- **May a callee evict its argument by putting it in a pretenured object?** It does here, since rule 1 leaves no choice, even if that object turns out to be temporary. The call itself never evicts. The only way to rule it out is `pretenure: false`.
- **Must a site go back to frames once its objects stop outliving them?** It usually does, but not always. An object that's put in a pretenured temporary counts as escaping, which can pretenure its site again. After 32 real escapes, a site that only builds temporary lists of 96 cells, by appending, puts 97% of them in the heap for good. So do 63 other lengths up to 1,000. Varying the run of 1,024 cures all of those, but not every list whose cells come from several sites.
- **How many escapes make a site one that "keeps escaping"?** A burst is enough here. A site that builds lists of 100 cells and returns one in ten puts 77% of its cells in the heap. Letting a site save more credit would keep it in frames, but it would be slower to notice a real change.
- **Must an eviction repair every reference at once?** That would scan the whole stack above the object each time, which is quadratic in a deep recursion: 5 s and not 10 ms, for an eviction from each of 40,000 frames. So it repairs the top 128 words (`repair_words`). Deeper aliases use the forwarding address until the next collection repairs them. A program can't tell the difference.
- **Should a site or a global of another Memory be refused?** Today it silently means this Memory's of the same number, and panics only if there's none. Refusing it needs an identity for each Memory, which the caller or a port would have to supply.

## Rules that must always hold
1. Neither the heap nor an older frame ever points into a younger frame.
2. An evicted object keeps its identity and its contents through every alias.
3. Passing an object down to a callee never evicts it. Only an object that escapes is evicted, along with what it reaches. Being put in any heap object is an escape.
4. A frame with no escapes is freed in one step, however many objects it has.
5. The collector keeps every object that my program can still reach, and frees the rest of the heap.
6. A site whose objects keep escaping allocates straight in the heap.

## Other rules
- An eviction also takes the objects in older frames that the escaping one reaches.
- A frame's garbage and its evicted objects' old words stay, and count in `stack_words()`, until the frame returns. So each waiting frame may hold up to `frame_words` of them, which no collection frees.
- A site earns a credit for each object that it puts in a frame, up to the stack's size in words, and pays two for each that's evicted. Each time it's 32 in debt, the debt is cleared and 1,024 more of its objects start in the heap.
- A collection is due when the heap has grown by more than `collect_after_words`, and by more than the live heap and the roots at the last one.
- Between collections, the heap may reuse the words of new garbage. They still count in `heap_words()` and towards the next collection, and reusing them doesn't count in `collection_count()`.
- The stack, the heap and the collector's scratch space keep their largest capacity until the Memory is dropped.
