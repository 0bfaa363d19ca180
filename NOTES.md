# Notes

## Open questions about the spec
- **Must an eviction repair every reference at once?** That would scan the whole stack above the object each time, which is quadratic in a deep recursion. So it repairs the top 128 words (`repair_words`). Deeper aliases use the forwarding address until the next collection repairs them. A program can't tell the difference.
- **What if a frame keeps allocating and never returns?** Its garbage would fill memory. So an object that would take its frame past 65,536 words (`frame_words`) starts in the heap, even though it hasn't escaped.
- **May a callee evict its argument by putting it in an object that started in the heap?** It does here, since rule 1 leaves no choice, even if that object turns out to be temporary. The call itself never evicts.

## Rules that must always hold
1. Neither the heap nor an older frame ever points into a younger frame.
2. An evicted object keeps its identity and its contents through every alias.
3. Passing an object down to a callee never evicts it. Only an object that escapes is evicted, along with what it reaches.
4. A frame with no escapes is freed in one step, however many objects it has.
5. The collector keeps every object that my program can still reach, and frees the rest of the heap.
6. A site whose objects keep escaping allocates straight in the heap.

## Other rules
- An eviction also takes the objects in older frames that the escaping one reaches.
- An evicted object's old words stay in its frame, and count in `stack_words()`, until the frame returns.
- A site earns a credit for each object that it puts in a frame, up to the stack's size in words, and pays two for each that's evicted. Each time it's 32 in debt, the debt is cleared and 1,024 more of its objects start in the heap.
- A collection is due when the heap has grown by more than `collect_after_words`, and by more than the live heap and the roots at the last one.
- Between collections, the heap may reuse the words of new garbage. They still count in `heap_words()` and towards the next collection, and reusing them doesn't count in `collection_count()`.
- The stack, the heap and the collector's scratch space keep their largest capacity until the Memory is dropped.
