# Notes

## Open questions about the spec
- **Does rule 14 cover a loop's first turn, in a frame where earlier functions' tail calls left garbage?** I took it not to. The tail call that starts the loop can't know how much a turn will make, so it would have to free the garbage every time, which rule 11's fixed cost forbids. So some of that turn's objects may start in the heap, and evict what they hold. Later turns fit, unless the last move had left the frame over eight ninths full. Covering most first turns would take an allocation that frees the frame's garbage when it finds no room.

## Rules that must always hold
1. Neither the heap nor an older frame ever points into a younger frame.
2. An evicted object keeps its identity and its contents through every alias.
3. Passing an object down to a callee never evicts it. Only an object that escapes is evicted, along with what it reaches. Being put in any heap object is an escape.
4. A frame with no escapes is freed in one step, however many objects it has.
5. The collector keeps every object that my program can still reach, and frees the rest of the heap.
6. A site whose objects keep escaping allocates straight in the heap.
7. Bytes are never taken for references. Whatever their pattern, they keep nothing alive, and no eviction, repair, collection or recycling changes them.
8. Through every alias, a byte object reads as what it was made with or what was last written there. A write changes no other byte and no other object.
9. All that holds for objects holds for byte objects too.
10. A tail call's callee gets the same values as from an ordinary call, and the older frames and the globals read as they did.
11. A tail call evicts nothing, its average cost doesn't grow with its arguments, and a loop of them runs in a bounded stack.
12. If a tail call's arguments reach at most 16 words of the frame's objects, it frees all the rest. Headers count, and an object counts once.
13. A tail call may leave garbage only in a frame that still holds objects, live or dead, which an earlier tail call handed to it. One that has been evicted doesn't count.
14. Take a loop of one function that passes the same objects, and makes the same amount, on every turn. If its locals and what it passes take at most eight ninths of the frame, and one turn's objects fit beside them, nothing starts in the heap for want of room.

## Other rules
- An object that would take its frame past 65,536 words (`frame_words`) starts in the heap, though it hasn't escaped, and evicts what's put in it. So a callee that wraps its argument in 32,768 temporaries evicts the argument.
- A callee evicts its argument by putting it in a pretenured object, even a temporary one. Only `pretenure: false` rules that out.
- A site needn't go back to frames once its objects stop outliving them. An object that's put in a pretenured temporary counts as escaping, which can pretenure its site again, for good.
- A burst of escapes is enough to pretenure a site. One that builds lists of 100 cells and returns one in ten puts 77% of its cells in the heap.
- An eviction repairs only the top 128 words of the stack (`repair_words`). Deeper aliases use the forwarding address until the next collection repairs them.
- A site or a global of another Memory isn't refused. It means this Memory's of the same number, and panics only if there's none.
- An eviction also takes the objects in older frames that the escaping one reaches.
- A frame's garbage and its evicted objects' old words stay, and count in `stack_words()`, until the frame returns or a tail call frees it. So each waiting frame may hold up to `frame_words` of them, which no collection frees.
- A site earns a credit for each object that it puts in a frame, up to the stack's size in words, and pays two for each that's evicted. Each time it's 32 in debt, the debt is cleared and 1,024 more of its objects start in the heap.
- A collection is due when the heap has grown by more than `collect_after_words`, and by more than the live heap and the roots at the last one.
- Between collections, the heap may reuse the words of new garbage. They still count in `heap_words()` and towards the next collection, and reusing them doesn't count in `collection_count()`.
- The stack, the heap and the collector's scratch space keep their largest capacity until the Memory is dropped.
- No call that makes, reads, writes, copies or compares bytes evicts anything.
- `not_bytes` comes before the other faults, whichever of a call's objects is the wrong one.
- A range with a negative or a huge count is `out_of_range`, and never `bad_size`, even when it's for a new object.
- An empty range has to be inside its object too, or at the very end.
- A NaN reads back as a NaN, but its sign and payload aren't kept. Copying its bytes keeps them.
- A tail call starts no collection and changes no site's counts. The objects that it hands to the callee count towards the callee's `frame_words`, and are evicted if the callee returns them.
- A tail call moves the objects that its arguments reach in the running frame to just above the callee's locals, and frees the rest.
- After a tail call has moved more than 16 words, later ones from that frame that pass more than 16 may leave them all in place, garbage included. They move them again once the frame's growth in words and the number of those calls add up to the words that were moved, or sooner if the frame is nearly full, if they take at most eight ninths of it and another turn like the last wouldn't fit, or if a callee's locals don't fit below the objects. A turn is all that's added to the frame and the heap between two tail calls.
- Once callees' locals have pushed a frame's objects up, later moves in that frame may leave a 64th of their size spare below them, for as long as the number of locals keeps changing. The spare words count in `stack_words()` and towards `frame_words`.
- If a loop's locals and what its tail calls pass take more than eight ninths of `frame_words`, its garbage can fill the frame between moves, and some of its temporaries then start in the heap.
