# Notes

## Rules that must always hold
1. Neither the heap nor an older frame ever points into a younger frame.
2. An evicted object keeps its identity and its contents through every alias.
3. Passing an object down to a callee never evicts it. Only an object that escapes is evicted, along with what it reaches, even in older frames. Being put in any heap object is an escape.
4. A frame with no escapes is freed in one step, however many objects it has.
5. The collector keeps every object that my program can still reach, and frees the rest of the heap.
6. A site whose objects keep escaping allocates straight in the heap.
7. Bytes are never taken for references. Whatever their pattern, they keep nothing alive, and no eviction, repair, collection or recycling changes them.
8. Through every alias, a byte object reads as what it was made with or what was last written there. A write changes no other byte and no other object.
9. All that holds for objects holds for byte objects too.
10. A tail call's callee gets the same values as from an ordinary call, and the older frames and the globals read as they did.
11. A tail call evicts nothing, its average cost doesn't grow with its arguments, and a loop of them runs in a bounded stack.
12. If a tail call's arguments reach at most 16 words of the frame's objects, it frees all the rest. Headers count, and an object counts once.
13. A tail call may leave garbage only in a frame that still holds objects, live or dead, which an earlier tail call handed to it. One that has been evicted doesn't count.
14. Take a loop of one function that passes the same objects, and makes the same amount, on every turn. If its locals and what it passes take at most eight ninths of the frame, and one turn's objects fit beside them, nothing starts in the heap for want of room. The exception is garbage that earlier functions left in the frame. That may crowd out the loop's first turn, and later ones if the last move left the frame over eight ninths full.

## Other rules
- A site earns a credit for each object that it puts in a frame, up to the stack's size in words, and pays two for each that's evicted. Each time it's 32 in debt, the debt is cleared and 1,024 more of its objects start in the heap. So a site that builds 1,000 lists of 100 pairs, one list to a call, and returns every tenth, starts 68% of its pairs in the heap.
- An eviction repairs only the top 128 words of the stack (`repair_words`). Deeper aliases use the forwarding address until the next collection repairs them.
- An evicted object's old words are garbage in its frame, and count in `stack_words()` until that's freed.
- A site or a global of another Memory means this Memory's of the same number, and panics only if there's none.
- A collection is due when the heap has grown by more than `collect_after_words`, and by more than the live heap and the roots at the last one. Garbage whose words the heap has reused in between still counts as growth, and reusing them doesn't count in `collection_count()`.
- The stack, the heap and the collector's scratch space keep their largest capacity until the Memory is dropped.
- A range of bytes has to be inside its object, and an empty one may also be at the very end. A negative or a huge count is `out_of_range`, and never `bad_size`, even when it's for a new object.
- A NaN reads back as a NaN, but its sign and payload aren't kept. Copying its bytes keeps them.
- A tail call moves the objects that its arguments reach in the running frame to just above the callee's locals, and frees the rest. After it has moved more than 16 words, later ones from that frame that pass more than 16 may leave them all in place, garbage included. A turn is all that's added to the frame and the heap between two tail calls. The objects move again when any of these is true:
  - The frame's growth in words and the number of those calls add up to the words that were moved, or to less if the frame is nearly full.
  - They take at most eight ninths of the frame, and another turn like the last wouldn't fit.
  - A callee's locals don't fit below them.
- Once callees' locals have pushed a frame's objects up, later moves in that frame may leave a 64th of their size spare below them, for as long as the number of locals keeps changing. The spare words count in `stack_words()` and towards `frame_words`.
