# Notes

## Rules that must always hold
1. Neither the heap nor an older frame ever points into a younger frame.
2. An evicted object keeps its identity and its contents through every alias.
3. Passing an object down to a callee never evicts it. Only an object that escapes is evicted, along with what it reaches.
4. A frame with no escapes is freed in one step, however many objects it has.
5. The collector keeps every object that my program can still reach, and frees the rest of the heap.
6. A site whose objects keep escaping allocates straight in the heap.
