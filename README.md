# nursery
This package holds the values of an interpreted program. It's for people who write an interpreter, and want short-lived objects to vanish with the call that made them, with no escape analysis in their compiler.

You tell a `Memory` about each call, return, allocation and store. A new object starts in the frame of the running call, and a return frees that frame in one step. If a store or a return would let an object outlive its frame, the object *escapes*. The Memory then *evicts* it, which moves it to a garbage-collected heap along with all that it reaches. It leaves a forwarding address, so every other reference to it still works.

Each allocation names its *site*, which is a place in the interpreted program that makes objects. When a site's objects keep escaping, it becomes *pretenured*, and its next objects start in the heap to save moving them.

## Using it
Add it with `stet add DIR local/nursery`, where DIR is this folder. This program makes a box, and passes it to a function that puts a new object in it.

```stet
import local/nursery { Memory }

fn main() {
  var memory = Memory(2)              // The outermost frame has two locals.
  site = memory.new_site()
  memory.allocate(0, site, 1)         // Local 0 is a box with one field.

  memory.enter(2, [0])                // Call a function, and pass it the box.
  memory.allocate(1, site, 0)
  Console.print("{memory.location(1)}")  // frame(1)
  memory.store(0, 0, 1)               // The new object escapes into the older box.
  memory.leave()

  memory.load(1, 0, 0)
  Console.print("{memory.location(0)} {memory.location(1)}")  // frame(0) heap
}
```

Objects move, so you never hold an address that could dangle. You name the running frame's locals by number, as a register machine does, with the destination first. A local, a field or a global holds nil, a 63-bit integer or an object. Sizes are counted in words of eight bytes. A local takes one, and an object takes one for its header and one for each field. demo/main.stet is a small interpreter to start from.

| Call | What it does |
|-|-|
| `Memory(local_count, options)` | Makes a memory with one frame. The `Options` in nursery.stet are for tuning, and can be left out. |
| `new_site(tag)`, `new_global()` | Declare a place that allocates, or a global. The tag is yours, such as a class. |
| `enter(local_count, arguments)` | Starts a call. |
| `enter_tail(local_count, arguments)` | Makes a tail call, whose frame takes the place of the running one. |
| `leave()`, `leave_with(into, from)` | Return, with no result or with one. |
| `allocate(into, site, field_count)`, `construct(into, site, fields)` | Make an object of nils, or of the given locals. |
| `load(into, object, field)`, `store(object, field, from)` | Read and write a field. |
| `load_global(into, global)`, `store_global(global, from)` | Read and write a global, which is older than every frame. |
| `set_nil(into)`, `set_number(into, number)`, `assign(into, from)` | Write a local. |
| `kind`, `number`, `is_same`, `tag`, `field_count` | Ask what a local holds. |
| `collect()` | Collects the heap now. This also happens by itself, and in between, the heap *recycles* the words of new garbage. |
| `location`, `counts`, `is_pretenured`, `depth`, `stack_words`, `heap_words`, `collection_count` | Show what the memory is doing. |

A mistake that the interpreted program can make, such as reading a field of nil, fails with a `Fault`. A bug in the interpreter, such as naming a local that the frame doesn't have or leaving the outermost frame, is checked at run time and panics.

## Tail calls
`enter_tail` takes what `enter` does, but the running function is over: its frame is freed, and the callee's starts in its place, at the same depth. So one return ends the whole chain, and a loop of tail calls runs in a bounded stack. The outermost frame may make one too.

```stet
import local/nursery { Memory }

// fn add_up(count, sum) { if count == 0 { sum } else { add_up(count - 1, sum + count) } }
fn main() {
  (count, sum) = (0, 1)
  var memory = Memory(2)
  memory.set_number(count, 1_000_000)
  memory.set_number(sum, 0)
  memory.enter(2, [count, sum])
  while memory.number(count) > 0 {
    memory.set_number(sum, memory.number(sum) + memory.number(count))
    memory.set_number(count, memory.number(count) - 1)
    memory.enter_tail(2, [count, sum])
  }

  memory.leave_with(0, sum)
  Console.print("{memory.number(0)}")  // 500000500000
}
```

A tail call evicts nothing, and starts no collection. If the arguments reach objects in the running frame, those go into the callee's, and are evicted only if they escape from there, as when it returns them. The rest of the frame is garbage, which is freed either at once or by a later tail call, as "Limits" explains.

## Strings and floats
A byte object holds a fixed number of bytes, from 0 to 2^32 − 1. One of n bytes takes exactly 1 + n/7 words, rounded up, so a boxed float takes 3 and a line of 80 bytes takes 13. Its `kind` is `:bytes`, and it has no fields. In every other way it's an object, and one site may make both sorts.

```stet
import local/nursery { Memory }

fn main() {
  var memory = Memory(2)
  (string, float) = (memory.new_site(tag: 1), memory.new_site(tag: 2))

  memory.construct_bytes(0, string, "hello, ")
  memory.construct_bytes(1, string, "world")
  memory.join_bytes(0, string, 0, 1)
  Console.print(memory.bytes(0).utf8_lossy())  // hello, world

  memory.allocate_bytes(1, float, 8)           // A boxed float is eight bytes.
  memory.set_float(1, 0, 1.5)
  Console.print("{memory.float(1, 0)}")        // 1.5
}
```

| Call | What it does |
|-|-|
| `allocate_bytes(into, site, size)`, `construct_bytes(into, site, bytes)` | Make one of zeros, or of the given bytes. |
| `slice_bytes(into, site, from, start, count)`, `join_bytes(into, site, first, second)` | Make one from a range of another, or from two. It shares nothing with them, and `into` may be a source. |
| `byte_count(object)`, `bytes(object)` | Give its size, or a copy of its bytes. |
| `byte(object, offset)`, `set_byte(object, offset, byte)` | Read and write a byte. |
| `float(object, offset)`, `set_float(object, offset, float)` | Read and write a 64-bit float at any offset, as eight IEEE 754 bytes, lowest first. |
| `copy_bytes(object, offset, from, start, count)` | Copies a range into `object`. Ranges that overlap act as if the source were read whole first. |
| `compare_bytes(a, b)` | Gives `:less`, `:equal` or `:greater`. Bytes compare from 0 to 255, and a prefix comes first. |

None of these evicts anything. They fail with `:not_bytes` if any of their objects isn't a byte object, and otherwise with `:out_of_range` or `:bad_size`, and then change nothing.

## What's proved
The compiler proves these with any options, for every call that doesn't panic.

### What your program sees
- **A Memory behaves like a plain one in which nothing ever moves or is freed** (model.stet). Each call makes the change that it would make there, and `depth`, `kind`, `number`, `is_same`, `tag` and `field_count` give the same answers. So an object keeps its identity and its contents through every alias, whatever evictions, collections and recycling come between, and nothing that your program can reach is lost.
- Byte objects behave as they would there too. Through every alias, one reads as what it was made with or what was last written there, and a write changes no other byte and no other object. Bytes are never taken for references, so they keep nothing alive.
- A `load` or a `store` fails exactly when there's no such object or field. A call on bytes fails exactly when a value isn't a byte object, a range is outside its object or a new size is bad. Either gives the right `Fault`, and changes nothing.
- Each call that can evict or collect comes to an end. How long it takes isn't proved.

### Where objects are
- The heap and the globals never point into the stack, and no frame points into a younger one. No reference that your program can reach dangles.
- An object starts in the heap if its site is pretenured or its frame has no room for it. The frame's garbage takes up room too. Otherwise it starts in the running frame, and making it evicts nothing.
- `location` names the frame that the object is in, or the heap.
- Only four calls can evict, and only in these cases:
  - `construct`, if its new object starts in the heap
  - `leave_with`, if its result refers into the returning frame
  - `store_global`, if the value refers into a frame
  - `store`, if the value refers into a frame, and the object is in the heap or an older frame

### What's freed
- After `collect()`, the heap has only objects that a local or a global can reach, and `heap_words()` counts just their words.
- The collector's list of heap objects to look inside never has one twice. How much memory a collection takes is only tested.
- `leave` cuts the frame off the stack, and leaves the heap, the sites and the older frames as they were. It neither allocates nor frees host memory, which the compiler checks in this package's own native build, and not in yours.
- `enter_tail` gives its callee the values that `enter` would, and leaves the older frames, the globals, the sites and `heap_words()` as they were. It frees the whole frame if no argument refers into it. Otherwise, how much it frees is only tested.

A local whose object has been evicted may still refer into the old frame, by the forwarding address, though `location` says heap. It's only tested that storing or returning such a local evicts nothing more, and that passing it in a tail call doesn't keep the frame.

## What's only tested
- **A correct interpreter never meets a panic.** The proofs rule out a wrong answer, and not a crash. Indexes, sums and the locals that you name are checked at run time wherever the compiler can't prove them safe.
- A frame with no escapes is freed in one step. test/returns.sh counts the work of each kind of return and of a tail call, which has to be no more with 20,000 dead objects in the frame than with none.
- A loop of tail calls that pass their own frame's objects runs in a bounded stack, and doesn't slow down as those objects grow. test/tail_calls.sh runs ten million turns of four loops, and test/growth.sh counts the work.
- Tail calls free their garbage by the three rules under "Limits". Those are tested on generated programs and loops, in tests/against_object_model.tests and tests/tail_loops.tests.
- Many references to a few objects take no more memory to collect than nils. test/scratch.sh tries them in tables, a list, globals and frames. The worst case under "Limits" was worked out from the code, and measured by hand.
- Evicting, returning and recycling don't slow down as the stack, the roots or the heap grow. test/growth.sh counts their work at two sizes.
- A call on bytes takes time only for the bytes involved. test/growth.sh counts that too, and test/largest.sh works at the far end of the largest object.
- An eviction takes no more than the escaping object and what it reaches, and it repairs the references near the top of the stack.
- Sites become pretenured and stop being so, and collections start, when NOTES.md says that they do. Recycling frees garbage between collections.
- `counts` and `collection_count` give the right answers, and so do `stack_words` and `heap_words` in the cases that aren't proved.

For the last three, generated programs run beside a slow model that says where each object should be (tests/object_model.tests). Programs with no byte objects or tail calls also run beside one that lays out every word (tests/word_model.tests), and every answer and measurement has to agree. nursery.tests looks inside a Memory, to test the repair of references and the recycling.

## Limits
The figures here are for the default options. NOTES.md has the finer rules.

### Objects that go to the heap though they don't outlive their frames
An object starts in the heap if its site is pretenured, or if it would take its frame past 65,536 words (`frame_words`). Either way, it evicts whatever is put in it. So a callee evicts its argument by wrapping it in 32,768 temporaries, or in just one from a pretenured site. Only `pretenure: false` rules out the second.

A burst of escapes is enough to pretenure a site. It tries frames again now and then, but it can stay pretenured for good after its objects stop outliving their frames, since an object that's put in a pretenured one counts as escaping.

### Garbage in frames
The objects that a tail call hands over count towards the callee's 65,536 words. So a list that a loop builds stays in the frame until the frame is full.

Moving objects takes time for each of their words, so passing the frame's own objects may cost more than a return and a call. To keep the average cost fixed, however large the arguments are and however the callees' locals vary, a tail call sometimes leaves the frame's garbage for a later one to free. It keeps to three rules.
- If the arguments reach at most 16 words of the frame's objects, all the rest is always freed. Headers count, and an object counts once.
- Garbage is left only in a frame that still holds objects, live or dead, which an earlier tail call handed to it.
- Take a loop of one function that passes the same objects, and makes the same amount, on every turn. If its locals and what it passes take at most eight ninths of the frame, and one turn's objects fit beside them, its garbage sends nothing to the heap.

If such a loop takes more than eight ninths, its garbage can fill the frame between moves, and some of its temporaries then start in the heap. Garbage that earlier functions left in the frame may also crowd out a loop's first turn, and later ones if the last move left the frame over eight ninths full.

No collection frees a frame's garbage, so a deep recursion can hold a full frame at every depth. That's 65,536 words each, or about 1 GB at a depth of 2,000, and a little more if a callee's locals take the frame past its limit. For example, if each function passes 30,000 fields in a tail call, and its callee passes 17 words in another and then recurses, 2,000 depths hold 480 MB. `stack_words()` counts it, and a smaller `frame_words` lowers it. Such a frame also has a word outside the stack for each object that was last moved.

### Memory
The stack and the heap grow as needed, so to limit a program, watch `depth()`, `stack_words()` and `heap_words()`. The last counts garbage until the next collection, though the heap often reuses its words sooner.

Check a size that the program chose before you allocate, since an ordinary object can take 32 GB, and a byte object 4.9 GB. A slice, a join or a copy also holds its bytes in a host buffer until it returns.

A collection needs memory that `heap_words()` doesn't show. In the worst case that's three words for each live object, plus a 32nd of the heap and a 64th of the stack, and the Memory keeps it for the next one. So a heap of nothing but empty objects can need a little over three times its size again. It depends on the number of objects and not of references, so a table whose fields refer to a few objects takes as little to collect as one of nils.

### In your project
Use a site or a global only with the Memory that made it, since that isn't checked.

Your first `stet prove` after you add the package also proves some of its claims. Allow a few minutes for that, which has taken 71 and 128 seconds.

## Speed
The collector marks and slides, so the heap needs no second half. It skips long-lived data whose references haven't changed, and between collections it recycles new garbage when that's cheap. The common calls are inlined into your interpreter. Once a Memory has made a byte object, `kind` has to read an object's header to tell its sort.

To time it, run `stet build bench/programs.stet -o tmp/programs && tmp/programs`. These are the best of five runs on a busy 2 GHz x86-64 machine, whose times drift by up to half. Memory is the whole process's peak, including the native stack.

| Program | ms | MB |
|-|-:|-:|
| 78 million calls that are each passed a temporary record | 1,320 | 0.4 |
| 10,000 trees of 2,047 nodes, beside a lasting one of a million | 720 | 35 |
| 10 million calls that make a record and read a table of 200,000 at random | 1,530 | 31 |
| 100 lists, each built by a recursion 100,000 deep | 680 | 24 |
| 20 million turns of a loop that makes two pairs | 240 | 1.4 |

The table and the lists mostly wait for memory. bench/main.stet times other loads, including ones that don't suit the package. These are the best of three runs on the same machine, and include the calls, returns, reads and collections that go with each object.

| Load | ns per object |
|-|-:|
| 20 million calls that each make a temporary pair | 15 |
| The same, with every pair in an otherwise empty heap (457 collections, against none) | 15 |
| The same calls, returning the pair | 16 |
| Returning it, without pretenuring | 34 |
| Building and walking trees of 2 million nodes | 69 |
| Evicting one object at a time from a million frames | 164 |
| Storing small trees in a large, lasting one | 31 |
| Storing new objects in 200,000 globals | 80 |
| Making a new Memory for each pair | 142 |

bench/tail_calls.stet times loops of ten million tail calls that each make and read a pair. These are the best of seven runs on a machine of about the same speed.

| The tail call passes | ns per turn |
|-|-:|
| Two numbers | 15 |
| The same, by a return and a call instead | 17 |
| The new pair too | 45 |
| The pair and a table of 10,000 fields, both in the frame | 41 |
| The pair and a list that grows on each turn | 88 |
