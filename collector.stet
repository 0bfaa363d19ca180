// A compacting collector for the heap. It marks the words that are alive, and slides them down
// over the garbage in the order they were allocated, so the heap needs no second half to copy to.
//
// What lives long sinks to the bottom of the heap, and often never changes again. The collector
// remembers a few objects, its anchors, from which all of that old part can be reached. While it's
// unchanged and they're alive, it's all alive, and a collection needn't look inside it.
//
// Between collections, it also recycles the garbage among the newest objects whenever that's cheap.
// That only saves memory. It changes no measurement, nor when the next collection is due.

import ./heap { Heap }
import ./marks { Marks, block_size, low_bits }
import ./model { Value }
import ./shadow as shadows { Label, Shadow, has_header, has_value, is_boundary, owner }
import ./stack { Stack }
import ./word { Word, agree_below, avoids_stack, nil, only_forwarded }

part proofs/roots, proofs/marking, proofs/compaction, proofs/garbage

pub type Collector {
  // The old part is the heap below this address. It has anchors once it has been found to have no
  // garbage and no references to the rest of the heap.
  old_top: Size = 0,
  anchors: List<Size> = [],

  // How many roots were looked at last time.
  root_work: Int = 0,

  // The other fields are scratch space, and are kept between collections for their capacity.
  live: Marks = Marks.new(),

  // In the stack, the header of each object that's alive, and each live reference to the heap.
  reached: Marks = Marks.new(),

  // The heap objects whose headers are marked, but that haven't been looked inside yet.
  pending: List<Size> = [],

  // The old objects that a root or a newer object refers to.
  entries: List<Size> = [],

  // For each block of `live` from the first gap on, where its first live word is going.
  destinations: List<Size> = [],
}

// What lets a collection skip the old part, and recycling skip all that the last collection kept:
// while they're unchanged, they refer to nothing newer.
pub spec fn Collector.is_ready_for(self, heap: Heap, shadow: Shadow) -> Bool {
  @pending.is_empty()
    and @old_top <= heap.kept <= heap.top
    and heap.unchanged_below <= heap.kept
    and is_boundary(shadow.heap, @old_top)
    and is_boundary(shadow.heap, heap.kept)
    and refers_below(heap.words, heap.unchanged_below, heap.kept)
    and if not @anchors.is_empty() and heap.unchanged_below >= @old_top {
      refers_below(heap.words, @old_top, @old_top) and @is_anchored(shadow.heap, heap.words)
    }
}

pub fn Collector.new() -> Collector { Collector {} }

// Keeps each object that a local or a global can reach, and updates the references to it. The heap
// then grows by at least `min_growth` words before the next collection.
pub fn Collector.collect(
  edit self,
  edit stack: Stack,
  edit globals: [Word],
  edit heap: Heap,
  min_growth: Size,
  edit shadow: ProofOnly<Shadow>,
) {
  proved require shadow.describes_all(stack, heap, globals) and @is_ready_for(heap, shadow)
  proved require avoids_stack(heap.words[..heap.top]) and avoids_stack(globals)
  claim shadow.describes_all(stack, heap, globals) and identical(shadow.model, old shadow.model)
  claim shadow.has_evicted_nothing_since(old shadow)
  claim @is_ready_for(heap, shadow) and avoids_stack(heap.words[..heap.top])
  claim stack.is_forwarded_from(old stack) and only_forwarded(old globals, globals)
  claim shadow.has_no_heap_garbage() and heap.recycled == 0

  if heap.unchanged_below < @old_top { @set_old_top(0) }
  @live.reset(heap.top)
  spec unlisted = @live
  @find_roots(edit stack, globals, proof_only(heap), edit shadow)
  spec roots = @pending
  @mark(heap.words, floor: @old_top, unlisted: proof_only(unlisted), shadow: shadow)
  proof marking_finds_no_garbage(shadow, heap.words, roots, @live, unlisted)
  is_anchored = @mark_old_part(heap.words, shadow)

  gap = @live.first_gap()
  @compact(
    edit stack,
    edit globals,
    edit heap,
    gap,
    start: if is_anchored { @old_top } else { 0 },
    shadow: edit shadow,
  )

  proof references_are_below_the_top(shadow, heap.words, heap.top)

  // Taking in more means finding the anchors again, so it waits until there's a good deal more.
  if not is_anchored or gap - @old_top > @old_top / 4 { @set_old_top(gap) }

  // Waiting for as many new words as a collection may have to look at keeps the cost per word
  // fixed.
  heap.schedule_collection(max(heap.top + stack.top + stack.depth + globals.size, min_growth))
  heap.schedule_pause(@root_work * recycling_ratio)
}

// The heap grows by this many words for each one that recycling looks at, so it takes little time
// even if it frees nothing.
const recycling_ratio = 64

// Frees the garbage among the objects that are newer than the last collection. It takes the older
// ones to be alive and doesn't look inside them, so it has to give up if one has been changed.
pub fn Collector.recycle(
  edit self,
  edit stack: Stack,
  edit globals: [Word],
  edit heap: Heap,
  edit shadow: ProofOnly<Shadow>,
) {
  proved require shadow.describes_all(stack, heap, globals) and @is_ready_for(heap, shadow)
  proved require avoids_stack(heap.words[..heap.top]) and avoids_stack(globals)
  claim shadow.describes_all(stack, heap, globals) and identical(shadow.model, old shadow.model)
  claim shadow.has_evicted_nothing_since(old shadow)
  claim @is_ready_for(heap, shadow) and avoids_stack(heap.words[..heap.top])
  claim stack.is_forwarded_from(old stack) and only_forwarded(old globals, globals)
  claim heap.top + heap.recycled == old heap.top + old heap.recycled

  if heap.unchanged_below < heap.kept {
    heap.schedule_pause(heap.collect_at)
    return
  }

  // The stack may be far deeper than it was when this pause was scheduled.
  if stack.depth * recycling_ratio > heap.top - heap.kept {
    heap.schedule_pause(stack.depth * recycling_ratio)
    return
  }

  top_before = heap.top
  proof boundary_splits_nothing(shadow, heap.kept)
  @live.reset(heap.top, marked: heap.kept)
  spec unlisted = @live
  @find_roots(edit stack, globals, proof_only(heap), edit shadow)
  @mark(heap.words, floor: 0, unlisted: proof_only(unlisted), shadow: shadow)
  @compact(
    edit stack,
    edit globals,
    edit heap,
    @live.first_gap(),
    start: heap.kept,
    shadow: edit shadow,
  )
  heap.recycled += top_before - heap.top
  heap.schedule_pause((@root_work + heap.top - heap.kept) * recycling_ratio)
}

fn Collector.set_old_top(edit self, top: Size) {
  @old_top = top
  @anchors.clear()
}

// Marks what's alive in the old part, given its entries, and returns whether it has anchors.
fn Collector.mark_old_part(edit self, words: [Word], shadow: ProofOnly<Shadow>) -> Bool {
  proved require is_heap(shadow, words)
    and is_boundary(shadow.heap, @old_top)
    and @pending.is_empty()
  proved require marks_whole_objects(@live, shadow.heap, @old_top)
    and is_closed(@live, words, @old_top)
  proved require are_headers(shadow.heap, @entries) and every entry in @entries { entry < @old_top }
  proved require every at in 0..@old_top {
    if @live.is_set(at) { lists(@entries, at) }
  }

  proved require @anchors.is_empty()
    or refers_below(words, @old_top, @old_top) and @is_anchored(shadow.heap, words)
  proved require marks_only_reachable(@live, shadow)
    and every entry in @entries { @live.is_set(entry) }
  claim marks_only_reachable(@live, shadow) and if result { @is_anchored(shadow.heap, words) }
  claim has_marks_of(@live, old @live) and @pending.is_empty()
  claim marks_whole_objects(@live, shadow.heap, 0) and is_closed(@live, words, 0)
  claim if result {
    refers_below(words, @old_top, @old_top) and every at in 0..@old_top { @live.is_set(at) }
  }

  if not @anchors.is_empty() and @anchors.all(anchor => @live.has(anchor)) {
    proof reachable_is_closed(shadow, words, @old_top)
    @live.add_run(0, @old_top)
    return true
  }

  // The entries' headers were marked so that each was listed once, but nothing has looked inside
  // them, and marking stops at a marked header. So they're unmarked first. One that's marked again
  // before its turn has then been reached from an earlier entry.
  entries = @entries.take()
  for done, entry in entries {
    invariant every at in 0..@live.size() {
      @live.is_set(at) == ((old @live).is_set(at) and not lists(entries[..done], at))
    }

    @live.remove(entry)
  }

  spec newer = @live
  prove every at in 0..@live.size() {
    @live.is_set(at) == ((old @live).is_set(at) and at >= @old_top)
  }

  // An entry that an earlier one reaches isn't needed as an anchor. The earliest come from the
  // oldest roots, which are the likeliest to last.
  @anchors.clear()
  for at, entry in entries {
    invariant has_marks_of(@live, newer) and marks_whole_objects(@live, shadow.heap, 0)
    invariant @pending.is_empty() and every done in 0..at { @live.is_set(entries[done]) }
    invariant every slot in 0..words.size {
      if @live.is_set(slot) and not newer.is_set(slot) and words[slot].is_object() {
        @live.is_set(words[slot].address())
      }
    }

    invariant marks_only_reachable(@live, shadow) and every anchor in @anchors { anchor < @old_top }
    invariant is_marked_from(@anchors, @live, newer, shadow.heap, words)

    if entries.get(at + queue_lead) is some(ahead) { words.prefetch(ahead) }
    if @live.has(entry) { continue }
    @anchors.push(entry)
    spec unlisted = @live
    @list(entry)
    spec starts = @pending
    @mark(words, floor: 0, unlisted: proof_only(unlisted), shadow: shadow)
    proof marking_finds_no_garbage(shadow, words, starts, @live, unlisted)
  }

  @live.first_gap() >= @old_top and words[..@old_top].all(value => value < Word.in_heap(@old_top))
}

// Leaves an object pending, unless it's marked. Marking its header now, and not when its turn
// comes, lists it only once however many references there are to it.
inline fn Collector.list(edit self, address: Size) {
  proved require @has_distinct_marked_pending()
  claim @has_distinct_marked_pending() and @has_listed_since(old self) and @live.is_set(address)
  claim @pending == old @pending or @pending == old @pending + [address]

  if @live.has(address) { return }
  @live.add(address)
  @pending.push(address)
}

// Lists the heap objects that the globals and the stack refer to, with the oldest root's on top.
fn Collector.find_roots(
  edit self,
  edit stack: Stack,
  globals: [Word],
  heap: ProofOnly<Heap>,
  edit shadow: ProofOnly<Shadow>,
) {
  proved require shadow.describes(stack.words, heap.words) and shadow.has_frames_of(stack)
  proved require shadow.all_mean(globals, shadow.model.globals) and avoids_stack(globals)
  proved require shadow.heap.size == heap.top and avoids_stack(heap.words[..heap.top])
  proved require @pending.is_empty()
  claim shadow == (old shadow).with_only_reached(@reached)
  claim shadow.describes(stack.words, heap.words) and stack.is_forwarded_from(old stack)
  claim are_headers(shadow.heap, @pending) and are_reachable(shadow, shadow.heap, @pending)
  claim @has_stack_roots(shadow, stack.words) and @has_distinct_marked_pending()
  claim every value in globals {
    if value.is_object() { @live.is_set(value.address()) }
  }

  claim @remembers_as(old self) and @has_only_marked_pending(old @live)

  for at, value in globals {
    invariant @has_distinct_marked_pending() and @has_listed_since(old self)
    invariant every done in 0..at {
      if globals[done].is_object() { @live.is_set(globals[done].address()) }
    }

    if value.is_object() { @list(value.heap_address()) }
  }

  @root_work = globals.size + stack.depth + stack.top / block_size
  @trace_stack(edit stack, shadow)
  proof shadows.unreached_objects_die(shadow, stack.words, heap.words, @reached)
  shadow = proof_only(shadow.with_only_reached(@reached))
  @pending.reverse()
}

// Follows references from the locals through the stack's objects, and repairs each one on the way.
// Taking every stack word as a root would be simpler, but a dead object in a long-lived frame would
// then keep its part of the heap for good.
//
// Dead objects and forwarding addresses are left with stale heap addresses. Nothing that's alive
// refers to either once this is done, so those are never followed.
fn Collector.trace_stack(edit self, edit stack: Stack, shadow: ProofOnly<Shadow>) {
  proved require shadow.describes_stack(stack.words) and shadow.has_frames_of(stack)
  proved require are_headers(shadow.heap, @pending) and are_reachable(shadow, shadow.heap, @pending)
  proved require @has_distinct_marked_pending()
  claim stack.is_forwarded_from(old stack) and @is_tracing(shadow, stack.words, [])
  claim every slot, label in shadow.stack {
    if shadows.is_reached(label, slot, @reached) { @has_traced(shadow, stack.words, slot) }
  }

  claim @has_listed_since(old self)

  @reached.reset(stack.top)
  var objects = List<Size>()
  for depth, frame in stack.callers[..stack.depth] {
    invariant @has_traced_frames(shadow, stack.words, depth) and @has_listed_since(old self)
    invariant @has_traced_fields(shadow, stack.words, objects)

    @trace_slots(edit stack.words, frame.base, frame.local_count, edit objects, shadow)
  }

  @trace_slots(edit stack.words, stack.base, stack.local_count, edit objects, shadow)
  while objects.pop() is some(address) {
    invariant @is_tracing(shadow, stack.words, objects) and @has_listed_since(old self)
    invariant @has_traced_frames(shadow, stack.words, stack.depth + 1)
    invariant @has_traced_fields(shadow, stack.words, objects)
    decreases objects.size + @reached.unmarked_count()

    @trace_slots(
      edit stack.words,
      address + 1,
      stack.words[address].body_size(),
      edit objects,
      shadow,
    )
  }
}

// Looks at a frame's locals or an object's fields, and adds new stack objects to `objects`.
inline fn Collector.trace_slots(
  edit self,
  edit words: [Word],
  start: Size,
  count: Size,
  edit objects: List<Size>,
  shadow: ProofOnly<Shadow>,
) {
  proved require @is_tracing(shadow, words, objects)
  proved require every slot in start..start + count {
    has_value(shadow.stack, slot) and is_reachable_slot(shadow, slot)
  }

  claim @is_tracing(shadow, words, objects) and only_forwarded(old words, words)
  claim every slot in start..start + count { @has_traced(shadow, words, slot) }
  claim @has_traced_more(old self, shadow, old words, words, old objects, objects)

  @root_work += count
  for slot in start..start + count {
    proof shadows.stack_slot_leads_to_object(shadow, words, slot)
    var value = words[slot]
    if not value.is_object() { continue }
    if value.is_in_stack() {
      address = value.stack_address()
      if not words[address].is_in_heap() {
        if not @reached.has(address) { objects.push(address) }
        @reached.add(address)
        continue
      }

      value = words[address]
      words[slot] = value
    }

    @reached.add(slot)
    @list(value.heap_address())
  }
}

// Marks the pending objects, and all that they reach. Objects mostly refer to ones that were made
// just before them, so this tends to move down the heap.
//
// Below `floor`, it marks only an object's header, and lists it as an entry. `unlisted` has the
// marks from before the pending objects were listed.
simd fn Collector.mark(
  edit self,
  words: [Word],
  floor: Size,
  unlisted: ProofOnly<Marks>,
  shadow: ProofOnly<Shadow>,
) {
  proved require is_heap(shadow, words) and is_boundary(shadow.heap, floor)
  proved require marks_whole_objects(unlisted, shadow.heap, floor)
    and are_headers(shadow.heap, @pending)
  proved require @has_distinct_marked_pending() and @has_only_marked_pending(unlisted)
  claim @has_marked(unlisted, shadow, words, floor, next: -1) and @pending.is_empty()
  claim has_marks_of(@live, old @live) and marks_whole_objects(@live, shadow.heap, floor)
  claim is_marked_from(old @pending, @live, unlisted, shadow.heap, words)

  @entries.clear()
  while @pending.pop() is some(next) {
    invariant @has_marked(unlisted, shadow, words, floor, next: -1)
    invariant has_marks_of(@live, old @live)
    invariant are_reached_from(old @pending, @pending, shadow.heap, words)
    decreases @work_left()

    // A large table leaves many objects here, and each would otherwise wait for memory in turn.
    if @pending.size >= queue_lead {
      ahead = @pending[@pending.size - queue_lead]
      words.prefetch(ahead)
      words.prefetch(ahead + 7)  // Its fields may run into the next cache line.
    }

    // An object's last reference is followed at once, so a list needs nothing pushed.
    spec work = @work_left()
    var address: Size = next
    loop {
      invariant @has_marked(unlisted, shadow, words, floor, address)
      invariant has_header(shadow.heap, address) and @live.is_set(address)
      invariant has_marks_of(@live, old @live) and @work_left() <= work
      invariant are_reached_from(old @pending, [address], shadow.heap, words)
      decreases @work_left()

      if address < floor {
        @entries.push(address)
        break
      }

      words.prefetch(address - word_lead)
      last = @look_inside(words, address, floor, unlisted, shadow)
      if last == nil { break }
      address = last.heap_address()
    }
  }
}

// Marks all of an object, and the headers of those that it refers to. It lists them too, but for
// the last, which it returns if that's newly marked.
inline fn Collector.look_inside(
  edit self,
  words: [Word],
  address: Size,
  floor: Size,
  unlisted: ProofOnly<Marks>,
  shadow: ProofOnly<Shadow>,
) -> Word {
  proved require is_heap(shadow, words) and is_boundary(shadow.heap, floor) and floor <= address
  proved require has_header(shadow.heap, address) and @live.is_set(address)
  proved require @has_marked(unlisted, shadow, words, floor, address)
  claim @has_marked(unlisted, shadow, words, floor, result.address())
  claim has_marks_of(@live, old @live)
    and @work_left() + Int(result != nil) <= (old self).work_left()
  claim result == nil
    or result.is_in_heap()
      and has_header(shadow.heap, result.address())
      and @live.is_set(result.address())
  claim every region: Region {
    if region.is_closed(shadow.heap, words)
        and region.has(shadow.heap, address)
        and region.has_all(shadow.heap, old @pending) {
      region.has_all(shadow.heap, @pending)
        and region.has_new_marks(shadow.heap, @live, old @live)
        and (result == nil or region.has(shadow.heap, result.address()))
    }
  }

  proof heap_object_is_whole(shadow, words, address, floor)
  fields = words[address + 1..address + 1 + words[address].body_size()]
  @live.add_run(address, 1 + fields.size)
  spec whole = self
  last = @list_references(fields)
  proof listing_keeps_objects_whole(whole, self, shadow, floor)
  prove every region: Region {
    if region.is_closed(shadow.heap, words)
        and region.has(shadow.heap, address)
        and region.has_all(shadow.heap, old @pending) {
      region.has_all(shadow.heap, @pending)
    }
  }

  if last == nil or @live.has(last.heap_address()) { return nil }
  @live.add(last.heap_address())
  last
}

// Lists each object that the fields refer to, but for the last, which it returns.
inline fn Collector.list_references(edit self, fields: [Word]) -> Word {
  proved require @has_distinct_marked_pending() and avoids_stack(fields)
  claim @has_distinct_marked_pending() and @has_listed_since(old self)
  claim @has_listed_fields(old @pending, fields, result)

  var last = nil
  for value in fields {
    if not value.is_object() { continue }
    if last != nil { @list(last.heap_address()) }
    last = value
  }

  last
}

// How far ahead to prefetch, in the pending objects and in the heap.
const queue_lead = 12
const word_lead = 512

// Slides the marked words down to the first `gap`. Those below `start` refer to nothing that moves.
simd fn Collector.compact(
  edit self,
  edit stack: Stack,
  edit globals: [Word],
  edit heap: Heap,
  gap: Size,
  start: Size,
  edit shadow: ProofOnly<Shadow>,
) {
  require gap <= heap.top
  proved require shadow.describes_all(stack, heap, globals)
  proved require avoids_stack(heap.words[..heap.top]) and avoids_stack(globals)
  proved require marks_whole_objects(@live, shadow.heap, 0) and is_closed(@live, heap.words, 0)
  proved require @has_marked_roots(shadow, stack.words, globals)
  proved require not @live.is_set(gap) and every at in 0..gap { @live.is_set(at) }
  proved require start <= gap and refers_below(heap.words, start, gap)
  claim shadow.describes_all(stack, heap, globals) and identical(shadow.model, old shadow.model)
  claim shadow.has_evicted_nothing_since(old shadow)
  claim stack.is_forwarded_from(old stack) and only_forwarded(old globals, globals)
  claim avoids_stack(heap.words[..heap.top]) and agree_below(old heap.words, heap.words, start)
  claim gap <= heap.top <= old heap.top and is_boundary(shadow.heap, gap)
  claim every at in 0..gap { shadow.heap[at] == (old shadow).heap[at] }
  claim if marks_only_reachable(@live, old shadow) { shadow.has_no_heap_garbage() }

  if gap == heap.top { return }

  @find_destinations(gap)
  for edit value in globals { @relocate(edit value, gap) }

  @relocate_stack(edit stack.words, gap)
  heap.top = @slide(edit heap.words[..heap.top], gap, start)

  proof compaction_keeps_objects(
    shadow,
    @live,
    old stack.words,
    old heap.words,
    stack.words,
    heap.words,
  )
  proof compaction_keeps_globals(shadow, @live, old globals, globals)
  proof compaction_keeps_bottom(shadow, @live, gap)
  shadow = proof_only(shadow.compacted(@live))
}

inline fn Collector.find_destinations(edit self, gap: Size) {
  proved require every at in 0..gap { @live.is_set(at) }
  claim @has_destinations(gap)

  var end = gap - gap % block_size
  proof marks.count_of_run(@live, 0, end)
  @destinations.clear()
  for at, bits in @live.blocks[gap / block_size..] {
    invariant end == @live.count_below((gap / block_size + at) * block_size)

    proof marks.count_of_block(@live, gap / block_size + at)
    @destinations.push(end)
    end += bits.count_ones()
  }
}

inline fn Collector.relocate_stack(self, edit words: [Word], gap: Size) {
  proved require @has_destinations(gap) and @has_no_stack_reference_reached(words)
  claim @has_relocated_stack(old words, words, words.size)

  var walk = @reached.walk_from(0)
  while @reached.next(edit walk) is some(slot) {
    invariant walk.is_over(@reached) and @has_relocated_stack(old words, words, walk.position)
    decreases @reached.size() - walk.position

    @relocate(edit words[slot], gap)
  }
}

// Relocates the references in the heap as it slides, and returns the new top.
inline fn Collector.slide(self, edit words: [Word], gap: Size, start: Size) -> Size {
  proved require @has_destinations(gap) and avoids_stack(words)
  proved require start <= gap <= words.size and refers_below(words, start, gap)
  proved require words.size < @live.size()
    and every at in words.size..@live.size() { not @live.is_set(at) }
  claim result == @live.count_below(words.size) and have_slid(old words, words, @live, words.size)
  claim avoids_stack(words) and agree_below(old words, words, start)

  prove every at in 0..=gap { @live.count_below(at) == at }
  for address in start..gap {
    words.prefetch(address + word_lead)
    @relocate(edit words[address], gap)
  }

  var to = gap, walk = @live.walk_from(gap)
  spec var done = gap
  while @live.next(edit walk) is some(from) {
    invariant walk.is_over(@live) and walk.position == done and gap <= to <= done <= words.size
    invariant to == @live.count_below(done) and have_slid(old words, words, @live, done)

    // No word is overwritten before it has moved.
    invariant every left in done..words.size { words[left] == (old words)[left] }
    decreases @live.size() - walk.position

    proof marks.count_of_gap(@live, done, from)
    prove every at in 0..done {
      if @live.is_set(at) { @live.count_below(at) < to }
    }

    words.prefetch(from + word_lead)
    var value = words[from]
    @relocate(edit value, gap)
    words[to] = value
    to += 1
    spec done = from + 1
  }

  proof marks.count_of_gap(@live, done, words.size)
  to
}

// Points a heap reference at where its object is going. Only those above the first `gap` move.
inline fn Collector.relocate(self, edit value: Word, gap: Size) {
  proved require @has_destinations(gap) and not value.is_in_stack()
  claim is_relocated(old value, value, @live)

  if value > Word.in_heap(gap) {
    address = value.heap_address()
    block = address / block_size
    below = @live.blocks[block] & low_bits(address % block_size)
    proof marks.count_in_block(@live, block, address % block_size)
    value = Word.in_heap(@destinations[block - gap / block_size] + below.count_ones())
  }
}
