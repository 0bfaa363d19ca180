// Why a collection marks no garbage, even when it skips the old part.

part of collector

spec fn are_reachable(shadow: Shadow, labels: [Label], addresses: [Size]) -> Bool {
  every address in addresses { shadow.model.is_reachable(owner(labels, address)) }
}

spec fn is_reachable_slot(shadow: Shadow, slot: Int) -> Bool {
  shadow.stack.get(slot) is some(:local(_, _))
    or shadow.model.is_reachable(owner(shadow.stack, slot))
}

spec fn marks_only_reachable(live: Marks, shadow: Shadow) -> Bool {
  every at in 0..shadow.heap.size {
    if live.is_set(at) { shadow.model.is_reachable(owner(shadow.heap, at)) }
  }
}

// The words below `end` that belong to the objects in `ids`.
spec data Region { ids: List<Int>, end: Int }

spec fn Region.has(self, labels: [Label], address: Int) -> Bool {
  address < @end and @ids.has(owner(labels, address))
}

spec fn Region.has_all(self, labels: [Label], addresses: [Size]) -> Bool {
  every address in addresses { @has(labels, address) }
}

// No reference leads out of the region, so marking that starts inside it stays there.
spec fn Region.is_closed(self, labels: [Label], words: [Word]) -> Bool {
  @end <= words.size and is_boundary(labels, @end) and every slot in 0..@end {
    if @has(labels, slot) and words[slot].is_object() { @has(labels, words[slot].address()) }
  }
}

spec fn Region.has_new_marks(self, labels: [Label], live: Marks, before: Marks) -> Bool {
  every at in 0..labels.size {
    if live.is_set(at) and not before.is_set(at) { @has(labels, at) }
  }
}

// Each word that has been marked since `before` can be reached from the `starts`.
spec fn is_marked_from(
  starts: [Size],
  live: Marks,
  before: Marks,
  labels: [Label],
  words: [Word],
) -> Bool {
  every region: Region {
    if region.is_closed(labels, words) and region.has_all(labels, starts) {
      region.has_new_marks(labels, live, before)
    }
  }
}

// The same of the objects that are still to be marked.
spec fn are_reached_from(
  starts: [Size],
  addresses: [Size],
  labels: [Label],
  words: [Word],
) -> Bool {
  every region: Region {
    if region.is_closed(labels, words) and region.has_all(labels, starts) {
      region.has_all(labels, addresses)
    }
  }
}

// All of the old part can be reached from its anchors.
spec fn Collector.is_anchored(self, labels: [Label], words: [Word]) -> Bool {
  (every anchor in @anchors { anchor < @old_top }) and every region: Region {
    if region.end == @old_top
        and region.is_closed(labels, words)
        and region.has_all(labels, @anchors) {
      every at in 0..@old_top { region.has(labels, at) }
    }
  }
}

spec fn reachable_below(shadow: Shadow, end: Int) -> Region {
  opaque

  claim result.end == end
  claim every id in 0..shadow.model.objects.size {
    result.ids.has(id) == shadow.model.is_reachable(id)
  }

  claim every id in result.ids { shadow.model.is_reachable(id) }

  Region {
    ids: range_list(0, shadow.model.objects.size).filter(id => shadow.model.is_reachable(id)),
    end,
  }
}

proof fn reachable_is_closed(shadow: Shadow, words: [Word], end: Size) {
  spec region = reachable_below(shadow, end)

  require is_heap(shadow, words), is_boundary(shadow.heap, end), refers_below(words, end, end)

  claim region.is_closed(shadow.heap, words)
  claim every at in 0..end {
    region.has(shadow.heap, at) == shadow.model.is_reachable(owner(shadow.heap, at))
  }
}

proof fn marking_finds_no_garbage(
  shadow: Shadow,
  words: [Word],
  starts: [Size],
  live: Marks,
  before: Marks,
) {
  require is_heap(shadow, words), shadow.heap.size <= 1 << 56
  require are_headers(shadow.heap, starts), are_reachable(shadow, shadow.heap, starts)
  require is_marked_from(starts, live, before, shadow.heap, words),
    marks_only_reachable(before, shadow)
  claim marks_only_reachable(live, shadow)

  reachable_is_closed(shadow, words, shadow.heap.size)
}
