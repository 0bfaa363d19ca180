// Makes an object, in its frame or in the heap. The quick half is inlined into the interpreter, and
// the slow half handles whatever that misses.

part of nursery

// The newest object is in the heap if its site was pretenured or its frame had no room for it.
// Otherwise it's at the top of the running frame, and making it evicted nothing.
spec fn Memory.has_placed(self, before: Memory, site: Site, field_count: Int) -> Bool {
  top = before.stack.top
  site.index < before.sites.size
    and @shadow.homes.get(before.shadow.homes.size) is some(home)
    and if before.is_pretenured(site)
        or top - before.stack.base + 1 + field_count > before.options.frame_words {
          home.area == :heap
        } else {
          home.area == :stack
            and home.address == top
            and @shadow.has_evicted_nothing_since(before.shadow)
        }
}

// The object's first fields are copies of the locals in `fields`, and the rest are nil.
inline fn Memory.add_object(
  edit self,
  into: Local,
  site: Site,
  field_count: FieldCount,
  fields: [Local],
) {
  spec values = (old self).model().values(fields, field_count)

  proved require fields.size <= field_count
  claim 0 <= into < (old self).model().locals().size
  claim @model() == (old self).model().with_new(into, site.index, values)
  claim @has_placed(old self, site, field_count)
  claim if fields.is_empty() { @shadow.has_evicted_nothing_since(old @shadow) }

  @add_object_quickly(into, site, field_count, fields) catch _ {
    // Passing `fields` on would make every allocation put its caller's array in memory.
    // `reserve` would add its test to every allocation's code.
    @stack.grow(fields.size)
    @stage(fields)
    @add_staged_object(into, site, field_count, fields.size, proof_only(values))
  }
}

// If this misses, it has written only to words that aren't in use.
inline fn Memory.add_object_quickly(
  edit self,
  into: Local,
  site: Site,
  field_count: FieldCount,
  fields: [Local],
) fails fast_path.Missed {
  spec values = (old self).model().values(fields, field_count)

  proved require fields.size <= field_count
  claim if succeeds {
    0 <= into < (old self).model().locals().size
      and @model() == (old self).model().with_new(into, site.index, values)
      and @has_placed(old self, site, field_count)
  }

  claim if fails { identical(self, Memory { ..old self, heap: @heap }) }
  claim @shadow.has_evicted_nothing_since(old @shadow)

  proof shadows.locals_mean_their_values(@shadow, @stack.words, @heap.words)
  edit record = @sites[site.index]
  end = @stack.top + 1 + field_count
  if end - @stack.base > record.frame_words {
    address = @heap.top
    fast_path.needs(address + 1 + field_count <= @heap.limit and not record.is_ending_run())
    for field, local in fields {
      invariant @heap.is_grown_from(old @heap) and @shadow.describes(@stack.words, @heap.words)
      invariant every slot in address + 1..address + 1 + field {
        not @heap.words[slot].is_in_stack()
          and @shadow.means(@heap.words[slot], values[slot - address - 1])
      }

      value = @stack.local(local)
      fast_path.needs(not value.is_in_stack())
      @heap.words[address + 1 + field] = value
    }

    record.note_heap_allocation()
    @heap.words.prefetch(address + heap.prefetch_words)
    for field in fields.size..field_count { @heap.words[address + 1 + field] = nil }
    @heap.words[address] = Word.header(site.index, field_count)
    @heap.top = address + 1 + field_count
    proof shadows.object_joins_heap(@shadow, @stack.words, old @heap.words, @heap.words, values)
    @shadow = proof_only(@shadow.with_object(:heap, site.index, values))
    @set_local(into, Word.in_heap(address))
  } else {
    fast_path.needs(end <= @stack.words.size)
    record.note_frame_allocation(end)
    address = @stack.top
    @stack.words[address] = Word.header(site.index, field_count)
    @stack.write_values(address + 1, field_count, fields)
    @stack.top = end
    proof shadows.object_joins_stack(@shadow, old @stack.words, @heap.words, @stack.words, values)
    @shadow = proof_only(@shadow.with_object(:stack, site.index, values))
    @set_local(into, Word.in_stack(address))
  }
}

// Makes any object, even if that means growing, evicting or collecting. Its first fields are
// the `staged` values above the stack's top.
fn Memory.add_staged_object(
  edit self,
  into: Local,
  site: Site,
  field_count: FieldCount,
  staged: Size,
  values: ProofOnly<[Value]>,
) {
  spec before = (old self).model()

  proved require values.size == field_count and @shadow.has_staged(@stack.words, staged, values)
  claim terminates
  claim 0 <= into < before.locals().size
  claim @model() == before.with_new(into, site.index, values)
  claim @has_placed(old self, site, field_count)
  claim if staged == 0 { @shadow.has_evicted_nothing_since(old @shadow) }

  spec id = before.objects.size
  header = Word.header(site.index, field_count)
  top = @stack.top
  end = top + 1 + field_count
  if end - @stack.base <= @sites[site.index].frame_words {
    word.grow(edit @stack.words, end)
    @sites[site.index].note_frame_allocation(end)

    // The staged values move up a word, to follow the header.
    for slot in reverse top..top + staged { @stack.words[slot + 1] = @stack.words[slot] }
    @stack.words[top] = header
    @stack.words[top + 1 + staged..end].fill(nil)
    @stack.top = end
    proof shadows.object_joins_stack(@shadow, old @stack.words, @heap.words, @stack.words, values)
    @shadow = proof_only(@shadow.with_object(:stack, site.index, values))
    @set_local(into, Word.in_stack(top))
    return
  }

  prove @is_pretenured(site) or end - @stack.base > @options.frame_words
  address = @heap.add_words(1 + field_count)
  @heap.words[address] = header
  @heap.words[address + 1..@heap.top].fill(nil)
  proof shadows.object_joins_heap(
    @shadow,
    @stack.words,
    old @heap.words,
    @heap.words,
    nils(field_count),
  )
  @shadow = proof_only(@shadow.with_object(:heap, site.index, nils(field_count)))
  for field in 0..staged {
    invariant @model() == before.with_object(site.index, models.first_values(values, field))
    invariant @stack.top == top and @shadow.has_staged(@stack.words, staged, values)
    invariant @shadow.means(Word.in_heap(address), :object(id))
    invariant if field == 0 { @shadow.has_evicted_nothing_since(old @shadow) }

    stored = @off_stack(@stack.words[top + field])
    @store_in_heap(Word.in_heap(address), field, stored)
    proof models.one_more_field(before, site.index, values, field)
  }

  proof shadows.header_is_at_home(@shadow, @stack.words, @heap.words, address, id)
  @sites[site.index].note_heap_allocation()
  @sites[site.index].resume_frames_if_due(@options.frame_words)
  @set_local(into, Word.in_heap(address))
  prove @has_placed(old self, site, field_count)
  @collect_if_due()
}
