// How the words of a byte object stand for its bytes in the model.

part of shadow

// The words after the header at `address` are a body that holds these bytes.
pub spec fn has_body(words: [Word], address: Int, bytes: [u8]) -> Bool {
  end = address + 1 + bytes.size.ceil_div(bytes_per_word)
  0 <= address and end <= words.size and packing.holds(words[address + 1..end], bytes)
}

pub proof fn body_holds_bytes(
  shadow: Shadow,
  stack: [Word],
  heap: [Word],
  reference: Word,
  id: Int,
) {
  spec words = if reference.is_in_stack() { stack } else { heap }

  require shadow.describes(stack, heap), shadow.label_at(reference) == :header(id)

  claim if shadow.model.object(id).bytes is some(bytes) {
    has_body(words, reference.address(), bytes)
  }
}

pub proof fn nils_are_zeros(
  shadow: Shadow,
  stack: [Word],
  heap: [Word],
  reference: Word,
  id: Int,
  size: Size,
) {
  spec words = if reference.is_in_stack() { stack } else { heap }

  require shadow.describes(stack, heap), shadow.label_at(reference) == :header(id)
  require shadow.model.object(id).bytes is none
  require shadow.field_count(id) == size.ceil_div(bytes_per_word)
  require every value in shadow.model.object(id).fields { value == :nil }

  claim has_body(words, reference.address(), repeated_byte(0, size))
}

// An object may be given any bytes that take as many words as its body has.
pub proof fn bytes_are_set(
  shadow: Shadow,
  stack: [Word],
  heap: [Word],
  after: [Word],
  reference: Word,
  local: Int,
  bytes: [u8],
) {
  spec (id, address) = (shadow.id_of(reference), reference.address())
  spec words = if reference.is_in_stack() { stack } else { heap }
  spec changed = shadow.with_model(shadow.model.with_bytes(local, bytes))

  require shadow.describes(stack, heap), shadow.label_at(reference) == :header(id)
  require shadow.model.local(local) == :object(id)
  require shadow.body_size(id) == bytes.size.ceil_div(bytes_per_word)
  require only_bytes_differ(words, after, address, address + 1 + shadow.body_size(id))
  require has_body(after, address, bytes), changed.fits(:header(id), after[address])

  claim if reference.is_in_stack() {
    changed.describes(after, heap)
  } else {
    changed.describes(stack, after)
  }

  same_sizes_are_laid_out(shadow, changed.model)
}
