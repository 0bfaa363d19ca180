// Reads and writes the body of a byte object, which has seven bytes in each word.

import ./word { Word, bytes_per_word }

pub spec fn byte_at(body: [Word], offset: Int) -> u8 {
  require 0 <= offset < body.size * bytes_per_word

  body[offset / bytes_per_word].byte(offset % bytes_per_word)
}

// The body has just these bytes, and nothing that looks like a reference.
pub spec fn holds(body: [Word], bytes: [u8]) -> Bool {
  body.size == bytes.size.ceil_div(bytes_per_word)
    and (every value in body { not value.is_object() })
    and every offset, value in bytes { byte_at(body, offset) == value }
}

pub inline fn byte(body: [Word], offset: Size) -> u8 {
  claim offset < body.size * bytes_per_word and result == byte_at(body, offset)

  body[offset / bytes_per_word].byte(offset % bytes_per_word)
}

// Fills `bytes` with the body's bytes from `start` on.
pub inline fn read(body: [Word], start: Size, edit bytes: [u8]) {
  proved require start + bytes.size <= body.size * bytes_per_word
  claim terminates
  claim every at, value in bytes { value == byte_at(body, start + at) }

  var done = 0
  while done < bytes.size {
    (index, at) = ((start + done) / bytes_per_word, (start + done) % bytes_per_word)
    if at == 0 and done + 8 <= bytes.size {
      // The next turn overwrites the eighth byte.
      bytes.store_le64(done, body[index].bits())
      done += bytes_per_word
    } else {
      bytes[done] = body[index].byte(at)
      done += 1
    }
  }
}

// Overwrites the body's bytes from `start` on.
pub inline fn write(edit body: [Word], start: Size, bytes: [u8]) {
  proved require start + bytes.size <= body.size * bytes_per_word
  claim terminates
  claim every index, value in body { value == (old body)[index] or not value.is_object() }
  claim every offset in 0..body.size * bytes_per_word {
    byte_at(body, offset) == (bytes.get(offset - start) else byte_at(old body, offset))
  }

  var done = 0
  while done < bytes.size {
    invariant done <= bytes.size and every offset in 0..body.size * bytes_per_word {
      byte_at(body, offset)
        == if start <= offset < start + done {
          bytes[offset - start]
        } else {
          byte_at(old body, offset)
        }
    }

    (index, at) = ((start + done) / bytes_per_word, (start + done) % bytes_per_word)
    if at == 0 and done + 8 <= bytes.size {
      body[index] = Word.of_bytes(bytes.load_le64(done))
      done += bytes_per_word
    } else {
      body[index] = body[index].with_byte(at, bytes[done])
      done += 1
    }
  }
}

// How many of their first `limit` bytes two bodies have in common, up to the first that differs.
pub fn common_prefix_size(a: [Word], b: [Word], limit: Size) -> Size {
  proved require limit <= min(a.size, b.size) * bytes_per_word
  claim terminates
  claim result <= limit and every offset in 0..result { byte_at(a, offset) == byte_at(b, offset) }
  claim result == limit or byte_at(a, result) != byte_at(b, result)

  var index = 0
  while index < limit / bytes_per_word and a[index].has_same_bytes(b[index]) { index += 1 }

  var same = index * bytes_per_word
  while same < limit and byte(a, same) == byte(b, same) { same += 1 }
  same
}
