// Composite keys, and their encoding as bytes.
//
// Each field is a tag that gives its kind, and then a value whose end can be found without looking
// past it. That's why two keys never share an encoding. Changing the format changes every sample.

import leb128

pub type Field = int(Int) | uint(u64) | text(Str) | bytes([u8])

// What makes two keys the same, whatever the format. An integer counts only by its number.
pub spec fn is_same_key(a: [Field], b: [Field]) -> Bool {
  a.size == b.size and every at in 0..a.size { is_same_field(a[at], b[at]) }
}

spec fn is_same_field(a: Field, b: Field) -> Bool {
  match (a, b) {
    (:int(signed), :uint(unsigned)) | (:uint(unsigned), :int(signed)) => signed == Int(unsigned)
    else => a == b
  }
}

const int_tag: u8 = 1
const text_tag: u8 = 2
const bytes_tag: u8 = 3

// For a number that no Int holds. Under `int_tag`, it would have a negative number's encoding.
const large_int_tag: u8 = 4

// The format. Sizes are varints because hashing takes most of a row's time, and grows with its
// bytes.
spec fn field_encoding(field: Field) -> [u8] {
  match field {
    :int(n) => [1] + big_endian_bytes(Int(u64.wrap(n)), 8)
    :uint(n) if n < (1 << 63) => [1] + big_endian_bytes(Int(n), 8)
    :uint(n) => [4] + big_endian_bytes(Int(n), 8)
    :text(text) => [2] + leb128.encoding(text.size) + text.bytes
    :bytes(bytes) => [3] + leb128.encoding(bytes.size) + bytes
  }
}

pub spec fn encoding(key: [Field]) -> [u8] { key.flat_map(field => field_encoding(field)) }

// Appends the encoding of a key.
pub fn write(edit out: List<u8>, key: [Field]) {
  claim out == old out + encoding(key)

  for field in key { write_field(edit out, field) }
}

inline fn write_field(edit out: List<u8>, field: Field) {
  claim out == old out + field_encoding(field)

  match field {
    :int(n) => {
      out.push(int_tag)
      out.put_be64(u64.wrap(n))
    }
    :uint(n) => {
      out.push(if n <= u64(Int.max_value()) { int_tag } else { large_int_tag })
      out.put_be64(n)
    }
    :text(text) => write_sized(edit out, text_tag, text)
    :bytes(bytes) => write_sized(edit out, bytes_tag, bytes)
  }
}

inline fn write_sized(edit out: List<u8>, tag: u8, contents: [u8]) {
  out.push(tag)
  leb128.put(edit out, u64(contents.size))
  out.extend(contents)
}

// The rest of this file proves that two keys have the same encoding just when they're the same key.

pub proof fn same_keys_encode_alike(a: [Field], b: [Field]) {
  decreases a.size
  claim if is_same_key(a, b) { encoding(a) == encoding(b) }

  // The first fields encode alike, and the rest of each key is a shorter case.
  if a.size > 0 and is_same_key(a, b) {
    first_field_comes_first(a)
    first_field_comes_first(b)
    same_keys_encode_alike(a[1..], b[1..])
  }
}

pub proof fn encoding_is_injective(a: [Field], b: [Field]) {
  decreases a.size
  claim if encoding(a) == encoding(b) { is_same_key(a, b) }

  // Equal encodings start with the same field, and then the rest of each key is a shorter case.
  if a.size > 0 { first_field_comes_first(a) }
  if a.size > 0 and b.size > 0 and encoding(a) == encoding(b) {
    field_has_one_reading(a[0], encoding(a[1..]), b[0], encoding(b[1..]))
    encoding_is_injective(a[1..], b[1..])
  }
}

proof fn first_field_comes_first(key: [Field]) {
  require key.size > 0

  claim encoding(key) == field_encoding(key[0]) + encoding(key[1..])
}

// Whatever follows a field, there's only one way to tell what it is and where it ends.
proof fn field_has_one_reading(a: Field, after_a: [u8], b: Field, after_b: [u8]) {
  require field_encoding(a) + after_a == field_encoding(b) + after_b

  claim is_same_field(a, b) and after_a == after_b

  // The tags rule out fields of different kinds, and every integer takes eight bytes.
  match (a, b) {
    (:text(x), :text(y)) => contents_have_one_reading(x.bytes, after_a, y.bytes, after_b)
    (:bytes(x), :bytes(y)) => contents_have_one_reading(x, after_a, y, after_b)
    else => {}
  }
}

proof fn contents_have_one_reading(a: [u8], after_a: [u8], b: [u8], after_b: [u8]) {
  require leb128.encoding(a.size) + a + after_a == leb128.encoding(b.size) + b + after_b

  claim a == b and after_a == after_b

  size_has_one_reading(a.size, a + after_a, b.size, b + after_b)
}

proof fn size_has_one_reading(a: Int, after_a: [u8], b: Int, after_b: [u8]) {
  require a >= 0, b >= 0
  require leb128.encoding(a) + after_a == leb128.encoding(b) + after_b
  decreases a

  claim a == b and after_a == after_b

  if a >= 128 { size_has_one_reading(a / 128, after_a, b / 128, after_b) }
}
