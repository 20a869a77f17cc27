// Composite keys, and their encoding as bytes.
//
// Each field is a tag that gives its kind, and then a value whose end can be found without looking
// past it. That's why two keys never share an encoding. Changing the format changes every sample.

import leb128

pub type Field = int(Int) | text(Str) | bytes([u8])

const int_tag: u8 = 1
const text_tag: u8 = 2
const bytes_tag: u8 = 3

// The format. Sizes are varints because hashing takes most of a row's time, and grows with its
// bytes.
spec fn field_encoding(field: Field) -> [u8] {
  match field {
    :int(n) => [1] + big_endian_bytes(Int(u64.wrap(n)), 8)
    :text(text) => [2] + leb128.encoding(text.size) + text.bytes
    :bytes(bytes) => [3] + leb128.encoding(bytes.size) + bytes
  }
}

pub spec fn encoding(key: [Field]) -> [u8] { key.flat_map(field => field_encoding(field)) }

// Appends the encoding of a key.
pub fn write(edit out: List<u8>, key: [Field]) {
  claim out == old out + encoding(key)

  for field in key { write_field(edit out, field) }
}

inline fn write_field(edit out: List<u8>, field: Field) {
  claim out == old out + field_encoding(field)

  match field {
    :int(n) => {
      out.push(int_tag)
      out.put_be64(u64.wrap(n))
    }
    :text(text) => write_sized(edit out, text_tag, text)
    :bytes(bytes) => write_sized(edit out, bytes_tag, bytes)
  }
}

inline fn write_sized(edit out: List<u8>, tag: u8, contents: [u8]) {
  out.push(tag)
  leb128.put(edit out, u64(contents.size))
  out.extend(contents)
}
