// The bytes that a key encodes to.
import audit_sampling { Field, encode }
import codec
import ./helpers { two_to_the_63 }

fn encoded_hex(key: [Field]) -> Text { codec.hex(encode(key)) }

test "the format, worked by hand" {
  expect encoded_hex([]) == ""
  expect encoded_hex([:int(258)]) == "010000000000000102"
  expect encoded_hex([:int(-1)]) == "01ffffffffffffffff"
  expect encoded_hex([:int(Int.min_value())]) == "018000000000000000"
  expect encoded_hex([:int(Int.max_value())]) == "017fffffffffffffff"
  expect encoded_hex([:text("")]) == "0200"
  expect encoded_hex([:text("é")]) == "0202c3a9"
  expect encoded_hex([:bytes([0, 255])]) == "030200ff"
  expect encoded_hex([:int(7), :text("eu"), :bytes([9])]) == "01000000000000000702026575030109"
}

test "the format of an unsigned number, worked by hand" {
  expect encoded_hex([:uint(0)]) == "010000000000000000"
  expect encoded_hex([:uint(4_294_967_296)]) == "010000000100000000"
  expect encoded_hex([:uint(two_to_the_63 - 1)]) == "017fffffffffffffff"
  expect encoded_hex([:uint(two_to_the_63)]) == "048000000000000000"
  expect encoded_hex([:uint(u64.max_value())]) == "04ffffffffffffffff"
  expect encoded_hex([:uint(7), :text("eu"), :bytes([9])]) == "01000000000000000702026575030109"
}

test "a size takes another byte at each power of 128" {
  (size, header) = each((127, "037f"), (128, "038001"), (16_383, "03ff7f"), (16_384, "03808001"))
  expect encoded_hex([:bytes(List.filled(size, u8(0xaa)))]) == header + "aa".repeat(size)
}

test "keys that are crafted to look alike get different bytes" {
  expect encode([:text("ab"), :text("c")]) != encode([:text("a"), :text("bc")])
  expect encode([:text("a"), :text("b")]) != encode([:text("b"), :text("a")])
  expect encode([:text("a")]) != encode([:bytes("a")])
  expect encode([:text("1")]) != encode([:int(1)])
  expect encode([:text("a")]) != encode([:text("a"), :text("")])
  expect encode([]) != encode([:bytes([])])
  expect encode([:int(1), :int(2)]) != encode([:bytes(encode([:int(1), :int(2)]))])
  expect encode([:bytes([0]), :bytes([0])]) != encode([:bytes([0, 3, 1, 0])])
}

test "an unsigned number encodes as the same signed one, and unlike its bits or bytes" (id: u64) {
  expect (encode([:uint(id)]) == encode([:int(Int.wrap(id))])) == (id < two_to_the_63)
  expect encode([:uint(id)]) != encode([:bytes(id.be_bytes())])
}
