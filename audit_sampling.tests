// Making a secret, and hashing with it. These tests are here because they look inside one, which
// only this module can do. Every other subject has a file in test/.
import codec
import ./test/helpers { SecretBytes, number_key, one_to_ten, sample_bytes, sample_hex }

fn first_three_picks(secret: Secret) -> List<Int> {
  var draw = Draw<Int>.new(secret, 3, 0)
  draw.feed(one_to_ten, number_key)
  draw.picked().rows
}

test "the hash is SipHash-2-4, however the secret was written" {
  secret = match each(0..3) {
    0 => Secret.from_bytes(sample_bytes)
    1 => Secret.from_hex(sample_hex)
    else => Secret.from_hex(" {sample_hex.upper_ascii()}\r\n")
  }

  expect secret.hash([]) == 0x726f_db47_dd0e_0e31
  expect secret.hash(List.filled_by(15, i => u8(i))) == 0xa129_ca61_49be_45e5
}

test "a secret holds the bytes that it was given" (bytes: SecretBytes) {
  hex = codec.hex(bytes)
  expect Secret.from_bytes(bytes).opened() == bytes
  expect Secret.from_hex(hex).opened() == bytes
  expect Secret.from_hex("\t {hex.upper_ascii()}\r\n").opened() == bytes
}

test "a secret of the wrong size is refused" {
  size = each(0, 1, 15, 17, 32)
  expect Secret.from_bytes(List.filled(size, u8(7))) fails :wrong_size
  expect Secret.from_hex("07".repeat(size)) fails :wrong_size
}

test "a secret that isn't hex is refused" {
  text = each(sample_hex[1..], "0x{sample_hex[2..]}", "sixteen letters!", "00 {sample_hex[2..]}")
  expect Secret.from_hex(text) fails :not_hex
}

test "form feeds around the hex are ignored" {
  expect first_three_picks(Secret.from_hex("\u{c}{sample_hex}\u{c}")) == [10, 2, 7]
}

test "a vertical tab, a no-break space or a byte order mark before the hex is refused" {
  mark = each("\u{b}", "\u{a0}", "\u{feff}")
  expect Secret.from_hex("{mark}{sample_hex}") fails :not_hex
}

test "text that's only whitespace is refused for its size" {
  expect Secret.from_hex(" \t\n") fails :wrong_size
}

test "a secret whose bytes are all the same is refused" {
  bytes = List.filled(16, u8(each(0x00, 0xff, 0x20)))
  expect Secret.from_bytes(bytes) fails :all_bytes_same
}

test "a secret whose bytes are all the same is refused as hex too" {
  text = each("0".repeat(32), "0".repeat(32) + "\n", "abABabABabABabABabABabABabABabAB")
  expect Secret.from_hex(text) fails :all_bytes_same
}

test "one byte that differs, anywhere, is what gets a secret accepted" (fill: u8, flip: u8) {
  for at in 0..16 {
    var bytes = [fill; 16]
    bytes[at] ^= flip
    if flip == 0 {
      expect Secret.from_bytes(bytes) fails :all_bytes_same
      expect Secret.from_hex(codec.hex(bytes)) fails :all_bytes_same
    } else {
      expect Secret.from_bytes(bytes).opened() == bytes
      expect Secret.from_hex(codec.hex(bytes)).opened() == bytes
    }
  }
}

test "a secret with just one byte that differs is accepted, and keeps its picks" {
  (hex, picked) = each(
    ("00000000000000000000000000000001", [1, 5, 7]),
    ("01000000000000000000000000000000", [9, 10, 8]),
    ("fffffffffffffffeffffffffffffffff", [10, 1, 7]),
  )

  expect first_three_picks(Secret.from_hex(hex)) == picked
}

test "a secret that repeats two bytes is accepted" {
  expect first_three_picks(Secret.from_hex("00010001000100010001000100010001")) == [3, 7, 6]
}

test "zeros of the wrong size, or that aren't hex, are refused for that" {
  expect Secret.from_bytes(List.filled(15, u8(0))) fails :wrong_size
  expect Secret.from_hex("0".repeat(each(30, 34))) fails :wrong_size
  expect Secret.from_hex("0".repeat(31)) fails :not_hex
}

expect "{InvalidSecret.wrong_size}"
  == "a sampling secret has to be 16 bytes, which is 32 hex digits"

expect "{InvalidSecret.not_hex}" == "a sampling secret has to be written as pairs of hex digits"

expect "{InvalidSecret.all_bytes_same}"
  == "a sampling secret has to be random, so its bytes can't all be the same"
