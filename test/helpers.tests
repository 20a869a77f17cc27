// The secret, rows and keys that tests of several subjects share.
import audit_sampling { Field, Secret }

// The key of the test vectors that SipHash's authors published.
pub const sample_hex = "000102030405060708090a0b0c0d0e0f"
pub const sample_bytes: [u8; 16] = [0, 1, 2, 3, 4, 5, 6, 7, 8, 9, 10, 11, 12, 13, 14, 15]

pub fn sample_secret() -> Secret { Secret.from_hex(sample_hex) }

// The bytes of any secret that's accepted.
pub type SecretBytes = [u8; 16] where it != [it[0]; 16]

pub const two_to_the_63: u64 = 0x8000_0000_0000_0000

// Under the sample secret, both have the hash 0x9c04e0ffce176a81. The positive one has the lower
// encoding.
pub const positive_twin = 8983453794432468890
pub const negative_twin = -7026401747442442926

pub const one_to_ten: List<Int> = [1, 2, 3, 4, 5, 6, 7, 8, 9, 10]

pub fn number_key(number: Int) -> List<Field> { [:int(number)] }

pub data Order { region: Text, number: Int }

pub fn order_key(order: Order) -> List<Field> { [:text(order.region), :int(order.number)] }

pub fn eu_orders(start: Int, count: Size) -> List<Order> {
  List.filled_by(count, i => Order { region: "eu", number: start + i })
}

// The keys of rows that may be unreadable.

pub data BadLine { line: Text }

// Reads a line such as "7".
pub fn number_line_key(line: Str) -> List<Field> {
  [:int(line.to_int() else fail BadLine { line })]
}

// Reads a line such as "7,eu".
pub fn order_line_key(line: Str) -> List<Field> {
  (number, region) = line.cut(',')
  [:int(number.to_int() else fail BadLine { line }), :text(region else fail BadLine { line })]
}
