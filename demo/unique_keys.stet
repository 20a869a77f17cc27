import audit_sampling { Field, encode }

data Order { region: Text, number: Int }

// Remembers a key, and says whether it had been seen before.
fn is_repeat(edit seen_keys: Set<List<u8>>, key: [Field]) -> Bool { not seen_keys.add(encode(key)) }

fn main() {
  batches = [[1, 2], [3, 2]].map(numbers => numbers.map(number => Order { region: "eu", number }))

  var seen_keys = Set<List<u8>>()  // One set for the whole audit, and not one for each batch.
  for batch in batches {
    for order in batch {
      if is_repeat(edit seen_keys, [:text(order.region), :int(order.number)]) {
        Console.print("{order.region} {order.number} is repeated")
      }
    }
  }
}
