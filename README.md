# audit_sampling
A Stet package that picks which rows to audit. It hashes each row's key with a secret, so everyone who has the secret picks the same rows, and a producer who doesn't can't tell which will be checked.

Add it with `stet add PATH_TO_THIS_FOLDER team/audit_sampling`, and then:

```stet
import team/audit_sampling { Sampler, Secret }

data Order { region: Text, number: Int }

fn main() {
  // Give these bytes to the auditor, and keep them from the producer.
  secret_bytes = Random.bytes(16)
  sampler = Sampler.new(Secret.from_bytes(secret_bytes), 10_000)  // 10,000 in a million is 1%.

  orders = List.filled_by(5000, number => Order { region: "eu", number })
  sample = sampler.sample(orders, order => [:text(order.region), :int(order.number)])
  Console.print("chose {sample.chosen} of {sample.seen}")

  if sampler.selects([:text("eu"), :int(42)]) { Console.print("order 42 is audited") }
}
```

| Call | What it does |
|-|-|
| `Secret.from_bytes(bytes)`, `Secret.from_hex(text)` | Makes a secret from 16 bytes, or their 32 hex digits, and otherwise fails with the `InvalidSecret` `:wrong_size` or `:not_hex`. If all 16 bytes are the same, as in a buffer that was never filled, it fails with `:all_bytes_same`. They have to be random, but it checks no more than that one rule, so a password or a counting pattern still gets through. |
| `Sampler.new(secret, rate)` | The rate is in parts per million, and one outside 0 to 1,000,000 panics. `Rate.of(n)` checks one that comes from outside. |
| `sampler.selects(key)` | Says whether one row is in the sample. A key is a list of `:int(n)`, `:uint(n)`, `:text(s)` and `:bytes(b)`. |
| `sampler.sample(rows, key_of)` | Returns the selected `rows` in their order, and the counts `seen` and `chosen`. |
| `encode(key)` | Returns the bytes that are hashed for a key. |

The demo reads its secret from the environment, as a real program would:

    stet build demo/main.stet -o tmp/demo
    AUDIT_SECRET=$(od -An -N16 -tx1 /dev/urandom | tr -d ' ') tmp/demo

bench/main.stet times a million rows. With three fields in a key, that took about 55 ms on one core as native code, most of it in the hash.

## Unsigned IDs
`:uint` takes any `u64`, straight from the row, anywhere in a key:

```stet
import team/audit_sampling { Sampler, Secret }

data Payment { region: Text, id: u64 }

fn main() {
  sampler = Sampler.new(Secret.from_bytes(Random.bytes(16)), 10_000)

  payments = List.filled_by(5000, i => Payment { region: "eu", id: u64.max_value() - u64(i) })
  sample = sampler.sample(payments, payment => [:text(payment.region), :uint(payment.id)])
  Console.print("chose {sample.chosen} of {sample.seen}")
}
```

- **Only the number counts.** `:uint(7)` and `:int(7)` make the same key, and a draw that gets both counts one key and keeps both rows. Stet's `==` still tells those two fields apart, so compare keys by `encode`.
- **An ID isn't its bits or its bytes.** `:uint(u64.max_value())` and `:int(-1)` are different keys, so if a signed column holds a large ID as a negative number, pass `:uint(u64.wrap(n))`. An ID that's passed as `:bytes` keeps the sample that it had, which isn't `:uint`'s, so both sides should change over together, between audits.

## Drawing a set number of items
A rate can't promise "60 items", or "1%, but never fewer than 60". A draw can, over any number of batches:

```stet
import team/audit_sampling { Draw, Secret }

data Order { region: Text, number: Int }

fn main() {
  secret_bytes = Random.bytes(16)
  var draw = Draw<Order>.new(Secret.from_bytes(secret_bytes), 60, 10_000)  // 1%, but at least 60.

  for start in 0..6000 by 500 {
    batch = List.filled_by(500, i => Order { region: "eu", number: start + i })
    draw.feed(batch, order => [:text(order.region), :int(order.number)])
  }

  // Picks are final only after the last batch.
  picked = draw.picked()
  Console.print("chose {picked.chosen} of {picked.seen}")
  for order in picked.rows { Console.print("{order.region} {order.number}") }
}
```

| Call | What it does |
|-|-|
| `Draw<Row>.new(secret, size, rate)` | Starts a draw of the first `size` different keys in the draw order, or all if there are fewer, and also every key that the rate selects. Either may be zero. A negative size panics, and `Count.of(n)` checks one that comes from outside. |
| `draw.feed(rows, key_of)` | Takes in a batch, and keeps copies of the rows that it picks. If `key_of` fails, the batch fails with the first bad row's error, and the draw stays as it was. |
| `draw.picked()` | Returns copies of the picked `rows`, the counts of rows `seen` and `chosen`, and the count of `keys` chosen. Feeding may go on afterward. |
| `draw.seen` | The rows seen so far, without copying any. |
| `draw.join(other)` | Takes in another draw, as if it had next been fed the other's batches. If they weren't started alike, it changes nothing and fails with the first `Mismatch` of `:different_secret`, `:different_size` and `:different_rate`. |

- **Picks are final only after the last batch,** and the last join. Until then a new key can push a picked one out.
- **Size counts different keys.** Every row with a picked key is picked, whichever batch brought it, so repeated rows can't use up the sample. Rows with made-up keys do take up places, and only a rate keeps each real row's chance from falling.
- **Rows come in draw order,** and those that share a key in the order fed. To extend a sample, draw the same rows again with the same secret and a larger size or rate, and carry on down the list.
- **Give each worker its own draw,** and take in its work once, as shown below. A draw that's joined twice has its rows counted twice.
- **Keep one total that takes in the parts,** by `total.join(part)`. A join's time grows with the picked rows of the draw that's taken in, which it copies, and hardly at all with the total's. With a size of a million, one total took in 20,000 parts of a row each in under 10 ms. When each part took in the total and became the next one, that took 22 seconds.
- **Use rows that own their contents,** with `Text` and not `Str`, so that each batch can be discarded. Between batches, a draw holds only its picked rows and their keys. During `feed`, it also holds that batch's encoded keys.

bench/draws.stet times a million rows at several sizes and in several orders, as one batch, singly and by joins. With their reading, the slowest took about a second on one core, as native code.

Expect a script, which `stet build --js` makes, to take ten times as long or more. Under node, a million rows took 1 to 3 seconds at size 60, and 5 to 15 seconds at sizes of 500,000 and more. Larger batches hardly help, so build a large draw as native code.

### Drawing with several workers
A draw holds the secret, so only some workers can return one:

| The worker | What it returns |
|-|-|
| Runs in `parallel.map`, `parallel.fold`, `tasks.map`, `cores.compute` or `cores.without_blocking` | Its draw, for you to `join`. |
| Runs in `cores.map`, `cores.fold` or another process, or answers through a port or a shared queue | Its picked rows, and how many rows it saw. The compiler refuses to pass a draw that way. |

Feed those rows, worker by worker, to a new draw with the same secret, size and rate. That gives the same rows in the same order as joining would, and the same `chosen` and `keys`. But the new draw has only seen picked rows, so add up the workers' `seen` yourself:

```stet
import cores
import team/audit_sampling { Count, Draw, Field, Picked, Rate, Secret }

data Order { region: Text, number: Int }

fn order_key(order: Order) -> List<Field> { [:text(order.region), :int(order.number)] }

// What a worker returns. To send it from another process, add `Report is Json`.
data Report { rows: List<Order>, seen: Count }

fn draw_on_cores(secret: Secret, size: Count, rate: Rate, shares: [List<Order>]) -> Picked<Order> {
  reports = cores.map(shares, orders => {
    var draw = Draw<Order>.new(secret, size, rate)
    draw.feed(orders, order_key)
    Report { rows: draw.picked().rows, seen: draw.seen }
  })

  var total = Draw<Order>.new(secret, size, rate)
  for report in reports { total.feed(report.rows, order_key) }
  Picked { ..total.picked(), seen: reports.sum(report => report.seen) }
}

fn main() {
  secret_bytes = Random.bytes(16)
  shares = List.filled_by(2, worker => {
    List.filled_by(3000, i => Order { region: "eu", number: 3000 * worker + i })
  })

  picked = draw_on_cores(Secret.from_bytes(secret_bytes), 60, 0, shares)
  Console.print("chose {picked.chosen} of {picked.seen}")
}
```

- **Start every worker's draw alike,** with the same `key_of`. Unlike `join`, `feed` can't tell that a worker had another secret, size or rate, and the sample could then be wrong. A worker in another process makes its own `Secret` from the same bytes or hex.
- **Keep the reports from the producer.** They hold no secret, but they show which rows are picked.

## Running an audit
- **Use a new secret for each audit.** A key's fate doesn't change while the secret and the rate don't, so a producer can learn it by seeing what was checked.
- **Tell the producer nothing until its rows are final.** After that, you can give it the retired secret, so that it can confirm the sample.
- **Check that keys are unique over the whole audit,** as shown below. Rows that share a key share a fate, so a producer who chooses its keys can put all its bad rows under one, and they get only one chance of being picked. With 6,000 bad rows under one key, a 1% audit catches them one time in a hundred, and its counts look normal. With a key each, it all but always catches one.
- **Don't sample while the producer waits for an answer.** `sample` and `feed` copy the rows that they pick, so their time gives those away. A row of a megabyte took 100 µs or more when it was selected, and about 1 µs when it wasn't.
- **Agree on the key's fields, their kinds and their order.** `:int(1)` and `:text("1")` are different keys, and text is compared byte for byte. `:int` and `:uint` are one kind, and only a number that fits neither, such as a 128-bit ID, needs `:bytes`.
- **Put a field that you work out in its row first.** `:text` and `:bytes` borrow, so `key_of` can't return what it has just made, such as a name in lower case. Write `rows = names.map(name => (name, name.lower_ascii()))`, and then `sampler.sample(rows, row => [:text(row.1)])`.

### Checking that keys are unique
The package doesn't check this, so the consumer has to. Two keys are the same just when `encode` gives them the same bytes:

```stet
import team/audit_sampling { Field, encode }

data Order { region: Text, number: Int }

// Remembers a key, and says whether it had been seen before.
fn is_repeat(edit seen_keys: Set<List<u8>>, key: [Field]) -> Bool { not seen_keys.add(encode(key)) }

fn main() {
  batches = [[1, 2], [3, 2]].map(numbers => numbers.map(number => Order { region: "eu", number }))

  var seen_keys = Set<List<u8>>()  // One set for the whole audit, and not one for each batch.
  for batch in batches {
    for order in batch {
      if is_repeat(edit seen_keys, [:text(order.region), :int(order.number)]) {
        Console.print("{order.region} {order.number} is repeated")
      }
    }
  }
}
```

Check the same key that you sample by, for every row of every batch and worker, picked or not. If one repeats, refuse the delivery, or audit all of that key's rows as well as the sample. The check needs no secret, but unlike a draw, it keeps every key in memory.

## The format
To pick the same rows in another language, join the encodings of the key's fields:

| Field | Bytes |
|-|-|
| `:int` | `01`, and the number as 8 big-endian bytes in two's complement |
| `:uint` below 2^63 | `01`, and the number as 8 big-endian bytes, just as for that `:int` |
| `:uint` of 2^63 or more | `04`, and the number as 8 big-endian bytes |
| `:text` | `02`, its size in bytes as an unsigned LEB128 in its shortest form, and its UTF-8 |
| `:bytes` | `03`, its size in the same form, and the bytes |

Take the SipHash-2-4 of that, keyed by the secret, as an unsigned 64-bit number. The row is selected if `hash * 1000000 < rate * 2^64`.

For example, `[:int(7), :text("eu"), :bytes([9])]` encodes as `01000000000000000702026575030109`. With the secret `000102030405060708090a0b0c0d0e0f`, its hash is `0xc4b46d808839f2fa`, so it's selected at rates of 768,379 and up. The same goes for that key with `:uint(7)`. `[:uint(18446744073709551615)]` encodes as `04ffffffffffffffff`, has the hash `0x3e4bf930dd543ff4`, and is selected at 243,347 and up.

The draw order sorts the different keys by that hash, lowest first. Keys with equal hashes go by their encodings, compared as unsigned bytes from the left, lowest first, and one that's the start of another comes before it. A draw picks the first *size* keys in that order, and every key that its rate selects.

For example, with the same secret, the keys `[:int(1)]` to `[:int(10)]` have the order 10, 2, 7, 3, 4, 8, 6, 1, 5, 9. `[:int(8983453794432468890)]` and `[:int(-7026401747442442926)]` both have the hash `0x9c04e0ffce176a81`, and the positive one comes first.

## What's proved
- Two different keys never encode to the same bytes. Two keys are the same if they have the same fields in the same order, where `:int(7)` and `:uint(7)` count as the same field.
- A number has one encoding and picks the same rows, whether it's given signed or unsigned: in a single check, a batch and a draw. A draw that gets it both ways counts one key, and never parts its rows.
- A secret is accepted exactly when it's 16 bytes, or their 32 hex digits, and those bytes aren't all the same. ASCII whitespace around the digits is ignored. The secret holds exactly those bytes, and the rules below hold for every secret that's accepted.
- Any other input is refused: first if it isn't hex, then for its size, and then because its bytes are all the same.
- A row is selected exactly when "The format" says: by the SipHash-2-4 of its whole encoded key under that secret, and the rate's threshold.
- A rate of zero selects nothing, a rate of a million selects everything, and raising the rate never unselects a row. Each holds for a single check and for a batch.
- A batch succeeds exactly when `key_of` succeeds on every row. It then returns the rows that single checks would pick, in order, with true counts. Otherwise it fails with the first bad row's error, whatever the secret and the rate.
- After any batches and joins, a draw gives every row of the keys that "The format" says it picks, and no other. They're in draw order, and then in the order fed, and its three counts are true.
- A draw picks exactly *size* keys, unless fewer were fed or its rate selects more. Raising the size or the rate only adds rows at the end of the list.
- A draw picks the same keys in the same order, with the same counts, however its rows are ordered, batched or joined.
- Feeding any number of workers' picked rows, worker by worker, to a new draw with the same secret, size and rate gives the same rows in the same order as joining their draws. It gives the same counts too, once `seen` is added up from the workers'.
- A draw's batch succeeds exactly when `key_of` succeeds on every row, and otherwise fails with the first bad row's error. A join succeeds exactly when the secrets, sizes and rates are the same, and otherwise names the first that differs. Neither failure changes the draw.
- The package's own code always finishes and never panics, unless memory runs out. But your call panics if its rate or size is out of range, or if it would take a draw to 2^63 rows seen. Those are checked at run time.

The proofs stop in two places:
- Batches and draws are proved for the rows and the `key_of` functions in proved.stet. Those rows can hold any key, and for the rules about a bad row, a key that can't be read. Other row types run the same code, but are only tested. Your own `key_of` can still panic, hang or give two different rows one key.
- They take std's word that its SipHash, LEB128, hex, trimming, sorting and collections match their specs.

## What keeps the secret
These are checked by the compiler and by scripts, and aren't proofs.
- The compiler refuses a program that prints, logs, compares, JSON-encodes or opens a `Secret`, or puts one in a failure or a port's call, and `trace` leaves its bytes out. Nor can a program print, log, compare, JSON-encode, send to a port or open a `Draw`, whose result holds only rows and counts, and whose errors hold nothing. Nor does a refused secret's error hold anything of the input. test/misuse.sh tries each from a separate project.
- The compiler refuses any input or output in the package's own code, and any new use of the private methods that open a secret, hash with it or compare two for a join.
- audit_sampling.stet could still unseal a secret in a new function. So test/interface.sh fails on any new `reveal`, and on any change to the seal or the public interface, until someone has judged it safe and listed it there. test/planted_leaks.sh checks that it does.

The bytes or the text that you made a secret from are yours to protect. So is a `Sampler` or a `Draw`, since whoever can call one can ask about any key, and a join tells whether two secrets are the same. Nothing here hides a secret from someone who can read the process's memory or time its calls.

## What's only tested
- That the format and the hash agree with values from elsewhere: SipHash's published vectors, and a separate version in Python. Those fixed values also check that keys keep their encodings and picks from one version to the next.
- That the share of rows selected is about the rate.
- A draw's time as native code, by test/million_rows.sh. A script's time was only measured by hand, and so was memory: a draw of 60 took half a megabyte, whether it was fed a thousand rows or three million.
- The examples above, which test/readme.sh runs as shown. That includes the check for repeated keys, though what it relies on of `encode` is proved.
- The wording of the errors.

That nobody can predict the sample rests on SipHash and on the secret being random, and isn't proved.
