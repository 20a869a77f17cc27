# audit_sampling
This Stet package picks which rows to audit, when one system passes rows to another and there are too many to check them all. An audit has three parties:
- The **producer** sends the rows. It's the one being checked, so it mustn't be able to tell which rows will be picked.
- The **consumer** receives the rows, and picks the sample.
- The **auditor** checks the sample, and has to be able to confirm that the right rows were picked.

The consumer and the auditor share a **secret**, which they keep from the producer. Each row has a **key**, which is the list of fields that identify it, such as a region and an order number. The package hashes the key with the secret, and the hash decides whether the row is picked. So everyone who has the secret picks the same rows, and a producer who doesn't can't tell which will be checked.

There are two ways to pick. A **sampler** selects a share of the rows, such as 1%, which is called its **rate**. That's the package's main job, and the next section shows it. A **draw** picks a set number of keys, such as 60, which is called its **size**. It has [a section of its own](#drawing-a-set-number-of-items).

## Running an audit
Make a project, and add the package to it:

    stet new audit tool empty
    cd audit
    stet add PATH_TO_THIS_FOLDER team/audit_sampling

Put this in src/main.stet. It reads the secret from the environment, and samples 1% of 500 orders.

```stet
import settings
import team/audit_sampling { Sampler, Secret }

data Order { region: Text, number: Int }

fn main() -> u8 {
  hex = settings.secret("AUDIT_SECRET") else {
    Log.line("set AUDIT_SECRET to 32 random hex digits")
    return 2
  }

  sampler = Sampler.new(Secret.from_hex(hex.expose()), 10_000)  // 10,000 in a million is 1%.

  // The consumer samples the rows that it was sent.
  orders = List.filled_by(500, i => Order { region: "eu", number: i + 1 })
  sample = sampler.sample(orders, order => [:text(order.region), :int(order.number)])
  Console.print("chose {sample.chosen} of {sample.seen}")
  for order in sample.rows { Console.print("{order.region} {order.number}") }

  // An auditor with the same secret and rate can check any one row.
  if sampler.selects([:text("eu"), :int(102)]) { Console.print("order 102 is in the sample") }
  0
}
```

Run it with this secret, which is only for trying the example:

    AUDIT_SECRET=000102030405060708090a0b0c0d0e0f stet run

It prints:

```text
chose 5 of 500
eu 102
eu 196
eu 241
eu 280
eu 429
order 102 is in the sample
```

For a real audit, make a random secret, give it to the auditor, and keep it from the producer. In Stet, `Random.bytes(16)` gives the bytes for one. In a shell, this prints one as hex:

    od -An -N16 -tx1 /dev/urandom | tr -d ' '

demo/main.stet is a fuller program, in which the auditor confirms the whole sample. To run it from this folder, set `AUDIT_SECRET` and use `stet run demo/main.stet`.

### The calls
| Call | What it does |
|-|-|
| `Secret.from_bytes(bytes)`, `Secret.from_hex(text)` | Makes a secret from 16 bytes, or their 32 hex digits, and otherwise fails with the `InvalidSecret` `:wrong_size` or `:not_hex`. If all 16 bytes are the same, as in a buffer that was never filled, it fails with `:all_bytes_same`. They have to be random, but it checks no more than that one rule, so a password or a counting pattern still gets through. |
| `Sampler.new(secret, rate)` | The rate is in parts per million, and one outside 0 to 1,000,000 panics. `Rate.of(n)` checks one that comes from outside. |
| `sampler.selects(key)` | Says whether one row is in the sample. A key is a list of `:int(n)`, `:uint(n)`, `:text(s)` and `:bytes(b)`. |
| `sampler.sample(rows, key_of)` | Returns the selected `rows` in their order, and the counts `seen` and `chosen`. `key_of` is your function that gives a row's key. If it fails, the whole batch fails with the first bad row's error, so no row is skipped. |
| `encode(key)` | Returns the bytes that are hashed for a key. |

### Keeping an audit sound
- **Use a new secret for each audit.** A key's fate doesn't change while the secret and the rate don't, so a producer can learn it by seeing what was checked.
- **Tell the producer nothing until its rows are final.** After that, you can give it the retired secret, so that it can confirm the sample.
- **Check that keys are unique over the whole audit,** as [shown below](#checking-that-keys-are-unique). Rows that share a key share a fate, so a producer who chooses its keys can put all its bad rows under one, and they get only one chance of being picked. With 6,000 bad rows under one key, a 1% audit catches them one time in a hundred, and its counts look normal. With a key each, it all but always catches one.
- **Don't sample while the producer waits for an answer.** `sample` and a draw's `feed` copy the rows that they pick, so their time gives those away. A row of a megabyte took 100 µs or more when it was selected, and about 1 µs when it wasn't.
- **Agree on the key's fields, their kinds and their order.** `:int(1)` and `:text("1")` are different keys, and text is compared byte for byte. `:int` and `:uint` are one kind, and only a number that fits neither, such as a 128-bit ID, needs `:bytes`.
- **Put a field that you work out in its row first.** `:text` and `:bytes` borrow, so `key_of` can't return what it has just made, such as a name in lower case. Write `rows = names.map(name => (name, name.lower_ascii()))`, and then `sampler.sample(rows, row => [:text(row.1)])`.

## What's proved
`stet prove` shows that these rules hold for every input, within the two limits that follow the list. Under each one is where to find it. The laws are in proved.stet, in this order, and the claims on the package's calls are in audit_sampling.stet. The rules mention ["The format"](#the-format), which says exactly how a key is encoded, hashed and put in the draw order.

- Two different keys never encode to the same bytes. Two keys are the same if they have the same fields in the same order, where `:int(7)` and `:uint(7)` count as the same field.
  - See `different_keys_get_different_bytes`.
- A number has one encoding and picks the same rows, whether it's given signed or unsigned: in a single check, a batch and a draw. A draw that gets it both ways counts one key, and never parts its rows.
  - See `only_the_number_counts`, `the_same_key_gets_the_same_bytes_and_fate`, `a_batch_picks_the_same_rows_signed_or_unsigned`, `a_draw_picks_the_same_rows_signed_or_unsigned`, `only_equal_keys_share_a_rank` and `no_row_escapes_a_draw`.
- A secret is accepted exactly when it's 16 bytes, or their 32 hex digits, and those bytes aren't all the same. ASCII whitespace around the digits is ignored. The secret holds exactly those bytes, and the rules below hold for every secret that's accepted.
  - See `only_secret_bytes_make_a_secret`, and the claims on `Secret.from_bytes` and `Secret.from_hex`.
- Any other input is refused: first if it isn't hex, then for its size, and then because its bytes are all the same.
  - See the claims on `Secret.from_bytes` and `Secret.from_hex`.
- A row is selected exactly when "The format" says: by the SipHash-2-4 of its whole encoded key under that secret, and the rate's threshold.
  - See `selection_follows_the_format`.
- A rate of zero selects nothing, a rate of a million selects everything, and raising the rate never unselects a row. Each holds for a single check and for a batch.
  - See `zero_selects_nothing`, `zero_gives_an_empty_sample`, `a_million_selects_everything`, `a_million_gives_the_whole_batch`, `raising_the_rate_unselects_nothing` and `raising_the_rate_only_adds_to_a_batch`.
- A batch succeeds exactly when `key_of` succeeds on every row. It then returns the rows that single checks would pick, in order, with true counts. Otherwise it fails with the first bad row's error, whatever the secret and the rate.
  - See `a_batch_agrees_with_single_checks`, `the_first_bad_row_fails_a_batch`, and the claims on `Sampler.sample`.
- After any batches and joins, a draw gives every row of the keys that "The format" says it picks, and no other. They're in draw order, and then in the order fed, and its three counts are true.
  - See `no_row_escapes_a_draw`, and the claims on `draw_by`, `Draw.feed`, `Draw.join` and `Draw.picked`. The definition that they follow is src/draw_rules.stet, which can be read alone.
- A draw picks exactly *size* keys, unless fewer were fed or its rate selects more. Raising the size or the rate only adds rows at the end of the list.
  - See `a_draw_picks_exactly_its_size` and `raising_the_size_or_the_rate_only_adds_at_the_end`.
- A draw picks the same keys in the same order, with the same counts, however its rows are ordered, batched or joined.
  - See `the_order_of_the_rows_changes_no_key_and_no_count` and `batching_and_joining_change_nothing`.
- Feeding any number of workers' picked rows, worker by worker, to a new draw with the same secret, size and rate gives the same rows in the same order as joining their draws. It gives the same counts too, once `seen` is added up from the workers'.
  - See `feeding_the_picked_rows_is_like_joining`.
- A draw's batch succeeds exactly when `key_of` succeeds on every row, and otherwise fails with the first bad row's error. A join succeeds exactly when the secrets, sizes and rates are the same, and otherwise names the first that differs. Neither failure changes the draw.
  - See `a_bad_row_fails_a_feed_and_changes_nothing`, and the claims on `Draw.feed` and `Draw.join`.
- The package's own code always finishes and never panics, unless memory runs out. But your call panics if its rate or size is out of range, or if it would take a draw to 2^63 rows seen. Those are checked at run time.
  - See `must terminate` and `must not panic`, at the top of audit_sampling.stet.

The proofs stop in two places:
- Batches and draws are proved for the rows and the `key_of` functions in proved.stet. Those rows can hold any key, and for the rules about a bad row, a key that can't be read. Other row types run the same code, but are only tested. Your own `key_of` can still panic, hang or give two different rows one key.
- They take std's word that its SipHash, LEB128, hex, trimming, sorting and collections match their specs.

## What's only tested
These aren't proved. `stet test --scripts` checks them on some inputs.
- The format and the hash agree with values from elsewhere, which are SipHash's published vectors and those of a separate version in Python. Those fixed values also check that keys keep their encodings and picks from one version to the next.
- The share of rows selected is about the rate.
- As native code, a draw of a million rows takes seconds at most, which test/million_rows.sh checks. A script's time was only measured by hand, and so was memory: a draw of 60 took half a megabyte, whether it was fed a thousand rows or three million.
- The examples on this page run as shown, which test/readme.sh checks. That includes the check for repeated keys, though what it relies on of `encode` is proved.
- Each error has the wording that it should.

That nobody can predict the sample rests on SipHash and on the secret being random, and isn't proved.

## What keeps the secret
These are checked by the compiler and by scripts, and aren't proofs.
- The compiler refuses a program that prints, logs, compares, JSON-encodes or opens a `Secret`, or puts one in a failure or a port's call, and `trace` leaves its bytes out. Nor can a program print, log, compare, JSON-encode, send to a port or open a `Draw`, whose result holds only rows and counts, and whose errors hold nothing. Nor does a refused secret's error hold anything of the input. test/misuse.sh tries each from a separate project.
- The compiler refuses any input or output in the package's own code, and any new use of the private methods that open a secret, hash with it or compare two for a join.
- audit_sampling.stet could still unseal a secret in a new function. So test/interface.sh fails on any new `reveal`, and on any change to the seal or the public interface, until someone has judged it safe and listed it there. test/planted_leaks.sh checks that it does.

The bytes or the text that you made a secret from are yours to protect. So is a `Sampler` or a `Draw`, since whoever can call one can ask about any key, and a join tells whether two secrets are the same. Nothing here hides a secret from someone who can read the process's memory or time its calls.

## Checking that keys are unique
The package doesn't refuse a repeated key, so the consumer has to check for one. Two keys are the same just when `encode` gives them the same bytes:

```stet
import team/audit_sampling { Field, encode }

data Order { region: Text, number: Int }

// Remembers a key, and says whether it had been seen before.
fn is_repeat(edit seen_keys: Set<List<u8>>, key: [Field]) -> Bool { not seen_keys.add(encode(key)) }

fn main() {
  batches = [[1, 2], [3, 2]].map(numbers => numbers.map(number => Order { region: "eu", number }))

  var seen_keys = Set<List<u8>>()  // One set for the whole audit, and not one for each batch.
  for batch in batches {
    for order in batch {
      if is_repeat(edit seen_keys, [:text(order.region), :int(order.number)]) {
        Console.print("{order.region} {order.number} is repeated")
      }
    }
  }
}
```

It prints:

```text
eu 2 is repeated
```

Check the same key that you sample by, for every row of every batch and worker, picked or not. If one repeats, refuse the delivery, or audit all of that key's rows as well as the sample. The check needs no secret, but unlike a draw, it keeps every key in memory.

## Drawing a set number of items
A rate can't promise "60 items", or "1%, but never fewer than 60". A draw can, over any number of batches. It puts the keys in an order that the secret decides, which is called the draw order, and picks from the front:

```stet
import team/audit_sampling { Draw, Secret }

data Order { region: Text, number: Int }

fn main() {
  secret_bytes = Random.bytes(16)
  var draw = Draw<Order>.new(Secret.from_bytes(secret_bytes), 60, 10_000)  // 1%, but at least 60.

  for start in 0..6000 by 500 {
    batch = List.filled_by(500, i => Order { region: "eu", number: start + i })
    draw.feed(batch, order => [:text(order.region), :int(order.number)])
  }

  // Picks are final only after the last batch.
  picked = draw.picked()
  Console.print("chose {picked.chosen} of {picked.seen}")
  for order in picked.rows { Console.print("{order.region} {order.number}") }
}
```

| Call | What it does |
|-|-|
| `Draw<Row>.new(secret, size, rate)` | Starts a draw of the first `size` different keys in the draw order, or all if there are fewer, and also every key that the rate selects. Either may be zero. A negative size panics, and `Count.of(n)` checks one that comes from outside. |
| `draw.feed(rows, key_of)` | Takes in a batch, and keeps copies of the rows that it picks. If `key_of` fails, the batch fails with the first bad row's error, and the draw stays as it was. |
| `draw.picked()` | Returns copies of the picked `rows`, the counts of rows `seen` and `chosen`, and the count of `keys` chosen. Feeding may go on afterward. |
| `draw.seen` | The rows seen so far, without copying any. |
| `draw.join(other)` | Takes in another draw, as if it had next been fed the other's batches. If they weren't started alike, it changes nothing and fails with the first `Mismatch` of `:different_secret`, `:different_size` and `:different_rate`. |

- **Picks are final only after the last batch,** and the last join. Until then a new key can push a picked one out.
- **Size counts different keys.** Every row with a picked key is picked, whichever batch brought it, so repeated rows can't use up the sample. Rows with made-up keys do take up places, and only a rate keeps each real row's chance from falling.
- **Rows come in draw order,** and those that share a key in the order fed. To extend a sample, draw the same rows again with the same secret and a larger size or rate, and carry on down the list.
- **Give each worker its own draw,** and take in its work once, as shown below. A draw that's joined twice has its rows counted twice.
- **Keep one total that takes in the parts,** by `total.join(part)`. A join's time grows with the picked rows of the draw that's taken in, which it copies, and hardly at all with the total's. With a size of a million, one total took in 20,000 parts of a row each in under 10 ms. When each part took in the total and became the next one, that took 22 seconds.
- **Use rows that own their contents,** with `Text` and not `Str`, so that each batch can be discarded. Between batches, a draw holds only its picked rows and their keys. During `feed`, it also holds that batch's encoded keys.

### Drawing with several workers
To share out a large draw, give each worker some of the rows. A draw holds the secret, so only some workers can return one:

| The worker | What it returns |
|-|-|
| Runs in `parallel.map`, `parallel.fold`, `tasks.map`, `cores.compute` or `cores.without_blocking` | Its draw, for you to `join`. |
| Runs in `cores.map`, `cores.fold` or another process, or answers through a port or a shared queue | Its picked rows, and how many rows it saw. The compiler refuses to pass a draw that way. |

Feed those rows, worker by worker, to a new draw with the same secret, size and rate. That gives the same rows in the same order as joining would, and the same `chosen` and `keys`. But the new draw has only seen picked rows, so add up the workers' `seen` yourself:

```stet
import cores
import team/audit_sampling { Count, Draw, Field, Picked, Rate, Secret }

data Order { region: Text, number: Int }

fn order_key(order: Order) -> List<Field> { [:text(order.region), :int(order.number)] }

// What a worker returns. To send it from another process, add `Report is Json`.
data Report { rows: List<Order>, seen: Count }

fn draw_on_cores(secret: Secret, size: Count, rate: Rate, shares: [List<Order>]) -> Picked<Order> {
  reports = cores.map(shares, orders => {
    var draw = Draw<Order>.new(secret, size, rate)
    draw.feed(orders, order_key)
    Report { rows: draw.picked().rows, seen: draw.seen }
  })

  var total = Draw<Order>.new(secret, size, rate)
  for report in reports { total.feed(report.rows, order_key) }
  Picked { ..total.picked(), seen: reports.sum(report => report.seen) }
}

fn main() {
  secret_bytes = Random.bytes(16)
  shares = List.filled_by(2, worker => {
    List.filled_by(3000, i => Order { region: "eu", number: 3000 * worker + i })
  })

  picked = draw_on_cores(Secret.from_bytes(secret_bytes), 60, 0, shares)
  Console.print("chose {picked.chosen} of {picked.seen}")
}
```

It prints:

```text
chose 60 of 6000
```

- **Start every worker's draw alike,** with the same `key_of`. Unlike `join`, `feed` can't tell that a worker had another secret, size or rate, and the sample could then be wrong. A worker in another process makes its own `Secret` from the same bytes or hex.
- **Keep the reports from the producer.** They hold no secret, but they show which rows are picked.

## Unsigned IDs
`:uint` takes any `u64`, straight from the row, anywhere in a key:

```stet
import team/audit_sampling { Sampler, Secret }

data Payment { region: Text, id: u64 }

fn main() {
  sampler = Sampler.new(Secret.from_bytes(Random.bytes(16)), 10_000)

  payments = List.filled_by(5000, i => Payment { region: "eu", id: u64.max_value() - u64(i) })
  sample = sampler.sample(payments, payment => [:text(payment.region), :uint(payment.id)])
  Console.print("chose {sample.chosen} of {sample.seen}")
}
```

- **Only the number counts.** `:uint(7)` and `:int(7)` make the same key, and a draw that gets both counts one key and keeps both rows. Stet's `==` still tells those two fields apart, so compare keys by `encode`.
- **An ID isn't its bits or its bytes.** `:uint(u64.max_value())` and `:int(-1)` are different keys, so if a signed column holds a large ID as a negative number, pass `:uint(u64.wrap(n))`. An ID that's passed as `:bytes` has a different sample from the same ID as `:uint`, so the consumer and the auditor should change from one to the other together, between audits.

## The format
To pick the same rows in another language, join the encodings of the key's fields:

| Field | Bytes |
|-|-|
| `:int` | `01`, and the number as 8 big-endian bytes in two's complement |
| `:uint` below 2^63 | `01`, and the number as 8 big-endian bytes, just as for that `:int` |
| `:uint` of 2^63 or more | `04`, and the number as 8 big-endian bytes |
| `:text` | `02`, its size in bytes as an unsigned LEB128 in its shortest form, and its UTF-8 |
| `:bytes` | `03`, its size in the same form, and the bytes |

Take the SipHash-2-4 of that, keyed by the secret, as an unsigned 64-bit number. The row is selected if `hash * 1000000 < rate * 2^64`.

For example, `[:int(7), :text("eu"), :bytes([9])]` encodes as `01000000000000000702026575030109`. With the secret `000102030405060708090a0b0c0d0e0f`, its hash is `0xc4b46d808839f2fa`, so it's selected at rates of 768,379 and up. The same goes for that key with `:uint(7)`. `[:uint(18446744073709551615)]` encodes as `04ffffffffffffffff`, has the hash `0x3e4bf930dd543ff4`, and is selected at 243,347 and up.

The draw order sorts the different keys by that hash, lowest first. Keys with equal hashes go by their encodings, compared as unsigned bytes from the left, lowest first, and one that's the start of another comes before it. A draw picks the first *size* keys in that order, and every key that its rate selects.

For example, with the same secret, the keys `[:int(1)]` to `[:int(10)]` have the order 10, 2, 7, 3, 4, 8, 6, 1, 5, 9. `[:int(8983453794432468890)]` and `[:int(-7026401747442442926)]` both have the hash `0x9c04e0ffce176a81`, and the positive one comes first.

## Speed
bench/main.stet times a sampler on a million rows. With three fields in a key, that took about 55 ms on one core as native code, most of it in the hash.

bench/draws.stet times draws of a million rows at several sizes and in several orders, as one batch, singly and by joins. With their reading, the slowest took about a second on one core, as native code.

Expect a script, which `stet build --js` makes, to take ten times as long or more. Under node, a million rows took 1 to 3 seconds at size 60, and 5 to 15 seconds at sizes of 500,000 and more. Larger batches hardly help, so build a large draw as native code.

## Working on the package
A change has to pass `stet prove --thorough` and `stet test --thorough --scripts`. NOTES.md lists the rules that it has to keep.

| Subject | Its code | Its tests |
|-|-|-|
| The format | src/keys.stet | test/format.tests |
| Secrets | audit_sampling.stet | audit_sampling.tests, and the scripts that "What keeps the secret" names |
| Samplers | audit_sampling.stet and src/rates.stet | test/samplers.tests |
| Draws | audit_sampling.stet, src/picks.stet and src/ranks.stet | test/draws.tests and test/million_rows.sh |
| The examples | This page, and demo/ | test/readme.sh, and the .tests files in demo/ |

test/plain_version.tests compares the format, samplers and draws with a plain version that shares none of their code. The tests share test/helpers.tests, and the scripts share test/common.sh.

The proofs about draws start from the definition in src/draw_rules.stet. src/draw_laws.stet has the general facts that follow from it, src/picks_lemmas.stet has those that the code in src/picks.stet needs, and src/stand_ins.stet has those about workers.
