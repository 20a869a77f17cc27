# audit_sampling
A Stet package that picks which rows to audit. It hashes each row's key with a secret, so everyone who has the secret picks the same rows, and a producer who doesn't can't tell which will be checked.

Add it with `stet add PATH_TO_THIS_FOLDER team/audit_sampling`, and then:

```stet
import team/audit_sampling { Sampler, Secret }

data Order { region: Text, number: Int }

fn main() {
  // Give these bytes to the auditor, and keep them from the producer.
  secret_bytes = Random.bytes(16)
  sampler = Sampler.new(Secret.from_bytes(secret_bytes), 10_000)  // 10,000 in a million is 1%.

  orders = List.filled_by(5000, number => Order { region: "eu", number })
  sample = sampler.sample(orders, order => [:text(order.region), :int(order.number)])
  Console.print("chose {sample.chosen} of {sample.seen}")

  if sampler.selects([:text("eu"), :int(42)]) { Console.print("order 42 is audited") }
}
```

| Call | What it does |
|-|-|
| `Secret.from_bytes(bytes)`, `Secret.from_hex(text)` | Makes a secret from 16 bytes, or their 32 hex digits, and otherwise fails with `InvalidSecret`. They have to be random, which it can't check: it accepts zeros or a password. |
| `Sampler.new(secret, rate)` | The rate is in parts per million, and one outside 0 to 1,000,000 panics. `Rate.of(n)` checks one that comes from outside. |
| `sampler.selects(key)` | Says whether one row is in the sample. A key is a list of `:int(n)`, `:text(s)` and `:bytes(b)`. |
| `sampler.sample(rows, key_of)` | Returns the selected `rows` in their order, and the counts `seen` and `chosen`. |
| `encode(key)` | Returns the bytes that are hashed for a key. |

The demo reads its secret from the environment, as a real program would:

    stet build demo/main.stet -o tmp/demo
    AUDIT_SECRET=$(od -An -N16 -tx1 /dev/urandom | tr -d ' ') tmp/demo

bench/main.stet times a million rows. With three fields in a key, that took about 55 ms on one core, most of it in the hash.

## Running an audit
- **Use a new secret for each audit.** A key's fate doesn't change while the secret and the rate don't, so a producer can learn it by seeing what was checked.
- **Tell the producer nothing until its rows are final.** After that, you can give it the retired secret, so that it can confirm the sample.
- **Don't sample while the producer waits for an answer.** `sample` copies the rows that it selects, so its time gives them away. A row of a megabyte took 100 µs or more when it was selected, and about 1 µs when it wasn't.
- **Agree on the key's fields, their kinds and their order.** `:int(1)` and `:text("1")` are different keys, and text is compared byte for byte. An `:int` is signed and has 64 bits, so pass a wider number as `:bytes`.
- **Put a field that you work out in its row first.** `:text` and `:bytes` borrow, so `key_of` can't return what it has just made, such as `id.be_bytes()` or a name in lower case. Write `rows = ids.map(id => (id, id.be_bytes()))`, and then `sampler.sample(rows, row => [:bytes(row.1)])`.

## The format
To pick the same rows in another language, join the encodings of the key's fields:

| Field | Bytes |
|-|-|
| `:int` | `01`, and the number as 8 big-endian bytes in two's complement |
| `:text` | `02`, its size in bytes as an unsigned LEB128 in its shortest form, and its UTF-8 |
| `:bytes` | `03`, its size in the same form, and the bytes |

Take the SipHash-2-4 of that, keyed by the secret, as an unsigned 64-bit number. The row is selected if `hash * 1000000 < rate * 2^64`.

For example, `[:int(7), :text("eu"), :bytes([9])]` encodes as `01000000000000000702026575030109`. With the secret `000102030405060708090a0b0c0d0e0f`, its hash is `0xc4b46d808839f2fa`, so it's selected at rates of 768,379 and up.

## What's proved
- Two different keys never encode to the same bytes.
- A secret holds exactly the 16 bytes that it was given, or that its 32 hex digits spell, ignoring whitespace around them. Those inputs are always accepted, and all others are refused.
- A row is selected exactly when "The format" says: by the SipHash-2-4 of its whole encoded key under that secret, and the rate's threshold.
- A rate of zero selects nothing, a rate of a million selects everything, and raising the rate never unselects a row. Each holds for a single check and for a batch.
- A batch succeeds exactly when `key_of` succeeds on every row. It then returns the rows that single checks would pick, in order, with true counts. Otherwise it fails with the first bad row's error, whatever the secret and the rate.
- The package's own code always finishes and never panics, unless memory runs out. That a rate is in range is checked at run time, where the caller passes it.

The proofs stop in two places:
- `sample` is generic, so it's proved for the row types in proved.stet: one that holds any key, and one whose key may be unreadable. The batch's laws about rates use the first. Other row types are only tested, and your own `key_of` can still panic, hang or give two rows one key.
- They take std's word that its SipHash, LEB128, hex and trimming match their specs.

## What keeps the secret
These are checked by the compiler and by scripts, and aren't proofs.
- The compiler refuses a program that prints, logs, compares, JSON-encodes or opens a `Secret`, or puts one in a failure or a port's call, and `trace` leaves its bytes out. test/misuse.sh tries each from a separate project.
- The compiler refuses any input or output in the package's own code, and any new use of the private methods that open a secret and hash with it.
- audit_sampling.stet could still unseal a secret in a new function. So test/interface.sh fails on any new `reveal`, and on any change to the seal or the public interface, until someone has judged it safe and listed it there. test/planted_leaks.sh checks that it does.

The bytes or the text that you made a secret from are yours to protect. So is a `Sampler`, since whoever can call it can ask about any key. Nothing here hides a secret from someone who can read the process's memory or time its calls.

## What's only tested
- That the format and the hash agree with values from elsewhere: SipHash's published vectors, and a separate version in Python.
- That the share of rows selected is about the rate.
- The wording of the errors.

That nobody can predict the sample rests on SipHash and on the secret being random, and isn't proved.
