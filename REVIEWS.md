# Reviews

## 2027-01-07, at 87f597f
No bug found.

### What was tried
All of it was from a separate project that added the package, as a user would.
- **Answers.** 3,000 random runs of checks, batches, draws and joins agreed with a new version in Python, written from README.md's format, in an optimized build and a development one. They had integers at both ends of `:int` and `:uint`, empty keys and fields, sizes around 128 and 16,384 bytes, odd Unicode, repeated keys, bad rows among good ones, rates on each side of a key's threshold, and sizes from 0 to 2^63 - 1.
- **Callers.** README.md's three examples build and release. So do programs with a dozen other kinds of row, such as floats, maps, trees, borrowed text and `u32` IDs. Four workers' draws, joined, matched one draw. A draw can't outlive the text that its rows borrow.
- **Limits.** A rate or a size out of range panics, and so does a count past 2^63 - 1. Hex that's empty, short, split or prefixed is refused.
- **Time and memory.** A million rows in the worst order took at most 0.6 s, at 72 sizes, and a million with one key took 0.1 s. Two rows with a key of 300 MB took 1.1 s. A draw of 60 had the same peak memory for 20 million rows as for a thousand.
- **The secret.** It didn't come out through panics, failed tests, `trace`, `stet eval`, sets, ordering, JSON or Stet's binary format.
- **The claims.** `stet prove` refused each of six slips that were planted in a copy: a panic, two endless loops, a wrong count of keys, a large ID under the signed tag, and a join that compared one byte of the secrets.

### For the owner to decide
None of these breaks a stated rule, and README.md warns of all but the last. Each was seen, and could hurt a user.
1. **A batch's time gives its sample away.** With a batch of one row of a megabyte, at a rate of 50%, "it took over 10 µs" told whether the row was selected in 1,000 tries of 1,000. A producer who can time the consumer learns which keys are checked. Is a warning enough?
2. **Made-up rows can crowd the real ones out of a draw.** A draw of size 60 and rate zero was fed 6,000 real rows and 600,000 others, and picked no real row. Only `seen` shows it. Should README.md tell auditors to check `seen` against a count of their own?
3. **A secret that anyone could guess is accepted,** such as 16 zero bytes from a buffer that was never filled. The producer could then work out the whole sample. Should all zeros be refused?
4. **A draw that's joined twice has its rows and their counts doubled,** with no error, as it would be if a worker's result were delivered again.
5. **A join costs as much as the picks of the draw that's taken in,** so its direction matters. With a size of a million and one row in each part, `part.join(total)` and then `total = part` took 5 s for 10,000 parts and 26 s for 20,000. `total.join(part)` is the way that bench/draws.stet times. Should README.md say to join the smaller draw into the larger?

## 2027-01-07, at 6f84dfc
No bug found. This review looked where the one above didn't.

### What was tried
All but the demo was from separate projects that added the package.
- **Other targets.** Built for JavaScript and for Wasm, 2,000 random runs each of checks, batches, draws and joins agreed with a new version in JavaScript, written from README.md's format. They had integers around 2^32, 2^53, 2^63 and 2^64, and 162 ties between different keys' hashes.
- **Ways to hold a draw.** A million rows took at most 3.6 s: fed singly to a draw in a record, a map or an optional, passed by value, with a failure caught at every tenth, with a read after each, with keys of a kilobyte that differ only in the middle, and by a tree of joins. A million refused or empty joins copied nothing large. Eight tasks feeding one shared draw matched a single draw.
- **Copies.** Changing a batch, a result or a draw didn't change what had been copied from it. Rows with no fields work, and so do rows that are draws, and feeding a draw its own picks.
- **Memory.** It's given back when large groups of rows are pushed out: 2 GB of rows, all picked in turn, peaked at 13 MB. Twenty batches of ten million rows took no more than one did.
- **The secret and the counts.** A user can't add a method or a trait to `Secret`, print one through `Frozen`, `Box` or a distinct type, use the private modules, or rewrite `seen` or `rate`. Node's `util.inspect` shows nothing of a draw, and an error holds nothing of the hex.
- **The demo.** It took a secret in upper case or with CR LF, and refused one that was empty, blank, quoted, not UTF-8, 100,000 digits long or behind a byte order mark, without printing it.
- **Strict users.** A program with `must not panic` and `must terminate` proves with its own row type, and `stet prove deps` passes there without the package's proofs/.

### For the owner to decide
Each was seen, and could hurt a user.
1. **A producer who chooses its keys can hide any number of bad rows under one.** Of 12,000 rows, 6,000 bad ones shared a key. A batch at 1%, and a draw of 60 or 1%, each caught a bad row under 17 of 1,000 random secrets. With a key each, they did under all 1,000. No count says how many different keys were seen. This follows the rules, and README.md mentions a `key_of` that gives two rows one key, but not as a way to cheat. Should "Running an audit" say that the consumer has to check that keys are unique?
2. **Some workers can't hand their draws back.** README.md says to give each worker its own draw and join them. That works with `parallel.map`, `tasks.map`, `cores.compute` and `cores.without_blocking`. But the compiler refuses a draw as a result of `cores.map` or `cores.fold`, in a shared queue or in a port's call, since it holds the secret, and it can't be saved or sent to another process. Feeding the workers' picked rows to a new draw gave the right rows, but `seen` was 120, and not 6,000. Should README.md say which workers it means?
3. **Built as JavaScript, a large draw is slower than NOTES.md's "a few seconds at most".** A million rows, fed singly, took 10 to 15 s at sizes of 500,000 and more, and 1 s at 60. As Wasm they took under 2 s. Should that rule name its targets?
