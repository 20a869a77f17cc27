# Reviews

## 2027-01-07, at 87f597f
No bug found.

### What was tried
All of it was from a separate project that added the package, as a user would.
- **Answers.** 3,000 random runs of checks, batches, draws and joins agreed with a new version in Python, written from README.md's format, in an optimized build and a development one. They had integers at both ends of `:int` and `:uint`, empty keys and fields, sizes around 128 and 16,384 bytes, odd Unicode, repeated keys, bad rows among good ones, rates on each side of a key's threshold, and sizes from 0 to 2^63 - 1.
- **Callers.** README.md's three examples build and release. So do programs with a dozen other kinds of row, such as floats, maps, trees, borrowed text and `u32` IDs. Four workers' draws, joined, matched one draw. A draw can't outlive the text that its rows borrow.
- **Limits.** A rate or a size out of range panics, and so does a count past 2^63 - 1. Hex that's empty, short, split or prefixed is refused.
- **Time and memory.** A million rows in the worst order took at most 0.6 s, at 72 sizes, and a million with one key took 0.1 s. Two rows with a key of 300 MB took 1.1 s. A draw of 60 had the same peak memory for 20 million rows as for a thousand.
- **The secret.** It didn't come out through panics, failed tests, `trace`, `stet eval`, sets, ordering, JSON or Stet's binary format.
- **The claims.** `stet prove` refused each of six slips that were planted in a copy: a panic, two endless loops, a wrong count of keys, a large ID under the signed tag, and a join that compared one byte of the secrets.

### For the owner to decide
None of these breaks a stated rule, and README.md warns of all but the last. Each was seen, and could hurt a user.
1. **A batch's time gives its sample away.** With a batch of one row of a megabyte, at a rate of 50%, "it took over 10 µs" told whether the row was selected in 1,000 tries of 1,000. A producer who can time the consumer learns which keys are checked. Is a warning enough?
2. **Made-up rows can crowd the real ones out of a draw.** A draw of size 60 and rate zero was fed 6,000 real rows and 600,000 others, and picked no real row. Only `seen` shows it. Should README.md tell auditors to check `seen` against a count of their own?
3. **A secret that anyone could guess is accepted,** such as 16 zero bytes from a buffer that was never filled. The producer could then work out the whole sample. Should all zeros be refused?
4. **A draw that's joined twice has its rows and their counts doubled,** with no error, as it would be if a worker's result were delivered again.
5. **A join costs as much as the picks of the draw that's taken in,** so its direction matters. With a size of a million and one row in each part, `part.join(total)` and then `total = part` took 5 s for 10,000 parts and 26 s for 20,000. `total.join(part)` is the way that bench/draws.stet times. Should README.md say to join the smaller draw into the larger?
