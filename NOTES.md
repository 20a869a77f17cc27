# Notes

## Open questions
- **How does the producer agree on the sample without the secret?** SPEC.md has producer and consumer pick the same rows, but gives the secret only to the consumer and the auditor. Whoever has the secret can predict the sample, so we take it that the producer gets the list of chosen rows, or the retired secret, only after it has handed over its rows. The package doesn't exchange or rotate secrets.
- **Should a key's fate change from one audit to the next?** SPEC.md says that it depends only on the secret, the key and the rate, so it doesn't. A producer that learns which rows were checked therefore knows those keys' fates until the secret changes. README.md tells callers to use a new secret for each audit.
- **Does "can't tell in advance" cover a producer that times the consumer?** We take it that it doesn't. A batch takes longer for each row that it selects and copies, so README.md tells callers not to sample while the producer waits. Returning positions in place of copies would shrink the difference, but the audit's own work would still show. Nor is a secret wiped from memory.
- **Should a key's fields own their text and bytes?** They borrow them, so a batch's caller has to put a field that it works out, such as the bytes of a `u64`, in the row first. With `Text` and `List<u8>` in `Field`, `key_of` could make it. The samples would be the same, but a public type would change, and the benchmark's rows would take 10% to 35% longer.

## Rules that must always hold
1. Two different keys never encode to the same bytes, so a crafted key can't borrow another row's fate.
2. Everyone with the same secret and rate picks the same rows, whether they check one row or a batch, in any order and with any version of this package.
3. A rate of zero selects nothing, a rate of a million selects everything, and a rate between them selects about that share.
4. Raising the rate never unselects a row.
5. A batch gives back exactly its selected rows, and its counts of rows seen and chosen are true.
6. The secret is never printed or logged, and without it nobody can tell which rows will be checked.

## Other rules
- Rows that share a key are all selected or all left out, and each one is counted.
- If a row's key can't be worked out, its whole batch fails with the caller's error for the first such row, at any rate. No row is skipped.
- A key may have no fields, and a field may be empty. Neither has a size limit.
- A secret in hex may be in either case, and spaces, tabs, form feeds and line ends around it are ignored.
