# Notes

## Rules that must always hold
1. Two different keys never encode to the same bytes, so a crafted key can't borrow another row's fate. Integers differ just when their numbers do. So a number that's given signed or unsigned is one key, with one encoding, one hash and one place in the draw order, and a draw that gets it both ways counts one key and keeps both rows. An unsigned ID of 2^63 or more isn't the negative number with the same bits, and no ID is the same as its bytes.
2. A key keeps its encoding from one version to the next. Every sampler with the same secret and rate picks the same rows, whether it checks one row or a batch, in any order, and every version of this package makes the same picks.
3. A rate of zero selects nothing, a rate of a million selects everything, and a rate between them selects about that share.
4. Raising the rate never unselects a row, and raising a draw's size or rate only adds rows at the end of its list.
5. A batch gives back exactly its selected rows, and its counts of rows seen and chosen are true.
6. A secret is accepted exactly when it's 16 bytes, or their 32 hex digits, and those bytes aren't all the same.
7. Nothing prints, logs or gives back a secret, or input that was refused as one. That includes a draw, its result and every error. Without the secret, nobody can tell which rows will be checked.
8. A draw picks the first *size* different keys in draw order, and every key that its rate selects. So it picks exactly *size* keys, unless fewer were fed or its rate selects more. The draw order is by hash, lowest first, and then by encoded bytes.
9. A draw gives every row of each picked key, whichever batch brought it. Rows come in draw order, and those that share a key in the order fed.
10. With the same secret, size and rate, the same rows give the same keys in the same draw order, and the same true counts, however they are ordered, batched or joined. Feeding each worker's picked rows, worker by worker, to a new draw that's started alike gives the same rows, in the same order, as joining the workers' draws.
11. A batch that fails, or a join that's refused, leaves the draw exactly as it was. So does reading it.

## Other rules
- A key may have no fields, and a field may be empty. Neither has a size limit.
- Rows that share a key are each counted in `seen`, and in `chosen` if they're picked.
- A secret in hex may be in either case. The whitespace that's ignored around it is spaces, tabs, form feeds and line ends, and no other.
- Two draws can be joined even if their secrets were made separately, so long as the bytes are the same.
- The package doesn't exchange or rotate secrets.
- As native code, a draw of a million rows takes a few seconds at most, at any size, in any order, even fed singly. For joins, that holds only if one total takes in the parts.
