# Notes

## Open questions
None.

## Rules that must always hold
1. Two different keys never encode to the same bytes, so a crafted key can't borrow another row's fate. Integers differ just when their numbers do, so an unsigned ID of 2^63 or more isn't the negative number with the same bits, and no ID is the same as its bytes.
2. Every sampler with the same secret and rate picks the same rows, whether it checks one row or a batch, in any order and with any version of this package.
3. A rate of zero selects nothing, a rate of a million selects everything, and a rate between them selects about that share.
4. Raising the rate never unselects a row.
5. A batch gives back exactly its selected rows, and its counts of rows seen and chosen are true.
6. The secret is never printed or logged, and without it nobody can tell which rows will be checked. Nothing about a draw, its result or its errors prints, logs or gives back the secret.
7. A draw picks the first *size* different keys in draw order, and every key that its rate selects. So it picks exactly *size* keys, unless fewer were fed or its rate selects more. The draw order is by hash, lowest first, and then by encoded bytes.
8. A draw gives every row of each picked key, whichever batch brought it. Rows come in draw order, and those that share a key in the order fed.
9. With the same secret, size and rate, the same rows give the same keys in the same draw order, and the same true counts, however they are ordered, batched or joined.
10. Raising a draw's size or rate only adds rows at the end of its list.
11. A batch that fails, or a join that's refused, leaves the draw exactly as it was. So does reading it.
12. A number picks the same rows whether it's given signed or unsigned. It's one key, with one encoding, one hash and one place in the draw order, and a draw that gets it both ways counts one key and keeps both rows.
13. A key keeps its encoding and its picks from one version to the next, even an ID that's passed as bytes.
14. A secret is accepted exactly when it's 16 bytes, or their 32 hex digits, and those bytes aren't all the same. No refusal prints, logs or gives back the input.
15. Feeding each worker's picked rows, worker by worker, to a new draw with the same secret, size and rate gives the same rows, in the same order, as joining the workers' draws.

## Other rules
- Rows that share a key are all selected or all left out, and each one is counted. The package doesn't refuse a repeated key, so the consumer has to check that keys are unique over the whole audit.
- If a row's key can't be worked out, its whole batch fails with the caller's error for the first such row, at any rate and any size. No row is skipped.
- Every unsigned 64-bit number is accepted, anywhere in a key.
- A key may have no fields, and a field may be empty. Neither has a size limit.
- A secret in hex may be in either case, and spaces, tabs, form feeds and line ends around it are ignored.
- The package doesn't exchange or rotate secrets. The producer learns the sample only once its rows are final.
- A join gives the same result as feeding the other draw's batches next. It's refused if the secrets, sizes or rates differ, and its error names the first of those that does. Secrets made separately from the same bytes are the same.
- Between batches, a draw's memory grows with its current picks, and not with the rows seen or the size asked for. As native code, a million rows take a few seconds at most, at any size, in any order, even fed singly. A join's time grows with the picked rows of the draw that's taken in, so for joins that holds only if one total takes in the parts.
- A draw counts up to 2^63 - 1 rows. A batch or a join that would pass that panics, so that no count is ever wrong.
