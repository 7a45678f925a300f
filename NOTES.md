# Notes

## Open questions
- **What does "balanced" mean?** Taken as: a run asks for a number of shards, and their sizes differ by at most one pair. The shards of a run are therefore published together, at its end, and not one by one.
- **How far is "a limited distance"?** Each run chooses, from 1 to 10,000 records.
- **Is a malformed record "unpaired"?** Taken as no: it has no name to trust, so its chunk is refused and the sender is told where it is.
- **Who may upload?** The spec has no sign-in, so anyone who can reach the port may.

## Rules that must always hold
1. Both halves of a shard hold the same read names in the same order.
2. Every record that I send lands exactly once, unchanged, in a shard or in the unpaired list.
3. However my upload is cut up, delayed, interrupted or resumed, I get the same shards.
4. A read isn't left unpaired when its partner is within the look-ahead, unless the two files disagree about the order.
5. No shard has more than one pair more than another.
6. Damaged or incomplete data is never published, and what I'm told is published survives a power failure.
7. The file that gets ahead is made to wait, but the two files never wait for each other.

## Other rules
- If two reads come in different orders in the two files, the pairing that skips fewer records wins, and the other read goes unpaired in both. In a tie, the first file's record is skipped.
- A name that repeats is paired once for each time that both files have it in step.
- After a gap that's longer than the look-ahead, the files get back in step, but some reads that have partners go unpaired meanwhile: up to about four times the length of the gap.
