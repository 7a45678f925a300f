# Notes

## Open questions
- **What does "balanced" mean?** Taken as: a run asks for a number of shards, and their sizes differ by at most one pair. The shards of a run are therefore published together, at its end, and not one by one.
- **How far is "a limited distance"?** Each run chooses, from 1 to 10,000 records.
- **May a longer gap cost reads that have partners?** Taken as yes. With a look-ahead of 1,000, a gap of 1,001 in the first file leaves 1,000 good pairs unpaired, and a gap of 22,001 leaves 85,000. A second pass over the unpaired lists could recover them.
- **Should files that plainly don't belong together be refused?** Taken as no. The same file sent as both halves is published as pairs. Files with no names in common are published as all unpaired, and that includes ones whose names end in `.1` and `.2`, as with `fastq-dump -I`. The alternative is to check the `/1` and `/2` marks, and to limit the share that's unpaired.
- **Should shards be read back before they're published?** Taken as no, so a change on the disk that keeps a file's size is published. Noticing it would take a saved checksum for each file, and a second read of the whole run before END's `OK`.
- **Is a malformed record "unpaired"?** Taken as no: it has no name to trust, so its chunk is refused and the sender is told where it is.
- **Who may upload?** The spec has no sign-in, so anyone who can reach the port may. They can also take over another's file, use up the room for runs, hold all 32 uploads by trickling bytes, or spend 5 s of CPU with each MB of records that don't match. The alternative is tokens, with quotas.
- **When is a run forgotten?** Never, since the spec doesn't say. A name can't be used again, and an abandoned run keeps its hidden folder, `shards/.NAME`. Removing that frees the disk, and the run then can't be resumed.

## Rules that must always hold
1. Both halves of a shard hold the same read names in the same order.
2. Every record that I send lands exactly once, unchanged, in a shard or in the unpaired list.
3. However my upload is cut up, delayed, interrupted or resumed, I get the same shards.
4. A read isn't left unpaired when its partner is within the look-ahead, unless names repeat or the two files disagree about the order. The look-ahead counts from the other file's next record.
5. No shard has more than one pair more than another.
6. Data that arrived damaged or is incomplete is never published, and what I'm told is published survives a power failure.
7. The file that gets ahead is made to wait, but the two files never wait for each other.

## Other rules
- If two reads come in different orders in the two files, the pairing that skips fewer records wins, and the other read goes unpaired in both. In a tie, the first file's record is skipped.
- A name that repeats is paired once for each time that both files have it in step.
- After a gap that's longer than the look-ahead, the files get back in step, but some reads that have partners go unpaired meanwhile: up to about four times the length of the gap.
- Records are published byte for byte, including CR LF. Blank lines between records are dropped, and a last record with no line break gets one.
- A chunk with a malformed record is refused whole. A resume offset is never inside a record.
- Once a file's END has been taken, the file can't grow or shrink, unless the upload is interrupted before the next save.
- SEND on a published run gives the file's size, and END then confirms it. The published folder may be moved or removed once END has got `OK`.
- A folder that's already there under a run's name is never replaced. The senders get `ERR down`, and the log says why.
- A run isn't published while one of its files is missing or hasn't the size that was saved, or while its hidden folder holds anything else. The senders get `ERR down`, and the log names the file.
- A sender that closes its connection while it waits for a reply may still be reading, so it only counts as gone after its minute alone.
- A connection is closed after a minute of silence, unless it's waiting for a reply, and a request has five minutes to arrive.
- The server has room for 64 runs for each MiB of its memory, up to a million. After that, CREATE of a new run gets `ERR down`, and the others can still be uploaded.
