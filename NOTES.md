# Notes

## Rules that must always hold
1. Both halves of a shard hold the same read names in the same order.
2. Every record that I send lands exactly once, unchanged, in a shard or in the unpaired list.
3. A published run is byte for byte what an unbroken upload of my final two files gives, however my upload was cut up, delayed, interrupted or resumed, and whatever I sent earlier. Gzipped shards unpack to just what a plain run publishes.
4. A read isn't left unpaired when its partner is within the look-ahead, unless the two files disagree about the order. They disagree when one has A before B and the other has B before A, which a repeat can cause. The look-ahead counts from the other file's next record.
5. No shard has more than one pair more than another.
6. Damaged or incomplete data is never published, whatever I send afterwards. That goes for damage on the way, inside a gzipped file, or on the server's disk, even if the run lay interrupted for days.
7. An `OK` to END or DROP isn't undone by a crash or a power failure.
8. The file that gets ahead is made to wait, but the two files never wait for each other.
9. A read that's marked as one end is never taken as the other.
10. Only the run that I ask to drop is ever dropped or touched by that, and a published run never is.
11. A run that's apart is never published, however its upload is cut up or interrupted. README.md says when a run is apart.

Rules 3 and 6 hold as far as a CRC-32 can tell one file from another. README.md's limits name the three cases that they don't cover: a file that's cut between two records, one that's replaced after its END, and an older release's run that had a wrong file.

## Other rules
**Records and pairing**
- Records are published byte for byte, including CR LF. Blank lines between records are dropped, and a last record with no line break gets one.
- A header's words are separated by spaces or tabs.
- If two reads come in different orders in the two files, the pairing that skips fewer records wins, and the other read goes unpaired in both. In a tie, the first file's record is skipped.
- A name that repeats is paired once for each time that both files have it in step.
- If just one file has a gap that's longer than the look-ahead, and they hold the same reads after it, getting back in step costs up to about four times its length.
- A run that has been found to be apart stays unfinished until it's dropped, and every SEND gets `ERR apart`, whichever file it's for.

**Resuming**
- A plain file's chunk with a malformed record is refused whole, and its resume offset is never inside a record. In a gzipped file, records before a flaw may have been kept.
- After an interruption, a file may only change after its last record that was placed, or that the pairing looked at to leave a read unpaired. Otherwise it's refused as another file, by SEND's checksum or with `ERR mismatch` once it gets that far. Once any of its text has been kept, it can't change from plain to gzipped, or back.
- Once a file's END has been taken, the file can't grow or shrink, unless the upload is interrupted before the next save. A chunk that goes past the end gets `ERR mismatch` whatever it holds, as long as it has the right offset and checksum.
- Once both files have been saved to their ENDs, those are the final two, even if publishing was interrupted. SEND's reply then waits until the run has been packed, if it's to be, and read back. That sender never gets `ERR alone`.
- An abandoned run keeps its name and its hidden folder until it's dropped. Without the files in that folder, it can't be resumed.
- What a release without checksums wrote for an unfinished run is taken on trust, marks included, and only its size is checked. All that's added to it is checked.

**Gzipped files**
- A gzipped file resumes even inside a member, usually within 0.5 MiB of sent bytes before the place where a plain one would, and always within 2 MiB, even after a crash. If what the server kept for that has been changed or removed, the log names it, and the file is sent again from its start.
- After damage, a sound copy resumes if none of the damage was kept.
- Zeros and white space end a gzipped file, so a member after them gets `ERR gzip`. White space is a space, tab, LF, VT, FF or CR. A header's own checksum is checked, if it has one.
- A record that's left unfinished by a flaw in the gzip data gets `ERR gzip`, unless a whole line of it is already malformed.

**Publishing**
- A run isn't published while one of its files is missing or has changed, or while its hidden folder holds anything else. The log names the first such file, and once that's put right, the next try publishes the run. A file that's modified during the check fails it too, even if its bytes are right.
- A `gzip` run is written plain, and packed after both ENDs, while other clients are still answered. Each packed file is one member, and is usually a little smaller than `gzip -4` makes it. If packing is interrupted, or a packed file has changed, the next try packs them all again.
- A folder that's already there under a run's name is never replaced. The senders get `ERR down`, and the log says why.
- SEND on a published run gives the file's size, and END then confirms it. The published folder may be moved or removed once END has got `OK`, but the run's name can't be used again.

**Dropping**
- DROP stops a run that's being sent, packed or read back. Its senders get `ERR unknown`, even if the name has a new run by then, and the client exits. While a run is being dropped, SEND and another DROP of it get `ERR busy`.
- A DROP that got `ERR down`, or no reply, may have dropped the run, or left it without the files that it needs to resume. Another DROP finishes the job.
- DROP never removes a folder under the run's own name, or what a link in the hidden folder leads to. If the server had already moved the run's files to that name, and they're unchanged, DROP finishes publishing the run and gets `ERR published`.
- With `--start-over` and a published run, the client says `ERR published`, sends nothing, and exits with 1.

**Waiting and room**
- A connection is closed after a minute of silence, unless it's waiting for a reply, and a request has five minutes to arrive.
- A sender that closes its connection while it waits for a reply may still be reading, so it only counts as gone after its minute alone.
- After 90 s of silence, the client prints `timed out` and connects again, and any packing carries on meanwhile. It never gives up on a server that answers CREATE and then keeps it waiting, or that says `ERR busy` after a DROP timed out. After a timeout it sends chunks of 16 KiB, in case its own link is slow, and doubles them while the replies are quick.
- The server has room for 64 runs for each MiB of its memory, up to a million. After that, CREATE of a new run gets `ERR down`, and the others can still be uploaded.
- The server exits with 2 for a bad option, 3 if another server is using its data, 4 if its saved state is damaged, and 1 for any other failure.
