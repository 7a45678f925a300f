# Paired Reads in Step

A TCP server that receives two matching FASTQ files, plain or gzipped, over separate connections, keeps them in step, and publishes shards in which every read has its partner. An interrupted upload resumes, and gives the same shards as an unbroken one.

## Try it
    stet build
    tmp/main --listen 127.0.0.1:9000 --data data &

    printf '@%s/1\nACGT\n+\nFFFF\n' ash birch cedar elm > R1.fastq
    printf '@%s/2\nTTGA\n+\nFFFF\n' ash cedar elm > R2.fastq
    client/send.py 127.0.0.1:9000 trees R1.fastq R2.fastq --shards 2

That prints `published 3 pairs, and 1 + 0 unpaired reads`, and data/shards/trees/ appears, all at once:

    shard-001_R1.fastq  shard-001_R2.fastq    ash, elm
    shard-002_R1.fastq  shard-002_R2.fastq    cedar
    unpaired_R1.fastq   unpaired_R2.fastq     birch, in the first

The client resumes by itself, or when it's run again, so it needs files and not pipes. It gives up after ten tries in a row that get no further. If a connection is silent for 90 s, it prints `timed out` and connects again. The server may only be slow, so that try doesn't count if its CREATE was answered, and any packing carries on meanwhile.

The server saves a run's progress after each 32 MiB of output (`--save-every BYTES`), sooner once a third of its memory is in use, when both senders have gone, and at a shutdown.

Before it publishes a run, the server reads each file back, and compares it with a CRC-32 of what it wrote. So END's `OK` takes a second read of the run. If a file has changed, the senders get `ERR down` and the log names it.

There's no sign-in or encryption, so listen only on a network that you trust. The server takes 32 uploads at a time. On one core, two 5 GB files took about 40 s and 85 MB of memory. Files with no names in common are much slower: 60 MB/s with a look-ahead of 1,000, and 5 MB/s with 10,000, or 0.2 MB/s if the records are the smallest possible.

## Memory
The server's limit is `STET_MEMORY`, as in `STET_MEMORY=1G`, or else the container's or the machine's. Add these up:

| For | Allow |
|-|-|
| Each upload at a time | 224 MB |
| Each 1,000 records of an upload's look-ahead | 32 MB |
| Each 64 other runs that the server has, published or not | 1 MB |

So **one upload needs 256 MB with the client's defaults,** four at once need 1,024 MB, and one with the largest look-ahead needs 544 MB. These hold for reads of any length, plain or gzipped, with or without `--gzip`. They're for the worst case: a chunk of the smallest records takes over ten times its size once it's parsed, and the server stops reading when about two thirds of its limit is in use. Ordinary reads need much less, but if memory does run short, any upload may stall or get `ERR busy`.

## Starting over
A run resumes if you complete a file that was refused for being cut short, or mend the record that a plain file was refused for. But a file is refused as another one (`ERR mismatch`, or `this run began with another file`) if it has changed anywhere that the pairing has relied on.

So if a file was damaged, or you picked the wrong ones, send the right files with `--start-over`:

    client/send.py 127.0.0.1:9000 oak R1.fastq R2.fastq --start-over

That drops the run if there is one, and then uploads as usual, with any settings. Leave the option out to resume that upload later. If the run is published, the client says `ERR published`, sends nothing, and exits with 1.

To drop a run without sending another, send the line `DROP oak`:

    bash -c 'exec 3<>/dev/tcp/127.0.0.1/9000; echo "DROP oak" >&3; head -1 <&3'

Once that prints `OK`, the run and its hidden folder, data/shards/.oak, are gone for good. After `ERR busy`, `ERR down` or no reply, try again. A 5 GB run took under 2 s to drop.

A client that's still sending the run gets `ERR unknown`, and exits. But one that's between tries would create the run again, so **stop the old client first.**

## Gzip
**Either file may be gzipped,** and the client sends it as it is. A file is gzipped if it starts with `1f 8b`. It may have several members, as joined lanes and bgzip give, and zeros or white space after the last. The rules on records, marks and pairing apply to its unpacked text.

It resumes even inside a member, from a *checkpoint* that's usually within 0.5 MiB of where a plain file would, and always within 2 MiB. The text that's sent again has to be the same. So a file that was only cut short resumes once you have all of it. But a member's checksum comes at its end, so a damaged one's reads may have been kept by the time it gets `ERR gzip`. They're never published: a sound copy is then refused as another file, and needs `--start-over`. So may a large file that you've mended and packed again.

**For gzipped shards,** give the client `--gzip`. Each published file then ends in `.fastq.gz`, and is one member that unpacks to what a plain run publishes. The same reads and settings always give the same packed bytes. The server writes the run plain, and packs it after both ENDs, checking the text as it goes. It then reads the packed files back. If that's interrupted or a packed file has changed, the next try packs them all again.

| Allow | Disk |
|-|-|
| For any run | The unpacked size of both files |
| More for gzipped files | 150 KB, until the run is published |
| More for `--gzip` | The packed shards, typically a quarter to a half of the unpacked size. Only those are left once END has got `OK` |

On one core, a run of gzipped files goes at about 100 MB/s of text, and packing at 160 MB/s. A 12 GB run took 74 MB of memory, and other clients were answered within 10 ms while it was packed. Shards are usually a little smaller than `gzip -4` makes them.

## How reads are paired
A record is four lines, of up to 8 KiB in all. Its name runs from the `@` to the first blank, without a final `/1` or `/2`.

A header has the *mark* 1 if its first word ends in `/1`, or its second word starts with `1:N:` or `1:Y:`, and likewise for 2. Words are separated by spaces or tabs. A record with the other file's mark is refused. Records without a mark are accepted, so **unmarked files can't be checked this way:** if they're swapped, or one is sent as both halves, they're still published.

1. If the next records of the two files have the same name, they're a pair. Pairs are dealt to the shards in turn.
2. Otherwise, each of the two is looked for in the other file, up to the run's look-ahead. The file that has the nearer match has records without partners before it, so its next record goes unpaired.
3. If neither is found, the files take turns at being skipped: the first for as many records as the look-ahead, the second for twice as many, and so on, until a match is in sight or they end.

The reads that step 3 skips go unpaired, even if they have partners, and **the files may never get back in step,** as when one has half of the other's reads or fewer. So choose a look-ahead that's at least as long as any gap.

**A run that's *apart* isn't published.** Count each file's records after the last pair, or all of them if there's no pair. The run is apart if, in both files, that count is more than 1,000 and more than a tenth of that file's records. Once both files have ended, its senders get `ERR apart`, and so does any later try. The client then exits with 1. The run stays unfinished until it's dropped, so check the files, or start over with a larger look-ahead. **A run that passes may still have lost pairs to a long gap,** so look at its unpaired counts.

## The protocol
A request is a line of words, and so is its reply. Sizes and offsets count bytes, and a checksum is gzip's CRC-32, in hex. They're all of the file as it's sent, except that the offset in `ERR record` is in its unpacked text. Requests may be sent without waiting for replies.

| Request | Reply |
|-|-|
| `CREATE run shards look-ahead` | `OK`, also if the run exists with those settings. Its name is up to 100 of `a-z 0-9 - _`. It has 1 to 256 shards, and looks 1 to 10,000 records ahead |
| `CREATE run shards look-ahead gzip` | The same, for a run with gzipped shards |
| `STATUS run` | `OK unfinished offset1 offset2`, or `OK published size1 size2 pairs unpaired1 unpaired2` |
| `DROP run` | `OK`, once the run is forgotten and its hidden folder is gone, with all that was in it. CREATE may then use the name again |
| `SEND run 1` or `SEND run 2` | `OK offset checksum`: where that file resumes, and the checksum of all before it. Only CHUNK and END may follow |
| `CHUNK offset size checksum`, and then that many bytes, up to 1 MiB | `OK next-offset`. The reply is held back while this file is ahead |
| `END size checksum`, of the whole file | `OK`, once the run is published and on disk |

Send the two files at the same time, and don't let a wait on one connection hold up the other. **Only END's `OK` means that a file is safe.** Until then, after any interruption, connect again and go on from the offset that SEND gives, which may be before chunks that got `OK`. A reply can take any time, so a long wait looks just like a dead connection, and it's safe to connect again in either case.

Any other reply is `ERR` and a reason, and the server then closes the connection:

| Reason | Meaning |
|-|-|
| `command`, `unknown`, `exists` | The line isn't a request here, there's no such run, or it has other settings |
| `published` | The run is published, so it can't be dropped |
| `offset`, `checksum` | The chunk doesn't start where the last one ended, or was damaged |
| `record OFFSET FLAW` | The record there is malformed: `header`, `separator`, `quality`, `too_long`, `cut_off`, or `mate` if its only flaw is the other file's mark. Mend it, and resume |
| `gzip` | The data can't be unpacked, a member has the wrong checksum or length, other bytes follow the last one, or END is inside one. A malformed record before that is reported instead |
| `mismatch` | This isn't the file that the server has received, or the chunk goes past its END |
| `apart` | Both files have ended, and too much of each follows the last pair |
| `replaced` | A newer connection is sending this file |
| `alone` | This file has waited a minute with nobody sending the other |
| `busy`, `down` | The server is full, is dropping this run, can't save, publish or drop, or is shutting down. Try again later |

## What's proved
src/format.stet says what the reads of a whole file are, and src/unbroken.stet says what an *unbroken upload* publishes, given both files at once. Neither runs, or shares any parsing or pairing with the server. **In an unbroken upload,** both halves of a shard have the same names in the same order, every read lands exactly once, and no shard has more than one pair more than another.

The server is proved to follow it, in three parts. Each file's connection puts batches of reads in an inbox, and the run's worker takes them from there.
- **A connection** that starts at a correct resume point, and is sent the rest of the file, passes on just its reads, in order and wherever the chunks are cut. Each read comes with a correct offset and checksum to resume from. The parser accepts every valid file, and no other. Whatever it's sent, a connection never passes on a record with the other file's mark. For a gzipped file, all this is about the text that the unpacker gives.
- **An inbox** only takes a batch from its file's current sender, and only when it's empty. The batch stays until the worker takes it, once, or the upload is closed. A new sender starts where the last batch ended, or else where the saved progress does.
- **A worker** only writes the bytes that an unbroken upload would, at the same places, whatever the sizes and timing of its batches. That holds for a new run, and for one that resumes from any save. It only publishes once the size and checksum that it has counted for each file are the unbroken upload's. So resuming with the same two files gives the same shards.

These are proved too:
- **Partners.** A read whose partner is within the look-ahead only goes unpaired if the files disagree about the order: one has A before B, and the other has B before A. The look-ahead counts from where the pairing has got to in the other file, so this doesn't protect the reads that follow a longer gap.
- **Apart.** A worker never publishes a run whose unbroken upload is apart, whichever save it resumes from, and never finds any other run to be apart. The counts leave out what a release without this rule placed. That the senders get `ERR apart` is only tested.
- **Keeping in step.** The worker only waits for, or takes from, a file of which it holds no more reads than the look-ahead. So a file that's ahead finds its inbox full, and waits. The file that the worker is waiting for always has room in its inbox.
- **Changed files.** Leaving a read unpaired depends on no records past those that the pairing counts as *seen*, and each save has that count. After a resume, an inbox takes no batch that reaches the last seen record, or ends the file, unless that record has the offset and checksum that were saved.
- **Chunks.** A chunk is only used if it has the right offset and checksum, and doesn't go past an earlier END of its file. Finding that END is only tested.
- **END.** A file only ends if it has END's size and checksum, and END only gets `OK` if the run is saved as published with that file. END never calls a valid file malformed.
- **Gzipped files.** One only ends once the text of each member has matched that member's checksum and size. Text that's sent again after a resume is used only once, and has to reach as far as before, with the same checksum. A checkpoint is synced before the progress that names it, and only used if it has the saved checksum. That unpacking gives the right text, and accepts every sound file, is only tested.
- **Gzipped shards.** They only count as ready once each plain file has been read back. That they unpack to the plain files, that they're always the same, and that the plain files are then removed, is only tested.
- **Reading back.** A folder is only published once each of its files has been read back. A file passes just if it has the saved size and checksum, as long as it can be read and doesn't change meanwhile. The checksum leaves out anything written by an old release that kept no checksums.
- **Saving.** Progress is only saved after the reads that it counts have been written and synced. A run is only marked as published once its folder's new name has been synced. A run keeps its settings until it's dropped.
- **DROP.** A worker only drops a run that a DROP named, and only if it finds it unpublished. It removes just the run's hidden folder, and syncs that. It then asks the store to forget that run, and only reports success once the store has. That the folder's path is the right one, and that the store forgets just that run, for good, is only tested.

**Where the proofs stop:**
- They assume that all that's ever sent for a run comes from the same two files, even what's past the resume offsets. **That resuming with a mended or a different file gives the right shards, or is refused, is only tested,** apart from the steps under "Changed files".
- None says that an upload ever finishes. When memory is short, either file may be kept waiting or refused.
- Each part trusts what it's handed. No proof follows data from one task to another, through the store, or onto the disk, which is why files are read back. Reading back may see a cached copy of a file that the disk has since damaged.
- They assume that Stet's libraries work as they say, and a CRC-32 can't tell every two files apart.

**Checked as it runs:**
- For each batch that the worker takes, it starts just where the last one ended.
- A gzipped file is saved with, and resumes from, a checkpoint that isn't past the text that has been kept.
- At each save, the records read from each file equal the pairs plus the unpaired, only a complete run that isn't apart is published, and a published run is never changed or forgotten.
- Before publishing, each file on the disk has the size and the checksum that were saved, none has been modified since the reading began, and the folder holds nothing else.

**Only tested,** besides what's named above:
- Those checks, and the handing over between parts, including whether a DROP succeeded.
- Reading requests, wording replies, and which flaw a malformed record is said to have.
- The names of files and folders, and that packing and publishing clear away only the run's own working files.
- That a checksum leaves out only what an old release wrote.
- That a waiting sender or worker wakes when it should, and that a DROP stops the run's worker and senders and no others.
- The limits and timeouts, the memory to allow, and saving at a shutdown or when memory is short.
- That every partner is found if the files are in order and have no long gap, and that they get back in step after a long gap in one file, if they hold the same reads after it and enough of them.

The tests compare the server with a plain model on generated files, plain and gzipped, with CR LF, blank lines and ragged ends, under generated disconnections, shutdowns, crashes and power failures. They also try a crash, a power failure and a bad disk at each write. test/upload.py kills the built server during an upload, cuts the client's connections, and sends the largest sizes. test/gzipped.py checks large gzipped runs for how far back they resume, their memory and their packed size, and slow/long_packing.py, which the gate doesn't run, packs 12 GB. The packing is done by Stet's gzip library, so a test pins its bytes, in case a later Stet changes them. test/start_over.py drops runs, one of them while it's being sent. test/patience.py checks when the client gives up, and that it never drops a run once it has begun to send. test/silence.py gives it silent and slow connections, with its waits shortened, and test/apart.py sends runs that are apart. test/memory.py gives the server just the memory in the table above, with records of 7 bytes to 8 KiB.

## The code
talk.stet and protocol.stet handle a connection, and fastq.stet parses its chunks. uploads.stet passes the records to the run's worker (worker.stet), which pairs them (pairing.stet), writes them (shards.stet) and saves its progress (runs.stet). A gzipped file's chunks first go through unpacking.stet, which uses gunzip.stet, inflate.stet and huffman.stet, and the worker saves its checkpoints (checkpoints.stet). packing.stet makes gzipped shards. A DROP also goes through uploads.stet to the run's worker. The lemmas are in src/proofs/, and proofs/found/ has the searches that `stet prove` saved.
