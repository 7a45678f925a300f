# Paired Reads in Step

A sequencing machine reads both ends of each DNA fragment, and writes the two *reads* to two huge FASTQ files, in matching order. Each read is a *record* of four lines, and its *partner* is the read with the same name in the other file. Reads go missing, and uploads break, so the two files easily get out of step.

This program is a TCP server that receives both files at once, plain or gzipped, and pairs their reads by name. It deals the pairs out into *shards*, which are smaller pairs of files that you can process separately. Both halves of a shard have the same reads in the same order, and any read that isn't paired goes in an *unpaired list*.

One pair of files, with the shards that are made from it, is a *run*. A run is *published* when its folder of shards appears, which happens all at once. If an upload is interrupted, it resumes, and gives the same shards as an unbroken one.

## Upload your first run
You need Stet to build the server, and Python 3 for the client. In this folder, build the server and start it:

    stet build
    tmp/main --listen 127.0.0.1:9000 --data data &

Once it prints `listening on`, make two small files, and send them as a run called `trees`:

    printf '@%s/1\nACGT\n+\nFFFF\n' ash birch cedar elm > tmp/R1.fastq
    printf '@%s/2\nTTGA\n+\nFFFF\n' ash cedar elm > tmp/R2.fastq
    client/send.py 127.0.0.1:9000 trees tmp/R1.fastq tmp/R2.fastq --shards 2

The client prints `published 3 pairs, and 1 + 0 unpaired reads`, since birch is only in the first file. The folder data/shards/trees/ now has six files:

| Files | Reads |
|-|-|
| shard-001_R1.fastq and shard-001_R2.fastq | ash and elm |
| shard-002_R1.fastq and shard-002_R2.fastq | cedar |
| unpaired_R1.fastq and unpaired_R2.fastq | birch, in the first |

To stop the server, run `kill %1`. Read the [limits](#limits) before you send real data.

The client has these options:

| Option | What it does |
|-|-|
| `--shards N` | It makes that many shards, from 1 to 256. The default is 8. |
| `--look-ahead N` | It sets the *look-ahead*, which is how many records further on the server looks for a read's partner, from 1 to 10,000. The default is 1,000. |
| `--gzip` | It has the shards and the unpaired list gzipped, so that each file ends in `.fastq.gz`. They unpack to just what a plain run publishes, and the same reads and settings always give the same bytes. |
| `--start-over` | It first drops any unfinished run of that name. |

## How reads are paired
A read's name runs from the `@` to the first blank, without a final `/1` or `/2`. The server goes through the two files together, and slows down whichever gets ahead.

1. If the next records of the two files have the same name, they're a pair. Pairs are dealt to the shards in turn.
2. Otherwise, the server looks for each of the two in the other file, as far as the look-ahead. The file that has the nearer match has records without partners before it, so its next record goes unpaired.
3. If neither is found, the files take turns at being skipped. The first is skipped for as many records as the look-ahead, the second for twice as many, and so on, until a match is in sight or they end.

The reads that step 3 skips go unpaired even if they have partners. So **choose a look-ahead that's at least as long as any gap,** which is a stretch of reads that one file lacks.

If the files never get back in step, the run may be *apart*, and then it isn't published. Count each file's records after the last pair, or all of them if there's no pair. The run is apart if, in both files, that count is more than 1,000 and more than a tenth of that file's records. The client then says `ERR apart` and exits with 1. Check that the files belong together, or start over with a larger look-ahead.

The server also refuses a read that's *marked* as belonging in the other file, which catches files that were swapped. A header has the mark 1 if its first word ends in `/1`, or its second word starts with `1:N:` or `1:Y:`, and likewise for 2.

## When an upload goes wrong
The server saves its progress as it goes, and keeps an unfinished run's files in a hidden folder, such as data/shards/.trees. After an interruption, the client resumes by itself, or when you run the same command again. It gives up after ten tries in a row that get no further.

A run also resumes if you complete a file that was refused for being cut short, or mend the record that a plain file was refused for. But if a file has changed anywhere that the pairing has relied on, the client says `ERR mismatch` or `this run began with another file`.

So if a file was damaged, or you picked the wrong ones, stop any client that's still running, and send the right files with `--start-over`. That *drops* the run, which removes all that the server has of it, and then uploads as usual. Leave the option out if you have to resume that upload later.

To drop an unfinished run called `oak` without sending another, send the line `DROP oak`. Once this prints `OK`, the run is gone for good. After `ERR busy`, `ERR down` or no reply, try again.

    bash -c 'exec 3<>/dev/tcp/127.0.0.1/9000; echo "DROP oak" >&3; head -1 <&3'

Before it publishes a run, the server reads each of its files back, and compares it with a checksum of what it wrote. If one has changed, the client gets `ERR down`, and the server's log names the file.

## Limits
**A published run can't be dropped or replaced, and these can get the wrong one published:**
- A file that's cut short between two records is published as whole.
- A file that has been sent to its end stays in the run. If you replace it, finishing the other file can publish the run with the earlier one, even as the client says `this run began with another file`. That happened in 5 of 30 tries where the other lacked only its last record. So to replace a file, use `--start-over` at once.
- Files without marks can't be checked. If they're swapped, or one is sent as both halves, they're still published.
- Names that end in `.1` and `.2`, as `fastq-dump -I` makes them, give no pairs.
- After a gap that's longer than the look-ahead, the files may never get back in step, as when one has half of the other's reads or fewer. A run that isn't apart may still have lost pairs that way, so look at its unpaired counts.
- A client that's between tries creates a dropped run again, so stop the old client before you drop its run.
- If an older release left a run unfinished with a wrong file, it resumes where it was, and the right file can still lose pairs. Such a run needs `--start-over`.

**These can cost you an upload:**
- `--start-over` drops the run before the new settings are checked.
- A damaged gzipped file's reads may have been kept by the time it gets `ERR gzip`, since gzip's checksum comes after them. They're never published, but a sound copy then needs `--start-over`. So may a large file that you've mended and packed again.
- A record can have up to 8 KiB in all, and the client needs files and not pipes.

**These matter to whoever runs the server:**
- There's no sign-in or encryption, so listen only on a network that you trust.
- The server takes 32 uploads at a time.
- A run that's too big for the memory can make others stall or get `ERR busy`.
- `shards` can't be a link to a place outside the data folder. A link in place of a hidden folder can empty the run that it leads to.
- Files with no names in common are slow. They go at 60 MB/s with a look-ahead of 1,000, and at 5 MB/s with 10,000, or 0.2 MB/s if the records are the smallest possible.

## Memory, disk and speed
The server's limit on memory is `STET_MEMORY`, as in `STET_MEMORY=1G`, or else the container's or the machine's. To choose one, add these up:

| For | Allow |
|-|-|
| Each upload at a time | 224 MB |
| Each 1,000 records of an upload's look-ahead | 32 MB |
| Each 64 other runs that the server has, published or not | 1 MB |

So **one upload needs 256 MB with the client's defaults,** four at once need 1,024 MB, and one with the largest look-ahead needs 544 MB. These figures hold for reads of any length, plain or gzipped, with or without `--gzip`. They're for the worst case, in which the records are tiny and take over ten times their size once they're parsed. Ordinary reads need much less. The server stops reading when about two thirds of its limit is in use.

A run needs as much disk as its two files take unpacked, and gzipped files add 150 KB until it's published. With `--gzip`, it also needs room for the packed shards, which typically take a quarter to a half as much. Only those are left once it's published.

On one core, two 5 GB files took about 40 s and 85 MB of memory. Gzipped files go at about 100 MB/s of text, and shards are packed at 160 MB/s. Packing a 12 GB run took 74 MB.

The server saves a run's progress after each 32 MiB of output, which its option `--save-every BYTES` changes. It also saves once a third of its memory is in use, when both senders have gone, and at a shutdown.

## The protocol
You only need this to write a client of your own. Each file has its own connection, and is sent in pieces called *chunks*. A request is a line of words, and so is its reply. Requests may be sent without waiting for replies.

Sizes and offsets count bytes, and a checksum is gzip's CRC-32, in hex. They're all of the file as it's sent, except that the offset in `ERR record` is in its unpacked text. A file is gzipped if it starts with `1f 8b`. It may have several *members*, which are gzipped parts that have been joined, and zeros or white space after the last.

| Request | Reply |
|-|-|
| `CREATE run shards look-ahead` | `OK`, also if the run exists with those settings. Its name is up to 100 of `a-z 0-9 - _`. It has 1 to 256 shards, and looks 1 to 10,000 records ahead |
| `CREATE run shards look-ahead gzip` | The same, for a run with gzipped shards |
| `STATUS run` | `OK unfinished offset1 offset2`, or `OK published size1 size2 pairs unpaired1 unpaired2` |
| `DROP run` | `OK`, once the run is forgotten and its hidden folder is gone, with all that was in it. CREATE may then use the name again |
| `SEND run 1` or `SEND run 2` | `OK offset checksum`: where that file resumes, and the checksum of all before it. Only CHUNK and END may follow |
| `CHUNK offset size checksum`, and then that many bytes, up to 1 MiB | `OK next-offset`. The reply is held back while this file is ahead |
| `END size checksum`, of the whole file | `OK`, once the run is published and on disk |

Send the two files at the same time, and don't let a wait on one connection hold up the other. **Only END's `OK` means that a file is safe.** Until then, after any interruption, connect again and go on from the offset that SEND gives, which may be before chunks that got `OK`. A reply can take any time, so a long wait looks just like a dead connection, and it's safe to connect again in either case.

Any other reply is `ERR` and a reason, and the server then closes the connection:

| Reason | Meaning |
|-|-|
| `command`, `unknown`, `exists` | The line isn't a request here, there's no such run, or it has other settings |
| `published` | The run is published, so it can't be dropped |
| `offset`, `checksum` | The chunk doesn't start where the last one ended, or was damaged |
| `record OFFSET FLAW` | The record there is malformed: `header`, `separator`, `quality`, `too_long`, `cut_off`, or `mate` if its only flaw is the other file's mark. Mend it, and resume |
| `gzip` | The data can't be unpacked, a member has the wrong checksum or length, other bytes follow the last one, or END is inside one. A malformed record before that is reported instead |
| `mismatch` | This isn't the file that the server has received, or the chunk goes past its END |
| `apart` | Both files have ended, and too much of each follows the last pair |
| `replaced` | A newer connection is sending this file |
| `alone` | This file has waited a minute with nobody sending the other |
| `busy`, `down` | The server is full, is dropping this run, can't save, publish or drop, or is shutting down. Try again later |

## What's proved
Stet's prover checks the *claims* in the code for every possible input. Two files that never run say what the server should do. src/format.stet says what the reads of a file are, and src/unbroken.stet says what an *unbroken upload* publishes, given both files at once. They share no parsing or pairing with the server.

**In an unbroken upload, both halves of a shard have the same names in the same order, every read lands exactly once, and no shard has more than one pair more than another.**

The server is proved to follow that upload in three parts. Each file's connection puts batches of reads in an *inbox*, and the run's *worker* takes them from there and writes the shards.
- **A connection** that starts at a correct resume point, and is sent the rest of the file, passes on just its reads, in order, wherever the chunks are cut. Its parser accepts every valid file and no other. Whatever it's sent, it never passes on a read with the other file's mark.
- **An inbox** only takes a batch from its file's current sender, and keeps it until the worker takes it, once, or the upload is closed. A new sender starts where the last batch ended, or else where the saved progress does.
- **A worker** only writes the bytes that an unbroken upload would, at the same places, whatever the timing, and whichever save it resumes from. It only publishes once the size and checksum that it has counted for each file are the unbroken upload's.

These are proved too:
- A read whose partner is within the look-ahead only goes unpaired if the files disagree about the order. That doesn't protect the reads that follow a longer gap.
- A worker never publishes a run that's apart, and never finds any other run to be apart. The counts leave out what a release without this rule placed.
- The file that's ahead has to wait, and the file that the worker is waiting for always has room in its inbox.
- A chunk is only used if it has the right offset and checksum, and doesn't go past an earlier END that the server has found for its file.
- A file only ends if it has END's size and checksum, and END only gets `OK` if the run is saved as published with that file.
- Each save records how far the pairing had looked to leave a read unpaired. After a resume, a file only gets past that record if it has the same offset and checksum there.
- A gzipped file only ends once each member's text has matched its checksum and size. Text that's sent again after a resume is used only once, and has to have the same checksum as before. What's saved to resume it from is synced first, and only used if it's unchanged.
- A folder is only published once each of its files has been read back with the saved size and checksum, and gzipped shards are only ready once each plain file has. That assumes that a file doesn't change while it's read. The checksum leaves out anything that was written by an old release that kept none.
- Progress is only saved after the reads that it counts have been synced, and a run is only marked as published once its folder's new name has been. A run keeps its settings until it's dropped.
- A worker only drops a run that a DROP named, and only if it finds it unpublished. It removes just the run's hidden folder, and only reports success once that's synced and the store, which holds the saved progress, says that it has forgotten the run.

The proofs stop at these points:
- They assume that all that's ever sent for a run comes from the same two files. For a gzipped file, they're about the text that the unpacker gives.
- None says that an upload ever finishes.
- Each part trusts what it's handed. No proof follows data from one task to another, through the store, or onto the disk. That's why files are read back, though that may see a cached copy of a file that the disk has since damaged.
- They assume that Stet's libraries work as they say, and a CRC-32 can't tell every two files apart.

So the server also checks these rules every time, as it runs:
- Each batch starts just where the last one ended, and a gzipped file never resumes past the text that has been kept.
- At each save, the records read from each file equal the pairs plus the unpaired, and a published run is never changed or forgotten.
- A run is only published if it's complete and isn't apart, none of its files was modified while they were read back, and its folder holds nothing else.

## What's only tested
- **Resuming with a mended or a different file gives the right shards, or is refused.**
- Unpacking gives the right text, and accepts every sound file. Gzipped shards unpack to the plain files, and always have the same bytes.
- Every partner is found if the files are in order and have no long gap. After a long gap in one file, they get back in step if they hold enough of the same reads after it.
- Requests are read rightly, and get the right replies, including `ERR apart` and the flaw of a malformed record. An earlier END of a file is found.
- Files and folders have the right names. Publishing clears away the run's working files and no others, and a checksum leaves out only what an old release wrote.
- A DROP stops that run's senders and no others, and the run stays forgotten.
- The parts hand data to each other rightly, whoever is waiting wakes up, and the checks above catch what they should.
- The limits, the timeouts and the figures for memory hold, and the server saves at a shutdown and when memory is short.
- The client does what this page says.

The tests in src/ run the server on a simulated network and disk. They compare it with a plain model on generated files, under generated disconnections, shutdowns, crashes and power failures, and they try a failure at each write. The scripts in test/ run the built server and the real client, with the largest sizes and just the memory in the table above. To run all the proofs and tests, use `stet prove --thorough` and `stet test --thorough --scripts`. AGENTS.md says how the code and the tests are laid out.
