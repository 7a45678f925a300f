# Paired Reads in Step

A TCP server that receives two matching FASTQ files over separate connections, keeps them in step, and publishes shards in which every read has its partner. An interrupted upload resumes, and gives the same shards as an unbroken one.

## Try it
    stet build
    tmp/main --listen 127.0.0.1:9000 --data data &

    printf '@%s/1\nACGT\n+\nFFFF\n' ash birch cedar elm > R1.fastq
    printf '@%s/2\nTTGA\n+\nFFFF\n' ash cedar elm > R2.fastq
    client/send.py 127.0.0.1:9000 trees R1.fastq R2.fastq --shards 2

That prints `published 3 pairs, and 1 + 0 unpaired reads`, and data/shards/trees/ appears, all at once:

    shard-001_R1.fastq  shard-001_R2.fastq    ash, elm
    shard-002_R1.fastq  shard-002_R2.fastq    cedar
    unpaired_R1.fastq   unpaired_R2.fastq     birch, in the first

The client resumes by itself, or when it's run again. The server saves a run's progress after each 32 MiB of output (`--save-every BYTES`), when both senders have gone, and at a shutdown.

There's no sign-in or encryption, so listen only on a network that you trust. The server takes 32 uploads at a time. On one core, two 5 GB files took about 40 s and 85 MB of memory. Files with no names in common are much slower: 60 MB/s with a look-ahead of 1,000, and 5 MB/s with 10,000.

## How reads are paired
A record is four lines, of up to 8 KiB in all. Its name runs from the `@` to the first blank, without a final `/1` or `/2`.

1. If the next records of the two files have the same name, they're a pair. Pairs are dealt to the shards in turn.
2. Otherwise, each of the two is looked for in the other file, up to the run's look-ahead. The file that has the nearer match has records without partners before it, so its next record goes unpaired.
3. If neither is found, the files take turns at being skipped until they're back in step: the first for as many records as the look-ahead, the second for twice as many, and so on.

## The protocol
A request is a line of words, and so is its reply. Sizes and offsets count bytes, and a checksum is gzip's CRC-32, in hex. Requests may be sent without waiting for replies.

| Request | Reply |
|-|-|
| `CREATE run shards look-ahead` | `OK`, also if the run exists with those settings. Its name is up to 100 of `a-z 0-9 - _`. It has 1 to 256 shards, and looks 1 to 10,000 records ahead |
| `STATUS run` | `OK unfinished offset1 offset2`, or `OK published size1 size2 pairs unpaired1 unpaired2` |
| `SEND run 1` or `SEND run 2` | `OK offset checksum`: where that file resumes, and the checksum of all before it. Only CHUNK and END may follow |
| `CHUNK offset size checksum`, and then that many bytes, up to 1 MiB | `OK next-offset`. The reply is held back while this file is ahead |
| `END size checksum`, of the whole file | `OK`, once the run is published and on disk |

Send the two files at the same time, and don't let a wait on one connection hold up the other. **Only END's `OK` means that a file is safe.** Until then, after any interruption, connect again and go on from the offset that SEND gives, which may be before chunks that got `OK`.

Any other reply is `ERR` and a reason, and the server then closes the connection:

| Reason | Meaning |
|-|-|
| `command`, `unknown`, `exists` | The line isn't a request here, there's no such run, or it has other settings |
| `offset`, `checksum` | The chunk doesn't start where the last one ended, or was damaged |
| `record OFFSET FLAW` | The record there is malformed: `header`, `separator`, `quality`, `too_long` or `cut_off`. Mend it, and resume |
| `mismatch` | This isn't the file that the server has received |
| `replaced` | A newer connection is sending this file |
| `alone` | This file has waited a minute with nobody sending the other |
| `busy`, `down` | The server is full, can't save or is shutting down. Try again later |

## What's proved
These are about the pairing and dealing of records in memory, in src/pairing.stet and src/shards.stet.
- The two records of a pair have the same name. They're added to the two halves of one shard, and to nothing else.
- Each step places exactly the records that it takes from the fronts of the files, and pairing only finishes when both files have ended and nothing is left.
- A record whose partner is within the look-ahead only goes unpaired if the files disagree about the order.
- Pairing only waits for a file that hasn't ended, and has no more records in hand than the look-ahead. What it decides is what it would have decided with more of either file.
- No shard is dealt more than one pair more than another.

Three more are about the order of work. A chunk is only parsed if it has its checksum. Progress is only saved after the write of the records that it counts has succeeded. A run is only marked as published after the step that renames its folder has succeeded.

**Checked at every save:** for each file, the records read up to the saved offset equal the pairs plus the unpaired, only a complete run is published, and a published run never changes.

**Only tested:** parsing records and their names, passing them from the connections to the pairing and on to the files, syncing, holding back a sender, END's check, getting back in step after a long gap, and that resuming gives the same shards. The tests compare the server with a plain model under generated interruptions, and try a crash, a power failure and a bad disk at each write. test/upload.py kills the built server during an upload, and sends it the largest sizes.

## The code
talk.stet and protocol.stet handle a connection, and fastq.stet parses its chunks. uploads.stet passes the records to the run's worker (worker.stet), which pairs them (pairing.stet), writes them (shards.stet) and saves its progress (runs.stet).
