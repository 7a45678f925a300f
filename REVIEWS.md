# Reviews
The six numbered bugs below have since been dealt with.

## 2027-01-08, at 66df296
Two bugs, neither of them in DROP. All of this was seen on the built server.

### 1. A wrong or damaged file leaves reads unpaired after the right one has replaced it
A run is interrupted while file 2 is wrong or damaged, and is then resumed with the right file. Nothing is refused, and reads that have partners are published as unpaired. The run can't be dropped after that.

**With the client alone.** R1 and R2 have the same 50,000 reads of 150 bases, named `r0` to `r49999`. W is the first 4,000,000 bytes of another sample's file 2, with names from `w0`.

    client/send.py ADDRESS oak R1 W  --look-ahead 10000   # ERR record 3999785 cut_off
    sleep 3                                               # STATUS: OK unfinished 3081770 0
    client/send.py ADDRESS oak R1 R2 --look-ahead 10000

That printed `published 40366 pairs, and 9634 + 9634 unpaired reads` in four tries of five, and left 6367 + 6367 in the other. An unbroken upload gives 50,000 pairs. With the default look-ahead, sending 512 KiB of each of two such files, closing both connections and resuming with the right file 2 left 490 + 490.

**With a damaged gzipped file.** Both files hold ash, birch, cedar and elm, written as in the ticket's cases (80 bytes each). File 1 is plain. File 2 is the bytes `1f8b0800000000000403015000afff`, then its text, then `eaeff8ed50000000`.
1. Send `CREATE oak 1 1`, and the first 40 bytes of file 1.
2. Send file 2 with `ash` changed to `asp`. Its first 95 bytes get `OK 95`, and its last 8 get `ERR gzip`.
3. Close both connections. STATUS gives `OK unfinished 19 0`.
4. Run the client with the sound files and `--shards 1 --look-ahead 1`.

That printed `published 3 pairs, and 1 + 1 unpaired reads`, with ash in both unpaired lists. An unbroken upload gives 4 pairs. This form is rare: 1,400 tries with one random bit flipped, sent by the client over loopback, didn't hit it.

**The right answer** is the unbroken upload's shards, or else a refusal. SPEC.md says that resuming gives the same shards. NOTES.md says so in rules 3 and 4, and says that after damage a sound copy either gives the right shards or is refused.

### 2. Uploads stall and fail with the memory that README.md says to allow
Start the server with `STET_MEMORY=64M`. Start four clients at once, each with its own run and the default settings. The two plain files have about 600,000 reads of 50 bases, 1% of them without a partner.

**The right answer** is that all four are published in seconds. README.md says "Allow 16 MB of memory for each upload, and at least 64 MB", and these look-aheads take well under 1 MB.

In four tries of seven, the clients got `ERR busy` over and over, and all four gave up after 7 to 8 minutes with nothing published. The log said that a large read was waiting for memory, with 37 of the 64 MB in use. The other three tries took 5 to 6 s. With reads of 150 bases, three tries all finished, but took 73 to 169 s, with 10 to 25 `ERR busy`. With reads of 36 bases, one try of two failed, while four clients in 128 MB and 32 in 512 MB finished.

### For the owner to decide
These look deliberate or unlikely, but each could hurt. A published run can't be dropped, so the first four use up the sample's name for good.
- **A file that's cut short between two records is published as whole.** So is a gzipped one, if a member ends there too. The other file's remaining reads go unpaired, and the whole file then gets `ERR mismatch`.
- **Files with no names in common are published,** and the client exits with 0. Names that end in `.1` and `.2` gave `published 0 pairs, and 4 + 3 unpaired reads`.
- **One unmarked file that's sent as both halves is published** as all pairs.
- **An old client that's between tries brings a dropped run back.** After DROP's `OK`, it published the wrong files, and `--start-over` got `ERR published`.
- **A long gap costs good pairs.** Of 100,000 reads, with a look-ahead of 1,000, a gap of 12,100 in file 2 left another 42,000 pairs unpaired.
- **`--start-over` drops the run before its settings are checked.** With `--shards 300`, the run was dropped, and the client then stopped at `ERR command`.
- **A link in place of a hidden folder is followed, within the data folder.** With `shards/.p2` a link to the published `p1`, `CREATE p2 2 10` and `SEND p2 1` emptied all of p1's files.
- **`shards` can't be a link to a place outside the data folder,** such as a larger disk. CREATE gets `OK`, but SEND and DROP get `ERR down`. Only the log says why.

### What else was tried, and held
- About 1,600 generated runs matched a separate model byte for byte. They had plain and gzipped files, many kinds of gzip block and member, gaps, CR LF and chunks of 1 byte to 1 MiB. They met cut connections, kills, shutdowns and DROPs, at random and just as the folder appeared.
- Malformed and pipelined DROPs, and 200 at once. 20,000 rounds of CREATE and DROP on a full server left it at 10 MB.
- DROP of a hidden folder with links, a pipe, a name that isn't UTF-8 and 3,000 levels of folders, and DROP with no `shards` folder or a linked data folder.
- Records of 8 KB with 256 gzipped shards and a gap of 10,000, a file's reads sent twice over, and published shards sent back in.
- A sender that's held back for 5.5 minutes, and 96 clients at once with 1,024 file descriptors.

A real power failure and a full disk weren't tried.

## 2027-01-08, again, at f215a6f
Four more bugs, all seen on the built server. The two above are still there, since no code has changed. Unless it says otherwise, reads have 150 bases and names like `r0/1`, and the settings are the client's defaults.

### 1. If one file has half of the reads or fewer, one long gap leaves all the rest unpaired
File 1 has `r0` to `r499999`. File 2 has been filtered: it has the reads whose number is 0 or 1 modulo 5, in order, except for a gap from `r10000` to `r12999`. Each of its 198,800 reads has a partner.

**The right answer** is at least about 186,800 pairs. README.md says that the files are skipped "until they're back in step", and NOTES.md says that they get back in step at a cost of up to about four times the gap. Without the gap, or with `--look-ahead 10000`, every partner is found.

The client printed `published 4000 pairs, and 496000 + 194800 unpaired reads`, and exited with 0. No read after the gap was paired, and a published run can't be dropped. The same happens with the files' roles swapped. Other forms of file 2:

| File 2 has | Pairs it could give | Published |
|-|-|-|
| Every second read, and that gap | 248,500 | 5,000 |
| The first 2,000 of every 5,000 reads | 200,000 | 2,000 |
| A random 40%, with `--look-ahead 10` | 199,621 | 217 |
| A random 55%, and a gap of 5,000 | 272,158 | 230,158, so the cost is 8 times the gap |

### 2. The client doesn't resume if a waiting connection dies without a word
That's what a client on another machine sees when the server loses power. I simulated it once, with a proxy. Upload two files of 200,000 reads, with file 2 slowed down, so that file 1 is waiting for a reply. Then kill the server and start it again. Close file 2's connection, pass nothing more on file 1's, and let new connections through.

**The right answer** is that the run is published, since README.md says that the client resumes by itself, and the server was back at once.

The client never sent file 1 again. File 2 got `ERR alone` ten times, and the client exited with 1 after 703 s, with nothing published. Running it again published the run in 0.4 s.

### 3. The largest look-ahead doesn't fit in the memory that README.md gives for it
This is like the last review's bug 2, but takes just one upload. File 1 has `r0` to `r14999`, with 4,000 bases each, and file 2 has all but `r0`. Send them with `--look-ahead 10000`.

**The right answer** is 14,999 pairs with `STET_MEMORY=176M`. README.md says to allow 16 MB for the upload and 160 MB for the largest look-ahead.

With 176M, and even with 256M, the client got `ERR busy` for 7 minutes and gave up, in two tries of two each. With 288M it took 1.4 s.

### 4. STATUS can give the wrong size for a published gzipped file
This is rare, since it takes two interruptions at the right moments. The reads have 4 bases. File 1 is `r9999` and then `r0` to `r199` (3,911 bytes). File 2 is `r0` to `r199`, gzipped (477 bytes).
1. Start the server with `--save-every 1`, and send `CREATE oak 1 200`. Send all of file 1 without END, and all of file 2 with END. Kill the server 10 to 60 ms later.
2. Start it without that option. Send the rest of both files, and END for file 1 only. Shut the server down, and start it again.
3. Run the client with the same files and settings.

**The right answer** to STATUS is then `OK published 3911 477 200 1 0`. It gave `OK published 3911 0 200 1 0`, in three tries of three.

### For the owner to decide
- **One run that's too big for the memory makes other runs fail too.** In 64 MB, while bug 3's client kept trying, a run of 40,000 ordinary reads got `ERR busy` for nearly 7 minutes and gave up, in two tries of two. README.md only says that the big run is refused.
- **After a wrong gzipped file has been refused, the right one can be refused for a minute.** I sent 400,000 bytes of each of two gzipped files, and closed both connections. The client, with another sample's file 2, got `ERR mismatch`. With the right files, it then said `this run began with another file`, which invites `--start-over`. After 70 s, or a restart, the same command published the run.

### What else was tried, and held
- Upgrades from builds of e2926f7, ae45763 and 8b10530, after a kill and after a shutdown. Their runs could be dropped, or resumed to the same bytes, including gzipped ones from the last.
- Whole files sent without waiting for replies, in chunks of 64 bytes to 1 MiB, and an `ERR record` with 100 MB still on its way.
- Writes that fail at a limit on file size and later work, a pair that's cut from both files after `ERR record`, two clients for one run, and a second server on the same data.
- In 64 MB: one upload at a time with reads of 0 to 150 bases, plain or gzipped with 256 shards, 100 idle connections, and a restart with 4,096 created runs of 256 shards. With 0 bases, some connections were cut for lack of memory, and the client resumed.
- Empty files, a byte order mark, CR alone, trailing zeros, a file that's gzipped twice, junk requests, and odd names for the data folder.

A real power failure and a full disk still weren't tried.
