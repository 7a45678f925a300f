# Reviews

## 2027-01-08, at 66df296
Two bugs, neither of them in DROP. All of this was seen on the built server.

### 1. A wrong or damaged file leaves reads unpaired after the right one has replaced it
A run is interrupted while file 2 is wrong or damaged, and is then resumed with the right file. Nothing is refused, and reads that have partners are published as unpaired. The run can't be dropped after that.

**With the client alone.** R1 and R2 have the same 50,000 reads of 150 bases, named `r0` to `r49999`. W is the first 4,000,000 bytes of another sample's file 2, with names from `w0`.

    client/send.py ADDRESS oak R1 W  --look-ahead 10000   # ERR record 3999785 cut_off
    sleep 3                                               # STATUS: OK unfinished 3081770 0
    client/send.py ADDRESS oak R1 R2 --look-ahead 10000

That printed `published 40366 pairs, and 9634 + 9634 unpaired reads` in four tries of five, and left 6367 + 6367 in the other. An unbroken upload gives 50,000 pairs. With the default look-ahead, sending 512 KiB of each of two such files, closing both connections and resuming with the right file 2 left 490 + 490.

**With a damaged gzipped file.** Both files hold ash, birch, cedar and elm, written as in the ticket's cases (80 bytes each). File 1 is plain. File 2 is the bytes `1f8b0800000000000403015000afff`, then its text, then `eaeff8ed50000000`.
1. Send `CREATE oak 1 1`, and the first 40 bytes of file 1.
2. Send file 2 with `ash` changed to `asp`. Its first 95 bytes get `OK 95`, and its last 8 get `ERR gzip`.
3. Close both connections. STATUS gives `OK unfinished 19 0`.
4. Run the client with the sound files and `--shards 1 --look-ahead 1`.

That printed `published 3 pairs, and 1 + 1 unpaired reads`, with ash in both unpaired lists. An unbroken upload gives 4 pairs. This form is rare: 1,400 tries with one random bit flipped, sent by the client over loopback, didn't hit it.

**The right answer** is the unbroken upload's shards, or else a refusal. SPEC.md says that resuming gives the same shards. NOTES.md says so in rules 3 and 4, and says that after damage a sound copy either gives the right shards or is refused.

### 2. Uploads stall and fail with the memory that README.md says to allow
Start the server with `STET_MEMORY=64M`. Start four clients at once, each with its own run and the default settings. The two plain files have about 600,000 reads of 50 bases, 1% of them without a partner.

**The right answer** is that all four are published in seconds. README.md says "Allow 16 MB of memory for each upload, and at least 64 MB", and these look-aheads take well under 1 MB.

In four tries of seven, the clients got `ERR busy` over and over, and all four gave up after 7 to 8 minutes with nothing published. The log said that a large read was waiting for memory, with 37 of the 64 MB in use. The other three tries took 5 to 6 s. With reads of 150 bases, three tries all finished, but took 73 to 169 s, with 10 to 25 `ERR busy`. With reads of 36 bases, one try of two failed, while four clients in 128 MB and 32 in 512 MB finished.

### For the owner to decide
These look deliberate or unlikely, but each could hurt. A published run can't be dropped, so the first four use up the sample's name for good.
- **A file that's cut short between two records is published as whole.** So is a gzipped one, if a member ends there too. The other file's remaining reads go unpaired, and the whole file then gets `ERR mismatch`.
- **Files with no names in common are published,** and the client exits with 0. Names that end in `.1` and `.2` gave `published 0 pairs, and 4 + 3 unpaired reads`.
- **One unmarked file that's sent as both halves is published** as all pairs.
- **An old client that's between tries brings a dropped run back.** After DROP's `OK`, it published the wrong files, and `--start-over` got `ERR published`.
- **A long gap costs good pairs.** Of 100,000 reads, with a look-ahead of 1,000, a gap of 12,100 in file 2 left another 42,000 pairs unpaired.
- **`--start-over` drops the run before its settings are checked.** With `--shards 300`, the run was dropped, and the client then stopped at `ERR command`.
- **A link in place of a hidden folder is followed, within the data folder.** With `shards/.p2` a link to the published `p1`, `CREATE p2 2 10` and `SEND p2 1` emptied all of p1's files.
- **`shards` can't be a link to a place outside the data folder,** such as a larger disk. CREATE gets `OK`, but SEND and DROP get `ERR down`. Only the log says why.

### What else was tried, and held
- About 1,600 generated runs matched a separate model byte for byte. They had plain and gzipped files, many kinds of gzip block and member, gaps, CR LF and chunks of 1 byte to 1 MiB. They met cut connections, kills, shutdowns and DROPs, at random and just as the folder appeared.
- Malformed and pipelined DROPs, and 200 at once. 20,000 rounds of CREATE and DROP on a full server left it at 10 MB.
- DROP of a hidden folder with links, a pipe, a name that isn't UTF-8 and 3,000 levels of folders, and DROP with no `shards` folder or a linked data folder.
- Records of 8 KB with 256 gzipped shards and a gap of 10,000, a file's reads sent twice over, and published shards sent back in.
- A sender that's held back for 5.5 minutes, and 96 clients at once with 1,024 file descriptors.

A real power failure and a full disk weren't tried.
