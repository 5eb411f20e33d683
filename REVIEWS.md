# Reviews

## 2027-01-07: the whole program, after `--text`
Two small bugs, each a place where README.md promises more than the program does. Neither lost or
altered a reading, and I found nothing wrong with `--text`.

### Bugs, worst first
1. **The logs outgrow the room that README.md says to allow, if times are in nanoseconds.**
   - Input: `init b --capacity 6000000 --when-full thin`. Add a week of readings an hour at a time,
     one a second from time 1700000000000000000, each with a 23-byte payload. Drain it by
     `batch --bytes 400000 --text`, `receipt --text` and `ack`, which takes 21 contacts.
   - Right: logs of at most 12,002,000 bytes. The full spool holds 150,025 readings, and README.md
     says to allow 80 bytes for each, and that times may be in any unit.
   - Seen: 12,952,410 bytes, or 86 for each. In seconds, with records of the same size, it's 62.5.
     A disk sized by README.md could fill as it drains, and `ack` fails on a full disk.
2. **A binary batch that's cut between two records passes for whole.**
   - Input: `init b --capacity 1000`, `seq -f '%g0 calm' 8 | spool add b`, and then
     `spool batch b --bytes 50 | head -c 22 | spool decode`, or the same with `receipt`.
   - Right: two of the four readings, and exit 1, as README.md says of a batch that's cut short.
   - Seen: the two readings, no message and exit 0. The other two stay held. The format has no end
     mark, and TICKET.md keeps the answers without `--text` as they are, so the owner may prefer to
     change the promise.

### For the owner to decide
I saw each of these, and each could hurt a user. README.md or NOTES.md allows the first seven.

1. **One bad bit in a log or the manifest strands every reading.** With a bit of the `.ack` file
   flipped, `batch`, `list` and `repair` all exit with 3, though the segments are intact. `add` still
   takes readings that can't be sent. Should `repair` get past that?
2. **An old receipt releases a new spool's readings.** A new spool of ten readings, none yet sent,
   took `3,5,9*8db5373a` and released three, with no loss record. README.md's cure for a bad time is
   to replace the spool, and ids then begin at 1 again, so a late or repeated receipt can do this on
   the right buoy. Should a receipt name its spool?
3. **One large reading can stall the backlog without a word.** Hold times 1 to 99 with the payload
   `calm`, but 75 bytes at time 50. Before each contact of 100 bytes, add an extreme and a newer
   reading. Ten contacts in a row sent just those two, in 24 bytes, and none of the backlog. The
   large one fits beside the newest, so it isn't reported, but not beside the extreme too.
4. **A disk with no room can't be drained.** With writes refused by a limit on file size, an `ack` of
   every reading exited with 3 and freed nothing. Should room be reserved?
5. **`--max-step` doesn't guard a first reading.** A first time of 99999999 was accepted under
   `--max-step 60`, and blocked the true one after it. And after a real pause longer than the limit,
   readings are refused until someone raises it.
6. **`repair` can invent a reading,** if a payload holds a record. Reading 2, at time 20, carried a
   record with id 2 and time 25. After one bit of the outer record was flipped, `repair` printed
   nothing, and `list` showed `2 25 fake`. NOTES.md says that the owner has accepted this.
7. **`repair` is slow on a large binary payload.** With one bit flipped, it took 3 s for 2 MB, 13 s for
   4 MB and 38 s for 8 MB, in a release build.
8. **The user's files can be deleted from a spool's folder.** With receipts saved there as
   `20270106.ack` and `20270107.ack`, an `ack` of the first silently removed the second. README.md
   doesn't warn against keeping files there.
9. **An older manifest is trusted.** I put back a copy from before readings 9 and 10. `status` and
   `repair` found nothing wrong, no loss was listed, and the next `add` used id 9 again.

### What I tried, and found right
- About 1,500 random histories of 40 steps, against a model written in Python for this review. They
  had ties, binary payloads, times near 2^63, both settings, both forms of batch, cut lines, repeated
  receipts, and segments that were changed, cut, removed or replaced by another.
- A line of text with each byte changed to every other value. All 8,415 exited with 1, and gave the
  readings before the damage and no false one.
- About 2,500 real kills of `add` and `ack`, with one writer and two drainers at once. Every one of
  30,000 readings was held, received or listed as lost.
- Five weeks of readings, each thinned and drained as text. No command took over 0.4 s.
- Tiny allowances, huge numbers and record sizes, two lines at once, the wrong form of input, piping
  the program into itself, a spool inside another, a linked folder, and full or closed output.
  `--out` to a pipe, a terminal, a hard link and links into the spool.

## 2027-01-08: where the first review didn't look
Four bugs. The first loses readings without a word, but needs a race. The second needs unlikely
damage, and the others are figures in README.md. The code is as it was for the review above.

### Bugs, worst first
1. **A command that's running while its spool is replaced destroys the new spool.** Replacing it is
   README.md's cure for a bad time, and nothing says to stop other commands first.
   - Input, where strace only pauses the `ack` for a second:

         spool init b --capacity 1000
         printf '10 a\n99999999 glitch\n' | spool add b
         spool batch b --bytes 99 | spool receipt > rc
         cat rc | strace -o /dev/null -e inject=pread64:delay_exit=1000000:when=1 spool ack b &
         sleep 0.5; mv b old; spool init b --capacity 5000
         printf '20 x\n30 y\n40 z\n' | spool add b; wait

   - Right: the `ack` changes `old`, or fails. The last `add` printed `added 1-3`, and the shore has
     none of those, so by SPEC.md they stay in `b`.
   - Seen: every command exits with 0, and the three readings are gone, with their segment. `list`,
     `losses` and `repair` print nothing. `b` has the old capacity and the bad time again, so it
     refuses `50 z`. It happens without strace too. I replaced a spool of a week's readings 0 to
     120 ms after starting an `ack`, and 6 of 40 tries lost the new spool's readings. There `list`
     exited with 3, and `repair` saved none.
2. **`repair` can put a false reading in place of an intact one, if three records share an id.**
   - Input:

         for s in calm gale fake; do
           spool init $s --capacity 1000 --segment-size 33; seq -f "%g0 $s" 9 | spool add $s
         done
         cp gale/00000001.seg calm/00000002.seg
         head -c 32 fake/00000001.seg | tail -c 31 > calm/00000003.seg
         spool repair calm

   - Right: `damaged 1-9`. The records `2 20 calm` and `2 20 gale` both have an unbroken run to their
     segment's start, so by README.md both go. `2 20 fake` has no such run, so it loses to either.
     README.md's limit doesn't cover this, since reading 2 was never destroyed.
   - Seen: `damaged 1,3-9` and exit 0. The next batch sends `2 20 fake`.
3. **A small spool that thins needs six times the room for logs that README.md says to allow.**
   - Input: `init b --capacity 4000 --when-full thin`. Add 2,880 readings one at a time, a minute
     apart from time 1700000000, each with a 27-byte payload.
   - Right: at most 8,160 bytes, which is 80 for each of the 102 held readings.
   - Seen: a `.loss` file of 52,534 bytes. Unlike the first review's bug 1, it needs no unusual
     times. NOTES.md says that a log can reach the segment size, but README.md's rule leaves that out.
4. **Two rows of README.md's table show half the real widest hole.**
   - Input: the week that the table describes, with 40-byte readings (times from 1700000000, and
     27-byte payloads), added an hour at a time to 6,000,000 and to 12,000,000 bytes under `thin`.
   - Right: 4 s and 2 s, by the table.
   - Seen: 8 s and 4 s. test/thin.sh's readings average 39.3 bytes, and do give the table's figures.
     So the hole doubles just below 25% and 50% kept, and a user who sizes by the table isn't told.

### For the owner to decide
I saw each of these, and none is in the list above.

1. **Under `oldest` too, the logs grow without limit if the link is slower than the sensor.** README.md
   recommends `oldest` for a disk with little spare room. With a capacity of 100,000, a 40-byte
   reading each minute and a 340-byte contact each hour, the logs took 238 KB after 30 days and
   1.5 MB after 180. Under `thin` they took 1.7 MB. Once the disk fills, `ack` fails.
2. **A disk that can be read but not synced gives up no readings.** With `fsync` made to fail as
   read-only, `batch` and `list` exited with 3, though every file was intact. Should `list` work?
3. **Readers that overlap can keep `add` out.** Beside four loops of `status` on a week's readings, an
   `add` of one line waited 13 s, until the loops ended. Beside two, it took 0.2 s.
4. **Changing a copy that was made with hard links destroys the original's newer readings.** I linked
   a spool's files into another folder, added readings 5-8 to the original, and ran `ack` on the copy.
   It exited with 0, and the original's `repair` then printed `damaged 5-8`.
5. **Another spool's segment passes for this one's,** if its ids, times and sizes match, as they could
   for two sensors on one clock. `list` showed the other's payloads, with no warning. README.md gives
   that limit only for `repair`.
6. **A segment that's put back after `repair` is silently deleted.** README.md has the script run
   `repair` after any exit 3, which gave up a segment that I'd moved aside. Once it was back, intact,
   `repair` ignored it and the next `add` removed it.
7. **`losses` and `status` can report a hole that the shore doesn't have.** A full spool sent 1-4, and
   lost 1-3 to an `add` before the receipt came. It still listed them as lost after the `ack`.
   NOTES.md allows this.
8. **Memory grows with the whole backlog.** With 240 MB held, a 340-byte `batch` or an `add` of one
   line to the full spool took over 1.5 GB, and `repair` took 2.3 GB. A buoy with more disk than
   memory could fill a spool that it can't drain.
9. **`init` refuses a folder that has only `lost+found`,** as the top of a new ext4 disk does.

### What I tried, and found right
- 5,285 faults in the built program, one at a time, at each system call on files in `init`, `set`,
  `add`, `ack`, `repair`, `list` and `batch --out`. They were kills, EIO, ENOSPC, ENOENT and EINTR.
  Each left the old state or the new, none claimed a false success, and the next writer freed what
  was left over.
- 160 histories that were begun by four earlier versions, built from git, and finished by this one.
  Their answers matched those of this version alone.
- Half a year of hourly contacts under each setting, and thinning one reading at a time. The logs of
  a week in seconds stayed under 63 bytes for each held reading, at eleven capacities from 1.2 MB up.
- Ten weeks of readings, where no command took over 3 s, and a spool of 100,000 segments.
- `repair` of a 24 MB segment with 8 MB of zeros, ones or random bytes in it took under 0.3 s. With
  the bytes `de ad be 01` repeated, I stopped it after 40 s, which is like the first review's gap 7.
- Odd folder names, pipes and dangling links in the folder, a segment that's a link, `--out` through
  /proc and /dev/fd, CRLF input, closed input, and odd spellings of numbers.
