# Reviews

## 2027-01-07: the whole program, after `--text`
Two small bugs, each a place where README.md promises more than the program does. Neither lost or
altered a reading, and I found nothing wrong with `--text`.

### Bugs, worst first
1. **The logs outgrow the room that README.md says to allow, if times are in nanoseconds.**
   - Input: `init b --capacity 6000000 --when-full thin`. Add a week of readings an hour at a time,
     one a second from time 1700000000000000000, each with a 23-byte payload. Drain it by
     `batch --bytes 400000 --text`, `receipt --text` and `ack`, which takes 21 contacts.
   - Right: logs of at most 12,002,000 bytes. The full spool holds 150,025 readings, and README.md
     says to allow 80 bytes for each, and that times may be in any unit.
   - Seen: 12,952,410 bytes, or 86 for each. In seconds, with records of the same size, it's 62.5.
     A disk sized by README.md could fill as it drains, and `ack` fails on a full disk.
2. **A binary batch that's cut between two records passes for whole.**
   - Input: `init b --capacity 1000`, `seq -f '%g0 calm' 8 | spool add b`, and then
     `spool batch b --bytes 50 | head -c 22 | spool decode`, or the same with `receipt`.
   - Right: two of the four readings, and exit 1, as README.md says of a batch that's cut short.
   - Seen: the two readings, no message and exit 0. The other two stay held. The format has no end
     mark, and TICKET.md keeps the answers without `--text` as they are, so the owner may prefer to
     change the promise.

### For the owner to decide
I saw each of these, and each could hurt a user. README.md or NOTES.md allows the first seven.

1. **One bad bit in a log or the manifest strands every reading.** With a bit of the `.ack` file
   flipped, `batch`, `list` and `repair` all exit with 3, though the segments are intact. `add` still
   takes readings that can't be sent. Should `repair` get past that?
2. **An old receipt releases a new spool's readings.** A new spool of ten readings, none yet sent,
   took `3,5,9*8db5373a` and released three, with no loss record. README.md's cure for a bad time is
   to replace the spool, and ids then begin at 1 again, so a late or repeated receipt can do this on
   the right buoy. Should a receipt name its spool?
3. **One large reading can stall the backlog without a word.** Hold times 1 to 99 with the payload
   `calm`, but 75 bytes at time 50. Before each contact of 100 bytes, add an extreme and a newer
   reading. Ten contacts in a row sent just those two, in 24 bytes, and none of the backlog. The
   large one fits beside the newest, so it isn't reported, but not beside the extreme too.
4. **A disk with no room can't be drained.** With writes refused by a limit on file size, an `ack` of
   every reading exited with 3 and freed nothing. Should room be reserved?
5. **`--max-step` doesn't guard a first reading.** A first time of 99999999 was accepted under
   `--max-step 60`, and blocked the true one after it. And after a real pause longer than the limit,
   readings are refused until someone raises it.
6. **`repair` can invent a reading,** if a payload holds a record. Reading 2, at time 20, carried a
   record with id 2 and time 25. After one bit of the outer record was flipped, `repair` printed
   nothing, and `list` showed `2 25 fake`. NOTES.md says that the owner has accepted this.
7. **`repair` is slow on a large binary payload.** With one bit flipped, it took 3 s for 2 MB, 13 s for
   4 MB and 38 s for 8 MB, in a release build.
8. **The user's files can be deleted from a spool's folder.** With receipts saved there as
   `20270106.ack` and `20270107.ack`, an `ack` of the first silently removed the second. README.md
   doesn't warn against keeping files there.
9. **An older manifest is trusted.** I put back a copy from before readings 9 and 10. `status` and
   `repair` found nothing wrong, no loss was listed, and the next `add` used id 9 again.

### What I tried, and found right
- About 1,500 random histories of 40 steps, against a model written in Python for this review. They
  had ties, binary payloads, times near 2^63, both settings, both forms of batch, cut lines, repeated
  receipts, and segments that were changed, cut, removed or replaced by another.
- A line of text with each byte changed to every other value. All 8,415 exited with 1, and gave the
  readings before the damage and no false one.
- About 2,500 real kills of `add` and `ack`, with one writer and two drainers at once. Every one of
  30,000 readings was held, received or listed as lost.
- Five weeks of readings, each thinned and drained as text. No command took over 0.4 s.
- Tiny allowances, huge numbers and record sizes, two lines at once, the wrong form of input, piping
  the program into itself, a spool inside another, a linked folder, and full or closed output.
  `--out` to a pipe, a terminal, a hard link and links into the spool.
