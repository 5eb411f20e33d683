# spool

`spool` is a command that stores an ocean buoy's readings until the shore has them. After a storm
cuts its link, a buoy can have days of readings and only minutes of satellite time. So `spool` sends
an outline first: the newest reading, then those that are flagged as extremes, and then readings that
halve the widest gaps in what the shore has seen. It keeps each reading until the shore acknowledges
it. If storage fills or the disk is damaged, it lists the readings that were lost.

This page begins with [everyday use](#everyday-use). Read the [operator's limits](#operators-limits)
before you deploy a buoy. The last part says [what's proved and what's only tested](#how-its-checked).
NOTES.md has the finer rules.

## Everyday use
### Sending a backlog
Build the program with `stet release -o out/spool`, and put out/ on your PATH. The examples on this
page run in order, in an empty folder.

On the buoy, make a spool, which is a folder, and add readings to it. Each is a line with a time and
a payload, and a `!` after the time flags an extreme. The spool gives each reading an id, from 1 up.

    $ spool init buoy --capacity 1000000
    $ seq -f '%g0 calm' 8 | spool add buoy
    added 1-8
    $ printf '85! gale\n90 easing\n' | spool add buoy
    added 9-10

When the buoy has a contact, make a batch that fits the bytes which the link allows. Sending it is
up to you. On shore, `decode` prints each reading in the batch, after its id.

    $ spool batch buoy --bytes 50 > contact
    $ spool decode contact
    10 90 easing
    9 85! gale
    5 50 calm
    3 30 calm

The shore answers with a receipt, which is one line that names the readings that arrived. Back on the
buoy, `ack` releases those readings, and the next batch fills the widest gap that's left.

    $ spool receipt contact | tee answer
    3,5,9-10*bafec442
    $ spool ack buoy answer
    acknowledged 3,5,9-10
    $ spool batch buoy --bytes 11 | spool decode
    7 70 calm

Making a batch changes nothing. So if a batch or its receipt never arrives, those readings stay in
the spool, and are chosen again.

### Commands
A spool keeps its readings in files called segments. Three logs name the readings that have left, as
acknowledged, lost or damaged, and a manifest lists all of those files.

| Command | What it does |
|-|-|
| `init FOLDER --capacity BYTES` | Makes a spool. `--segment-size BYTES` is 65,536 by default, and `--when-full oldest\|thin` is `oldest` |
| `set FOLDER --when-full oldest\|thin` | Changes which readings every later `add` loses when the spool is full |
| `add FOLDER [FILE]` | Adds lines of `TIME PAYLOAD`, or `TIME! PAYLOAD` for an extreme, and prints their ids and any losses. Times are whole numbers that rise, in any unit. With `--max-step N`, a time that's more than N after the one before refuses the whole input |
| `batch FOLDER --bytes BYTES` | Writes the batch for a contact, to standard output or `--out FILE`. With `--text`, it's one line of base64 |
| `ack FOLDER [FILE]` | Logs receipts such as `3,5,9*8db5373a`, and compacts the segments. With `--unchecked` it also takes bare ranges, such as `1-5,9` |
| `repair FOLDER` | Saves what's intact in damaged segments and logs, and prints the readings that it gives up, as in `damaged 4,6-7` |
| `list`, `losses` or `status FOLDER` | Prints the held readings, the loss records, or the totals with the `--when-full` setting and the widest hole |
| `decode [BATCH]`, `receipt [BATCH]` | On shore, prints a batch's readings, or the receipt that acknowledges them. With `--text`, reads a line of base64 |

A missing FILE or BATCH means standard input. Each line has to end with a newline. The exit code is
1 for refused input, 2 for a wrong command line, and 3 for a damaged spool, or any file that can't
be read or written.

### Receipts, and batches that are cut short
A receipt is ranges of ids, a `*`, and a check, which is the CRC-32C of the ranges' text as eight
lowercase hex digits. For no readings it's `*00000000`. `ack` takes several at once, and refuses them
all if any check is missing or wrong. `--unchecked` excuses only a missing one. A receipt doesn't
name its spool, so getting it to the right buoy is the link's job.

If the link drops partway through a batch, `decode` prints the readings that arrived whole, and
`receipt` names just those. The others stay held on the buoy. Both commands exit with 1 if the cut is
inside a reading. But a binary batch has no end mark, so **one that's cut exactly between two
readings looks whole, and they exit with 0.**

### Modems that take only text
Give `--text` to `batch` on the buoy, and to `decode` and `receipt` on shore, which never guess the
form of their input. The batch is then one line of standard, padded base64, or no output at all if
it has no readings. Receipts are the same either way.

    $ spool batch buoy --bytes 33 --text | tee contact
    Bg5GY2FsbfQBvHAGBBRjYWxtDW1nAw==
    $ spool decode --text contact
    7 70 calm
    2 20 calm
    $ spool receipt --text contact | spool ack buoy
    acknowledged 2,7

**`--bytes` covers the whole line,** with its padding and its newline, so a contact carries about
three quarters as much as it would without `--text`. If a gateway adds a carriage return before the
newline, the shore ignores it. Allow one byte less if that counts against the contact.

A line with no newline is cut short. One with a character outside base64, wrong padding or anything
after its newline is damaged. Either way, `decode` and `receipt` print the readings whose bits all
arrived before that point, or their receipt, and exit with 1.

### When the spool is full
Ordinary readings give way first, then extremes, and never the newest. `--when-full` says which:

- **`oldest`** keeps the latest stretch in full detail, and leaves nothing but extremes from before
  it. Choose it if only recent readings matter, or if they're of no use without their neighbors.
- **`thin`** loses the reading that leaves the narrowest hole, one at a time, so the whole outage
  survives in less detail. Five days at a reading a minute, with room for 55%, have no hole wider
  than two minutes. Choose it if the shore needs the whole storm. Readings that are close together
  go first, even new ones, so flag those of a burst that matters as extremes.

A hole is a run of lost or damaged readings, and reaches from the time of the reading before it to
that of the one after. `status` ends with the worst, as in `widest hole from 230 to 270`.

### Repair
Have the buoy's script run `repair` after an exit 3. No other command repairs anything. It deals
with segments and logs that are changed, cut short or missing, in any mix, and leaves a sound spool
as it is. If it's interrupted, run it again. A damaged manifest, a file that's there but can't be
read, or intact log entries that contradict each other make it exit with 3 and give up nothing.
`status` counts damaged readings as lost, and `losses` lists them without times, as in
`6-7 damaged`. [What repair believes](#what-repair-believes) says which records count as intact.

**A damaged log** keeps its intact entries, including those after the damage. A reading that none of
them names is held if the segments have its intact record, even if it's then sent twice. Otherwise
it's listed as damaged. So **the shore may already have a reading that's listed as damaged,** and
since one entry can stand for months of acknowledgments, the range can be long.

## Operator's limits
### A time far in the future
One time far in the future blocks every true reading after it, so give `add` a `--max-step` that's
longer than any real pause. A spool which has already taken such a time must be drained and
replaced.

### A large reading
One large reading can hold up the backlog, with no message, for as long as every contact also has a
new extreme. That happens if it's next in order, and fits beside the newest reading but not beside
the extreme too, since a batch ends at the first reading that doesn't fit.

### Memory and time
Memory grows with the backlog, to about seven times the held bytes for a batch, however small that
batch is. So choose a capacity that the buoy has the memory to drain.

With a week of readings at one a second (24 MB), a `repair` of every segment took 2.2 s and 270 MB,
and no other command over 1 s or 220 MB. An `add` reads no segment while there's room. Once there
isn't, it reads them all, as `batch` and `ack` do. Searching a damaged payload that isn't ASCII
takes time that grows with the square of its size, and was 4 s for one of 2 MB.

Thinning a week to a tenth in one `add` took 0.4 s and 220 MB. Adding one more reading then took
15 ms, against 11 ms under `oldest`.

### Room for the logs
The logs lie outside the capacity, and are kept for good. **Under either setting, they grow for as
long as readings are being lost,** and commands slow down as they do. Once the disk fills, `ack`
fails, so size it for the spool's whole service, or drain and replace the spool in time.

An entry takes at most E = 5 + 2 × (the bytes of the last id + the bytes of the last time). A number
takes a byte for each 7 bits, so an id takes 3 up to 2 million, and 4 up to 268 million. A time
since 1970 takes 5 in seconds, 6 in milliseconds, 8 in microseconds and 9 in nanoseconds. E is never
over 41.

**Allow 2 × E bytes for each reading that will ever be added.** That's enough for any setting,
segment size, link or damage, since no reading is in two entries, and a log that's being rewritten
is on the disk twice.

If few readings will be acknowledged, or few lost, a second figure is smaller, and is always enough
too: **the segment size + 5 × E × R.** For R, add up the most readings that will ever be held, the
damaged ones, and the fewer of those acknowledged and those lost to full storage, and add 1. No log
has more separate ranges than that, and one is merged if it grows past both the segment size and
twice their room. To either figure, add six of the disk's blocks, since files are rounded up to
those.

Take a buoy with `oldest`, a capacity of 100,000 and the default segment size. For 180 days it takes
a 40-byte reading each minute, timed in seconds, and has a 340-byte contact each hour.

- It adds 259,200 readings, so E is 5 + 2 × (3 + 5) = 21.
- Whatever happens, 2 × 21 × 259,200 bytes are enough, which is 10.9 MB.
- It holds 2,500 readings, and its contacts carry 8 each, or 34,560 in all. If none is damaged, R is
  37,061, so 65,536 + 5 × 21 × 37,061 bytes are enough, which is 4.0 MB. Its logs ended at 1.5 MB.

Thinning one storm can make the logs larger than the capacity. These are the logs of a week of
readings that average 39.3 bytes, one a second with times in seconds since 1970. They were added an
hour at a time, and drained in about 20 contacts. The peak includes both copies of a log that's
being rewritten. The widest hole doubles just below 25% and 50% kept.

| Capacity | Readings kept | Widest hole | Logs once thinned | Once drained | At their peak |
|-|-|-|-|-|-|
| 2.4 MB | 10% | 16 s | 1.8 MB | 3.0 MB | 3.8 MB |
| 6 MB | 25% | 4 s | 6.2 MB | 9.4 MB | 9.6 MB |
| 12 MB | 50% | 2 s | 6.3 MB | 12.6 MB | 12.6 MB |
| 20 MB | 84% | 2 s | 2.0 MB | 5.1 MB | 14.1 MB |

### Replacing a spool
Move the whole folder aside, and make a new one. That's safe even while other commands are running.

    $ mv buoy old
    $ spool init buoy --capacity 1000000

A command finds its spool as it starts, before it waits for its input or its turn, and changes no
other. If the folder is moved, or a link to it is changed, the command finishes on the old spool. If
the folder is removed, or emptied for another `init`, it exits with 3. But one that's already
writing can refill an emptied folder, and that `init` is then refused.

**The limit** is other programs, which don't wait their turn. If you copy or move a spool's files
into the folder of a running command, as in restoring a backup, it can overwrite them and lose their
readings. So put them in a new folder, move the old one aside, and then rename the new. Don't copy a
spool with hard links, or give `--out` a name in another spool's folder.

A command that starts after the replacement gets the new spool, whose ids begin at 1 again. So keep
the old spool's late receipts away from it, and give them to `ack old`.

### Putting files back
An older manifest that's put back is trusted. The readings that were added since are forgotten, with
no loss record, and their ids are used again. A segment that's put back after `repair` has given it
up is ignored, and the next change deletes it. So restore a whole folder, and never single files.

### What repair believes
After damage, `repair` tries each later byte up to the segment's
committed size, and carries on from the first that begins a record with a right checksum. It keeps a
record unless its id or time contradicts the manifest, a log or a different record. Two records that
contradict each other are both given up, unless just one of them has an unbroken run of records to
its segment's start or end. That one stays. This goes for every pair, so a record that's given up
over one rival still counts against the others. One that contradicts the manifest or a log, or whose
reading has left the spool, is no rival.

**The limit** is that other bytes can have a right checksum too: noise, about once in four billion
tries, another spool's records, or a payload that itself holds a record, once the record around it
is damaged. Such bytes pass for a reading if they have a destroyed reading's id and a time that
fits, and can cost the intact readings that they contradict or overlap. So encode any payload that
carries records, say as base64. A log's entries are found in the same way and have the same limit,
so another spool's log can pass for this one's.

### The spool's files
A spool's folder has segments of readings (`.seg`), a log of acknowledgments (`.ack`), a log of
losses (`.loss`), a log of damaged readings (`.dmg`) and a `manifest`, which says how much of each
file counts. A change syncs its bytes, replaces the manifest, and only then removes the files that
it has retired. Keep it on a file system with a journal: on FAT or exFAT, a power cut can lose the
manifest as it's replaced. A spool from an earlier version still opens, but once this version has
changed it, under either setting, that one calls its manifest damaged.

A segment and a batch are both a run of records. Each has a varint for the size of its body, the
body, and a little-endian CRC-32C of both. A reading's body is a varint for twice its id, plus one
for an extreme, then a varint for its time, and then its payload. Varints are LEB128.

### Your own files
Your own files can stay in the folder. The spool numbers its files upward from 0, with zeros in
front to make eight digits, as in `00000012.seg`. A file with such a name and any of the four
extensions is the spool's if its number has been used, or follows the last one used with no break,
as an interrupted command's files do. Every command leaves any other file alone, and ignores it.

So **a name isn't safe if it's eight or more digits and one of those extensions, and the spool's
count has passed it or ever could.** The file is then deleted or overwritten. The count rises with
each new segment or rewritten log, which is about once for each `add` of a reading to a full spool.
So `20270106.ack` lasts for many years at an `add` a minute, but only for months at one a second. A
name with a letter or a dash before its extension, such as `2027-01-06.ack`, is always safe.

## How it's checked
A proof holds for every input, while a test tries only some. `stet prove --thorough` checks the
proofs, and `stet test --thorough --scripts` runs the tests.

### What's proved
The proofs cover a command's decisions. The work around them is only tested: reading options, lines
and receipts, loading and saving the spool's files, keeping the first and the latest time from one
`add` to the next, and printing. So the rule that a reading leaves the spool only when it's
acknowledged or listed as lost is proved in the parts below, and only tested as a whole.

- **A batch's size.** No batch is larger than its allowance. With `--text`, that's the whole line.
- **A batch's order.** The newest reading goes first, unless the shore has seen a later one. Then come
  the extremes, oldest first, and then each time the reading nearest the middle of the widest gap.
  The earlier gap wins a tie, and so does the earlier reading. A reading is left out of this order if
  it exceeds the allowance, or what's left of it once the newest has gone first. src/contacts.stet
  states the rule.
- **A batch's use of a contact.** It has only held readings, none twice, and isn't empty if any would
  fit. If the newest reading goes first and another would fit beside it, it doesn't go alone. A batch
  ends only when nothing is waiting or the next in order doesn't fit, which can leave much unused.
- **Text.** A batch with readings becomes its standard base64, which is all printable, and a newline.
  The room for readings is the most whose line would fit. A line gives back exactly its batch, with
  or without a carriage return. Any other input is found to be cut short or damaged, unless it's
  empty. A digit that's garbled into another can still make a line, and is left to the checksums.
  What's recovered from a bad line is only tested, and so is that `--text` uses this line and room.
- **Acknowledgments.** A receipt's ranges acknowledge exactly the held readings that they name, with
  their times, and never a lost or damaged one. Merging ranges neither adds an id nor forgets one,
  and keeps each end's time. That a garbled receipt is refused is only tested.
- **New readings.** None is accepted that's larger than the capacity, no later than the one before,
  or further after it than `--max-step`. That good lines are accepted, and a cut one refused, is only
  tested.
- **Losses.** Under either setting, readings are lost only if the held and incoming ones exceed the
  capacity, and then just until the rest fit. A reading counts for exactly the bytes of its record.
  The newest never goes, nor an extreme while an ordinary one could. Under `oldest`, the oldest go
  first. Each lost range has the times of the readings at its ends. That `add` follows the spool's
  setting, logs the losses and stores all the other readings is only tested.
- **Thinning.** Of the readings that may go, the one that's lost leaves the narrowest hole, given
  every loss before it. The earliest wins a tie. src/thinning_rule.stet states the rule.
- **The widest hole.** If there's a hole, the widest is found, with the times on either side of it.
  The earliest wins a tie. That the search is given all the held and acknowledged ranges is only
  tested.
- **Repair.** The search of a segment or a log finds every intact record or entry, unless it begins
  inside earlier bytes that pass for one too. Among rival records, just those that the rule under
  "What repair believes" keeps are chosen, however many there are. Only readings that were found are
  kept, and just the others that no entry names are given up. It's only tested which records have an
  unbroken run or contradict the manifest or a log, which entries contradict each other, and that a
  damaged log is rewritten. So is the whole rule that `repair` never gives up an intact reading or
  keeps an altered one.
- **The right spool.** Apart from `--out`, files are changed only through an open folder, and never
  by a path. That it's the spool that the command began on is only tested.
- **Compaction.** Each step leaves every held reading in the segments exactly once, provided that the
  files keep what's written to them. At the end, the segments fit the capacity if the held readings
  do. That a reading is in a saved log before it's dropped is only tested. So are which files and
  bytes are removed, the spare room that's needed, and that a whole `add` ends within the capacity.
- **Records.** Readings, logged ranges and the manifest decode to exactly what was encoded, and so
  do the readings before a cut or any damage. That the checksums catch damage is only tested.

### What's checked at run time
- Every record's checksum is checked when it's read, and so is that no two segments share a file.
- A command that reads the whole spool checks that each reading ever added is exactly one of held,
  acknowledged, lost or damaged, that none is held twice, and that the held readings' times rise
  with their ids. `repair` checks its result that way before it writes. The check is proved to pass
  no spool that breaks those rules, and the proofs above rely on it. That it passes good spools, and
  refuses logged times that are out of order, is tested.

### What's tested
- Batches, thinning, and whole histories of adds, contacts, receipts, damage, repairs and changes of
  setting, are compared with a slow model. That covers the code between the proofs, the widest hole
  and the size of the files. The damage is to segments and logs alike. Such histories are also held
  to the rule for the logs' room, with times of any size, and slow/logs.sh holds three long ones to
  it.
- Once `add`, `ack`, `set` or `repair` has found its spool, that's replaced in four ways, before each
  file operation or while the command waits for its input. The new spool never changes.
- Each command is run among generated files that are named like the spool's. It leaves them as they
  are, and answers as it does without them.
- Sample receipts have each byte changed to every other value, and never name another reading.
- Lines of text are cut at every place. Samples also have each byte that isn't a base64 digit put in
  at every place before the newline. Just what arrived whole comes back.
- On a simulated machine, `init`, `add` and `ack` happen completely or not at all through kills,
  power cuts and disk failures. Any two of `add`, `ack`, `batch` and `list` at once act as if they
  took turns. Except for `init`, both compare the held readings, the losses and the next batch.
  The next writer frees all the room that an interrupted `add` or `ack` took.
- Through the same faults, `set` and an `add` that thins happen completely or not at all. `set` takes
  turns with `add` and `ack`.
- Through the same faults, `repair` keeps just the intact readings, and the next one finishes its
  work, even with all three logs damaged. It takes turns with `add`, `ack`, `batch` and another
  `repair`.
- A script overflows the built program with a week's readings, and drains it over a link that drops.
  Another repairs a week's readings and their log. A third thins a week to a tenth and drains it,
  and checks the widest hole and the size of the logs. A fourth sends a week as text, in one line
  and then over a link that drops.
