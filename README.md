# spool

A transmission spool for an ocean buoy. After an outage it sends the backlog outline first: the
newest reading, then the flagged extremes, then readings that halve the widest gaps in what the
shore has seen. It keeps each reading until the shore acknowledges it, or storage is full.

Build it with `stet release -o out/spool`, and put out/ on your PATH.

    $ spool init buoy --capacity 1000000
    $ seq -f '%g0 calm' 8 | spool add buoy
    added 1-8
    $ printf '85! gale\n90 easing\n' | spool add buoy
    added 9-10
    $ spool batch buoy --bytes 50 > contact
    $ spool decode contact
    10 90 easing
    9 85! gale
    5 50 calm
    3 30 calm
    $ spool receipt contact | spool ack buoy
    acknowledged 3,5,9-10
    $ spool batch buoy --bytes 11 | spool decode
    7 70 calm

| Command | What it does |
|-|-|
| `init FOLDER --capacity BYTES` | Makes a spool. `--segment-size BYTES` is 65,536 by default |
| `add FOLDER [FILE]` | Adds lines of `TIME PAYLOAD`, or `TIME! PAYLOAD` for an extreme, and prints their ids and any losses. Times are whole numbers that rise, in any unit |
| `batch FOLDER --bytes BYTES` | Writes the batch for a contact, to standard output or `--out FILE` |
| `ack FOLDER [FILE]` | Logs lines of acknowledged ids such as `1-5,9`, and compacts the segments |
| `list`, `losses` or `status FOLDER` | Prints the held readings, the loss records or the totals |
| `decode [BATCH]`, `receipt [BATCH]` | On shore, prints a batch's readings, or the ranges that acknowledge them |

A missing FILE or BATCH means standard input. The exit code is 1 for refused input, 2 for a wrong
command line, and 3 for a failing disk or a damaged spool. Given a batch that's cut short, `decode`
and `receipt` print what arrived whole, and exit with 1. NOTES.md has the finer rules.

## Files
A spool's folder has segments of readings (`.seg`), a log of acknowledgments (`.ack`), a log of
losses (`.loss`) and a `manifest`, which says how much of each file counts. A change syncs its
bytes, replaces the manifest, and only then removes the files that it has retired.

A segment and a batch are both a run of records. Each has a varint for the size of its body, the
body, and a little-endian CRC-32C of both. A reading's body is a varint for twice its id, plus one
for an extreme, then a varint for its time, and then its payload. Varints are LEB128.

With a week of readings at one a second (24 MB), no command took over 0.4 s or 200 MB. An `add`
reads no segment while there's room. Once there isn't, it reads them all, as `batch` and `ack` do.

## What's proved
- No batch that's handed to the output is larger than its allowance.
- Each choice on a timeline comes from its widest gap that has a reading waiting, the earlier gap
  wins a tie, and no reading in that gap is nearer its middle. Building the timeline from the spool,
  and putting the chosen reading in the batch, are only tested.
- A segment's reading counts as held unless its id is among the acknowledged or the lost. A receipt
  acknowledges no id outside its ranges, and merging ranges neither adds an id nor forgets one.
  Parsing the receipt, and keeping all this in files, are only tested.
- Readings are chosen for loss only while the held ones exceed the capacity, and then until they
  fit. The newest is never chosen, and no extreme is unless all the other ordinary ones are. That a
  reading's counted size is its size on disk, and that one too large to fit by itself is refused,
  are only tested.

## What's tested, or checked at run time
- Batches, and whole histories of adds, contacts and receipts, are compared with a slow model. That
  covers the order of a batch, compaction and the capacity.
- On a simulated machine, `init`, `add` and `ack` happen completely or not at all through kills,
  power cuts and disk failures, and two commands at once act as if they took turns.
- A script overflows the built program with a week's readings, and drains it over a link that drops.
- Every record's checksum is checked when it's read. A command that reads the whole spool also
  checks that each reading ever added is held, acknowledged or lost.
