# Notes

## Rules that must always hold
1. Every reading ever added is exactly one of held, acknowledged, or listed by `losses`, so none
   leaves the spool in any other way. That holds through a kill, a power cut or a failing disk.
2. No reading is lost unless the disk has already destroyed it, or storage is full. Under either
   setting, a full spool loses readings only until the rest fit. It never loses the newest, or an
   extreme while an ordinary one could go.
3. Thinning never loses a reading while another that was as free to go would have left a narrower
   hole.
4. No batch exceeds its byte allowance. With `--text`, that's the whole line, newline included.
5. A batch has the newest reading first, then the flagged extremes, then ordinary readings. Each of
   those comes from the widest remaining gap, and the earlier gap wins a tie.
6. The shore gets each reading exactly as it was taken, whatever bytes its payload has, and with or
   without `--text`. Damage is reported, and never passed on.
7. Without `--unchecked`, changing any one byte of a receipt never releases a reading that the shore
   didn't name.
8. `repair` keeps just the records that README.md's rule calls intact, however many contradict each
   other. It never gives up an intact reading or keeps an altered one, even through a kill, a power
   cut or damage to a log. The owner has accepted README.md's limit, for segments and logs alike.
9. No command changes any spool but the one that it began on, or a user's file in the spool's folder.
   README.md gives the limit, and says which names aren't safe.
10. The logs never take more room than README.md says to allow.

## Other rules
### Adding readings
- A payload is every byte after the first space, up to the line feed. Empty lines are skipped.
- One bad line refuses a whole `add`.
- If the clock steps back, readings are refused until it passes the last time.
- `--max-step` measures an input's first line from the last reading ever added, even if that has
  left. A spool's first reading has no limit.

### Batches
- The shore has seen what it has acknowledged, and what's earlier in the same batch.
- If the shore has seen a later reading, the newest held one is like any other, and waits its turn.
- The first gap begins at the time of the first reading ever added, even if that was lost. A gap with
  no reading to send is passed over.
- `batch` says how many readings it left out as too large for the contact. Such a reading stays, even
  if it's an extreme or alone in the widest gap. If it's the newest, the newest that fits goes first.
  With `--text`, a reading is too large if its line would be.
- A lost or damaged reading is never sent, and doesn't count as seen. Loss records stay on the buoy,
  and take none of the allowance.
- `--out` can't be in the spool's folder, or be a link that leads there.

### On shore
- The shore reads a line as far as its first character that isn't a base64 digit, even if that's a
  `=`, a space or a carriage return. Every byte whose eight bits came before that has arrived.
- A line's padding includes the spare bits of its last digit, and is wrong unless they're zero. A
  newline alone, with or without a carriage return, is a batch with no readings.
- "Cut short or damaged from byte N" counts the batch's bytes, and not the line's characters. N is
  where the last whole reading ends.

### Receipts
- Receipts are separated by white space. One bad range refuses a whole `ack`, and a range is bad if
  it has an id that was never added. A missing or wrong check is reported ahead of any other mistake.
- Any held reading may be acknowledged. Acknowledging one that has left does nothing, even if it was
  sent before it was lost.

### A full spool
- Readings give way one at a time, and an `add`'s own count as held from its start. Extremes follow
  the ordinary ones, by the same rule. The order is strict, even if a large reading would have made
  enough room by itself.
- A hole that includes the first or the last reading ever added begins or ends at that one's time, so
  its width can be 0.
- A full spool drops no more than it must, so each `add` then rewrites a segment.
- A spool that was made before `--when-full` has `oldest`.
- `set` loses nothing. It reads only the manifest, so it works on a spool that's waiting for `repair`.

### The folder and the disk
- A folder with no manifest is a damaged spool if it has a file that's named like the spool's and
  begins with 0. `init` takes a folder that has only hidden files, and other `.seg`, `.ack`, `.loss`
  or `.dmg` files, and leaves them there. It refuses one with anything else.
- The spool's folder may be a link, but a link in place of one of its files can't be read.
- `add` and `ack` report a missing spool or a bad manifest before they read their input.
- A segment is compacted when more than half of its bytes have left the spool, or sooner if the
  room is needed.
- The capacity covers the segments, once a command has finished. Beside those and the logs, the disk
  needs room for two copies of the manifest, one `add`'s records and one more segment.
- A full disk is a failure, and never a reason to lose a reading. No room is reserved, so `ack` and
  `repair` then fail too, since they write before they free anything.
- Each `add`, `ack` or `set` first frees whatever an earlier one wrote and didn't commit.
- A command that's killed or exits with 3 may have been saved. It's safe to run again: if an `add`
  was saved, its times are no longer new, so the repeat is refused.

### Damage
- A command that needs a damaged file stops and names it. If a reading is missing, held twice or out
  of order in time, though every record is intact, it exits with 3 and can't name a file.
- `repair` keeps one copy of a record that's there twice.
- Log entries contradict each other if they give a reading two fates or two times, or their times
  don't rise with their ids. `repair` also exits with 3 if an intact entry contradicts the manifest.
- A reading that's held again after its log entry was destroyed is like any other, and takes room.
  If the held readings then exceed the capacity, they all stay until the next `add`.
- `repair` prints only what it has newly given up, or has to list again because the log of damage
  was harmed. It logs that before it replaces any segment, so after an interrupted one, the next may
  print nothing. `losses` has them all.
