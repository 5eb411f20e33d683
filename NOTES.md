# Notes

## Open questions
1. Another spool's log has right checksums, so if it's copied over one of this spool's, its entries
   count as intact, and can cost held readings despite rule 14. README.md gives that limit, as it
   does for segments. Should entries name their spool? That would change the logs' format.

## Rules that must always hold
1. A reading leaves the spool only when it's acknowledged, or listed in a loss record. That holds
   through a kill, a power cut or a failing disk.
2. No reading is lost unless storage is full, and then only until the rest fit, or the disk has
   already destroyed it.
3. No batch exceeds its byte allowance. With `--text`, that's the whole line, newline included.
4. A batch has the newest reading first, then the flagged extremes, then ordinary readings.
5. Each ordinary reading comes from the widest remaining gap, and the earlier gap wins a tie.
6. The shore gets each reading exactly as it was taken, whatever bytes its payload has, and with or
   without `--text`. Damage is reported, and never passed on.
7. Without `--unchecked`, changing any one byte of a receipt never releases a reading that the shore
   didn't name.
8. `repair` never gives up an intact reading or keeps an altered one, even through a kill or a power
   cut. README.md says what counts as intact, and gives the limit, which the owner has accepted.
9. Every reading ever added is exactly one of held, acknowledged, or listed by `losses`.
10. Thinning never loses a reading while another that was as free to go would have left a narrower
    hole.
11. Under either setting, a full spool never loses the newest reading, or an extreme while an
    ordinary one could go. It loses nothing once the rest fit.
12. No command changes any spool but the one that it began on. README.md gives the limit.
13. No command changes a user's file in the spool's folder. README.md says which names aren't safe.
14. Damage to a log never costs a held reading whose record is intact.
15. `repair` keeps just the records that README.md's rule keeps, however many contradict each other.
16. The logs never take more room than README.md says to allow.

## Other rules
- The shore has seen what it has acknowledged, and what's earlier in the same batch. Making a batch
  changes nothing, so a reading that isn't acknowledged is chosen again.
- The newest held reading goes first only if the shore has seen nothing later. Otherwise it's like
  any other, and waits for its turn.
- A reading is too large for a contact if it exceeds the allowance, or what the newest leaves of it
  when that goes first. The contact is planned without it, and says so. The reading stays, even if
  it's an extreme or alone in the widest gap. If it's the newest, the newest that fits goes first.
- The first gap begins at the time of the first reading ever added, even if that was lost.
- A gap with no reading to send is passed over. Within a gap, the reading nearest its middle goes,
  and the earlier of two as near. Extremes go oldest first.
- A batch ends at the first reading that doesn't fit, even if a smaller one would.
- With `--text`, readings fit a contact if their line does, so one can be too large as text that
  wouldn't be otherwise. No room is kept for a carriage return that a gateway adds.
- The shore reads a line as far as its first character that isn't a base64 digit, even if that's a
  `=`, a space or a carriage return. Every byte whose eight bits came before that has arrived.
- A line's padding includes the spare bits of its last digit, and is wrong unless they're zero. A
  newline alone, with or without a carriage return, is a batch with no readings.
- "Cut short or damaged from byte N" counts the batch's bytes, and not the line's characters. N is
  where the last whole reading ends.
- When storage is full, readings give way one at a time, and an `add`'s own count as held from its
  start. Under `oldest`, the oldest ordinary one goes. Under `thin`, it's the one that would then
  lie in the narrowest hole, given every loss before it, and the earliest wins a tie. Extremes
  follow, by the same rule. The order is strict, even if a large one would have made enough room by
  itself.
- A hole is a whole run of adjacent ids that are lost or damaged, in any mix. It reaches from the
  time of the reading before it to that of the reading after it, whether held or acknowledged. If it
  includes the first or the last reading ever added, it begins or ends at that one's time, so its
  width can be 0. `status` shows the widest, and the earliest wins a tie.
- A spool that was made before `--when-full` has `oldest`. `set` happens completely or not at all,
  and loses nothing. It reads only the manifest, so it works on a spool that's waiting for `repair`.
- A full spool drops no more than it must, so each `add` then reads it all and rewrites a segment.
- Loss records stay on the buoy, and take none of the allowance.
- A lost or damaged reading is never sent, and doesn't count as seen. Acknowledging it does nothing,
  even if it was sent before it was lost.
- Times have to rise. If the clock steps back, readings are refused until it passes the last time.
- With `--max-step N`, a line is bad if its time is more than N after the line before, or else the
  last reading ever added, even if that has left. A spool's first reading has no limit.
- An `add` whose last line has no newline is refused, since its writer may have died.
- One bad line refuses a whole `add`, and one bad range a whole `ack`. A reading that's larger than
  the capacity is bad, and so is an id that was never added.
- A payload is every byte after the first space, up to the line feed. Empty lines are skipped.
- Receipts are separated by white space, and the input has to end with a newline. A check in
  capitals is wrong. A missing or wrong check is reported ahead of any other mistake.
- `--out` can't be in the spool's folder, or be a link that leads there.
- A folder with no manifest is a damaged spool if it has a file that's named like the spool's and
  begins with 0. `init` takes a folder that has only hidden files, and other `.seg`, `.ack`, `.loss`
  or `.dmg` files, and leaves them there. It refuses one with anything else.
- The spool's folder may be a link, but a link in place of one of its files can't be read.
- `add` and `ack` report a missing spool or a bad manifest before they read their input.
- Any held reading may be acknowledged. Acknowledging one again does nothing.
- A segment is compacted when more than half of its bytes have left the spool, or sooner if the
  room is needed.
- The capacity covers the segments, once a command has finished. The disk also needs room for the
  logs, two copies of the manifest, one `add`'s records and one more segment. README.md gives the
  logs' room. No room is reserved, so if the disk fills first, `ack` and `repair` fail too, since
  they write before they free anything.
- If a reading is missing, held twice or out of order in time, though every record is intact, a
  command that reads the whole spool exits with 3. It can't name a file.
- A command that needs a damaged file stops and names it. Only `repair` repairs anything, and only
  segments and logs. It keeps one copy of a record that's there twice.
- Log entries contradict each other if they give a reading two fates or two times, or their times
  don't rise with their ids. `repair` also exits with 3 if an intact entry contradicts the manifest.
- A reading that's held again after its log entry was destroyed is like any other, and takes room.
  If the held readings then exceed the capacity, they all stay until the next `add`.
- `repair` prints only what it has newly given up, or has to list again because the log of damage
  was harmed. It logs that before it replaces any segment, so after an interrupted one, the next may
  print nothing. `losses` has them all.
- A full disk is a failure, and never a reason to lose a reading. Each `add`, `ack` or `set` first
  frees whatever an earlier one wrote and didn't commit.
- A command that's killed or exits with 3 may have been saved. It's safe to run again: if an `add`
  was saved, its times are no longer new, so the repeat is refused.
