# Notes

## Open questions
SPEC.md is a short brief. These are the places where it could be read another way.

1. **Is "the newest reading" the newest ever taken, or the newest still held?** It goes first only
   if the shore has seen nothing later. Otherwise it's an ordinary reading, and waits for its gap.
2. **What if a reading is too large for a contact?** That's one that exceeds the allowance, or what
   the newest reading leaves of it when that goes first. Waiting for it would block every contact,
   so the contact is planned without it, and says so. The reading stays, even if it's an extreme or
   the only one in the widest gap. If it's the newest, the newest that fits goes first instead.
3. **Which readings give way when storage is full?** The oldest ordinary ones, then the oldest
   extremes, and never the newest. Thinning them evenly would keep a better outline, but would need
   a loss record for nearly every reading. The order is strict, so small readings are lost even if
   a large one after them has to go too, and would have made enough room by itself.
4. **Should loss records go to the shore?** They stay on the buoy, and take none of the allowance.
5. **What if the buoy's clock steps back?** Times have to rise, so its readings are refused until
   the clock passes the last stored time. One time far in the future has the same effect. A limit
   on the step between readings would prevent that, but times have no fixed unit.
6. **What if a file is damaged?** A command that needs it stops and names it. There's no repair,
   since SPEC.md doesn't let a reading leave for that reason. So one bad byte stops every `batch`
   and `ack`. Listing the damaged readings as lost would let the others go.
7. **May the last line of an `add` lack its newline?** No, the input is refused: its writer may have
   died, and the shore would get a part of a reading as if it were whole. So every logger has to end
   its lines.
8. **What if a reading is lost after it's sent, and then acknowledged?** It stays lost and doesn't
   count as seen, so the losses and its gap look larger than they are. Counting it needs its time,
   which a loss record doesn't keep and a receipt doesn't carry.
10. **Should the capacity cover the whole folder?** It covers the segments alone, and no room is
    reserved. If the disk fills first, `ack` fails too, since it writes before it frees anything.
11. **Should a full spool drop more than it must?** It doesn't, so each `add` then reads the whole
    spool and rewrites a segment. That's some 80 KB written for one reading, which wears flash.
    Dropping a segment's worth at a time would avoid that, and lose readings sooner.

## Rules that must always hold
1. A reading leaves the spool only when it's acknowledged, or listed in a loss record. That holds
   through a kill, a power cut or a failing disk.
2. No reading is lost unless storage is full, and then only until the rest fit.
3. No batch exceeds its byte allowance.
4. A batch has the newest reading first, then the flagged extremes, then ordinary readings.
5. Each ordinary reading comes from the widest remaining gap, and the earlier gap wins a tie.
6. The shore gets each reading exactly as it was taken. Damage is reported, and never passed on.
7. Without `--unchecked`, changing any one byte of a receipt never releases a reading that the shore
   didn't name.

## Other rules
- The shore has seen what it has acknowledged, and what's earlier in the same batch. Making a batch
  changes nothing, so a reading that isn't acknowledged is chosen again.
- The first gap begins at the time of the first reading ever added, even if that was lost.
- A gap with no reading to send is passed over. Within a gap, the reading nearest its middle goes,
  and the earlier of two as near. Extremes go oldest first.
- A batch ends at the first reading that doesn't fit, even if a smaller one would.
- One bad line refuses a whole `add`, and one bad range a whole `ack`. A reading that's larger than
  the capacity is bad, and so is an id that was never added.
- A payload is every byte after the first space, up to the line feed. Empty lines are skipped.
- A receipt has to end with a newline, since a number that's cut short would name another reading.
- Any held reading may be acknowledged. Acknowledging one again does nothing.
- A segment is compacted when more than half of its bytes have left the spool, or sooner if the
  room is needed.
- The capacity covers the segments, once a command has finished. The disk also needs room for the
  logs, two copies of the manifest, one `add`'s records and one more segment. Each log takes about
  20 bytes for each separate range, and before it's merged can grow to twice that or to the segment
  size, whichever is more. Loss records are kept for good.
- If a reading is missing, held twice or out of order in time, though every record is intact, a
  command that reads the whole spool exits with 3. It can't name a file, and there's no repair.
- A full disk is a failure, and never a reason to lose a reading. Each `add` or `ack` first frees
  whatever an earlier one wrote and didn't commit.
- A command that's killed or exits with 3 may have been saved. It's safe to run again: if an `add`
  was saved, its times are no longer new, so the repeat is refused.
