# Notes

## Open questions
SPEC.md is a short brief. These are the places where it could be read another way.

1. **Is "the newest reading" the newest ever taken, or the newest still held?** It goes first only
   if the shore has seen nothing later. Otherwise it's an ordinary reading, and waits for its gap.
2. **What if a reading is larger than a contact's whole allowance?** Waiting for it would block
   every contact, so that contact is planned without it, and says so. The reading stays.
3. **Which readings give way when storage is full?** The oldest ordinary ones, then the oldest
   extremes, and never the newest. Thinning them evenly would keep a better outline, but would need
   a loss record for nearly every reading.
4. **Should loss records go to the shore?** They stay on the buoy, and take none of the allowance.
5. **What if the buoy's clock steps back?** Times have to rise, so its readings are refused until
   the clock passes the last stored time. One time far in the future has the same effect.
6. **What if a file is damaged?** A command that needs it stops and names it. There's no repair,
   since SPEC.md doesn't let a reading leave for that reason.

## Rules that must always hold
1. A reading leaves the spool only when it's acknowledged, or listed in a loss record. That holds
   through a kill, a power cut or a failing disk.
2. No reading is lost unless storage is full, and then only until the rest fit.
3. No batch exceeds its byte allowance.
4. A batch has the newest reading first, then the flagged extremes, then ordinary readings.
5. Each ordinary reading comes from the widest remaining gap, and the earlier gap wins a tie.
6. The shore gets each reading exactly as it was taken. Damage is reported, and never passed on.
