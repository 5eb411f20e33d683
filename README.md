# spool

A transmission spool for an ocean buoy. SPEC.md says what it's for.
