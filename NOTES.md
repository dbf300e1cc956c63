# Notes

## Open questions about the spec
- **What is evidence, and when is it equal?** The spec doesn't say. The tail, the head and the
  records themselves have one vote each. The number of records and their times don't vote: a long
  trace is no likelier to be the current one than a short one, and each session has its own clock.
- **Is there one timeline, or one for each ring?** One for each ring. The rings share no clock, and
  merging them would mean holding the whole dump.

## Rules that must always hold
1. An undamaged ring yields exactly its committed records, in order.
2. An unfinished or altered record is never presented as complete.
3. If the evidence supports two starting points equally, the report shows both and says so.
4. Wrong pointers never hide an intact record: every one is in the report.
5. A record from an older lap is never mixed in among the current ones.
6. No dump, however damaged or large, crashes or hangs the command, and it's read only once.
7. Making a practice dump never destroys a real one.
