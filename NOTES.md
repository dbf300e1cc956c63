# Notes

## Open questions
- Should rule 9 win over rule 1 when an undamaged ring is frozen in a new session's first write, and
  both pointers happen to fit a record of an older lap that shows through? The same bytes fit a very
  old page, and rule 9 holds even if the ring may be undamaged. So the report says `AMBIGUOUS`, and
  shows that record beside the last session's exact timeline.

## Rules that must always hold
1. An undamaged ring yields exactly its committed records, in order.
2. An unfinished or altered record is never presented as complete.
3. If the evidence supports two starting points equally, the report shows both and says so.
4. Wrong pointers never hide an intact record: every one is in `scan`'s full report on its ring.
5. A record from an older lap is never mixed in among the current ones. The exception is a page
   that's very nearly a multiple of 2^32 records old, or a restart that reuses its session number.
6. No dump, however large, crashes or hangs the command, even if it's full of damaged headers or has
   65,536 threads in the largest ring, and it's read only once.
7. Making a practice dump never destroys a real one.
8. A ring that's read despite a damaged header always says so. If only its name or checksum is
   damaged, it yields just the records that it would have yielded anyway.
9. A start that both pointers support is always shown as a timeline, whether other records seem
   older or newer. If another start wins, the report says `AMBIGUOUS` and shows each, even if the
   ring may be undamaged. Rule 5's exception can hide such a start.
10. A record is never passed off as a thread's last. Each block of `threads` shows its thread's last
    record in the timeline. It ends with a warning exactly if a gap lies after that record, or the
    reading's head isn't `confirmed`, or the ring is `disputed` or `AMBIGUOUS`.
11. `threads` hides no doubt. A doubtful ring that's shown without `--thread` has a `?` line, and
    rules 2, 3, 8 and 9 hold for it as they do for `scan`.
12. `scan --match` shows every matching record, even where the text runs across the wrap.
13. A session is always a timeline or `disputed`, once, if no other session's #0 begins exactly
    where its newest record ends, and one of its records shares no byte with another session's.
    Records in every state count. This holds against three votes too, and changes no timeline.
14. In an undamaged header, a correct pointer never gets the verdict `wrong`.

## Other rules
- The layout stays as it is, since the dumps come from writers that we can't change.
- Each ring has its own timeline.
- The tail, the head and the records have one vote each, and two stale pointers are two witnesses.
  The number of records and their times don't vote.
- The same bytes can fit two histories. Apart from rule 9, a reading on which the ring is undamaged
  wins without a vote, and its rivals are `disputed`. It doesn't if it takes what may be a short new
  session for a reservation.
- So an undamaged ring may be `disputed`, with exit code 1. A false alarm costs less than an old
  session passed off as current.
- A lap that isn't its session's last is a timeline only if both pointers support it. It runs from
  the tail's record through every newer one that can be in one lap with that, and the head has to be
  at its end, or past a reservation there.
- Such a timeline is supported by `the tail and the head`, and comes before its session's other
  readings, with which it may share records. It takes no part in the vote, so every winner stays,
  but it counts as a timeline in the rules for `disputed`.
- Intact records that the tail has passed stay in the timeline, unless the head confirms that they
  were given up for a reservation. Then they're leftovers. If the head can't say, it's a tie.
- Until a new session has a record, the timeline is what's left of the last session. A record that
  the new one has begun to overwrite is shown as lost, corrupt or unfinished.
- A pointer that's caught between steps 1 and 2, or in a new session's first reservation, can't be
  told from a wrong one. It's reported as unconfirmed.
- So is one that points to or inside a record where the timeline doesn't explain it, since records
  may be lost. A pointer is only `wrong` if it's outside the ring, or not a multiple of 4.
- If the pointers fit a new session's first write after a lap that looks old, and no start has two
  votes, that lap ties with the starts that have the most.
- A session with no timeline is named as `disputed` if it has as many votes as a timeline, if the
  records favor it and no timeline, if they favor no session at all, or if the pointers fit a new
  session's first write after it and a timeline has fewer than three votes.
- Every session with no timeline is `disputed`, once, if no timeline has both pointers' support and
  every record of some timeline shares a byte with a record of another session. A record's bytes run
  from its begin mark through the place of its commit mark, across the wrap too, whatever its state.
- `disputed` lines are in the same order as their sessions' leftovers.
- Leftovers alone don't make a ring doubtful, since an undamaged ring has them after a restart.
- A whole header that fails its checksum is read as it stands, if its capacity is legal and a record
  with its id begins in the first 4,096 bytes of its data area. That record may be in any state, but
  needs its first 24 bytes and a length that the capacity allows. No field is repaired or guessed.
- Such a ring is doubtful, and says so straight after its title. It's otherwise like any other, so
  the rings within its stated size lie inside it, and it counts toward the 16 below.
- A `TRCRING1` is `skipped` as plain text if its 44 bytes are all there, their checksum fails, their
  capacity is illegal, and no record with their id begins in the 4,096 bytes after them, supposing
  the largest capacity. Its line is printed under `--ring` too, and counts toward neither the last
  line nor the exit code. A dump with no ring still exits with 1.
- Any other `TRCRING1` in the dump is listed as not read. One that's in the name of an undamaged
  header, or in a committed message, is ignored, and has neither line.
- A ring inside another's memory is read too. One that's inside 16 others is only listed, so that a
  pile of headers can't take quadratic time. To read it, pipe in the dump from its offset.
- A ring that the end of the dump cuts off is read as far as it goes.
- Bytes of a message that aren't printable ASCII, and `"` and `\`, are printed as `\xNN`.
- If `generate` fails partway, it says so, leaves the incomplete file and prints no answer key.
- `threads` prints what `scan --summary` does, without the lines for records, and with a block for
  each thread after a timeline's `gap` lines. Records in every state count, and leftovers don't.
- Blocks are in the timeline's order of their last records. Nothing is ordered by time, which
  needn't rise. A silence is measured from the greatest time in the timeline.
- A block's heading counts all of its thread's records in the timeline, shown or not, and has a `?`
  if any isn't committed. Between two records that it shows, one line adds up what the gaps lost.
- `--thread` changes no block that it keeps. After a timeline's blocks, each thread that was asked
  for and has no record there gets one line, lowest first. A ring with no records gets none.
- `--ring` compares names byte for byte, and a name may be empty or begin with a dash. A damaged
  header's name counts as it stands, so its ring can be the one that has the name.
- A ring keeps its number and its lines under `--ring`, so it may lie inside one that isn't shown.
- `--last` takes 1 or more, in a signed 64-bit number, and `--thread` takes 0 to 65535. Any other
  value is an error that names the option. If `--last`, `--ring` or `--match` is repeated, only its
  last value is looked at.
- A committed record matches if its message has the bytes of `--match`'s text, which may be empty or
  begin with a dash. Padding, escapes and the line's other columns aren't searched. A record that
  isn't committed always matches.
- `scan --match` leaves out the lines of the records that don't match, in every timeline and among
  the leftovers, and no other line. With `--summary` it changes nothing.
- With `--match`, a block shows its thread's last three matching records, or N, and then its last
  record if that doesn't match (rule 10). Its heading, its place and its warning go by all of the
  thread's records.
- A thread with no matching record has no block, and isn't said to have no record.
- `--match` changes neither the last line nor the exit code, even if nothing matches.
