# Notes

## Open questions
There are none.

## Rules that must always hold
1. An undamaged ring yields exactly its committed records, in order.
2. An unfinished or altered record is never presented as complete.
3. If the evidence supports two starting points equally, the report shows both and says so.
4. Wrong pointers never hide an intact record: every one is in `scan`'s full report on its ring.
   `scan --match` shows every one that matches, even where the text runs across the wrap.
5. A record from an older lap is never mixed in among the current ones. The exception is a page
   that's very nearly a multiple of 2^32 records old, or a restart that reuses its session number.
6. No dump, however large, crashes or hangs the command, even if it's full of damaged headers or has
   65,536 threads in the largest ring, and it's read only once.
7. Making a practice dump never destroys a real one.
8. A ring that's read despite a damaged header always says so. If only its name or checksum is
   damaged, it yields just the records that it would have yielded anyway.
9. A start that both pointers support is always shown as a timeline, whether other records seem
   older or newer. If another start wins, the report says `AMBIGUOUS` and shows each, even if the
   ring may be undamaged. So in a new session's first write, such a start is shown beside the last
   session's exact timeline. Rule 5's exception can hide such a start.
10. A record is never passed off as a thread's last. Each block of `threads` shows its thread's last
    record in the timeline. It ends with a warning exactly if a gap lies after that record, or the
    reading's head isn't `confirmed`, or the ring is `disputed` or `AMBIGUOUS`.
11. `threads` hides no doubt. A doubtful ring that's shown without `--thread` has a `?` line, and
    rules 2, 3, 8 and 9 hold for it as they do for `scan`.
12. In an undamaged header, a correct pointer never gets the verdict `wrong`.
13. A session with no timeline is always `disputed`, even against three votes, if no other session's
    #0 begins exactly where its newest record ends, and one of its records shares no byte with
    another session's. It's also `disputed` if:
    - no timeline has both pointers' support, and every record of some timeline shares a byte with a
      record of another session.
    - it has as many votes as a timeline.
    - the records favor it and no timeline, or favor no session at all.
    - the pointers fit a new session's first write after it, and a timeline has under three votes.

    Records in every state count. A record's bytes run from its begin mark through the place of its
    commit mark, across the wrap too. A dispute changes no timeline. Each session is named once, in
    the order of the leftovers. Even an undamaged ring may be `disputed`, with exit code 1, since a
    false alarm costs less than an old session passed off as current.

## Other rules
### Where a timeline starts
- Two stale pointers are two witnesses. The number of records and their times don't vote.
- A lap that isn't its session's last is a timeline only if both pointers support it. It runs from
  the tail's record through every newer one that can be in one lap with that, and the head has to be
  at its end, or past a reservation there. It's supported by `the tail and the head`, and comes
  before its session's other readings, with which it may share records. It takes no part in the
  vote, so every winner stays, but it counts as a timeline in rule 13.
- Intact records that the tail has passed stay in the timeline, unless the head confirms that they
  were given up for a reservation. Then they're leftovers. If the head can't say, it's a tie.
- Until a new session has a record, the timeline is what's left of the last session. A record that
  the new one has begun to overwrite is shown as lost, corrupt or unfinished. If that session's lap
  looks old, and no start has two votes, it ties with the starts that have the most.
- A pointer is `unconfirmed` if it's caught between steps 1 and 2 of LAYOUT.md, or in a new
  session's first reservation, since it can't be told from a wrong one. So is one that points to or
  inside a record where the timeline doesn't explain it, since records may be lost.

### Which rings are read
- The record that vouches for a damaged header may be in any state, but needs its first 24 bytes and
  a length that the capacity allows. The warning comes straight after the ring's title.
- A `TRCRING1` is `skipped` only if its 44 bytes are all there. The search for its records supposes
  the largest capacity.
- A ring within another's stated size lies inside it, even if that one's header is damaged, and is
  read too. One that's inside 16 others is only listed, so that a pile of headers can't take
  quadratic time. To read it, pipe in the dump from its offset.
- A ring that the end of the dump cuts off is read as far as it goes.

### What's printed
- Bytes of a message that aren't printable ASCII, and `"` and `\`, are printed as `\xNN`.
- In `threads`, the blocks come after a timeline's `gap` lines. Nothing is ordered by time, which
  needn't rise.
- A block's heading counts all of its thread's records in the timeline, in every state and shown or
  not, and has a `?` if any isn't committed. Its place and its warning go by all of them too, even
  with `--match`.
- If `generate` fails partway, it says so, leaves the incomplete file and prints no answer key.

### Options
- `--thread` changes no block that it keeps. After a timeline's blocks, each thread that was asked
  for and has no record there gets one line, lowest first. A thread whose records just don't match
  `--match` gets none, and nor does a ring with no records.
- `--ring` compares names byte for byte, and a name may be empty or begin with a dash. A damaged
  header's name counts as it stands, so its ring can be the one that has the name. A ring keeps its
  number and its lines, so it may lie inside one that isn't shown.
- `--match` doesn't search a message's padding.
- `--last` takes 1 or more, in a signed 64-bit number, and `--thread` takes 0 to 65535. Any other
  value is an error that names the option. If `--last`, `--ring` or `--match` is repeated, only its
  last value is looked at.
