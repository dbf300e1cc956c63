# Reviews

## 2027-01-08, at fc56258 (after `--match`)
One bug, in the verdict on the head. None was found in `--match`.

### Bug: a correct head is called wrong, and the loss of the newest records isn't mentioned
This was seen in rings that are exactly full. That's 4 of the first 40 seeds below, and every wrapped
ring whose records have one size that divides its capacity.

    ./ringread generate p.dmp --damage undamaged --gap 0 --seed 19
    ./ringread scan p.dmp      # #18 to #39, with both pointers confirmed at 0x354
    dd if=/dev/zero of=p.dmp bs=1 seek=444 count=452 conv=notrunc
    ./ringread scan p.dmp

`dd` wipes #29's commit mark and the ten newest records, #30 to #39. It leaves the header alone.

- **The right answer** is `unconfirmed: it is wrong, or records at that end of the timeline are
  lost`, which a ring that isn't exactly full gets. LAYOUT.md says that a full ring's pointers are
  equal, so nothing shows this head to be wrong. The bytes do show a loss: the timeline starts at #18
  and leaves 448 bytes unused, where a writer would leave fewer than 256.
- **The program said** `? head 0x00000354: wrong: it points to #18`, and no line has the word `lost`.
  A reader would blame the pointer, and take #29 for the last record before the crash. The exit code
  is 1, as it should be. A full ring whose newest records are cut off by the dump's end gets the same
  verdict. `threads` gives it too, though its blocks do warn.

### For the owner to decide
Each of these was seen, and could mislead a user. All but the second are in README.md or NOTES.md.

1. **`threads --match` shows an unmarked record that doesn't match.** If a thread wrote `take lock`
   and later `idle`, `--match lock --last 1` prints both alike. It's the open question in NOTES.md.
2. **A stale page over the newest records gets two correct pointers called `wrong`.** In an 8 KiB
   ring with its first 4 KiB copied 40 records early, no line says that records may be lost. Unlike
   in the bug, the bytes fit stale pointers just as well, but the wording sounds certain.
3. **An earlier session can win with no `disputed` line.** In a 512-byte ring, a stale stretch at the
   tail brought back five records of the session before. They were the timeline, and the current
   session's nine were leftovers. The exit code was 1.
4. **A ring can be lost with exit code 0.** One with a damaged `TRCRING1`, beside a good ring, isn't
   mentioned. One that's zeroed from its pointers on says `no records`, with both `confirmed`.
5. **`threads --match` doesn't search leftovers.** If `take lock` was written just before a restart,
   `--match lock` shows no record and exits with 0.
6. **Crafted messages can forge a record and hide a real one, in an undamaged ring.** The wrapped
   part of #7's message spelled a record's first 24 bytes, and #8's message its commit mark. The
   forgery was shown as a committed leftover, and #8 as lost. It takes knowing the ring's id, the
   offset and all of #8's fields.

The other limits that were tried all come with a warning: a damaged id, a size that's too small or
too large, a ring inside 16 others, and a tie in a new session's first write.

### What was tried
- 40,000 rings from a separate writer, made from LAYOUT.md, with restarts, unfinished records and
  wrapping sequence numbers. They were undamaged, or had wrong, zeroed or stale pointers, a stale or
  wiped stretch, a flipped bit or a cut. No record was made up or hidden, and exit code 0 always
  meant the exact timeline. `scan --match` and `threads --match --last` agreed with models on each.
- 30,000 rings frozen in steps 1 to 4. The last session was always a timeline or disputed.
- 540,000 practice rings of nine sizes. Every start agreed with the answer key.
- Odd texts for `--match` and `--ring`: empty, like an option, not UTF-8, like an escape, the longest
  message, and split at each byte by the wrap. The edges of `--last` and `--thread`.
- A ring twice, inside another and quoted in a message, and a stalled thread that was lapped. Links,
  a pipe of single bytes, a report piped or appended to its own input, a full or closed output, and
  `generate` onto names that exist.
- Five rings of 256 MiB through a pipe, such as one with messages full of `TRCRING1`. The worst, a
  tie of 9.6 million sessions, took 11 s and 1.8 GB.
- Four slips at once in a copy of src/report.stet, whose claims were all still proved: ignoring
  `--match` for leftovers, giving the blocks another text, not making one thread's lines, and making
  the last-record warning blank. README.md has to call those parts only tested.
