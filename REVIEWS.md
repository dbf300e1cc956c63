# Reviews

## 2027-01-08, at fc56258 (after `--match`)
One bug, in the verdict on the head. None was found in `--match`.

### Bug: a correct head is called wrong, and the loss of the newest records isn't mentioned
This was seen in rings that are exactly full. That's 4 of the first 40 seeds below, and every wrapped
ring whose records have one size that divides its capacity.

    ./ringread generate p.dmp --damage undamaged --gap 0 --seed 19
    ./ringread scan p.dmp      # #18 to #39, with both pointers confirmed at 0x354
    dd if=/dev/zero of=p.dmp bs=1 seek=444 count=452 conv=notrunc
    ./ringread scan p.dmp

`dd` wipes #29's commit mark and the ten newest records, #30 to #39. It leaves the header alone.

- **The right answer** is `unconfirmed: it is wrong, or records at that end of the timeline are
  lost`, which a ring that isn't exactly full gets. LAYOUT.md says that a full ring's pointers are
  equal, so nothing shows this head to be wrong. The bytes do show a loss: the timeline starts at #18
  and leaves 448 bytes unused, where a writer would leave fewer than 256.
- **The program said** `? head 0x00000354: wrong: it points to #18`, and no line has the word `lost`.
  A reader would blame the pointer, and take #29 for the last record before the crash. The exit code
  is 1, as it should be. A full ring whose newest records are cut off by the dump's end gets the same
  verdict. `threads` gives it too, though its blocks do warn.

### For the owner to decide
Each of these was seen, and could mislead a user. All but the second are in README.md or NOTES.md.

1. **`threads --match` shows an unmarked record that doesn't match.** If a thread wrote `take lock`
   and later `idle`, `--match lock --last 1` prints both alike. It's the open question in NOTES.md.
2. **A stale page over the newest records gets two correct pointers called `wrong`.** In an 8 KiB
   ring with its first 4 KiB copied 40 records early, no line says that records may be lost. Unlike
   in the bug, the bytes fit stale pointers just as well, but the wording sounds certain.
3. **An earlier session can win with no `disputed` line.** In a 512-byte ring, a stale stretch at the
   tail brought back five records of the session before. They were the timeline, and the current
   session's nine were leftovers. The exit code was 1.
4. **A ring can be lost with exit code 0.** One with a damaged `TRCRING1`, beside a good ring, isn't
   mentioned. One that's zeroed from its pointers on says `no records`, with both `confirmed`.
5. **`threads --match` doesn't search leftovers.** If `take lock` was written just before a restart,
   `--match lock` shows no record and exits with 0.
6. **Crafted messages can forge a record and hide a real one, in an undamaged ring.** The wrapped
   part of #7's message spelled a record's first 24 bytes, and #8's message its commit mark. The
   forgery was shown as a committed leftover, and #8 as lost. It takes knowing the ring's id, the
   offset and all of #8's fields.

The other limits that were tried all come with a warning: a damaged id, a size that's too small or
too large, a ring inside 16 others, and a tie in a new session's first write.

### What was tried
- 40,000 rings from a separate writer, made from LAYOUT.md, with restarts, unfinished records and
  wrapping sequence numbers. They were undamaged, or had wrong, zeroed or stale pointers, a stale or
  wiped stretch, a flipped bit or a cut. No record was made up or hidden, and exit code 0 always
  meant the exact timeline. `scan --match` and `threads --match --last` agreed with models on each.
- 30,000 rings frozen in steps 1 to 4. The last session was always a timeline or disputed.
- 540,000 practice rings of nine sizes. Every start agreed with the answer key.
- Odd texts for `--match` and `--ring`: empty, like an option, not UTF-8, like an escape, the longest
  message, and split at each byte by the wrap. The edges of `--last` and `--thread`.
- A ring twice, inside another and quoted in a message, and a stalled thread that was lapped. Links,
  a pipe of single bytes, a report piped or appended to its own input, a full or closed output, and
  `generate` onto names that exist.
- Five rings of 256 MiB through a pipe, such as one with messages full of `TRCRING1`. The worst, a
  tie of 9.6 million sessions, took 11 s and 1.8 GB.
- Four slips at once in a copy of src/report.stet, whose claims were all still proved: ignoring
  `--match` for leftovers, giving the blocks another text, not making one thread's lines, and making
  the last-record warning blank. README.md has to call those parts only tested.

## 2027-01-08, at 6b80abb (a second look at the same code)
One new bug, in a rare case. The bug above is still there.

### Bug: a very old page becomes the timeline, against two correct pointers
It takes a stale page of the current session that's between 2^31 and 2^32 records old. That's 36 to
72 minutes at a million records a second. This `stale.py` makes a 16 KiB ring with correct pointers,
whose current lap starts at the given record. 4 KiB in its middle are from the session's first lap.

    import struct, sys
    def crc(data, c=0xffffffff):
        for byte in data:
            c ^= byte
            for _ in range(8): c = c >> 1 ^ 0x82f63b78 * (c & 1)
        return c ^ 0xffffffff
    u32 = lambda *ns: struct.pack(f"<{len(ns)}I", *ns)
    def record(n):  # Record #n, written n microseconds in. A lap holds 512.
        fields = struct.pack("<HHIIQ", 32, 1, 10, n % 2**32, n | n // 512 % 256 << 56)
        start = u32(crc(u32(7, n % 512 * 32) + fields)) + fields + b"tick"
        return start + u32(crc(start) | 1)
    header = b"TRCRING1" + u32(7, 16384) + b"net".ljust(16, b"\0")
    area = b"".join(record(i if 256 <= i < 384 else int(sys.argv[1]) + i) for i in range(512))
    sys.stdout.buffer.write(header + u32(crc(header), 0, 0) + area)

Run `python3 stale.py 2560000000 | ./ringread scan -s -`.

- **The right answer** has a timeline of 384 records from #2560000000, with one gap. The tail points
  to the first of them, and the head to the end of the last. Rule 9 of NOTES.md says that a start
  that both pointers support is always a timeline. With 2048000000, the program does show it.
- **The program said** `start: #256 of session 0000000a, supported by the records alone`. The stale
  page is the only timeline, and all 384 current records are `leftovers ... not in the current lap`.
  There's no `AMBIGUOUS` or `disputed`. Both pointers are `unconfirmed`, and the exit code is 1. A
  ring that isn't exactly full fails too, and `threads` shows only the stale records. README.md
  gives 2^31 as a limit of the proof for undamaged rings, but not of rule 9.
- **At exactly 2^32 it breaks rule 5,** though that takes a great coincidence. With 4294967296, the
  128 stale records are mixed in among the current ones, and the exit code is 0.

### For the owner to decide
1. **One stale page can pass off an earlier session with exit code 0.** In a 16 KiB ring, the first
   4 KiB, with the header, were copied after a session's 10 records. The rest was copied after a
   restart and 400 more. The old 10 were the timeline, with all three votes, and the 283 newer ones
   that survived were leftovers. No line had a `?`, even in `threads`. Stale pointers and one flipped
   bit in a new session's first record can do the same. README.md says that an earlier session can
   win undisputed, but not that the report can be wholly clean.
2. **A size that's too large turns current records into leftovers.** One flipped bit made an 8 KiB
   ring 72 KiB. Its timeline fell from 204 records to the 10 after the wrap, and the rest were `not
   in the current lap`. A thread that had 189 of them got no block. The header's warning is printed,
   but README.md only says that such a size breaks the record that wraps.
3. **A dump that holds the tracer's own `TRCRING1` constant never exits with 0.** That text beside an
   undamaged ring is listed as a header that's `damaged or cut off`, as NOTES.md says it will be.
4. **Correct pointers are called `wrong` in rings that aren't full, too.** In an 8 KiB ring that was
   frozen under the lock and had lost its newest record, both were, and no line said `lost`. It's
   worth trying when the first review's bug is fixed.
5. **A restart that reuses its session number loses to the old records.** The 10 new ones were
   leftovers, though both pointers fitted them, and the exit code was 1. LAYOUT.md makes the number
   random, so this matters only if a writer's generator has a fixed seed.

### What was tried
- 150,000 rings from a separate writer, with up to five sessions and up to three faults at once: a
  copy made during writing, a freeze under the lock, wrong, zeroed or stale pointers, a wipe, a
  flipped bit or a cut. No record was hidden, made up or wrongly called committed.
- A writer in C with three real threads. In 20,000 dumps of it while stopped, the timeline had
  exactly the committed records, plus any that the tail had just passed in step 1. In 20,000 copies
  made while it ran, no committed message was wrong and no timeline mixed laps.
- Stale pages from one lap to over 2^32 records old.
- Signals, pipes and FIFOs that stall for 330 s, nonblocking input and output, a read error partway,
  and odd file names. A dump was truncated, replaced, deleted and appended to during a scan. The
  truncation and the read error gave exit code 2, and kept the rings already printed.
- 1 GiB dumps of 16,384 rings, of overlapping large rings and of damaged headers, a million empty
  rings, and 16 of the largest rings piled up. The worst took 11 s and 260 MB. All twelve kinds of
  practice ring at 256 MiB, in one 3 GiB dump, had the starts in their key.
