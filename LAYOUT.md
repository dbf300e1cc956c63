# The ring layout
A ring is a 44-byte header and then its data area. It may begin at any byte of a dump. Numbers are
unsigned and little-endian, and every checksum is a CRC-32C.

## The header
| At | Bytes | Field |
|-:|-:|-|
| 0 | 8 | `TRCRING1` |
| 8 | 4 | id, chosen at random when the ring is made |
| 12 | 4 | capacity: the size of the data area, a multiple of 4 from 256 bytes to 256 MiB |
| 16 | 16 | name, padded with zeros |
| 32 | 4 | checksum of the 32 bytes above, which never change |
| 36 | 4 | head: the offset in the data area where the next record will go |
| 40 | 4 | tail: the offset of the oldest record |

No checksum covers the pointers. They are equal when the ring is empty, or exactly full.

## A record
Records follow one another with no space between them, each at a multiple of 4. A record that
reaches the end of the data area goes on at its start, even in the middle of its fields.

| At | Bytes | Field |
|-:|-:|-|
| 0 | 4 | begin mark: checksum of the ring's id (4 bytes), the record's offset (4) and bytes 4 to 23 |
| 4 | 2 | length: 28 plus the size of the message. At most 1,024, and with its padding at most a quarter of the ring |
| 6 | 2 | thread |
| 8 | 4 | session, chosen at random whenever tracing starts |
| 12 | 4 | sequence number, from 0 in each session. It wraps at 2^32 |
| 16 | 7 | microseconds since the session began |
| 23 | 1 | lap: how often the head had wrapped in this session before the record, modulo 256 |
| 24 | | the message, which may be any bytes, padded with zeros to a multiple of 4 |
| last | 4 | commit mark: checksum of all the record's bytes before it, with the lowest bit set |

Since the begin mark covers the id and the offset, a copy of a record isn't valid anywhere else.

The lap settles what sequence numbers can't: whether a record before a wide gap is from this lap or
the last. One byte is enough, since no gap has room for the records of 256 laps.

## How a record is written
A dump can catch a thread between any two steps, or halfway through one. Holding the ring's lock,
the thread:
1. moves the tail past the old records that are in the way, and no further. For the first record of
   a session it moves the tail all the way to the head, which discards the earlier session but
   doesn't erase it.
2. moves the head past the new record.
3. sets the place of the commit mark to zero.
4. writes the first 24 bytes.

Then it releases the lock, so that many threads can be in the last two steps at once:

5. writes the message.
6. writes the commit mark, in one store.
