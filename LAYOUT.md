# The ring layout
A ring is a 44-byte header and then its data area. It may begin at any byte of a dump. Numbers are
unsigned and little-endian, and every checksum is a CRC-32C.

## The header
| At | Bytes | Field |
|-:|-:|-|
| 0 | 8 | `TRCRING1` |
| 8 | 4 | id, chosen at random when the ring is made |
| 12 | 4 | capacity: the size of the data area, a multiple of 4 from 256 bytes to 256 MiB |
| 16 | 16 | name, padded with zeros |
| 32 | 4 | checksum of the 32 bytes above, which never change |
| 36 | 4 | head: the offset in the data area where the next record will go |
| 40 | 4 | tail: the offset of the oldest record |

No checksum covers the pointers. They are equal when the ring is empty, or exactly full.
