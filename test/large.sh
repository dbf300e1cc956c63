#!/bin/sh
# Runs the largest ring, a dump of over 4 GiB and a pile of headers through the built program.
set -eu

# Scans standard input, which has to be doubtful, into the file report.
scan_doubtful() {
  code=0
  "$PROGRAM" scan --summary - > report || code=$?
  [ "$code" = 1 ]
}

starts() { grep '^  start: ' "$1" | cut -d, -f1; }

"$PROGRAM" generate largest --capacity 268435456 --damage stale-pointers --gap 0 --seed 1 > key
scan_doubtful < largest
[ "$(starts report)" = "$(starts key)" ]

# A pipe can only be read once, and these rings lie past what 32 bits can address.
"$PROGRAM" generate small --rings 200 --seed 2 > key
{ head -c 4294967296 /dev/zero; cat small; } | scan_doubtful
[ "$(starts report | sort)" = "$(starts key | sort)" ]
grep -q '^ring 1 .* at 0x100001000,' report

# Each of these 524,288 headers claims all that follows it.
head -c 44 largest > pile
rm largest
for _ in $(seq 19); do
  cat pile pile > twice
  mv twice pile
done
scan_doubtful < pile
tail -n 1 report | grep -q ': 16 rings, 16 with doubtful parts, 524272 more not read$'
