#!/bin/sh
# Runs the largest ring, a dump of over 4 GiB and piles of headers through the built program.
set -eu

# Scans standard input, which has to be doubtful, into the file report.
scan_doubtful() {
  code=0
  "$PROGRAM" scan --summary - > report || code=$?
  [ "$code" = 1 ]
}

# Writes 2^$1 copies of standard input to the file pile.
pile_up() {
  cat > pile
  for _ in $(seq "$1"); do
    cat pile pile > twice
    mv twice pile
  done
}

starts() { grep '^  start: ' "$1" | cut -d, -f1; }

"$PROGRAM" generate largest --capacity 268435456 --damage stale-pointers --gap 0 --seed 1 > key
largest_start=$(starts key)
scan_doubtful < largest
[ "$(starts report)" = "$largest_start" ]

# A pipe can only be read once, and these rings lie past what 32 bits can address.
"$PROGRAM" generate small --rings 200 --seed 2 > key
{ head -c 4294967296 /dev/zero; cat small; } | scan_doubtful
[ "$(starts report | sort)" = "$(starts key | sort)" ]
grep -q '^ring 1 .* at 0x100001000,' report

# Each of these 524,288 headers claims all that follows it.
head -c 44 largest | pile_up 19
scan_doubtful < pile
tail -n 1 report | grep -q ': 16 rings, 16 with doubtful parts, 524272 more not read$'

# With a damaged name, the largest ring is still read.
printf '!' | dd of=largest bs=1 seek=16 conv=notrunc 2> /dev/null
cat largest | scan_doubtful
grep -q '^? damaged header: ' report
[ "$(starts report)" = "$largest_start" ]

# Each of these damaged headers is searched for a record, and has none.
head -c 44 largest | pile_up 19
cat pile | scan_doubtful
tail -n 1 report | grep -q ': 0 rings, 0 with doubtful parts, 524288 more not read$'

# Each of these has one.
head -c 160 largest | pile_up 17
cat pile | scan_doubtful
tail -n 1 report | grep -q ': 16 rings, 16 with doubtful parts, 131056 more not read$'

# Each of these is searched for a record too, and is plain text. The ring after them stays clean.
printf 'TRCRING1 is a magic' | pile_up 19
"$PROGRAM" generate clean --damage undamaged --seed 3 > key
cat pile clean | "$PROGRAM" scan --summary - > report
[ "$(grep -c '^skipped: ' report)" = 524288 ]
tail -n 1 report | grep -q ': 1 ring, 0 with doubtful parts, 0 more not read$'
