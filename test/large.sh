#!/bin/sh
# Runs the built program, $PROGRAM, on a large zone, in shapes that a slow algorithm would choke on.
set -eu

mkdir zones
source=zones/example.com.zone
top() { printf '$TTL %s\n@ SOA ns.example.net. admin 1 2h 30m 2w 10m\n@ NS ns.example.net.\n' "$1"; }

# Many names, one long chain of aliases, and one name with many records.
seq 30000 | awk '{ print "h" $1 " A 192.0.2.1\nc" $1 " CNAME c" $1 + 1 "\nwide TXT " $1 }' > records

{ top 1d; cat records; } > $source
"$PROGRAM" publish zones out > log
grep -q 'published serial 2 (90,002 records)' log

{ top 1d; sort -r records; } > $source
"$PROGRAM" publish zones out > log
grep -q 'no change, so serial 2' log

{ top 5m; cat records; } > $source
"$PROGRAM" publish zones out > log
grep -q 'published serial 3' log

"$PROGRAM" status out > log
test "$(grep -c 'TTL 1d, until' log)" = 90002

# Each of many new zones is compared with the names of all the others.
mkdir many
small=$(top 1d)
for name in $(seq -f z%g 5000) $(seq -f Z%g 2 5000); do echo "$small" > many/$name.zone; done
if "$PROGRAM" publish many many-out > log 2> errors; then exit 1; fi
test "$(cat log)" = 'z1: published serial 2 (2 records)'
test "$(grep -c 'it names the same zone as' errors)" = 9998

# Both limits at once: 1,000 files, each within the one before, that generate 1,000 records each.
{ top 1d; echo '$INCLUDE 1.inc'; } > $source
for n in $(seq 1000); do
  echo "\$GENERATE 1-1000 h\$.$n A 192.0.2.1" > zones/$n.inc
  if [ "$n" != 1000 ]; then echo "\$INCLUDE $((n + 1)).inc" >> zones/$n.inc; fi
done
"$PROGRAM" check $source > log
grep -q 'ok, 1,000,002 records' log

cp zones/1000.inc last
for extra in '$GENERATE 1-1 a TXT 1' '$INCLUDE 1.inc'; do
  { cat last; echo "$extra"; } > zones/1000.inc
  if "$PROGRAM" check $source 2> log; then exit 1; fi
  grep -q '^zones/1000.inc:2: .*reading stops here' log
done
