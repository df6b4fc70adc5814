#!/bin/sh
# Runs the built program, $PROGRAM, on a large zone, in shapes that a slow algorithm would choke on.
set -eu

mkdir zones
source=zones/example.com.zone
top() { printf '$TTL %s\n@ SOA ns.example.net. admin 1 2h 30m 2w 10m\n@ NS ns.example.net.\n' "$1"; }

# Many names, one long chain of aliases, and one name with many records.
seq 30000 | awk '{ print "h" $1 " A 192.0.2.1\nc" $1 " CNAME c" $1 + 1 "\nwide TXT " $1 }' > records

{ top 1d; cat records; } > $source
"$PROGRAM" publish zones out > log
grep -q 'published serial 2 (90,002 records)' log

{ top 1d; sort -r records; } > $source
"$PROGRAM" publish zones out > log
grep -q 'no change, so serial 2' log

{ top 5m; cat records; } > $source
"$PROGRAM" publish zones out > log
grep -q 'published serial 3' log

"$PROGRAM" status out > log
test "$(grep -c 'TTL 1d, until' log)" = 90002
