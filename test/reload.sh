#!/bin/sh
# Runs the built program, $PROGRAM, with --reload and a real shell. It runs in an empty folder.
set -eu

# Publishes with a reload command, saves what's printed in out and err, and checks the exit code.
publish() {
  code=0
  "$PROGRAM" publish zones published --reload "$2" > out 2> err || code=$?
  test "$code" = "$1" || { echo "$2: expected exit code $1, but got $code: $(cat err)"; exit 1; }
}

expect_file() {
  test "$(cat "$1")" = "$2" || { echo "expected '$2' in $1, but got: $(cat "$1")"; exit 1; }
}

# Waits up to 10 seconds for a command to succeed.
wait_for() {
  for _ in $(seq 100); do
    if "$@"; then return; fi
    sleep 0.1
  done
  echo "still not true: $*"
  exit 1
}

is_gone() { ! grep -qs '^State:.[^Z]' "/proc/$(cat "$1")/status"; }

save() {
  printf '$TTL 0\n@ SOA ns.example.net. admin.example.net. 41 2h 30m 2w 0\n' > "zones/$1.zone"
  printf '  NS ns.example.net.\nwww A 192.0.2.%s\n' "$2" >> "zones/$1.zone"
}

start_again() { rm -rf zones published; mkdir zones; }

# It finds the new copy in place, has the keeper's folder and variables, and gets no input.
start_again
save example.com 1
export SERVER=ns1 ZONE=stale
echo typed | publish 0 'echo queued; echo "$ZONE $SERVER [$(cat)]" > seen
  grep -q 192.0.2.1 "published/$ZONE.zone"'
expect_file seen 'example.com ns1 []'
expect_file out 'example.com: published serial 42 (3 records)
example.com: reloaded'
expect_file err ''

# Each way of failing has its reason, with no more than the first line of errors.
save example.com 2
publish 1 'printf "connection\033 refused\nmore\n" >&2; exit 3'
expect_file err 'example.com: reload failed: it exited with 3: connection\027 refused'
publish 1 'kill -9 $$'
expect_file err 'example.com: reload failed: it was killed by signal 9'
publish 1 'yes again | head -n 10000000 >&2; exit 1'
expect_file err 'example.com: reload failed: it exited with 1: again'
if env PATH=/nowhere "$PROGRAM" publish zones published --reload true > out 2> err; then exit 1; fi
grep -q "^example.com: reload failed: sh couldn't start" err

# It's tried again while the source is still open for writing.
exec 3>> zones/example.com.zone
publish 1 true
exec 3>&-
expect_file out 'example.com: serial 43 is in service
example.com: reloaded
example.com: every old answer should have expired'

# A server that it leaves running is neither waited for nor stopped, and doesn't hold the lock.
save example.com 3
publish 0 'sleep 40 & echo $! > server'
publish 0 false
if is_gone server; then exit 1; fi
kill "$(cat server)"

# If the keeper is killed, the command goes with it, and the next run sees to the reload.
save example.com 4
"$PROGRAM" watch zones published --settle 0s --reload 'sleep 40 & echo $! > child; wait' > out &
keeper=$!
trap 'kill $keeper 2> /dev/null || true' EXIT
wait_for test -s child
kill -9 $keeper
wait $keeper 2> /dev/null || true
trap - EXIT
wait_for is_gone child
publish 0 true
grep -qx 'example.com: reloaded' out

# A name arrives as it's spelled, and none of it is run, even where $ZONE has no quotes.
for name in '0\04725.2.0.192.in-addr.arpa' 'a$(touch ran)b' 'a`touch ran`b' 'a;touch ran' \
  "a';touch ran;'" 'a";touch ran;"' "$(printf 'a\ntouch ran')" '-x'; do
  start_again
  save "$name" 1
  publish 0 'echo $ZONE; test -f "published/$ZONE.zone"'
  test ! -e ran
done

# If the folder goes meanwhile, the run ends there, and the reload stays owed in the old one.
for upheaval in 'mv published old' 'mv published old; cp -a old published' 'rm -r published'; do
  start_again
  rm -rf old
  save a.example 1
  save b.example 1
  publish 2 "$upheaval"
  expect_file out 'a.example: published serial 42 (3 records)'
  grep -q '^zonekeeper: published: ' err
  test ! -e published/b.example.zone
  test ! -e old/b.example.zone
  if [ -e old ]; then
    "$PROGRAM" publish zones old --reload true > out
    grep -qx 'a.example: reloaded' out
  fi
done
test ! -e published

# A zone that wasn't reached has kept its serial, and the one in hand is shown to be owed a reload.
start_again
save b.example 1
publish 0 true
save a.example 1
save b.example 2
publish 2 'mv published old; false'
if "$PROGRAM" status old a.example b.example > out; then exit 1; fi
expect_file out "a.example: serial 42 is in service
a.example: every old answer should have expired
a.example: the copy hasn't been reloaded
b.example: serial 42 is in service
b.example: every old answer should have expired"
"$PROGRAM" publish zones old --reload 'test ! -e published' > out
expect_file out 'a.example: no change, so serial 42 stays in service
a.example: reloaded
b.example: published serial 43 (1 added, 1 removed)
b.example: reloaded
b.example: every old answer should have expired'
"$PROGRAM" status old > out

# After 30 seconds it's stopped, with all that it started, and the other zones go on.
start_again
save a.example 1
save b.example 1
publish 1 'test "$ZONE" = b.example && exit
  echo waiting >&2; trap "" TERM; setsid sleep 60 & echo $! > child; wait'
expect_file err 'a.example: reload failed: it was still running after 30s, so it was stopped: waiting'
grep -qx 'b.example: reloaded' out
is_gone child
