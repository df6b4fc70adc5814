#!/bin/sh
# Runs the built watcher, $PROGRAM, with real files, inotify and signals.
set -eu

# Waits up to 30 seconds for a command to succeed.
wait_for() {
  for _ in $(seq 300); do
    if "$@"; then return; fi
    sleep 0.1
  done
  echo "still not true: $*"
  cat log
  exit 1
}

top() { printf '$TTL 1h\n@ SOA ns.example.net. admin 41 2h 30m 2w 1s\n@ NS ns.example.net.\n'; }
zone() { top; echo "www 1s A $1"; }

source=zones/example.com.zone
copy=out/example.com.zone
serves() { grep -qs "SOA .* $1 " $copy && grep -q "A $2\$" $copy; }

mkdir zones
zone 192.0.2.1 > $source
timeout 200 "$PROGRAM" watch zones out --settle 200ms > log 2>&1 &
watcher=$!
trap 'kill $watcher 2> /dev/null || true' EXIT
wait_for serves 42 192.0.2.1

# Editors save in place, or by a rename, or by moving the old file aside first.
zone 192.0.2.2 > $source
wait_for serves 43 192.0.2.2
zone 192.0.2.3 > zones/.new; mv zones/.new $source
wait_for serves 44 192.0.2.3
mv $source $source~; zone 192.0.2.4 > $source
wait_for serves 45 192.0.2.4

# A slow writer's first part is a sound zone by itself, and still isn't published.
exec 3> $source
top >&3
wait_for grep -q 'still being written' log
serves 45 192.0.2.4
echo 'www 1s A 192.0.2.5' >&3
exec 3>&-
wait_for serves 46 192.0.2.5

# Neither a comment nor a mistake touches the copy.
before=$(stat -c '%i %y' $copy)
echo '; a comment' >> $source
wait_for grep -q 'no change, so serial 46' log
zone 192.0.2 > $source
wait_for grep -q "example.com.zone:4: '192.0.2' isn't an IPv4 address" log
test "$(stat -c '%i %y' $copy)" = "$before"

# An edit behind a link has no event under the zone's name, and may keep the size and the time.
zone 192.0.2.6 > zones/shared; ln -sf shared $source
wait_for serves 47 192.0.2.6
zone 192.0.2.7 > zones/shared
wait_for serves 48 192.0.2.7
zone 192.0.2.9 > other; touch -r zones/shared other; cp -p other zones/shared
wait_for serves 49 192.0.2.9

# One by a name outside the folder has no event at all, so the sweep has to find it.
ln zones/shared outside
zone 192.0.2.7 > other; touch -r zones/shared other; cp -p other outside
wait_for serves 50 192.0.2.7

wait_for grep -q 'example.com: every old answer should have expired' log

# A shared file in a new subfolder is followed, and held back while it's open.
{ top; echo '$INCLUDE common/www.inc'; } > zones/example.org.zone
wait_for grep -q "example.org.zone:4: 'common/www.inc' can't be included" log
mkdir zones/common
exec 3> zones/common/www.inc
echo 'www A 192.0.2.8' >&3
wait_for grep -q "common/www.inc: it's still being written (included by example.org.zone)" log
test ! -e out/example.org.zone
exec 3>&-
wait_for grep -qs 'A 192.0.2.8$' out/example.org.zone
rm -r zones/common
wait_for grep -q 'example.org: no usable source' log

kill -TERM $watcher
status=0
wait $watcher || status=$?
test $status = 143

# A watcher whose folder is gone says so, and doesn't sit there looking healthy.
timeout 60 "$PROGRAM" watch zones out --settle 200ms > second.log 2>&1 &
watcher=$!
wait_for grep -qs 'no change, so serial 50' second.log
mv zones elsewhere
status=0
wait $watcher || status=$?
trap - EXIT
test $status = 2
serves 50 192.0.2.7
