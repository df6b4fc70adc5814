#!/bin/sh
# Tests the output and exit codes of the built program, $PROGRAM. It runs in an empty folder.
set -eu

# Runs a command, saves what it prints in the files out and err, and checks its exit code.
expect_exit() {
  expected_code=$1
  shift
  code=0
  "$@" > out 2> err || code=$?
  if [ "$code" != "$expected_code" ]; then
    echo "$*: expected exit code $expected_code, but got $code: $(cat err)"
    exit 1
  fi
}

expect_text() {
  grep -qF -- "$2" "$1" || { echo "expected '$2' in $1, but got: $(cat "$1")"; exit 1; }
}

mkdir zones
cat > zones/example.com.zone <<'END'
$TTL 1h
@    SOA ns admin 41 2h 30m 2w 10m
     NS  ns
ns   A   192.0.2.53
www  5m A 192.0.2.1
END

expect_exit 0 "$PROGRAM" check zones/example.com.zone
expect_text out 'example.com: ok, 4 records'

# A file that's still open for writing isn't published, though its first part is a sound zone.
exec 3>> zones/example.com.zone
expect_exit 1 "$PROGRAM" publish zones published
expect_text err "it's still being written"
test ! -e published/example.com.zone
echo 'mail A 192.0.2.25' >&3
exec 3>&-
expect_exit 0 "$PROGRAM" publish zones published
expect_text out 'published serial 42 (5 records)'

# Nor is one that's reached through a link.
mv zones/example.com.zone zones/shared
for target in shared "$PWD/zones/shared"; do
  ln -sf "$target" zones/example.com.zone
  exec 3>> zones/shared
  expect_exit 1 "$PROGRAM" publish zones published
  expect_text err "it's still being written"
  exec 3>&-
  expect_exit 0 "$PROGRAM" publish zones published
  expect_exit 0 "$PROGRAM" check zones/example.com.zone
done
rm zones/example.com.zone

# An included file is held back in the same way, and is never one from outside the folder.
mkdir -p pool/common
{ cat zones/shared; echo '$INCLUDE common/a.inc'; } > pool/example.com.zone
exec 3> pool/common/a.inc
echo 'a TXT 1' >&3
expect_exit 1 "$PROGRAM" publish pool pool-out
expect_text err "common/a.inc: it's still being written (included by example.com.zone)"
exec 3>&-
expect_exit 0 "$PROGRAM" check "$PWD/pool/example.com.zone"
expect_text out 'ok, 6 records'
mv pool/common/a.inc private.inc
for target in ../../private.inc "$PWD/private.inc"; do
  ln -sf "$target" pool/common/a.inc
  expect_exit 1 "$PROGRAM" check pool/example.com.zone
  expect_text err "pool/example.com.zone:7: 'common/a.inc' can't be included: it's outside"
done
rm pool/common/a.inc
mkfifo pool/common/a.inc
expect_exit 1 "$PROGRAM" check pool/example.com.zone

# A link where a copy should be doesn't let the keeper write to the engineer's file.
cp published/example.com.zone zones/example.com.zone
echo 'new 60 TXT 1' >> zones/example.com.zone
cp zones/example.com.zone before
ln -sf ../zones/example.com.zone published/example.com.zone
expect_exit 1 "$PROGRAM" publish zones published
cmp before zones/example.com.zone

# A named pipe is refused, and not waited for.
mkfifo pipe.zone
expect_exit 1 "$PROGRAM" check pipe.zone

# Nor is it taken for a copy, so this folder has neither copies nor ledgers.
expect_exit 2 "$PROGRAM" status .

expect_exit 0 "$PROGRAM" --help
expect_text out usage
