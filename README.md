# zonekeeper

Watches a folder of hand-edited DNS zone files on Linux. When a save changes what a zone means, it publishes a copy with a higher serial, and says how long the old answers may linger in caches. Reordering and comments change nothing, and a broken file leaves the last good copy in service.

Build it with `stet release -o out/zonekeeper`, and put `out/` on your PATH.

## Using it
Name each file for its zone, and point your name server at the published copies.

```sh
mkdir zones
cat > zones/example.com.zone <<'END'
$TTL 1d
@    SOA ns admin 41 2h 30m 2w 10m
     NS  ns
ns   A   192.0.2.53
www  A   192.0.2.1
END
zonekeeper watch zones published &
sleep 2
sed -i 's/^www.*/www 5m A 192.0.2.2/' zones/example.com.zone
sleep 2
zonekeeper status published
kill $!
```

The old address was given out with a lifetime of a day, so its new five minutes don't help yet:

```text
example.com: serial 43 is in service
  www.example.com. A 192.0.2.1: TTL 1d, until 2027-01-09T09:00:04Z (in 1d)
example.com: old answers may linger until 2027-01-09T09:00:04Z (in 1d)
```

| Command | What it does |
|-|-|
| `watch SOURCES PUBLISHED` | Publishes each save once it's closed and has been left alone for `--settle` (1s). Announces when a zone's last old answer expires |
| `publish SOURCES PUBLISHED` | Publishes what has changed, and exits |
| `status PUBLISHED [ZONE...]` | Lists the old answers that may still be cached, including "no such record" and a wildcard's |
| `check FILE...` | Only looks for mistakes |

The keeper doesn't reload your name server. Give `watch` and `publish` the time that your slowest server takes to follow a new copy, as in `--lag 5m`, and it's added to each expiry.

The exit code is 1 if a zone was refused or couldn't be handled, and 2 if the command couldn't run. Keep the published folder, with its `.ledgers/`: that's where the serials and expiries are. Files with `$INCLUDE`, `$GENERATE` or signatures are refused. [NOTES.md](NOTES.md) has the finer rules.

## What's proved
These are about records that have already been read, in src/ledgers.stet unless another file is named.
- A save with the records that are in service keeps the serial, unless someone has tampered with the copy or the ledger.
- What's chosen for publishing has exactly the save's records. If it differs from the copy in service, its serial is higher as secondaries compare them, even across the wrap at 2³². For a copy whose serial is behind the ledger's, that's checked on every call instead, and the save is refused if it wouldn't hold.
- Without a sound file, nothing is chosen but what's already in service.
- Every removed or changed record but the SOA is noted with the TTL that it had, and expires that long after publication, plus the lag. Later publications don't drop it early.
- A ledger gives the all-clear exactly when publishing has finished and all its noted answers have expired.
- The ledger is saved before the copy, and the time of publication is read after the copy is saved (src/published.stet). No other module writes files.

## What's only tested
- Reading and writing zone files, including that order, comments and spelling don't change the records, and finding contradictions. The copies haven't been loaded by a real name server.
- Finding the other old answers: "no such record", a wildcard's, the SOA, and records outdated by a new neighbor or delegation. src/caches.tests compares most of these with a model of caches.
- That what was chosen is what reaches the disk.
- Settling, locking, recovery from kills, power cuts and full disks, and all that's printed.

A change to a zone of a million records took 12 s and 1.6 GB, during which other zones wait. Looking over 5,000 small zones took 0.3 s.
