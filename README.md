# zonekeeper

Watches a folder of hand-edited DNS zone files on Linux. When a save changes what a zone means, it publishes a copy with a higher serial, and says how long the old answers may linger in caches. Reordering and comments change nothing, and a broken file leaves the last good copy in service.

Build it with `stet release -o out/zonekeeper`, and put `out/` on your PATH.

## Using it
Name each file for its zone, and point your name server at the published copies.

```sh
mkdir zones
cat > zones/example.com.zone <<'END'
$TTL 1d
@    SOA ns admin 41 2h 30m 2w 10m
     NS  ns
ns   A   192.0.2.53
www  A   192.0.2.1
END
zonekeeper watch zones published &
sleep 2
sed -i 's/^www.*/www 5m A 192.0.2.2/' zones/example.com.zone
sleep 2
zonekeeper status published
kill $!
```

The old address was given out with a lifetime of a day, so its new five minutes don't help yet:

```text
example.com: serial 43 is in service
  www.example.com. A 192.0.2.1: TTL 1d, until 2027-01-09T09:00:04Z (in 1d)
example.com: old answers may linger until 2027-01-09T09:00:04Z (in 1d)
```

| Command | What it does |
|-|-|
| `watch SOURCES PUBLISHED` | Publishes each save once it's closed and has been left alone for `--settle` (1s). Announces when a zone's last old answer expires |
| `publish SOURCES PUBLISHED` | Publishes what has changed, and exits |
| `status PUBLISHED [ZONE...]` | Lists the old answers that may still be cached, including "no such record" and a wildcard's |
| `check FILE...` | Only looks for mistakes |

Give `watch` and `publish` the time that your slowest server takes to follow a new copy, as in `--lag 5m`, and it's added to each expiry.

The exit code is 1 if a zone was refused, wasn't reloaded or couldn't be handled, and 2 if the command couldn't run. Keep the published folder, with its `.ledgers/`: that's where the serials and expiries are. If it's moved, removed or replaced during a run, the keeper goes on to no other zone, and exits with 2. A control character in a name is printed as a zone file would have it, such as `\010` for a line feed. [NOTES.md](NOTES.md) has the finer rules.

## Reloading the name server
```sh
zonekeeper watch zones published --reload 'rndc reload "$ZONE"'
```

With `--reload`, `watch` and `publish` run the command once each new copy is in place. It's run by `sh -c`, in the keeper's folder, with its environment and no input. `ZONE` holds the source's name without `.zone`. Without the option, nothing is run.

```text
example.com: published serial 43 (1 added, 1 removed)
example.com: reloaded
example.com: old answers may linger until 2027-01-09T09:00:04Z (in 1d)
```

It fails unless it exits with 0 within 30 s. The copy then stays, the other zones go on, and standard error gets the reason, with the first line of the command's own errors:

```text
example.com: reload failed: it exited with 1: rndc: connect failed: 127.0.0.1#953: connection refused
```

A reload that failed, or was cut off by a kill, is tried again until it succeeds, whatever state the source is in: once by each `publish` with the option, and by `watch` at its start and every 30 s. Until then the server is still giving out the old answers, so they have no expiry. Their lifetimes count from the reload, with the largest `--lag` of the run that reloads and the publications that waited for it. `status` exits with 1 while a reload is owed, and if no old answers wait for it, adds `example.com: the copy hasn't been reloaded` to the zone's lines.

If you've reloaded by hand instead, say so with `publish SOURCES PUBLISHED --reload true`. **That publishes every zone that has changed, and vouches for every zone.** Each is taken to be reloaded, its expiry starts, and no later run tells the server. So reload all of the zones by hand, and again if that run publishes anything.

**A process that the command leaves running must have its errors redirected,** as in `named 2>>named.log &`. The keeper closes the command's standard error when the command exits, so such a process would die at its first message.

## Shared files and ranges
```text
$INCLUDE common/mail.inc
$INCLUDE "common/office.inc" north
$GENERATE 1-50 pool-${0,3} A 192.0.2.$
$GENERATE 2-8/2 shop$ 5m IN MX "10 mx$.example.net."
```

Either directive may be in lower case. A copy has the records written out, so rewriting a zone with or without them doesn't raise its serial.

**`$INCLUDE FILE [ORIGIN]`** reads FILE in place of the line.
- FILE is relative to the folder of the zone's source, even in an included file. It can't be absolute, or leave that folder by `..` or a link. It can't be empty, or be within itself.
- The file starts with the current `$TTL`, name for indented records and origin, which ORIGIN replaces. Afterwards the origin and name are as before, but its `$TTL` carries on.
- A mistake in it is reported as `common/mail.inc:3: MESSAGE (included by example.com.zone)`.
- `watch` takes its saving, creation or removal for a save of every zone that includes it, and reads a zone once all of its files have been left alone for `--settle`.

**`$GENERATE START-STOP[/STEP] NAME [TTL] [IN] TYPE VALUE`** stands for a record for each number from START up to and including STOP. All three are from 0 to 2147483647, and STEP is at least 1.
- In NAME and VALUE, `$` is the number. `${OFFSET[,WIDTH[,BASE]]}` adds OFFSET, and pads with zeros to WIDTH, at most 255. BASE is `d`, `o`, `x` or `X`. The result can't be negative. `$$` and `\$` are a dollar sign.
- VALUE is one word. Quotes around it are dropped, and `\"` inside them becomes a quote. So a TXT string with a space or a `;` needs both kinds, as in `"\"pool $; spare\""`. A `;` that would begin a comment there is a mistake.

## Renaming a source
A zone's history goes by its file's name. So a source with no copy or ledger of its own is refused while another source, copy or ledger spells the same zone another way, by case, escapes or a final dot:

```text
example.com.zone: it names the same zone as published/Example.com.zone
```

A spelling that has a history goes on as before, and `watch` takes up the refused one once the clash has ended. To change a spelling and keep the serial and the expiries, stop the keeper and rename all three files:

```sh
mv zones/Example.com.zone zones/example.com.zone
mv published/Example.com.zone published/example.com.zone
mv published/.ledgers/Example.com.json published/.ledgers/example.com.json
```

Then point your name server at the renamed copy, and start the keeper again. Don't end a clash by removing the old copy and ledger: the count would start again from the source's serial, and the old answers would be forgotten.

## After a restore
The keeper can't notice that the published folder was restored from a backup while it was stopped. It would count on from the backup's serial, which secondaries may already have or have passed. So before you start it again, for each zone:

1. Find the highest serial that any of your servers has, and set the source's serial to that or more.
2. Make sure that the source's records differ from the restored copy's, if only in a TTL. Editing the serial alone publishes nothing.
3. Remove the zone's ledger, `.ledgers/ZONE.json`. It knows nothing of the edits since the backup, so its all-clear could come early. The new one waits for the copy's longest TTL, and forgets what the old one had, so first note any later expiry that `status` lists.

The next publication then counts on from the source's serial, so 50 gives 51. That goes for any change whose source has a larger number than both the copy and the ledger, unless it's so far ahead (about 2³¹) that secondaries would take it for a lower one. Then it's ignored.

## Limits
- The keeper can't notice a mistyped serial. If it's larger and in reach, the next change counts on from it, and lowering it again does nothing. Each serial is only compared with the one before, so a secondary that misses jumps of 2³¹ or more in all won't fetch the result.
- A source or an included file has to end with a line feed, even after a comment or blanks, or it's refused as possibly cut short. A cut at a line's end can't be noticed: if what's left is a sound zone, it's published.
- A published folder that's being emptied, as by `rm -r`, hasn't gone yet. A zone that's published just then is taken to have lost its copy or its ledger.
- A lost ledger is made again from the copy. Earlier answers are then taken to linger for the longest TTL in that copy, from that publication plus the lag, and `status` lists them as `answers from before the ledger was lost`. An earlier TTL may have been longer, and then the all-clear comes early.
- Reloads run one at a time, so each one that hangs holds up the other zones, and their retries, for 30 s.
- An owed reload is kept in the zone's ledger. If that's lost, the zone is reloaded when it's made again, but only if that run has `--reload`.
- Versions of the keeper from before the lag was kept in a ledger take this one's ledgers for damaged, even if `--lag` was never used.
- Expiry counts from when the copy is in place, or has been reloaded, plus `--lag`. If a server takes longer than that to follow, the all-clear comes early. The SOA's old serial is no old answer, so caches may still show it after the all-clear.
- Answers from before the first publication aren't counted, and nor are a child zone's, even when its delegation is removed. Either may outlast the all-clear.
- Run the keeper as root or as the files' owner. Linux tells nobody else that a file is still open for writing, so as another user it may publish one that's half saved.
- An alias that loops through a DNAME is allowed. It's published, and the names in the loop won't resolve.
- A zone may follow 1,000 `$INCLUDE` lines and generate 1,000,000 records, repeats counted. The line that would pass either limit is a mistake, and reading stops there. Their size in bytes has no limit.
- A zone's files are read twice, and taken to be of one moment if their contents, times and inodes are the same both times. Files that are swapped out and back in step with both readings can't be noticed.
- A source that's directly in `/` can't include files.
- Files with signatures are refused.

## What's proved
Most of these are about records that have already been read. "In service" means in the published copy, whether or not a server has loaded it.

The proofs go by the ledger and the copy as the keeper finds them, so they don't cover an edit to the copy that's gone by then. If a ledger is removed, or rolled back to a backup, the all-clear may come early and an owed reload may be forgotten. If the copy goes with it, a serial may be used twice.

**Serials** (src/ledgers.stet)
- A save with the records that are in service keeps the serial, unless a publication was cut short, or someone has tampered with the copy or the ledger.
- What's chosen for publishing has exactly the save's records. Without a sound file, nothing is chosen but what's already in service.
- A version that differs from the copy has a higher serial than the copy, as secondaries compare them, even across the wrap at 2³². The same goes for the ledger's last version. Choosing a serial fails only if none is higher than both.
- So while a ledger is kept, no serial is given to two sets of records, until the count has gone all the way round. A few large jumps in the source's serial can take it round.
- The first serial is above the source's. So is a later one, if the source's is a larger number than the copy's and the ledger's, and isn't too far ahead for secondaries to follow. Otherwise the source's is ignored. Editing it alone never raises the serial.
- Just which number is chosen, such as today's date, is only tested.

**Old answers** (src/ledgers.stet and src/old_answers.stet)
- Every removed or changed record is noted with the TTL that it had, and so are the others of its name and type, and an SOA that changed in more than its serial. That holds for the copy and for the ledger's last version, even if the copy is missing, stale or edited.
- When a ledger is made again from a copy, the lost answers are noted with exactly the longest TTL in that copy, its SOA's included.
- Only three other kinds of answer can be noted, each with the lifetime that the old zone gave it. Whether one of these is really needed, or is missing, is only tested.
  - A record below a new delegation.
  - A wildcard's record, for a name that's new.
  - A "no such record", where a type was added, a name was removed or the lifetime of such answers fell.
- A noted answer expires after exactly its lifetime plus the lag. That counts from the publication, or from the reload if one is called for. The lag is the largest given to the publications that were still unfinished or waiting for that reload, or to the run that reloaded them. Later publications don't drop an answer early.
- A ledger gives the all-clear exactly when publishing has finished and all its noted answers have expired. `status` and the watcher's announcement report from it only after finding that the copy agrees.

**From the decision to the disk** (src/main.stet, src/keeper.stet, src/sources.stet and src/published.stet)
- The choice is made from the zone's own source, ledger and copy.
- A source is published only after a search for other spellings of its zone has reported no clash. The search itself is only tested.
- The choice is given the lag from the command line. Just what was chosen is saved, and a publication that doesn't fail has saved both files. The whole ledger is saved before the copy, and the time of publication is read after the copy is saved.
- A ledger that reads back at all has what was saved. No other code saves files, except to forget a ledger's expired answers or to note a reload.
- A run opens or makes the published folder once, and copies and ledgers are read and saved through that open folder. It's found to still have its name before each publication and each reload, and again before a reload is noted as done. That the run then ends with 2 is only tested.

**Reloading** (src/reloads.stet, src/keeper.stet, src/ledgers.stet and src/main.stet)
- The only program that's started is `sh -c` with the command line's `--reload`, unchanged, so no zone's name becomes part of the command. That the name arrives in `ZONE` is only tested. Your command can still run the name, if it hands `$ZONE` to another shell, as `ssh` and `eval` do.
- With the option, the ledger that's saved before a new copy says that it needs a reload. Later publications keep that mark, with or without the option.
- With the option, a publication that doesn't fail goes on to the reload, once both files are saved. That succeeds only if Stet's library reports an exit code of 0, and otherwise an error is printed.
- A reload is noted as done only after it has succeeded, and the answers that wait for it have no expiry before then.
- `status` reports success only if none of the ledgers that it read is marked for a reload.
- A retry runs the command only if the ledger and the copy on the disk show that it's due, and then it reloads or prints an error. That `publish` and `watch` retry at all, after a failure or a kill, is only tested.

**Reading a zone's files** (src/snapshots.stet)
- Before a source or an included file is read, Linux is asked whether it, or the file that it links to, is open for writing. If Linux says that it is, it isn't read. Noticing a write that begins during the reading is only tested.
- An included file is opened only after Stet's library has found its name to stay inside the source's folder.
- A zone that includes files is checked only if two readings of them were the same. That the right files are read, and that this gives one moment's contents, is only tested.

**Cut-short files** (src/checks.stet)
- A zone isn't found sound if the last byte of its source, or of an included file that was read, isn't a line feed. So it's never chosen for publishing.

**Printing** (src/output.stet and src/main.stet)
- No line that the keeper prints has an ASCII control character inside it, so a name can't begin a line of its own. That leaves out what Stet itself prints: the help, mistakes in the command line and its own warnings. That such a character is printed in the form `\010`, and the rest unchanged, is only tested.

**Order** (src/proofs/record_order.stet)
- Swapping two neighboring records that each have their own name doesn't change the records that are read, unless an indented record follows, which takes the name above it. The proof starts from lines that are already split into words, and doesn't cover moving a `$INCLUDE` or `$GENERATE` line.

## What's checked on every call
- A copy is read back before it's saved, and isn't published unless that gives the chosen serial and records. That uses the keeper's own reader. The copies haven't been loaded by a real name server.
- The runtime refuses any write outside the published folder. That doesn't bind the reload command, which has all of the keeper's user's rights.

## What's only tested
- Reading and writing zone files: that comments and spelling don't change the records, that different values stay different, and that each accepted value passes the check above. src/spellings.tests tries every known type.
- What `$INCLUDE` and `$GENERATE` mean, their limits, and that `watch` follows each zone that includes a saved file.
- Finding contradictions, and other spellings of a zone's name.
- That `watch` notices each save, even one that keeps a file's size and time.
- Finding the old answers that aren't changed records. src/caches.tests compares the ledger with a model of caches, for expiries that are early, late or needless. It has wildcards, delegations, DNAME, DS, a lag for each run, lost, stale and edited copies, lost ledgers, failed reloads, and publications that stop part way.
- How the reload command is run and stopped, and that its own output isn't shown. test/reload.sh uses a real shell, but no real `rndc`.
- That a sound save gets as far as being published, that the all-clear is ever announced, settling, noticing an open file where Linux won't say, holding the lock, leaving the sources alone when the folders are mixed up, recovery from kills, power cuts and full disks, the exit codes, and the words that are printed.

A change to a zone of a million records took 12 s and 1.6 GB, during which other zones wait. `--reload` adds about a quarter to that, since the ledger is saved once more. Looking over 5,000 small zones took 0.3 s, or 1.1 s if each includes a file.
