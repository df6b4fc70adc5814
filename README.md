# zonekeeper

zonekeeper is a Linux program for people who edit DNS zone files by hand. Secondary name servers notice an edit only when the zone's serial number rises, so zonekeeper raises it whenever you save different records. Reordering records or changing comments doesn't raise it. zonekeeper also tells you how long caches may go on giving out the old answers, and gives an all-clear when the last one should have expired.

It works with three kinds of file:

- A **source** is a zone file that you edit. It's named for its zone, as `zones/example.com.zone` is.
- A **copy** is the checked and renumbered zone file that zonekeeper publishes, such as `published/example.com.zone`. Point your name server at it. While a source is broken, the last good copy stays.
- A **ledger** is zonekeeper's record of a zone's last version and its old answers, such as `published/.ledgers/example.com.json`. Keep the ledgers and the copies, since they hold the serials and expiries.

## Running it
Build the program in this folder, and put it on your PATH:

```sh
stet release -o out/zonekeeper
export PATH="$PWD/out:$PATH"
```

Then try this in an empty folder. It starts the watcher, changes an address, and asks about the old one.

```sh
mkdir zones
cat > zones/example.com.zone <<'END'
$TTL 1d
@    SOA ns admin 41 2h 30m 2w 10m
     NS  ns
ns   A   192.0.2.53
www  A   192.0.2.1
END
zonekeeper watch zones published &
sleep 2
sed -i 's/^www.*/www 5m A 192.0.2.2/' zones/example.com.zone
sleep 2
zonekeeper status published
kill $!
```

The watcher prints the first three lines, and `status` prints the rest. Your times will differ. The old address was given out with a lifetime (TTL) of a day, so the new five minutes don't help yet.

```text
example.com: published serial 42 (4 records)
example.com: published serial 43 (1 added, 1 removed)
example.com: old answers may linger until 2027-01-10T09:00:04Z (in 1d)
example.com: serial 43 is in service
  www.example.com. A 192.0.2.1: TTL 1d, until 2027-01-10T09:00:04Z (in 1d)
example.com: old answers may linger until 2027-01-10T09:00:04Z (in 1d)
```

There are four commands:

- `watch SOURCES PUBLISHED` publishes each save once the file is closed and has been left alone for `--settle`, which is 1s unless you give it.
- `publish SOURCES PUBLISHED` publishes what has changed, and exits.
- `status PUBLISHED [ZONE...]` lists the old answers that may still be cached.
- `check FILE...` only looks for mistakes.

Give `watch` and `publish` the time that your slowest server takes to follow a new copy, as in `--lag 5m`, and they add it to each expiry. The exit code is 1 if a zone was refused, wasn't reloaded or couldn't be handled, and 2 if the command couldn't run. [NOTES.md](NOTES.md) has the finer rules.

## Reloading the name server
With `--reload`, `watch` and `publish` run your command by `sh -c` after each new copy, with the zone's name in `ZONE`:

```sh
zonekeeper watch zones published --reload 'rndc reload "$ZONE"'
```

The command has to exit with 0 within 30 seconds. Otherwise the failure is reported, the other zones go on, and the reload stays owed. Each `publish` with the option tries it again, and `watch` does so every 30 seconds. The old answers don't start to expire until it succeeds, and `status` exits with 1 until then.

- If you've reloaded by hand, say so with `publish SOURCES PUBLISHED --reload true`. **That publishes every zone that has changed, and takes every zone to be reloaded,** so no later run tells the server. Reload all of the zones by hand, and again if that run publishes anything.
- **A process that the command leaves running must have its errors redirected,** as in `named 2>>named.log &`, or it will die at its first message.
- **A zone's name can be run as code if your command hands `$ZONE` to another shell,** as `ssh` and `eval` do.

## Shared files and ranges
```text
$INCLUDE common/office.inc north
$GENERATE 1-50 pool-${0,3} A 192.0.2.$
$GENERATE 2-8/2 shop$ 5m IN MX "10 mx$.example.net."
```

`$INCLUDE FILE [ORIGIN]` reads FILE in place of the line. FILE is relative to the source's folder, and can't leave it.

`$GENERATE START-STOP[/STEP] NAME [TTL] [IN] TYPE VALUE` makes a record for each number from START up to and including STOP, which `$` stands for. `${OFFSET[,WIDTH[,BASE]]}` adds OFFSET and pads with zeros, in base `d`, `o`, `x` or `X`. VALUE is one word, and quotes around it are dropped. So text with a space, a `;` or parentheses needs inner quotes too, as in `"\"pool $; spare\""`.

## Renaming a source
A zone's history goes by its file's name. So a source with no copy or ledger of its own is refused while another source, copy or ledger spells the same zone differently, by case, escapes or a final dot. To change a spelling, stop zonekeeper and rename all three files:

```sh
mv zones/Example.com.zone zones/example.com.zone
mv published/Example.com.zone published/example.com.zone
mv published/.ledgers/Example.com.json published/.ledgers/example.com.json
```

Then point your name server at the renamed copy, and start zonekeeper again. **Don't remove the old copy and ledger instead.** The count would start again from the source's serial, and the old answers would be forgotten.

## After a restore
zonekeeper can't notice that the published folder was restored from a backup while it was stopped. It would count on from the backup's serial, which secondaries may already have passed. So before you start it again, do this for each zone:

1. Find the highest serial that any of your servers has, and set the source's serial to that or more. The next publication counts on from it, unless it's about 2³¹ or more ahead.
2. Make sure that the source's records differ from the restored copy's, if only in a TTL. Editing the serial alone publishes nothing.
3. Note any expiry that `status` lists, and then remove the zone's ledger, whose all-clear could come early. The new ledger forgets those expiries, and waits for the copy's longest TTL.

## Limits
**Serials and files**
- **Stop zonekeeper before you remove the published folder.** During a busy run, `rm -r` can fail because zonekeeper goes on writing there. Nearly all the remaining zones then start again from their sources' serials, and the exit code can still be 0. In one run, 576 of 600 zones went from 44 back to 42.
- A mistyped serial isn't noticed, and if it's larger, the next change counts on from it. Lowering it again does nothing. A secondary that misses jumps of 2³¹ or more in all won't fetch the result.
- A file has to end with a line feed, or it's refused as possibly cut short. A file that was cut at a line's end is published if what's left is a sound zone.
- Run zonekeeper as root or as the files' owner. Linux tells nobody else that a file is still being written, so another user may publish half of one.
- `publish` takes a source that's a broken link for a removed one, and exits with 0.
- Parentheses vanish from a quoted `$GENERATE` VALUE that has no inner quotes.
- A zone may follow 1,000 `$INCLUDE` lines and generate 1,000,000 records. Files with signatures are refused. An alias that loops through a DNAME is published, and won't resolve.

**Old answers**
- The all-clear comes early if a server takes longer than `--lag` to follow. It doesn't count the SOA's old serial, answers from before the first publication, or a child zone's answers, even when its delegation is removed.
- A lost ledger is made again from the copy, and waits for the copy's longest TTL. If an earlier TTL was longer, the all-clear comes early. An owed reload is lost too, unless the run that remakes the ledger has `--reload`.
- A ledger grows with each change until its old answers expire.
- Versions of zonekeeper from before ledgers kept the lag take this version's ledgers for damaged.

**Watching**
- If the folder above the sources is moved, `watch` keeps running, and complains every 10 seconds.
- If a link to the sources is swapped and its old target is removed, `watch` exits with 2.
- Stopping `watch` during a slow reload can print a stack trace, though the reload finishes.
- An all-clear that's due when `watch` starts isn't announced while that source is open for writing.
- Zones are handled one at a time, so each reload that hangs holds up the others for 30 seconds. A change to a million records took about 7 seconds and 1.3 GB.

## What's proved
These are proved for every input. They go by the records as they were read, and by the copy and the ledger as zonekeeper finds them. So they don't cover a history that was lost or rolled back.

- Saving the same records keeps the serial, unless a publication was cut short or someone has tampered with the copy or the ledger. Editing only the source's serial doesn't raise it.
- Changed records get a serial that secondaries take as higher than the copy's and the ledger's. No serial is given to two sets of records until the count has gone all the way round.
- What's published has exactly the source's records. A source that was found to be broken, to clash with another spelling or to lack a final line feed isn't published. A source or an included file isn't read if Linux says that it's open for writing.
- Swapping two neighboring records that each give their own name changes nothing, unless an indented record follows them. Splitting the lines into words, and moving a directive, are only tested.
- Every removed or changed record is noted with the TTL that it had. It expires after exactly that time plus the lag, counted from the publication or its reload, and no later edit shortens that.
- The all-clear is given only when a publication has finished and all the noted answers have expired.
- A new version is saved in the ledger before its copy is replaced. The published folder is checked to be still under its name before each publication and each reload.
- The only program that's started is `sh -c` with your `--reload` command, unchanged. With that option, a new copy stays marked as owed a reload until the command has succeeded, and `status` doesn't report success for a zone with that mark.
- A name can't forge a line of a report, since no line is printed with an ASCII control character in it. That leaves out the help, mistakes in the command line and Stet's own warnings.

Two more things are checked each time that the program runs. A copy isn't published unless it reads back as the same records, and zonekeeper itself is refused any write outside the published folder.

## What's only tested
- Tests cover reading and writing zone files, `$INCLUDE` and `$GENERATE`, and finding contradictions and other spellings.
- They cover just which serial is chosen, and finding the old answers that aren't changed records, such as "no such record" and a wildcard's.
- They cover whether `watch` notices each save, lets it settle, publishes it and announces the all-clear, and whether a failed reload is tried again.
- They cover running the reload command, keeping a second zonekeeper out, recovering from kills, power cuts and full disks, the exit codes, and the words that are printed.

No test uses a real name server. To check it all, run `stet prove --thorough` and then `stet test --thorough --scripts`.
