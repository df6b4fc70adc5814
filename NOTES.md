# Notes

## Open questions
None.

## Rules that always hold
README.md's limits give the known exceptions.

1. A copy is always whole, and means just what the engineer's files did, with their included and generated records written out. A quoted `$GENERATE` VALUE's parentheses are an exception.
2. Every published change raises the serial, as a secondary compares serials, whatever serial the source has. Nothing else does: not reordering, comments, another spelling, or rewriting with or without the directives. While the ledger or the copy is kept, no serial stands for two sets of records, even after a crash.
3. A copy has what all of its zone's files held at one moment. While any is broken, contradictory, half-saved, cut short in a line or missing, the last good copy stays in service.
4. An old answer's expiry comes from the lifetime that it had when it was published, and the lag that its change was published with. No later edit or retry brings it forward.
5. Nobody is told that the old answers have expired while a cache may still hold one that the keeper can know of. The all-clear doesn't wait for an answer that never changed, except that a ledger that's made again waits out its copy's longest lifetime.
6. The engineers' own files are never written, and no file is included from outside the folder of the zone's source.
7. Once a shared file has settled, every zone that includes it is brought up to date, or is reported as not.
8. With `--reload`, every new copy is reloaded or is reported as not. If the keeper is killed first, its next run with the option sees to that. `status` never exits with 0 while a zone that it reports on is owed a reload.
9. The keeper never runs any part of a zone's name as a command.
10. A run keeps to the published folder that it began with. Once that has lost its name, no further zone is published or reloaded, nothing is made or written in its place, and the run names the folder and exits with 2. A folder that `rm -r` is still emptying hasn't lost its name.
11. No zone is given a second history under another spelling of its name.

## Other rules
**Files**
- A source is directly in its folder. Other names, hidden files and subfolders are ignored, unless a zone includes them. A slash in a zone's name is written `\047`. A file that's renamed for another zone starts anew.
- A source may be a link to a file in the same folder, whose saves count as its own. Edits that inotify misses, as over NFS, are found within 10 s, even if they keep the file's size and time.
- Removing a source isn't an error, and leaves its copy. To retire a zone, remove its copy and its ledger too.
- A file is half-saved while it's open for writing, under any of its names. Where Linux won't say, `watch` goes by the writes and closes that it has seen in and below the sources' folder.
- A source with no final line feed is refused for that alone, even if it ends in a comment or blanks. An empty one is refused for having no SOA. A copy needs no final line feed.
- A source that's refused for another spelling has its own mistakes reported too. The message names the other's source, or else its copy, or else its ledger. A subfolder or a link to nothing is no source, and a file without the keeper's first line is no copy. Every spelling that has a history goes on. `watch` reports a clash once for each save, or when the file to blame changes, and looks for its end every 10 s.
- After a failure that needs no edit, such as a full disk or an unreadable file, `watch` tries that zone again every 30 s. It exits with 2 if the sources' folder itself is moved or removed.
- If the published folder loses its name, the zone in hand may be finished in it, but isn't reloaded. A reload that was running is reported as failed and stays owed. A move that's undone before the keeper next looks isn't noticed, and an idle `watch` looks every 10 s.
- A link in the published folder has to stay inside it. A copy or a ledger that's a link is read, but can't be replaced.
- Only one keeper may publish to a folder at a time, and it can't be the sources' folder. A folder with ledgers can't be the sources. Any zone's file in the published folder that has the keeper's first line is taken for a copy.
- In what's printed, each ASCII control character in a name is written as `\DDD`, and a backslash is left as it is. An unknown option or command is quoted with `\xHH`.

**Reading**
- A record needs its own TTL, or a `$TTL` above it, since taking the previous record's would make order matter.
- TTLs and the SOA's other fields are part of the meaning. The case of names and exact repeats aren't. Copies are sorted, have lower-case names and leave out the comments.
- A line ends with LF or CR LF. A word after a lone CR is refused, except inside parentheses. A comment runs on to the LF.
- Base64 needs its padding and the usual alphabet. A key that was cut at a multiple of four characters can't be told from a whole one.
- Only class IN is read. src/kinds.stet lists the types that are known by name. Others, such as LOC, are written as `TYPE29 \# LENGTH HEX`.
- These are contradictions: no SOA or a second one, no NS at the top, a name outside the zone, a CNAME beside other records, two CNAMEs or DNAMEs at a name, a loop of CNAMEs, different TTLs for one name and type, a null MX beside another, an NS, MX or SRV whose host in this zone is an alias, is below a DNAME or has no address, missing glue, a record other than an address hidden by a delegation, any below a DNAME, a DS with no delegation, and a wildcard NS or DNAME. A CNAME to a missing name is allowed.
- `$INCLUDE` and `$GENERATE` may be in lower case. Repeats count towards their limits, and so does a `$GENERATE` line with another mistake. The line that would pass a limit is a mistake, and reading stops there. Their size in bytes has no limit.

**Included files**
- FILE is relative to the source's folder even in an included file, and has the same escapes as any other word. It may go through `..` or a link that never leaves the folder. It can't be absolute or empty, or be within itself under any of its names. A source that's directly in `/` can't include files.
- The file starts with the current `$TTL`, name for indented records and origin, which ORIGIN replaces. Afterwards the origin and name are as before, but its `$TTL` carries on.
- A mistake in it is reported as `FILE:LINE: MESSAGE (included by SOURCE)`, with FILE as the `$INCLUDE` line has it. If it's included twice, the same words are reported once.
- A half-saved included file is named in the report, and one that's cut short is reported without the zone's other mistakes. Both can happen even if it's named below a line that passes a limit.
- After a file that can't be included, reading goes on, but no record is blamed for lacking a `$TTL`. A stray quote or parenthesis ends only its own file.
- A zone's files are taken to be of one moment if two readings find the same contents, times and inodes. Files that are swapped out and back in step with both can't be noticed.
- `watch` takes a file's saving, creation or removal for a save of every zone that includes it, and waits for all of a zone's files to settle. It follows a refused zone's `$INCLUDE` lines too, even past a stray quote or in a cut-short file.
- `watch` watches every subfolder of the sources but the published one. If Linux has too few watches for that, it says so, and saves in any subfolder are then found within 10 s.

**Generated records**
- START, STOP and STEP are from 0 to 2147483647, and STEP is at least 1. Only NAME and VALUE have numbers put in, and there `$$` and `\$` are a dollar sign.
- OFFSET may have a sign. The sum may pass 2147483647, but can't be negative. WIDTH is at most 255, and a longer number isn't cut.
- In a quoted VALUE, `\"` becomes a quote. A `;` that would begin a comment there is a mistake, even within parentheses. One that's escaped, or is inside inner quotes, is text.

**Serials**
- The first copy has the next serial after the source's. So that has to be the one that's in service then.
- A later change counts on from the source's serial if that's a larger number than both the copy's and the ledger's, and secondaries would take the result as higher than both. Otherwise the source's is ignored, with no warning.
- A serial in the form YYYYMMDDnn moves on to today's date in UTC, if every secondary would take that as higher. Otherwise it goes up by one. One that counts past a month's last day is no longer a date.
- A copy that was removed or edited by hand is replaced at the zone's next sound save or start. If secondaries may have taken up the edit, the serial goes above it. If no serial is above both it and the ledger's, changes are refused until one of the two is removed.
- A damaged copy or ledger stops its zone until it's mended or removed. So does a copy without the keeper's first line, or with `$INCLUDE` or `$GENERATE`.
- A removed ledger is made again at the zone's next sound save or start, with a warning. If the copy is gone too, that publication is taken for the first, with no warning.
- `status` exits with 1 for a copy that has no ledger, and takes a `.zone` file that it can't read for a copy. With no zone named, a folder that has neither copies nor `.ledgers` gives 2.

**Reloading**
- The command is run in the keeper's folder, with no input or terminal, and with the keeper's variables but for those that begin with `STET_`. One that's only blanks is refused.
- A command that's stopped gets SIGTERM, and SIGKILL a second later, as does all that it started. What it leaves running when it exits is left alone.
- Its output isn't shown, except that a failure has the first line of its errors that isn't blank, up to 64 KiB of it.
- Each `published serial` line calls for a reload, even if it only puts back a copy, makes a lost ledger again or finishes a publication that was cut short. A run without the option calls for none, and forgets none that's owed. One success covers all of a zone's earlier failures, and a kill may make a reload run twice.
- A reload is tried again whatever state the source is in, and by `watch` at its start. The 30 s count from the end of the last try, and a save that publishes nothing doesn't bring the next one forward. A retry that follows no line with the serial prints `ZONE: serial N is in service` before `reloaded`.
- While the copy is missing or damaged, a retry is reported as failed, and nothing is run. If the ledger can't be read, or a success can't be saved in it, that's reported as `can't keep track of reloads`, and is tried again.
- If no old answers wait for an owed reload, `status` adds `ZONE: the copy hasn't been reloaded`, even if the copy is unfinished, missing, edited or damaged.

**Expiry**
- Answers that wait for a reload, or for a publication that was cut short, get the largest lag of the publications that are still waiting and of the run that finishes them. A retry that fails adds none, and a ledger from before lags were kept has none.
- Old answers include a wildcard's, and "no such record", which lasts for the lesser of the old SOA's TTL and its minimum.
- A record counts as changed if its TTL has, or if another of its name and type has. Once noted, it stays so even if a later save puts it back. A version whose publication was cut short counts as given out, and so does the ledger's last one when the copy is missing, stale or edited.
- A lost ledger's answers are listed as `answers from before the ledger was lost`, and count from when it's made again. The SOA's own TTL counts towards the copy's longest, and its other fields don't.
- Times go by the machine's clock, and are printed in UTC, rounded up to a second.
- An all-clear that fell due while `watch` was stopped is given when it next reads the zone, and one that fell due while the copy was missing is given when that's put back. A crash, or an old TTL of 0, may make it come twice.
