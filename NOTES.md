# Notes

## Open questions
None.

## Rules that always hold
1. Reordering records, changing comments or spelling a record another way never raises the serial.
2. Whatever serial a source has, every published change raises the serial, as a secondary compares serials, and nothing else does. No serial stands for two different sets of records, even after a crash. That needs the ledger or the copy to be kept: README.md says what to do after a restore.
3. A broken, contradictory, half-saved or missing file leaves the last good copy in service. A source that stops in the middle of a line never reaches service.
4. The published copy is always whole, and means just what the engineer's file meant.
5. An old answer's expiry comes from the lifetime it had when it was published, and no later edit brings it forward. No retry gives it less than the lag that the change was published with.
6. Nobody is told that the old answers have expired while a cache may still hold one, and the all-clear doesn't wait for an answer that never changed. A ledger that's made again gives no all-clear before its copy's longest lifetime has passed. README.md's limits say which answers the keeper can't know of.
7. The engineers' own files are never written.
8. A zone means just what it would with its included and generated records written out. Rewriting it with or without the directives never raises the serial.
9. A copy has what all of the zone's files held at one moment. While any is broken, missing or being written, the last good copy stays.
10. Once a shared file has settled, every zone that includes it is brought up to date, or is reported as not.
11. No file is included from outside the folder of the zone's source.
12. With `--reload`, every new copy is reloaded or is reported as not. If the keeper is killed first, its next run with the option sees to that. `status` never exits with 0 while a zone that it reports on is owed a reload.
13. No part of a zone's name is ever run as a command.
14. A run keeps to the published folder that it began with. Once that's moved, removed or replaced, no further zone is published or reloaded, nothing is made or written in its place, and the run names the folder and exits with 2.
15. No zone is given a second history under another spelling of its name, whether by case, escapes or a final dot. A source with no copy or ledger of its own is refused while another source, copy or ledger names its zone.

## Other rules
**Files**
- A source is `ZONE.zone`, directly in the folder. Other names, hidden files and subfolders are ignored, unless a zone includes them. Write a slash in a zone's name as `\047`. The history goes by the file's name, so a file that's renamed for another zone starts anew.
- A source that's refused for another spelling has its own mistakes reported too. The message names one of the other's files: its source, or else its copy, or else its ledger. A subfolder or a link to nothing is no source, and a file without the keeper's first line is no copy. Two spellings that both have a history both go on. `watch` reports a clash once for each save, or when the file to blame changes, and looks for its end every 10 s.
- In what's printed, each ASCII control character in the name of a zone, a file or a folder is written as `\DDD`. A backslash is left as it is, so two files that spell one zone's name in those two ways print alike. An unknown option or command is quoted with `\xHH`.
- A source may be a link to a file in the same folder. A save of that file counts as one of the source. Edits that inotify misses, as over NFS or by a name outside the folder, are found within 10 s, even if they keep the file's size and time.
- A file counts as half-saved while it's open for writing, under any of its names. Linux only tells that to root and the file's owner, so the keeper has to run as one of those. For anyone else, `watch` goes by the writes and closes that it has seen in and below the sources' folder, and `publish` can't tell.
- A source with no final line feed is refused for that alone, and its other mistakes are reported once it has one. An empty one is refused for having no SOA. A copy needs no final line feed.
- Removing a source isn't an error, and leaves its copy. To retire a zone, remove its copy and its ledger too.
- After a failure such as a full disk, `watch` tries that zone again every 30 s. It exits with 2 if the sources' folder is moved or removed.
- If the published folder goes during a run, the zone in hand may be finished in the old one, but it isn't reloaded. A reload that was running just then is reported as failed and stays owed, since the server may have loaded another folder's copy. A move that's undone before the keeper next looks isn't noticed, and an idle `watch` looks every 10 s.
- A link in the published folder has to stay inside it. A copy or a ledger that's a link is read, but can't be replaced.
- Only one keeper may publish to a folder at a time, and it can't be the sources' folder. A folder with ledgers can't be the sources, which catches the two being swapped. If some other folder of sources is named as the published one, any file there that has the keeper's first line is taken for a copy.

**Reading**
- A record needs its own TTL, or a `$TTL` above it. Taking the previous record's, as RFC 1035 does, would make order matter.
- TTLs and the SOA's other fields are part of the meaning. The case of names and exact repeats aren't. Copies are sorted, have lower-case names and leave out the comments.
- Each copy is read back before anything is saved. If it wouldn't give the same records, which only a bug can cause, that zone's publication fails and the last good copy stays.
- A line ends with LF or CR LF. A word after a lone CR is refused, except inside parentheses. A comment runs on to the LF.
- Base64 needs its padding and the usual alphabet. A key that was cut at a multiple of four characters can't be told from a whole one.
- Only class IN is read. src/kinds.stet lists the types that are known by name. Others, such as LOC, are written as `TYPE29 \# LENGTH HEX`.
- These are contradictions: no SOA or a second one, no NS at the top, a name outside the zone, a CNAME beside other records, two CNAMEs or DNAMEs at a name, a loop of CNAMEs, different TTLs for one name and type, a null MX beside another, an NS, MX or SRV whose host in this zone is an alias, is below a DNAME or has no address, missing glue, a record other than an address hidden by a delegation, any below a DNAME, a DS with no delegation, and a wildcard NS or DNAME. A CNAME to a missing name is allowed, and so is an alias that loops through a DNAME.

**Included files**
- FILE has the same escapes as any other word, and messages name it as the `$INCLUDE` line does. It may go through `..` or a link, so long as it never leaves the folder. A file is within itself under any of its names.
- A half-saved included file holds back its zone, and is named in the report. One that's cut short is reported alone, without the zone's other mistakes. Both can happen even if it's named below a line that passes a limit.
- After a file that can't be included, reading goes on, but no record is blamed for lacking a `$TTL`, which that file may have set. A stray quote or parenthesis ends only its own file.
- A mistake in a file that's included twice is reported once, unless its words differ.
- `watch` follows a refused zone's `$INCLUDE` lines even past a stray quote or in a cut-short file. It tries a zone with an unreadable file again every 30 s.
- `watch` watches every subfolder of the sources but the published one. If Linux has too few watches for that, it says so and starts again with none of them, and their saves are then found within 10 s.

**Generated records**
- OFFSET may have a sign, and the sum may pass 2147483647. A number that's longer than WIDTH isn't cut. Only NAME and VALUE have numbers put in.
- A `;` that would begin a comment inside a quoted VALUE is a mistake, even within parentheses. One that's escaped, or is inside inner quotes, is text.
- A line counts towards its limit even if it has another mistake.
- A published copy that someone has given either directive is a damaged one.

**Serials**
- The first copy has the next serial after the source's. So that has to be the one that's in service then.
- Whenever a new serial is due, it counts on from the source's if that's a larger number than both the copy's and the ledger's, and secondaries would take the result as higher than both. Otherwise the source's is ignored, with no warning. Editing it alone publishes nothing. A jump has no further limit.
- A serial in the form YYYYMMDDnn moves on to today's date in UTC, if every secondary would take that as higher. Otherwise it goes up by one. One that counts past a month's last day is no longer a date, and only counts up from then on.
- A copy that was removed or edited by hand is replaced at the zone's next sound save, or at the next start if the source is sound. If secondaries may have taken up the edit, the serial goes above it. If the edit moved the serial so far (about 2³¹) that none is above both it and the ledger's, changes are refused until the copy or the ledger is removed.
- A damaged copy or ledger, or a copy without the keeper's first line, stops that zone until it's mended or removed. A removed ledger is made again from the copy at the zone's next sound save or start, with a warning that earlier expiries are lost. Until then, `status` reports that it has none, and exits with 1, even if all of `.ledgers` is gone. It takes a `.zone` file that it can't read for a copy. With no zone named, a folder that has neither copies nor `.ledgers` gives 2.

**Reloading**
- Each `published serial` line calls for a reload, even if it only puts back a copy, makes a lost ledger again or finishes a publication that was cut short. A kill may make a reload run twice.
- A failed reload holds back the all-clear, since the server is still giving out the old answers. So someone who reloads by hand and drops the option gets none until a run with it succeeds.
- A run without the option calls for none, and forgets none that's owed. One success covers all of a zone's earlier failures.
- A retry that has no line with the serial to follow prints `ZONE: serial N is in service` before `reloaded`. In `watch`, the 30 s count from the end of the last try, and a save that publishes nothing doesn't bring the next one forward.
- While the copy is missing or damaged, a retry is reported as failed, and nothing is run. If the ledger can't be read, or a success can't be saved in it, that's reported as `can't keep track of reloads`, and is tried again like a failure.
- `status` shows an owed reload even if the copy is unfinished, missing, edited or damaged.
- A command that's only blanks counts as empty. It has no terminal, and doesn't get the variables whose names begin with `STET_`.
- A command that's stopped gets SIGTERM, and SIGKILL a second later, as does all that it started. What it leaves running when it exits is left alone and isn't waited for, but its standard error is closed.
- The line of errors that's shown is the first that isn't blank, up to 64 KiB of it.

**Expiry**
- Lifetimes count from the moment that the copy is in place, or from its reload if one is called for, plus `--lag` (0 unless given). The SOA's old serial is no old answer.
- Answers that wait for a reload get the largest lag of the run that reloads and of the zone's publications that are still waiting, with or without `--reload`. A retry that fails adds none. A publication that was cut short keeps its lag in the same way. A ledger from before lags were kept has none.
- "No such record" lasts for the lesser of the old SOA's TTL and its minimum.
- A record counts as changed if its TTL has, or if another of its name and type has. Once noted, it stays so even if a later save puts it back. A version whose publication was cut short counts as given out, and so does the ledger's last one when the copy is missing, stale or edited.
- For a delegation, only this zone's own records are counted, and not the child zone's answers, even when the delegation is removed. Answers from before the first publication aren't counted.
- Times go by the machine's clock, and are printed in UTC, rounded up to a second.
- For a lost ledger, the SOA's own TTL counts towards the longest, and its other fields don't. If the copy is gone too, the next publication is taken for the first, with no warning.
- An all-clear that fell due while the watcher was stopped is given when it starts, and one that fell due while the copy was missing is given when it's put back. A crash, or an old TTL of 0, may make it come twice.
