# Reviews

## 2027-01-08, at 63c0e35
Two small bugs. Neither loses data, or gives a wrong serial or expiry.

Tried on the program from `stet build`, as root, with no real name server:
- **Reloads:** the command's environment, signals and streams, and commands that hang, stop themselves, flood their errors or leave a server running. Also 2,000 failing zones, two hanging ones beside a good one, and a ledger with no `reload` field.
- **Kills:** 2,400 runs of `publish` and `watch` with random edits, broken sources and failing reloads, of which 937 were killed. A stand-in server loaded the copies. No serial was reused, no reload was lost and no all-clear came before the reload.
- **Reading:** odd addresses and values, `;` and escapes in `$GENERATE`, 1,000 nested includes, a 247-character name, and an included folder swapped with a link to outside during 4,000 checks.
- **Watching:** trees moved in and out, pipes and link loops, a record moved between two files, and the published folder inside the sources.
- **Size:** a million generated records changed eight times, and a million added below a wildcard.

### Bugs
Both start from any sound `example.com.zone`.

1. **`watch` doesn't exit when the sources are moved with the folder above them.**
   - Input: `zonekeeper watch conf/zones published &`, and then `mv conf old`.
   - Right: it exits with 2, as NOTES.md says it does "if either folder is moved or removed". It does for `mv conf/zones old`, and when the folder above the published one is moved.
   - Seen: it was still running 23 s later, and printed `zonekeeper: conf/zones: no such file or folder` every 10 s. A supervisor would take it for healthy.
2. **Stopping `watch` during a slow reload prints a stack trace.**
   - Input: `zonekeeper watch zones published --reload 'sleep 10' & sleep 2; kill $!`, with nothing published yet.
   - Right: the reload finishes, and it ends with nothing on standard error, as it does with `sleep 3`. This is an ordinary stop.
   - Seen: after `example.com: reloaded`, standard error got `A task was canceled or timed out over 5 s ago, but it's still calling tasks.yield_now. End its loop when…` and 11 lines of stack. The reload was noted.

### For the owner to decide
Each was seen. They're within what README.md and NOTES.md allow, but could hurt a user. Worst first.

1. **`publish --reload true`, the README's advice after a reload by hand, vouches for every zone.** With `a.example` owed a reload and an unpublished edit in `b.example`, it published `b.example`, printed `b.example: reloaded` and started its expiry. No server had been told, and no later run tells it. Should there be a way to clear one zone, and publish nothing?
2. **A retry uses its own `--lag`.** A record with a TTL of 1m was changed under `--lag 1h`, and the reload failed. That same advice, which has no `--lag`, then gave an expiry in 1m and not 1h1m. Should the publication's lag be kept?
3. **What the command leaves running dies when it first writes an error.** With `--reload '(sleep 1; echo log >&2; touch alive) &'`, the keeper printed `reloaded`, and `alive` was never made. With `2>/dev/null` it was. A name server that's restarted that way could die at its first log line.
4. **A command that has a second shell runs the zone's name.** A source named `a;touch ran;b.zone` is accepted. With `--reload 'ssh ns1 echo reload "$ZONE"'`, and a stand-in for `ssh` that passes its words to a shell as `ssh` does, `ran` was made. The keeper's own shell is safe, but the ticket says "ever". Should such names be refused?
5. **`status` doesn't show a failed reload that has no old answers.** After a first copy, or added glue, with `--reload false`, it printed `serial 42 is in service` (43 for the glue) and the all-clear, and exited with 0. Should it always report an owed reload?
6. **A lost ledger takes an owed reload with it.** If one `publish` without the option remakes the ledger, the all-clear comes though the server was never reloaded. If the source is gone too, `publish --reload …` prints nothing and exits with 0.
7. **Parentheses vanish from a quoted `$GENERATE` VALUE,** much as text after `;` used to. `TXT "pool (spare) a(b)"` was published as `"pool" "spare" "a" "b"`. Should that be a mistake too?
8. **Hanging reloads hold up good zones.** With two that hang, a third zone's save took 58 s to be published. By README.md, each further one adds 30 s.
9. **A ledger grows with each change until its old answers expire.** The eighth change to a million records with a TTL of 1d took 24 s and 4.3 GB, and left a ledger of 1.3 GB. The first took 13 s and 1.7 GB.

A cut at a line's end, a mistyped serial, a loop through a DNAME and a lost ledger's longer TTL behave as README.md says. Earlier tickets settled those.

## 2027-01-08, at 382663f
Three more bugs. The first takes a serial backwards or uses one twice, and gives an early all-clear. The code hasn't changed since the review above, so its findings are still open.

Tried on the program from `stet build`, as root, with no real name server:
- **Failing calls:** 1,296 runs of `publish --reload`, each with one system call made to fail with EIO, ENOSPC or EACCES. Each left a whole copy, and the next run raised the serial and listed every old address. Also a closed or full standard output, and an ignored SIGHUP or SIGCHLD.
- **Permissions:** with root's capabilities dropped, an unreadable source and subfolder, a read-only copy, and another owner's half-saved source.
- **Saving:** `vim` in its three ways, `git stash` and `git gc`, `cp -p`, linked sources and copies, and folders moved or swapped while in use.
- **Reading:** 60,000 zones with mangled records. None caused a panic, and the 11,428 publications all read back and kept their serials. Also a copy used as a source, and included by one.
- **Size:** 5,000 watched zones saved at once and through a shared file, 100,000 IPv6 reverse names below a wildcard, a chain of 300,000 aliases, 300,000 records at one name and 200,000 delegations.

### Bugs
Each source is like README.md's example, with serial 41.

1. **If the published folder is moved while several zones are due, the rest are published with wrong serials.**
   - Input: publish `a.example` and `b.example` three times, with a new address for `www` each time, so that both are at 44. Change both again. Then run `zonekeeper watch zones published --reload 'sleep 3' & sleep 2; mv published old`.
   - Right: it exits with 2 and publishes nothing more, as NOTES.md says it does "if either folder is moved or removed". By rules 2 and 6, no serial falls and no all-clear is early.
   - Seen: it made a new `published`, printed `b.example: published serial 42 (4 records)` and `b.example: reloaded`, and only then exited with 2. Secondaries at 44 would ignore that copy. `status published b.example` said `every old answer should have expired`, though the old address has a day to go. `publish` did the same, and exited with 0 and no warning.
   - With a backup moved into its place, which is NOTES.md's own example, `watch` wrote into the backup. It published and reloaded serial 43 with `www` at 192.0.2.9, though 43 had already been published with 192.0.2.2. That's before the operator can follow "After a restore".
   - It doesn't need `--reload`. With 2,000 zones at 44 that share a file, a move just after that file's save sent 13 of them back to 42.
2. **`watch` never publishes a save behind a link, if it keeps the file's size and time.**
   - Input: `a.db` and `b.db` differ in one digit of an address, and have the same time, as files from one archive may (`touch -r a.db b.db`). Run `cp -p a.db zones/live.db; ln -s live.db zones/example.com.zone`, and start `watch`. Once it has published, run `cp -p b.db zones/live.db`.
   - Right: serial 43. NOTES.md allows a link to a file in the same folder, and says that edits behind one "are found within 10 s". The same save is published if it's to a plain source or an included file.
   - Seen: nothing was printed in the next minute, the old address stayed in service, and `status` gave the all-clear. A `publish` afterwards found the change.
3. **An all-clear isn't announced if `watch` starts while the source is open for writing.**
   - Input: with `$TTL 2s`, publish, change `www`, publish and wait 3 s. Then run `sleep 15 >> zones/example.com.zone & zonekeeper watch zones published`.
   - Right: `every old answer should have expired`. NOTES.md says that one which fell due while the watcher was stopped "is given when it starts", and the answers don't depend on the source.
   - Seen: only `it's still being written`, in the 13 s that it ran. This one is small, since it errs on the safe side.

### For the owner to decide
Each was seen. Worst first.

1. **Two sources for one zone are both published.** With `Example.com.zone` at 44, a new `example.com.zone` with other records was published as 42, with no warning and an exit code of 0. NOTES.md says that the history goes by the file's name. Should a second spelling of a zone be refused?
2. **A source that's a link to nothing is passed over.** After `ln -s typo.db zones/new.com.zone`, `publish` didn't mention that zone and exited with 0, though `check` reports the file. If a published zone's link breaks, it's taken for a removed source, also with 0. Should a broken link be an error?
3. **`watch` stops after a deploy that swaps a link to the sources.** With `watch cur published`, it followed `ln -sfn r2 cur` and published from `r2`. When the old folder was removed, it exited with 2 and `cur: no such file or folder`, though `cur` was there and sound. Should it carry on?
