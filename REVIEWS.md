# Reviews

## 2027-01-08, at 63c0e35
Two small bugs. Neither loses data, or gives a wrong serial or expiry.

Tried on the program from `stet build`, as root, with no real name server:
- **Reloads:** the command's environment, signals and streams, and commands that hang, stop themselves, flood their errors or leave a server running. Also 2,000 failing zones, two hanging ones beside a good one, and a ledger with no `reload` field.
- **Kills:** 2,400 runs of `publish` and `watch` with random edits, broken sources and failing reloads, of which 937 were killed. A stand-in server loaded the copies. No serial was reused, no reload was lost and no all-clear came before the reload.
- **Reading:** odd addresses and values, `;` and escapes in `$GENERATE`, 1,000 nested includes, a 247-character name, and an included folder swapped with a link to outside during 4,000 checks.
- **Watching:** trees moved in and out, pipes and link loops, a record moved between two files, and the published folder inside the sources.
- **Size:** a million generated records changed eight times, and a million added below a wildcard.

### Bugs
Both start from any sound `example.com.zone`.

1. **`watch` doesn't exit when the sources are moved with the folder above them.**
   - Input: `zonekeeper watch conf/zones published &`, and then `mv conf old`.
   - Right: it exits with 2, as NOTES.md says it does "if either folder is moved or removed". It does for `mv conf/zones old`, and when the folder above the published one is moved.
   - Seen: it was still running 23 s later, and printed `zonekeeper: conf/zones: no such file or folder` every 10 s. A supervisor would take it for healthy.
2. **Stopping `watch` during a slow reload prints a stack trace.**
   - Input: `zonekeeper watch zones published --reload 'sleep 10' & sleep 2; kill $!`, with nothing published yet.
   - Right: the reload finishes, and it ends with nothing on standard error, as it does with `sleep 3`. This is an ordinary stop.
   - Seen: after `example.com: reloaded`, standard error got `A task was canceled or timed out over 5 s ago, but it's still calling tasks.yield_now. End its loop when…` and 11 lines of stack. The reload was noted.

### For the owner to decide
Each was seen. They're within what README.md and NOTES.md allow, but could hurt a user. Worst first.

1. **`publish --reload true`, the README's advice after a reload by hand, vouches for every zone.** With `a.example` owed a reload and an unpublished edit in `b.example`, it published `b.example`, printed `b.example: reloaded` and started its expiry. No server had been told, and no later run tells it. Should there be a way to clear one zone, and publish nothing?
2. **A retry uses its own `--lag`.** A record with a TTL of 1m was changed under `--lag 1h`, and the reload failed. That same advice, which has no `--lag`, then gave an expiry in 1m and not 1h1m. Should the publication's lag be kept?
3. **What the command leaves running dies when it first writes an error.** With `--reload '(sleep 1; echo log >&2; touch alive) &'`, the keeper printed `reloaded`, and `alive` was never made. With `2>/dev/null` it was. A name server that's restarted that way could die at its first log line.
4. **A command that has a second shell runs the zone's name.** A source named `a;touch ran;b.zone` is accepted. With `--reload 'ssh ns1 echo reload "$ZONE"'`, and a stand-in for `ssh` that passes its words to a shell as `ssh` does, `ran` was made. The keeper's own shell is safe, but the ticket says "ever". Should such names be refused?
5. **`status` doesn't show a failed reload that has no old answers.** After a first copy, or added glue, with `--reload false`, it printed `serial 42 is in service` (43 for the glue) and the all-clear, and exited with 0. Should it always report an owed reload?
6. **A lost ledger takes an owed reload with it.** If one `publish` without the option remakes the ledger, the all-clear comes though the server was never reloaded. If the source is gone too, `publish --reload …` prints nothing and exits with 0.
7. **Parentheses vanish from a quoted `$GENERATE` VALUE,** much as text after `;` used to. `TXT "pool (spare) a(b)"` was published as `"pool" "spare" "a" "b"`. Should that be a mistake too?
8. **Hanging reloads hold up good zones.** With two that hang, a third zone's save took 58 s to be published. By README.md, each further one adds 30 s.
9. **A ledger grows with each change until its old answers expire.** The eighth change to a million records with a TTL of 1d took 24 s and 4.3 GB, and left a ledger of 1.3 GB. The first took 13 s and 1.7 GB.

A cut at a line's end, a mistyped serial, a loop through a DNAME and a lost ledger's longer TTL behave as README.md says. Earlier tickets settled those.
