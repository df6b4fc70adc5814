# Notes

## Open questions
- **When do servers start to give the new answers?** The spec doesn't say who reloads the primary, or how soon secondaries follow. The keeper only writes the copy, and counts lifetimes from the moment that it's in place, plus `--lag` (0 unless given).
- **Does the SOA's old serial count as an old answer?** Taken as no. Otherwise every change would seem to linger for the SOA's lifetime, however short the changed record's was.
- **Do the engineers use `$INCLUDE` or `$GENERATE`?** Taken as no. A file with either is refused, and never published in part.

## Rules that always hold
1. Reordering records, changing comments or spelling a record another way never raises the serial.
2. Every published change raises the serial, as a secondary compares serials. No serial stands for two different sets of records, even after a crash.
3. A broken, contradictory, half-saved or missing file leaves the last good copy in service.
4. The published copy is always whole, and means just what the engineer's file meant.
5. An old answer's expiry comes from the lifetime it had when it was published, and no later edit brings it forward.
6. Nobody is told that the old answers have expired while a cache may still hold one.
7. The engineers' own files are never written.
