# Notes

## Open questions about the spec
None.

## Rules that must always hold
1. The committed runs of my repaired scripts always match some one-at-a-time order, even when
   records come and go under a total.
2. Each added touch names a dangerous cycle that its read is part of, and none is kept that the
   others make needless. If my scripts have no dangerous cycle, they're left unchanged.
3. A touch, of a record or of a total, never alters a value, and never creates or removes a record.
4. The touches and writes that I wrote myself stay, even in a spared table.
5. Sparing only tables that the repairs wouldn't have touched anyway changes nothing.
6. A session sees the records as they were when it began, plus its own writes. A total is exactly
   what I'd get by reading every fitting record in that session at that step.
7. Of two overlapping sessions that write one record, only the first to commit does so.
8. A commit that was reported survives a crash or a power cut, and none is ever half saved. Damaged
   files are refused, and never read as other records.
9. Saving to one store never changes another's records.
10. A save never lets anyone read records who couldn't before.

## Other rules that a user would notice

### Input
- A mistake anywhere in an input file stops the command before it changes anything.
- Lines end with LF or CR LF. Any other line break inside a line is a mistake, even in a comment.
- A text can't hold control characters or marks that change the direction of text, and an expression
  can nest about 120 levels deep.
- A table that's only written or touched can be spared. If several names after `--spare` are the
  table of no step, the message has them all, sorted.

### Cycles and repairs
- A script can overlap with itself, so a cycle may pass through a template more than once.
- The analysis looks at keys and not at values, and at each link by itself, so it may flag a cycle
  that no real run completes. It does know that `x[a, a]` is never `x[1, 2]`, and that a key with
  `none` in it fits nothing.
- A write with a `when` can cause a conflict, but isn't counted on to prevent one. So a script that
  reads a record and writes it back with a `when` may get a touch, and then a session that writes
  nothing can lose a conflict.
- Cycles are named C1, C2 and so on. Only enough are listed to show each read that's part of any.
- The added touches needn't be the fewest possible.

### Sessions
- Conflicts are found at commit. Nobody waits, and a touch conflicts even on a missing record.
- A wrong kind of value, an overflow, a division by 0 or `none` in a key rolls back only that
  session, and the command still exits with 0. Division rounds toward 0, and `<` takes only numbers.
- A `sum`, `min` or `max` that meets values which aren't numbers is rolled back for the first in
  `dump`'s order. Only a sum's exact result can overflow.
- A session that's still open at the end of the file is rolled back. The later lines of a call that
  has been rolled back do nothing. Its output so far is printed, though it may fit no order, even
  with the repairs.
- An order fits if each read sees the same write, and each record's writes keep their sequence. So
  without the repairs, "No one-at-a-time order fits" is said even if equal values hide the anomaly,
  or if swapping two writes that nobody saw would do. Its lines name a single record, even for a
  total.

### Stores
- Commands on one store take turns, so only the sessions of one file overlap.
- A file's commits are saved together, before any is reported, so a file of sessions has either run
  completely or not at all. A kill or a closed output pipe can come after they were saved. If the
  disk fails at the moment of committing, the message says that they may have been. What `dump` then
  shows will last, unless it warns that the disk couldn't be synced.
- A store counts as replaced if its name leads to another folder or to none, or if its `head`, its
  log's size or the log's committed part has changed. Copying the same bytes over them doesn't stop
  a save. `dump` and `compare` answer for the store as they read it.
- A new log gets the mode, group and ACL of the one before it, and a store's first log those of
  `head`, which follows the umask when it's made. If whoever saves can't give it that group, it gets
  narrower permissions. Unless that's root, the files that a save makes become theirs.
- `load` counts a folder with only hidden files as empty.
