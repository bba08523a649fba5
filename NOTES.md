# Notes

## Open questions about the spec
- **Which cycles are dangerous?** A script can overlap with itself, so a cycle may pass through a
  template more than once. A link where one script reads what another overwrites only counts if
  both could commit while overlapping, which they can't if they're sure to write a common record.
  The analysis looks at keys and not at values, and at each link by itself. So it may flag a cycle
  that no real run completes, as when one link needs a script's `a` to be 1 and the next needs 2.
  The commonest case is a script that reads a record and writes it back with a `when`. It gets a
  touch, so a session that writes nothing can lose a conflict. Should such scripts be left alone?
- **What counts as matching an order?** Each read has to see the same write, and each record's
  writes have to keep their order. So without the repairs, "No one-at-a-time order fits" is said
  even if equal values hide the anomaly, or if swapping two writes that nobody saw would do. Trying
  every order could tell, but only for a few sessions.
- **Should a rolled-back session's output be printed?** It is. But rule 1 is about sessions that
  commit, so what one read or showed may fit no order, even with the repairs.
- **Which reads are chosen?** The spec doesn't say. Templates that only read are never changed, and
  no dummy write is kept that the others make needless. That isn't always the fewest possible.
- **When is a commit durable?** All of a command's commits reach the disk together, before any is
  reported. So after a crash, a file of sessions has either run completely or not at all.
- **Is an old `head` damage?** If that file alone is put back from a backup, and its log is still
  there, the store goes back to that time without a warning. The next save drops the later commits.

## Rules that must always hold
1. The committed runs of my repaired scripts always match some one-at-a-time order.
2. If my scripts have no dangerous cycle, they're left unchanged.
3. An added write never alters a value, and never creates or removes a record.
4. Each added write names a dangerous cycle that its read is part of.
5. A session sees the records as they were when it began, plus its own writes. Of two overlapping
   sessions that write one record, only the first to commit does so.
6. A commit that was reported survives a crash or a power cut, and none is ever half saved. Damaged
   files are refused, and never read as other records.

## Other rules that a user would notice
- Conflicts are found at commit. Nobody waits, and a touch conflicts even on a missing record.
- Two steps are only linked if one key could fit both. `x[a, a]` is never `x[1, 2]`, and a key with
  `none` in it fits nothing.
- A write with a `when` can cause a conflict, but isn't counted on to prevent one.
- Cycles are named C1, C2 and so on. Only enough are listed to show each read that's part of any.
- A wrong kind of value, an overflow, a division by 0 or `none` in a key rolls back only that
  session, and the command still exits with 0. Division rounds toward 0, and `<` takes only numbers.
- A session that's still open at the end of the file is rolled back. The later lines of a call that
  has been rolled back do nothing. A session's second call is shown as `name.2`.
- A mistake anywhere in an input file stops the command before it changes anything.
- Lines end with LF or CR LF. Any other line break inside a line is a mistake, even in a comment.
- A text can't hold control characters or marks that change the direction of text, and an expression
  can nest about 120 levels deep.
- A store's folder may hold other files, which are left alone. Only `head` and the logs from `log-1`
  to the one after the current log are the store's. A folder with only hidden files counts as empty.
- Commands on one store take turns, so only the sessions of one file overlap.
- If the disk fails at the moment of committing, the message says that the changes may have been
  saved. A kill, or a closed output pipe, can also come after they were. What `dump` then shows
  will last, unless it warns that the disk couldn't be synced.
