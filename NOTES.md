# Notes

## Open questions about the spec
- **Which cycles are dangerous?** A script can overlap with itself, so a cycle may pass through a
  template more than once. A link where one script reads what another overwrites only counts if
  both could commit while overlapping, which they can't if they're sure to write a common record.
  The analysis looks at keys and not at values, so it may flag a cycle that no real run completes.
- **Which reads are chosen?** The spec doesn't say. Templates that only read are never changed, and
  no dummy write is kept that the others make needless. That isn't always the fewest possible.
- **When is a commit durable?** All of a command's commits reach the disk together, before any is
  reported. So after a crash, a file of sessions has either run completely or not at all.

## Rules that must always hold
1. The committed runs of my repaired scripts always match some one-at-a-time order.
2. If my scripts have no dangerous cycle, they're left unchanged.
3. An added write never alters a value, and never creates or removes a record.
4. Each added write names a dangerous cycle that its read is part of.
5. A session sees the records as they were when it began, plus its own writes. Of two overlapping
   sessions that write one record, only the first to commit does so.
6. A commit that was reported survives a crash or a power cut, and none is ever half saved. Damaged
   files are refused, and never read as other records.
