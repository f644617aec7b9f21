# Notes

## Open questions
None.

## Rules that must always hold
1. Every edition has the same total: the current counts of the records that aren't struck.
2. A record that fits several successor species stays in a combined group, unless a ruling on it stands.
3. A ruling never decides what its reviewer didn't see. It stands just while all of these are true:
   - The record has the date and the region that it had then, and no more birds.
   - Its group has the chosen species and another, and none that the reviewer didn't choose among.
   - Each of the ruling's `formerly` species still leads to the chosen one, and to no species that it
     didn't lead to then. Old rulings are exempt from the second half, and the oldest, which list no
     `formerly`, from both.
4. Ranges alone never rule out a name that an observer or a standing ruling gave a record before a
   merger, even if it's been renamed.
5. A published checklist never changes.
6. An edition changes only species of the one before, and never gives two species the same name.
7. Volunteers see nothing of a draft until it's published.
8. What an observer reported is never overwritten or lost, even by a correction, and nor is the id of
   whoever filed it.
9. A record names a species of its edition's checklist, and a region that exists, at every version.
10. No new record is dated before 1800-01-01, and no correction moves a date there.
11. A recorder's `idempotency-key` files its records just once, however late it's sent again.
12. Only a recorder corrects a record, and only a reviewer for its current region rules on it.
13. A ruling or a correction bears its author's name and its time, and is never changed or erased, even
    when its author loses their duties or leaves.
14. A ruling under a draft is saved only against the revision that its reviewer named.
15. No ruling or withdrawal is saved on a struck record.
16. A list with `changed_since` has just those records of the same list without it whose `changed_at` is
    that time or later.

## Other rules
### Regions and editions
- Regions don't overlap, and are never renamed or removed.
- A draft can't be deleted, but all of its changes can be replaced.
- An edition's changes take effect at once, and each species is in at most one of them. So moving part
  of one species into another takes two editions.
- No species is ever dropped from the checklist, except into a successor.
- A name has to be spelled exactly as its edition lists it, except in a trace.
- A merger or a split has at most 100 species.
- Publishing doesn't wait for the reviewers. What they haven't decided stays in its group.

### Restating a record
- A record that fits none of a split's successors stays in the group of all of them.
- Under an edition older than a record's, the changes are undone. A merged species becomes the group of
  those that it was merged from, and a species that was added later gets a line of its own that says
  so. Reviewers can't rule on these groups.
- A merger counts for rule 4 if it takes in a species of the record's group, as the rulings under
  earlier editions leave that. It counts from the next edition on, and no later ruling ends that.

### Filings and corrections
- A record has 1 to 1,000,000,000 birds, and a full date that has begun somewhere in the world.
- A request about several records is saved whole, or refused whole.
- Each entry of a correction is checked for an earlier entry's id (400 `repeated_id`), then for 404,
  `stale_version`, its date and region, and `no_change`. A value that's null gets 400.
- A record that's already dated before 1800 can be corrected or struck, if that date isn't sent. Once the
  date is corrected, it can't be put back.

### Rulings
- A reviewer rules only on an ambiguous record, and chooses one species of its group for all of its
  birds. So they can't overrule a range, even for a vagrant with a photograph.
- A ruling applies from its edition on, and not to earlier ones.
- A ruling's `revision` is checked once the caller is known to see the edition. Then each record is
  checked for 404, 403, `struck`, `stale_version` and its group, in that order.
- A lapsed ruling can still be withdrawn.
- To replace a ruling, `among` has to be the group as it would be without it. If that has shrunk since,
  no route shows it until the ruling is withdrawn.

### Reading
- Checklists and totals are sorted by their names' bytes.
- A query's names are checked first, then the edition, `region`, `filed_as`, swapped dates and `from`.
- A filter with an empty value, as in `filed_as=`, is taken as left out. An unknown name is refused even
  with an empty value, and the reply names the first.
- A members' `next` from a build that didn't check `from` gets 400 once everyone up to it has left.
- `changed_at` is the latest time in the record's history that the caller may see, so it doesn't go back
  if the server's clock does.
- `changed_since` takes any RFC 3339 time, even with an offset or in the future, to the microsecond.
