# Notes

## Open questions
None.

## Rules that must always hold
1. Every edition has the same total: the current counts of the records that aren't struck.
2. A record that fits several successor species stays in a combined group, unless a reviewer chose
   between those successors. An older ruling can still settle a split that a draft has moved, as
   README.md says.
3. What an observer reported is never overwritten or lost, even by a correction.
4. Only a reviewer for a record's current region rules on it, and no ruling is ever erased.
5. A published checklist never changes.
6. Volunteers see nothing of a draft until it's published.
7. A record names a species of its edition's checklist, and a region that exists, at every version.
8. A ruling bears its author's name, and a record keeps the id of whoever filed it.
9. An edition changes only species of the one before, and never gives two species the same name.
10. A recorder's `idempotency-key` files its records just once, however late it's sent again.
11. Ranges alone never rule out a name that an observer or a standing ruling gave a record before a
    merger, even if it's been renamed.
12. A ruling under a draft is saved only against the revision that its reviewer named.
13. No new record is dated before 1800-01-01, and no correction moves a date there.
14. Only a recorder corrects a record. A correction bears their name and its time, and is never changed
    or erased.
15. A ruling never decides more birds, or another date or region, than its reviewer saw.
16. No ruling or withdrawal is saved on a struck record.
17. A list with `changed_since` has just those records of the same list without it whose `changed_at` is
    that time or later.

## Other rules
- There's one draft at a time. It can't be deleted, but all of its changes can be replaced.
- An edition's changes take effect at once, and each species is in at most one of them. So moving part
  of one species into another takes two editions.
- No species is ever dropped from the checklist, except into a successor.
- An edition can't list two names that differ only in case. A name has to be spelled exactly as its
  edition lists it, except in a trace. Checklists and totals are sorted by their names' bytes.
- A merger or a split has at most 100 species.
- A record that fits none of a split's successors stays in the group of all of them.
- Under an edition older than a record's, the changes are undone. A merged species becomes the group of
  those that it was merged from, and a species that was added later gets a line of its own that says
  so. Reviewers can't rule on these groups.
- A merger counts for rule 11 if it takes in a species of the record's group, as the rulings under
  earlier editions leave that. It counts from the next edition on, and no later ruling ends that. It
  doesn't protect the name of a ruling under its own edition.
- Publishing doesn't wait for the reviewers. What they haven't decided stays in its group.
- A reviewer rules only on an ambiguous record, and chooses one species of its group for all of its
  birds. So they can't overrule a range, even for a vagrant with a photograph.
- A ruling's `revision` is checked once the caller is known to see the edition, and before its records
  and their regions are.
- A ruling applies from its edition on, and not to earlier ones. The latest under each edition counts.
- A ruling lapses while the record's group lacks the chosen species, or has one that the reviewer
  didn't choose among. That can follow an edit of the draft, or a changed ruling under an earlier
  edition. The record still shows the ruling, as not in force.
- It also lapses while the draft gives its name to birds of other species. A ruling lists as `formerly`
  the species of the edition before that its choice left possible, and each has to lead to that choice.
  An old ruling that lists none goes by its names alone.
- A saved ruling keeps its name when a draft swaps a split's successors.
- A ruling that was saved before there were corrections was made at version 1.
- Each record of a ruling is checked for 404, then 403, `struck` and `stale_version`, and then its group.
- A ruling that a correction has lapsed can still be withdrawn, by a reviewer for the current region.
- A ruling or a correction shows its author's name, and outlasts their duties and their account.
- To replace a ruling, `among` has to be the group as it would be without it. If that has shrunk since,
  no route shows it until the ruling is withdrawn.
- The filters' names are checked first, then the edition, `region`, `filed_as`, swapped dates and `from`.
- A members' `next` from before `from` was checked gets 400 once everyone up to it has left.
- A filter with an empty value, as in `filed_as=`, is taken as left out. An unknown name is refused even
  with an empty value, and the reply names the first.
- Regions don't overlap, and are never renamed or removed.
- A record has 1 to 1,000,000,000 birds, and a full date that has begun somewhere in the world.
- A request about several records is saved whole, or refused whole.
- Each entry of a correction is checked for an earlier entry's id (400 `repeated_id`), then for 404,
  `stale_version`, its date and region, and `no_change`. A value that's null gets 400.
- A record that's already dated before 1800 can be corrected or struck, if that date isn't sent. Once the
  date is corrected, it can't be put back.
- `changed_at` is the latest time in the record's history that the caller may see, so it doesn't go back
  if the server's clock does.
- `changed_since` takes any RFC 3339 time, even with an offset or in the future, to the microsecond.
- Publishing a draft isn't a change to the records that were ruled on under it. Their rulings count at
  their `made_at`.
