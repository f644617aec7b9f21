# Reviews

## 2027-01-08, at 2c2f567
**No bug found.** I read the code, and tried these on the built server:
- README.md's examples, and 8,000 random drafts, filings, corrections, rulings and withdrawals. Totals,
  previews and paged lists matched a separate model. A volunteer's copy, kept by README.md's recipe for
  `changed_since`, stayed equal to the full list.
- Mistyped, repeated and oddly encoded queries, unknown JSON fields, look-alike names, and the edges of
  dates, times, seasons, counts and edition numbers.
- Strangers and volunteers on routes that aren't theirs, a hidden draft with a ruling, departed members,
  and replacing the admin.
- Sixteen callers at once on one correction, one key and one draft. Eight clients retried 1,200 filings
  while the server was killed ten times, and each filing counted once.
- A second server on the same data, data behind a link, and data files cut short.
- A million records with 40 readers at once, 11,000 species over 60 editions in four languages, the largest
  filing and split, and 2,000 corrections of one record.

### For the owner to decide
I saw each of these. None breaks today's rules, but each could hurt a user. The worst come first.

**Not spelled out before**
1. **A merger and a new split can overturn a ruling.** 5 Northern Orioles in the plains are ruled Bullock's
   under edition 2. Edition 3 merges the orioles, and edition 4 splits them with only Baltimore in the
   plains. They're now 5 certain Baltimore, shown with `ruled_in: 2`, as if the reviewer had said so. A new
   ruling gets 409 `not_ambiguous`. Should a ruled name be kept in the group, as a filed name is?
2. **A rename before a merger loses the observer's name.** 5 "Bullocks" are filed in the east. The name is
   changed to "Bullock", and 1 more is filed there. After a merger, and a split with only Baltimore in the
   east, the 1 is in the group but the 5 are certain Baltimore, and can't be ruled on. Should rule 11 follow
   renames?
3. **One reviewer can undo another's ruling without having seen it.** Ann rules Winter Wren, and Bob rules
   Pacific Wren on the same record. Both get 204, and Bob's counts. Ann then sends a withdrawal, meant for
   her own, and it withdraws Bob's. All of it stays in the history. Should these get 409?
4. **A season that ends on 02-28 leaves out 29 February.** With Pacific Wren everywhere and Winter Wren
   from 11-01 to 02-28, a bird of 1984-02-29 is a certain Pacific Wren. Editors have to write 02-29.
5. **Swapped dates look like no birds.** `since=1990-01-01&until=1980-01-01` gets empty totals, and not 400.
6. **A retried filing has to be the same bytes.** The same records under the same key, with other spacing or
   field order, get 409 `key_reused` on the first day. A recorder who then takes a new key counts them twice.
7. **After a crash, a data file that's been cut short still opens.** Cut in half, it served 4,900 of 10,000
   birds, and the log mentioned only a torn last write. After a clean stop the store refuses such a file.
   README.md says nothing about backups.

**Already in README.md or NOTES.md**
- A successor with `"regions": []`, meant as "not found here", gets birds for certain. So does a successor
  that lists no regions, for the birds of a region that's added later.
- A ruling keeps its name when the draft swaps a split's successors, so it then counts as the other bird.
- A volunteer's `changed_since` misses a ruling that was made under a draft and published later. With
  `region`, it also misses a record that was moved out, though the ticket is about copies of one region.
- An admin can't be removed by anyone else. After a new admin is added, the old one can still give out duties.
- Anyone can take a departed reviewer's name, which is all that their rulings bear.
- Publishing shows volunteers the rulings, reasons and names of a proposal that was dropped.
- The 17th correction of 1,000 records, each time with the longest reason, gets 413.

## 2027-01-08, at 503ece3
**One bug found, which only a large count would meet.** I found no wrong count and no lost data. I read the
code, and tried on the built server what the review above didn't:
- Data saved by three earlier builds, upgraded at once and in turn, with rulings, keys and dates before 1800.
  Only rule 11's records moved, and each `changed_at` was right. Going back past corrections was refused.
- Corrections racing with rulings and reads, and kills during requests about 1,000 records.
- A data file that couldn't grow, and full memory, each followed by a restart.
- Odd idempotency keys and cursors, repeated JSON fields, null ranges, and broken numbers and text.
- Drafts edited after a ruling, rulings under two editions, and a split that's merged and made again.
- Up to ten million records, in 60 regions and in 3,000.

### Bug: with thousands of regions, totals and previews time out
**Input.** Add 3,000 regions, r0000 to r2999, as a count by county would have. Publish edition 1 with Wren, and
file 1,000 records of 1 Wren in each region. Publish edition 2, which splits it into Pacific Wren (one range
that lists r0000 to r1999) and Winter Wren (r1000 to r2999). Then `GET /editions/2/totals`.

**Right answer.** A million birds for each successor and a million for their group, within a few seconds.
SPEC.md lets volunteers view a national count's totals under any edition, and nothing limits the regions.

**What happened.** 504 `unavailable` after 30 s, on an idle server. Edition 1's totals took 0.4 s. With half
of the records, edition 2's were right, but took 26 s.

It also happens with 1,000 equally common species, of which 20 editions split ten each. As above, each
successor lists two thirds of the regions. These are the totals of the last edition:

| Records | 60 regions | 3,000 regions |
|-|-|-|
| 1 million | 0.4 s | 5.7 s |
| 5 million | 1.9 s | 25 s |
| 5 million, with 16 readers at once | All answered in 12 s | All got 504 |
| 10 million | 4.1 s | 504, as did the preview and `status=ruled` |

A restart doesn't help, and a published split can't be taken back. Asking for a decade at a time still works.

### For the owner to decide
I saw each of these too. None breaks today's rules.
1. **A ruling can settle a split that its reviewer never saw.** A record is Pacific / Winter. A draft splits
   Winter into Winter and Aleutian, and the reviewer rules Pacific. The editor then splits Pacific into Pacific
   and Aleutian instead. The ruling stands, though nobody has chosen between those two halves. Should it lapse?
2. **A ruling can lapse in favor of a species that its reviewer rejected, and no preview shows it.** A record
   is ruled Kite under a draft, whose ranges are then edited so that only Black Kite fits. It's a certain Black
   Kite, and is neither `ambiguous` nor `ruled`. A new ruling under an earlier edition can do the same, even
   after publication. Should there be a list of lapsed rulings?
3. **A bad `from` gets the first page, with 200.** That goes for a cursor that's cut short, and for a record's
   id. A client that adds up pages would count those records twice. Should it get 400?
4. **A recorder gets 100,000 idempotency keys a day.** An import that files one record under each key then gets
   429, and is told to wait for up to a day. README.md recommends keys, and doesn't give this limit.
