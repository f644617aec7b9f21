# Bird Checklist Splits
A national bird count has decades of records, filed under names that keep changing. This HTTP service
publishes revised checklists, and restates the old counts when species are renamed, merged or split. It
keeps an uncertain record visibly uncertain, and never overwrites what an observer reported.

## How it works
- An **edition** is one version of the checklist. An **editor** writes it as a **draft** of changes to the
  edition before, and then publishes it. Editions are numbered from 1.
- A split replaces a species with its **successors**. Each may have **ranges**, which are the regions and
  seasons in which it's found.
- A **record** says how many birds of one species an observer saw, where and when. A **recorder** files it
  under the names of one edition. They can later correct it, or **strike** it so that it doesn't count.
- Every record is counted under every edition, so all editions have the same total. A record's **group** is
  the species that it could be under an edition. If there are several, the record is **ambiguous**, and is
  counted on a combined line, such as "Pacific Wren / Winter Wren".
- A **ruling** is a regional **reviewer**'s choice of one species from an ambiguous record's group.
- A ruling **stands** for as long as the record and its group are as the reviewer saw them. If a correction
  or an edit of the draft changes the question, the ruling **lapses**: it's kept, but the record is counted
  as if it hadn't been made.
- Everyone else is a **volunteer**, who can read the totals and the records under any published edition.

## Running it
    stet build
    ADMIN_NAME=root ADMIN_PASSWORD='a long password' tmp/main

It listens on 127.0.0.1:8080 and saves its data in data/. The settings HOST, PORT and DATA change
those, and HOSTS lists the host names that it answers to. The admin is added only once, so changing
ADMIN_PASSWORD later has no effect. If the admin's account is lost, start with a new ADMIN_NAME.

### An example
This takes two records through a split. Run it in another terminal, against a new server. It needs curl
and Python. The admin gives themselves every duty, to keep it short.

```sh
field() { python3 -c "import json, sys; print(json.load(sys.stdin)$1)"; }
login=$(curl -s 127.0.0.1:8080/login --json '{"name": "root", "password": "a long password"}')
token=$(echo "$login" | field '["token"]')
api() { curl -s -w '\n' -H "Authorization: Bearer $token" "127.0.0.1:8080$@"; }

api /regions --json '{"code": "north", "name": "The North"}'
api /regions --json '{"code": "west", "name": "The West"}'
api /members/$(echo "$login" | field '["id"]')/duties -X PUT \
  --json '{"is_editor": true, "is_recorder": true, "reviews": ["north"]}'

api /editions --json '{"title": "1983", "changes": [{"type": "add", "species": ["Wren"]}]}'
api /editions/1/publish --json '{"revision": 1}'
record=$(api /records --json '{"edition": 1, "records": [
  {"species": "Wren", "region": "north", "date": "1985-06-20", "count": 5, "observer": "A. Wilson"},
  {"species": "Wren", "region": "west", "date": "1985-06-21", "count": 2, "observer": "A. Wilson"}
]}' | field '["ids"][0]')

api /editions --json '{"title": "2010", "changes": [{"type": "split", "from": "Wren", "into": [
  {"name": "Pacific Wren"},
  {"name": "Winter Wren", "ranges": [
    {"regions": ["north"]}, {"regions": ["west"], "season": {"from": "11-01", "to": "03-31"}}]}
]}]}'
api '/editions/2/records?status=newly_ambiguous'  # the northern record
api /editions/2/totals                            # Pacific Wren 2, Pacific Wren / Winter Wren 5
api /editions/2/rulings --json '{"records": ["'$record'"], "species": "Winter Wren",
  "among": ["Pacific Wren", "Winter Wren"], "reason": "By its song", "revision": 1}'
api /editions/2/publish --json '{"revision": 1}'

api /editions/2/totals                            # Pacific Wren 2, Winter Wren 5
api /editions/1/totals                            # Wren 7
api '/trace?name=Wren'
api /records/$record
```

A recorder can then put a slip right. **A correction moves the totals of every edition, published ones too.**

```sh
api /corrections --json '{"reason": "Typing slip",
  "records": [{"id": "'$record'", "version": 1, "count": 50}]}'
api /editions/1/totals                            # Wren 52
api /editions/2/totals                            # Pacific Wren 2, Pacific Wren / Winter Wren 50
api /records/$record                              # The ruling on 5 birds isn't in force for 50.
```

### Taking a backup
Stop the server with Ctrl-C or SIGTERM, wait for it to exit, and copy the whole folder, as with
`cp -a data data.backup`. To restore it, stop the server and put the copy in place of data/.

Take backups regularly, and keep them on another disk. After a crash, a data file that's been cut short
still opens, with fewer records, and the log mentions only a torn last write. Take one before an upgrade
too, since an older build may not start on what a newer one has saved.

### How large a count it takes
The records are held in memory, and totals read them all. With a million records and fifty editions,
that took about 300 MB, and half a second to a second for each request. test/national_count.stet runs that size.
It makes little difference how many regions a range lists. test/county_count.stet runs three million records
in 3,000 regions, where totals take about a second.

## Routes
Anyone can `POST /join` with a `name` and a `password`, and is then a volunteer until an admin gives them
duties. There are also `POST /login`, `POST /logout` and `DELETE /me`, and `GET /healthz` says that the
server is up. The routes below need the token that joining or logging in returns. Only editors and
reviewers see a draft, in any of them.

| Route | Who | What it does |
|-|-|-|
| `POST /regions` | admin | Adds a region |
| `GET /members` | admin | Lists the members, with their ids and duties |
| `PUT /members/:id/duties` | admin | Replaces a member's duties |
| `POST /editions` | editor | Starts the next edition as a draft |
| `PUT /editions/:n` | editor | Replaces the draft's `title` and `changes`, given its current `revision` |
| `POST /editions/:n/publish` | editor | Publishes the draft, given its current `revision` |
| `POST /records` | recorder | Files up to 1,000 records, under the names of a published edition |
| `POST /corrections` | recorder | Corrects, strikes or restores up to 1,000 `records`, with a `reason` |
| `POST /editions/:n/rulings` | reviewer | Chooses a `species` for up to 1,000 `records`, whose group is `among` |
| `POST /editions/:n/withdrawals` | reviewer | Withdraws the rulings on some `records`, with a `reason` |
| `GET /regions`, `/me/duties` | all | Shows the regions, or the caller's duties |
| `GET /editions`, `/editions/:n`, `/editions/:n/species` | all | Shows the editions, one's changes, or its checklist |
| `GET /editions/:n/totals` | all | Counts the birds of each species and combined group |
| `GET /editions/:n/preview` | all | Counts each region's `ambiguous`, `newly_ambiguous` and `ruled` records |
| `GET /editions/:n/records` | all | Lists the restated records. `status` keeps one of those three kinds, or the `corrected` or `struck` ones |
| `GET /records/:id` | all | Shows what was reported, its corrections and rulings, and how each edition counts it |
| `GET /trace?name=` | all | Follows each species that a name has stood for through the editions |

## For editors
### Drafting an edition
There's one draft at a time. Its `revision` goes up with each edit, and you send the current one to edit or
publish it. A draft has four kinds of change:

    {"type": "add", "species": ["A", "B"]}
    {"type": "rename", "from": "A", "to": "B"}
    {"type": "merge", "from": ["A", "B"], "to": "C"}
    {"type": "split", "from": "A", "into": [{"name": "B"}, {"name": "C", "ranges": [{"regions": ["west"]}]}]}

Names that look alike are refused only if they differ in case. "Owl" may be listed beside "Owl" with an
invisible character, and a species may be called "A / B", like a group.

Publishing shows the rulings on proposals that were dropped from the draft, as not in force. Volunteers
can then read their reasons, and names that were never published.

### Saying where a successor is found
- A record fits a successor if it's in any of its `ranges`. Leaving out `ranges`, `regions` or `season`
  means no restriction, and so does an empty list. So you can't say that a successor is found nowhere,
  and one with an empty list can get birds for certain.
- A season includes both of its ends, and may run over the new year. One that ends on 02-28 leaves out
  29 February, so write 02-29 for the end of that month.
- A region that's added after a split is in none of the ranges that list regions. Its birds go to the
  successors that list none, if any do.

### Splitting a species that was once merged
If someone told two species apart before they were merged, ranges alone can't overrule them afterwards.
The name that they gave the record is **protected**.
- Once a species of a record's group has been merged, in an edition after the record's own, each later
  split keeps a successor with exactly the name that the record was filed under, beside those that the
  ranges give. An old name needn't have its old limits, so the name isn't restored by itself: a Bullock's
  Oriole from where only the Baltimore is now found counts as "Baltimore Oriole / Bullock's Oriole".
- While a ruling stands, its chosen name is protected in the same way, by a merger in an edition after
  the ruling's. A name that came from ranges alone isn't.
- When an edition renames a species of a record's group that bears its filed or ruled name, the new name
  is from then on protected whenever the old one is, through further renames too. The old one stays so.

## For recorders
### Filing records
A record's date can't be in the future, or before 1800-01-01. Earlier ones that are already saved still count.

Send an `idempotency-key` header with a filing, so that a retry doesn't count its birds twice.
- A repeat gets the first reply, or 409 `already_done` after a day or a change of duties.
- Each recorder's keys are kept for good, so other records under a used key get 409 `key_reused`.
- Retry with the same bytes. The same records with other spacing, or their fields in another order, can get
  `key_reused` too, and filing them under a new key would then count them twice.
- A recorder gets 100,000 keys a day, and then 429. So in a large import, send many records under each key.

### Correcting or striking a record
- Each entry of a correction has a record's `id` and current `version`, and sets any of `count`, `date`,
  `region` and `is_struck`. A record is filed at version 1, and each correction adds 1. Another version
  gets 409 `stale_version`, and an entry that changes nothing gets 400 `no_change`. Nothing is then saved.
- A record's `observation` stays as it was filed. It's counted, filtered and reviewed by the values in
  `current`. Reading one record also gives its `corrections`, oldest first.
- A struck record is in no total, preview or list, except with `status=struck`. Rulings and withdrawals on
  it get 409 `struck`. Read by its id, it shows how it would count, and `"is_struck": false` restores it.
- A record's species, edition and observer can't be corrected: strike it, and file another. Nothing is
  ever removed, so a struck record and every correction's reason stay readable.
- Each change saves its records with their whole histories, and the store takes 64 MiB at once. So after
  16 corrections with reasons of 4,000 bytes, a request about 1,000 such records gets 413. Send fewer.

## For reviewers
### Finding records to rule on
An edition's preview counts each region's work, and its list of records takes the same kinds as a `status`.
The `newly_ambiguous` records are those of the `ambiguous` ones that this edition made so, and the `ruled`
ones are settled by a ruling under it. To find those that are ambiguous because their filed name is
protected, use `filed_as` with `status=ambiguous`.

### Making or withdrawing a ruling
- Send a ruling with the edition's `revision`, as you read it. Under a draft, one without it
  gets 400, and under a published edition it may be left out. Any other revision gets 409
  `stale_revision`, and nothing is saved. Read the revision before the records that you rule on.
- Send it with `versions` too, one for each of its `records`, as you read them. Left out, it means 1 for
  each. One that isn't current gets 409 `stale_version`.
- The latest ruling under each edition counts. So you can replace or withdraw another reviewer's without
  having seen it. The record shows them all.
- You may rule after publication, since old records may be filed at any time. So a published checklist is
  fixed, but its totals can still move from a group to one of its species.

### When a ruling lapses
A lapsed ruling is shown with `"is_in_force": false`, and stands again if what changed is put back.
- It lapses while its record has another date or region than it had then, or more birds.
- It lapses while the record's group lacks the chosen species, or has one that you didn't choose among.
- It lapses while the ranges give the record just one species, even one that you rejected. The record is
  then neither `ambiguous` nor `ruled`, so no preview or status shows that this has happened.
- A ruling lists as `formerly` the species of the edition before that its choice came from. It lapses while
  one of those leads, for that record, to a species that it didn't lead to when the ruling was made, as when
  a draft moves a split to the chosen species. **Rulings that were saved
  before this rule was added, in January 2027, are exempt from it.** To bring one under it, rule again.

A ruling keeps the name that was chosen, and not its ranges. So if an editor swaps the names of a split's
successors in a draft, it doesn't lapse, and you should look again at the records with `status=ruled`.

## For volunteers
### Narrowing a count
- Totals, previews and lists of records can be narrowed by `region`, by the dates `since` and `until`, and by
  `filed_as`, the name that the observer used.
- `since` and `until` take any date, and both are included. A `since` that's later than `until` gets 400
  `after_until`, with `since` as its `field`.
- A `filed_as` gets 400 `not_listed` unless some published edition lists it, spelled exactly so. Any such
  name will do under every edition.
- A query name that the route doesn't use gets 400 `unknown_name`, with that name as its `field`.

### Reading a list in pages
Records come in pages of 100, and so do an admin's members. Pass a `limit` of up to 1,000 to change that, and
the last page's `next` as `from` to go on. That works after a restart, or after members have left. An empty
`from` is taken as left out, and one that isn't a real `next` gets 400 `bad_cursor`, with `from` as its `field`.

### Fetching what has changed
A record's `changed_at` is when it was last filed, corrected, struck, restored or ruled on, or had a ruling
withdrawn. It's the same by id and in every edition's list. A ruling counts even if it's no longer in
force, but one under a draft counts only for editors and reviewers until that's published.

Only lists of records take `changed_since`, which keeps those that changed at that time or later. Its
milliseconds are optional, and a value that isn't a time, such as a bare date, gets 400. To bring a copy up
to date, read every page of two lists:

```sh
since=2027-01-07T09:30:00Z
api "/editions/2/records?changed_since=$since"                # Add or replace these, by id.
api "/editions/2/records?changed_since=$since&status=struck"  # Remove these.
```

- Use a time a few minutes before your last fetch began. The latest `changed_at` that you saw isn't
  safe, since a record can change after its page has been read.
- For a copy of one region, leave out `region`, and go by each record's `current.region`. A list of that
  region wouldn't show a record that a correction has moved out of it. The same goes for dates.
- Fetch everything again when an edition is published. It can restate a record without changing it, and
  it shows volunteers the rulings under its draft, with the earlier times at which those were made.

## For admins
An admin adds the regions and gives out duties. Accounts have these limits:
- Anyone may join, and read observers' names.
- A departed member's name is free for anyone to take, and a ruling or a correction keeps only that
  name. A record keeps only its recorder's id, which no route shows.
- No route changes a password or removes another member. So a stolen admin's password can't be revoked,
  except by deleting that account as its owner. The last admin may do that too.

## What's proved and what's tested
`stet prove` checks the proofs, which hold for every input, and `stet test --scripts` runs the tests. The
proofs assume that Stet's store works as it says, and cover the requests that don't panic.

### Proved about the counts
src/lineage.stet defines the terms, from the changes as editors wrote them.
- Under every edition, the lines of the totals add up to the current counts of the selected records
  that aren't struck. Each line has just the birds of its own group. A line is marked ambiguous just
  when its group has several entries, and `ambiguous_birds` is the birds of those groups.
- A record is selected and fitted to ranges by the date and region of its last correction, if it has one.
- Under a later edition, a record's group has exactly the successors whose regions and seasons it fits,
  or all of a split's successors if it fits none.
- A split also keeps each successor with a name that the record's observer or a standing ruling gave it
  before a merger, or with a name that this has been renamed to in the record's group. Only a ruling can
  rule such a successor out, and no other name is protected.
- Where a ruling stands, the group has just the species that the reviewer chose. Later editions carry
  that on like any other species, so a split with no merger before it can still go by its ranges alone.
- A reviewer's choices are just the species of the group that the record would otherwise have. A ruling
  never gives it any other species, or changes an earlier edition's count.
- A ruling's `formerly` species are just those that its choice came from, and it notes just the species that
  they led to. It stands only while each still leads to that choice, and to no species that isn't noted,
  unless it's an old ruling that notes none.
- `ruled_in` is the latest edition so far under which a ruling stands, and `ambiguous_since` is the one
  since which the record has been ambiguous without a break.
- A ruling never decides more birds, or another date or region, than its record had at the version that
  it was made on.
- Under an older edition, a record's group has exactly the species that its own came from, and lists
  apart those that were added later.
- A season includes just the days from its first to its last, over the new year too.

These proofs stop at the functions that work out the answers. Passing them the request's edition and
filters, and copying a record's group into a reply, are only tested. So are the text of a label, a
line's count of `records`, the order of the lines, that `added_later` is in order and has no repeats,
and that a ruling is saved with the `formerly` and the note that were worked out for it.

### Proved of every route, and also checked on every write
- No observation, correction, ruling, region or published edition is overwritten or removed, and no
  draft or filing's key is deleted.
- Only an editor changes the editions, only a recorder files or corrects, only a reviewer for a
  record's current region rules on it, and only an admin gives out duties or adds a region.
- A new record's edition is published and lists its species, its region exists, and its date isn't
  before 1800. No correction moves a record to an unknown region, or to a date before 1800.
- A record keeps who filed it and when, and a ruling or a correction bears its author's name and its time.
- A ruling or a withdrawal is saved with its record's current version, and never on a struck record.
- An edition changes only species of the one before, each at most once, and never gives two species
  the same name.

These don't say that a valid request is accepted, or that what's saved is what was sent. Both are
tested. So is refusing names that differ only in case, a range with an unknown region, a future date,
an editor's stale revision, a ruling on some other group, and a correction that's stale or changes
nothing.

### Proved about saving a ruling
A ruling is saved only if it names the edition's current revision, which may be
left out under a published edition. The function that saves it also needs each record's current version,
which may be left out if none of them was ever corrected. Which error a refused ruling gets is only tested.

### Proved about what has changed
`changed_at` is the latest time of a record's filing, its corrections,
and its rulings and withdrawals under the editions that the caller sees. It's the same in every edition's
list. `changed_since` drops just the records whose `changed_at` is earlier, and changes nothing about the
rest. Reading the query, passing on the caller's editions, gathering the records into pages, and showing
the same time when a record is read by its id are only tested.

### Proved about drafts
Unless you're an editor or a reviewer, starting or editing a draft makes no
difference to what you get from any GET of editions, records or traces, even to an error. That covers the
routes that src/privacy.stet lists. It trusts each handler to pass the real caller, and says nothing of
timing. A ruling under a draft changes no published edition's counts, and no `changed_at` that a volunteer
sees. Hiding the ruling itself is only tested, and so is that writes don't give a draft away.

### Only tested
One test sends random drafts, filings, corrections and rulings to the server, and compares its replies
with a slow model. That covers previews and their statuses, the rest of a list of records, traces, an
edition's list of species, `is_in_force` and how corrections are shown.

Other tests cover mistyped filters, swapped dates, paging and bad cursors, signing in and out, races
among editors, reviewers and recorders, and opening data that older builds saved. They also check that
ranges are shown as they were written, and that filings survive crashes and are counted once, however
late they're retried.
