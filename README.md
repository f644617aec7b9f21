# Bird Checklist Splits
An HTTP service that publishes revised bird checklists, and restates past counts when species are
split or combined. Editors draft the changes, regional reviewers rule on the records that become
ambiguous, and volunteers read the totals under any edition. A record that could be several species
is counted in a combined group, such as "Pacific Wren / Winter Wren".

## Running it
    stet build
    ADMIN_NAME=root ADMIN_PASSWORD='a long password' tmp/main

It listens on 127.0.0.1:8080 and saves its data in data/. The settings HOST, PORT and DATA change
those, and HOSTS lists the host names that it answers to.

This takes one record through a split. The admin gives themselves every duty, to keep it short.

```sh
field() { python3 -c "import json, sys; print(json.load(sys.stdin)$1)"; }
login=$(curl -s 127.0.0.1:8080/login --json '{"name": "root", "password": "a long password"}')
token=$(echo "$login" | field '["token"]')
api() { curl -s -w '\n' -H "Authorization: Bearer $token" "127.0.0.1:8080$@"; }

api /regions --json '{"code": "north", "name": "The North"}'
api /regions --json '{"code": "west", "name": "The West"}'
api /members/$(echo "$login" | field '["id"]')/duties -X PUT \
  --json '{"is_editor": true, "is_recorder": true, "reviews": ["north"]}'

api /editions --json '{"title": "1983", "changes": [{"type": "add", "species": ["Wren"]}]}'
api /editions/1/publish --json '{"revision": 1}'
record=$(api /records --json '{"edition": 1, "records": [
  {"species": "Wren", "region": "north", "date": "1985-06-20", "count": 5, "observer": "A. Wilson"},
  {"species": "Wren", "region": "west", "date": "1985-06-21", "count": 2, "observer": "A. Wilson"}
]}' | field '["ids"][0]')

api /editions --json '{"title": "2010", "changes": [{"type": "split", "from": "Wren", "into": [
  {"name": "Pacific Wren"},
  {"name": "Winter Wren", "ranges": [
    {"regions": ["north"]}, {"regions": ["west"], "season": {"from": "11-01", "to": "03-31"}}]}
]}]}'
api '/editions/2/records?status=newly_ambiguous'  # the northern record
api /editions/2/totals                            # Pacific Wren 2, Pacific Wren / Winter Wren 5
api /editions/2/rulings --json '{"records": ["'$record'"], "species": "Winter Wren",
  "among": ["Pacific Wren", "Winter Wren"], "reason": "By its song"}'
api /editions/2/publish --json '{"revision": 1}'

api /editions/2/totals                            # Pacific Wren 2, Winter Wren 5
api /editions/1/totals                            # Wren 7
api '/trace?name=Wren'
api /records/$record
```

## Routes
Anyone can `POST /join` with a `name` and a `password`, and is then a volunteer. There are also
`POST /login`, `POST /logout` and `DELETE /me`. The other routes need the token that joining or
logging in returns. Only editors and reviewers see a draft, in any of them.

| Route | Who | What it does |
|-|-|-|
| `POST /regions` | admin | Adds a region |
| `GET /members` | admin | Lists the members, with their ids and duties |
| `PUT /members/:id/duties` | admin | Replaces a member's duties |
| `POST /editions` | editor | Starts the next edition as a draft |
| `PUT /editions/:n` | editor | Replaces the draft's `title` and `changes`, given its current `revision` |
| `POST /editions/:n/publish` | editor | Publishes the draft, given its current `revision` |
| `POST /records` | recorder | Files up to 1,000 records, under the names of a published edition |
| `POST /editions/:n/rulings` | reviewer | Chooses a `species` for up to 1,000 `records`, whose group is `among` |
| `POST /editions/:n/withdrawals` | reviewer | Withdraws the rulings on some `records`, with a `reason` |
| `GET /regions`, `/me/duties` | all | Shows the regions, or the caller's duties |
| `GET /editions`, `/editions/:n`, `/editions/:n/species` | all | Shows the editions, one's changes, or its checklist |
| `GET /editions/:n/totals` | all | Counts the birds of each species and combined group |
| `GET /editions/:n/preview` | all | Counts each region's `ambiguous`, `newly_ambiguous` and `ruled` records |
| `GET /editions/:n/records` | all | Lists the restated records. `status` keeps one of those three kinds |
| `GET /records/:id` | all | Shows what was reported, its rulings, and how each edition counts it |
| `GET /trace?name=` | all | Follows each species that a name has stood for through the editions |

- Besides `add` and `split`, a change can be `{"type": "rename", "from": "A", "to": "B"}` or
  `{"type": "merge", "from": ["A", "B"], "to": "C"}`.
- A record fits a successor if it's in any of its `ranges`. Leaving out `ranges`, `regions` or
  `season` means no restriction. A season includes both of its ends, and may run over the new year.
- Totals, previews and lists of records can be narrowed by `region`, by the dates `since` and `until`,
  which are both included, and by `filed_as`, the name that the observer used.
- Members and records come in pages. Pass `limit`, and the last page's `next` as `from`.
- Send an `idempotency-key` header with a filing, so that a retry doesn't count its birds twice.

## What's proved and what's tested
**Proved:**
- Under every edition, the lines of the totals add up to the birds reported in the selected records.
- Carried to a later edition, a record's group has exactly the species that it fits by the splits'
  ranges, unless a reviewer has a decision on it that they haven't withdrawn. A ruling never gives it
  a species outside that group. Finding each name's change, and matching regions, are only tested.
- A season includes just the days from its first to its last, over the new year too.
- No route overwrites or removes an observation, a ruling or a published edition.
- Only an editor changes the editions, only a recorder files, only a reviewer for a record's region
  rules on it, and only an admin gives out duties. These and the line above are also checked on every
  write.

**Only tested:** that birds land on the right line of the totals, restating under older editions, and
what becomes of a record after a ruling, all against a slow model on random histories. So are the
filters, previews and traces, the checks on a draft's changes, that drafts are hidden from volunteers,
and that filings survive crashes and retries.

The records are held in memory, and totals read them all. With a million records and fifty editions,
that took about 300 MB, and half a second for each request. test/national_count.stet runs that size.
