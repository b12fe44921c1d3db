# Exhibits on Public Display

Neighbors must have time to read a building proposal before its hearing. This HTTP service keeps a
proposal's documents on public display, records when each one was really available, and works out
the earliest hearing that the town's rules allow.

A *clerk* sets those rules, opens each proposal and sets its hearing. The proposal's *applicant*
uploads its documents, which are called *exhibits*. A *resident* needs no account to read any of
it, to see what's delaying a hearing, or to download the files as they stood on any day.

## How the days are counted

- Each exhibit has a *kind*, such as a site plan. The town gives each kind a *display period*, which
  is the number of qualifying days that it needs before a hearing.
- The town's *display days* are the weekdays that it counts, less its holidays. Its *hearing days*
  are the weekdays on which it meets, less the same holidays.
- A *qualifying day* is a display day on which the exhibit could be read from midnight to midnight.
  So the day of its first upload doesn't qualify, and nor does one on which a clerk has withdrawn it
  or has recorded an *outage*, a time when nobody could reach it. The days needn't be consecutive.
- An applicant may replace an exhibit with a new *version*, which goes on display at once. A clerk
  then rules on it. A *minor* replacement, such as a corrected spelling, keeps the exhibit's days. A
  *substantial* one starts the count again. Until the ruling, it's treated as substantial.
- A hearing's *notice holds* if it's on a hearing day, and every exhibit that's still part of the
  proposal is on display and has had its period.

SPEC.md is the owner's brief. NOTES.md lists the rules that must always hold, and the smaller ones
that this page leaves out.

## An example

Build the service, and start it with its first clerk:

    stet build
    CLERK_NAME=clerk CLERK_PASSWORD='a secret of your own' tmp/main

Then run this once, in another terminal and in an empty folder. It needs curl and jq.

```sh
at=127.0.0.1:8080
clerk=$(curl -s $at/login --json '{"name": "clerk", "password": "a secret of your own"}' | jq -r .token)
ann=$(curl -s $at/join --json '{"name": "ann", "password": "a long password"}' | jq -r .token)

# The clerk sets the town's rules, and opens a proposal for Ann.
curl -s -X PUT $at/town --oauth2-bearer $clerk --json '{
  "time_zone": "America/New_York",
  "display_periods": {"site_plan": 10, "traffic_study": 15},
  "display_weekdays": ["monday", "tuesday", "wednesday", "thursday", "friday"],
  "hearing_weekdays": ["tuesday"],
  "holidays": ["2027-01-18", "2027-02-15"]}' | jq -c .display_periods
id=$(curl -s $at/proposals --oauth2-bearer $clerk --json '{"title": "12 Mill Lane", "applicant": "ann"}' | jq -r .id)
proposal=$at/proposals/$id

# Ann uploads a plan and then corrects it, and the clerk rules that the correction is minor.
changes='[.versions[].change]'
echo 'Two storeis' > plan.txt
curl -s "$proposal/exhibits?title=Site+plan&kind=site_plan&filename=plan.txt" --oauth2-bearer $ann --data-binary @plan.txt | jq -c "$changes"
echo 'Two stories' > plan.txt
curl -s "$proposal/exhibits/1/versions?filename=plan.txt" --oauth2-bearer $ann --data-binary @plan.txt | jq -c "$changes"
curl -s $proposal/exhibits/1/versions/2/rulings --oauth2-bearer $clerk --json '{"change": "minor", "reason": "Spelling"}' | jq -c "$changes"

# Anyone can look up the earliest hearing, and the clerk sets it for that evening.
curl -s $proposal/hearing | jq -c '{earliest_hearing, delayed_by}'
date=$(curl -s $proposal/hearing | jq -r .earliest_hearing)
curl -s $proposal/hearings --oauth2-bearer $clerk --json '{"starts_at": "'$date'T19:00:00-05:00", "place": "Town hall"}' | jq -c '{date, status, notice_holds}'

# A resident downloads the files as they stand today.
day=$(curl -s $proposal/hearing | jq -r .today)
for url in $(curl -s $proposal/files/$day | jq -r '.files[].url'); do curl -fsSOJ --remove-on-error $at$url; done
cat exhibit-1-v2-plan.txt
```

On Monday 1 March 2027 it prints this, and on another day only the two dates differ:

```text
{"site_plan":10,"traffic_study":15}
["original"]
["original","unclassified"]
["original","minor"]
{"earliest_hearing":"2027-03-16","delayed_by":[{"exhibit":1,"title":"Site plan","cause":"display_period"}]}
{"date":"2027-03-16","status":"upcoming","notice_holds":true}
Two stories
```

The plan's ten qualifying days are the weekdays from 2 to 15 March, and the next Tuesday is the
16th. The last line is the corrected plan, as the resident downloaded it.

## Running it for a town

The service listens on `HOST` and `PORT` (127.0.0.1:8080), and keeps its data in `DATA` (data/). The
two `CLERK_` settings add a clerk the first time that it sees that name, unless someone has already
joined under it.

**An applicant's name is public, and proves nothing.** Anyone can join under any name that's free,
since the service sends no mail and confirms no address. That includes someone else's email address,
`Town Clerk`, or a name that looks like another's but has a Cyrillic letter. So before opening a
proposal, the clerk should ask the applicant which name they joined under.

Starting with `REMOVE_CLERK=NAME` removes that clerk for good, even the last one. Their tokens and
their login stop working, their name stays taken, and all that they recorded stands. Naming them
again does nothing, and a name that was never a clerk's stops the start. No request removes a clerk.

## Routes

P stands for `/proposals/ID`, and E for `P/exhibits/NUMBER`. Dates are the town's, and times are in
RFC 3339.

| Anyone | |
|-|-|
| `GET P/hearing` | `earliest_hearing` or null, the exhibits that it's `delayed_by`, each one's count, and `set_hearing`, the newest that isn't cancelled |
| `GET P/hearings/N` | A hearing that a clerk has set, whether its `notice_holds`, and whether each exhibit is `ready` |
| `GET E/days` | Why each past day did or didn't count |
| `GET P/files/DATE` | The file set at the end of that day, with each file's link and SHA-256 |
| `GET P/exhibits`, `GET E` | Every version, with its rulings and withdrawals, and the exhibit's `refilings`, oldest first |
| `GET E/versions/N/file` | One version's file |
| `GET /town`, `GET P`, `GET /healthz` | The rules in force, one proposal, and a health check |
| `GET /proposals`, `GET /outages` | Newest first. They take `limit`, and the last page's `next` as `cursor` |
| `GET /town/revisions` | Each `revision` of the `rules`, with its `recorded_at`. It's paged in the same way |
| `GET P/hearings` | The proposal's `hearings`, newest first. It's paged too |
| `GET /hearings` | The agenda: every upcoming hearing, soonest first, and then in the order they were set. It's paged too |
| `POST /join`, `POST /login` | Take `name` and `password`, and give a bearer `token` |

| Signed in | |
|-|-|
| `POST P/exhibits?title=&kind=&filename=` | The applicant adds an exhibit. The body is the file |
| `POST E/versions?filename=` | The applicant replaces it |
| `PUT /me/password`, `POST /logout` | The first takes `password` and `new_password` |

| A clerk | |
|-|-|
| `PUT /town`, `POST /proposals` | As in the example |
| `POST E/versions/N/rulings` | `change` is `minor` or `substantial`, with a `reason` |
| `POST E/versions/N/withdrawals` | `outcome` is `awaiting_replacement` or `dropped`, with a `reason` |
| `POST E/refilings` | Gives the exhibit another `kind`, with a `reason`. It keeps its days, and needs that kind's period. The kind that it has gets 409 `unchanged` |
| `POST P/hearings` | Sets a hearing at a `place`. Its `starts_at` is in the next ten years, and its notice has to hold. Only one may be upcoming |
| `POST P/hearings/N/cancellation` | Cancels a hearing that hasn't begun, with a `reason` |
| `POST /outages` | `from` and `reason`, and optionally `until`, `proposal` and `exhibit` |
| `POST /outages/ID/end` | Gives an `until` to an outage that has none. Its `end_recorded_at` then says when |
| `POST /outages/ID/retraction` | Cancels a mistaken outage, with a `reason` |

## Changing the town's rules

`PUT /town` replaces all of the rules, but never gives back a day that has begun:
- A day goes by the display weekdays that were in force when it began, or by the first ones if the
  town had none yet.
- It isn't a display day if it was a listed holiday when it began, or has been at any time since. So
  a clerk can enter a forgotten holiday, and that's for good.
- Display periods, hearing days, and days that haven't begun follow the latest rules, except for a
  hearing that has begun.

`GET /town` and an accepted `PUT /town` give an `ETag`, which changes with every revision. Send it
back as `If-Match`, so as not to undo another clerk's change. If the rules have been revised since,
the change gets 412 `rules_changed` and saves nothing, so read them again and redo it. `*` matches
any rules, and nothing matches before the town has some. Without the header, the last change wins.
With `at` and `clerk` set as in the example, this adds a holiday safely:

```sh
curl -fsS $at/town -o rules.json --etag-save rules.tag
jq '.holidays += ["2027-03-16"]' rules.json |
  curl -s -X PUT $at/town --oauth2-bearer $clerk -H "If-Match: $(cat rules.tag)" --json @-
```

## Delays

Each exhibit in `delayed_by` has a `cause`, which is the first of these that fits:

| | |
|-|-|
| `awaiting_replacement` | It's withdrawn, and the hearing has to wait for it |
| `outage_with_no_end` | It has such an outage, and can't serve its period |
| `outage` | Without its outages, it would be ready for a sooner hearing day, from today on. That's one before `earliest_hearing`, or in the next ten years if that's null |
| `display_period` | It needs more days, and would even with no outages |

## Hearings

With each withdrawal, the clerk says whether the exhibit is `awaiting_replacement`, which leaves the
proposal with no date, or is `dropped` from it. An exhibit is ready for a hearing if it's dropped,
or is displayed and has its full period of qualifying days before that date. The hearing's notice
holds when its date is a hearing day, some exhibit isn't dropped, and every exhibit is ready. The
service never moves or cancels a hearing, and a hearing blocks no other change.

A hearing's `status` is `upcoming`, `past` (from `starts_at` on) or `cancelled`. Setting one gets
409 `already_set` while another is upcoming, or else 409 `not_allowed`, with the earliest hearing in
its message. Cancelling gets 409 `cancelled` or `begun`. A cancelled hearing isn't judged.

An upcoming hearing is a forecast, like `earliest_hearing`. One that has begun is judged as things
stood just before `starts_at`:
- Later uploads, exhibits, withdrawals and refilings are ignored, even a withdrawal that only
  corrects an outcome.
- Display periods and hearing days, with their holidays, go by the rules in force then.
- Corrections about the time before it count, whenever they're made. They are outages with their
  ends and retractions, rulings on earlier replacements, and forgotten holidays that take away a
  display day.

## Retries

A write to the record may have an `Idempotency-Key` header, which makes it safe to send again for 30
days, restarts included. A repeat gets the first reply, and saves nothing. After 30 days, it's taken
as a new write.
- A key belongs to the account that sent it, which may use 100,000 in 30 days and then gets 429.
- Another request under a used key gets 409 `key_reused`. A request that was refused doesn't use up
  its key, and runs again.
- Replies are kept in memory. If that's half full, one of over 2,000 bytes isn't kept. Its retry
  still saves nothing, but gets 409 `already_done`.

## A damaged file

A file that's damaged on disk never downloads whole. Its link gets 503 if it's lost, has the wrong
size, or is damaged in its first 64 KiB. With later damage, `GET` and `HEAD` get 200, and the
download breaks off before it. So a link's status doesn't show that a file is sound. With `at` and
`proposal` set as in the example, this downloads each file that's on display, and names those that
fail or don't match their SHA-256:

```sh
today=$(curl -fsS $proposal/hearing | jq -r .today)
curl -fsS $proposal/files/$today | jq -r '.files[] | "\(.sha256) \(.url) \(.exhibit), \(.filename)"' |
  while read -r sum url name; do
    [ "$(curl -fs $at$url | sha256sum)" = "$sum  -" ] || echo "Bad: exhibit $name"
  done
```

A bad file's days go on counting, so the clerk should record an outage for its exhibit. Then restore
its copy in `DATA`/blobs from a backup, or withdraw it so that the applicant can upload it again.

## A wrong clock

Nobody can correct a recorded time, so keep the machine's clock right. The service notices a wrong
one in just two cases, and then answers 503 `clock_behind`. The request can be sent again later.
- While the clock is behind a proposal's opening, or its last upload or withdrawal, that proposal
  takes no more uploads or withdrawals. A step back of up to a minute, while the server runs,
  refuses nothing.
- While it's behind an earlier revision of the rules, the display weekdays can't change, and no
  holiday can leave the list. Any other change is saved, and is in force no sooner than that
  revision.

Otherwise the clock is believed:
- A slow clock credits an upload with days that it wasn't there. An outage takes those back, but
  their file sets stay wrong.
- An upload or a withdrawal that a fast clock saves holds up its proposal until that time, so the
  clerk may have to open another.
- A clock that's slow, but not behind an earlier revision, dates a change of rules too early. That
  can give back a day in between. Listing the day as a holiday takes it away again.
- If a fast clock saves a revision, the days until its time keep the earlier display weekdays and
  holidays. A hearing that begins in that time is judged by the earlier periods and hearing days,
  though its forecast went by the latest.
- A slow clock can set a hearing for a time that has really passed, or cancel one that has really
  begun. An upload, a withdrawal, a refiling or a revision that it dates before a begun hearing
  counts for that hearing, and can change whether its notice holds.
- A fast clock shows a hearing as `past` too soon. What it dates after a hearing is ignored once
  that has begun, though it really came before.
- If a wrong clock dated an exhibit, a refiling or a revision, a begun hearing may have an exhibit
  whose kind wasn't in the rules in force. It then goes by the first period that the kind was given
  afterward, or by its last one if the exhibit had really left it before those rules were saved.

## Limits

A file may have 200 MiB, an exhibit 100 versions, and a proposal 200 exhibits and 3 GiB in all. So
version 100 can't be replaced, and gets 409 `too_many`. If it's withdrawn, the clerk has to drop the
exhibit before there can be a hearing.

Some things can't be undone:
- A password can't be reset. A proposal can't be closed or handed over, even if it was opened for
  the wrong account.
- The town's first proposal fixes its time zone, even one with no exhibit. So check the zone first:
  `EST` is accepted, but unlike `America/New_York` it has no summer time.
- A clerk can't take back a withdrawal. Only the applicant can put the exhibit back, and the days in
  between are lost, even if the file is the same and is ruled minor.
- A past day that's listed as a holiday by mistake can spoil a past hearing's notice for good.
- So can an applicant, by uploading to a dropped exhibit just before the hearing, if that exhibit
  hasn't had its period. And a mistaken refiling stands for a hearing that has begun.

The service doesn't guard against these:
- It doesn't notice its own downtime. Until the clerk records an outage the days count, even if the
  server was off for the whole period.
- A hearing needs no notice of its own, so one can be set minutes before it begins.
- The file set of a hearing's date is that of the day's end, so it may have a later version than the
  one that was heard. The hearing itself names the right one.
- Someone who guesses passwords from the clerk's own network address can keep the clerk's logins at
  429. A token that the clerk already has still works.
- Old outages slow down the agenda. With 5,000 of them, a page of 200 hearings with 20 exhibits each
  takes seconds.

## What's proved, and what's tested

A rule that's proved holds for every input, and one that's tested holds for the cases that were
tried. `stet prove --thorough` checks the proofs, and `stet test --thorough --scripts` runs the
tests.

### What a resident can rely on

These are proved, from what's on record to the values in a reply.

**You get your full time to read.**
- A day qualifies exactly when it's a display day, the exhibit was on display with no outage at
  every moment of it, and every version uploaded since it began is ruled minor. An outage counts if
  it's of the town, the proposal or the exhibit, and hasn't been retracted.
- A minor replacement loses no day. After any other, no day qualifies on which an earlier version
  was still showing.
- The earliest hearing, and any whose notice holds, comes at least a full display period after each
  earlier upload that isn't ruled minor, unless that exhibit is dropped.
- A hearing can be set only if its notice would hold. It keeps its date whatever happens next, so
  look at its `notice_holds`, which is true exactly when "Hearings" above says so.
- A change of the town's rules never makes a display day of a day that had begun when it, or any
  earlier change, was recorded.
- Refiling gives the exhibit the kind that was asked for, and no exhibit gains or loses a day by it.

**The date is the earliest, and you can see why.**
- `earliest_hearing` is the first hearing day, from today on, for which every exhibit is ready. It's
  null only if no day in the next ten years would do, or no exhibit is left.
- An exhibit is in `delayed_by` exactly when there are sooner hearing days, and it's ready for none.
- The `cause` is `awaiting_replacement` exactly when the exhibit is. It's `outage` only if the
  exhibit would be ready for a sooner hearing day without its outages, and `display_period` only if
  it wouldn't. It's `outage_with_no_end` only if the period isn't served in the next ten years.
- Each exhibit's kind, standing, period, count and last day needed are right, and `E/days` says
  "counts" of just the days that qualify. No date is skipped or counted twice, and each runs between
  the town's midnights and follows the town's rules.
- A hearing shows its true time, date, place and status. Unless it's cancelled, it lists just the
  exhibits that count for it, with the right version, standing, period, days and `ready` for each.

**You can see what was there.**
- Every exhibit is listed, and so is every version, with its time, name, size and hash, and every
  refiling, with its kinds, reason and time.
- A day's file set has just the versions that were on display as it ended. A file is marked
  `had_outage` if an outage came that day while its exhibit was on display, and never if there was
  none that day.
- A read of an exhibit, a hearing or a file set is refused only for something that doesn't exist, or
  a day that hasn't come. Apart from that, a busy server may cut off a very large one.

**Nobody can rewrite the past.** It's proved that no route breaks the first four of these, and each
write is checked against them too (`State.rules` in src/state.stet).
- Nothing on record is changed or removed, except that an outage can be ended or retracted, and a
  hearing cancelled, once each. A hearing is set or cancelled only before it begins.
- Only a proposal's applicant uploads to it, and only a clerk records anything else.
- An upload is dated when it's saved. So is all that a clerk records, which also names that clerk.
- The record is numbered in order, and refers only to what exists. An exhibit comes with its first
  version, a ruling is about a replacement, a withdrawal is about the latest version, and a refiling
  goes from the exhibit's present kind to another.
- Once a hearing has begun, only three things can change whether its notice holds: a ruling on an
  earlier version, a change to the outages before it, and listing an earlier day as a holiday. This
  assumes that the clock doesn't go back, and that each exhibit's kind has a period.

### Where the proofs stop

They take on trust the machine's clock, the time zone data and its library, and the library that
stores the record and says who's signed in. "On display" means that the record says so, and "before"
and "after" go by the recorded times. The rules for writes say nothing of what was saved before they
were added, and a read may fail on a record that breaks them.

It's proved that no route gets around the checks for these rules, but that the checks themselves are
right is only tested:
- A proposal has at most one upcoming hearing.
- A write is refused in the two `clock_behind` cases above.

Three rules aren't proved, but are checked at each write. Every exhibit's present kind has a period,
the time zone stays fixed, and a removed clerk does none of a clerk's work.

### What's only tested

- A link gives the version's bytes, and those survive crashes, power losses and a full disk. A
  damaged file never downloads whole.
- A valid request is accepted and saves what it asked for, and a bad one is refused. Each
  route passes on the right path and time, and writes its reply as JSON.
- For 30 days, a retry of any write to the record gets its first reply and adds nothing.
- A change of rules with `If-Match` is saved only if it names the present ones.
- Refiling one exhibit refiles no other, and a kind can leave the rules just when it's not in use.
- When a period isn't served in ten years, its `cause` is `outage_with_no_end` just if one of the
  exhibit's outages has no end.
- The rest of each reply is right. That's `awaits_ruling`, the reason that a day didn't count,
  titles and links, the order of exhibits, versions and refilings, and the lists of rulings,
  withdrawals, outages, proposals and revisions. For hearings, it's which ones are in a list or are
  the `set_hearing`, their order, a cancellation's reason and time, and the reply to setting one.
- `REMOVE_CLERK` shuts a clerk out. The limits in package.stet let only src/main.stet disable an
  account, and no code enable one.
- The limits on size and number hold, and so does the ten years for setting a hearing.

The tests in src/scenes run the real server on a simulated network, disk and clock. One compares it
with a plain model (src/model.tests) over generated histories, which have two proposals, revised
rules, refilings, outages, hearings, acts on either side of midnight, and a change of clocks. The
scripts in test/ run the built server. They try this page's example and its check for damaged files,
and reach each limit on size and number, which needs 4 GiB of free disk. slow/outages.py, which is
run by hand, sets the farthest hearing past a thousand outages.
