# Exhibits on Public Display

An HTTP service that records when each planning exhibit was available, and works out the earliest
hearing that the town's notice rules allow. Applicants upload exhibits. A clerk classifies
replacements, refiles exhibits under other kinds, records withdrawals and outages, and sets each
hearing, which then shows whether its notice holds. Residents need no account to read any of it.
There's no way to reset a password, or to hand a proposal over to another account. NOTES.md has the
choices that were made where SPEC.md is silent.

## Running it

    stet build
    CLERK_NAME=clerk CLERK_PASSWORD='a secret of your own' tmp/main

It listens on `HOST` and `PORT` (127.0.0.1:8080), and keeps its data in `DATA` (data/). The two
`CLERK_` settings add a clerk the first time that it sees that name, unless someone has already
joined under it.

Starting with `REMOVE_CLERK=NAME` removes that clerk for good, even the last one. Their tokens and
their login stop working, their name stays taken, and all that they recorded stands. Naming them
again does nothing, and a name that was never a clerk's stops the start. No request removes a clerk.

An applicant's name is public, and proves nothing. Anyone can join under any name that's free, even
someone else's email address, since the service sends no mail and confirms no address. So before
opening a proposal, the clerk should ask the applicant which name they joined under.

With curl and jq:

```sh
at=127.0.0.1:8080
clerk=$(curl -s $at/login --json '{"name": "clerk", "password": "a secret of your own"}' | jq -r .token)
ann=$(curl -s $at/join --json '{"name": "ann", "password": "a long password"}' | jq -r .token)

# The clerk sets the town's rules, and opens a proposal for Ann.
curl -s -X PUT $at/town --oauth2-bearer $clerk --json '{
  "time_zone": "America/New_York",
  "display_periods": {"site_plan": 10, "traffic_study": 15},
  "display_weekdays": ["monday", "tuesday", "wednesday", "thursday", "friday"],
  "hearing_weekdays": ["tuesday"],
  "holidays": ["2027-01-18", "2027-02-15"]}'
id=$(curl -s $at/proposals --oauth2-bearer $clerk --json '{"title": "12 Mill Lane", "applicant": "ann"}' | jq -r .id)
proposal=$at/proposals/$id

# Ann uploads a plan and then corrects it, and the clerk rules on the correction.
echo 'Two storeis' > plan.txt
curl -s "$proposal/exhibits?title=Site+plan&kind=site_plan&filename=plan.txt" --oauth2-bearer $ann --data-binary @plan.txt
echo 'Two stories' > plan.txt
curl -s "$proposal/exhibits/1/versions?filename=plan.txt" --oauth2-bearer $ann --data-binary @plan.txt
curl -s $proposal/exhibits/1/versions/2/rulings --oauth2-bearer $clerk --json '{"change": "minor", "reason": "Spelling"}'

# The clerk sets the hearing for the earliest date.
date=$(curl -s $proposal/hearing | jq -r .earliest_hearing)
curl -s $proposal/hearings --oauth2-bearer $clerk --json '{"starts_at": "'$date'T19:00:00-05:00", "place": "Town hall"}'

# A resident looks up the hearing, and downloads the files as they stood on a day.
curl -s $proposal/hearing
day=$(TZ=America/New_York date +%F)
for url in $(curl -s $proposal/files/$day | jq -r '.files[].url'); do curl -fsSOJ --remove-on-error $at$url; done
```

## Routes

P stands for `/proposals/ID`, and E for `P/exhibits/NUMBER`. Dates are the town's, and times are in
RFC 3339. A write to the record may have an `Idempotency-Key` header, which makes it safe to send
again for 30 days, restarts included. A repeat gets the first reply, and saves nothing. After 30
days, it's taken as a new write.

| Anyone | |
|-|-|
| `GET P/hearing` | `earliest_hearing` or null, the exhibits that it's `delayed_by`, each one's count, and `set_hearing`, the newest that isn't cancelled |
| `GET P/hearings/N` | A hearing that a clerk has set, whether its `notice_holds`, and whether each exhibit is `ready` |
| `GET E/days` | Why each past day did or didn't count |
| `GET P/files/DATE` | The file set at the end of that day, with each file's link and SHA-256 |
| `GET P/exhibits`, `GET E` | Every version, with its rulings and withdrawals, and the exhibit's `refilings`, oldest first |
| `GET E/versions/N/file` | One version's file |
| `GET /town`, `GET P`, `GET /healthz` | The rules in force, one proposal, and a health check |
| `GET /proposals`, `GET /outages` | Newest first. They take `limit`, and the last page's `next` as `cursor` |
| `GET /town/revisions` | Each `revision` of the `rules`, with its `recorded_at`. It's paged in the same way |
| `GET P/hearings` | The proposal's `hearings`, newest first. It's paged too |
| `GET /hearings` | The agenda: every upcoming hearing, soonest first, and then in the order they were set. It's paged too |
| `POST /join`, `POST /login` | Take `name` and `password`, and give a bearer `token` |

| Signed in | |
|-|-|
| `POST P/exhibits?title=&kind=&filename=` | The applicant adds an exhibit. The body is the file |
| `POST E/versions?filename=` | The applicant replaces it |
| `PUT /me/password`, `POST /logout` | The first takes `password` and `new_password` |

| A clerk | |
|-|-|
| `PUT /town`, `POST /proposals` | As in the example |
| `POST E/versions/N/rulings` | `change` is `minor` or `substantial`, with a `reason` |
| `POST E/versions/N/withdrawals` | `outcome` is `awaiting_replacement` or `dropped`, with a `reason` |
| `POST E/refilings` | Gives the exhibit another `kind`, with a `reason`. It keeps its days, and needs that kind's period. The kind that it has gets 409 `unchanged` |
| `POST P/hearings` | Sets a hearing at a `place`. Its `starts_at` is in the next ten years, and its notice has to hold. Only one may be upcoming |
| `POST P/hearings/N/cancellation` | Cancels a hearing that hasn't begun, with a `reason` |
| `POST /outages` | `from` and `reason`, and optionally `until`, `proposal` and `exhibit` |
| `POST /outages/ID/end` | Gives an `until` to an outage that has none. Its `end_recorded_at` then says when |
| `POST /outages/ID/retraction` | Cancels a mistaken outage, with a `reason` |

`PUT /town` replaces all of the rules, but never gives back a day that has begun:
- A day goes by the display weekdays that were in force when it began, or by the first ones if the
  town had none yet.
- It isn't a display day if it was a listed holiday when it began, or has been at any time since. So
  a clerk can enter a forgotten holiday, and that's for good.
- Display periods, hearing days, and days that haven't begun follow the latest rules, except for a
  hearing that has begun.

`GET /town` and an accepted `PUT /town` give an `ETag`, which changes with every revision. Send it
back as `If-Match`, so as not to undo another clerk's change. If the rules have been revised since,
the change gets 412 `rules_changed` and saves nothing, so read them again and redo it. `*` matches
any rules, and nothing matches before the town has some. Without the header, the last change wins.
This adds a holiday safely:

```sh
curl -fsS $at/town -o rules.json --etag-save rules.tag
jq '.holidays += ["2027-03-16"]' rules.json |
  curl -s -X PUT $at/town --oauth2-bearer $clerk -H "If-Match: $(cat rules.tag)" --json @-
```

A file may have 200 MiB, an exhibit 100 versions, and a proposal 200 exhibits and 3 GiB in all.

## Delays

Each exhibit in `delayed_by` has a `cause`, which is the first of these that fits:

| | |
|-|-|
| `awaiting_replacement` | It's withdrawn, and the hearing has to wait for it |
| `outage_with_no_end` | It has such an outage, and can't serve its period |
| `outage` | Without its outages, it would be ready for a sooner hearing day, from today on. That's one before `earliest_hearing`, or in the next ten years if that's null |
| `display_period` | It needs more days, and would even with no outages |

## Hearings

A hearing's notice holds when its date is a hearing day, some exhibit isn't dropped, and every
exhibit is ready. An exhibit is ready if it's dropped, or is displayed and has its full period of
qualifying days before that date. The service never moves or cancels a hearing, and a hearing blocks
no other change.

A hearing's `status` is `upcoming`, `past` (from `starts_at` on) or `cancelled`. Setting one gets 409
`already_set` while another is upcoming, or else 409 `not_allowed`, with the earliest hearing in its
message. Cancelling gets 409 `cancelled` or `begun`. A cancelled hearing isn't judged.

An upcoming hearing is a forecast, like `earliest_hearing`. One that has begun is judged as things
stood just before `starts_at`:
- Later uploads, exhibits, withdrawals and refilings are ignored, even a withdrawal that only
  corrects an outcome.
- Display periods and hearing days, with their holidays, go by the rules in force then.
- Corrections about the time before it count, whenever they're made. They are outages with their
  ends and retractions, rulings on earlier replacements, and forgotten holidays that take away a
  display day.

## A damaged file

A file that's damaged on disk never downloads whole, but its link may still get 200, and then break
off. So a link's status doesn't show that it's sound. This downloads each file that a proposal has
on display, and names those that fail or don't match their SHA-256:

```sh
today=$(curl -fsS $proposal/hearing | jq -r .today)
curl -fsS $proposal/files/$today | jq -r '.files[] | "\(.sha256) \(.url) \(.exhibit), \(.filename)"' |
  while read -r sum url name; do
    [ "$(curl -fs $at$url | sha256sum)" = "$sum  -" ] || echo "Bad: exhibit $name"
  done
```

A bad file's days go on counting, so the clerk should record an outage for its exhibit. Then restore
its copy in `DATA`/blobs from a backup, or withdraw it so that the applicant can upload it again.

## A wrong clock

Nobody can correct a recorded time. Apart from the `clock_behind` refusals in NOTES.md, the
machine's clock is believed, so keep it right:
- A clock that's slow, but not behind an earlier revision, dates a change of rules too early. That
  can give back a day in between. Listing the day as a holiday takes it away again.
- If a fast clock saves a revision, the days until its time keep the earlier display weekdays and
  holidays. Until then the weekdays can't be changed again, and no holiday can leave the list. A
  hearing that begins in that time is judged by the earlier periods and hearing days, though its
  forecast went by the latest.
- A slow clock can set a hearing for a time that has really passed, or cancel one that has really
  begun. An upload, a withdrawal, a refiling or a revision that it dates before a begun hearing
  counts for that hearing, and can change whether its notice holds.
- A fast clock shows a hearing as `past` too soon. What it dates after a hearing is ignored once that
  has begun, though it really came before.

## What's proved, and what's tested

**Proved of every route that writes,** and also checked at each write (`State.rules` in
src/state.stet):
- No row of the public record is changed or removed, except to end or retract an outage, or to
  cancel a hearing.
- Only a proposal's applicant adds an exhibit or a version, and only a clerk adds anything else to
  the record.
- An upload or a withdrawal is dated when it's saved.
- A clerk's rows name that clerk, and have the time that they were saved. So does the end that a
  clerk gives to an outage, or a hearing's cancellation, and neither changes afterward.
- A hearing is set or cancelled only before it begins. It's set only if its notice would hold.
- An exhibit comes with its first version, and revisions, exhibits, versions, rulings,
  withdrawals, refilings and hearings are numbered in order.
- A refiling goes from the exhibit's present kind to another.
- A row is about something that exists. A ruling is about a replacement, and a withdrawal about the
  exhibit's latest version.

**Partly proved.** It's proved that no route gets around the checks for these three rules. That the
checks themselves are right is only tested.
- A proposal has at most one upcoming hearing.
- No upload or withdrawal is saved while the clock is behind its proposal's opening, or the
  proposal's last upload or withdrawal.
- While the clock is behind an earlier revision of the rules, no new one changes the display
  weekdays or takes a holiday off the list.

**Proved of what's read,** from the stored rows to the values in the reply. src/facts.stet says what
the rows mean.
- A day counts exactly when it's a display day, some version was on display with no outage at every
  moment of it, and every version uploaded since it began has "minor" as its latest ruling. The
  outages are those of the town, the proposal or the exhibit that haven't been retracted.
- A replacement that's ruled minor loses no day. After any other, no day counts on which an earlier
  version was still showing.
- The earliest hearing, and any whose notice holds, comes at least a full display period after each
  earlier upload that isn't ruled minor, unless that exhibit is dropped. A hearing that's already
  set keeps its date after a late upload, so look at its `notice_holds`.
- No date is skipped or counted twice, from the first upload until ten years from today. Each runs
  between the town's midnights. Hearing days and display days follow the town's rules, as set out
  for `PUT /town` above.
- A change of rules never makes a display day of a day that had begun when it, or any earlier one,
  was recorded. A day that begins after all of them goes by the latest rules alone.
- `earliest_hearing` is a hearing day, isn't in the past, and comes after the full period of every
  exhibit that isn't dropped. No earlier day would do, and it's null only if no day in the next ten
  years would, or no exhibit is left.
- An exhibit is in `delayed_by` exactly when there are sooner hearing days, from today on, and it
  isn't ready for any of them.
- A delay's `cause` is `awaiting_replacement` exactly when its exhibit is. It's `outage` only if the
  exhibit would be ready for a sooner hearing day without its outages, and `display_period` only if
  it wouldn't. It's `outage_with_no_end` only if the period isn't served in the next ten years.
- Each exhibit's kind, standing, period, count and last day needed are right, and `E/days` says
  "counts" of just the days that do. Its kind is that of its latest refiling, if it has one.
- A hearing is shown with its stored time and place, its date in the town, and its status. Unless
  it's cancelled, `notice_holds` and `on_hearing_day` are true exactly when "Hearings" above says so.
  It lists just the exhibits that count for it, in order, and each one's version, standing, period,
  days and `ready` are right.
- Once a hearing has begun, only three things can change whether its notice holds: a ruling on an
  earlier version, a change to the outages before it, and listing an earlier day as a holiday. This
  assumes that each exhibit's kind has a period.
- A day's file set has just the versions that were on display as it ended. A file is marked
  `had_outage` if an outage came that day while its exhibit was on display, and never if there has
  been none that day.
- Every exhibit and every version is listed, and each version with its stored time, name, size and
  hash. So is every refiling, with its kinds, reason and time.
- These reads are refused only for something that doesn't exist, or a day that hasn't come. Apart
  from that, a busy server may cut off a very large one.

**Proved of refiling:** if it's accepted, the exhibit gets the kind that was asked for. No exhibit
gains or loses a qualifying day, and nothing in the record changes but its refilings. That no other
exhibit is refiled along with it is only tested.

**Where the proofs stop.** They take on trust the machine's clock, the time zone data and its
library, and the library that stores rows and says who's signed in. "On display" means that the rows
say so: a day on which the server was off, or a file was lost, counts until a clerk records an
outage. The proofs don't show that a read never panics, as it would on rows that broke the rules
above. The rules look only at new writes, and not at rows that were saved before a rule was added.
"Before" and "after" go by the recorded times, so see "A wrong clock" above.

**Only checked at each write:** every exhibit's present kind has a period, the time zone stays
fixed, and a removed clerk does none of a clerk's work.

**Only tested:**
- That a valid request is accepted and saves what it asked for, and that each route passes on the
  right path and time and writes its reply as JSON.
- When a period isn't served in ten years, that its `cause` is `outage_with_no_end` just if one of
  the exhibit's outages has no end.
- `awaits_ruling`, the reason that a day didn't count, titles and links, and the lists of rulings,
  withdrawals, outages, proposals and revisions.
- The order of the exhibits, versions and refilings in `P/exhibits` and `E`.
- A refiling's refusals, and which kinds are in use.
- Which hearings are in a list or are the `set_hearing`, and their order. Also a cancellation's
  reason and time as shown, the reply to setting a hearing, its refusals, and the limit of ten years.
- That a link gives the version's bytes, and that those survive crashes, power losses and a full
  disk.
- That a damaged file never downloads whole. test/damage.py runs the command above on one.
- That for 30 days, a retry of any write to the record gets its first reply and adds nothing.
- That a change of rules with `If-Match` is saved only if it names the present ones.
- That `REMOVE_CLERK` shuts a clerk out. The limits in package.stet let only src/main.stet disable
  an account, and no code enable one.
- The limits on size and number. test/run.py reaches each of them on the built server, and for that
  needs 4 GiB of free disk. slow/outages.py, which is run by hand, sets the farthest hearing past a
  thousand outages.

Generated histories are also compared with a plain model (src/model.tests), for hearings, days and
file sets. They have two proposals, revised rules, refilings, outages that are ended and retracted,
hearings that are set, cancelled and held, acts on either side of midnight, and a change of clocks.
