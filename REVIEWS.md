# Reviews

## 2027-01-08, at eaca806

I found one small bug, and no wrong count or date, lost data, panic or way past who may do what.

### Bug: a damaged file's link gets 200, and not the 503 that NOTES.md gives
- **Input.** Upload a file of 3,000,000 bytes. Flip one bit at byte 70,000 of its copy in
  data/blobs/. Then fetch its link as README.md does, with `curl -sOJ`.
- **Right answer.** 503. NOTES.md says that of "a file that's lost or damaged on disk". It matters
  because the days go on counting until a clerk notices, and records an outage.
- **What it did.** `GET` and `HEAD` both gave 200. The download broke off after 65,536 bytes, which
  curl left under the exhibit's name, with exit code 18. So a check of the links by their status
  finds nothing wrong. Damage at bytes 200,000, 300,000 and 2,500,000 also got 200, and at 500 and
  60,000 it got 503. The harm is small: the download stops before the damage, and the log reports it.

### For the owner to decide
README.md or NOTES.md allows each of these, but each could hurt someone. The town and its site plan
of 1 March are as in the refiling ticket's cases.

1. **A mistaken refiling can't be corrected for a hearing that has begun.** On 9 March, refile the
   plan as a `photo` and set the hearing for 19:00. Refile it back at 19:00. The notice holds for
   good, on 5 of a site plan's 10 days, while the same reply gives 16 March as the earliest hearing.
   A mistaken ruling can be corrected afterward. Should a refiling be? The ticket doesn't say.
2. **A hearing needs no notice of its own.** That one was set at 18:58, so it was on the agenda for
   two minutes.
3. **An applicant can spoil a hearing for good.** At 18:59 they upload a dropped exhibit again, which
   hadn't served its period. The notice of the 19:00 hearing fails, even once the clerk has dropped
   it again and ruled it minor.
4. **A mistyped holiday can spoil a past hearing for good.** On 17 March, list 2027-03-03 in place of
   2028-03-03, and correct it at once. The hearing of 16 March now has 9 days, and its notice fails.
5. **A notice can hold though nobody could read the exhibit.** With the server off from 1 to 17 March
   and no outage recorded, the hearing of 16 March holds with 10 days. With an outage from 5 March
   that never ends, the plan can be refiled as a `photo` and its hearing set for 23 March.
6. **A slow clock rewrites the past.** On 17 March, a refiling with the clock a week slow spoiled the
   hearing of 16 March. An upload with it 15 days slow got 10 days, and is in 5 March's file set.
7. **A file can't be taken down.** Anyone can download a dropped one, whatever private details it has.
8. **An exhibit can await a replacement that can't come.** Withdraw version 100 as
   `awaiting_replacement`, and the replacement gets 409 `too_many`. The clerk has to drop it.

### What I tried
On the built server:
- Odd time zones, rules, kinds, titles, file names, numbers and cursors, the years 0 and 9999, and
  hearings on either side of the town's midnight.
- Uploads that were cut short, encoded or repeated under one key, and ones that were still arriving
  during a refiling, a withdrawal, a logout or the removal of their kind. Also an upload and a
  download of about three minutes each, and a download resumed after a restart.
- A stranger, a removed clerk, and 2,400 refilings and changes of the rules from six callers at once.
- Six kills during 131 uploads, which were then all sent again. Each was saved just once.
- Stored files that were lost, cut short, changed or linked, a journal cut short, and data from the
  first build (9f175e9).
- 200 exhibits of 100 versions each, where no read took over 0.2 s. An agenda of 200 hearings with 20
  exhibits each took 0.03 s, and 3.3 s once the town had 5,000 old outages.

On the tests' simulated clock: a refiling with a replacement just before midnight on the day that
the clocks change, a refiling as a hearing begins, slow clocks, and a read 27 years later.

### What's called proved
In a scratch copy I made these four slips together, and all 120 claims were still proved. The
committed program has none of them.
- Refiling any exhibit also refiles exhibit 1.
- `State.has_upcoming_hearing` looks for a past hearing.
- `State.is_all_past` ignores withdrawals.
- `State.can_date_rules` is content if the clock has passed any one revision.

## 2027-01-09, at a5e9f2f

I looked where the review above didn't, and found two more bugs. Its own is still there. I found no
miscounted day, lost data, panic or way past who may do what. The town and its site plan of 1 March
are again as in the refiling ticket's cases.

### Bug 1: someone who joins under an email address can't be an applicant
- **Input.** `POST /join` with `{"name": "bob@example.com", "password": "a long password"}`, which
  gets 200. Then the clerk sends `POST /proposals` with
  `{"title": "12 Mill Lane", "applicant": "bob@example.com"}`.
- **Right answer.** 201. NOTES.md asks only for "an applicant who has an account and isn't a clerk",
  and nothing warns against such a name, which is a common choice for a login.
- **What it did.** 400 `applicant: has no account`, also after a restart. Yet Bob can log in, and
  joining again gets 409. He can't put anything on display until someone guesses that he needs
  another name. `A@B Builders` fails too, while `bob.smith` and `@bob` work.

### Bug 2: a retry after a day is saved twice, and delays the hearing
- **Input.** On the simulated clock, upload the plan at 09:00 on 1 March with `Idempotency-Key: k1`,
  and set its hearing for 16 March. At 10:00 on 2 March, send the same upload under the same key, as
  an applicant might whose first reply was lost.
- **Right answer.** Exhibit 1 again, and nothing added. README.md says that the key "makes it safe to
  send again" and that "a retry adds nothing". Neither it nor NOTES.md gives a time limit.
- **What it did.** It added the same file as exhibit 2. The earliest hearing moved from 16 to
  23 March, and the set hearing's notice failed. The harm is small if a clerk drops the copy in time.

### For the owner to decide
The rules allow each of these, but each could hurt someone.

1. **A mistaken withdrawal can't be taken back.** Withdraw the plan on 10 March. Only the applicant
   can restore it. Even if they upload the same file at once and it's ruled minor, the hearing of
   16 March has 9 days, and the earliest is 23 March.
2. **A delay's `cause` can hide an outage.** Mistype the end of an outage on 4 March as 2072. The
   earliest hearing is null, and residents are told that the cause is `display_period`.
3. **One clerk can undo another's rules without knowing.** Both read `/town`. One lists the next
   hearing day as a holiday, and the other then adds a kind. The holiday is gone, and the earliest
   hearing is on it again. There's no ETag, and `If-Match` is ignored.
4. **A proposal that's opened for the wrong account can't be closed.** A stranger can join as `аnn`,
   with a Cyrillic first letter, or as `Town Clerk`, and a clerk can open one for either.
5. **A wrong time zone is fixed by the first proposal,** even one with no exhibit. `EST` is accepted,
   though it has no summer time, and correcting it to `America/New_York` then gets 409.
6. **The file set of a hearing's date may not be what was heard.** Replace the plan at 21:00, after
   a hearing at 19:00. That date's set has only the new file. The hearing does name the right version.
7. **A guesser at the clerk's address can keep the clerk from logging in,** as on a shared network.
   With about one wrong password a second, all five of the clerk's logins got 429. Their token worked.

### What I tried
On the built server:
- Odd and look-alike account names, a change of password, and adding and removing clerks named by an
  email address or with accents.
- Misspelled, repeated and mistyped fields, times with no offset or a leap second, multipart and
  partial uploads, one key with different files, and ranged and conditional downloads.
- 598 time zones against a model in Python, with random rules, outages on the edges of every day
  that the clocks change, and a hearing ten years off. All agreed but 11, in Canada, Morocco and
  Western Sahara. That's probably Python's older zone data (2025b, against the program's 2026f), but
  I couldn't confirm it.
- A second server on the same data, a copy taken while it ran and then restored, each of the store's
  files removed, and those files and the whole folder replaced while in use.
- Paging through 1,000 proposals while more were opened, and 64 readers at once.
- Setting and refusing hearings for 200 exhibits, with 2,970 withdrawals and as many rulings, or with
  1,000 planned outages and one with no end. None took over 0.7 s.

On the simulated clock: a replacement that's reverted, a withdrawal and a replacement on a hearing's
own day, and the order of proposals when the clock steps back during a restart.
