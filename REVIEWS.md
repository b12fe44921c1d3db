# Reviews

## 2027-01-08, at eaca806

I found one small bug, and no wrong count or date, lost data, panic or way past who may do what.

### Bug: a damaged file's link gets 200, and not the 503 that NOTES.md gives
- **Input.** Upload a file of 3,000,000 bytes. Flip one bit at byte 70,000 of its copy in
  data/blobs/. Then fetch its link as README.md does, with `curl -sOJ`.
- **Right answer.** 503. NOTES.md says that of "a file that's lost or damaged on disk". It matters
  because the days go on counting until a clerk notices, and records an outage.
- **What it did.** `GET` and `HEAD` both gave 200. The download broke off after 65,536 bytes, which
  curl left under the exhibit's name, with exit code 18. So a check of the links by their status
  finds nothing wrong. Damage at bytes 200,000, 300,000 and 2,500,000 also got 200, and at 500 and
  60,000 it got 503. The harm is small: the download stops before the damage, and the log reports it.

### For the owner to decide
README.md or NOTES.md allows each of these, but each could hurt someone. The town and its site plan
of 1 March are as in the refiling ticket's cases.

1. **A mistaken refiling can't be corrected for a hearing that has begun.** On 9 March, refile the
   plan as a `photo` and set the hearing for 19:00. Refile it back at 19:00. The notice holds for
   good, on 5 of a site plan's 10 days, while the same reply gives 16 March as the earliest hearing.
   A mistaken ruling can be corrected afterward. Should a refiling be? The ticket doesn't say.
2. **A hearing needs no notice of its own.** That one was set at 18:58, so it was on the agenda for
   two minutes.
3. **An applicant can spoil a hearing for good.** At 18:59 they upload a dropped exhibit again, which
   hadn't served its period. The notice of the 19:00 hearing fails, even once the clerk has dropped
   it again and ruled it minor.
4. **A mistyped holiday can spoil a past hearing for good.** On 17 March, list 2027-03-03 in place of
   2028-03-03, and correct it at once. The hearing of 16 March now has 9 days, and its notice fails.
5. **A notice can hold though nobody could read the exhibit.** With the server off from 1 to 17 March
   and no outage recorded, the hearing of 16 March holds with 10 days. With an outage from 5 March
   that never ends, the plan can be refiled as a `photo` and its hearing set for 23 March.
6. **A slow clock rewrites the past.** On 17 March, a refiling with the clock a week slow spoiled the
   hearing of 16 March. An upload with it 15 days slow got 10 days, and is in 5 March's file set.
7. **A file can't be taken down.** Anyone can download a dropped one, whatever private details it has.
8. **An exhibit can await a replacement that can't come.** Withdraw version 100 as
   `awaiting_replacement`, and the replacement gets 409 `too_many`. The clerk has to drop it.

### What I tried
On the built server:
- Odd time zones, rules, kinds, titles, file names, numbers and cursors, the years 0 and 9999, and
  hearings on either side of the town's midnight.
- Uploads that were cut short, encoded or repeated under one key, and ones that were still arriving
  during a refiling, a withdrawal, a logout or the removal of their kind. Also an upload and a
  download of about three minutes each, and a download resumed after a restart.
- A stranger, a removed clerk, and 2,400 refilings and changes of the rules from six callers at once.
- Six kills during 131 uploads, which were then all sent again. Each was saved just once.
- Stored files that were lost, cut short, changed or linked, a journal cut short, and data from the
  first build (9f175e9).
- 200 exhibits of 100 versions each, where no read took over 0.2 s. An agenda of 200 hearings with 20
  exhibits each took 0.03 s, and 3.3 s once the town had 5,000 old outages.

On the tests' simulated clock: a refiling with a replacement just before midnight on the day that
the clocks change, a refiling as a hearing begins, slow clocks, and a read 27 years later.

### What's called proved
In a scratch copy I made these four slips together, and all 120 claims were still proved. The
committed program has none of them.
- Refiling any exhibit also refiles exhibit 1.
- `State.has_upcoming_hearing` looks for a past hearing.
- `State.is_all_past` ignores withdrawals.
- `State.can_date_rules` is content if the clock has passed any one revision.
