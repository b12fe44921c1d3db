# Notes

## Open questions about the spec
There are none.

## Rules that must always hold
1. A day counts for an exhibit only if I could have read it at every moment of that day.
2. A substantial replacement restarts the exhibit's count, and a minor one loses none of it.
3. No hearing is allowed until every exhibit has had its full display period.
4. The date that I'm given is the earliest that the rules allow, and I can see what's delaying it.
5. Every version that was ever displayed stays listed, and I can download the files as they stood on
   any day.
6. Only a proposal's applicant uploads to it, and only a clerk classifies, withdraws, refiles,
   records outages, sets the town's rules, or sets or cancels a hearing.
7. Nobody can backdate or postdate an upload or a withdrawal, and a proposal's history is in order.
8. Every exhibit has a first version, and every ruling or withdrawal is about a version that exists.
9. Once a day has begun, no change of the town's rules turns it into a display day.
10. Every end that's given to an outage is on record with its clerk and its true time, and never
    changes. Ends from before that was kept have neither.
11. A removed clerk can never add to the record again.
12. A hearing's notice is said to hold exactly when the rules in README.md allow it, and no hearing
    can be set otherwise.
13. Once a hearing has begun, only a correction about the time before it can change whether its
    notice holds.
14. Every hearing stays listed as it was set. None is set for the past, or cancelled after it began.
15. A proposal has at most one upcoming hearing.
16. Refiling never gains or loses an exhibit a qualifying day.
17. Every refiling stays listed, and the record keeps which clerk made it.
18. A retry within 30 days adds nothing to the record.
19. A change of rules that names the rules it started from never overwrites newer ones.
20. A damaged file never downloads as if it were whole.

## Other rules
- A clerk opens each proposal, for an applicant who has an account and isn't a clerk. The
  name is matched ignoring case, and shown as they joined under it.
- A version is on display from when its upload is saved, by the machine's clock. A withdrawal takes
  effect when it's recorded. If a file was unavailable before that, the clerk records an outage.
- The service doesn't notice its own downtime. Until the clerk records an outage the days count,
  even if the server was off for the whole period. So do those of a file that's lost or damaged on
  disk. The applicant can upload the same file again once it's withdrawn.
- A file's link gets 503 if it's lost, has the wrong size, or is damaged in its first 64 KiB. The
  service has no supported way to know of later damage before its reply begins. So `GET` and `HEAD`
  then get 200, and the download breaks off before the damage. README.md's command finds such files.
- While the clock is behind a proposal's opening, or its last upload or withdrawal, that proposal
  takes no more of either. They get 503 `clock_behind`, and can be sent again. A step back of up to
  a minute, while the server runs, refuses nothing.
- Otherwise the clock is believed. A slow one credits an upload with days that it wasn't there. An
  outage takes those back, but their file sets stay wrong. An upload or a withdrawal that's saved by
  a fast one holds up its proposal until that time, so the clerk may have to open another.
- An `Idempotency-Key` belongs to the account that sent it, which may use 100,000 in 30 days and
  then gets 429. Another request under a used key gets 409 `key_reused`, and one that was refused
  runs again. A key that was saved by a build which kept keys for a day still lasts only that day.
- Replies are kept in memory for their retries. If that's half full, one of over 2,000 bytes isn't
  kept. Its retry still saves nothing, but gets 409 `already_done`.
- An empty file is refused, and so is a replacement that's identical to the file on display.
- The applicant chooses an exhibit's first kind. A clerk may refile it under another at any time,
  whatever its standing, and the latest refiling stands.
- A refiling isn't a correction about the past (rule 13). A hearing that has begun goes by the kind
  that each exhibit had just before it, even if that kind has since left the town's rules.
- A replacement goes on display at once. Until the clerk classifies it, it's treated as substantial,
  so that a slow ruling can never make a hearing early.
- With each withdrawal, the clerk says whether it holds up the hearing. An exhibit that's
  `awaiting_replacement` leaves the proposal with no date. One that's `dropped` delays nothing.
- No file is ever taken down, even for private details in it. A withdrawn or replaced version can
  still be downloaded, since the file set of any past day has to be.
- A clerk corrects a ruling, or a withdrawal's outcome, by making another. The latest one stands.
- Only an exhibit's latest version can be withdrawn. A new upload puts a withdrawn exhibit back,
  even a dropped one, without the clerk's consent. It's classified like any replacement.
- Qualifying days needn't be consecutive. An outage or a withdrawal loses the days that it touches,
  and keeps the rest.
- An outage after an exhibit's period is served delays nothing, so a hearing can be allowed on a day
  when nobody can read it.
- An outage with no `proposal` covers every proposal. One with no end leaves no date for an exhibit
  that hasn't served its period by then.
- An outage's `end_recorded_at` is null if it has no end, came with its end, or was ended before
  those times were kept. No reply says which clerk recorded anything.
- The earliest hearing is today at the soonest, and is a forecast: it assumes that nothing more
  happens, and that the holiday list is complete. It's null if no exhibit is left to read, or if no
  day in the next ten years will do.
- `qualifying_days` counts only days that are over, and goes on rising after the period is served.
- A file set leaves out an exhibit that was off display when the day ended. It keeps one that had an
  outage, marked `had_outage`, unless that was over before its first upload. Today's is the set so
  far, so an outage that's still to come doesn't mark it. A later day's is refused.
- While the clock is behind an earlier revision of the rules, a change of the display weekdays, or
  one that takes a holiday off the list, gets 503 `clock_behind`. Any other change is saved. A
  revision that's dated before an earlier one is in force no sooner than that one.
- `If-Match` may list several tags. One that's weak or has no quotes matches nothing, and nor does an
  empty header. Its 412 comes after a 400 for bad rules, and before a 409 or a 503.
- A change of rules that's saved exactly at midnight comes after that day has begun. Likewise,
  anything that's saved exactly at a hearing's `starts_at` comes after the hearing has begun.
- A hearing may be set for later today. The latest is ten years from now to the moment, counted by
  the date in UTC.
- A page of hearings ends before its `limit` if they have very many exhibits. `next` leads on.
- A begun hearing may have an exhibit whose kind wasn't in the rules in force, if a wrong clock
  dated one of them, or a refiling. It then goes by the first period that the kind was given
  afterward, or by its last one if the exhibit had really left it before those rules were saved.
- A display period is 1 to 365 days. A kind can't leave the town's rules while it's some exhibit's
  present kind, even a dropped one's. The time zone can't change once there's a proposal.
- Accounts can't be deleted, since the record refers to them. A removed clerk's token gets 401, and
  their login 403 `shut_out`. They can't be an applicant either.
- `REMOVE_CLERK` ignores case, as a login does. It's applied before `CLERK_NAME`, so a start that
  it stops adds no clerk.
