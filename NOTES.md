# Notes

## Rules that must always hold
1. A day counts for an exhibit only if it could be read at every moment of that day.
2. A substantial replacement restarts the exhibit's count. A minor one loses none of it, and a
   refiling neither gains nor loses a day.
3. No hearing is allowed until every exhibit has had its full display period. A hearing's notice is
   said to hold exactly when the rules in README.md allow it, and none can be set otherwise.
4. The date that a resident is given is the earliest that the rules allow, and they can see what's
   delaying it.
5. Every version, refiling and hearing stays listed as it was recorded, and the files can be
   downloaded as they stood on any day.
6. Only a proposal's applicant uploads to it, and only a clerk classifies, withdraws, refiles,
   records outages, sets the town's rules, or sets or cancels a hearing. A removed clerk can never
   add to the record again.
7. Nobody can backdate or postdate an upload or a withdrawal, and a proposal's history is in order.
8. The record keeps which clerk made each refiling or gave an outage its end, and when. An end never
   changes.
9. Every exhibit has a first version, and every ruling or withdrawal is about a version that exists.
10. Once a day has begun, no change of the town's rules turns it into a display day.
11. A proposal has at most one upcoming hearing. None is set for the past, or cancelled after it
    began.
12. Once a hearing has begun, only a correction about the time before it can change whether its
    notice holds.
13. A retry within 30 days adds nothing to the record.
14. A change of rules that names the rules it started from never overwrites newer ones.
15. A damaged file never downloads as if it were whole.

## Other rules

### Accounts and proposals
- A proposal's applicant has to have an account, and can't be a clerk, even a removed one. The name
  is matched ignoring case, and shown as they joined under it.
- Accounts can't be deleted, since the record refers to them. A removed clerk's token gets 401, and
  their login 403 `shut_out`.
- `REMOVE_CLERK` ignores case, as a login does. It's applied before `CLERK_NAME`, so a start that
  it stops adds no clerk.
- No reply says which clerk recorded anything.

### Exhibits
- A version is on display from when its upload is saved. A withdrawal takes effect when it's
  recorded. If a file was unavailable before that, the clerk records an outage.
- An empty file is refused, and so is a replacement that's identical to the file on display.
- A clerk may refile an exhibit at any time, whatever its standing. They correct a refiling, a
  ruling or a withdrawal's outcome by making another, and the latest one stands.
- Only an exhibit's latest version can be withdrawn. A new upload puts the exhibit back, even a
  dropped one, without the clerk's consent. It's classified like any replacement.
- No file is ever taken down, even for private details in it. A withdrawn or replaced version can
  still be downloaded, since the file set of any past day has to be.
- A file set keeps an exhibit that had an outage, and marks it `had_outage` unless that was over
  before its first upload. Today's is the set so far, so an outage that's still to come doesn't mark
  it.

### Outages
- An outage with no `proposal` covers every proposal. One with no end leaves no date for an exhibit
  that hasn't served its period by then.
- An outage after an exhibit's period is served delays nothing, so a hearing can be allowed on a day
  when nobody can read it.
- An outage's `end_recorded_at` is null if it has no end, came with its end, or was ended by a build
  that didn't keep that time.

### The town's rules
- A display period is 1 to 365 days. A kind can't leave the rules while it's some exhibit's present
  kind, even a dropped one's.
- `If-Match` may list several tags. One that's weak or has no quotes matches nothing, and nor does
  an empty header. Its 412 comes after a 400 for bad rules, and before a 409 or a 503.
- A change of rules that's saved exactly at midnight comes after that day has begun.

### Hearings
- The earliest hearing is a forecast: it assumes that nothing more happens, and that the holiday
  list is complete.
- `qualifying_days` counts only days that are over, and goes on rising after the period is served.
- The latest that a hearing may be set for is ten years from now to the moment, counted by the date
  in UTC.
- Anything that's saved exactly at a hearing's `starts_at` comes after the hearing has begun.
- A hearing that has begun goes by the kind that each exhibit had just before it, even if that kind
  has since left the town's rules.
- A page of hearings ends before its `limit` if they have very many exhibits. `next` leads on.
