# Notes

## Open questions about the spec
1. **Does a withdrawn exhibit still hold up the hearing?** The spec doesn't say, so the clerk says
   with each withdrawal. An exhibit that's `awaiting_replacement` leaves the proposal with no date.
   One that's `dropped` no longer matters to the date.
2. **What does a replacement do until the clerk classifies it?** It goes on display at once, and is
   treated as substantial, so that a slow ruling can never make a hearing early.
3. **Must the qualifying days be consecutive?** They needn't. An outage or a withdrawal loses the
   days that it touches, and keeps the rest.
4. **Do new town rules apply to proposals that are already on display?** They do, for past days too.
5. **Should the service notice its own downtime?** It doesn't. The clerk records that as an outage.
6. **Can a file ever be taken down,** say for private details in it? No. A withdrawn or replaced
   version can still be downloaded, since the file set of any past day has to be.

## Rules that must always hold
1. A day counts for an exhibit only if I could have read it at every moment of that day.
2. A substantial replacement restarts the exhibit's count, and a minor one loses none of it.
3. No hearing is allowed until every exhibit has had its full display period.
4. The date that I'm given is the earliest that the rules allow, and I can see what's delaying it.
5. Every version that was ever displayed stays listed, and I can download the files as they stood on
   any day.
6. Only a proposal's applicant uploads to it, and only a clerk classifies, withdraws, records
   outages or sets the town's rules.
