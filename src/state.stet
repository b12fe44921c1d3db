// The stored record, and the rules that every change to it has to pass.
import error
import server/attachments
import server/saved_state { Tx }
import server/store
import ./calendar { Kind, Period, Revision, TownRules }
import ./display { Outage }
import ./notice
import ./record

pub const clerk_role = 1

pub type Title = Text where not it.is_blank() and it.size <= 500, "must have 1 to 500 bytes"

// `applicant` and `clerk`, here and in the other rows, are members' ids.
pub data Proposal {
  title: Title,
  applicant: Text,
  applicant_name: Text,
  opened_at: Moment,
  clerk: Text,
}

// A proposal's id and an exhibit's number.
pub type ExhibitId = (Text, Int)

// `kind` is the one that it was uploaded as. `record.kind_of` takes its refilings into account.
pub data Exhibit { title: Title, kind: Kind }

pub data ExhibitIndexes { kind: store.Index<Text> }

pub ExhibitIndexes is store.Indexes<(Text, Int), Exhibit> {
  fn add_keys(edit self, _key: (Text, Int), exhibit: Exhibit) { @kind.add(exhibit.kind) }
}

// Residents save files under this name, so it can't be a path, and has to suit any system.
pub type Filename = Text where is_filename(it), "must be a plain file name of 1 to 200 bytes"

fn is_filename(name: Str) -> Bool {
  1 <= name.size <= 200
    and not name.ends_with(".")
    and not name.ends_with(" ")
    and name.find_in(ascii_set(`/\:*?"<>|`)) is none
    and not name.chars.any(char => char < ' ' or char.is_unsafe_to_print())
}

// One version of an exhibit.
pub data Upload { file: attachments.File, filename: Filename, displayed_at: Moment }

pub type Reason = Text where not it.is_blank() and it.size <= 2_000, "must have 1 to 2,000 bytes"
pub type Classification = minor | substantial
pub data Ruling { change: Classification, reason: Reason, recorded_at: Moment, clerk: Text }

// Whether the hearing has to wait for a withdrawn exhibit.
pub type Outcome = awaiting_replacement | dropped
pub data Withdrawal { outcome: Outcome, reason: Reason, recorded_at: Moment, clerk: Text }

pub data Refiling {
  from: Kind,
  to: Kind,
  reason: Reason,
  // The latest revision when this was saved. Higher ones came after it, whatever the clock said.
  revision: Int,
  recorded_at: Moment,
  clerk: Text,
}

// A proposal's id, an exhibit's number and a refiling's number.
pub type RefilingKey = (Text, Int, Int)

pub data RefilingIndexes { from: store.Index<Text>, to: store.Index<Text> }

pub RefilingIndexes is store.Indexes<RefilingKey, Refiling> {
  fn add_keys(edit self, _key: RefilingKey, row: Refiling) {
    @from.add(row.from)
    @to.add(row.to)
  }
}

// What an outage affects: every proposal, all of one proposal, or one of its exhibits.
pub data Scope { proposal: Text?, exhibit: Int? } where proposal is not none or exhibit is none

// Says that an outage was recorded by mistake. It stays listed, but costs no days.
pub data Retraction { reason: Reason, recorded_at: Moment, clerk: Text }

// Says who gave an outage its end, and when.
pub data Ending { recorded_at: Moment, clerk: Text }

pub data OutageReport {
  scope: Scope,
  span: Outage,
  reason: Reason,
  recorded_at: Moment,
  clerk: Text,
  retraction: Retraction? = none,
  ending: Ending? = none,  // An outage has none if it came with its end, or an old build ended it.
}

// A report may be given an end and a retraction, once each.
fn OutageReport.only_adds_to(self, earlier: OutageReport) -> Bool {
  self == OutageReport { ..earlier, span: @span, retraction: @retraction, ending: @ending }
    and @span.from == earlier.span.from
    and (earlier.span.until is none or (@span == earlier.span and @ending == earlier.ending))
    and (earlier.retraction is none or @retraction == earlier.retraction)
}

// An outage of every proposal is found under "".
pub data OutageIndexes { proposal: store.Index<Text> }

pub OutageIndexes is store.Indexes<Text, OutageReport> {
  fn add_keys(edit self, _id: Text, row: OutageReport) { @proposal.add(row.scope.proposal else "") }
}

pub type Place = Text where not it.is_blank() and it.size <= 500, "must have 1 to 500 bytes"

pub data Cancellation { reason: Reason, recorded_at: Moment, clerk: Text }

pub data Hearing {
  starts_at: Moment,
  place: Place,
  sequence: Int,  // Counts the whole town's hearings, in the order that they were set.
  recorded_at: Moment,
  clerk: Text,
  cancellation: Cancellation? = none,
}

pub type Status = upcoming | past | cancelled

pub fn Hearing.status(self, now: Moment) -> Status {
  if @cancellation is not none { :cancelled } else if now < @starts_at { :upcoming } else { :past }
}

// A hearing may be cancelled, once.
fn Hearing.only_adds_to(self, earlier: Hearing) -> Bool {
  earlier.cancellation is none and self == Hearing { ..earlier, cancellation: @cancellation }
}

// A proposal's id and a hearing's number.
pub type HearingKey = (Text, Int)

// `agenda` has the hearings that aren't cancelled, by their start and then their sequence.
pub data HearingIndexes { agenda: store.Index<(Moment, Int)> }

pub HearingIndexes is store.Indexes<HearingKey, Hearing> {
  fn add_keys(edit self, _key: HearingKey, row: Hearing) {
    if row.cancellation is none { @agenda.add((row.starts_at, row.sequence)) }
  }
}

// A proposal's id, an exhibit's number and a version's number.
pub type VersionKey = (Text, Int, Int)

// A version's key, and then the number of a clerk's decision about it.
pub type DecisionKey = (Text, Int, Int, Int)

// A read with a cutoff ignores the uploads, withdrawals and refilings from that moment on. Rulings
// and outages are never ignored, since they may be corrections.
pub type Cutoff = Moment?

// The numbers in keys count up from 1.
pub type State {
  pub revisions: store.Table<Int, Revision> = store.Table(),
  pub proposals: store.Table<Text, Proposal> = store.Table(),
  pub exhibits: store.Table<(Text, Int), Exhibit, store.InMemory, ExhibitIndexes> = store.Table(),
  pub uploads: store.Table<VersionKey, Upload> = store.Table(),
  pub rulings: store.Table<DecisionKey, Ruling> = store.Table(),
  pub withdrawals: store.Table<DecisionKey, Withdrawal> = store.Table(),
  pub outages: store.Table<Text, OutageReport, store.InMemory, OutageIndexes> = store.Table(),
  pub hearings: store.Table<HearingKey, Hearing, store.InMemory, HearingIndexes> = store.Table(),
  pub refilings: store.Table<RefilingKey, Refiling, store.InMemory, RefilingIndexes> =
    store.Table(),
}

pub State is store.Tables

pub const database = saved_state.Database<State>.new()

// Returns the latest revision, or none until a clerk has set the rules.
pub fn State.town_rules(self) -> TownRules? { @revisions.get(@revisions.size())?.rules.value }

pub fn State.period_of(self, kind: Str) -> Period? { @town_rules()?.display_periods.get(kind) }

// Fails with 400 unless the town's rules give the kind a period.
pub fn State.check_kind(self, kind: Str) {
  _ = error.check_field("kind", @period_of(kind), "has no display period in the town's rules")
}

pub fn State.has_upcoming_hearing(self, proposal: Str, now: Moment) -> Bool {
  @hearings.all().under(proposal).values().any(row => row.status(now) is :upcoming)
}

// `reason` is for the log, and `message` for the client.
fn clock_behind(take reason: error.Sentence, message: Literal) -> error.Error {
  error.with_client_message(error.unavailable(reason, code: "clock_behind"), message)
}

// Returns whether the proposal's opening, uploads and withdrawals are all dated by `now`. If one
// isn't, the clock is wrong, or was then.
fn State.is_all_past(self, proposal: Str, now: Moment) -> Bool {
  @proposals.get(proposal) is some(opened)
    and opened.opened_at <= now
    and @uploads.all().under(proposal).values().all(row => row.displayed_at <= now)
    and @withdrawals.all().under(proposal).values().all(row => row.recorded_at <= now)
}

// Call this before an upload or a withdrawal. Dated by a slow clock, it would change what was on
// display on past days, and for good.
pub fn State.check_clock(self, proposal: Str, now: Moment) {
  claim succeeds == @is_all_past(proposal, now)

  if not @is_all_past(proposal, now) {
    fail clock_behind(
      "the clock is behind a proposal's record",
      "the server's clock is behind this proposal's record",
    )
  }
}

// While the clock is behind an earlier revision, there's no telling which days have begun. New
// rules can then change anything that doesn't depend on that.
fn State.can_date_rules(self, rules: TownRules, now: Moment) -> Bool {
  latest = @town_rules() else return true
  keeps_days = Set.of(rules.display_weekdays) == Set.of(latest.display_weekdays)
    and rules.holidays.has_all(latest.holidays)
  keeps_days or @revisions.all().values().all(row => row.recorded_at <= now)
}

// Call this before a revision.
pub fn State.check_clock_for_rules(self, rules: TownRules, now: Moment) {
  claim succeeds == @can_date_rules(rules, now)

  if not @can_date_rules(rules, now) {
    fail clock_behind(
      "the clock is behind the town's rules",
      "the server's clock is behind an earlier change of the rules",
    )
  }
}

// Each rule is a method below, in this order. A change is refused for the first that it breaks.
pub State is saved_state.Stored {
  keeps_files = true
  keeps_members = true

  fn rules(before: State, after: State, edit tx: Tx) {
    only_adds =
      tx.keeps_rule("nothing in the record is changed or removed", after.only_adds(before))
    proved require only_adds

    clerk_does_clerk_work =
      tx.keeps_rule("only a clerk does a clerk's work", after.clerk_does_clerk_work(before, tx))
    proved require clerk_does_clerk_work

    // The library refuses their requests before this, but a proof can't see that.
    tx.guard_rule(
      "a removed clerk adds nothing to the record",
      after.clerk_is_not_removed(before, tx),
    )

    applicant_uploads = tx.keeps_rule(
      "only a proposal's applicant uploads to it",
      after.applicant_uploads(before, tx.user_id),
    )
    proved require applicant_uploads

    has_first_versions =
      tx.keeps_rule("an exhibit comes with its first version", after.has_first_versions(before))
    proved require has_first_versions

    numbers_follow = tx.keeps_rule("rows are numbered in order", after.numbers_follow(before))
    proved require numbers_follow

    has_subjects = tx.keeps_rule("a row is about something that exists", after.has_subjects(before))
    proved require has_subjects

    has_true_times = tx.keeps_rule(
      "an upload or a withdrawal has its true time",
      after.has_true_times(before, tx.now),
    )
    proved require has_true_times

    keeps_past_days =
      tx.keeps_rule("a slow clock gives back no day", after.keeps_past_days(before, tx.now))
    proved require keeps_past_days

    is_signed = tx.keeps_rule(
      "a clerk's row says who made it, and when",
      after.is_signed(before, tx.user_id, tx.now),
    )
    proved require is_signed

    hearings_are_to_come = tx.keeps_rule(
      "a hearing is set or cancelled before it begins",
      after.hearings_are_to_come(before, tx.now),
    )
    proved require hearings_are_to_come

    one_hearing_at_a_time = tx.keeps_rule(
      "a proposal has at most one upcoming hearing",
      after.one_hearing_at_a_time(before, tx.now),
    )
    proved require one_hearing_at_a_time

    hearings_have_notice = tx.keeps_rule(
      "a hearing is set only if its notice holds",
      after.hearings_have_notice(before, tx.now),
    )
    proved require hearings_have_notice

    refilings_change_kind = tx.keeps_rule(
      "a refiling is from the present kind to another",
      after.refilings_change_kind(before),
    )
    proved require refilings_change_kind

    tx.guard_rule(
      "every exhibit has a display period",
      after.has_periods(before),
      message: "A kind of exhibit that's in use has to keep a display period.",
    )

    tx.guard_rule(
      "the time zone is fixed once there's a proposal",
      after.keeps_time_zone(before),
      message: "The time zone can't change once there's a proposal.",
    )
  }
}

fn State.only_adds(self, before: State) -> Bool {
  // A new table won't compile until it's listed here. See that the other rules cover it too.
  State {
    revisions,
    proposals,
    exhibits,
    uploads,
    rulings,
    withdrawals,
    outages,
    hearings,
    refilings,
  } = self

  revisions.all_old_rows(before.revisions, _ => false)
    and proposals.all_old_rows(before.proposals, _ => false)
    and exhibits.all_old_rows(before.exhibits, _ => false)
    and uploads.all_old_rows(before.uploads, _ => false)
    and rulings.all_old_rows(before.rulings, _ => false)
    and withdrawals.all_old_rows(before.withdrawals, _ => false)
    and refilings.all_old_rows(before.refilings, _ => false)
    and outages.all_changes(before.outages, (_, old_row, new_row) => {
      old_row is not some(earlier) or (new_row is some(row) and row.only_adds_to(earlier))
    })
    and hearings.all_changes(before.hearings, (_, old_row, new_row) => {
      old_row is not some(earlier) or (new_row is some(row) and row.only_adds_to(earlier))
    })
}

fn State.has_no_clerk_work(self, before: State) -> Bool {
  @revisions.all_changes(before.revisions, (_, _, _) => false)
    and @proposals.all_changes(before.proposals, (_, _, _) => false)
    and @rulings.all_changes(before.rulings, (_, _, _) => false)
    and @withdrawals.all_changes(before.withdrawals, (_, _, _) => false)
    and @outages.all_changes(before.outages, (_, _, _) => false)
    and @hearings.all_changes(before.hearings, (_, _, _) => false)
    and @refilings.all_changes(before.refilings, (_, _, _) => false)
}

fn State.clerk_does_clerk_work(self, before: State, tx: Tx) -> Bool {
  tx.role >= clerk_role or @has_no_clerk_work(before)
}

fn State.clerk_is_not_removed(self, before: State, tx: Tx) -> Bool {
  @has_no_clerk_work(before) or tx.members.get(tx.user_id)?.disabled != true
}

fn State.applicant_uploads(self, before: State, user: Text) -> Bool {
  exhibits = @exhibits.all_changes(before.exhibits, ((proposal, _), _, _) => {
    @proposals.get(proposal)?.applicant == user
  })

  uploads = @uploads.all_changes(before.uploads, ((proposal, _, _), _, _) => {
    @proposals.get(proposal)?.applicant == user
  })

  exhibits and uploads
}

fn State.has_first_versions(self, before: State) -> Bool {
  @exhibits.all_changes(before.exhibits, (key, _, _) => @uploads.count_under(key) > 0)
}

// Each new row takes the next number, from 1, so the highest number is always the latest row.
fn State.numbers_follow(self, before: State) -> Bool {
  revisions = @revisions.all_changes(before.revisions, (number, _, _) => {
    before.revisions.size() < number <= @revisions.size()
  })

  exhibits = @exhibits.all_changes(before.exhibits, ((proposal, number), _, _) => {
    before.exhibits.count_under(proposal) < number <= @exhibits.count_under(proposal)
  })

  uploads = @uploads.all_changes(before.uploads, (key, _, _) => {
    exhibit = (key.0, key.1)
    before.uploads.count_under(exhibit) < key.2 <= @uploads.count_under(exhibit)
  })

  rulings = @rulings.all_changes(before.rulings, (key, _, _) => {
    version = (key.0, key.1, key.2)
    before.rulings.count_under(version) < key.3 <= @rulings.count_under(version)
  })

  withdrawals = @withdrawals.all_changes(before.withdrawals, (key, _, _) => {
    version = (key.0, key.1, key.2)
    before.withdrawals.count_under(version) < key.3 <= @withdrawals.count_under(version)
  })

  hearings = @hearings.all_changes(before.hearings, ((proposal, number), earlier, new_row) => {
    earlier is not none
      or (before.hearings.count_under(proposal) < number <= @hearings.count_under(proposal)
        and new_row is some(row)
        and before.hearings.size() < row.sequence <= @hearings.size())
  })

  refilings = @refilings.all_changes(before.refilings, ((proposal, exhibit, number), _, row) => {
    number == before.refilings.count_under((proposal, exhibit)) + 1
      and row?.revision == before.revisions.size()
  })

  revisions and exhibits and uploads and rulings and withdrawals and hearings and refilings
}

// What a new row is about exists. For a ruling that's a replacement, and for a withdrawal it's the
// exhibit's latest version.
fn State.has_subjects(self, before: State) -> Bool {
  proposals = @proposals.all_changes(before.proposals, (_, _, _) => @town_rules() is not none)
  uploads = @uploads.all_changes(before.uploads, (key, _, _) => @exhibits.has((key.0, key.1)))
  rulings = @rulings.all_changes(before.rulings, ((proposal, exhibit, version, _), _, _) => {
    @uploads.has((proposal, exhibit, version)) and version != 1
  })

  withdrawals = @withdrawals.all_changes(before.withdrawals, (key, _, _) => {
    (proposal, exhibit, version, _) = key
    @uploads.has((proposal, exhibit, version))
      and version == @uploads.count_under((proposal, exhibit))
  })

  outages = @outages.all_new_values(
    before.outages,
    row => row.scope,
    scope => {
      proposal = scope.proposal else return true
      if scope.exhibit is some(number) {
        @exhibits.has((proposal, number))
      } else {
        @proposals.has(proposal)
      }
    },
  )

  hearings = @hearings.all_changes(before.hearings, (key, earlier, _) => {
    earlier is not none or @proposals.has(key.0)
  })

  refilings = @refilings.all_changes(before.refilings, (key, _, _) => @exhibits.has((key.0, key.1)))
  proposals and uploads and rulings and withdrawals and outages and hearings and refilings
}

// An upload or a withdrawal is dated now, and never goes into its proposal's past.
fn State.has_true_times(self, before: State, now: Moment) -> Bool {
  uploads = @uploads.all_changes(before.uploads, (key, _, row) => {
    row?.displayed_at == now and before.is_all_past(key.0, now)
  })

  withdrawals = @withdrawals.all_changes(before.withdrawals, (key, _, row) => {
    row?.recorded_at == now and before.is_all_past(key.0, now)
  })

  uploads and withdrawals
}

fn State.keeps_past_days(self, before: State, now: Moment) -> Bool {
  @revisions.all_changes(before.revisions, (_, _, new_row) => {
    new_row is some(row) and before.can_date_rules(row.rules, now)
  })
}

// A clerk's new row has their id and the time. A withdrawal's time is left to `has_true_times`.
fn State.is_signed(self, before: State, clerk: Text, now: Moment) -> Bool {
  revisions = @revisions.all_changes(before.revisions, (_, _, row) => {
    row?.clerk == clerk and row?.recorded_at == now
  })

  proposals = @proposals.all_changes(before.proposals, (_, _, row) => {
    row?.clerk == clerk and row?.opened_at == now
  })

  rulings = @rulings.all_changes(before.rulings, (_, _, row) => {
    row?.clerk == clerk and row?.recorded_at == now
  })

  withdrawals = @withdrawals.all_changes(before.withdrawals, (_, _, row) => row?.clerk == clerk)
  outages = @outages.all_changes(before.outages, (_, earlier, row) => {
    earlier is not none or (row?.clerk == clerk and row?.recorded_at == now)
  })

  retractions = @outages.all_changes(before.outages, (_, earlier, row) => {
    added = row?.retraction
    added == earlier?.retraction or (added?.clerk == clerk and added?.recorded_at == now)
  })

  endings = @outages.all_changes(before.outages, (_, earlier, row) => {
    added = row?.ending
    if earlier is not none and row?.span != earlier?.span {
      added?.clerk == clerk and added?.recorded_at == now
    } else {
      added == earlier?.ending
    }
  })

  hearings = @hearings.all_changes(before.hearings, (_, earlier, row) => {
    added = row?.cancellation
    if earlier is none {
      row?.clerk == clerk and row?.recorded_at == now and added is none
    } else {
      added?.clerk == clerk and added?.recorded_at == now
    }
  })

  refilings = @refilings.all_changes(before.refilings, (_, _, row) => {
    row?.clerk == clerk and row?.recorded_at == now
  })

  revisions
    and proposals
    and rulings
    and withdrawals
    and outages
    and retractions
    and endings
    and hearings
    and refilings
}

fn State.hearings_are_to_come(self, before: State, now: Moment) -> Bool {
  @hearings.all_changes(before.hearings, (_, _, new_row) => {
    new_row is some(row) and now < row.starts_at
  })
}

// The test of the number keeps one change from setting two.
fn State.one_hearing_at_a_time(self, before: State, now: Moment) -> Bool {
  @hearings.all_changes(before.hearings, ((proposal, number), earlier, _) => {
    earlier is not none
      or (number == before.hearings.count_under(proposal) + 1
        and not before.has_upcoming_hearing(proposal, now))
  })
}

fn State.hearings_have_notice(self, before: State, now: Moment) -> Bool {
  @hearings.all_changes(before.hearings, (key, earlier, new_row) => {
    earlier is not none
      or (new_row is some(row)
        and (notice.judge(before, key.0, row.starts_at, now).notice_holds catch _ { false }))
  })
}

fn State.refilings_change_kind(self, before: State) -> Bool {
  @refilings.all_changes(before.refilings, (key, _, new_row) => {
    new_row is some(row)
      and record.kind_of(before, (key.0, key.1)) == row.from
      and row.to != row.from
  })
}

// Returns whether it's some exhibit's present kind. Each refiling moves one exhibit from the kind
// that it had.
fn State.is_in_use(self, kind: Str) -> Bool {
  arrived = @exhibits.count_by(it => it.kind, kind) + @refilings.count_by(it => it.to, kind)
  arrived > @refilings.count_by(it => it.from, kind)
}

fn State.keeps_used_kinds(self, before: State) -> Bool {
  (old_rules, new_rules) = (before.town_rules() else return true, @town_rules() else return false)
  old_rules.display_periods.all((kind, _) => {
    new_rules.display_periods.has(kind) or not @is_in_use(kind)
  })
}

fn State.has_periods(self, before: State) -> Bool {
  exhibits =
    @exhibits.all_new_values(before.exhibits, row => row.kind, kind => @period_of(kind) is not none)
  refilings =
    @refilings.all_new_values(before.refilings, row => row.to, kind => @period_of(kind) is not none)
  revisions = @revisions.all_changes(before.revisions, (_, _, _) => @keeps_used_kinds(before))
  exhibits and refilings and revisions
}

// Another zone would move every midnight, and so change what was on display on past days.
fn State.keeps_time_zone(self, before: State) -> Bool {
  before.proposals.size() == 0 or @town_rules()?.time_zone == before.town_rules()?.time_zone
}
