// The stored record, and the rules that every change to it has to pass.
import server/saved_state { Tx }
import server/store
import ./calendar { TownRules }

pub const clerk_role = 1

pub data Revision { rules: TownRules, recorded_at: Moment, clerk: Text }

pub type Title = Text where not it.is_blank() and it.size <= 500, "must have 1 to 500 bytes"

// `applicant` and `clerk`, here and in the other rows, are members' ids.
pub data Proposal {
  title: Title,
  applicant: Text,
  applicant_name: Text,
  opened_at: Moment,
  clerk: Text,
}

pub type State {
  // Numbered from 1. The last one is in force.
  pub revisions: store.Table<Int, Revision> = store.Table(),
  pub proposals: store.Table<Text, Proposal> = store.Table(),
}

pub State is store.Tables

pub const database = saved_state.Database<State>.new()

// Returns none until a clerk has set the rules.
pub fn State.town_rules(self) -> TownRules? { @revisions.get(@revisions.size())?.rules }

pub State is saved_state.Stored {
  keeps_members = true

  fn rules(before: State, after: State, edit tx: Tx) {
    // A new table won't compile until it's listed here.
    State { revisions, proposals } = after

    is_kept = revisions.all_old_rows(before.revisions, _ => false)
      and proposals.all_old_rows(before.proposals, _ => false)
    record_is_kept = tx.keeps_rule("nothing in the record is changed or removed", is_kept)
    proved require record_is_kept

    no_clerk_work = revisions.all_changes(before.revisions, (_, _, _) => false)
      and proposals.all_changes(before.proposals, (_, _, _) => false)
    tx.guard_rule("only a clerk does a clerk's work", tx.role >= clerk_role or no_clerk_work)

    // Another zone would move every midnight, and so change what was on display on past days.
    tx.guard_rule(
      "the time zone is fixed once there's a proposal",
      before.proposals.size() == 0
        or after.town_rules()?.time_zone == before.town_rules()?.time_zone,
      message: "The time zone can't change once there's a proposal.",
    )
  }
}
