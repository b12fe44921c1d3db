// The stored record, and the rules that every change to it has to pass.
import server/saved_state { Tx }
import server/store
import ./calendar { TownRules }

pub const clerk_role = 1

pub data Revision { rules: TownRules, recorded_at: Moment, clerk: Text }

pub type State {
  // Numbered from 1. The last one is in force.
  pub revisions: store.Table<Int, Revision> = store.Table(),
}

pub State is store.Tables

pub const database = saved_state.Database<State>.new()

// Returns none until a clerk has set the rules.
pub fn State.town_rules(self) -> TownRules? { @revisions.get(@revisions.size())?.rules }

pub State is saved_state.Stored {
  keeps_members = true

  fn rules(before: State, after: State, edit tx: Tx) {
    // A new table won't compile until it's listed here.
    State { revisions } = after

    is_kept = revisions.all_old_rows(before.revisions, _ => false)
    record_is_kept = tx.keeps_rule("nothing in the record is changed or removed", is_kept)
    proved require record_is_kept

    no_clerk_work = revisions.all_changes(before.revisions, (_, _, _) => false)
    tx.guard_rule("only a clerk does a clerk's work", tx.role >= clerk_role or no_clerk_work)
  }
}
