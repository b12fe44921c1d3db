// What the stored rows say about an exhibit, for claims to use. It's written from the spec and
// straight from the rows, so that it shares nothing with the code that reads them.
import ./display { Change }
import ./hearing { Standing }
import ./state { Classification, Outcome, State }

// A proposal's id and an exhibit's number.
pub type Id = (Text, Int)

// The version's latest ruling says this, or with none, it has no ruling.
pub spec fn is_ruled(state: State, id: Id, version: Int, change: Classification?) -> Bool {
  if change is none {
    return every number: Int { state.rulings.row((id.0, id.1, version, number)) is none }
  }

  any number: Int {
    state.rulings.row((id.0, id.1, version, number))?.change == change and every later: Int {
      if later > number { state.rulings.row((id.0, id.1, version, later)) is none }
    }
  }
}

// The version's latest withdrawal says this, or with none, it was never withdrawn.
pub spec fn has_outcome(state: State, id: Id, version: Int, outcome: Outcome?) -> Bool {
  if outcome is none {
    return every number: Int { state.withdrawals.row((id.0, id.1, version, number)) is none }
  }

  any number: Int {
    state.withdrawals.row((id.0, id.1, version, number))?.outcome == outcome and every later: Int {
      if later > number { state.withdrawals.row((id.0, id.1, version, later)) is none }
    }
  }
}

pub spec fn is_withdrawn(state: State, id: Id, version: Int, moment: Moment) -> Bool {
  any number: Int {
    state.withdrawals.row((id.0, id.1, version, number)) is some(withdrawal)
      and withdrawal.recorded_at <= moment
  }
}

pub spec fn has_change(state: State, id: Id, version: Int, change: Change) -> Bool {
  match change {
    :original => version == 1
    :unclassified => version != 1 and is_ruled(state, id, version, none)
    :minor => version != 1 and is_ruled(state, id, version, :minor)
    :substantial => version != 1 and is_ruled(state, id, version, :substantial)
  }
}

pub spec fn is_latest(state: State, id: Id, version: Int) -> Bool {
  state.uploads.row((id.0, id.1, version)) is not none and every later: Int {
    if later > version { state.uploads.row((id.0, id.1, later)) is none }
  }
}

pub spec fn has_standing(state: State, id: Id, standing: Standing) -> Bool {
  any version: Int {
    is_latest(state, id, version) and match standing {
      :displayed => has_outcome(state, id, version, none)
      :awaiting_replacement => has_outcome(state, id, version, :awaiting_replacement)
      :dropped => has_outcome(state, id, version, :dropped)
    }
  }
}
