// The stored data, and the rules that every change to it has to pass.
import server/saved_state { Tx }
import server/store
import ./renames { Rename }
import ./tree { Node }

// A member with this role is an engineer. Every other member is an account lead.
pub const engineer_role = 1

// `renames` lead here from the standard before this one.
pub data Standard {
  config: Frozen<Node>,
  renames: List<Rename>,
  submitted_by: Text,
  submitted_at: Moment,
}

pub type State {
  pub standards: store.Table<Int, Standard> = store.Table(),  // by version
  pub last_version: Int = 0,
}

pub State is store.Tables

pub const database = saved_state.Database<State>.new()

pub fn State.latest_version(self) -> Int? { @standards.all().reversed().limit(1).keys().first() }

// For a version that a stored row names, or that the caller has already found.
pub fn State.config_of(self, version: Int) -> Frozen<Node> {
  @standards.read(version, standard => standard.config) else panic("the standard exists")
}

pub State is saved_state.Stored {
  keeps_members = true

  fn rules(before: State, after: State, edit tx: Tx) {
    // A new table won't compile until it's listed here.
    State { standards, last_version: _ } = after

    by_engineer = standards.all_changes(before.standards, (_, _, _) => tx.role >= engineer_role)
    tx.guard_rule("only an engineer changes the standards", by_engineer)

    fixed = standards.all_changes(before.standards, (_, was, now) => was is none or now is none)
    tx.guard_rule("a submitted standard is never edited", fixed)
  }
}
