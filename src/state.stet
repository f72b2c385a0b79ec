// The stored data, and the rules that it follows. Rows are kept in memory, and each change is
// synced to a log on disk before its response is sent.
import server/attachments
import server/private_rows { Private }
import server/saved_state { Tx }
import server/store
import ./upload { Inputs }

// One plate, as it was uploaded. `raw_export` is the reader's file, byte for byte.
pub data Run {
  inputs: Inputs,
  uploaded_at: Moment,
  raw_export: attachments.File,
  fingerprint: Text,
}

pub data RunIndexes { owner_and_fingerprint: store.Index<(Text, Text)> }

pub RunIndexes is store.Indexes<(Text, Text), Private<Run>> {
  fn add_keys(edit self, _key: (Text, Text), stored: Private<Run>) {
    fingerprint = copy stored.read_for_index(@owner_and_fingerprint).fingerprint
    @owner_and_fingerprint.add_unique((stored.owner, fingerprint))
  }
}

// A run's key is its owner and its id.
pub type State {
  pub runs: store.Table<(Text, Text), Private<Run>, store.InMemory, RunIndexes> = store.Table(),
}

pub State is store.Tables

pub const database = saved_state.Database<State>.new()

// Deletes a removed member's runs. The library calls it as that member.
pub fn State.remove_member(edit self, edit tx: Tx, _member_id: Str) {
  State { runs: _ } = self  // A new table won't compile until it's listed here.
  _ = @runs.remove_range(:under(tx.user_id))
}

pub State is saved_state.Stored {
  keeps_members = true
  keeps_files = true

  // This runs after every change, whichever route or job made it. If a rule is broken, nothing is
  // saved.
  fn rules(before: State, after: State, edit tx: Tx) {
    // A new table won't compile until it's listed here. Give it a rule, or write `name: _`.
    State { runs } = after

    only_own_runs = runs.all_changes(before.runs, ((owner, _), _, _) => owner == tx.user_id)
    tx.guard_rule("a scientist can change only their own runs", only_own_runs)

    // A run's owner decides who can read it.
    true_owner = runs.all_new_values(before.runs, row => row.owner, id => id == tx.user_id)
    tx.guard_rule("a run belongs to the scientist who uploaded it", true_owner)

    runs_are_fixed = runs.all_changes(before.runs, (_, was, now) => was is none or now is none)
    tx.guard_rule("a run and its raw export are never edited", runs_are_fixed)

    // A request may break this rule. It has a message, so going over the limit gets 409 and that
    // text, and not 500.
    run_count = runs.count_under(tx.user_id)
    within_limit = run_count <= 10_000 or run_count <= before.runs.count_under(tx.user_id)
    tx.guard_rule(
      "a scientist has at most 10,000 runs",
      within_limit,
      message: "You have too many runs.",
    )
  }
}
