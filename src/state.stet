// The stored data, and the rules that it follows. Rows are kept in memory, and each change is
// synced to a log on disk before its response is sent.
import server/attachments
import server/private_rows { Private }
import server/saved_state { Tx }
import server/store
import ./analysis { Rejection, Report }
import ./revision { Choices, RevisionNumber, first_number }
import ./upload { Inputs }

// A run's owner, and its id.
pub type RunKey = (Text, Text)

// The same, and the number of one of the run's revisions.
pub type RevisionKey = (Text, Text, RevisionNumber)

pub fn run_key_of(key: RevisionKey) -> RunKey {
  (owner, id, _) = key
  (owner, id)
}

// One plate, as it was uploaded. `raw_export` is the reader's file, byte for byte.
pub data Run {
  inputs: Inputs,
  uploaded_at: Moment,
  raw_export: attachments.File,
  fingerprint: Text,
}

pub data RunIndexes { owner_and_fingerprint: store.Index<(Text, Text)> }

pub RunIndexes is store.Indexes<RunKey, Private<Run>> {
  fn add_keys(edit self, _key: RunKey, stored: Private<Run>) {
    fingerprint = copy stored.read_for_index(@owner_and_fingerprint).fingerprint
    @owner_and_fingerprint.add_unique((stored.owner, fingerprint))
  }
}

pub data Revision { created_at: Moment, choices: Choices }

// An outcome is saved and not worked out again, so a later release can't change what's in a
// notebook.
pub type Outcome = fitted(Report) | rejected(Rejection)

pub data Pending {}

// A run's first revision is the run itself, so it has no row in `revisions`.
pub type State {
  pub runs: store.Table<RunKey, Private<Run>, store.InMemory, RunIndexes> = store.Table(),
  pub revisions: store.Table<RevisionKey, Private<Revision>> = store.Table(),
  pub pending: store.Table<RevisionKey, Pending> = store.Table(),
  pub outcomes: store.Table<RevisionKey, Private<Outcome>> = store.Table(),
}

pub State is store.Tables {
  pending as store.key_version(2, by: first_revision_of)
  outcomes as store.key_version(2, by: first_revision_of)
}

// Before there were revisions, those two tables had a run's key.
fn first_revision_of(run: RunKey) -> RevisionKey? {
  (owner, id) = run
  (owner, id, 1)
}

pub const database = saved_state.Database<State>.new()

pub fn State.remove_run(edit self, key: RunKey) {
  // A new table won't compile until it's listed here.
  State { runs: _, revisions: _, pending: _, outcomes: _ } = self
  @runs.remove(key)
  _ = @revisions.remove_range(:under(key))
  _ = @pending.remove_range(:under(key))
  _ = @outcomes.remove_range(:under(key))
}

pub fn State.revision_count(self, key: RunKey) -> Int { 1 + @revisions.count_under(key) }

// Each revision after a run's first counts as another run.
fn State.quota_used_by(self, member_id: Str) -> Int {
  @runs.count_under(member_id) + @revisions.count_under(member_id)
}

const batch_size = 200

// Deletes some of a removed member's runs, and returns whether there are more. Deleting a full
// quota in one change would hold up every other writer for over a second.
pub fn State.remove_some_runs(edit self, member_id: Str) -> Bool {
  var removed = 0
  for key in @runs.all().under(member_id).limit(batch_size).keys() {
    invariant @only_lost_runs_of(member_id, old self)
    invariant if (old self).accounts_for_all() { @accounts_for_all() }

    removed += @revision_count(key)
    @remove_run(key)
    if removed >= batch_size { break }
  }

  @runs.count_under(member_id) > 0
}

// Nothing has changed since `before`, except that some of this member's runs have gone altogether.
spec fn State.only_lost_runs_of(self, member_id: Str, before: State) -> Bool {
  (every key: RunKey {
    (owner, _) = key
    identical(@runs.row(key), before.runs.row(key))
      or (owner == member_id and @runs.row(key) is none)
  })
    and every key: RevisionKey {
      (owner, id, _) = key
      is_gone = owner == member_id and @runs.row((owner, id)) is none
      (identical(@revisions.row(key), before.revisions.row(key))
          or (is_gone and @revisions.row(key) is none))
        and (identical(@pending.row(key), before.pending.row(key))
          or (is_gone and @pending.row(key) is none))
        and (identical(@outcomes.row(key), before.outcomes.row(key))
          or (is_gone and @outcomes.row(key) is none))
    }
}

// A revision is either waiting for its fit or has its outcome, and a deleted run leaves nothing
// behind.
fn State.is_accounted_for(self, key: RevisionKey) -> Bool {
  (_, _, number) = key
  (has_run, is_first) = (@runs.has(run_key_of(key)), number == first_number)
  if @revisions.has(key) and (is_first or not has_run) { return false }

  (is_pending, has_outcome) = (@pending.has(key), @outcomes.has(key))
  exists = if is_first { has_run } else { @revisions.has(key) }
  if exists { is_pending != has_outcome } else { not is_pending and not has_outcome }
}

// The same, for claims. It's kept apart so that a slip in the code can't change both.
spec fn State.accounts_for_all(self) -> Bool {
  every key: RevisionKey {
    (owner, id, number) = key
    (has_run, has_row) = (@runs.row((owner, id)) is not none, @revisions.row(key) is not none)
    (is_pending, has_outcome) = (@pending.row(key) is not none, @outcomes.row(key) is not none)
    (if has_row { has_run and number > 1 })
      and (has_row or (has_run and number == 1)) == (is_pending or has_outcome)
      and not (is_pending and has_outcome)
  }
}

pub proof fn new_state_accounts_for_all() { claim State {}.accounts_for_all() }

pub State is saved_state.Stored {
  keeps_members = true
  keeps_files = true

  // This runs after every change, whichever route or job made it. If a rule is broken, nothing is
  // saved. Each rule but the limit on runs is also proved, for every route and job.
  fn rules(before: State, after: State, edit tx: Tx) {
    // A new table won't compile until it's listed here. Give it a rule, or write `name: _`.
    State { runs, revisions, pending, outcomes } = after

    only_own_runs = runs.all_changes(before.runs, ((owner, _), _, _) => owner == tx.user_id)
      and revisions.all_changes(before.revisions, ((owner, _, _), _, _) => owner == tx.user_id)
      and pending.all_changes(before.pending, ((owner, _, _), _, _) => owner == tx.user_id)
      and outcomes.all_changes(before.outcomes, ((owner, _, _), _, _) => owner == tx.user_id)
    kept_only_own_runs = tx.keeps_rule("a scientist can change only their own runs", only_own_runs)
    proved require kept_only_own_runs

    // A run's owner decides who can read it.
    true_owner = runs.all_new_values(before.runs, row => row.owner, id => id == tx.user_id)
      and revisions.all_new_values(before.revisions, row => row.owner, id => id == tx.user_id)
      and outcomes.all_new_values(before.outcomes, row => row.owner, id => id == tx.user_id)
    kept_true_owner = tx.keeps_rule("a run belongs to the scientist who uploaded it", true_owner)
    proved require kept_true_owner

    runs_are_fixed = runs.all_changes(before.runs, (_, was, now) => was is none or now is none)
    kept_runs_are_fixed = tx.keeps_rule("a run and its raw export are never edited", runs_are_fixed)
    proved require kept_runs_are_fixed

    revisions_are_final = revisions.all_changes(
      before.revisions,
      (key, was, _) => was is none or not runs.has(run_key_of(key)),
    )
    kept_revisions_are_final =
      tx.keeps_rule("a revision stays as it is until its run is deleted", revisions_are_final)
    proved require kept_revisions_are_final

    outcomes_are_final = outcomes.all_changes(
      before.outcomes,
      (key, was, _) => was is none or not runs.has(run_key_of(key)),
    )
    kept_outcomes_are_final =
      tx.keeps_rule("an outcome stays as it is until its run is deleted", outcomes_are_final)
    proved require kept_outcomes_are_final

    none_forgotten = runs.all_changes(before.runs, ((owner, id), _, _) => {
      revision.all_numbers.all(number => after.is_accounted_for((owner, id, number)))
    })
      and revisions.all_changes(before.revisions, (key, _, _) => after.is_accounted_for(key))
      and pending.all_changes(before.pending, (key, _, _) => after.is_accounted_for(key))
      and outcomes.all_changes(before.outcomes, (key, _, _) => after.is_accounted_for(key))
    tx.guard_rule("every revision is either pending or has an outcome", none_forgotten)

    // That rule's proof needs it to have held before the change, so it starts from the empty State.
    if not tx.skips_proof {
      proved require if before.accounts_for_all() { after.accounts_for_all() }
      proved require if before.accounts_for_all() { none_forgotten }
    }

    // A request may break this rule. It has a message, so going over the limit gets 409 and that
    // text, and not 500.
    run_count = after.quota_used_by(tx.user_id)
    within_limit = run_count <= 10_000 or run_count <= before.quota_used_by(tx.user_id)
    tx.guard_rule(
      "a scientist has at most 10,000 runs",
      within_limit,
      message: "You have too many runs.",
    )
  }
}
