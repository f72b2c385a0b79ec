// These tests break each rule in `State.rules` on purpose. The routes never do, so nothing else
// would notice if a rule were weakened or removed.
import server/attachments { fake_file }
import ./sample_plate { inputs }

// Returns whether the rules let `user_id` make this edit, starting from a State in which Ann has
// a pending run "0" and a finished run "1", whose revision 2 is finished and 3 is pending.
fn is_allowed(user_id: Str, make_edit: fn(edit State)) -> Bool {
  var before = State {}
  for number in 0..2 { add_run(edit before, "ann", number) }
  finish(edit before, "1", "ann")
  for number in 2..=3 { revise(edit before, "1", number) }
  finish(edit before, "1", "ann", 2)
  var after = copy before, tx = saved_state.fake_tx(user_id, Moment.epoch())
  make_edit(edit after)
  saved_state.run_rules(before, after, edit tx)
  tx.broken_rule is none
}

fn run_of(raw_export: Str) -> Run {
  Run {
    inputs,
    uploaded_at: Moment.epoch(),
    raw_export: fake_file(raw_export),
    fingerprint: raw_export,
  }
}

fn add_run(edit state: State, owner: Str, number: Int) {
  state.runs.put((owner, "{number}"), Private(owner, run_of("export {number}")))
  state.pending.put((owner, "{number}", 1), Pending {})
}

fn revision_of(reader: Str, choices: Choices = Choices {}) -> Private<Revision> {
  Private(reader, Revision { created_at: Moment.epoch(), choices })
}

// Adds a pending revision to one of Ann's runs, which `reader` can read.
fn revise(edit state: State, id: Str, number: RevisionNumber, reader: Str = "ann") {
  state.revisions.put(("ann", id, number), revision_of(reader))
  state.pending.put(("ann", id, number), Pending {})
}

// Saves an outcome for one of Ann's runs, which `reader` can read.
fn finish(edit state: State, id: Str, reader: Str, number: RevisionNumber = 1) {
  state.pending.remove(("ann", id, number))
  state.outcomes.put(("ann", id, number), Private(reader, Outcome.rejected(:not_converged)))
}

test "a scientist can change only their own runs" {
  id = each("0", "1")
  expect is_allowed("ann", state => state.remove_run(("ann", id)))
  expect not is_allowed("bo", state => state.remove_run(("ann", id)))
  expect not is_allowed("bo", state => add_run(edit state, "ann", 2))
  expect not is_allowed("bo", state => finish(edit state, "0", "bo"))
  expect is_allowed("ann", state => revise(edit state, "0", 2))
  expect not is_allowed("bo", state => revise(edit state, "0", 2, "bo"))
}

test "a run belongs to the scientist who uploaded it" {
  expect not is_allowed("bo", state => {
    add_run(edit state, "bo", 1)
    state.runs.put(("bo", "1"), Private("ann", run_of("first")))
  })

  expect is_allowed("ann", state => finish(edit state, "0", "ann"))
  expect not is_allowed("ann", state => finish(edit state, "0", "bo"))
  expect not is_allowed("ann", state => revise(edit state, "0", 2, "bo"))
}

test "a revision stays as it is until its run is deleted" {
  key: RevisionKey = ("ann", "1", 2)
  weighted = revision_of("ann", Choices { weighting: :inverse_square })
  expect not is_allowed("ann", state => state.revisions.put(key, weighted))
  expect not is_allowed(
    "ann",
    state => state.outcomes.put(key, Private("ann", Outcome.rejected(:not_monotone))),
  )
  expect not is_allowed("ann", state => {
    state.revisions.remove(("ann", "1", 3))
    state.pending.remove(("ann", "1", 3))
  })
}

test "an outcome stays as it is until its run is deleted" {
  expect not is_allowed(
    "ann",
    state => state.outcomes.put(("ann", "1", 1), Private("ann", Outcome.rejected(:not_monotone))),
  )
  expect not is_allowed("ann", state => {
    state.outcomes.remove(("ann", "1", 1))
    state.pending.put(("ann", "1", 1), Pending {})
  })
}

test "every run is either pending or has an outcome" {
  expect not is_allowed("ann", state => state.pending.remove(("ann", "0", 1)))
  expect not is_allowed("ann", state => state.pending.put(("ann", "1", 1), Pending {}))
  expect not is_allowed("ann", state => state.runs.remove(("ann", "1")))
  expect not is_allowed("ann", state => finish(edit state, "no such run", "ann"))
}

test "every later revision is too, and has its run" {
  expect is_allowed("ann", state => finish(edit state, "1", "ann", 3))
  expect not is_allowed("ann", state => state.pending.remove(("ann", "1", 3)))
  expect not is_allowed("ann", state => state.pending.put(("ann", "1", each(2, 4)), Pending {}))
  expect not is_allowed(
    "ann",
    state => state.revisions.put(("ann", "1", each(1, 4)), revision_of("ann")),
  )
  expect not is_allowed("ann", state => revise(edit state, "no such run", 2))
  expect not is_allowed("ann", state => {
    state.runs.remove(("ann", "1"))
    state.outcomes.remove(("ann", "1", 1))
  })
}

test "a run's raw export can't be replaced" {
  expect not is_allowed(
    "ann",
    state => state.runs.put(("ann", "0"), Private("ann", run_of("second"))),
  )
}

// Ann starts with two runs and two later revisions.
test "a scientist has at most 10,000 runs, counting each revision after the first" {
  expect is_allowed("ann", state => for i in 4..10_000 { add_run(edit state, "ann", i) })
  expect not is_allowed("ann", state => for i in 4..10_001 { add_run(edit state, "ann", i) })
  expect not is_allowed("ann", state => {
    for i in 4..10_000 { add_run(edit state, "ann", i) }
    revise(edit state, "0", 2)
  })
}

test "a removed member's runs are deleted in batches, and nobody else's are" {
  var state = State {}
  for number in 0..300 { add_run(edit state, "ann", number) }
  finish(edit state, "1", "ann")
  add_run(edit state, "bo", 0)

  expect state.remove_some_runs("ann")
  expect not state.remove_some_runs("ann")
  expect state.runs.size() == 1 and state.runs.has(("bo", "0"))
  expect state.pending.size() == 1 and state.outcomes.size() == 0
}

test "a run's revisions count toward the batch, and go with it" {
  var state = State {}
  for run in 0..15 {
    add_run(edit state, "ann", run)
    for number in 2..=20 { revise(edit state, "{run}", number) }
    finish(edit state, "{run}", "ann", 20)
  }

  expect state.remove_some_runs("ann") and state.runs.size() == 5 and state.revisions.size() == 95
  expect not state.remove_some_runs("ann")
  expect state.revisions.size() == 0 and state.pending.size() == 0 and state.outcomes.size() == 0
}

expect first_revision_of(("ann", "1")) == ("ann", "1", 1)
