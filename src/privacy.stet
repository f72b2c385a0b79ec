// Proves that asking for a run tells a scientist nothing about anyone else's. Nothing calls this
// code. The list of runs walks a table, which such a proof can't follow, so main.tests covers that.
part of runs

// Every GET of one run or revision. Add a case for each new one.
pub type Get = run | plot | sheet | export

// An export is streamed from the file that its run names, so that run stands for the reply.
type Answer = view(RunView) | response(Response) | export_of(Run) | refused(error.Error)

fn answer_to(state: State, viewer: Viewer, get: Get, id: Str, number: RevisionNumber) -> Answer {
  {
    match get {
      :run => Answer.view(run_reply(state, viewer, id, number))
      :plot => Answer.response(plot_reply(state, viewer, id, number))
      :sheet => Answer.response(sheet_reply(state, viewer, id, number))
      :export => Answer.export_of(access.run(state, viewer, id))
    }
  } catch refusal {
    :refused(refusal)
  }
}

// Whatever is added, replaced or removed under another scientist's key, the viewer gets the same
// reply or the same refusal.
pub fn others_runs_change_no_reply(
  edit state: State,
  viewer: Viewer,
  get: Get,
  id: Str,
  number: RevisionNumber,
  key: RevisionKey,
  run: Private<Run>?,
  revised: Private<Revision>?,
  is_pending: Bool,
  outcome: Private<Outcome>?,
) -> ProofOnly<Bool> fails nothing {
  claim result

  (owner, _, _) = key
  if owner == viewer.owner() { return proof_only(true) }

  before = answer_to(state, viewer, get, id, number)
  spec was = state
  run_key = run_key_of(key)
  if run is some(row) { state.runs.put(run_key, row) } else { state.runs.remove(run_key) }
  if revised is some(row) { state.revisions.put(key, row) } else { state.revisions.remove(key) }
  if is_pending { state.pending.put(key, Pending {}) } else { state.pending.remove(key) }
  if outcome is some(row) { state.outcomes.put(key, row) } else { state.outcomes.remove(key) }
  prove every n: RevisionNumber {
    identical(history_entry(was, viewer, id, n), history_entry(state, viewer, id, n))
  }

  proof same_entries(was, state, viewer, id, revision.all_numbers)
  prove identical(history(was, viewer, id), history(state, viewer, id))
  after = answer_to(state, viewer, get, id, number)

  proof_only(identical(before, after))
}

proof fn same_entries(
  one: State,
  other: State,
  viewer: Viewer,
  id: Str,
  numbers: [RevisionNumber],
) {
  require every n: RevisionNumber {
    identical(history_entry(one, viewer, id, n), history_entry(other, viewer, id, n))
  }

  claim identical(
    numbers.filter_map(number => history_entry(one, viewer, id, number)),
    numbers.filter_map(number => history_entry(other, viewer, id, number)),
  )

  if numbers.size > 0 {
    same_entries(one, other, viewer, id, numbers[..numbers.size - 1])
  }
}
