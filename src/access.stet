// Who may do what. Handlers look inside rows only through these functions, and don't test the
// caller themselves.
//
// A scientist may upload, read, revise and delete their own runs, and nothing of anyone else's.

import error
import server/http
import server/private_rows { Private, Reader }
import server/saved_state { Operator, Tx }
import ./revision { Choices, RevisionNumber, first_number }
import ./state { Outcome, Revision, RevisionKey, Run, RunKey, State }
import ./upload { Inputs }

// Who is asking. The field is private, so that handlers can't read a row themselves.
pub check Viewer { reader: Reader }

pub fn viewer_for(caller: http.SignedIn<Text>) -> Viewer {
  claim result.reader.owner == caller.id

  Viewer { reader: private_rows.read_as(caller.id) }
}

// Who a change is for, which a handler can't set. Use this inside a change, so that a proof of the
// rules knows it too.
pub fn writer_for(tx: Tx) -> Viewer {
  claim result.reader.owner == tx.user_id

  Viewer { reader: private_rows.read_as(tx.user_id) }
}

// The scientist whose runs the viewer works with. Every key of theirs begins with this.
pub fn Viewer.owner(self) -> Str { @reader.owner }

pub fn Viewer.run_key(self, id: Str) -> RunKey { (@owner(), id) }

pub fn Viewer.revision_key(self, id: Str, number: RevisionNumber) -> RevisionKey {
  (@owner(), id, number)
}

// Returns none if the viewer may not see this run. The list of runs calls this for each row.
pub fn read_run(viewer: Viewer, stored: Private<Run>) -> Run? {
  claim if result is not none { stored.owner == viewer.reader.owner }

  stored.read(viewer.reader)
}

// Someone else's run gets 404, as if it didn't exist.
pub fn run(state: State, viewer: Viewer, id: Str) -> Run {
  stored = error.found(state.runs.get(viewer.run_key(id)))
  error.found(read_run(viewer, stored))
}

// Returns none if the viewer has no such revision. The first is the run itself, so it has no row.
pub fn find_revision(state: State, viewer: Viewer, id: Str, number: RevisionNumber) -> Revision? {
  if number == first_number {
    uploaded = try (try state.runs.get(viewer.run_key(id))).read(viewer.reader)
    return Revision { created_at: uploaded.uploaded_at, choices: Choices {} }
  }

  (try state.revisions.get(viewer.revision_key(id, number))).read(viewer.reader)
}

// Returns none while the revision is waiting for its fit, or if the viewer has no such revision.
pub fn outcome(state: State, viewer: Viewer, id: Str, number: RevisionNumber) -> Outcome? {
  (try state.outcomes.get(viewer.revision_key(id, number))).read(viewer.reader)
}

// A run, with what one of its revisions chose, and its outcome unless that's pending.
pub data RunAtRevision { run: Run, choices: Choices, outcome: Outcome? }

// Fails with 404 unless the viewer has such a revision.
pub fn run_at(state: State, viewer: Viewer, id: Str, number: RevisionNumber) -> RunAtRevision {
  RunAtRevision {
    run: run(state, viewer, id),
    choices: error.found(find_revision(state, viewer, id, number)).choices,
    outcome: outcome(state, viewer, id, number),
  }
}

// Returns what a pending revision was given, whoever owns it. Only background work has an Operator.
pub fn inputs_to_fit(state: State, _operator: Operator, key: RevisionKey) -> (Inputs, Choices)? {
  if not state.pending.has(key) { return none }
  (owner, id, number) = key
  viewer = Viewer { reader: private_rows.read_as(owner) }
  found = run_at(state, viewer, id, number) catch _ {
    panic("a pending revision and its run exist")
  }

  (found.run.inputs, found.choices)
}
