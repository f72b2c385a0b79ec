// Who may do what. Handlers look inside rows only through these functions, and don't test the
// caller themselves.
//
// A scientist may upload, read, revise and delete their own runs, and nothing of anyone else's.

import error
import server/http
import server/private_rows { Private, Reader }
import server/saved_state { Operator, Tx }
import ./revision { Choices, RevisionNumber }
import ./state { Outcome, Revision, RevisionKey, Run, RunKey, State }
import ./upload { Inputs }

// Who is asking. The field is private, so that handlers can't test a role or read a row themselves.
pub check Viewer { reader: Reader }

pub fn viewer_for(caller: http.SignedIn<Text>) -> Viewer {
  claim result.reader.owner == caller.id

  Viewer { reader: private_rows.read_as(caller.id) }
}

// Who a change is for, which a handler can't set. Use this inside a change, so that a proof of the
// rules knows it too.
pub fn writer_for(tx: Tx) -> Viewer {
  claim result.reader.owner == tx.user_id

  Viewer { reader: private_rows.read_as(tx.user_id) }
}

// The customer whose rows the viewer works with, which here is one member. To list them, use
// `all().under(viewer.customer())`.
pub fn Viewer.customer(self) -> Str { @reader.owner }

// The key of one of those rows.
pub fn Viewer.key(self, id: Str) -> RunKey { (@customer(), id) }

pub fn Viewer.revision_key(self, id: Str, number: RevisionNumber) -> RevisionKey {
  (@customer(), id, number)
}

// Returns none if the viewer may not see this run. Lists and searches call this for each row.
pub fn read_run(viewer: Viewer, stored: Private<Run>) -> Run? {
  claim if result is not none { stored.owner == viewer.reader.owner }

  stored.read(viewer.reader)
}

// Someone else's run gets 404, as if it didn't exist.
pub fn run(state: State, viewer: Viewer, id: Str) -> Run {
  stored = error.found(state.runs.get(viewer.key(id)))
  error.found(read_run(viewer, stored))
}

// Returns none if the viewer has no such revision.
pub fn find_revision(state: State, viewer: Viewer, id: Str, number: RevisionNumber) -> Revision? {
  if number > 1 {
    return (try state.revisions.get(viewer.revision_key(id, number))).read(viewer.reader)
  }

  uploaded = try read_run(viewer, try state.runs.get(viewer.key(id)))
  Revision { created_at: uploaded.uploaded_at, choices: Choices {} }
}

// Returns none while the revision is waiting for its fit, or if the viewer has no such revision.
pub fn outcome(state: State, viewer: Viewer, id: Str, number: RevisionNumber) -> Outcome? {
  (try state.outcomes.get(viewer.revision_key(id, number))).read(viewer.reader)
}

// Returns what a pending revision was given, whoever owns it. Only background work has an Operator.
pub fn inputs_to_fit(state: State, _operator: Operator, key: RevisionKey) -> (Inputs, Choices)? {
  if not state.pending.has(key) { return none }
  stored = state.runs.get((key.0, key.1)) else panic("a pending revision's run exists")
  reader = private_rows.read_as(stored.owner)
  inputs = (try stored.read(reader)).inputs
  if key.2 == 1 { return (inputs, Choices {}) }

  revised = state.revisions.get(key) else panic("a pending revision exists")
  (inputs, (try revised.read(reader)).choices)
}
