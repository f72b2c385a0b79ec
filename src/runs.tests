import server/attachments { fake_file }
import server/saved_state
import ./calibration { LabLimits }
import ./sample_plate

// A fit is too quick for a scene to catch a run that's still waiting.
test "a pending run or revision says so, and has no sheet or plot yet" {
  inputs = upload.Inputs { ..sample_plate.inputs, lab: LabLimits { lloq: 2.0 } }
  run = Run { inputs, uploaded_at: Moment.epoch(), raw_export: fake_file(), fingerprint: "" }
  var state = State {}
  state.runs.insert(("ann", "1"), Private("ann", run))
  state.pending.insert(("ann", "1", 1), Pending {})

  viewer = access.writer_for(saved_state.fake_tx("ann", Moment.epoch()))
  view = run_reply(state, viewer, "1", 1)
  expect view.status == :pending and view.results is none
  expect view.lab_lloq == 2.0 and view.lab_uloq is none
  expect fitted_revision(state, viewer, "1", 1) fails error.Error { status: 409, .. }
  expect fitted_revision(state, viewer, "1", 2) fails error.Error { status: 404, .. }

  choices = Choices { exclude: [revision.Exclusion { well: 1, reason: "dry" }] }
  state.revisions.insert(("ann", "1", 2), Private("ann", Revision {
    created_at: Moment.epoch(),
    choices,
  }))

  state.pending.insert(("ann", "1", 2), Pending {})

  second = run_reply(state, viewer, "1", 2)
  expect second.status == :pending and second.results is none and second.lab_lloq == 2.0
  expect second.exclude == [run_view.ExclusionView { well: "A2", reason: "dry" }]
  expect second.revisions.map(listed => listed.status) == [:pending, :pending]
  expect fitted_revision(state, viewer, "1", 2) fails error.Error { status: 409, .. }
}
