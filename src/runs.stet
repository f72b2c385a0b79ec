// The routes for each scientist's runs.
part privacy

import error
import json { Json }
import multipart
import streams
import server/attachments
import server/http { Accepted, Reply, Request, Response, SignedIn }
import server/private_rows { Private }
import server/rules
import server/sheets
import server/verbs { Verbs }
import ./access { RunAtRevision, Viewer }
import ./analysis { Report }
import ./fits
import ./plot
import ./queries
import ./refusals
import ./revision { Asked, Choices, RevisionNumber, first_number, max_revisions }
import ./run_view { RevisionView, RunView, Status }
import ./sheet
import ./state { database, Outcome, Pending, Revision, RevisionKey, Run, State, run_key_of }
import ./upload { Upload }

// An export of one plate is a few kilobytes.
const max_upload_bytes = 1 << 20

// A plate's worth of the longest reasons takes about 220 kB, if each character is escaped.
const max_revision_bytes = 1 << 20

pub fn add_routes(edit router: http.Router<Text>) {
  router.with(http.Options { max_body: max_upload_bytes }, group => {
    group.write("POST /runs", create)
  })

  router.with(http.Options { max_body: max_revision_bytes }, group => {
    group.write("POST /runs/:id/revisions", revise)
  })

  router.read("GET /runs", list)
  router.read("GET /runs/:id", show)
  router.read("GET /runs/:id/curve.svg", show_plot)
  router.read("GET /runs/:id/results.csv", download_sheet)
  router.read("GET /runs/:id/revisions/:n", show_revision)
  router.read("GET /runs/:id/revisions/:n/curve.svg", show_revision_plot)
  router.read("GET /runs/:id/revisions/:n/results.csv", download_revision_sheet)
  router.stream("GET /runs/:id/export", download_export)
  router.write("DELETE /runs/:id", delete)
}

data Uploaded is Json { id: Text }

// `attachments.create` ignores idempotency keys, so a retry is recognized by what it uploads, and
// gets the run that's already there.
fn create(caller: SignedIn<Text>, request: Request, form: multipart.Form) -> Response {
  queries.refuse_any(request, "an upload's settings go in its form, and not in the query")
  Upload { inputs, raw_export, fingerprint } = match request.compute(() => upload.read(form)) {
    :valid(sent) => sent
    :two_spellings(clash) => return refusals.invalid_reply("layout", clash.message())
  }

  var at: Size = 0
  run_id = attachments.create(
    rules.caller(caller),
    caller.id,
    database.upload_folder(),
    max_upload_bytes,
    () => streams.next_from(raw_export, edit at),
    database,
    (state, tx, file) => {
      viewer = access.writer_for(tx)
      if state.runs.find(it => it.owner_and_fingerprint, (viewer.owner(), fingerprint))
          is some(((_, earlier_id), _)) {
        return earlier_id
      }

      id = tx.new_id()
      run = Run { inputs, uploaded_at: tx.now, raw_export: file, fingerprint }
      state.runs.insert(viewer.run_key(id), Private(tx.user_id, run))
      state.pending.insert(viewer.revision_key(id, first_number), Pending {})
      id
    },
  )

  fits.enqueue((caller.id, run_id, first_number))
  Accepted(Uploaded { id: run_id }).respond()
}

data Revised is Json { revision: Int }

// As with an upload, a retry is recognized by what it asks for.
fn revise(caller: SignedIn<Text>, request: Request, id: Str, asked: Asked) -> Accepted<Revised> {
  queries.refuse_any(request, "a revision's settings go in its body, and not in the query")
  number = database.change(rules.caller(caller), (state, tx) => {
    viewer = access.writer_for(tx)
    choices = revision.read(asked, access.run(state, viewer, id).inputs.layout)
    for next in revision.all_numbers {
      if access.find_revision(state, viewer, id, next) is some(earlier) {
        if earlier.choices == choices { return next }
        continue
      }

      key = viewer.revision_key(id, next)
      state.revisions.insert(key, Private(tx.user_id, Revision { created_at: tx.now, choices }))
      state.pending.insert(key, Pending {})
      return next
    }

    fail error.conflict("a run has at most {max_revisions} revisions", code: "too_many_revisions")
  })

  fits.enqueue((caller.id, id, number))
  Accepted(Revised { revision: number })
}

type PageSize = Int where 1 <= it <= 200
data Wanted is http.Query { from: Text = "", limit: PageSize = 50 }

data Summary is Json {
  id: Text,
  name: Text,
  uploaded_at: Moment,
  status: Status,
  revision_count: Int,
}

data RunList { runs: List<Summary>, next: Text? }
RunList is Json { writes_null = true }

fn list(caller: SignedIn<Text>, request: Request, wanted: Wanted) -> RunList {
  database.read(request, state => list_reply(state, access.viewer_for(caller), wanted))
}

// Lists the viewer's runs, newest first.
fn list_reply(state: State, viewer: Viewer, wanted: Wanted) -> RunList {
  rows = state.runs.all().under(viewer.owner()).reversed()
  page = rows.page(wanted.from, wanted.limit, ((_, id), stored) => {
    run = try access.read_run(viewer, stored)
    Summary {
      id,
      name: run.inputs.name,
      uploaded_at: run.uploaded_at,
      status: run_view.status_of(access.outcome(state, viewer, id, first_number)),
      revision_count: state.revision_count(viewer.run_key(id)),
    }
  })

  RunList { runs: page.items, next: page.next }
}

// privacy.stet covers `run_reply`, `plot_reply` and `sheet_reply`, so put any new logic in them and
// not in their handlers.
fn show(caller: SignedIn<Text>, request: Request, id: Str) -> RunView {
  show_revision(caller, request, id, first_number)
}

fn show_revision(caller: SignedIn<Text>, request: Request, id: Str, n: RevisionNumber) -> RunView {
  queries.refuse_any(request)
  database.read(request, state => run_reply(state, access.viewer_for(caller), id, n))
}

fn run_reply(state: State, viewer: Viewer, id: Str, number: RevisionNumber) -> RunView {
  RunAtRevision { run, choices, outcome } = access.run_at(state, viewer, id, number)
  run_view.of(id, run, number, choices, outcome, history(state, viewer, id))
}

// Lists a run's revisions, oldest first.
fn history(state: State, viewer: Viewer, id: Str) -> List<RevisionView> {
  revision.all_numbers.filter_map(number => history_entry(state, viewer, id, number))
}

fn history_entry(state: State, viewer: Viewer, id: Str, number: RevisionNumber) -> RevisionView? {
  revised = try access.find_revision(state, viewer, id, number)
  run_view.of_revision(number, revised, access.outcome(state, viewer, id, number))
}

fn show_plot(caller: SignedIn<Text>, request: Request, id: Str) -> Response {
  show_revision_plot(caller, request, id, first_number)
}

fn show_revision_plot(
  caller: SignedIn<Text>,
  request: Request,
  id: Str,
  n: RevisionNumber,
) -> Response {
  queries.refuse_any(request)
  database.read(request, state => plot_reply(state, access.viewer_for(caller), id, n))
}

fn plot_reply(state: State, viewer: Viewer, id: Str, number: RevisionNumber) -> Response {
  (run, choices, report) = fitted_revision(state, viewer, id, number)
  svg = plot.of(report, run.inputs.name, run.inputs.unit, number, choices)
  http.bytes(200, "image/svg+xml", copy svg.text().bytes)
}

fn download_sheet(caller: SignedIn<Text>, request: Request, id: Str) -> Response {
  download_revision_sheet(caller, request, id, first_number)
}

fn download_revision_sheet(
  caller: SignedIn<Text>,
  request: Request,
  id: Str,
  n: RevisionNumber,
) -> Response {
  queries.refuse_any(request)
  database.read(request, state => sheet_reply(state, access.viewer_for(caller), id, n))
}

fn sheet_reply(state: State, viewer: Viewer, id: Str, number: RevisionNumber) -> Response {
  (run, choices, report) = fitted_revision(state, viewer, id, number)
  name = if number == first_number {
    "results-{id}.csv"
  } else {
    "results-{id}-revision-{number}.csv"
  }

  sheets.download(name, sheet.of(report, run.inputs.unit, number, choices))
}

fn fitted_revision(
  state: State,
  viewer: Viewer,
  id: Str,
  number: RevisionNumber,
) -> (Run, Choices, Report) {
  RunAtRevision { run, choices, outcome } = access.run_at(state, viewer, id, number)
  match take outcome {
    some(:fitted(report)) => (run, choices, report)
    some(:rejected(why)) => fail error.conflict("the fit was rejected: {why}", code: "rejected")
    none => fail error.conflict("the run hasn't been fitted yet", code: "pending")
  }
}

fn download_export(caller: SignedIn<Text>, edit out: http.Stream, request: Request, id: Str) {
  queries.refuse_any(request)
  run = database.read(request, state => access.run(state, access.viewer_for(caller), id))
  attachments.send(
    request,
    database.upload_folder(),
    run.raw_export,
    "application/octet-stream",
    run.inputs.file_name,
    edit out,
  )
}

fn delete(caller: SignedIn<Text>, request: Request, id: Str) -> Response {
  queries.refuse_any(request, "this deletes a whole run, and takes no query")
  if request.has_body() {
    fail error.bad_request("this deletes a whole run, and takes no body")
  }

  database.write(request, caller, (state, tx) => {
    viewer = access.writer_for(tx)
    _ = access.run(state, viewer, id)  // This fails unless the viewer has such a run.
    state.remove_run(viewer.run_key(id))
    http.empty(204)
  })
}
