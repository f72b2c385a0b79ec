// Fits each revision of a run in the background.
//
// The queue is in memory, and only decides what's fitted next. The record of what's owed is the
// State's `pending` table, which is saved in the same change as the run or the revision.
import cores
import error
import tasks
import server/http
import server/private_rows { Private }
import server/rules
import server/saved_state { Operator }
import server/work_queue
import ./access
import ./analysis
import ./revision { Choices }
import ./state { database, Outcome, RevisionKey }
import ./upload { Inputs }

pub locked port Fits = work_queue.Queue<RevisionKey, ()>

pub const queue_capacity = 10_000
const worker_count = 2
const sweep_interval = 30s

pub fn add_workers(edit router: http.Router<Text>) {
  database.background(edit router, operator => {
    tasks.each_index(worker_count, _ => work_queue.worker(Fits, key => fit_revision(operator, key)))
  })

  router.background(sweep)
}

// Asks for a saved revision to be fitted soon. A full queue only delays it until the next sweep.
pub fn enqueue(key: RevisionKey) {
  work_queue.add(Fits, key) catch e { Log.line("a fit will wait for the next sweep: {e}") }
}

// Picks up the revisions that were left pending by a restart, a full queue or a failure to save. It
// takes one at a time, so that it can't fill the queue itself.
fn sweep() {
  loop {
    for key in database.state().pending.all().keys() {
      work_queue.call(Fits, key) catch e {
        if tasks.is_canceled() { return }
        Log.line("a fit will be tried again: {e}")
      }
    }

    if tasks.sleep(sweep_interval) is not :woke { return }
  }
}

// This may be called twice for one revision, or for one that has been deleted.
fn fit_revision(operator: Operator, key: RevisionKey) {
  (inputs, choices) = access.inputs_to_fit(database.state(), operator, key) else return
  outcome = cores.compute(() => outcome_of(inputs, choices))
    else fail error.unavailable("the fit was interrupted")

  database.change(rules.no_caller(), (state, tx) => {
    if not state.pending.has(key) { return }
    (owner, _, _) = key
    tx.act_for(operator, owner)
    state.pending.remove(key)
    state.outcomes.insert(key, Private(tx.user_id, outcome))
  })
}

fn outcome_of(inputs: Inputs, choices: Choices) -> Outcome {
  Inputs { layout, readings, max_cv, lab, .. } = inputs
  report = analysis.analyze(
    layout,
    readings,
    max_cv,
    choices.excluded_wells(),
    choices.weighting,
    lab,
  ) catch why {
    return :rejected(why)
  }

  :fitted(report)
}
