// A service that fits standard curves to plate reader exports. accounts.stet and runs.stet have the
// routes, fits.stet runs analysis.stet in the background, state.stet has the data, and access.stet
// says who may do what.
//
// What must never happen, and what stops it. Check every change against these.
// - A well has no role or two, or a layout has under five standards. See the claims in
//   layout.stet and layout_assembly.stet.
// - An upload is misread without warning. It's refused for a second grid (second_grid.stet), an
//   ambiguous number (notation.stet), a name that's typed two ways (spelling.stet), or a part that
//   wouldn't be read (upload.stet). Their tests draw such cases.
// - A request that was meant for one revision shows or deletes something else. Each route for one
//   run calls `queries.refuse_any`, and main.tests tries that on every such route, even a new one.
// - A curve is shown that didn't converge or isn't monotone. Only `fitting.fit` can make a Fit, and
//   it checks both.
// - A response at or beyond an asymptote gets a concentration, or one that isn't quantifiable has
//   no flag. Only `analysis.analyze` can make a Report, and its claims refuse both.
// - A good plate's results are withheld. fitting.tests draws straight and steep standards, and
//   calibration.tests reads known concentrations back off curves with any c.
// - A result has the wrong numbers or flags for its well, or replicates that spread have no flag.
//   `analyze` claims the rules in report_rules.stet.
// - The quantifiable range takes in a standard that failed, even if a lab's limits do. See
//   `calibration.calibrate`'s claims.
// - A concentration outside the lab's limits has no flag, or those limits change a result.
//   `analyze` claims that it's flagged, and lab_limits_rule.stet proves that they can't.
// - What an excluded well read changes another result. exclusion_rule.stet proves that it can't.
// - A sample's name gets into the log. An error's message can't quote one, so a refusal that does
//   is sent by `refusals.invalid_reply`.
// - A result is shown without its flags, or an excluded well without its reason. See the claims in
//   revision.stet, run_view.stet and sheet.stet.
// - An accepted upload or revision is never fitted, or it or its outcome changes. `State.rules`
//   keeps it pending until it has its one outcome, and fits.stet sweeps up what's pending.
// - Someone reads another scientist's run. access.stet's claims refuse that, whichever route tries,
//   and privacy.stet proves that asking for a run gives nothing away.
// - Someone changes another scientist's run, or a run's raw export is replaced. `State.rules`
//   refuses that, and it's proved that no route tries.
// - A scientist's runs are kept after they leave. `State.remove_run` won't compile until it
//   lists every table.

import cores
import settings
import system
import server/auth
import server/config
import server/http
import server/members
import server/private_rows
import server/saved_state
import server/work_queue
import ./access
import ./accounts
import ./fits { Fits }
import ./runs
import ./state { database }

// A saved run can only be read for its owner, once they've signed in or in a change that's made for
// them, or by the worker that fits it. That takes this claim and those in src/access.stet.
// - It trusts sign-in, and doesn't cover another program that opens the same data.
// - It doesn't follow a run's data once that's been read. Nor does it hide keys, counts or what's
//   in an index, and `==` can confirm an exact guess.
claim never uses private_rows.read_as except [
  access.viewer_for,
  access.writer_for,
  access.inputs_to_fit,
]

fn add_routes(edit router: http.Router<Text>) {
  accounts.add_routes(edit router)
  runs.add_routes(edit router)
  fits.add_workers(edit router)
  router.health("/healthz", () => true)
}

fn sign_in(request: http.SignInRequest) -> auth.SignIn<Text> {
  members.identify_caller(request, database.members())
}

// HOSTS lists the names that the server answers to, and DATA is the folder for its data.
fn main() {
  system.private_file_modes()  // so that this machine's other users can't read what it saves
  host = settings.host("HOST") else "127.0.0.1"
  port = settings.port("PORT") else 8080

  http_config = http.Config {
    max_body: 65_536,
    logged_params: ["id"],  // The log shows each write's :id, so it mustn't be a secret.
  }

  // Check the settings first, since opening the data may upgrade it, and that can't be undone.
  http_config.validate(host)
  with saved_state.Store = database.open(), Fits = work_queue.new(fits.queue_capacity) {
    // Up to four cores serve requests. They share what's provided above, and each has its own
    // copy of anything that's created inside this call.
    cores.each(config.core_count(port), _ => {
      http.serve(
        host,
        port,
        http_config,
        sign_in,
        http.coded_errors,
        add_routes,
        store: database.upkeep(),
      )
    })
  }
}
