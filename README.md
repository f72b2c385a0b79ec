# Plate Reader Curve Fitter

An HTTP service that turns a 96-well plate's optical densities into concentrations. It subtracts the blanks, fits a four-parameter logistic curve to the standards by Levenberg-Marquardt, reads the other wells back off it, and flags what can't be trusted. The raw export stays with the run, which can be revised to exclude wells or to weight the fit.

## Running it

    stet build
    tmp/main

It listens on 127.0.0.1:8080 and saves in data/. `HOST`, `PORT` and `DATA` change those. Data from an earlier release is upgraded as it's opened, and going back then takes a backup. Sign up, and upload the example plate with the token that comes back:

    curl 127.0.0.1:8080/join --json '{"name": "ann", "password": "a long password"}'
    curl 127.0.0.1:8080/runs -H "Authorization: Bearer $TOKEN" -F export=@example/export.csv -F layout=@example/layout.csv -F unit=pg/mL

That returns the run's id. The fit takes a moment, and then:

    curl 127.0.0.1:8080/runs/$ID -H "Authorization: Bearer $TOKEN"
    curl 127.0.0.1:8080/runs/$ID/curve.svg -H "Authorization: Bearer $TOKEN" -o curve.svg
    curl 127.0.0.1:8080/runs/$ID/results.csv -H "Authorization: Bearer $TOKEN" -o results.csv

| Route | What it does |
|-|-|
| `POST /runs` | Takes a form with the files `export` and `layout`, and optionally the text fields `name`, `unit`, `max_cv` (a percentage, 20 by default), `lab_lloq` and `lab_uloq` (see below). Any other part, or a query, is refused. Replies 202, or 400 with what's wrong. The same upload again gets the same id |
| `GET /runs` | Lists your runs, newest first, each with its `revision_count` and revision 1's `status`. Pass the reply's `next` as `?from=` for more |
| `GET /runs/:id` | Its `status` is `pending`, `fitted` with `results`, or `rejected` with a `reason`: `no_blank_reading`, `too_few_standards`, `not_converged` or `not_monotone` |
| `GET /runs/:id/curve.svg` | The curve and its residuals, or 409 unless it's fitted |
| `GET /runs/:id/results.csv` | A row for each well, or 409 unless it's fitted |
| `GET /runs/:id/export` | The raw export, byte for byte |
| `POST /runs/:id/revisions` | Takes JSON with `exclude` and `weighting`, as below. Replies 202 with the `revision`'s number, 400 with what's wrong, or 409 at a limit |
| `GET /runs/:id/revisions/:n` | Replies as `GET /runs/:id` does, for that revision, and has its own `/curve.svg` and `/results.csv`. The run's own routes show revision 1 |
| `DELETE /runs/:id` | Deletes the run, its revisions and its export. A body is refused |
| `POST /join`, `POST /login`, `POST /logout`, `DELETE /me` | Accounts. Deleting one deletes its runs |

Every route for one run or revision refuses any query with 400, and does nothing. So does `DELETE /me`.

An upload or a request for a revision may be 1 MiB. Each scientist may keep 10,000 runs, counting each revision after a run's first, and 1 GiB of exports.

## The files

**The export** has one grid: a line with the column numbers 1 to 12, and then rows A to H, each after its letter. Cells are separated by commas, semicolons or tabs, and other lines are ignored. A cell is a density, is empty, or marks a saturated well, as `OVRFLW`, `OVER`, `#Sat`, `>4.0` and `****` do.

An export with a second grid, above, below or beside the first, is refused. Another run of the column numbers 1 to 12 counts as one. So do any other eight consecutive lines that are lettered A to H, as a grid's rows are, whatever heading they have or lack, however many columns they have, and even if they're lined up with spaces. Densities in any other form or encoding are ignored.

**The layout** is a CSV file like [example/layout.csv](example/layout.csv), with the columns `wells`, `role`, `sample`, `concentration` and `dilution`. `wells` is one well or a block, such as `A1:B3`, and every well has to be listed once, with the role `empty` if it isn't used. It needs a blank, and five distinct standard concentrations.

| Role | Needs | Its replicates have the same |
|-|-|-|
| `blank` | | |
| `standard` | `concentration` | concentration |
| `control` | `sample` | sample |
| `unknown` | `sample`, and `dilution`, which is 10 for 1 in 10 | sample and dilution |
| `empty` | | |

A layout is refused, with both names, if two names of controls or unknowns differ only in the case of the letters A to Z, or in the kind or number of spaces between their words, whatever their dilutions. Any other difference makes them separate samples, as with `mouse 3` and `mouse3`.

## The results

The curve is y = d + (a − d) / (1 + (x / c)^b), and may rise or fall. A well's `response` is its density less the mean of the blanks, `measured` is the concentration in the well, and `concentration` is that times its dilution. A replicate group's CV is the sample standard deviation of its concentrations, over their mean.

A standard is acceptable if its wells read back within 20% of its nominal concentration on average, with a CV within `max_cv`. The plate's own range is the longest unbroken stretch of two or more acceptable standards. A standard whose wells are all excluded doesn't break a stretch or add to it, but two neighboring ones break it. The quantifiable range, `lloq` to `uloq`, is the part of that within your lab's limits, or all of it if you gave none. It applies to `measured`, so a result with no flag can be above `uloq` once it's multiplied by its dilution.

| Flag | Meaning |
|-|-|
| `below_lloq`, `above_uloq` | Outside the quantifiable range, or your lab's limits |
| `no_quantifiable_range` | No two neighboring standards were acceptable, or none of the plate's own range is within your lab's limits |
| `high_cv` | Its replicates' CV is over `max_cv` |
| `incomplete_replicates` | One of its replicates has no concentration, and wasn't excluded |
| `beyond_zero_asymptote`, `beyond_infinite_asymptote` | No concentration, as the response is at or beyond a, or d |
| `off_scale` | No concentration, as it would be under 1e-100 or over 1e100 |
| `saturated`, `no_reading` | No concentration, as the export has no density |
| `excluded` | No concentration, as this revision leaves the well out. On a group, it leaves out one or more of its wells |

## Your lab's limits

To report a plate against the limits that your assay was validated for, upload it with `lab_lloq`, `lab_uloq` or both. Each is a number from 1e-18 to 1e18, in the standards' unit, and needn't be one of the standards. `lab_lloq` has to be less than `lab_uloq`.

    curl 127.0.0.1:8080/runs -H "Authorization: Bearer $TOKEN" -F export=@example/export.csv -F layout=@example/layout.csv -F lab_lloq=50 -F lab_uloq=500

A well whose `measured` is below `lab_lloq` gets `below_lloq`, and one above `lab_uloq` gets `above_uloq`. One that equals a limit is inside it. Every standard is still fitted and judged, and no curve, concentration or CV changes.

**Your limits narrow the plate's own range, and never widen it.** The plate's limit applies where you give none, and where it's tighter than yours, as when a standard has failed. `lloq` and `uloq` in the reply and the sheet, and the plot's shading and caption, show the limits that were applied. Whatever its status, a reply also has the `lab_lloq` and `lab_uloq` that you gave. They apply to all of the run's revisions, which can't change them.

## Revisions

A revision analyzes the upload again, without the wells that you exclude, and with a `weighting` of `none` or `1/y^2`. The defaults are no wells and `none`, which is revision 1, the upload's own analysis. [NOTES.md](NOTES.md) says which revisions are refused.

    curl 127.0.0.1:8080/runs/$ID/revisions -H "Authorization: Bearer $TOKEN" --json '{"exclude": [{"well": "D1", "reason": "bubble"}], "weighting": "1/y^2"}'

An excluded well keeps its role, density and response, and has no residual or concentration. Its only flag is `excluded`, even if it was saturated or unread. It stays in its group, but is left out of the group's mean and CV, the blanks' mean and the fit.

Whatever its status, a reply has its `revision`, `weighting` and `exclude`, in plate order. Its `revisions` lists all of the run's, oldest first, each with those three, its `created_at` and its `status`. An excluded well has its `exclusion_reason`. Every sheet ends with the columns `revision`, `weighting` and `exclusion_reason`. The plot names its revision and weighting, lists the excluded wells, and marks the standards among them with crosses.

## What's proved, and what isn't

**Proved**

Reading a request, analyzing a plate and showing the results are proved separately. That each is handed the right files, settings and exclusions is only tested. So it's proved that a reply names your lab's limits, and that an analysis keeps to the limits it's given, but only tested that they're the same limits.

*The layout*
- In an accepted layout, exactly one line covers each well and gives it its role, and there are at least five distinct standard concentrations. Reading those lines from the CSV, and that a good layout is accepted, are only tested.

*A request for a revision*
- If it's accepted, the revision has the weighting that you asked for, and excludes just the wells that you named, each with its reason. None of them is `empty`. The other refusals, reading a well's name, and that a good request is accepted, are only tested.

*The analysis of any plate, in any revision* (src/report_rules.stet, src/exclusion_rule.stet, src/lab_limits_rule.stet and src/calibration.stet)
- The blanks' mean and the curve come from that plate's own blanks and standards, apart from those that are excluded.
- A plate is rejected only if every blank is unread, saturated or excluded, or if the fit fails. That good standards get a fit is only tested.
- Each well has its role in the layout. Its response is its density less the blanks' mean, `measured` is that response read back by the curve's formula, and its concentration is `measured` times its dilution.
- A response at or beyond either asymptote gets no concentration.
- Each well and each group has just the flags that apply to it. So a concentration or a group's mean that's outside the quantifiable range, before dilution, is flagged.
- Each standard, control and unknown is in exactly one group, with all of its replicates. Their names have to match exactly. The group's mean and CV come from its wells that have a concentration, and if the CV is over `max_cv`, the group and each of those wells has `high_cv`.
- The quantifiable range is the longest stretch of acceptable standards, cut down to the lab's limits. It never takes in a standard that failed.
- The range never ends at a standard whose wells are all excluded, unless the lab's limit is there. Nor does it take in two such standards that are neighbors.
- An excluded well keeps its density and response, and has no residual or concentration. Its only flag is `excluded`, which its group carries too.
- What an excluded well read makes no difference to the blanks' mean, the curve, the range, any group or any other well. That it makes none to whether the plate gets a fit is only tested.
- A concentration or a group's mean that's outside the lab's limits, before dilution, has `below_lloq` or `above_uloq`, even if the plate has no range.
- A lab's limits never get a plate rejected, and never change the blanks' mean, the curve, `levels`, or any well's or group's numbers.

These say which formulas are used, and not how much their rounding matters. They don't cover outcomes that an earlier version saved.

*What's shown*
- The JSON's results have the curve, the range, and every well and group, each with its own numbers and all of its flags.
- Whatever its status, a reply has the lab's limits, its revision's number and weighting, and every excluded well with its reason.
- A well's row in the sheet has its concentration, its flags, any reason for excluding it, the range, and its group's mean, CV and flags, each under its heading.

In both, the labels that say whose result it is are only tested: the well, sample, role, nominal concentration, dilution and unit, and the wells that a group lists. So are the other fields and columns, such as `status`, and writing it all out as text.

*Stored runs.* These trust sign-in and the store.
- A run or a revision can be opened only for its owner, or by the background worker for fitting.
- Other scientists' runs make no difference to what you get when you ask for a run or a revision, its plot or its sheet, or to which export you're sent. That includes refusals, but not timing. The proof trusts each route to pass on who is asking.
- Runs are added, revised and deleted only on their owner's behalf. A saved run, revision or outcome is never edited, and a revision is deleted only with its run.
- Starting from an empty store, every revision is either pending or has its outcome, and none outlasts its run.

**Checked as it runs**
- On every fit: it's reported only if it passes the tests of convergence and of being monotone over the standards that were read.
- On every change to the data: the rules on changing runs again, and the limit of 10,000 runs.

**Only tested**
- The fit itself, its weights, its test of convergence and the curve's value at a concentration, which gives the residuals. They're tested against R's fit of a published ELISA, and against generated plates whose true curves are known, including steep ones and ones that are nearly straight on a log axis.
- That the formula for reading a response back doesn't overflow, so that `off_scale` is only given to what's really off scale.
- Reading exports and an upload's settings, including the lab's limits, refusing what's ambiguous in them, and drawing the plot.
- Refusing a second grid, a name that's typed two ways, a query on a route for one run, and a body when deleting one.
- That each upload and revision gets the analysis of its own files, settings and choices, and that the JSON and the sheet that are sent show it, for every well and group of generated plates.
- That the list of runs, uploading, revising and deleting reveal nothing of anyone else's runs.
- That a repeated revision gets its number, even if both are sent at once, and that a 21st gets 409.
- That an accepted upload is kept, byte for byte, and that it and each accepted revision are fitted once, through crashes, power failures, a full disk and retries.
