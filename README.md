# Plate Reader Curve Fitter

This is an HTTP service for scientists who run immunoassays on 96-well plates. A plate reader gives optical densities, and the service turns them into concentrations.

You upload the reader's export, and a layout that says what's in each well. That upload is called a run. The service subtracts the blanks, fits a four-parameter logistic curve to the standards, and reads the other wells back off it. It flags each result that can't be trusted, and gives you a plot of the curve and a sheet for your notebook. The raw export stays with the run, which you can revise to exclude wells or to weight the fit.

## Analyzing the example plate

You'll need `stet`, `curl` and `jq`. Run these commands in one shell, from the top of the project. First build the server, start it in the background, and wait until it answers:

    stet build
    tmp/main &
    until curl -sf 127.0.0.1:8080/healthz > /dev/null; do sleep 1; done

Sign up, and keep the token that comes back. If you've signed up before, use `/login` in place of `/join`.

    TOKEN=$(curl -s 127.0.0.1:8080/join --json '{"name": "ann", "password": "a long password"}' | jq -r .token)

Upload the example's export and layout, and keep the run's id:

    ID=$(curl -s 127.0.0.1:8080/runs -H "Authorization: Bearer $TOKEN" -F export=@example/export.csv -F layout=@example/layout.csv -F unit=pg/mL | jq -r .id)

The fit takes a moment. Wait for it, and then download the plot and the sheet:

    while curl -s 127.0.0.1:8080/runs/$ID -H "Authorization: Bearer $TOKEN" | jq -e '.status == "pending"' > /dev/null; do sleep 1; done
    curl -s 127.0.0.1:8080/runs/$ID/curve.svg -H "Authorization: Bearer $TOKEN" -o tmp/curve.svg
    curl -s 127.0.0.1:8080/runs/$ID/results.csv -H "Authorization: Bearer $TOKEN" -o tmp/results.csv

The sheet has a row for each well. This picks out a few of its columns, for two of the samples:

    grep -E 'well,|mouse [13]' tmp/results.csv | cut -d, -f1,3,10-12

It prints the lines below. Mouse 1 has about 1816 pg/mL, and mouse 3 is flagged because its two wells disagree.

```text
well,sample,concentration,unit,flags
C3,mouse 1,1811.21,pg/mL,
C4,mouse 1,1821.25,pg/mL,
E3,mouse 3,888.015,pg/mL,high_cv
E4,mouse 3,1486.5,pg/mL,high_cv
```

The later examples use the same server, `$TOKEN` and `$ID`. When you've finished, `kill %1` stops the server.

It listens on 127.0.0.1:8080 and saves in data/, unless you set `HOST`, `PORT` or `DATA`. Data from an earlier release is upgraded as it's opened, so you need a backup to go back to that release.

## The routes

| Route | What it does |
|-|-|
| `POST /runs` | Takes a form with the files `export` and `layout`, and optionally the text fields `name`, `unit`, `max_cv` (a percentage, 20 by default), `lab_lloq` and `lab_uloq` (see below). Any other part, or a query, is refused. Replies 202, or 400 with what's wrong. The same upload again gets the same id |
| `GET /runs` | Lists your runs, newest first, each with its `revision_count` and revision 1's `status`. Pass the reply's `next` as `?from=` for more |
| `GET /runs/:id` | Its `status` is `pending`, `fitted` with `results`, or `rejected` with a `reason`: `no_blank_reading`, `too_few_standards`, `not_converged` or `not_monotone` |
| `GET /runs/:id/curve.svg` | The curve and its residuals, or 409 unless it's fitted |
| `GET /runs/:id/results.csv` | A row for each well, or 409 unless it's fitted |
| `GET /runs/:id/export` | The raw export, byte for byte |
| `POST /runs/:id/revisions` | Takes JSON with `exclude` and `weighting`, as below. Replies 202 with the `revision`'s number, 400 with what's wrong, or 409 at a limit |
| `GET /runs/:id/revisions/:n` | Replies as `GET /runs/:id` does, for that revision, and has its own `/curve.svg` and `/results.csv`. The run's own routes show revision 1 |
| `DELETE /runs/:id` | Deletes the run, its revisions and its export. A body is refused |
| `POST /join`, `POST /login`, `POST /logout`, `DELETE /me` | Accounts. Deleting one deletes its runs |

Every route for one run or revision refuses any query with 400, and does nothing. So does `DELETE /me`.

An upload or a request for a revision may be 1 MiB. Each scientist may keep 10,000 runs, counting each revision after a run's first, and 1 GiB of exports.

## The files

**The export** has one grid: a line with the column numbers 1 to 12, and then rows A to H, each after its letter. Cells are separated by commas, semicolons or tabs, and other lines are ignored. A cell is a density, is empty, or marks a saturated well, as `OVRFLW`, `OVER`, `#Sat`, `>4.0` and `****` do.

An export with a second grid, above, below or beside the first, is refused. The column numbers 1 to 12 count as one wherever they appear again. So do any other eight consecutive lines that are lettered A to H, as a grid's rows are, whatever heading they have or lack, however many columns they have, and even if they're lined up with spaces. Densities in any other form or encoding are ignored.

**The layout** is a CSV file like [example/layout.csv](example/layout.csv), with the columns `wells`, `role`, `sample`, `concentration` and `dilution`. `wells` is one well or a block, such as `A1:B3`, and every well has to be listed once, with the role `empty` if it isn't used. It needs a blank, and five distinct standard concentrations.

| Role | Needs | Its replicates have the same |
|-|-|-|
| `blank` | | |
| `standard` | `concentration` | concentration |
| `control` | `sample` | sample |
| `unknown` | `sample`, and `dilution`, which is 10 for 1 in 10 | sample and dilution |
| `empty` | | |

A layout is refused, with both names, if two names of controls or unknowns differ only in the case of the letters A to Z, or in the kind or number of spaces between their words, whatever their dilutions. Any other difference makes them separate samples, as with `mouse 3` and `mouse3`.

## The results

The curve is y = d + (a − d) / (1 + (x / c)^b), and may rise or fall. A well's `response` is its density less the mean of the blanks, `measured` is the concentration in the well, and `concentration` is that times its dilution. A replicate group's CV is the sample standard deviation of its concentrations, over their mean.

A standard is acceptable if its wells read back within 20% of its nominal concentration on average, with a CV within `max_cv`. The plate's own range is the longest unbroken stretch of two or more acceptable standards. A standard whose wells are all excluded doesn't break a stretch or add to it, but two neighboring ones break it. The quantifiable range, `lloq` to `uloq`, is the part of that within your lab's limits, or all of it if you gave none. It applies to `measured`, so a result with no flag can be above `uloq` once it's multiplied by its dilution.

| Flag | Meaning |
|-|-|
| `below_lloq`, `above_uloq` | Outside the quantifiable range, or your lab's limits |
| `no_quantifiable_range` | No two neighboring standards were acceptable, or none of the plate's own range is within your lab's limits |
| `high_cv` | Its replicates' CV is over `max_cv` |
| `incomplete_replicates` | One of its replicates has no concentration, and wasn't excluded |
| `beyond_zero_asymptote`, `beyond_infinite_asymptote` | No concentration, as the response is at or beyond a, or d |
| `off_scale` | No concentration, as it would be under 1e-100 or over 1e100 |
| `saturated`, `no_reading` | No concentration, as the export has no density |
| `excluded` | No concentration, as this revision leaves the well out. On a group, it leaves out one or more of its wells |

[NOTES.md](NOTES.md) has the finer rules on files, fits and flags.

## Your lab's limits

To report a plate against the limits that your assay was validated for, upload it with `lab_lloq`, `lab_uloq` or both. Each is a number from 1e-18 to 1e18, in the standards' unit, and needn't be one of the standards. `lab_lloq` has to be less than `lab_uloq`.

    curl 127.0.0.1:8080/runs -H "Authorization: Bearer $TOKEN" -F export=@example/export.csv -F layout=@example/layout.csv -F lab_lloq=50 -F lab_uloq=500

A well whose `measured` is below `lab_lloq` gets `below_lloq`, and one above `lab_uloq` gets `above_uloq`. One that equals a limit is inside it. Every standard is still fitted and judged, and no curve, concentration or CV changes.

**Your limits narrow the plate's own range, and never widen it.** The plate's limit applies where you give none, and where it's tighter than yours, as when a standard has failed. `lloq` and `uloq` in the reply and the sheet, and the plot's shading and caption, show the limits that were applied. Whatever its status, a reply also has the `lab_lloq` and `lab_uloq` that you gave. They apply to all of the run's revisions, which can't change them.

## Revisions

A revision analyzes the upload again, without the wells that you exclude, and with a `weighting` of `none` or `1/y^2`. The defaults are no wells and `none`, which is revision 1, the upload's own analysis. [NOTES.md](NOTES.md) says which revisions are refused.

    curl 127.0.0.1:8080/runs/$ID/revisions -H "Authorization: Bearer $TOKEN" --json '{"exclude": [{"well": "D1", "reason": "bubble"}], "weighting": "1/y^2"}'

An excluded well keeps its role, density and response, and has no residual or concentration. Its only flag is `excluded`, even if it was saturated or unread. It stays in its group, but is left out of the group's mean and CV, the blanks' mean and the fit.

Whatever its status, a reply has its `revision`, `weighting` and `exclude`, in plate order. Its `revisions` lists all of the run's, oldest first, each with those three, its `created_at` and its `status`. An excluded well has its `exclusion_reason`. Every sheet ends with the columns `revision`, `weighting` and `exclusion_reason`. The plot names its revision and weighting, lists the excluded wells, and marks the standards among them with crosses.

## What's proved, and what's only tested

A proof covers every input, and a test covers just the inputs that it tries. `stet prove --thorough` checks the proofs, and `stet test --thorough --scripts` runs the tests.

### Proved

**Layouts and revisions that are accepted**
- Exactly one of the layout's lines covers each well, and gives it its role.
- The layout has at least five distinct standard concentrations.
- A revision has the weighting that you asked for. It excludes just the wells that you named, each with its reason, and none of them is `empty`.

**The numbers, for any plate and any revision**
- The blanks' mean and the curve come from that plate's own blanks and standards that aren't excluded.
- A plate is rejected only if every blank is unread, saturated or excluded, or if the fit fails.
- Each well has its role in the layout. Its `response`, `measured` and `concentration` follow from its density by the formulas above.
- A response at or beyond either asymptote gets no concentration.
- Each standard, control and unknown is in exactly one group, with all of its replicates, whose names match exactly.
- A group's mean and CV come from its wells that have a concentration.

**The range and the flags**
- The quantifiable range is the longest stretch of acceptable standards, cut down to your lab's limits.
- It never takes in a standard that failed, or two neighboring standards whose wells are all excluded.
- Only your lab's limit can end it at a standard whose wells are all excluded.
- Each well and each group has just the flags that apply to it.
- A concentration or a group's mean that's outside the range, before dilution, is flagged.
- One that's outside your lab's limits has `below_lloq` or `above_uloq`, even if the plate has no range.
- If a group's CV is over `max_cv`, the group has `high_cv`, and so does each of its wells that has a concentration.

**Exclusions and your lab's limits**
- An excluded well keeps its density and response, and has no residual or concentration. Its only flag is `excluded`, which its group carries too.
- What an excluded well read makes no difference to the blanks' mean, the curve, the range, any group or any other well.
- Your lab's limits never get a plate rejected. They never change the blanks' mean, the curve, `levels`, or any well's or group's numbers.

**What goes into a reply and a sheet**
- A reply's results have the curve, the range, and every well and group, each with its own numbers and all of its flags.
- Whatever its status, a reply has your lab's limits, its revision's number and weighting, and every excluded well with its reason.
- A well's row in the sheet has its concentration, its flags, any reason for excluding it, the range, and its group's mean, CV and flags, each under its heading.

**Stored runs**
- A run or a revision can be opened only for its owner, or by the background worker that fits it.
- Other scientists' runs make no difference to what you get when you ask for a run, a revision, a plot or a sheet, even if that's a refusal. Nor do they change which export you're sent.
- Runs are added, revised and deleted only on their owner's behalf.
- A saved run, revision or outcome is never edited, and a revision is deleted only with its run.
- Starting from an empty store, every revision is either pending or has its outcome, and none outlasts its run.

### Where the proofs stop
- Reading a request, analyzing a plate and showing its results are proved separately. It's only tested that each step is handed the right files, settings, limits and exclusions.
- The proofs say which formulas are used, and not how much their rounding matters.
- They don't cover outcomes that an earlier release saved.
- The proofs about stored runs trust sign-in and the store, and trust each route to pass on who is asking. They don't cover what a reply's timing may reveal.

### Checked as it runs
- Every fit is checked before it's reported. It has to have converged, and to be monotone over the standards that were read.
- Every change to the data is checked against the rules on changing runs, and against the limit of 10,000 runs.

### Only tested
- **The fit.** The search, its weights, its test of convergence and the residuals are tested against R's fit of a published ELISA, and against generated plates whose true curves are known. Those include steep plates, and ones that are nearly straight on a log axis. Tests also check that good standards get a fit, that what an excluded well read makes no difference to whether they do, and that `off_scale` is only given to what's really off scale.
- **Reading what you send.** Tests cover the export, the layout's CSV, an upload's settings and a well's name. They also check that good layouts and revisions are accepted.
- **Refusals.** Tests cover a second grid, an ambiguous number, a name that's typed two ways, a query on a route for one run, a body when deleting one, and the other reasons to refuse a revision.
- **What you're shown.** Tests cover the plot, and writing the JSON and the sheet as text. They cover the labels that say whose result it is: the well, sample, role, nominal concentration, dilution and unit, and the wells that a group lists. They also cover the fields and columns that aren't named above, such as `status`.
- **Privacy on the other routes.** Tests check that listing, uploading, revising and deleting reveal nothing of anyone else's runs.
- **Repeats.** Tests check that a repeated revision gets its number, even if both are sent at once, and that a 21st gets 409.
- **Failures.** Tests check that an accepted upload is kept byte for byte, and that it and each accepted revision are fitted once. They do so through crashes, power failures, a full disk and retries.
