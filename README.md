# Plate Reader Curve Fitter

An HTTP service that turns a 96-well plate's optical densities into concentrations. It subtracts the blanks, fits a four-parameter logistic curve to the standards by Levenberg-Marquardt, reads the other wells back off it, and flags what can't be trusted. The raw export stays with the run.

## Running it

    stet build
    tmp/main

It listens on 127.0.0.1:8080 and saves in data/. `HOST`, `PORT` and `DATA` change those. Sign up, and upload the example plate with the token that comes back:

    curl 127.0.0.1:8080/join --json '{"name": "ann", "password": "a long password"}'
    curl 127.0.0.1:8080/runs -H "Authorization: Bearer $TOKEN" -F export=@example/export.csv -F layout=@example/layout.csv -F unit=pg/mL

That returns the run's id. The fit takes a moment, and then:

    curl 127.0.0.1:8080/runs/$ID -H "Authorization: Bearer $TOKEN"
    curl 127.0.0.1:8080/runs/$ID/curve.svg -H "Authorization: Bearer $TOKEN" -o curve.svg
    curl 127.0.0.1:8080/runs/$ID/results.csv -H "Authorization: Bearer $TOKEN" -o results.csv

| Route | What it does |
|-|-|
| `POST /runs` | Takes a form with the files `export` and `layout`, and optionally the text fields `name`, `unit` and `max_cv` (a percentage, 20 by default). Any other part, or a query, is refused. Replies 202, or 400 with what's wrong. The same upload again gets the same id |
| `GET /runs` | Lists your runs, newest first. Pass the reply's `next` as `?from=` for more |
| `GET /runs/:id` | Its `status` is `pending`, `fitted` with `results`, or `rejected` with a `reason`: `no_blank_reading`, `too_few_standards`, `not_converged` or `not_monotone` |
| `GET /runs/:id/curve.svg` | The curve and its residuals, or 409 unless it's fitted |
| `GET /runs/:id/results.csv` | A row for each well, or 409 unless it's fitted |
| `GET /runs/:id/export` | The raw export, byte for byte |
| `DELETE /runs/:id` | Deletes the run and its export |
| `POST /join`, `POST /login`, `POST /logout`, `DELETE /me` | Accounts. Deleting one deletes its runs |

An upload may be 1 MiB. Each scientist may keep 10,000 runs, and 1 GiB of exports.

## The files

**The export** has one grid: a line with the column numbers 1 to 12, and then rows A to H, each after its letter. Cells are separated by commas, semicolons or tabs, and other lines are ignored. A second grid, below it or beside it, is refused. A cell is a density, is empty, or marks a saturated well, as `OVRFLW`, `OVER`, `#Sat`, `>4.0` and `****` do.

**The layout** is a CSV file like [example/layout.csv](example/layout.csv), with the columns `wells`, `role`, `sample`, `concentration` and `dilution`. `wells` is one well or a block, such as `A1:B3`, and every well has to be listed once. It needs a blank, and five distinct standard concentrations.

| Role | Needs | Its replicates have the same |
|-|-|-|
| `blank` | | |
| `standard` | `concentration` | concentration |
| `control` | `sample` | sample |
| `unknown` | `sample`, and `dilution`, which is 10 for 1 in 10 | sample and dilution |
| `empty` | | |

## The results

The curve is y = d + (a − d) / (1 + (x / c)^b), and may rise or fall. A well's `response` is its density less the mean of the blanks, `measured` is the concentration in the well, and `concentration` is that times its dilution. A replicate group's CV is the sample standard deviation of its concentrations, over their mean.

A standard is acceptable if its wells read back within 20% of its nominal concentration on average, with a CV within `max_cv`. The quantifiable range, `lloq` to `uloq`, is the longest unbroken stretch of two or more acceptable standards. It applies to `measured`.

| Flag | Meaning |
|-|-|
| `below_lloq`, `above_uloq` | Outside the quantifiable range |
| `no_quantifiable_range` | No two neighboring standards were acceptable |
| `high_cv` | Its replicates' CV is over `max_cv` |
| `incomplete_replicates` | One of its replicates has no concentration |
| `beyond_zero_asymptote`, `beyond_infinite_asymptote` | No concentration, as the response is at or beyond a, or d |
| `off_scale` | No concentration, as it would be under 1e-100 or over 1e100 |
| `saturated`, `no_reading` | No concentration, as the export has no density |

## What's proved, and what isn't

**Proved**

*The layout*
- In an accepted layout, exactly one entry covers each well and gives it its role. There are at least five distinct standard concentrations, and none is left out. Reading entries from the CSV, and that a good layout is accepted, are only tested.

*The analysis of any plate* (src/report_rules.stet and src/calibration.stet)
- The blanks' mean and the curve come from that plate's own blanks and standards. It's rejected only if no blank was read or the fit fails. That good standards get a fit is only tested.
- Each well has its role in the layout. Its response is its density less the blanks' mean, `measured` is that read back by the curve's formula, and its concentration is `measured` times its dilution.
- A response at or beyond either asymptote gets no concentration. Every well's concentration and every group's mean is, before dilution, within the quantifiable range, or is flagged.
- Each well and each group has just the flags that apply to it, so one that's out of range or beyond an asymptote has the flag that says so.
- Each standard, control and unknown is in exactly one group, with all of its replicates, whose names have to match exactly, and the group's mean and CV are those of its wells that have a concentration. If the CV is over the limit, the group and each of those wells has `high_cv`.
- The quantifiable range is the longest stretch of acceptable standards, as described above, and never takes in a standard that isn't acceptable.

These say which formulas are used, and not how much their rounding matters. They start from the parsed layout and export, and don't cover outcomes that an earlier version saved.

*What's shown*
- The results that go into the JSON have every well and group, each with its own numbers and all of its flags, and the curve and the limits. The wells' names and roles beside them, with each nominal concentration and dilution, and writing it all as JSON, are only tested.
- A well's row in the sheet has its concentration, its flags, the limits, and its group's mean, CV and flags, each under its heading. The other columns, turning numbers and flags into text, and writing the rows are only tested.

*Stored runs.* These trust sign-in and the store.
- A run can be opened only for its owner, or by the background worker for fitting.
- Other scientists' runs make no difference to what you get when you ask for a run, its plot or its sheet, or to which export you're sent. That includes refusals, but not timing. It trusts each handler to pass on who is asking.
- No route or background job changes a run except on its owner's behalf, or edits a run or its outcome. Starting from an empty store, every run is either pending or has its outcome.

**Checked as it runs**
- On every fit: it's reported only if it passes the tests of convergence and of being monotone over the standards that were read.
- On every change to the data: the rules on changing runs again, and the limit of 10,000 runs.

**Only tested**
- The fit itself, its test of convergence and the curve's value at a concentration, which gives the residuals. They're tested against R's fit of a published ELISA, and against generated plates whose true curves are known.
- Reading exports and an upload's settings, refusing what's ambiguous in them, and drawing the plot.
- That each upload gets the analysis of its own files and settings, and that the JSON and the sheet that are sent show it, for every well and group of generated plates.
- That the list of runs, uploading and deleting reveal nothing of anyone else's runs.
- That an accepted upload is kept, byte for byte, and fitted once, through crashes, power failures, a full disk and retries.
