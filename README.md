# Plate Reader Curve Fitter

An HTTP service that turns a 96-well plate's optical densities into concentrations. It subtracts the blanks, fits a four-parameter logistic curve to the standards by Levenberg-Marquardt, reads the other wells back off it, and flags what can't be trusted. The raw export stays with the run.

## Running it

    stet build
    tmp/main

It listens on 127.0.0.1:8080 and saves in data/. `HOST`, `PORT` and `DATA` change those. Sign up, and upload the example plate with the token that comes back:

    curl 127.0.0.1:8080/join --json '{"name": "ann", "password": "a long password"}'
    curl 127.0.0.1:8080/runs -H "Authorization: Bearer $TOKEN" -F export=@example/export.csv -F layout=@example/layout.csv -F unit=pg/mL

That returns the run's id. The fit takes a moment, and then:

    curl 127.0.0.1:8080/runs/$ID -H "Authorization: Bearer $TOKEN"
    curl 127.0.0.1:8080/runs/$ID/curve.svg -H "Authorization: Bearer $TOKEN" -o curve.svg
    curl 127.0.0.1:8080/runs/$ID/results.csv -H "Authorization: Bearer $TOKEN" -o results.csv

| Route | What it does |
|-|-|
| `POST /runs` | Takes the files `export` and `layout`, and optionally `name`, `unit` and `max_cv` (a percentage, 20 by default). Replies 202, or 400 with what's wrong. The same upload again gets the same id |
| `GET /runs` | Lists your runs, newest first. Pass the reply's `next` as `?from=` for more |
| `GET /runs/:id` | Its `status` is `pending`, `fitted` with `results`, or `rejected` with a `reason`: `no_blank_reading`, `too_few_standards`, `not_converged` or `not_monotone` |
| `GET /runs/:id/curve.svg` | The curve and its residuals, or 409 unless it's fitted |
| `GET /runs/:id/results.csv` | A row for each well, or 409 unless it's fitted |
| `GET /runs/:id/export` | The raw export, byte for byte |
| `DELETE /runs/:id` | Deletes the run and its export |
| `POST /join`, `POST /login`, `POST /logout`, `DELETE /me` | Accounts. Deleting one deletes its runs |

An upload may be 1 MiB. Each scientist may keep 10,000 runs, and 1 GiB of exports.

## The files

**The export** has one grid: a line with the column numbers 1 to 12, and then rows A to H, each after its letter. Cells are separated by commas, semicolons or tabs, and other lines are ignored. A cell is a density, is empty, or marks a saturated well, as `OVRFLW`, `OVER`, `#Sat`, `>4.0` and `****` do.

**The layout** is a CSV file like [example/layout.csv](example/layout.csv), with the columns `wells`, `role`, `sample`, `concentration` and `dilution`. `wells` is one well or a block, such as `A1:B3`, and every well has to be listed once. It needs a blank, and five distinct standard concentrations.

| Role | Needs | Its replicates have the same |
|-|-|-|
| `blank` | | |
| `standard` | `concentration` | concentration |
| `control` | `sample` | sample |
| `unknown` | `sample`, and `dilution`, which is 10 for 1 in 10 | sample and dilution |
| `empty` | | |

## The results

The curve is y = d + (a − d) / (1 + (x / c)^b), and may rise or fall. A well's `response` is its density less the mean of the blanks, `measured` is the concentration in the well, and `concentration` is that times its dilution. A replicate group's CV is the sample standard deviation of its concentrations, over their mean.

A standard is acceptable if its wells read back within 20% of its nominal concentration on average, with a CV within `max_cv`. The quantifiable range, `lloq` to `uloq`, is the longest unbroken stretch of two or more acceptable standards. It applies to `measured`.

| Flag | Meaning |
|-|-|
| `below_lloq`, `above_uloq` | Outside the quantifiable range |
| `no_quantifiable_range` | No two neighboring standards were acceptable |
| `high_cv` | Its replicates' CV is over `max_cv` |
| `incomplete_replicates` | One of its replicates has no concentration |
| `beyond_zero_asymptote`, `beyond_infinite_asymptote` | No concentration, as the response is at or beyond a, or d |
| `off_scale` | No concentration, as it would be under 1e-100 or over 1e100 |
| `saturated`, `no_reading` | No concentration, as the export has no density |

## What's proved, and what isn't

**Proved**
- In an accepted layout, exactly one entry covers each well and gives it its role, and there are at least five distinct standard concentrations. Reading entries from the CSV, which wells a block covers, and that a good layout is accepted are only tested.
- A response at or beyond either asymptote gets no concentration, and a standard, control or unknown that has none is flagged.
- Every well's concentration and every group's mean is, before dilution, within the run's quantifiable range, or is flagged. Finding that range is only tested.
- A replicate group whose CV is over the limit is flagged. Working out the CV, and repeating the flag on the group's wells, are only tested.
- A stored run can be opened only for its owner, or by the background worker for fitting. That trusts sign-in.
- No route or background job changes a run except on its owner's behalf, or edits a run or its outcome, and every run is either pending or has its outcome. That trusts the store, and the last part starts from an empty one.

**Checked as it runs**
- On every fit: it's reported only if it passes the tests of convergence and of being monotone over the standards.
- On every change to the data: the rules on stored runs again, and the limit of 10,000 runs.

**Only tested**
- The numbers themselves, against R's fit of a published ELISA and against generated plates whose true curves are known.
- Reading exports, and that the JSON, the sheet and the plot show what the analysis found.
- That an accepted upload is kept and fitted, once, through crashes, power failures, a full disk and retries.
