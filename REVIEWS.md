# Reviews

## 2027-01-07, a second review, of 1ac388c

Three more bugs were found, all in fitting. Each withholds a result, and none gives a wrong number. The code hasn't changed since the first review, below, and its bug with two grids is still there.

Each input is example/layout.csv with an export from this function. It puts 14 densities in the example's standard wells, in the order A1, A2, B1 and so on to G2.

    plate() { awk -F, -v OFS=, -v s="$*" 'BEGIN { split(s, v, " ") } /^[A-G],/ { $2 = v[++i]; $3 = v[++i] } 1' example/export.csv; }

### Bug 1: `1/y^2` often rejects standards that are nearly straight on a log axis

**Input.** Upload this, and ask for a revision with `{"weighting": "1/y^2"}`.

    plate 1.963 1.931 1.624 1.643 1.347 1.334 1.045 1.045 0.752 0.742 0.457 0.457 0.152 0.151

**Right answer.** A fitted revision. It's a very good plate: in revision 1, every standard reads back within 2%. NOTES.md says that standards that never level off nearly always get a curve, and that about 1 in 1,000 such plates is rejected. It makes no exception for weighting.

**What it did.** Revision 2 is rejected as `not_converged`. Of 8,000 such plates, rising and falling, 3 were rejected unweighted, and 1,845 with `1/y^2`. That was 7% of those with 1 to 3% noise, and 36% of those with 3 to 5% noise and a weakest response of 0.1.

### Bug 2: `1/y^2` sometimes rejects a clean S-shaped curve

**Input.** Upload either of these, and ask for the same revision.

    plate 1.925 1.876 1.705 1.689 1.101 1.080 0.423 0.422 0.138 0.137 0.068 0.068 0.051 0.053
    plate 1.886 1.902 1.715 1.685 1.060 1.047 0.322 0.324 0.096 0.097 0.055 0.056 0.049 0.049

**Right answer.** A fitted revision, since each has an ordinary best curve that rises through all of its standards. A separate optimizer gives a = 0.00013, b = 2.272, c = 234.8 and d = 1.936 for the first, and a = −0.00013, b = 2.705, c = 239.4 and d = 1.885 for the second. Neither is flat on a plateau or straight on a log axis, which are the rejections that NOTES.md allows for.

**What it did.** The first is rejected as `not_monotone`, and the second as `not_converged`. With A1 at 1.926, the first is fitted, and mouse 1 is 2248 with no flag. With G2 at 0.050, so is the second. It happened to 10 of 16,000 plates with b from 1 to 3, all with b over 2.2. None of them was rejected unweighted.

### Bug 3: a whole plate is `off_scale`, though its concentrations are ordinary

**Input.** Upload this competitive plate. It needs no revision.

    plate 0.146 0.150 0.512 0.516 0.907 0.930 1.293 1.257 1.393 1.540 1.926 1.851 2.286 2.323

**Right answer.** Mouse 1 is about 2047. The curve in the reply, solved in exact arithmetic, gives 205.5 for C3, 203.9 for C4, and from 8 to 1,205 for every standard, control and unknown that was read. README.md keeps `off_scale` for what would be under 1e-100 or over 1e100. With G2 at 2.322 or 2.324, the program gives mouse 1 as 2047 or 2046, with no flag.

**What it did.** The run is `fitted`, with c = 4.2e-318, but every standard, control and unknown that was read has `off_scale` and no concentration, and there's no range. It happened to 5 of the 8,000 uploads in bug 1, and to 3 of their revisions.

### For the owner to decide

1. **A hook effect leaves no flag.** Upload `plate 1.400 1.390 2.100 2.080 1.900 1.910 1.500 1.490 0.970 0.960 0.540 0.530 0.280 0.270`, whose top standard reads lower than the next three. The range narrows to 31.25 to 125, as NOTES.md says. But the 1000 standard's own wells come back as 98.9 and 97.6 with no flag, as a sample at 1000 would. The sheet doesn't say which standards failed. Should a failed standard's wells be flagged, or such a plate be rejected?
2. **`DELETE /runs/:id?revision=2` deletes the whole run,** with its raw export, and replies 204. `results.csv?revision=2` sends revision 1. Uploads and revisions refuse a query. Should these?
3. **More ways for a second grid to be passed over,** for whoever fixes that bug. Beside one that can be read, a grid is ignored if its columns are numbered `1.0` to `12.0`, if it's lined up with spaces, or if a UTF-16 export was joined to a UTF-8 one.

### What else was tried, and held

- **Upgrades.** Data from builds of 87742d1, 56fae0a and 5462d7c, each stopped and killed with fits pending. Replies, sheets and exports kept their values, pending runs were fitted, the same uploads got their ids, and old runs could be revised and deleted.
- **Limits.** 10,020 uploads from eight callers made exactly 10,000 runs, and the upload that passed 1 GiB got 403. At each limit a repeat got its id, and deleting a run made room. After both accounts were deleted and the server was killed at once, a restart left none of their exports.
- **Callers.** Paging at five sizes, with deletions between pages, and with someone else's `next`. Eight callers uploading, revising, downloading and deleting the same run at once. Reused idempotency keys.
- **Plots.** In about 11,700, the dots, residuals, curve, tick labels and shading were where the JSON's numbers put them. The line wasn't checked in seven that have bug 3. This machine has no browser, so still no plot has been seen as a picture.
- **Fits.** Straight, convex, falling, weak, five-standard and evenly spaced standards. Apart from the bugs, the only rejections were `not_monotone`, for 27 of 12,000 fits. Those that were looked at had most of their standards on a plateau, as in item 8 below. Where c is under 1e-200 or over 1e200, the concentrations that were given matched exact arithmetic.
- **Input.** Odd file names, and more ways to write a dilution, a density or a layout.

## 2027-01-07, of efae303

One bug was found. "The example" is example/export.csv with example/layout.csv, and "its grid" is the last nine lines of that export.

### Bug: two grids are accepted if one has a quote in its line of column numbers

**Input.** The example layout, and an export with two grids. The first is the example's grid, with `Plate "1"` in its corner cell. The second is the same, with `Plate 2` in its corner, and C3 and C4 changed to 0.500 and 0.505.

    { printf 'Plate "1"'; tail -9 example/export.csv; echo
      printf 'Plate 2'; tail -9 example/export.csv | sed 's/0.966,0.970/0.500,0.505/'; } > two.csv

**Right answer.** 400, as it gets with `Plate 1` in that corner. README.md says that a second grid is refused, and so does rule 8 in NOTES.md.

**What it did.** 202, and the run is fitted from the second grid, with no warning. Mouse 1 is 811.0, with no flag, where the first grid gives 1816.2.

The grid with the quote is the one that's passed over, whether it comes first or second. It also happens:
- with tabs between the cells;
- with a label after column 12, as in `…,11,12,Read "450"`;
- in valid CSV, where the corner cell has two lines and so is quoted: `"Plate 1⏎450 nm"`.

### For the owner to decide

Each of these follows README.md or NOTES.md, and could still hurt a user. All were seen. The first four give a doubtful number with no flag.

1. **`1.000` can be read as 1.** In the example layout, a dilution of `1.000` gives mouse 1 as 181.6, and not 181,600. A `lab_lloq` of `1.000` is taken as 1, so nothing is flagged for it. That field is typed by a person, and the layout's decimal points may not show what they meant. Should it always be refused there?
2. **A slip in a name hides a high CV.** Name E3 `mouse 3` and E4 `Mouse 3`, or put a no-break space inside one of the names. They come back as 888.0 and 1486.5, with no flag. As replicates, their CV is 35.6%. Should names that differ only so be refused?
3. **Other densities in an export can be passed over.** Put a grid of only columns 1 to 4, or eight rows with no column numbers, above a full grid. The upload is accepted, and the full grid is used. Should those count as a second grid?
4. **An export that's cut short in its last cell is accepted.** With H12 as an unknown, a file that ends in `2.` gives it 626.5, with no flag. A missing final line break is the only sign. A cut in an earlier cell is refused.
5. **A good stretch of standards within the lab's limits can be ignored.** Change D1 to 1.000, so that only the 125 standard fails, and give limits of 250 and 1000. The 250, 500 and 1000 standards are all acceptable, but every result gets `no_quantifiable_range`, since the equally long stretch from 15.625 to 62.5 is chosen first. With limits of 50 and 500, the range is 50 to 62.5. Should the stretch be chosen within the lab's limits?
6. **A lab's limit that's wider than the plate's isn't applied.** Limits of 5 and 2000 give the range 15.625 to 1000, though the ticket reports a run against the lab's limits. That errs toward flagging. It and the last item are the open question in NOTES.md.
7. **A bad blank has no flag.** With H1 at 1.500 and H2 at 0.049, neither is flagged. The unweighted concentrations don't change, but a `1/y^2` revision takes its weights from the shifted responses, so its c moves from 420.6 to 427.2.
8. **A good plate can be rejected as `not_monotone`.** NOTES.md gives b = 3 over twelve 5-fold steps. It also happened with no noise at b = 1.6, over seven 10-fold steps with the midpoint near the top standard. The reason doesn't hint that the lowest standards are just on a plateau.

### What else was tried, and held

- **Fits.** 6,500 generated plates, each also revised with `1/y^2`: rising and falling, with zero standards, saturation, missed wells and bubbles. Their sums of squares were compared with a separate optimizer's. All 1,475 plates with a usual design (six to eight 2- to 3-fold steps) and no outlier were fitted, and within 1% of that optimizer's sum. Of those with an extreme design or a gross outlier, some were rejected, and a few had a larger sum.
- **What's shown.** For the fits of 3,500 of those plates, half with a lab's limits, every plot was valid XML, the sheet's concentrations and flags matched the JSON, and no unflagged well was outside the range or the limits. Names such as `=1+1` and `007` are marked as text in the sheet. No plot was looked at as a picture.
- **Input.** Repeated fields, files, columns and JSON keys; ragged rows; odd numbers; byte-order marks and UTF-16; and 1 MiB exports and layouts, which took at most 0.11 s.
- **Callers.** A stranger on each of a run's routes, a deleted account's name taken again, 32 copies of an upload from 16 callers at once, and 50 revisions racing for a run's 19 places.
- **Storage.** After a kill with at least 195 fits pending, all were fitted, and a run's 20 revisions were unchanged. A stored export that's cut short, changed or missing gets 503, and the server won't start on a journal that's cut short. Uploading the same files again doesn't mend such an export.
