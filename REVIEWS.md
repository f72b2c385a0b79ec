# Reviews

## 2027-01-07, of efae303

One bug was found. "The example" is example/export.csv with example/layout.csv, and "its grid" is the last nine lines of that export.

### Bug: two grids are accepted if one has a quote in its line of column numbers

**Input.** The example layout, and an export with two grids. The first is the example's grid, with `Plate "1"` in its corner cell. The second is the same, with `Plate 2` in its corner, and C3 and C4 changed to 0.500 and 0.505.

    { printf 'Plate "1"'; tail -9 example/export.csv; echo
      printf 'Plate 2'; tail -9 example/export.csv | sed 's/0.966,0.970/0.500,0.505/'; } > two.csv

**Right answer.** 400, as it gets with `Plate 1` in that corner. README.md says that a second grid is refused, and so does rule 8 in NOTES.md.

**What it did.** 202, and the run is fitted from the second grid, with no warning. Mouse 1 is 811.0, with no flag, where the first grid gives 1816.2.

The grid with the quote is the one that's passed over, whether it comes first or second. It also happens:
- with tabs between the cells;
- with a label after column 12, as in `…,11,12,Read "450"`;
- in valid CSV, where the corner cell has two lines and so is quoted: `"Plate 1⏎450 nm"`.

### For the owner to decide

Each of these follows README.md or NOTES.md, and could still hurt a user. All were seen. The first four give a doubtful number with no flag.

1. **`1.000` can be read as 1.** In the example layout, a dilution of `1.000` gives mouse 1 as 181.6, and not 181,600. A `lab_lloq` of `1.000` is taken as 1, so nothing is flagged for it. That field is typed by a person, and the layout's decimal points may not show what they meant. Should it always be refused there?
2. **A slip in a name hides a high CV.** Name E3 `mouse 3` and E4 `Mouse 3`, or put a no-break space inside one of the names. They come back as 888.0 and 1486.5, with no flag. As replicates, their CV is 35.6%. Should names that differ only so be refused?
3. **Other densities in an export can be passed over.** Put a grid of only columns 1 to 4, or eight rows with no column numbers, above a full grid. The upload is accepted, and the full grid is used. Should those count as a second grid?
4. **An export that's cut short in its last cell is accepted.** With H12 as an unknown, a file that ends in `2.` gives it 626.5, with no flag. A missing final line break is the only sign. A cut in an earlier cell is refused.
5. **A good stretch of standards within the lab's limits can be ignored.** Change D1 to 1.000, so that only the 125 standard fails, and give limits of 250 and 1000. The 250, 500 and 1000 standards are all acceptable, but every result gets `no_quantifiable_range`, since the equally long stretch from 15.625 to 62.5 is chosen first. With limits of 50 and 500, the range is 50 to 62.5. Should the stretch be chosen within the lab's limits?
6. **A lab's limit that's wider than the plate's isn't applied.** Limits of 5 and 2000 give the range 15.625 to 1000, though the ticket reports a run against the lab's limits. That errs toward flagging. It and the last item are the open question in NOTES.md.
7. **A bad blank has no flag.** With H1 at 1.500 and H2 at 0.049, neither is flagged. The unweighted concentrations don't change, but a `1/y^2` revision takes its weights from the shifted responses, so its c moves from 420.6 to 427.2.
8. **A good plate can be rejected as `not_monotone`.** NOTES.md gives b = 3 over twelve 5-fold steps. It also happened with no noise at b = 1.6, over seven 10-fold steps with the midpoint near the top standard. The reason doesn't hint that the lowest standards are just on a plateau.

### What else was tried, and held

- **Fits.** 6,500 generated plates, each also revised with `1/y^2`: rising and falling, with zero standards, saturation, missed wells and bubbles. Their sums of squares were compared with a separate optimizer's. All 1,475 plates with a usual design (six to eight 2- to 3-fold steps) and no outlier were fitted, and within 1% of that optimizer's sum. Of those with an extreme design or a gross outlier, some were rejected, and a few had a larger sum.
- **What's shown.** For the fits of 3,500 of those plates, half with a lab's limits, every plot was valid XML, the sheet's concentrations and flags matched the JSON, and no unflagged well was outside the range or the limits. Names such as `=1+1` and `007` are marked as text in the sheet. No plot was looked at as a picture.
- **Input.** Repeated fields, files, columns and JSON keys; ragged rows; odd numbers; byte-order marks and UTF-16; and 1 MiB exports and layouts, which took at most 0.11 s.
- **Callers.** A stranger on each of a run's routes, a deleted account's name taken again, 32 copies of an upload from 16 callers at once, and 50 revisions racing for a run's 19 places.
- **Storage.** After a kill with at least 195 fits pending, all were fitted, and a run's 20 revisions were unchanged. A stored export that's cut short, changed or missing gets 503, and the server won't start on a journal that's cut short. Uploading the same files again doesn't mend such an export.
