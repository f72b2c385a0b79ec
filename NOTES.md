# Notes

## Rules that must always hold
Each of these holds for every revision of a run.

1. Every well on my plate has exactly one role, and a layout with fewer than five distinct standard concentrations is refused.
2. I'm never shown a curve that didn't converge, or that isn't monotone over my standards.
3. A response at or beyond either asymptote is never turned into a concentration. It's flagged instead. One between them gets the concentration that the reported curve gives it, unless that's really off scale.
4. Every concentration that I'm given is within the quantifiable range and my lab's limits, before dilution, or carries a flag that says why it isn't. That range never takes in a standard that failed.
5. Replicates that spread by more than the allowed CV are flagged.
6. An upload or a revision that was accepted gets its outcome, even after a crash. That outcome and the raw export then never change while the run exists, whatever revisions follow.
7. Nobody else can see or change my runs.
8. A request that I may have meant another way is refused, and changes nothing: two grids, an ambiguous number, one name typed two ways, or a setting that wouldn't be used. The exceptions are that `GET /runs`, and signing up, in and out, ignore a query that they don't read, and that a `GET` ignores its body.
9. What an excluded well read makes no difference to the curve, the range, any group or any other well.
10. No well is left out silently: a revision's reply and sheet give every excluded well and its reason.
11. My lab's limits never change the curve, a concentration or a CV.

## Other rules that a user would notice

*The fit*
- No outlier is dropped automatically. A saturated or unread well is left out of the blanks' mean and the fit.
- A standard at concentration 0 is fitted, and counts as one of the five. It's never a limit of quantitation.
- With `1/y^2`, each standard well's squared residual is divided by y². Here y is the mean response of that standard's wells that were read and not excluded, or 0.02 if that's larger. Convergence and `sum_of_squares` use the weighted sum, and residuals are shown unweighted.
- A fit has converged when no parameter can reduce the residuals any further. Stalling, or running out of steps, isn't convergence. With a gross outlier, a very different curve may fit better.
- "Monotone" is about the curve. A standard that's out of order doesn't reject the fit, but it narrows the range. A curve that's flat to 16 digits on a plateau is rejected as `not_monotone`, even on a flawless plate, such as one with b = 3 over twelve 5-fold steps.
- Standards that never level off nearly always get a curve. Its `c` may then be anywhere from 1e-300 to 1e300, and its asymptotes huge. They mean nothing by themselves, but concentrations in the quantifiable range hold. At most about 1 in 1,000 plates that are nearly straight on a log axis, or clean and steep, is rejected. That's so with either weighting, for rising and falling curves.

*The range and the flags*
- A standard is judged by its wells that were read and not excluded, so one well with no CV can set a limit.
- The range doesn't reach across a standard whose wells were all saturated or unread. To bridge it, exclude them. A standard whose wells are all excluded isn't in `levels`.
- If two stretches of acceptable standards are equally long, the lower one is the plate's own range, whatever the lab's limits are.
- If the plate's own range and the lab's limits only touch, the quantifiable range is that one value. If there's no range, there's no `lloq` or `uloq`.
- A concentration that equals `lloq` or `uloq` is quantifiable, and a CV that equals `max_cv` isn't flagged.
- Standards and controls are flagged as unknowns are, so the top standard is often `above_uloq` by a hair. Blanks get no concentration and no CV.
- A failed standard's own wells get no flag for its failing. If they read back inside the range, as with a hook effect, they may have no flag at all. The JSON's `levels` says which standards failed, and the sheet doesn't.
- A control has no expected value, so neither it nor a blank is flagged for reading wrong.
- A group's mean and CV cover its wells that have a concentration, flagged or not. The group carries all of its wells' flags.
- The sheet rounds to six significant digits. Flags are decided before rounding, and the JSON isn't rounded.

*Revisions*
- A revision inherits nothing from an earlier one. Any run can be revised, even a pending or rejected one, and has at most 20 revisions.
- Asking again for a revision's wells, reasons and weighting, in any order, gets its number and creates nothing, even at a limit. `d1` and `D01` are D1, but reasons are kept and compared exactly as they're sent.
- A revision is refused if it has an unknown field or weighting; a well that doesn't exist, is `empty` or is listed twice; or a reason that's missing, is only spaces or invisible characters, or wouldn't do as a run's name.
- It's also refused if it leaves the layout no blank, or fewer than five distinct standard concentrations. That goes by the layout alone, so if those that are left weren't read, it's accepted and its fit is rejected.
- Excluded wells don't set the plot's axes. An excluded standard's cross is on the curve's panel, at the edge if it would fall outside. One that wasn't read has no cross.

*The files*
- A layout must be UTF-8. An export may also be Latin-1, or little-endian UTF-16 with a byte-order mark.
- A layout's columns may be in any order and either case, and its other columns are ignored.
- Spaces around a name are ignored. In a name, a space is any of Unicode's white space, such as a tab, a line break or a no-break space, but not a zero-width one.
- A layout's number such as `1,000` is refused as ambiguous. Any other comma in a number is a decimal comma. One such as `1.000` or `15.625` is refused too if another number has a decimal comma, or if the file isn't comma-separated and no number shows a decimal point, as `62.5` does. `15,6250` and `15.6250` are always decimals.
- A lab's limit is read, or refused as ambiguous, as if both limits were among the layout's numbers. `50` and `50.0` are the same upload. In a density or in `max_cv`, a point or a comma is always decimal.
- A line of a second grid has its letter, in either case, as a cell by itself. Where spaces separate the cells, the letter comes first or is followed by a reading. So a plate map lettered A to H is refused, but lines such as `A1,0.5` and `Row A was washed` are ignored.
- An export that's cut short inside its last cell is accepted, so one that ends in `2.` gives H12 a density of 2. A cut in an earlier cell is refused.
- Densities are from -100 to 100, concentrations are 0 or from 1e-18 to 1e18, and dilutions are from 1 to 1e18.
- A run's name, unit and file name may have 200 characters, and none below U+0020, such as a tab or a line break. A sample's name may have 100.

*The service*
- A `?` with nothing after it isn't a query. A chunked request to delete a run has a body, even if that's empty.
- A saved outcome is never worked out again, and the same upload gets the old run, unless its files would now be refused. So an earlier release's run may have a range that reaches across an unread standard, come from one of two grids, or have a misread `1.000`, an ignored `max_cv` or replicates that were split by a space or a capital. It may also be rejected or `off_scale` where it would now have results, or, rarely, have a `1/y^2` curve that misses its upper standards. Nothing marks such runs, and their revisions start from the files as they were read then. Delete one and upload it again.
- Anyone who can reach the server may sign up. Runs are kept in memory, where one account's 10,000 take about 0.2 GB, or 1.3 GB with the longest names and reasons, and nothing limits the total.
