# Notes

## Open questions about the spec
- **Should the other routes refuse what they don't read?** Rule 8 refuses a setting that wouldn't be used, but the routes that were named for it are those for one run or revision. `GET /runs` ignores any query but its paging, such as `?status=fitted`. Signing up, in and out ignore a query, and a `GET` ignores its body. None of those can lose a run.

## Rules that must always hold
1. Every well on my plate has exactly one role, and a layout with fewer than five distinct standard concentrations is refused.
2. I'm never shown a curve that didn't converge, or that isn't monotone over my standards.
3. A response at or beyond either asymptote is never turned into a concentration. It's flagged instead. One between them gets the concentration that the reported curve gives it, unless that's really off scale.
4. Every concentration that I'm given is within the quantifiable range, or carries a flag that says why it isn't. That range never takes in a standard that failed.
5. Replicates that spread by more than the allowed CV are flagged.
6. An upload that was accepted gets its outcome, even after a crash. Its raw export and its outcome then never change while the run exists.
7. Nobody else can see or change my runs.
8. A request that I may have meant another way is refused, and changes nothing: two grids, an ambiguous number, a setting that wouldn't be used, or one name typed two ways.
9. What an excluded well read makes no difference to the curve, the range, any group or any other well.
10. No well is left out silently: a revision's reply and sheet give every excluded well and its reason.
11. Every rule that holds for a run holds for each revision, and making one never changes the raw export or an earlier outcome.
12. No concentration that's outside my lab's limits, before dilution, reaches me without a flag.
13. Giving limits never changes the curve, a concentration or a CV.

## Other rules that a user would notice

*Fits and flags*
- The quantifiable range is the part of the plate's own range that's within the lab's limits, if the upload gave any. They never widen it, whether the plate's standards failed, ran out or were excluded. They apply to every revision, and make no difference to which standards are fitted or acceptable.
- If the plate has no range of its own, or none of it is within the lab's limits, there's no `lloq` or `uloq`, and every concentration has `no_quantifiable_range`. One that's outside the lab's limits has `below_lloq` or `above_uloq` as well. If the two only touch, the range is that one value.
- The range applies before dilution, so an unflagged result can be above the upper limit once it's multiplied by its dilution.
- The range doesn't reach across a standard whose wells were all saturated or unread. To bridge it, exclude them.
- "Monotone" is about the curve. A standard that's out of order doesn't reject the fit, but it narrows the range.
- A curve that's flat to 16 digits on a plateau is rejected as `not_monotone`, even on a flawless plate, such as one with b = 3 over twelve 5-fold steps.
- A standard at concentration 0 is fitted, and counts as one of the five. It's never a limit of quantitation.
- Every standard well has the same weight in an upload's own fit. No outlier is dropped automatically. To drop one, exclude it in a revision.
- A saturated or unread well is left out of the blanks' mean and the fit, and a standard is judged by its other wells. So one well with no CV can set a limit.
- A fit has converged when no parameter can reduce the residuals any further. Stalling, or running out of steps, isn't convergence. With a gross outlier, a very different curve may fit better.
- Standards that never level off nearly always get a curve. Its `c` may then be anywhere from 1e-300 to 1e300, and its asymptotes huge. They mean nothing by themselves, but concentrations in the quantifiable range hold. At most about 1 in 1,000 plates that are nearly straight on a log axis, or clean and steep, is rejected. That's so with either weighting, for rising and falling curves.
- If two stretches of acceptable standards are equally long, the lower one is the plate's own range, whatever the lab's limits are.
- A concentration that equals a limit is quantifiable, and a CV that equals `max_cv` isn't flagged.
- Standards and controls are flagged as unknowns are, so the top standard is often `above_uloq` by a hair. Blanks get no concentration and no CV.
- A group's mean and CV cover its wells that have a concentration, flagged or not. The group carries all of its wells' flags.
- A control has no expected value, so neither it nor a blank is flagged for reading wrong.
- Spaces around a name are ignored. In a name, a space is any of Unicode's white space, such as a tab, a line break or a no-break space, but not a zero-width one.

*Revisions*
- The upload's own analysis is revision 1. Every revision starts from the upload and inherits nothing. Any run can be revised, even a pending or rejected one.
- Asking again for a revision's wells, reasons and weighting, in any order, gets its number and creates nothing, even at a limit. `d1` and `D01` are D1, but reasons are kept and compared exactly as they're sent.
- A revision is refused if it has an unknown field or weighting; a well that doesn't exist, is `empty` or is listed twice; or a reason that's missing, is only spaces or invisible characters, or wouldn't do as a run's name.
- It's also refused if it leaves the layout no blank, or fewer than five distinct standard concentrations. That goes by the layout alone, so if those that are left weren't read, it's accepted and its fit is rejected.
- A run has at most 20 revisions, and each after the first counts toward its owner's 10,000 runs. They can't be edited, and are deleted only with their run or its account.
- An excluded well keeps its role, density and response, and has no residual, measured value or concentration. Its only flag is `excluded`, even if it was saturated or unread.
- It's left out of the blanks' mean, the fit, its standard's recovery, and its group's mean and CV. It stays in its group, which carries `excluded`, and it doesn't cause `incomplete_replicates`.
- A standard whose wells are all excluded is neither acceptable nor failed. It isn't in `levels`, is never one of the plate's own limits, and adds nothing to a stretch's length. The range may reach across one such standard at a time, but never across two neighboring ones.
- With `1/y^2`, each standard well's squared residual is divided by y². Here y is the mean response of that standard's wells that were read and not excluded, or 0.02 if that's larger. Convergence and `sum_of_squares` use the weighted sum, and residuals are shown unweighted.
- Excluded wells don't set the plot's axes. An excluded standard that was read is a cross on the curve's panel, at the edge if it would fall outside.

*Files and limits*
- A well that isn't used has the role `empty`. One that the layout leaves out is an error.
- A layout's number such as `1,000` is refused as ambiguous. Any other comma in a number is a decimal comma.
- One such as `1.000` is refused too if another number has a decimal comma, or if the file isn't comma-separated and no number shows a decimal point, as `62.5` does. `15,6250` and `15.6250` are always decimals.
- A lab's limit is read as if it were one of the layout's numbers. So `62,5` is a decimal, `1,000` is refused, and so is `1.000` or `15.625` where it would be in the layout. `50` and `50.0` are the same upload.
- A layout's other columns are ignored.
- A line of a second grid has its letter, in either case, as a cell by itself. Where spaces separate the cells, the letter comes first or is followed by a reading. So a plate map lettered A to H is refused, but lines such as `A1,0.5` and `Row A was washed` are ignored.
- A layout must be UTF-8. An export may also be Latin-1, or little-endian UTF-16 with a byte-order mark.
- Densities are from -100 to 100, concentrations are 0 or from 1e-18 to 1e18, and dilutions are from 1 to 1e18.
- A run's name, unit and file name may have 200 characters, and none below U+0020, such as a tab or a line break. A sample's name may have 100.
- The sheet rounds to six significant digits. Flags are decided before rounding, and the JSON isn't rounded.
- A saved outcome is never worked out again, and the same upload gets the old run, unless its files would now be refused. So an earlier release's run may have a range that reaches across an unread standard, come from one of two grids, or have a misread `1.000`, an ignored `max_cv` or replicates that were split by a space or a capital. It may also be rejected or `off_scale` where it would now have results, or, rarely, have a `1/y^2` curve that misses its upper standards. Nothing marks such runs, and their revisions start from the files as they were read then. Delete one and upload it again.
- A `?` with nothing after it isn't a query. A chunked request to delete a run has a body, even if that's empty.
- Only the scientist who uploaded a run may see it. Someone who questions a result has to ask them for the raw export.
- Anyone who can reach the server may sign up. Runs are kept in memory, where one account's 10,000 take about 0.2 GB, or 1.3 GB with the longest names and reasons, and nothing limits the total.
