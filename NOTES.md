# Notes

## Open questions about the spec
- **How are the limits of quantitation set?** The spec doesn't say. Here they come from the plate's own standards, by their recovery and their spread. A lab that has validated fixed limits can't enter them.
- **May the quantifiable range reach across a standard whose wells were all saturated or unread?** Here it may not, as nothing shows that the assay works there. To bridge it, mark its wells `empty`.
- **Does the quantifiable range apply before or after dilution?** Here it's before, since a sample is diluted to bring it into range. So an unflagged result can be above the upper limit once it's multiplied by its dilution. Both numbers are reported.
- **Does "monotone" mean the curve, or the standards' readings too?** Here it's the curve. A standard that's out of order doesn't reject the fit, but it narrows the quantifiable range.
- **Should a curve be rejected because it's flat to 16 digits on a plateau?** Here it is, as `not_monotone`, since two standards get the same response. That refuses a flawless plate with a steep curve and a wide series, such as b = 3 over twelve 5-fold steps. The alternative is to accept it, and let those standards fall outside the quantifiable range.
- **Should standards that are nearly straight on a log axis always get a curve?** Here about 1 such plate in 1,000 is rejected as `not_converged`, because its best curve has no finite asymptote. The alternative is a looser test of convergence, or a simpler model for those plates.
- **Is a standard acceptable if some of its wells were saturated or unread?** Here it's judged by the rest, so one well with no CV can set a limit. The alternative is to fail it.
- **Are `Mouse 1` and `mouse 1` replicates?** Here they aren't, so a slip in a name gives two groups, and no flag for the spread between them. Only spaces around a name are ignored.
- **Should a control or a blank be able to fail?** Here a control has no expected value, and the blanks have no CV, so neither is flagged for reading wrong.
- **Should a saved run be worked out again when a rule is corrected?** Here it never is, and the same upload gets the old run. So an earlier release's run may have a range that reaches across an unread standard, come from one of two grids, or have a misread `1.000`, an ignored `max_cv` or replicates that were split by a space. Nothing marks such runs. Delete one and upload it again.
- **Who may sign up, and how much may they keep?** Here anyone who can reach the server may. Runs are kept in memory, where one account's 10,000 take about 0.2 GB, or 1.2 GB with the longest names, and nothing limits the total.
- **What is an unused well?** The spec has four roles, and wants one for every well. A fifth, `empty`, is allowed so that part of a plate can be run. A well that the layout leaves out is still an error.
- **Who may see a run?** Here only the scientist who uploaded it. Someone who questions a result has to ask them for the raw export.

## Rules that must always hold
1. Every well on my plate has exactly one role, and a layout with fewer than five distinct standard concentrations is refused.
2. I'm never shown a curve that didn't converge, or that isn't monotone over my standards.
3. A response at or beyond either asymptote is never turned into a concentration. It's flagged instead.
4. Every concentration that I'm given is within the quantifiable range, or carries a flag that says why it isn't. That range never takes in a standard that failed.
5. Replicates that spread by more than the allowed CV are flagged.
6. An upload that was accepted gets its outcome, even after a crash. Its raw export and its outcome then never change while the run exists.
7. Nobody else can see or change my runs.
8. An upload with two grids, an ambiguous number or a setting that wouldn't be used is refused, and not guessed at.

## Other rules that a user would notice
- A standard at concentration 0 is fitted, and counts as one of the five. It's never a limit of quantitation.
- Every standard well has the same weight in the fit. No outlier is dropped automatically. To drop one, mark it `empty` and upload again.
- A saturated or unread well is left out of the blanks' mean and the fit, and a standard is judged by its other wells.
- A fit has converged when no parameter can reduce the residuals any further. Stalling, or running out of its 20,000 steps, isn't convergence. With a gross outlier, a very different curve may fit a little better.
- Standards that never level off nearly always get a curve. Its `c` and one asymptote are then huge and mean nothing by themselves, but concentrations in the quantifiable range hold.
- If two stretches of acceptable standards are equally long, the lower one is the quantifiable range.
- A concentration that equals a limit is quantifiable, and a CV that equals `max_cv` isn't flagged.
- Standards and controls are flagged as unknowns are, so the top standard is often `above_uloq` by a hair. Blanks get no concentration and no CV.
- A group's mean and CV cover its wells that have a concentration, flagged or not. The group carries all of its wells' flags.
- A layout's number such as `1,000` is refused as ambiguous. Any other comma in a number is a decimal comma.
- One such as `1.000` is refused too if another number has a decimal comma, or if the file isn't comma-separated and no number shows a decimal point, as `62.5` does. `15,6250` and `15.6250` are always decimals.
- A layout's other columns are ignored. So are an export's rows of densities that have no column numbers above them.
- A layout must be UTF-8. An export may also be Latin-1, or little-endian UTF-16 with a byte-order mark.
- Densities are from -100 to 100, concentrations are 0 or from 1e-18 to 1e18, and dilutions are from 1 to 1e18.
- A run's name, unit and file name may have 200 characters, and none below U+0020, such as a tab or a line break. A sample's name may have 100.
- The sheet rounds to six significant digits. Flags are decided before rounding, and the JSON isn't rounded.
