# Notes

## Open questions about the spec
- **How are the limits of quantitation set?** The spec doesn't say. Here they come from the plate's own standards, by their recovery and their spread. A lab that has validated fixed limits can't enter them.
- **Does the quantifiable range apply before or after dilution?** Here it's before, since a sample is diluted to bring it into range. So an unflagged result can be above the upper limit once it's multiplied by its dilution. Both numbers are reported.
- **Does "monotone" mean the curve, or the standards' readings too?** Here it's the curve. A standard that's out of order doesn't reject the fit, but it narrows the quantifiable range.
- **What is an unused well?** The spec has four roles, and wants one for every well. A fifth, `empty`, is allowed so that part of a plate can be run. A well that the layout leaves out is still an error.
- **Who may see a run?** Here only the scientist who uploaded it. Someone who questions a result has to ask them for the raw export.

## Rules that must always hold
1. Every well on my plate has exactly one role, and a layout with fewer than five distinct standard concentrations is refused.
2. I'm never shown a curve that didn't converge, or that isn't monotone over my standards.
3. A response at or beyond either asymptote is never turned into a concentration. It's flagged instead.
4. Every concentration that I'm given is within the quantifiable range, or carries a flag.
5. Replicates that spread by more than the allowed CV are flagged.
6. An upload that was accepted gets its outcome, even after a crash. Its raw export and its outcome then never change while the run exists.
7. Nobody else can see or change my runs.
