# Notes

## Open questions about the spec
- **Does one bad well fail a layout?** The spec asks "whether the residuals stayed within the tolerance". Here that means every well of every plate, controls and edge wells included. It's the strictest reading, so simulating more plates can turn a pass into a fail, but never the reverse.
- **Which of the many plates is drawn?** The one with the worst residual, unless the user names another.

## Rules that must always hold
1. A well's index maps to one row and column and back again, for any plate size.
2. A well is an edge well exactly when its row or column is first or last.
3. A layout whose controls are all in one line is refused before any simulation, and no other layout is refused for that reason.
4. The heat map's colour for a higher reading is never lighter than for a lower one.
5. A layout passes exactly when every well of every simulated plate is within the tolerance.
6. The plane is the best fit to the controls alone, so a plate that's merely tilted is corrected completely.
7. The same options give the same plates, verdict and picture.
