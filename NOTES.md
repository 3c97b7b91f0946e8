# Notes

## Open questions about the spec
- **Does one bad well fail a layout?** The spec asks "whether the residuals stayed within the tolerance". Here that means every well of every plate, controls and edge wells included. It's the strictest reading, so simulating more plates can turn a pass into a fail, but never the reverse. Near the limit, the seed decides: README.md's example at `--tolerance 4.6` passes with half of the seeds from 1 to 20. The alternative is to let a given share of plates fail.
- **Which of the many plates is drawn?** The one with the worst residual, unless the user names another.
- **Is the plane subtracted, or divided out?** Subtracted, since a plane from huddled controls can reach 0. So the verdict says whether bias is removed, and not whether enough signal is left: a plate whose wells are all on the edge passes even with 100% edge loss. On such a plate, evaporation shrinks the drift too, so it can turn a fail into a pass: `--plate 6 --controls A1,A3,B2 --drift 10 --tolerance 4` fails with `--edge 0` and passes with `--edge 30`. Dividing would avoid that, but would change every figure.
- **Is there measurement noise?** No, since the spec names only drift and evaporation. So extra controls get no credit for averaging noise away, and real residuals will be somewhat larger.
- **How sharply does real drift curve?** The spec only says that it's smooth, and its scale (below) isn't calibrated on real plates. A plane removes all but the curve, so plates with a tighter one will do worse than the verdict says. The alternative is an option for the scale.
- **Are residuals rounded before they're judged?** Yes, to the 0.01 that's printed, so one that's up to 0.005 beyond the tolerance passes. Otherwise a fail could show a worst residual that equals the tolerance.
- **Do the three maps share a colour scale?** Yes, so that they can be compared. But a wild plane then leaves the raw map nearly flat: with `--plate 384 --controls A1:B2 --drift 5 --edge 5`, its wells get 7 of the 128 shades. The alternative is a scale for each map.

## Rules that must always hold
1. A well's index maps to one row and column and back again, for any plate size.
2. A well is an edge well exactly when its row or column is first or last.
3. A layout whose controls are all in one line is refused before any simulation, and no other layout is refused for that reason.
4. The heat map's colour for a higher reading is never lighter than for a lower one.
5. A layout passes exactly when every well of every simulated plate is within the tolerance.
6. The plane is the best fit to the controls alone, so a plate that's merely tilted is corrected completely.
7. The same options give the same plates, verdict and picture.

## Other rules
- Drift's peaks are about three plate lengths apart, where a length is the longer side. More exactly, the noise's grid is three lengths, which gives a peak every 2.7 along a row or a column. So most plates see only part of the range that `--drift` allows.
- Every edge well, corners included, loses the same share of its drifted reading, on every plate.
- A plate's readings depend on the seed, its number, its size and the effects, and not on the controls, so layouts are compared on the same plates.
- A residual that equals the tolerance passes.
- A well that's named twice is one control. Names may be in either case, and A01 is A1. After row Z come AA, AB and so on.
- The maps' colour scale is centred on 100%, and reaches at least 1% each way. It's fitted to the plate that's drawn, so colours can't be compared between pictures.
- The picture is saved whether the layout passes or fails, and replaces any file of that name. A refused layout saves nothing.
- An `--out` that leads where standard output goes is the same as `-`. That covers /dev/stdout, a link to it, and the file that standard output is redirected to.
- A plate may have up to 2^48 wells, the most that a list can hold. Memory runs out long before that, with exit code 102: drawing a million wells takes about 1 GB.
