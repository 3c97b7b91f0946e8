# Notes

## Open questions about the spec
None.

## Rules that must always hold
1. A well's index maps to one row and column and back again, for any plate size.
2. A well is an edge well exactly when its row or column is first or last, whichever wells are unused.
3. A layout whose controls are all in one line is refused before any simulation, and no other layout is refused for that reason.
4. The heat map's colour for a higher reading is never lighter than for a lower one, whatever `--colours` gives. So a scale from dark to light is refused.
5. A layout passes exactly when every well in use, on every simulated plate, is within the tolerance. One bad well in use fails it, even a control.
6. The plane is the best fit to the controls alone, so a plate that's merely tilted is corrected completely.
7. The same options give the same plates, verdict and picture.
8. Leaving a well unused changes no other well's readings, and what it would have read affects nothing in the report or the picture. So with the rim unused, `--edge` changes only its own printed figure.
9. If the sample wells that `--trim` lists are added to `--unused`, the layout passes. If any one of them is left in use, it fails.
10. Without `--unused`, `--trim` and `--colours`, every report and picture is as it was before those options existed, apart from the warnings and the rounding of residuals.
11. `--colours` changes no reading, no word of the report and no verdict.
12. A well in use always has the colour that the legend gives for its reading.
13. A warning changes no reading, verdict, exit code or picture. The one about noise depends only on where the controls and the wells in use are.
14. With no drift, a layout and its mirror image get the same verdict.
15. An unused well never looks like a well with a reading, whatever `--colours` gives.

## Other rules
- The plane is subtracted, and not divided out. So the verdict says whether bias is removed, and not whether enough signal is left.
- There's no measurement noise, so extra controls get no credit for averaging it away.
- Drift's peaks are about three plate lengths apart, where a length is the longer side. More exactly, the noise's grid is three lengths, which gives a peak every 2.7 along a row or a column. So most plates see only part of the range that `--drift` allows. That scale is fixed.
- Every edge well, corners included, loses the same share of its drifted reading, on every plate.
- A plate's readings depend on the seed, its number, its size and the effects, and not on the controls, so layouts are compared on the same plates.
- Residuals are rounded to 0.01 before they're judged, and one that then equals the tolerance passes. One that's exactly halfway rounds away from zero, in the verdict, the report and the corrected map. That rule is for residuals alone, so a fitted reading that's exactly halfway may be shown rounded either way.
- The plate with the worst residual in a well in use is drawn, unless `--show` names another.
- A well that's named twice is one control, or one unused well. Names may be in either case, and A01 is A1. After row Z come AA, AB and so on.
- `rim` may be in any mix of cases, and is only for `--unused`.
- Once the controls have been accepted, `--unused` is refused before any simulation for, in this order: an item that can't be read, a well off the plate, and a well that's also a control. The message names the first such item, the bottom right corner of the first such block, or the first such control going row by row.
- The report's second line counts the unused wells if there are any, and so does the picture. A "Worst" line with no wells in use is left out.
- Warnings come on a pass or a fail, after the "Worst" lines and before `--trim`'s line. The one about noise is first, and the one about edge wells second.
- The warning about noise is given when its figure is above 3.0 once it's rounded to 0.1, with halves up. So 3.04 gets none, and exactly 3.05 is printed as 3.1. The figure has no commas.
- The warning about edge wells is given whenever `--edge` is above 0 and every well in use is an edge well, which includes any plate with only two rows or columns.
- A well missed if it's in use and was beyond the tolerance on any simulated plate. `--trim` lists the controls that missed if any did, or else the sample wells that missed, or else says `none`. The list is for the plates that were simulated, with no margin. It changes nothing but the report's last line.
- Those lists go row by row, from left to right. Neighbours in a row become one block, and a block never spans rows. The counts of unused and sample wells have no commas.
- The three maps share one colour scale, which is centred on 100%, and reaches at least 1% each way. It's fitted to the wells in use on the plate that's drawn, so colours can't be compared between pictures.
- Lighter means a higher relative luminance, as WCAG defines it. So `--colours ffff00,0000ff` is accepted, although its blue rises. In the usual colours, and between two of which HIGH has no more red, green or blue than LOW, no channel rises either.
- `--colours` gives 128 shades, from exactly LOW to exactly HIGH. They're mixed as light, and spaced so that each step changes red, green and blue by about the same total. Neighbours may be the same if the ends are close.
- Where rounding to hex would make a shade lighter than the one before, the inner shades are moved by the least that prevents it, and by at most 8 of 255 in each channel. If that isn't enough, the pair is refused as too close in lightness, though no pair with enough contrast is known to need more.
- A pair is too close in lightness when its contrast ratio, as WCAG defines it, is below 1.1 before any rounding. The message gives that limit.
- Once the layout has been accepted, `--colours` is refused before any simulation for, in this order: anything but two items, the first item that isn't a colour, the same colour twice, a HIGH that's lighter than LOW, and a pair that's too close in lightness.
- In all three maps and the key, an unused well is a dashed ring on a grey square, and that whole square is hatched with dark diagonal lines. They're the same in any colours and on any plate, are plain to see at half size, and never reach a well in use. An unused well is never crossed. Pointing at it shows `A1 unused`, and the key explains it when there is one. The blended background and the caption's count come from wells in use alone.
- The picture is saved whether the layout passes or fails, and replaces any file of that name. A refused layout saves nothing.
- An `--out` that leads where standard output goes is the same as `-`. That covers /dev/stdout, a link to it, and the file that standard output is redirected to.
- A plate may have up to 2^48 wells, the most that a list can hold. Memory runs out long before that, with exit code 102: drawing a million wells takes about 1 GB.
