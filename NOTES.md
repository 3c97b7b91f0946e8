# Notes

## Open questions about the spec
None.

## Rules that must always hold
1. A well's index maps to one row and column and back again, for any plate size.
2. A well is an edge well exactly when its row or column is first or last, whichever wells are unused.
3. A layout whose controls are all in one line is refused before any simulation, and no other layout is refused for that reason.
4. The plane is the best fit to the controls alone, so a plate that's merely tilted is corrected completely.
5. A layout passes exactly when every well in use, on every simulated plate, is within the tolerance. One bad well in use fails it, even a control.
6. The same options give the same plates, verdict and picture.
7. With no drift, a layout and its mirror image get the same verdict.
8. Leaving a well unused changes no other well's readings, and what it would have read affects nothing in the report or the picture. So with the rim unused, `--edge` changes only its own printed figure.
9. If the sample wells that `--trim` lists are added to `--unused`, the layout passes. If any one of them is left in use, it fails.
10. No warning, `--trim` or `--colours` changes a reading, the verdict or its exit code. A warning and `--trim` only add their own lines to the report, and `--colours` only changes the picture's shades.
11. The warning about noise depends only on where the controls and the wells in use are.
12. Whatever `--colours` gives, a higher reading is never lighter than a lower one, a well in use has the legend's colour for its reading, and an unused well never looks like one with a reading.

## Other rules

### The plates
- Drift's peaks are about three plate lengths apart, where a length is the longer side. More exactly, the noise's grid is three lengths, which gives a peak every 2.7 along a row or a column. So most plates see only part of the range that `--drift` allows. That scale is fixed.
- Every edge well, corners included, loses the same share of its drifted reading, on every plate.
- A plate's readings depend on the seed, its number, its size and the effects, and not on the controls, so layouts are compared on the same plates. With no drift, every plate is the same.
- Residuals are rounded before they're judged or drawn. Only they have a rule for halves, so a fitted reading that's exactly halfway may be shown rounded either way.
- A plate may have up to 2^48 wells, the most that a list can hold. Memory runs out long before that, with exit code 102: drawing a million wells takes about 1 GB.

### Names and refusals
- A well that's named twice is one control, or one unused well. Names may be in either case, and A01 is A1. After row Z come AA, AB and so on.
- `rim` may be in any mix of cases, and is only for `--unused`.
- The controls are checked first, then `--unused`, and then `--colours`, all before any simulation. A refusal saves nothing.
- `--unused` is refused for, in this order: an item that can't be read, a well off the plate, and a well that's also a control. The message names the first such item, the bottom right corner of the first such block, or the first such control going row by row.
- `--colours` is refused for, in this order: anything but two items, the first item that isn't a colour, the same colour twice, a HIGH that's lighter than LOW, and a pair that's too close in lightness. The contrast isn't rounded before it's compared with the limit, which the message gives.

### The report
- The second line counts the unused wells if there are any, and so does the picture. A "Worst" line with no wells in use is left out.
- After the "Worst" lines come the warning about noise, the one about edge wells, and `--trim`'s line, in that order.
- `--trim`'s lists go row by row, from left to right. Neighbours in a row become one block, and a block never spans rows.
- The figure for noise, and the counts of unused and sample wells, have no commas.

### The picture
- The worst plate is the one with the largest residual in a well in use.
- The three maps share one colour scale, which is centred on 100%, and reaches at least 1% each way. It's fitted to the wells in use on the plate that's drawn, so colours can't be compared between pictures.
- `--colours` gives 128 shades. They're mixed as light, and spaced so that each step changes red, green and blue by about the same total. Neighbours may be the same if the ends are close.
- One channel may rise as the shades darken, as blue does in `ffff00,0000ff`. None does in the usual colours, or if HIGH has no more red, green or blue than LOW.
- Where rounding to hex would make a shade lighter than the one before, the inner shades are moved by the least that prevents it, and by at most 8 of 255 in each channel. If that isn't enough, the pair is refused as too close in lightness, though no pair with enough contrast is known to need more.
- In all three maps and the key, an unused well is a dashed ring on a grey square. The hatching covers just that square, and leaves the ring faint. It's the same in any colours and on any plate, and is plain to see at half size.
- An unused well is never crossed. Pointing at it shows `A1 unused`, and the key explains it when there is one.
- The picture is saved whether the layout passes or fails, and replaces any file of that name.
- An `--out` that leads where standard output goes is the same as `-`. That covers /dev/stdout, a link to it, and the file that standard output is redirected to.
