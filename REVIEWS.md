# Reviews
The owner has since settled all eight questions below. README.md and NOTES.md say what holds now.

## 2027-01-07, after `--colours` (9e82e51)
**No bug found.**

### What was tried
- The 16 given cases, and 1,500 random layouts with unused wells and four colour schemes. A separate script redid each one's line test, verdict, worst wells and `--trim` count, and checked the fit and every well's colour against the legend.
- About 8,000 colour pairs, half of them close in colour or in lightness. Every accepted scale had exact ends, and none got lighter.
- Odd colours, well names, plate sizes and numbers. All were read properly or refused with exit code 2.
- `--out` as a link, a dangling link, a named pipe, a folder, standard error and standard output's own file, with a closed output, and from eight runs at once.
- A million plates (6 s), a picture of a million controls (5 s), and plates of 2x1000000 and 1000000x3.
- Three pictures and 14 colour scales, looked at in Chromium.

### For the owner to decide
README.md or NOTES.md names each of these, but they could hurt a user.
1. **A layout with only edge wells in use can pass because of evaporation.** `--plate 96 --controls A1,A12,H1,H12 --unused B2:G11 --drift 10 --tolerance 5` fails with `--edge 0`, and passes with `--edge 30`. With `--edge 100` it passes even `--tolerance 0`, though every well reads 0. The report gives no warning. Should residuals be measured against the signal that's left?
2. **Ends that are close in lightness can give plain bands,** where README.md says "faint stripes" and the ticket asks for a smooth blend in 128 steps. `--colours ff0405,00941d` is accepted without warning, and gives 30 different shades, with jumps of up to 19 of 255 in a channel. `ffab00,ffa94d` gives 9, and their red goes back and forth (ff, f8, fe, f7, fb, f8, fe, ff). On a map, such bands could be taken for steps in the readings. Should these pairs be refused too, or blended smoothly even if a shade is then slightly lighter than the one before?
3. **On a grey scale, a reading can have exactly the unused wells' colour.** With `--plate 96 --controls B3,B10,G3,G10 --unused A1 --drift 5 --edge 2 --tolerance 5 --colours ffffff,000000 --out maps.svg`, A4 at 97.42% and the unused A1 are both `#c8c8c8`. Only the thin dashed ring differs, which may be lost in a small printed figure.
4. **A scale from dark to light is refused,** such as `000000,ffffff`, or viridis's ends in their usual order, `440154,fde725`. A paper that uses one can't be matched, and swapping the ends reverses what its colours mean. This is the open question in NOTES.md.

## 2027-01-07, a second look (19fe5d5)
**No bug found.**

### What was tried
- 1,000 random layouts against builds from before `--colours`, and half of them against one from before `--unused`. Reports and pictures matched byte for byte, as did a release build's. Reordering or repeating the controls changed nothing. Each accepted layout passed with its worst residual as the tolerance, and failed with 0.01 less.
- About 2,000 layouts with no drift, refitted in exact fractions, and controls that are almost in one line, on plates of up to 2000x2000.
- 1,800 plates from 12 seeds, including neighbouring and extreme ones. None repeated or left `--drift`'s range, and the corners drift as much as the middle.
- The largest tolerance and seed, options given twice, 15,000 copies of one block, 998,000 unused wells, and a layout with no sample wells. The largest plate exits with 102, as NOTES.md says.
- `--out` as a hard link, a loop of links, another descriptor, a name that's very long or isn't UTF-8, and a file that hits a size limit. That last one kept its old contents.
- In Chromium, tall, 6-well and 1536-well pictures, with nothing cut off. The pointer reaches every well, even under a box or a cross.

### For the owner to decide
These are in addition to the four above. README.md or NOTES.md names each cause, but they could hurt a user.
1. **Three controls that touch each other can pass, and beat three that are spread out.** With `--plate 96 --unused rim --drift 5 --edge 15 --tolerance 3`, `--controls D6,D7,E6` passes at 2.65%, and `C3,F6,D10` gets 2.99%. That rests on there being no measurement noise. The first plane's value at G11 is 5×D7 + 3×E6 − 7×D6, so 1% of independent noise in each control would put about 9% there. Should there be a noise option, or a warning when the fit magnifies noise this much?
2. **`--trim`'s list fits only the plates that it saw.** Give up the ten wells in README.md's example, and the layout still fails on 52 of seeds 1 to 100. README.md says that other wells may miss, but the report doesn't. Should the list have a margin, or the report a warning?
3. **A poor fit makes the raw map look flat,** since the three maps share a scale. With `--plate 1536 --controls B2,C3,AE32 --drift 5 --edge 10 --tolerance 5 --out maps.svg`, the scale runs from -340.86% to 540.86%. The raw map has four nearly equal shades, and the rim's 10% loss can't be seen. Should it have its own scale then?
4. **A residual that's exactly halfway between two hundredths can round either way,** even within one plate. `--plate 96 --controls A9,C11,H1,H11 --drift 0 --edge 1.5 --tolerance 1.52` passes, though its worst residual is exactly 1.525%. NOTES.md gives no rule for halves. This is minor, as it's only 0.005.
