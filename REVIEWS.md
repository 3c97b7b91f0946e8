# Reviews

## 2027-01-07, after `--colours` (9e82e51)
**No bug found.**

### What was tried
- The 16 given cases, and 1,500 random layouts with unused wells and four colour schemes. A separate script redid each one's line test, verdict, worst wells and `--trim` count, and checked the fit and every well's colour against the legend.
- About 8,000 colour pairs, half of them close in colour or in lightness. Every accepted scale had exact ends, and none got lighter.
- Odd colours, well names, plate sizes and numbers. All were read properly or refused with exit code 2.
- `--out` as a link, a dangling link, a named pipe, a folder, standard error and standard output's own file, with a closed output, and from eight runs at once.
- A million plates (6 s), a picture of a million controls (5 s), and plates of 2x1000000 and 1000000x3.
- Three pictures and 14 colour scales, looked at in Chromium.

### For the owner to decide
README.md or NOTES.md names each of these, but they could hurt a user.
1. **A layout with only edge wells in use can pass because of evaporation.** `--plate 96 --controls A1,A12,H1,H12 --unused B2:G11 --drift 10 --tolerance 5` fails with `--edge 0`, and passes with `--edge 30`. With `--edge 100` it passes even `--tolerance 0`, though every well reads 0. The report gives no warning. Should residuals be measured against the signal that's left?
2. **Ends that are close in lightness can give plain bands,** where README.md says "faint stripes" and the ticket asks for a smooth blend in 128 steps. `--colours ff0405,00941d` is accepted without warning, and gives 30 different shades, with jumps of up to 19 of 255 in a channel. `ffab00,ffa94d` gives 9, and their red goes back and forth (ff, f8, fe, f7, fb, f8, fe, ff). On a map, such bands could be taken for steps in the readings. Should these pairs be refused too, or blended smoothly even if a shade is then slightly lighter than the one before?
3. **On a grey scale, a reading can have exactly the unused wells' colour.** With `--plate 96 --controls B3,B10,G3,G10 --unused A1 --drift 5 --edge 2 --tolerance 5 --colours ffffff,000000 --out maps.svg`, A4 at 97.42% and the unused A1 are both `#c8c8c8`. Only the thin dashed ring differs, which may be lost in a small printed figure.
4. **A scale from dark to light is refused,** such as `000000,ffffff`, or viridis's ends in their usual order, `440154,fde725`. A paper that uses one can't be matched, and swapping the ends reverses what its colours mean. This is the open question in NOTES.md.
