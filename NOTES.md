# Notes

## Open questions about the spec
None.

## Rules that must always hold
1. My deed is adjusted only if its gap meets both of my limits, as a distance and as a share of the perimeter. Rounding for display never decides that.
2. The adjusted boundary starts on my starting point, and ends on exactly that point.
3. Each leg takes a share of the correction in proportion to its length.
4. A deed that's over my limits, or whose adjusted legs touch as defined below, never passes, even with a rough area, and gets no corners or description. I never get any area for a boundary whose legs touch, and I'm told every leg that does.
5. A deed that meets my limits and has a simple boundary is never refused, and its area is the area inside its adjusted corners.
6. A line that can't be read as a leg is refused by its number, and never skipped or guessed at. That includes a bearing with more than two whole digits in any part.
7. Any description that I'm given is accepted when I feed it back with the same options, so it has no exactly opposite neighboring calls. It then has the misclosure, precision and area that are written under it.
8. A description has one call for each leg of my deed, in order, and each differs from the adjusted leg only by its rounding.
9. A description with its heading, as defined below, is never read in another unit.
10. The rough area comes from my deed's own calls, with no correction. It's the same whatever coordinates I give the start, and whichever limit the deed misses.

## Other rules that a user would notice

### When legs touch
- Legs touch if they cross, or come within two billionths both north-south and east-west, since keeping the corners to a billionth could hide a true touch. Neighbors share a corner and may run straight on. They touch if the far end of either comes that near the other, so a leg of two billionths or less always offends. They also touch if their deed bearings are exactly opposite, whatever their distances, their letters (`N 0 W` is opposite `S 0 W`) and the adjustment. A rough boundary is judged by its corners alone, however small the loop.

### Reading a deed
- A distance has to be above 0, with no sign, exponent, comma or unit.
- A line break other than LF or CR LF, such as a lone CR or a form feed, is refused if it has text on both sides, even in a comment, since it could hide a leg.
- A line is told that degrees and minutes have to be whole only if a point follows a digit in one of them. Any other point there, as in `N. 45 E. 100` or `N.45 E 100`, gets "expected a bearing and a distance". So does `N. 45 30.5 E 100`, whose stray point takes the place of the degrees.
- A line is only told about the limit of two digits if nothing else is wrong with it. So `N 4530 E 100` is told that it's over 90 degrees.
- A heading is a line that begins exactly `# Adjusted by the compass rule, in m,` or `# Adjusted by the compass rule, in ft,`, wherever it stands. Only its unit is checked, and not its start. If it isn't UTF-8 or has an unusual line break, it's told that first.
- Only the first bad line is named. Input errors go to standard error, and reports go to standard output, even for a refused deed.

### The report
- A gap that's exactly on a limit meets it. Sines and cosines can't be exact, so the comparison allows 10^-25 of a unit for each leg.
- A deed that's over a limit or isn't simple still gets its misclosure, and the reason that it was refused.
- Figures are printed to four decimal places, with halves rounded away from zero. A misclosure that's within 10^-25 per leg of a half counts as one.
- Everything is decided, and the area is measured, before that rounding. So a notch that stops 0.00004 short of the far side is accepted, though its printed corners touch.
- Corners are kept to a billionth, so an area, rough or not, can be off by up to a billionth times the perimeter.
- A gap that's over the distance limit is repeated to nine places, rounded up, so that it doesn't look as if it met the limit.
- The misclosure's north and east parts run from the starting point to where the last leg ends.
- Legs are numbered from 1, without counting comments or blank lines. Each offending leg is named once, in order, with the first leg that it touches. It "overlaps" a neighbor, and "crosses or touches" any other.
- `--unit` converts nothing. It sets the labels, whether an area is also given in acres or hectares, and the places in a description's distances.
- A report that ends with "No rough area:" still says "so there are no corners or area."

### Descriptions
- A call runs between two adjusted corners as they're kept, and not as they're printed. It's never nudged to improve the closure, and each try with more places is rounded afresh. Halves round up, though a figure so near a half that the corners' billionth decides it may go either way.
- A call's bearing is written as in the report, so its seconds have no trailing zeros. One that rounds to 0° ends in E, and one that rounds to 90° begins with N. Its distance shows all its places.
- A call's comment follows one space, and runs from its first `#`, without trailing white space of any kind. Comments on lines of their own are dropped, and so are blank lines.
- Exit code 5 isn't a refusal of the deed, which still gets its report without `--describe`. Its message goes to standard error.
- If standard output is a closed pipe, a description exits with 4, and says why. A report ends quietly with 141.
