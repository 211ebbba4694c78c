# Notes

## Open questions about the spec
None.

## Rules that must always hold
1. My deed is adjusted only if its gap meets both of my limits, as a distance and as a share of the perimeter. Rounding for display never decides that.
2. The adjusted boundary starts on my starting point, and ends on exactly that point.
3. Each leg takes a share of the correction in proportion to its length.
4. I never get an area for a boundary that crosses or touches itself, and I'm told every leg that does.
5. A deed that meets my limits and has a simple boundary is never refused, and its area is the area inside its adjusted corners.
6. A line that can't be read as a leg is refused by its number, and never skipped or guessed at.
7. Any description that I'm given is accepted when I feed it back with the same options, and then has the misclosure, precision and area that are written under it.
8. A description has one call for each leg of my deed, in order, and each differs from the adjusted leg only by its rounding.
9. I never get a description of a deed that's over my limits, or that crosses or touches itself.
10. A rough area never makes a deed pass. One that's over my limits still exits with 1, and gets no corners and no description.
11. The rough area comes from my deed's own calls, with no correction. It's the same whatever coordinates I give the start, and whichever limit the deed misses.
12. I never get corners or a description for a deed with exactly opposite neighboring calls, and no description has such a pair.
13. A description with its heading is never read in another unit.
14. A bearing with more than two whole digits in any part is refused by its line's number.

## Other rules that a user would notice
- A gap that's exactly on a limit meets it. Sines and cosines can't be exact, so the comparison allows 10^-25 of a unit for each leg.
- Legs touch if they come within two billionths of each other, both north-south and east-west, since rounding the corners to a billionth could hide a true touch.
- The report's corners needn't also be simple as they're printed to four places. A notch that stops 0.00004 short of the far side is accepted.
- A refused deed gets no adjusted corners. It gets its misclosure and the reason, with or without `--describe`.
- The report's figures are printed to four decimal places, with halves rounded away from zero. A misclosure that's within 10^-25 per leg of a half counts as one. Everything is decided, and the area is measured, before that rounding.
- Corners are kept to a billionth, so the area can be off by up to a billionth times the perimeter.
- The precision 1:N is rounded down, and is the strictest share limit that the deed meets. A gap that's over the distance limit is repeated to nine places, rounded up, so that it doesn't look as if it met the limit.
- The misclosure's north and east parts run from the starting point to where the last leg ends.
- Legs are numbered from 1, without counting comments or blank lines. Each offending leg is named once, with the first leg that it meets.
- Neighboring legs may run straight on, but may not double back along each other, which they do if the far end of either touches the other. So a leg of two billionths or less, or one that the adjustment shrinks to nothing, is an offending leg.
- Neighboring legs whose deed bearings are exactly opposite overlap, whatever their distances and however the adjustment moves them, so in these rules the boundary touches itself. The last and first legs are neighbors, and only direction counts, so `N 0 W` is opposite `S 0 W`. A description's rounded calls are judged the same way.
- Lines end with LF or CR LF. Any other line break that has text on both sides, such as a lone CR or a form feed, is refused, even in a comment, since it could hide a leg.
- Decimal degrees are refused, since many calculators write 45°30' as 45.30. A line is told that degrees and minutes have to be whole only if a point follows a digit in one of them. Any other point there, as in `N. 45 E. 100` or `N.45 E 100`, gets "expected a bearing and a distance". So does `N. 45 30.5 E 100`, whose stray point takes the place of the degrees.
- A line is only told that its degrees, minutes and whole seconds have at most two digits if nothing else is wrong with it. So `N 4530 E 100` is told that it's over 90 degrees.
- A distance has to be above 0, with no sign, exponent, comma or unit.
- `--unit` converts nothing. It sets the labels, whether the area is also given in acres or hectares, and the places in a description's distances.
- A line that begins exactly `# Adjusted by the compass rule, in m,` or `# Adjusted by the compass rule, in ft,` is a bad line, wherever it stands, if that isn't the unit in use, given or by default. The message names the `--unit` that would match, unless the line isn't UTF-8 or has an unusual line break. Other comments, an indented heading and the heading's start aren't checked.
- Reports go to standard output, even for a refused deed. Input errors go to standard error, and only the first bad line is named.
- With `--describe`, an accepted deed gets a description in place of the report: a heading with the unit and the start, the calls, and the Misclosure, Precision and Area lines of the description's own report, each after `# `.
- A call runs between two adjusted corners as they're kept, and not as they're printed. It's rounded by itself, to whole seconds and to two places in feet or three in meters, and is never nudged to improve the closure. Halves round up, though a figure so near a half that the corners' billionth decides it may go either way.
- A call's bearing is written as in the report, so its seconds have no trailing zeros. One that rounds to 0° ends in E, and one that rounds to 90° begins with N. Its distance shows all its places.
- A comment on a leg's line stays with its call, after one space, from its first `#` on, without trailing white space of any kind. Comments on lines of their own are dropped, and so are blank lines.
- If the rounded calls wouldn't be accepted, for any reason, every distance and every bearing's seconds are rounded afresh with one more place. The fewest extra places that work are used, up to four.
- If four don't work, nothing goes to standard output, standard error says "no rounded calls meet the limits and stay simple", and the exit code is 5. That isn't a refusal of the deed, which still gets its report without `--describe`.
- If standard output is a closed pipe, a description exits with 4, and says why. A report ends quietly with 141.
- `--rough-area` only affects a deed that's over a limit, with or without `--describe`. Its rough boundary has the corners that the calls give, kept to a billionth, with the last leg run straight to the start, whatever that leg's own call says.
- If the rough boundary is simple, the report says "so there are no corners.", and ends with a blank line and the Rough area line, which names the last leg. Its figures have the units, rounding and accuracy of the Area line's.
- The rough boundary is judged for touches as an adjusted one is, but by its corners alone, and not by the deed's bearings. If it isn't simple, there's no rough area, however small the loop. The report still says "so there are no corners or area.", and ends with a blank line, a line that begins "No rough area:" and the offending legs. The last leg is shown there as "run to the start", in place of its call. The exit code is still 1.
- A last leg that already begins on the starting point has no length when it's run to the start. So it's an offending leg, and there's no rough area.
