# Notes

## Open questions about the spec
- **Is a closed pipe a description that "can't be written"?** I decided that it is, so it exits with 4, and says why. The report still ends quietly with 141 there.

## Rules that must always hold
1. My deed is adjusted only if its gap meets both of my limits, as a distance and as a share of the perimeter. Rounding for display never decides that.
2. The adjusted boundary starts on my starting point, and ends on exactly that point.
3. Each leg takes a share of the correction in proportion to its length.
4. I never get an area for a boundary that crosses or touches itself, and I'm told every leg that does.
5. A deed that meets my limits and has a simple boundary is never refused, and its area is the area inside its adjusted corners.
6. A line that can't be read as a leg is refused by its number, and never skipped or guessed at.
7. Any description that I'm given is accepted when I feed it back with the same options, and then has the misclosure, precision and area that are written under it.
8. A description has one call for each leg of my deed, in order, and each differs from the adjusted leg only by its rounding.
9. I never get a description of a deed that's over my limits, or that crosses or touches itself.

## Other rules that a user would notice
- A gap that's exactly on a limit meets it. Sines and cosines can't be exact, so the comparison allows 10^-25 of a unit for each leg.
- Legs touch if they come within two billionths of each other, both north-south and east-west, since rounding the corners to a billionth could hide a true touch.
- The report's corners needn't also be simple as they're printed to four places. A notch that stops 0.00004 short of the far side is accepted.
- A refused deed gets no adjusted corners. It gets its misclosure and the reason, with or without `--describe`.
- The report's figures are printed to four decimal places, with halves rounded away from zero. A misclosure that's within 10^-25 per leg of a half counts as one. Everything is decided, and the area is measured, before that rounding.
- Corners are kept to a billionth, so the area can be off by up to a billionth times the perimeter.
- The precision 1:N is rounded down, and is the strictest share limit that the deed meets. A gap that's over the distance limit is repeated to nine places, rounded up, so that it doesn't look as if it met the limit.
- The misclosure's north and east parts run from the starting point to where the last leg ends.
- Legs are numbered from 1, without counting comments or blank lines. Each offending leg is named once, with the first leg that it meets.
- Neighboring legs may run straight on, but may not double back along each other, which they do if the far end of either touches the other. So a leg of two billionths or less, or one that the adjustment shrinks to nothing, is an offending leg.
- Lines end with LF or CR LF. Any other line break that has text on both sides, such as a lone CR or a form feed, is refused, even in a comment, since it could hide a leg.
- Decimal degrees are refused, since many calculators write 45°30' as 45.30.
- A distance has to be above 0, with no sign, exponent, comma or unit.
- `--unit` converts nothing. It sets the labels, whether the area is also given in acres or hectares, and the places in a description's distances.
- Reports go to standard output, even for a refused deed. Input errors go to standard error, and only the first bad line is named.
- With `--describe`, an accepted deed gets a description in place of the report: a heading with the unit and the start, the calls, and the Misclosure, Precision and Area lines of the description's own report, each after `# `.
- A call runs between two adjusted corners as they're kept, and not as they're printed. It's rounded by itself, to whole seconds and to two places in feet or three in meters, and is never nudged to improve the closure. Halves round up, though a figure so near a half that the corners' billionth decides it may go either way.
- A call's bearing is written as in the report, so its seconds have no trailing zeros. One that rounds to 0° ends in E, and one that rounds to 90° begins with N. Its distance shows all its places.
- A comment on a leg's line stays with its call, after one space, from its first `#` on, without trailing white space of any kind. Comments on lines of their own are dropped, and so are blank lines.
- If the rounded calls wouldn't be accepted, for any reason, every distance and every bearing's seconds are rounded afresh with one more place. The fewest extra places that work are used, up to four.
- If four don't work, nothing goes to standard output, standard error says "no rounded calls meet the limits and stay simple", and the exit code is 5. That isn't a refusal of the deed, which still gets its report without `--describe`.
