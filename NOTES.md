# Notes

## Open questions about the spec
- **Does a gap that is exactly on a limit meet it?** I decided that it does. Sines and cosines can't be exact, so the comparison allows 10^-25 of a unit for each leg.
- **How close is "touching"?** Corners are kept to a billionth of a unit, and rounding could hide a true touch. So legs touch if they come within two billionths of each other, both north-south and east-west.
- **Must the corners also be simple as they're printed?** Today they needn't be. A notch that stops 0.00004 short of the far side is accepted, though its corners, printed to four places, lie on that side. The alternatives are to reject such a deed, or to print more places.
- **Should a refused deed still get corners?** I decided that it shouldn't, since they could be taken for adjusted ones. It gets its misclosure and the reason.

## Rules that must always hold
1. My deed is adjusted only if its gap meets both of my limits, as a distance and as a share of the perimeter. Rounding for display never decides that.
2. The adjusted boundary starts on my starting point, and ends on exactly that point.
3. Each leg takes a share of the correction in proportion to its length.
4. I never get an area for a boundary that crosses or touches itself, and I'm told every leg that does.
5. A deed that meets my limits and has a simple boundary is never refused, and its area is the area inside its adjusted corners.
6. A line that can't be read as a leg is refused by its number, and never skipped or guessed at.

## Other rules that a user would notice
- Figures are printed to four decimal places, with halves rounded away from zero. A misclosure that's within 10^-25 per leg of a half counts as one. Everything is decided, and the area is measured, before that rounding.
- Corners are kept to a billionth, so the area can be off by up to a billionth times the perimeter.
- The precision 1:N is rounded down, and is the strictest share limit that the deed meets. A gap that's over the distance limit is repeated to nine places, rounded up, so that it doesn't look as if it met the limit.
- The misclosure's north and east parts run from the starting point to where the last leg ends.
- Legs are numbered from 1, without counting comments or blank lines. Each offending leg is named once, with the first leg that it meets.
- Neighboring legs may run straight on, but may not double back along each other, which they do if the far end of either touches the other. So a leg of two billionths or less, or one that the adjustment shrinks to nothing, is an offending leg.
- Lines end with LF or CR LF. Any other line break that has text on both sides, such as a lone CR or a form feed, is refused, even in a comment, since it could hide a leg.
- Decimal degrees are refused, since many calculators write 45°30' as 45.30.
- A distance has to be above 0, with no sign, exponent, comma or unit.
- `--unit` converts nothing. It sets the labels, and whether the area is also given in acres or hectares.
- Reports go to standard output, even for a refused deed. Input errors go to standard error, and only the first bad line is named.
