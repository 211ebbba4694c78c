# Notes

## Open questions about the spec
- **Does a gap that is exactly on a limit meet it?** I decided that it does. Sines and cosines can't be exact, so the comparison allows 10^-25 of a unit for each leg.
- **How close is "touching"?** Corners are kept to a billionth of a unit, and rounding could hide a true touch. So legs touch if they come within two billionths of each other, both north-south and east-west.
- **Should a refused deed still get corners?** I decided that it shouldn't, since they could be taken for adjusted ones. It gets its misclosure and the reason.

## Rules that must always hold
1. My deed is adjusted only if its gap meets both of my limits, as a distance and as a share of the perimeter. Rounding for display never decides that.
2. The adjusted boundary starts on my starting point, and ends on exactly that point.
3. Each leg takes a share of the correction in proportion to its length.
4. I never get an area for a boundary that crosses or touches itself, and I'm told every leg that does.
5. A deed that meets my limits and has a simple boundary is never refused, and its area is the area inside its adjusted corners.
6. A line that I mistyped is refused by its number, and never skipped or guessed at.
